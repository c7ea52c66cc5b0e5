import ./sections { read_sections }

// Each section, with the counts that were read in it.
fn sections_of(text: Str) -> List<Text> {
  read_sections(text.replace("|", "\n")).map(section => {
    numbers = section.statements.filter_map(it => it.number.map(span => Text(span.of(text))))
    "{section.role.name} {section.name} {numbers.join(" ")}".trim()
  })
}

test "a summary's heading is known in any case, and anywhere" {
  name = each("All sites", "Summary", "TOTAL", "overall", "Summary:")
  expect sections_of("# A|1 man.|# {name}|2 men.") == ["site A 1", "summary {name} 2"]
  expect sections_of("#{name} #\r|2 men.|# A|1 man.") == ["summary {name} 2", "site A 1"]
}

test "without a summary, or with no site beside it, each heading begins a site" {
  expect sections_of("1 man.|# A|2 men.|## B|3 men.|# Summary of needs")
    == ["site  1", "site A 2", "site B 3", "site Summary of needs"]
  expect sections_of("# Summary|1 man.|## A|2 men.") == ["site Summary 1", "site A 2"]
  expect sections_of("1 man.|# Methods|# Total|2 men.")
    == ["site  1", "site Methods", "site Total 2"]
}

test "a deeper heading carries on its section" {
  expect sections_of("# A|1 man.|## Health|2 men.|# Total|3 men.|## Needs|4 men.|# B|### C|5 men.")
    == ["site A 1 2", "summary Total 3 4", "site B 5"]
}

test "text under no heading as deep as the summary's is the summary's" {
  expect sections_of("1 man.|# Title|2 men.|## A|3 men.|## Total|# Annex|4 men.|### B|5 men.")
    == ["site A 3", "summary Total 1 2 4 5"]
}

test "text under a second summary heading is the summary's, unless it's inside a site" {
  expect sections_of("# Summary|1 man.|# A|2 men.|# Overall|3 men.")
    == ["summary Summary 1 3", "site A 2"]
  expect sections_of("# A|1 man.|## Total|2 men.|### Men|3 men.|## Health|4 men.|# Summary")
    == ["site A 1 2 3 4", "summary Summary"]
  expect sections_of("# Summary|1 man.|## A|2 men.|## Total") == ["site A 2", "summary Total 1"]
}

test "a section in which no count was read is skipped" {
  expect sections_of("# Methods|We dug 3 wells.|# A|1 man.|# Total")
    == ["skipped Methods", "site A 1", "summary Total"]
}

test "a list doesn't run on past a heading, and a count in a heading is only listed" {
  site = read_sections("# A\n40 were ill:\n## 9 women\n- 25 men\n# Total")[0]
  expect site.statements.map(it => it.features.size) == [1, 1] and site.skipped.size == 1
}

test "no place or group that opens the summary is taken for everyone" {
  opening = each("We counted 9 people in Kalma.", "There are 9 IDPs.", "We surveyed 9 people.")
  [site, summary] = read_sections("# A\n20 people.\n# Total\n{opening}") else panic("{opening}")
  expect site.statements[0].features.is_empty() and summary.statements[0].features.size == 1
}

test "each passage is in just one section" (headings: List<(u8, Bool)>) {
  lines = headings.map(((depth, is_summary)) => {
    "{"#".repeat(depth % 3 + 1)} {if is_summary { "Total" } else { "A" }}\n"
  })

  passages = passages_of(lines.join(""))
  depth = each(1, 2, 3)
  division = divide(passages, depth)
  divided = division.sections.flat_map(it => it) + division.summary
  expect divided.sorted_by(it => (it.span.start, it.depth)) == passages
  expect division.sections.all(
    section => section.all(it => it.depth > depth or not it.begins_summary())
  )
}
