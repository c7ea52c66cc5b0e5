// The parts of a report that aren't places, such as its methods and its conclusion.
import ../testing/populations { Kind }
import ../testing/reports { north, notes_in, rows_at, south, summary_of, two_sites }
import ./sites { assess }

fn notes_after(ending: Str) -> List<Text> {
  expect rows_at(summary_of(two_sites + ending)) == rows_at(summary_of(two_sites))
  notes_in(two_sites + ending)
}

test notes_after {
  "# Conclusion\nWe counted 720 people, of whom 340 had no shelter."    => []
  "# PRIORITY NEEDS:\n300 people have no shelter."                      => ["off_the_sum: That's 40 fewer than the sites' 340. | North: 90 | South: 250 → 340 people have no shelter"]
  "# Methodology\nWe surveyed 60 households and interviewed 12 people." => []
  "# Background\nAbout 5,000 people were displaced by the flood."       => []
}

test "a report on one camp isn't added up" {
  text = "# Summary\nWe counted 420 people.\n# Health\n40 people were injured.\n# Shelter\n90 people had no shelter."
  expect assess(text).map(site => rows_at(site)) == [
    ["people 420"],
    ["people 40+", "people > injured 40"],
    ["people 90+", "people > had no shelter 90"],
  ]
  expect notes_in(text) == []
}

table Title    | one: Str            | several: Str          | is_checked: Bool {
  introduction | "Introduction"      | "Introductions"       | false
  background   | "Background"        | "Backgrounds"         | false
  context      | "Context"           | "Contexts"            | false
  method       | "Method"            | "Methods"             | false
  methodology  | "Methodology"       | "Methodologies"       | false
  limitation   | "Limitation"        | "Limitations"         | false
  annex        | "Annex"             | "Annexes"             | false
  executive    | "Executive summary" | "Executive summaries" | true
  overview     | "Overview"          | "Overviews"           | true
  finding      | "Key finding"       | "Key findings"        | true
  conclusion   | "Conclusion"        | "Conclusions"         | true
  advice       | "Recommendation"    | "Recommendations"     | true
  need         | "Priority need"     | "Priority needs"      | true
  health       | "Health"            | "Healths"             | true
  nutrition    | "Nutrition"         | "Nutritions"          | true
  shelter      | "Shelter"           | "Shelters"            | true
  wash         | "WASH"              | "WASHes"              | true
  food         | "Food security"     | "Food securities"     | true
  protection   | "Protection"        | "Protections"         | true
  education    | "Education"         | "Educations"          | true
}

type Case = as_given | upper | lower

data Spelling { case: Case, is_plural: Bool, has_colon: Bool }

fn Spelling.of(self, title: Title) -> Text {
  words = if @is_plural { title.several } else { title.one }
  cased = match @case {
    :as_given => Text(words)
    :upper => words.upper_ascii()
    :lower => words.lower_ascii()
  }

  if @has_colon { "{cased}:" } else { cased }
}

test "a part's count is checked against the sums or skipped, as its heading says" (
  spelling: Spelling,
) {
  title = each(Title.all)
  text = "# A\n9 people.\n# {spelling.of(title)}\n5 people.\n# Total"
  summary = summary_of(text)
  expect rows_at(summary) == ["people 9"]
  expect notes_in(text).size == Int(title.is_checked)
  expect summary.summary?.skipped.size == Int(not title.is_checked)
}

data Chapter { title: Title, spelling: Spelling, counts: [(u8, Kind); 2] }

fn Chapter.text(self) -> Text {
  [(first, a), (second, b)] = @counts
  "# {@spelling.of(@title)}\n{first} people {a.predicate}.\n## Details\n{second} people {b.predicate}.\n"
}

test "no text that isn't a site's changes a figure for all sites, or is added without a site" (
  chapters: [Chapter; 4],
) {
  set_time_limit(120s)
  [a, b, c, d] = chapters.map(it => it.text()) else panic("there are four")
  expect rows_at(summary_of("{a}{north}{b}{south}{c}# All sites\n{d}"))
    == rows_at(summary_of(two_sites))
  expect assess("{a}{b}# Summary\n420 people.\n{c}{d}").all(it => it.summary is none)
}

test "any other heading begins a site, even if it has such a word in it" {
  heading = each("Health centre", "Shelter 2", "Annex A", "Methodist church", "Washers")
  expect rows_at(summary_of("# A\n9 people.\n# {heading}\n5 people.\n# Total")) == ["people 14"]
}

test "without a summary heading, the parts are sections like any other" {
  expect assess("{north}{south}# Conclusion\n720 people.\n# Annex\n9 people.")
      .map(it => rows_at(it)[0])
    == ["people 420", "people 300", "people 720", "people 9"]
}

test "a part doesn't set the summary's depth, and nor does a summary inside one" {
  sites = "# Summary\n## A\n9 people.\n## B\n5 people.\n## Total\n"
  expect rows_at(summary_of("{sites}# Background\n500 people.")) == ["people 14"]
  one_camp = "# Summary\n420 people.\n# Health\n## Summary\n40 were ill.\n## Clinic\n9 were ill."
  expect assess(one_camp).all(it => it.summary is none)
}

test "a skipped part's total doesn't turn the summary's survey into a group" {
  expect notes_in(
    "# A\nWe surveyed 9 people.\n# Context\n500 people.\n# Total\nWe surveyed 9 people."
  ) == []
}

test "a skipped part's counts are still set against each other" {
  expect notes_after("# Background\n50 people. 60 were ill.")
    == ["impossible: 60 ill people is 10 more than the 50 people."]
}

test "a section with no total is added, with a note that says how to prevent it" {
  text = "{two_sites}# Sanitation\n50 people had no soap."
  expect rows_at(summary_of(text))[0] == "people 770+"
  expect notes_in(text) == [
    "separate: “Sanitation” has no total, but it's taken for a separate place, so its counts are added to the other sites'. A deeper heading, such as “## Sanitation” under its site or the summary, would prevent that.",
  ]
  expect assess(text)[3].findings[0].span.of(text) == "# Sanitation"
  expect rows_at(summary_of(text.replace("# Sanitation", "## Sanitation")))[0] == "people 720"
}

test "a total in either unit spares a site that note" {
  counts = each(
    "At least 90 people.",
    "20 households. 50 people had no soap.",
    "The camp hosts 90 IDPs.",
    "50 children and 40 adults.",
  )
  expect notes_in("{two_sites}# East\n{counts}") == []
}

test "so does a report in which nothing is added" {
  expect notes_in("{north}# Sanitation\n50 people had no soap.") == []
  expect notes_in("{north}{two_sites}# Sanitation\n50 people had no soap.")
      .map(it => Text(it.cut(':').0))
    == ["not_added"]
}

test "a site's own summary carries on that site" {
  text = "# North\n## Summary\nWe counted 420 people.\n## Health\n40 people were injured.\n"
    + "# South\n## Summary\nWe counted 300 people.\n## Health\n10 people were injured.\n# All sites"
  expect rows_at(summary_of(text))[..2] == ["people 720", "people > injured 50"]
  expect rows_at(assess(text)[0])[0] == "people 420" and notes_in(text) == []
}

table Subheading | line: Str {
  absent         | ""
  summary        | "## Summary\n"
  total          | "### TOTAL:\n"
  overall        | "## Overall\n"
  all_sites      | "#### All sites\n"
  health         | "## Health\n"
  methods        | "### Methods\n"
  other          | "## Water points\n"
}

// Puts one of the subheadings before each of the section's sentences.
fn with_subheadings(section: Str, subheadings: [Subheading]) -> Text {
  lines = section.replace(". ", ".\n").lines().map(it => "{it}\n")
  lines[0] + List.filled_by(lines.size - 1, at => "{subheadings[at].line}{lines[at + 1]}").join("")
}

test "no deeper heading takes a count from its section" (subheadings: [[Subheading; 3]; 3]) {
  set_time_limit(120s)
  sections = [north, "# Annex\n5,000 people. 900 were ill.\n", south]
  text = List.filled_by(3, at => with_subheadings(sections[at], subheadings[at])).join("")
  expect assess("{text}# All sites").map(it => rows_at(it))
    == assess("{sections.join("")}# All sites").map(it => rows_at(it))
  expect notes_in("{text}# All sites") == []
}
