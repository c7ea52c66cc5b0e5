import ../testing/reports { north, rows_at, south, summary_of, two_sites }
import ./sheet { sheet_of }
import ./sites { assess }

fn sums_of(text: Str) -> List<Text> { rows_at(summary_of(text)) }

// Each site's part of a row.
fn parts_of(text: Str, id: Str) -> List<Text> {
  (summary_of(text).summary?.sums.get(id) else panic("no such row")).parts.map(part => {
    "{part.site} {part.range?.in_figures() else "?"}{if part.is_silent { " silent" } else { "" }}"
  })
}

const both_sites: List<Text> = [
  "people 720", "people > children 330", "people > adults 390", "people > had no shelter 340",
  "people > had shelter 380", "people > injured 40–340", "people > not injured 380–680",
]

test "the summary adds the sites' ranges, wherever it stands and whatever their order" {
  text = each(
    "{two_sites}",
    "# All sites\n{north}{south}",
    "{south}{north}# All sites",
    "{north}{south}# TOTAL",
    "{north}# Methods\nWe walked through each site.\n{south}# All sites",
    "We counted 700 people.\n{two_sites}900 people were children. 12 people were ill.",
  )
  expect sums_of(text) == both_sites
  expect summary_of(text).rows.filter(it => it.position.may_overlap).map(it => it.label)
    == ["had no shelter", "injured"]
}

expect parts_of(two_sites, "injured people") == ["North 40", "South 0–300 silent"]
expect parts_of(two_sites, "besides injured people") == ["North 380", "South 0–300 silent"]
expect summary_of(two_sites).rows.map(it => it.position.start) == [0, 0, 330, 0, 340, 0, 40]

expect sums_of(two_sites.replace("420", "about 420"))[..3]
  == ["people ≈720", "people > children 330", "people > adults ≈390"]

test "a site with no total is silent on it, and not empty" {
  text = "{two_sites}# East\n60 people were children."
  expect sums_of(text)[..3] == ["people 780+", "people > children 390", "people > adults 390+"]
  expect parts_of(text, "people") == ["North 420", "South 300", "East 60+ silent"]
}

test "a remainder is the sum of the sites' own, and not the difference of two sums" {
  expect sums_of("# A\n100 people. 10 were ill.\n# B\nAt least 500 people were ill.\n# Total")
    == ["people 600+", "people > ill 510+", "people > not ill 90+"]
  expect sums_of("# A\n10 people were ill.\n# B\n5 people were ill.\n# Total")
    == ["people 15+", "people > ill 15"]
}

test "a clash withholds just the sums that need a withheld figure" {
  text = "{north}250 of the children were under five.\n{south}# All sites"
  expect sums_of(text)
    == [
      "people 720",
      "people > children ?",
      "children > under five ?",
      "children > aged 5 to 17 ?",
      "people > adults ?",
    ] + both_sites[3..]
  expect parts_of(text, "children") == ["North ?", "South 100"]
}

test "a count that's outside a clash is added as its site shows it" {
  text = "# A\n50 people. 60 were ill. At least 5 had fever.\n# B\n9 people had fever.\n# Total"
  expect parts_of(text, "people with fever") == ["A 5+", "B 9"]
  shares = "# A\n100 to 200 children. 60% of them were girls and 60% were boys.\n# Total"
  expect parts_of(shares, "girls") == ["A ?"]
}

test "a deeper heading carries on its site" {
  text = "{north}{south}## Health\n12 people were ill.\n# All sites"
  expect sums_of(text) == both_sites + ["people > ill 12–432", "people > not ill 288–708"]
}

test "two sites of one name aren't added, and a note says why" {
  text = two_sites.replace("South", each("north", "NORTH ", "North #"))
  summary = summary_of(text)
  expect summary.rows == [] and summary.findings.map(it => it.topic) == [:not_added]
  expect summary.findings[0].span.start == north.size
}

test "the sites are the same with a summary as without" {
  (with_one, without) = (assess(two_sites), assess(north + south))
  expect without.size == 2 and with_one[..2] == without
}

test "people and households are added apart" {
  text = "# A\nThere are 80 households. Average household size is 5. 30 households had no latrine.\n# B\nWe counted 300 people.\n# Total"
  expect sums_of(text) == [
    "people 300+",
    "households 80+",
    "households > had no latrine 30+",
    "households > had a latrine 50+",
  ]
}

test "a \"none\" or an \"all\" shapes the tree only if it holds at every site" {
  counts = "100 people. 50 were in tents. 20 were ill."
  parted = "{counts} None of those in tents were ill."
  expect sums_of("# A\n{parted}\n# B\n{parted}\n# Total").has("people > all others 60")
  expect sums_of("# A\n{parted}\n# B\n{counts}\n# Total").has("people > not ill 160")

  nested = "{counts} All of the ill were in tents."
  expect sums_of("# A\n{nested}\n# B\n{nested}\n# Total").has("people in tents > ill 40")
  expect sums_of("# A\n{nested}\n# B\n{counts}\n# Total").has("people > ill 40")
}

test "a site gives everyone to a group or a place that was taken for its total" {
  expect sums_of("# A\nThe camp hosts 3,400 IDPs.\n# B\n300 people. 100 were IDPs.\n# Total")
    == ["people 3,700", "people > IDPs 3,500", "people > not IDPs 200"]
  text = "# A\n420 people were registered.\n# B\n300 people. 100 were registered.\n# Total"
  expect sums_of(text) == ["people 720", "people > registered 520", "people > not registered 200"]
}

test "the counts that \"them\" means together have their row in the summary too" {
  text = "# A\n420 people. 25 men and 15 women were ill. 30 of them fled.\n# B\n9 people.\n# Total"
  expect sums_of(text)[1] == "people > ill men and women 40–49"
}

test "sites of thirty counts, each silent on the others' needs, still get the tightest sums" {
  var text = ""
  for site in 0..4 {
    text.add("# Site {site}\nWe counted 4,200 people, including 2,300 children and 1,000 women.")
    for need in 0..9 {
      text.add(" 900 people needed item{need}x{site}, including 400 children and 200 women.")
    }

    text.add("\n")
  }

  sums = sums_of("{text}# Total")
  expect sums.size == 184 and sums.has("people > needed item8x3 900–13,500")
  expect sums.count(it => it.ends_with("women 200–3,200")) == 36
}

const fragments: List<Text> = [
  "\n# A\n",
  "\n# B\n",
  "\n## C\n",
  "\n# Total\n",
  "\n## Summary\n",
  "\n#\n",
  "420 people. ",
  "About 90 IDPs. ",
  "80 households. ",
  "Household size is 5. ",
  "30 had no latrine. ",
  "60% (9%) were children. ",
  "230 (55%) were children ",
  "All of them were ill. ",
  "None of the girls fled. ",
  "The rest were men. ",
  "25 men and 15 women were ill. ",
  "another 9 ",
  "in all sites",
  "In total",
  ", ",
  ": ",
  "(",
  ")",
  "How many ",
  "were ill? ",
  "people had no latrine",
  "? ",
  "It follows that 9 ",
  "We surveyed 9 people in Kalma. ",
  ", at each site's own household size. ",
  "Half of them lived in households that fled. ",
]

test "any jumble of sites can be added up, and what's offered can be put in" (picks: [u8; 16]) {
  set_time_limit(120s)
  jumble = picks.map(pick => fragments[pick % fragments.size]).join("")
  for text in ["{jumble}", "# Z\n{jumble}\n# Total\n{jumble}"] {
    for site in assess(text) {
      expect Set.of(site.rows.map(row => row.cohort.id)).size == site.rows.size
      expect (sheet_of(site)?.lines.size else site.rows.size) == site.rows.size
      for Finding { span, replacement, .. } in site.findings {
        words = replacement else continue
        expect not assess("{text[..span.start]}{words}{text[span.end..]}").is_empty()
      }
    }
  }
}
