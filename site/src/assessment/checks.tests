import ../testing/reports { checked, north, south, summary_of, two_sites }

fn topics(sentence: Str, report: Str = two_sites) -> List<Text> {
  checked(sentence, report: report).map(it => Text(it.cut(':').0))
}

const twenty_short =
  "off_the_sum: That's 20 fewer than the sites' 720. | North: 420 | South: 300 → 720 people"

test "a count that the sum can't meet is flagged with the difference, and offered the sum" {
  sentence = each(
    "Across both sites, we counted 700 people",
    "We counted 700 people in all sites.",
    "We counted, in total, 700 people (across the two sites).",
    "In total: 700 people",
    "In all sites:\n- 700 people",
  )
  expect checked(sentence) == [twenty_short]
}

expect summary_of("We counted 700 people.\n{two_sites}").findings.map(it => it.reasons)
  == [["That's 20 fewer than the sites' 720.", "North: 420", "South: 300"]]

test "a count that the sum can meet gets no note" {
  sentence = each(
    "We counted about 700 people",
    "100 people were injured",
    "40 people were injured in total. 680 were not injured.",
    "340 people were injured across both sites",
    "480 people were children or had no shelter",
    "There were 390 adults and at least 300 children.",
    "46% were children",
    "About half were children",
  )
  expect checked(sentence) == []
}

test checked {
  "30 people were injured"                     => ["off_the_sum: That's at least 10 fewer than the sites' 40 to 340. | North: 40 | South: 0 to 300"]
  "341 people were injured"                    => ["off_the_sum: That's at least 1 more than the sites' 40 to 340. | North: 40 | South: 0 to 300"]
  "400 people were children or had no shelter" => ["off_the_sum: That's at least 80 fewer than the sites' 480 to 620. | North: 230 to 320 | South: 250 to 300"]
  "60% were children"                          => ["off_the_sum: Of the 720 people, that's 429 to 435, which is at least 99 more than the sites' 330. | North: 230 | South: 100 → 330 were children"]
  "Nearly 700 people"                          => ["off_the_sum: That's 20 fewer than the sites' 720. | North: 420 | South: 300 | They don't meet even if each rough figure is off by a tenth. → 720 people"]
  "Everyone had shelter"                       => ["off_the_sum: That leaves out the sites' 340 people who had no shelter. | North: 90 | South: 250"]
}

test "the sum can be put in, however the count was written" {
  (written, meant) = each(
    ("About 600 people were counted.", "720 people were counted."),
    ("Children: 300, adults: 390.", "Children: 330, adults: 390."),
    ("Of the 700 people, 330 were children.", "Of the 720 people, 330 were children."),
    ("Half the people had no shelter.", "340 of the people had no shelter."),
    ("All of the people had shelter.", "380 of the people had shelter."),
    ("No people were children.", "330 people were children."),
    (
      "330 were children and a further 9 were adults.",
      "330 were children and another 390 were adults.",
    ),
  )
  text = "{two_sites}{written}"
  [Finding { span, replacement: some(words), .. }] =
    summary_of(text).findings else panic("{written}")
  expect "{text[two_sites.size..span.start]}{words}{text[span.end..]}" == meant
  expect checked(meant) == []
}

test "a rough figure at a site gets its slack, and an estimate isn't offered" {
  report = two_sites.replace("420", "about 420")
  expect checked("We counted {each(678, 750, 762)} people", report: report) == []
  expect topics("We counted {each(677, 763)} people", report: report) == ["off_the_sum"]
  expect checked("We counted 770 people", report: report) == [
    "off_the_sum: That's 50 more than the sites' estimated 720. | North: an estimated 420 | South: 300 | They don't meet even if each rough figure is off by a tenth.",
  ]
  expect summary_of("{report}770 people").findings[0].reasons[1..] == [
    "North: an estimated 420",
    "South: 300",
    "They don't meet even if each rough figure is off by a tenth.",
  ]
  expect checked("60% were children", report: report)[0].contains("Of the estimated 720 people")
  expect checked("We counted about 840 people", report: report) == []
}

test "a count of a group that no site counted gets a note" {
  (sentence, group) = each(
    ("12 people were ill", "ill people"),
    ("12 children were ill", "ill people"),
    ("200 were women", "women"),
    ("There were 130 households", "households"),
  )
  [note] = checked(sentence) else panic("{sentence}")
  expect note.starts_with("unchecked: No site counted {group}.")
}

test "it's flagged too if the sites have no room for it" {
  [flag] = summary_of("{two_sites}721 people were ill").findings else panic("one note")
  expect flag.topic == :off_the_sum and flag.reasons.any(it => it.starts_with("No site counted"))
}

test "counts in the summary are still checked against each other" {
  expect topics("100 people were injured. 101 of the injured were children.") == ["impossible"]
  expect topics("5 people. 6 were ill.", report: "{north}{north}# Total\n")
    == ["impossible", "not_added"]
}

test "a count whose sum is withheld says that it wasn't checked" {
  report = "{north}250 of the children were under five.\n{south}# All sites\n"
  expect checked("We counted 700 people, of whom 9 were children.", report: report) == [
    twenty_short,
    "unchecked: It can't be set against the sites. The part from North would rest on counts that clash.",
  ]
}

test "a count of people meets the sites' households only at their own sizes, as an estimate" {
  report =
    "# A\n80 households. Household size is 5.\n# B\n50 households. Household size is 6.\n# Total\n"
  expect checked("700 people in 130 households.", report: report) == []
  expect checked("900 people in 120 households.", report: report) == [
    "off_the_sum: That's 200 more than the sites' estimated 700. | A: an estimated 400, from 80 households × 5 people per household | B: an estimated 300, from 50 households × 6 people per household | They don't meet even if each rough figure is off by a tenth.",
    "off_the_sum: That's 10 fewer than the sites' 130. | A: 80 | B: 50 → 130 households",
  ]
  expect checked("700 people.", report: report.replace("Household size is 6.", "")) == [
    "unchecked: It can't be set against the sites. B needs a household size of its own, to turn its households into people.",
  ]
}

test "a group that opens the summary is everyone only at the sites where it's the total" {
  report = "# A\nThe camp hosts 3,400 IDPs.\n# B\n300 people. 100 were IDPs.\n# Total\n"
  expect checked("There are 3,500 IDPs.", report: report) == []
  expect checked("There are 3,700 IDPs.", report: report)
    == ["off_the_sum: That's 200 more than the sites' 3,500. | A: 3,400 | B: 100 → 3,500 IDPs"]
}

expect topics("We counted 420 people in Darfur.") == ["unchecked"]

test "a percentage in brackets is checked against the sums" {
  expect checked("330 (55%) were children") == ["mismatched: Among the people, 330 of 720 is 46%."]
  expect checked("720 people. 330 (55%) were children") == checked("330 (55%) were children")
  expect checked("330 (46%) were children") == []
  expect topics("300 (46%) were children") == ["off_the_sum"]
  expect topics("We counted 700 people. 330 (47%) were children") == ["off_the_sum", "mismatched"]
}

test "it may be of a group that only the sites counted, and has to fit the summary's own count" {
  expect checked("720 people. 165 (50%) were children with no shelter.") == []
  expect checked("100 people were injured. 50 (50%) of the injured were children.") == []
  expect topics("100 people were injured. 50 (30%) of the injured were children.") == ["mismatched"]
}

test "rough figures get their slack before a percentage gets a note" {
  report = two_sites.replace("420", "about 420")
  expect checked("330 (48%) were children", report: report) == []
  expect topics("330 (55%) were children", report: report) == ["mismatched"]
  expect checked("About 330 (50%) were children") == []
}

const by_sizes = "# North\n80 households. Average household size is 5.\n"
  + "# South\n50 households. Average household size is 6.\n# All sites\n"

test "people worked out from a size get a tenth of slack, and an answer doesn't" {
  expect checked("We counted {each(705, 760)} people.", report: by_sizes) == []
  expect checked("We counted 780 people.", report: by_sizes) == [
    "off_the_sum: That's 80 more than the sites' estimated 700. | North: an estimated 400, from 80 households × 5 people per household | South: an estimated 300, from 50 households × 6 people per household | They don't meet even if each rough figure is off by a tenth.",
  ]
  expect checked("How many people are there?", report: by_sizes)[0]
    .contains("→ It follows that an estimated 700 people are there")
}

type Homes = Int where 1 <= it <= 99
type People = Int where 2 <= it <= 9

test "a count fits just when it's within a tenth of each part that comes from a size" (
  homes: [(Homes, People); 2],
  counted: u8,
) {
  set_time_limit(120s)
  said = each("", " had no latrine")
  var report = "# Counted\n{counted} people{said}.\n", least = Int(counted), most = Int(counted)
  for at, (households, size) in homes {
    report.add("# Estimated {at}\n{households} households{said}. Household size is {size}.\n")
    least += households * size * 9 / 10
    most += (households * size * 11).ceil_div(10)
  }

  for count in [least - 1, least, most, most + 1] {
    flags = summary_of("{report}# Total\n{count} people{said}.").findings.map(it => it.topic.name)
    expect flags == if least <= count <= most { [] } else { ["off_the_sum"] }
  }
}
