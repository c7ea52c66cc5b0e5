// Sentences in the summary that name a site.
import ../testing/reports { checked, dated_sites, summary_of, two_sites }

test "a true sentence about a site gets no note" {
  sentence = each(
    "Needs are highest in South, where 250 people have no shelter.",
    "South is worst off, where 83% had no shelter.",
    "We counted 720 people: 420 in North and 300 in South.",
    "340 people had no shelter, 250 of them in South.",
    "North: 420 people\nSouth: 300 people\nTotal: 720 people",
    "## North\n420 people were counted.",
  )
  expect checked(sentence) == []
}

test "a false one is flagged with the sum and the named sites' figures, and nothing is offered" {
  expect checked("In South, 200 people had no shelter.")
    == ["off_the_sum: That's 140 fewer than the sites' 340. | That's 50 fewer than South's 250."]
  expect checked("We counted 700 people in North and South.") == [
    "off_the_sum: That's 20 fewer than the sites' 720. | That's 280 more than North's 420. | That's 400 more than South's 300.",
  ]
}

test "a sentence that names no site is about them all" {
  expect checked("South is the priority. 250 people there have no shelter.") == [
    "off_the_sum: That's 90 fewer than the sites' 340. | North: 90 | South: 250 → 340 people there have no shelter",
  ]
}

// Each count that's read, with its group and the sites that it names.
fn read_in(sentence: Str, report: Str = two_sites) -> Text {
  text = "{report}{sentence}"
  summary_of(text).section.statements
    .map(it => {
      words = [Text(it.number?.of(text) else "")] + it.features.map(feature => feature.label())
      (words + it.sites.map(site => "@{site}")).join(" ")
    })
    .join("; ")
}

test read_in {
  "250 people had no shelter in the SOUTH camp."     => "250 had no shelter @South"
  "250 people in south alone had no shelter."        => "250 had no shelter @South"
  "250 South residents had no shelter."              => "250 had no shelter @South"
  "Of South's 300 people, 100 were children."        => "300 @South; 100 children @South"
  "The population of South is 300."                  => "300 @South"
  "Children in South: 100"                           => "100 children @South"
  "Unlike North, South hosts 300 people."            => "300 @North @South"
  "In both North and South we counted 720 people."   => "720 @North @South"
  "north: 420 people\nsouth: 300 people"             => "420 @North; 300 @South"
  "340 had no shelter:\n- North: 90\n- South: 250"   => "340 had no shelter; 90 had no shelter @North; 250 had no shelter @South"
  "330 were children, 230 in North."                 => "330 children @North; 230 children @North"
  "9 people came from South Sudan."                  => "9 came from South Sudan @South"
  "In Southern areas and the north-east, 9 people."  => "9"
  "Latrines:\nNorth: 6\nSouth: 4"                    => ""
  "Household size is 5 in North and 6 in South."     => ""
  "It is worst in South, where\n250 people are ill." => "250 ill @South"
  "340 had no shelter, 74% of them in South."        => "340 had no shelter @South"
}

test "the name has to be the whole heading, and the longest that fits" {
  report =
    "# Hill camp:\n9 people.\n# Hill\n5 people.\n# Évora 2\n3 people.\n# Annex\n1 man.\n# Total\n"
  expect read_in("9 people in hill camp.", report: report) == "9 @Hill camp:"
  expect read_in("3 people live in ÉVORA 2.", report: report) == "3 @Évora 2"
  expect read_in("Évora is far: we counted 3 people. See the annex: 1 man.", report: report)
    == "3; 1 men"
}

test "a heading that's an ordinary word too is kept where the count needs it" {
  report = "# Water\n9 people.\n# Children\n5 people.\n# A\n3 people.\n# Total\n"
  expect read_in("4 people had no water.", report: report) == "4 had no water @Water"
  expect read_in("2 of the children were ill.", report: report) == "2 children ill @Children"
  expect read_in("A total of 17 people.", report: report) == "17 @A"
  expect read_in("A has 3 people. 3 people live in A.", report: report) == "3 @A; 3 @A"
}

test "a deeper heading names a site until the next that's as deep" {
  text = "## In North\n1 man.\n### Men\n2 men.\n## South\n3 men.\n## Needs\n4 men.\n## North\n# Health\n5 men."
  expect read_in(text) == "1 men @North; 2 men @North; 3 men @South; 4 men; 5 men"
  expect read_in("1 man.", report: "## North\n9 people.\n## Total\n# North and others\n") == "1 men"
}

test "a count that names a site isn't set against the summary's others" {
  expect checked("There are 720 people. In South, 300 people. North: 420 people.") == []
  expect checked("100 people were injured. In South, 200 people were injured.") == []
}

test "a share is of the sum or of the site, and slack applies to both" {
  expect checked("In South, {each("47%", "83%", "about 80%", "about 270 people")} had no shelter.")
    == []
  expect checked("In South, half had no shelter.") == [
    "off_the_sum: Of the 720 people, that's 360, which is 20 more than the sites' 340. | Of the 300 people, that's 150, which is 100 fewer than South's 250.",
  ]
  expect checked("South has 320 people.", report: two_sites.replace("300", "about 300")) == []
}

test "a site's households become people at its own size, whatever the others lack" {
  report = "# A\n80 households. Household size is 5.\n# B\n50 households. 9 had no soap.\n# Total\n"
  expect checked("A has 420 people. In A, 100 people had no soap.", report: report) == []
  expect checked("A has 500 people.", report: report)[0].starts_with("unchecked: ")
  expect checked("A has 500 people.", report: report.replace("9 had", "Family size is 6. 9 had"))
    == [
      "off_the_sum: That's 200 fewer than the sites' estimated 700. | That's 100 more than A's estimated 400. | They don't meet even if each rough figure is off by a tenth.",
    ]
}

test "a clash at another site doesn't stop a count from fitting its own" {
  report = two_sites.replace("90 people", "900 people")
  expect checked("In South, 250 people had no shelter.", report: report) == []
  expect checked("In South, 200 people had no shelter.", report: report) == [
    "unchecked: It can't be set against the sites. The part from North would rest on counts that clash.",
  ]
}

test "a question is about all of the sites, even if it or its heading names one" {
  expect checked("How many people in South had no shelter?")
    == ["unanswered: Nothing in the report says how many were in South."]
  expect checked("## South\nHow many had no shelter?") == checked("How many had no shelter?")
}

test "a percentage in brackets may be of the sum or of the site" {
  sentence = each(
    "In South, 250 people (83%) had no shelter.",
    "In South, 250 people (35%) had no shelter.",
    "There are 720 people.\n## South\n100 (33%) were children.",
    "In South, 50 of the 100 children (50%) had no shelter.",
    "340 people had no shelter, 250 (74%) of them in South.",
    "North: 420 people (58%)",
  )
  expect checked(sentence) == []
}

test "one that fits neither is flagged with both, unless its count is" {
  expect checked("In South, 250 people (74%) had no shelter.") == [
    "mismatched: Among the people, 250 of 720 is 35%. | Among the people in South, 250 of 300 is 83%.",
  ]
  expect checked("North: 420 people (70%)") == ["mismatched: Among the people, 420 of 720 is 58%."]
  expect checked("In South, 200 people (50%) had no shelter.")
    == checked("In South, 200 people had no shelter.")
}

test "the lines under a colon are a part of the sentence that names the site" {
  text = "North:\n- 420 people. 230 were children.\n- Needs:\n  - 90 had no shelter\n\nWe counted 720 people."
  expect read_in(text) == "420 @North; 230 children @North; 90 had no shelter @North; 720"
  expect read_in("North is larger. In all:\n- 720 people") == "720"
  expect checked("South:\n200 people\n")[0].ends_with("That's 100 fewer than South's 300.")
}

test "a count at a second site is of the same group as the first" {
  (sentence, second) = each(
    ("90 people had no shelter in North and 250 in South.", "250 had no shelter"),
    ("21% had no shelter in North, 83% in South.", "83% had no shelter"),
    ("50 children in North and 60 in South had no shelter.", "60 children had no shelter"),
    ("We counted 420 people in North, of whom 230 were children, and 300 in South.", "300"),
    ("330 were children, 230 in North, and 390 were adults, 200 in South.", "200 adults"),
    ("90 people in North had no shelter and another 250 in South.", "another 250 had no shelter"),
    ("420 people live in North and 300 are staying in South.", "300"),
  )
  expect read_in(sentence).split_text("; ").map(it => Text(it)).last() == "{second} @North @South"
  expect checked(sentence) == []
}

expect checked("In North, 90 people had no shelter. In South, another 250 had no shelter.") == []

test "but the sum isn't offered for a question about a site that's called Camp" {
  report = two_sites.replace("North", "Camp")
  reason = "A question in the summary is about all of the sites. To ask about Camp, write it under that heading."
  expect checked("How many people in the camp had no shelter?", report: report)
    == ["unanswered: {reason}"]
  expect checked("It follows that 90 people in the camp had no shelter.", report: report)
    == ["out_of_date: {reason}"]
  expect checked("How many had no shelter?", report: report)[0].ends_with("340 had no shelter.")
}

const vocabulary: List<Text> = (
  "South South's North in of the and , ; : ( ) - 250 9 83% (83%) half all another rest people children "
    + "them whom were had no shelter has camp we counted surveyed households staying both"
).split(' ')
  .list()
  .map(word => Text(word))

test "no jumble of words that names a site is offered anything, or changes a figure" (
  picks: [u8; 14],
) {
  set_time_limit(120s)
  jumble = picks.map(pick => vocabulary[pick % vocabulary.size]).join(" ")
  for sentence in [
    "{jumble} South",
    "North {jumble}",
    "9 people in North {jumble}",
    "## South\n{jumble}",
  ] {
    expect checked(sentence).all(it => not it.contains("→"))
  }
}

test "a name that ends as a possessive does, or comes before a capital, is still the site's" {
  report = two_sites.replace("South", "St Mary's")
  expect checked("100 people in St Mary's were children. North Children: 230", report: report) == []
}

test "a true sentence may name a site with its date, however that's written" {
  sentence = each(
    "In South (4 Mar), 250 people had no shelter.",
    "We counted 720 people: 420 in North (3 March 2026) and 300 in South (4 Mar).",
    "North (3 March 2026): 420 people\nSouth (4 Mar): 300 people",
    "In North (3 March 2026) and South (4 Mar) together, 340 people had no shelter.",
    "250 people in South (4 Mar) had no shelter (83%).",
    "250 people in the South camp (4 Mar) had no shelter.",
    "Of South (4 Mar)'s 300 people, 100 were children.",
    "South (4 Mar):\n- 300 people",
    "## South (4 Mar)\n300 people were counted.",
  )
  date = each("4 Mar", "4 MARCH 2026", "2026-03-04")
  expect checked(sentence.replace("4 Mar", date), report: dated_sites) == []
}

test "a false one is flagged as it is without the date, and nothing is offered" {
  expect checked("In South (4 Mar), 200 people had no shelter.", report: dated_sites)
    == ["off_the_sum: That's 140 fewer than the sites' 340. | That's 50 fewer than South's 250."]
}

test "other brackets after a dated site's name are still read" {
  expect read_in("It's worst in South (250 people).", report: dated_sites) == "250 @South"
}

test "a date after a site whose heading has none is listed as not read" {
  sentence = "250 people in South (2026-03-04) had no shelter."
  report = each(Text(two_sites), dated_sites.replace(" (4 Mar)", ""))
  expect checked(sentence, report: report) == ["passed_over: "]
}

test "a question that names a dated site is never offered the sum" {
  name = each("South", "Camp")
  question = each(
    "How many people in NAME had no shelter?",
    "How many people had no shelter in NAME (4 Mar)?",
    "It follows that 250 people in NAME (4 Mar) had no shelter.",
  )
  notes = checked(question.replace("NAME", name), report: dated_sites.replace("South", name))
  expect notes.size == 1 and not notes[0].contains("→")
}

test "any jumble of words reads the same with the sites' dates as without" (picks: [u8; 14]) {
  set_time_limit(120s)
  words = picks.map(pick => vocabulary[pick % vocabulary.size]) + [Text("in"), Text("South")]
  dated = words.map(it => match it {
    "North" => Text("North (3 March 2026)")
    "South" => "South (2026-03-04)"
    "South's" => "South (4 Mar)'s"
    else => it
  })

  undated_sites = dated_sites.replace(" (3 March 2026)", "").replace(" (4 Mar)", "")
  expect checked(dated.join(" "), report: dated_sites)
    == checked(words.join(" "), report: undated_sites)
}
