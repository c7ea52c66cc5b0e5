// Sentences in the summary that name a site.
import ./reports { rows_at, summary_of, two_sites }

// Each note in the summary, with all of its reasons and what it offers.
fn checked(sentence: Str, report: Str = two_sites) -> List<Text> {
  summary = summary_of("{report}{sentence}")
  expect rows_at(summary) == rows_at(summary_of(report))
  summary.findings.map(it => {
    offer = it.replacement.map(words => " → {words}") else ""
    "{it.topic.name}: {it.reasons.join(" | ")}{offer}"
  })
}

test "a true sentence about a site gets no note" {
  sentence = each(
    "Needs are highest in South, where 250 people have no shelter.",
    "South is worst off, where 83% had no shelter.",
    "We counted 720 people: 420 in North and 300 in South.",
    "340 people had no shelter, 250 of them in South.",
    "North: 420 people\nSouth: 300 people\nTotal: 720 people",
    "## North\n420 people were counted.",
  )
  expect checked(sentence) == []
}

test "a false one is flagged with the sum and the named sites' figures, and nothing is offered" {
  expect checked("In South, 200 people had no shelter.")
    == ["off_the_sum: That's 140 fewer than the sites' 340. | That's 50 fewer than South's 250."]
  expect checked("We counted 700 people in North and South.") == [
    "off_the_sum: That's 20 fewer than the sites' 720. | That's 280 more than North's 420. | That's 400 more than South's 300.",
  ]
}

test "a sentence that names no site is about them all" {
  expect checked("South is the priority. 250 people there have no shelter.") == [
    "off_the_sum: That's 90 fewer than the sites' 340. | North: 90 | South: 250 → 340 people there have no shelter",
  ]
}
