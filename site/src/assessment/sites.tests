import ../testing/populations { Kind, Person }
import ../testing/reports { inserted_range, notes_on }
import ./either { ask_either }

fn true_report(people: [Person], pairs: [(Kind, Kind)]) -> Text {
  var text = "We counted {people.size} people."
  for (whole, part) in pairs {
    text.add(" {people.count(it => it.is_a(part))} people {part.predicate}.")
    text.add(
      " {people.count(it => it.is_a(whole) and it.is_a(part))} {whole.subject} {part.predicate}."
    )
  }

  text
}

test "a true report of real people is never flagged, and its answer holds the true number" (
  people: [Person; 20],
  pairs: [(Kind, Kind); 4],
) {
  (a, b) = (pairs[0].1, pairs[1].1)
  text = true_report(people, pairs)
  [finding] = assess("{text} How many people {a.predicate} or {b.predicate}?")[0].findings
    else panic("{text}")
  inserted = assess("{text} {finding.replacement else panic("{text}")}")[0]
  expect inserted.findings == []

  some(:count(range)) = inserted.section.questions[0].given?.amount.quantity else panic("{text}")
  truth = people.count(it => it.is_a(a) or it.is_a(b))
  (first, second) = (people.count(it => it.is_a(a)), people.count(it => it.is_a(b)))
  expect max(first, second) <= range.low <= truth
  expect truth <= (range.high else panic("{text}")) <= min(first + second, people.size)
}

table Wording | text: Str {
  few         | "3"
  many        | "200"
  huge        | "10,000,000,000"
  unsure      | "At least 40"
  rough       | "About 90"
  share       | "Half"
  nobody      | "None"
  everybody   | "All"
  further     | "Another 7"
}

test "every count has just one row, however wrong the report is" (
  claims: [(Wording, Kind, Kind); 6],
) {
  sentences =
    claims.map(((amount, whole, part)) => "{amount.text} of the {whole.subject} {part.predicate}.")
  site = assess("{each("", "We counted 420 people.")} {sentences.join(" ")}")[0]
  expect site.rows.sum(row => site.spans_of(row).size) == site.section.statements.size
  expect Set.of(site.rows.map(row => row.cohort.id)).size == site.rows.size
  if site.choices() is [first, second, ..] {
    _ = ask_either(site, first.cohort, second.cohort) catch _ {}
  }
}

test "a site with sixty counts still gets the tightest range" {
  var text = "We counted 4,200 people, including 2,300 children and 1,000 women."
  for need in 0..19 {
    text.add(" {900 + need} people needed item{need}, including 400 children and 200 women.")
  }

  site = assess("{text} How many men needed item0 or needed item18?")[0]
  expect site.findings.map(it => it.replacement else "")
    == ["It follows that between 318 and 618 men needed item0 or needed item18."]
}

test "the largest counts, shares and household size give exact figures" {
  report = "10,000,000,000 households. 99.99% had no latrine. Household size was 100."
  expect inserted_range(report, "households had a latrine").in_figures() == "500,000–1,500,000"
  expect notes_on("{report} How many people had no latrine?")[0]
    .contains("999,850,000,000 to 999,950,000,000")
  expect assess("10,000,000,001 people.")[0].findings.map(it => it.topic) == [:left_out]
}

expect [0, 5, 12, 13, 20].map(at => site_at(assess("# A\n9 people\n# Total"), at))
  == [0, 0, 0, 1, 1]
