// Counts that are parted from their verb.
import ../../counting/nesting { is_same }
import ../../testing/reports { how_many, people_in, total }

expect how_many("{total} 12 men and 3 women drowned.", "people drowned") == "15–420"
expect how_many("{total} 12 children (3 girls) drowned.", "were adults") == "0–408"
expect how_many("{total} 12 children, including 3 girls, also had fever.", "were adults") == "0–408"

expect how_many(
  "{total} Many were ill (12 boys), and 90 people had no shelter.",
  "boys had no shelter",
) == "0–90"

table Parting | pattern: Str {
  listed      | "BOYS boys and WOMEN women VERB."
  longer      | "WOMEN women, 0 girls and BOYS boys VERB."
  relative    | "We counted 600 people, of whom BOYS boys and WOMEN women VERB."
  bracketed   | "BOYS boys (0 infants) VERB."
  including   | "BOYS boys, including 0 infants, VERB."
  remarked    | "BOYS boys, all from Kalma, VERB."
}

test "a count means the same however far it is from its verb" (boys: u8, women: u8) {
  set_time_limit(120s)
  parting = each(Parting.all)
  verb = each(
    "were ill",
    "also had fever",
    "still need food",
    "drowned",
    "drowned in the river",
    "borrowed money",
    "fell ill",
    "took shelter",
  )
  told = parting.pattern.replace("BOYS", "{boys}").replace("WOMEN", "{women}").replace("VERB", verb)
  census = people_in("We counted 600 people. {told}")
  plain = people_in("{boys} boys {verb}.").entries[0]
  expect census.entries.any(it => it.range == plain.range and is_same(it.group, plain.group))
}

test "bare counts break down a count whose verb is unknown" {
  sentence = "40 people {each("", "(10%) ")}drowned, 25 men and 15 women."
  expect how_many("{total} {sentence}", "were men") == "25–405"
}
