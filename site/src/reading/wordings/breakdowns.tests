// Counts that follow a comma, as the parts of the count before it.
import ../../testing/populations { Person, expect_true_of, is_flagged, number_of }
import ../../testing/reports { notes_on, rows_of, total }

test "the counts after a comma are parts of the injured" {
  text = "{total} 40 people were injured, 25 men and 15 women."
  expect rows_of(text) == [
    "people 420",
    "people > injured 40",
    "injured people > men 25",
    "injured people > women 15",
    "people > not injured 380",
  ]
  expect notes_on("{text} How many people were children?")
    == ["It follows that at most 380 people were children."]
}

expect notes_on("{total} 40 people were injured, 25 men and 20 women.")
  == ["25 injured men + 20 injured women = 45, which is 5 more than the 40 injured people."]

test "the boys and girls are the unaccompanied ones" {
  text = "We counted 420 people, of whom 230 were children. 12 children were unaccompanied, "
    + "8 boys and 4 girls."
  expect notes_on(text) == [] and rows_of(text).has("people > adults 190")
}

test "women and men aren't parts of the children" {
  text = "{total} 230 were children, 110 women and 80 men."
  expect notes_on(text) == []
  expect rows_of(text)
    == ["people 420", "people > children 230", "people > women 110", "people > men 80"]
}

table Telling | pattern: Str {
  plain       | "We counted TOTAL people. ILL people were ill, PARTS."
  nounless    | "We counted TOTAL people; ILL were ill, PARTS."
  dated       | "We counted TOTAL people. Last week ILL people were ill, PARTS."
  reported    | "We counted TOTAL people. We found that ILL people also were ill, PARTS."
  pointing    | "We counted TOTAL people. ILL of them were ill, PARTS."
  relative    | "We counted TOTAL people, of whom ILL were ill, PARTS."
  framed      | "Of the TOTAL people, ILL were ill, PARTS."
  partitive   | "ILL of the TOTAL people were ill, PARTS."
  followed    | "We counted TOTAL people. ILL were ill, PARTS, and HOMELESS had no shelter."
  second      | "TOTAL people. HOMELESS people had no shelter, and ILL people were ill, PARTS."
}

fn tell(telling: Telling, people: [Person], parts: Str) -> Text {
  telling.pattern
    .replace("TOTAL", "{people.size}")
    .replace("ILL", "{number_of(people, [:ill])}")
    .replace("HOMELESS", "{number_of(people, [:homeless])}")
    .replace("PARTS", parts)
}

test "a true breakdown gives true figures, and one that outgrows its whole is flagged" (
  people: [Person; 20],
  telling: Telling,
) {
  set_time_limit(120s)
  (women, boys) = (number_of(people, [:ill, :woman]), number_of(people, [:ill, :boy]))
  toddlers = number_of(people, [:ill, :under_five])
  for parts in [
    "{women} women",
    "{women} women and {boys} boys",
    "{toddlers} children under five, {women} women, and {boys} boys",
  ] {
    expect_true_of(people, tell(telling, people, parts), [:ill, :woman, :boy])
  }

  too_many = number_of(people, [:ill]) - women + 1
  expect is_flagged(tell(telling, people, "{women} women and {too_many} boys"))
}
