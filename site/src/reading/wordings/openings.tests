// The words that come before a count.
import ../../assessment/sites { assess }
import ../../testing/populations { Person, expect_true_of, is_flagged, number_of }
import ../../testing/reports { group_named, inserted_range, rows_of }

test "a count isn't taken for a name or a date, and passed over in silence" {
  sentence = each(
    "At the site 25 had no shelter.",
    "This week 25 died.",
    "In March 25 died.",
    "Of the children over 25 were ill.",
    "We met on Main St. 25 were ill.",
  )
  expect (sentence, is_flagged("We counted 20 people. {sentence}")) == (sentence, true)
}

test "an opening means the same with its comma or without" (count: u8) {
  set_time_limit(120s)
  opening = each(
    "At the site",
    "In this camp",
    "In our sector",
    "This week",
    "Last week",
    "That day",
    "In March",
    "Since May",
    "In Block 4",
    "On 3 May",
  )
  counted = "{count} {each("had no shelter", "died", "pregnant women were ill")}."
  report = "We counted 300 people. {opening}"
  expect (opening, rows_of("{report} {counted}")) == (opening, rows_of("{report}, {counted}"))
}

test "an opening that names a group holds for the counts after it" {
  (sentence, wording) = each(
    ("In female-headed households, 12 children were ill.", "children were ill"),
    ("In the tents, 12 children were ill.", "children were ill"),
    ("Among those in tents, 5 children were ill and 12 women were ill.", "women were ill"),
  )
  range = inserted_range("We counted 420 people. {sentence}", wording)
  expect (sentence, range.low, range.is_exact()) == (sentence, 12, false)
}

table Within | pattern: Str {
  tents      | "In the tents"
  shelters   | "In makeshift shelters"
  households | "In households without shelter"
  among      | "Among those without shelter"
  counted    | "Of the COUNT people without shelter"
}

test "counts within an opening's group give true figures for the site" (
  people: [Person; 20],
  within: Within,
  has_comma: Bool,
) {
  set_time_limit(120s)
  opening = within.pattern.replace("COUNT", "{number_of(people, [:homeless])}")
  (women, boys) =
    (number_of(people, [:homeless, :ill, :woman]), number_of(people, [:homeless, :ill, :boy]))
  counts = "{women} women were ill{if has_comma { "," } else { " and" }} {boys} boys were ill"
  expect_true_of(people, "We counted 20 people. {opening}, {counts}.", [:ill, :woman, :boy])
}

test "those counted after \"For children\" are children" {
  report =
    "We counted 420 people. 230 were children. For children, 12 were ill. 40 people were ill."
  expect inserted_range(report, "adults were ill").in_figures() == "28"
}

expect rows_of("We counted 420 people. For now, 12 were ill.")
  == ["people 420", "people > ill 12", "people > not ill 408"]

test "an opening with \"For\" is read as one with \"Among\" is" {
  set_time_limit(120s)
  word = each("For", "As for", "Regarding")
  group = each("children", "the 230 children", "those in tents", "women and girls", "households")
  pattern = each(
    "WORD GROUP, 12 had no food.",
    "WORD GROUP 12 had no food and 5 had no soap.",
    "Yesterday, WORD GROUP, we counted 12 with no food. 3 of them had no soap.",
    "40 people had no food; WORD GROUP, 12 had no food.",
    "WORD GROUP:\n- 12 had no food\n- 5 had no soap",
  )
  report = "We counted 420 people in 80 households. {pattern.replace("GROUP", group)}"
  expect (report, rows_of(report.replace("WORD", word)))
    == (report, rows_of(report.replace("WORD", "Among")))
}

// Each of these means the children, whether or not the page can tell.
const about_children: List<Text> = [
  "For children,",
  "For children",
  "In children,",
  "Amongst children,",
  "With the children,",
  "As to the children,",
  "Apart from adults,",
  "Excluding adults",
  "Adults aside,",
  "Unlike the adults,",
  "Among the youngest group, the children,",
  "In the case of children,",
  "Among girls, young boys and older boys,",
  "In the children's ward,",
  "When we examined the children,",
  "For the under-18s,",
  "No adults fled, but for children,",
  "On Monday, looking only at children,",
]

test "a count after an opening that names people is true of them, or is left out with a note" (
  people: [Person; 20],
) {
  set_time_limit(120s)
  text =
    "We counted 20 people. {each(about_children)} {number_of(people, [:child, :ill])} were ill."
  site = assess(text)[0]
  range = (site.counts.people.figure(group_named("were ill")) else panic("a clash")).measure.range
  expect (text, range.low <= number_of(people, [:ill]) <= (range.high else 0)) == (text, true)

  is_used = site.section.statements.any(it => it.span.of(text).ends_with("were ill"))
  expect (text, is_used or site.findings.any(it => it.topic == :left_out)) == (text, true)
}

test "an opening that only gives a source or a time changes nothing" {
  opening = each(
    "According to the mothers,",
    "Based on talks with residents,",
    "Women said,",
    "Residents told us,",
    "We met leaders and families, and",
    "For example,",
  )
  expect rows_of("420 people. {opening} 12 were ill.") == rows_of("420 people. 12 were ill.")
}

expect rows_of("420 people. For 500 people, 12 latrines were built.") == ["people 420"]

expect rows_of("420 people. Apart from children, 12 were ill; 5 people fled.")
  == ["people 420", "people > fled 5", "people > did not flee 415"]

expect rows_of("420 people. 30 were ill and for adults, 5 fled.").has("people > adults, fled 5")

expect rows_of("420 people. 30 lived in tents and among the trees, and 5 fled.")
  .has("people > lived in tents, lived among the trees 30")
