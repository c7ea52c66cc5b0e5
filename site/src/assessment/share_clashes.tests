// Shares of a whole whose size isn't known for sure.
import ../testing/populations { is_flagged }
import ../testing/reports { group_named, notes_on, rows_of }
import ./sites { assess }

expect is_flagged("60% were children and 60% were adults.")
expect is_flagged("420 people. 60% of the children were girls. 60% of the children were boys.")

expect is_flagged(
  "420 people. 200 to 240 were children. 55% of the children were girls and 52% were boys."
)

type Percent = Int where 0 <= it <= 100

test "shares are flagged just when they would be with a large, exact whole" (shares: [Percent; 3]) {
  set_time_limit(120s)
  kinds: List<Text> = each(
    ["girls", "boys", "girls"],
    ["under five", "infants", "aged 5 to 17"],
    ["ill", "ill girls", "boys"],
  )
  said = List.filled_by(3, at => "{shares[at]}% of the children were {kinds[at]}.").join(" ")
  truth = is_flagged("1,000,000 children. {said}")
  for whole in ["", "At least 1,000 children.", "1,000 to 9,000 children."] {
    expect (whole, said, is_flagged("{whole} {said}")) == (whole, said, truth)
  }
}

expect not is_flagged("A third were boys, a third were girls and a third were adults.")
expect not is_flagged("60% of the children were girls. 60% of the adults were men.")

test "shares that can't all be true don't raise their whole" {
  text = "We counted 420 people. Between 100 and 200 were children. "
    + "60% of the children were girls. 60% of the children were boys."
  expect rows_of(text) == [
    "people 420",
    "people > children 100–200",
    "children > girls ?",
    "children > boys ?",
    "people > adults 220–320",
  ]
  expect notes_on("{text} How many people were girls or boys?") == [
    "The shares that are given of the children can't all be true, however many those are.",
    "It follows that between 100 and 200 people were girls or boys.",
  ]
}

// The figures that are worked out for these groups, whether or not they have rows.
fn figures_by_age_and_sex(report: Str) -> List<Text?> {
  census = assess(report)[0].counts.people
  wordings: List<Text> = ["children", "adults", "girls", "boys", "infants", "ill girls"]
  wordings.map(it => census.figure(group_named(it))?.measure.range.in_figures())
}

type Majority = Int where 52 <= it <= 100

test "shares that no whole could have add nothing to any figure" (
  shares: [Majority; 2],
  ill: Percent,
  least: u8,
) {
  set_time_limit(120s)
  (first, second) = each(("girls", "boys"), ("under five", "aged 5 to 17"))
  others = "We counted 2,000 people. {least} to 1,000 were children. {ill}% of the girls were ill."
  clash = "{shares[0]}% of the children were {first}. {shares[1]}% of the children were {second}."
  report = each("{others} {clash}", "{clash} {others}")
  expect is_flagged(report)
  expect (report, figures_by_age_and_sex(report)) == (report, figures_by_age_and_sex(others))
}
