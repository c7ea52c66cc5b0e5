// The words that come before a count.
import ./populations { is_flagged }
import ./reports { rows_of }

test "a count isn't taken for a name or a date, and passed over in silence" {
  sentence = each(
    "At the site 25 had no shelter.",
    "This week 25 died.",
    "In March 25 died.",
    "Of the children over 25 were ill.",
    "We met on Main St. 25 were ill.",
  )
  expect (sentence, is_flagged("We counted 20 people. {sentence}")) == (sentence, true)
}

test "an opening means the same with its comma or without" (count: u8) {
  set_time_limit(120s)
  opening = each(
    "At the site",
    "In this camp",
    "In our sector",
    "This week",
    "Last week",
    "That day",
    "In March",
    "Since May",
    "In Block 4",
    "On 3 May",
  )
  counted = "{count} {each("had no shelter", "died", "pregnant women were ill")}."
  report = "We counted 300 people. {opening}"
  expect (opening, rows_of("{report} {counted}")) == (opening, rows_of("{report}, {counted}"))
}
