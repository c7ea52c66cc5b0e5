// The words that come before a count.
import ./populations { is_flagged }

test "a count isn't taken for a name or a date, and passed over in silence" {
  sentence = each(
    "At the site 25 had no shelter.",
    "This week 25 died.",
    "In March 25 died.",
    "We met on Main St. 25 were ill.",
  )
  expect (sentence, is_flagged("We counted 20 people. {sentence}")) == (sentence, true)
}
