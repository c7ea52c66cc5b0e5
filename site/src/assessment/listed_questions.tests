// Questions that list their groups with commas.
import ./reports { notes_on }
import ./sites { assess }

const needs = "We counted 420 people, of whom 230 were children. 90 people had no shelter. "
  + "40 people had a disability."

const ages = "We counted 420 people: 230 children, 110 women and 80 men. 30 were elderly."

const health =
  "We counted 420 people. 50 people were ill. 40 people were injured. " + "20 people were pregnant."

// The figure in the answer, or else why there's none.
fn how_many(report: Str, wording: Str) -> Text {
  notes_on("{report} How many {wording}?")
    .join(" ")
    .replace("It follows that ", "")
    .replace(" {wording}.", "")
}

test "the commas of a list mean its closing word" {
  list = "people were children, had no shelter{each("", ",")}"
  expect how_many(needs, "{list} or had a disability") == "between 230 and 360"
  expect how_many(needs, "{list} and had a disability") == "at most 40"
}

expect how_many(ages, "were children, women or elderly") == "between 340 and 370"
expect how_many(health, "people were ill, injured or pregnant") == "between 50 and 110"

test "an answer that lists groups is rechecked in the same way" {
  wording = "people were children, had no shelter or had a disability"
  text = "{needs} It follows that between 40 and 130 {wording}."
  offered = "It follows that between 230 and 360 {wording}."
  expect assess(text)[0].findings.map(it => it.topic) == [:out_of_date]
  expect notes_on(text) == [offered]
  expect notes_on("{needs} {offered}") == []
}
