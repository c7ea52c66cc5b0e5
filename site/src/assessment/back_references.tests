// Openings that point back to a group, such as "Of this number" and "Of the rest".
import ./reports { answer_to, notes_on, quotes_in, rows_of }

const injured = "We counted 420 people. 40 people were injured."

test "those counted after \"Of this number\" are a part of it" {
  text = "{injured} Of this number, 12 were children."
  expect answer_to(text, "people were adults") == "between 28 and 408"
  [note] = notes_on(text.replace("12", "50")) else panic("one note")
  expect note.contains("10 more than the 40")
}

test "those counted after \"Of the rest\" aren't the whole site's" {
  report = "We counted 420 people. 90 people had no shelter."
  text = "{report} Of the rest, 110 were women."
  expect quotes_in(text) == ["left_out: 110 were women"] and rows_of(text) == rows_of(report)
}

expect answer_to(
  "We counted 420 people, of whom 230 were children. Of this total, 90 had no shelter.",
  "people had shelter",
) == "330"
