// Counts that leave out what's said of them, as in "and 60 did not".
import ./reports { answer_to, notes_on, rows_of }

test "those who did not are the others, and not the total" {
  text = "20 households had a latrine and 60 did not."
  expect rows_of(text)[0] == "households 80" and notes_on(text) == []
  expect answer_to(
    "We counted 420 people. 30 children were vaccinated and 100 were not.",
    "people were adults",
  ) == "290"
}

test "they're set against a stated total" {
  text = "There are 80 households. 20 had a latrine and 60 did not."
  expect notes_on(text) == []
  [note] = notes_on(text.replace("60", "70")) else panic("one note")
  expect note.ends_with("which is 10 more than the 80 households.")
}
