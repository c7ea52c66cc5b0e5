// Sentences with two counts, and no comma between them.
import ./populations { is_flagged }
import ./reports { notes_on, rows_of }

test "what a survey found is a part of those surveyed" {
  text = "There are 240 households. We surveyed 60 households and found that 20 had no latrine."
  expect notes_on(text) == []
    and rows_of(text) == [
      "households 240",
      "households > surveyed 60",
      "surveyed households > had no latrine 20",
      "surveyed households > had a latrine 40",
      "households > not surveyed 180",
    ]
  expect is_flagged(text.replace("that 20", "that 70"))
}
