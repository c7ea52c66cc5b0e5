// Lists of conditions in a sentence that states a count.
import ./reports { inserted_range, rows_of }

test "those with any of several symptoms needn't all have the first" {
  sentence = each(
    "12 people had fever, a cough or a rash.",
    "12 people had fever, were injured or were missing.",
  )
  expect inserted_range("420 people. {sentence}", "people had fever").in_figures() == "0–12"
}

test "the commas of a stated list mean its closing word, however long its items are" {
  (items, word): (List<Text>, Text) = each(
    (["were ill", "had no shelter", "lived in tents", "were under five"], each("or", "and")),
    (["had fever", "a cough", "a bad rash", "an open wound"], "or"),
    (["lived in tents", "makeshift shelters", "damaged houses", "huts"], "or"),
    (["were sick", "badly injured", "pregnant", "missing"], "or"),
  )
  size = each(3, 4)
  (opening, last) = (items[..size - 1], items[size - 1])
  listed = "{opening.join(", ")}{each("", ",")} {word} {last}"
  expect (listed, rows_of("420 people. 12 people {listed}."))
    == (listed, rows_of("420 people. 12 people {items[..size].join(" {word} ")}."))
}

test "a remark after a comma is no item" {
  remark = each(
    "mostly women or children",
    "some badly or fatally",
    "many in tents or huts",
    "leaving homes or farms behind",
    "the clinic being closed or empty",
    "leaders said, or so it seemed",
    "probably by mines or shells",
    "according to leaders or nurses",
  )
  expect rows_of("420 people. 12 were injured, {remark}.")
    == rows_of("420 people. 12 were injured.")
}

expect rows_of("420 people. 90 people, of whom 12 were boys, were ill or had fever.")
  .has("people > ill or had fever 90")

test "a list with a long item isn't cut short at its first" {
  report = "There are 80 households. 30 had no latrine, no access to safe water or no soap."
  expect inserted_range(report, "households had no latrine").in_words() == "at most 30"
}
