// Lists of conditions in a sentence that states a count.
import ./reports { inserted_range }

test "those with any of several symptoms needn't all have the first" {
  sentence = each(
    "12 people had fever, a cough or a rash.",
    "12 people had fever, were injured or were missing.",
  )
  expect inserted_range("420 people. {sentence}", "people had fever").in_figures() == "0–12"
}
