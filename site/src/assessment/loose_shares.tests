// A share, an "all" or a "none" that opens a sentence, and doesn't say of whom.
import ./reports { answer_to, notes_on, quotes_in, rows_of }

const total = "We counted 420 people."
const screened = "{total} 230 were children. We screened 50 children."

test "a share after a group is left out, with a note that suggests \"of them\"" {
  text = "{screened} 40% were malnourished. 10% had fever."
  expect quotes_in(text) == ["left_out: 40% were malnourished", "left_out: 10% had fever"]
  expect notes_on(text).all(it => it.contains("of them")) and rows_of(text) == rows_of(screened)
  expect rows_of("{screened} 40% of them were malnourished.")
    .has("screened children > malnourished 20")
}

expect quotes_in("{total} 40 were injured. All were men.") == ["left_out: All were men"]

test "a share is still the site's after a count with no noun, or if it says so" {
  text = each(
    "{total} 230 were children. 20% had no shelter.",
    "{total} 40 people were injured. 20% of the people had no shelter.",
  )
  expect answer_to(text, "people had no shelter") == "between 82 and 86"
}

expect answer_to(
  "We counted 420 people, of whom 230 were children. All had shelter.",
  "people had shelter",
) == "420"
