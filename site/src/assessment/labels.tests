// Labelled figures, such as "Men: 80, women: 110".
import ./reports { inserted_range, notes_on, rows_of }

const total = "We counted 420 people."

test "a labelled figure isn't a part of the one before" {
  report = "{total} Injured: 40, missing: 12, ill: 10.".replace(",", each(",", ";"))
  expect inserted_range(report, "people were missing").in_figures() == "12"
  expect inserted_range(report, "people were injured or missing").in_figures() == "40–52"
}

test "figures by sex and age are parts of the total" {
  text = "{total} Men: 80, women: 110, boys: 110, girls: 120."
  expect notes_on(text) == []
    and rows_of(text) == [
      "people 420",
      "people > men 80",
      "people > women 110",
      "people > boys 110",
      "people > girls 120",
    ]
  expect notes_on(text.replace("120", "130"))
    == ["80 men + 110 women + 110 boys + 130 girls = 430, which is 10 more than the 420 people."]
  expect notes_on("We counted 420 people (male: 200, female: 220).") == []
}

test "labelled figures in brackets are parts of the count before them" {
  text = "{total} 40 were injured (men: 25, women: 15)."
  expect rows_of(text).has("injured people > men 25")
    and rows_of(text).has("injured people > women 15")
  expect inserted_range(text, "people were children").in_words() == "at most 380"
  expect notes_on(text.replace("15", "25"))
    == ["25 injured men + 25 injured women = 50, which is 10 more than the 40 injured people."]
}

expect rows_of("{total} Children: 230, of whom 60 were under five.")
  .has("children > aged 5 to 17 170")
