// A label before counts that only say who, as in "Vaccinated: 100 children".
import ./reports { inserted_range, notes_on, quotes_in, rows_of, summary_of }

const total = "We counted 420 people."

fn range_of(report: Str, wording: Str) -> Text { inserted_range(report, wording).in_words() }

test "a label that says something is said of its count" {
  expect range_of("{total} Vaccinated: 100 children.", "people were adults") == "at most 320"
  expect range_of(
    "{total} 230 were children. Vaccinated: 100 children.",
    "children were not vaccinated",
  ) == "130"
}

test "such labels give no second total" {
  homes = "There are 80 households. No latrine: 20 households. Without soap: 30 households."
  expect range_of(homes, "households had no latrine or no soap") == "between 30 and 50"
  expect range_of("{total} Injured: 40 people, died: 3 people.", "people were injured or died")
    == "between 40 and 43"
}

test "the counts after any other label are left out" {
  text = "{total} " + each("Casualties: 25 men and 15 women.", "Casualties:\n- 25 men\n- 15 women")
  expect rows_of(text) == ["people 420"]
  expect quotes_in(text) == ["left_out: 25 men", "left_out: 15 women"]
  expect notes_on(text)[0].contains("“12 children had measles")
}

test "what's left out isn't in the sum for all sites" {
  text = "# North\n{total} 230 were children.\n"
    + "# South\nWe counted 300 people. Measles: 12 children.\n"
    + "# All sites\n"
  expect quotes_in(text) == ["left_out: 12 children"]
  expect summary_of("{text}How many people were children?").findings.map(it => it.replacement)
    == ["It follows that between 230 and 530 people were children."]
}

const vaccinations = "# North\n{total} 230 were children. 100 children were vaccinated.\n"
  + "# South\nWe counted 300 people. 100 were children. 50 children were vaccinated.\n"
  + "# All sites\n"

// Each note on the summary's sentence, with any offer.
fn checked(sentence: Str) -> List<Text> {
  text = vaccinations + sentence
  summary_of(text).findings.map(it => {
    "{it.topic.name}: {it.span.of(text)}{it.replacement.map(offer => " > {offer}") else ""}"
  })
}

test checked {
  "Vaccinated: 150 children."             => []
  "Vaccinated: 160 children."             => ["off_the_sum: 160 children > 150 children"]
  "Measles: 17 children."                 => ["left_out: 17 children"]
  "North: 420 people. South: 310 people." => ["off_the_sum: 310 people"]
}

test "a title or a lead-in adds nothing" {
  (text, plain) = each(
    (
      "Total: 420 people. Breakdown: 230 children, 110 women and 80 men. Health: 30 children had diarrhoea.",
      "{total} 230 children, 110 women and 80 men. 30 children had diarrhoea.",
    ),
    (
      "Kalma: 420 people, 80 households. Nutrition: 30 malnourished children.",
      "{total} There are 80 households. 30 malnourished children.",
    ),
    (
      "{total} The figures are as follows: 230 children, 110 women and 80 men.",
      "{total} 230 children, 110 women and 80 men.",
    ),
  )
  expect (text, rows_of(text), notes_on(text)) == (text, rows_of(plain), [])
}
