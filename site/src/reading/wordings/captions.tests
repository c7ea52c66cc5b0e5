// A label before counts that only say who, as in "Vaccinated: 100 children".
import ../../testing/reports { inserted_range, notes_on, quotes_in, rows_of, summary_of, total }
import ../report/sections { read_sections }

fn range_of(report: Str, wording: Str) -> Text { inserted_range(report, wording).in_words() }

test "a label that says something is said of its count" {
  expect range_of("{total} Vaccinated: 100 children.", "people were adults") == "at most 320"
  expect range_of(
    "{total} 230 were children. Vaccinated: 100 children.",
    "children were not vaccinated",
  ) == "130"
}

test "such labels give no second total" {
  homes = "There are 80 households. No latrine: 20 households. Without soap: 30 households."
  expect range_of(homes, "households had no latrine or no soap") == "between 30 and 50"
  expect range_of("{total} Injured: 40 people, died: 3 people.", "people were injured or died")
    == "between 40 and 43"
}

test "the counts after any other label are left out" {
  text = "{total} " + each("Casualties: 25 men and 15 women.", "Casualties:\n- 25 men\n- 15 women")
  expect rows_of(text) == ["people 420"]
  expect quotes_in(text) == ["left_out: 25 men", "left_out: 15 women"]
  expect notes_on(text)[0].contains("“12 children had measles")
}

test "what's left out isn't in the sum for all sites" {
  text = "# North\n{total} 230 were children.\n"
    + "# South\nWe counted 300 people. Measles: 12 children.\n"
    + "# All sites\n"
  expect quotes_in(text) == ["left_out: 12 children"]
  expect summary_of("{text}How many people were children?").findings.map(it => it.replacement)
    == ["It follows that between 230 and 530 people were children."]
}

const vaccinations = "# North\n{total} 230 were children. 100 children were vaccinated.\n"
  + "# South\nWe counted 300 people. 100 were children. 50 children were vaccinated.\n"
  + "# All sites\n"

test "a labelled count in the summary is set against the sum of its own group" {
  expect quotes_in("{vaccinations}Vaccinated: 150 children.") == []
  (sentence, note, offer) = each(
    ("Vaccinated: 160 children.", "off_the_sum: 160 children", some("150 children")),
    ("Measles: 17 children.", "left_out: 17 children", none),
    ("North: 420 people. South: 310 people.", "off_the_sum: 310 people", none),
  )
  expect quotes_in(vaccinations + sentence) == [note]
  expect summary_of(vaccinations + sentence).findings[0].replacement == offer
}

test "a title or a lead-in adds nothing" {
  (text, plain) = each(
    (
      "Total: 420 people. Breakdown: 230 children, 110 women and 80 men. Health: 30 children had diarrhoea.",
      "{total} 230 children, 110 women and 80 men. 30 children had diarrhoea.",
    ),
    (
      "Kalma: 420 people, 80 households. Nutrition: 30 malnourished children.",
      "{total} There are 80 households. 30 malnourished children.",
    ),
    (
      "{total} The figures are as follows: 230 children, 110 women and 80 men.",
      "{total} 230 children, 110 women and 80 men.",
    ),
  )
  expect (text, rows_of(text), notes_on(text)) == (text, rows_of(plain), [])
}

// Where a label and its counts can stand, and what the report says besides.
table Setting | pattern: Str                               | others: Str {
  alone       | "LABEL: ONE, TWO."                         | ""
  listed      | "LABEL: ONE and TWO."                      | ""
  parted      | "LABEL: ONE; TWO."                         | ""
  dashed      | "LABEL - ONE and TWO."                     | ""
  bracketed   | "LABEL (ONE, TWO)."                        | ""
  bullets     | "LABEL:\n- ONE\n- TWO"                     | ""
  lines       | "LABEL:\nONE\nTWO"                         | ""
  indented    | "\n- LABEL\n  - ONE\n  - TWO"              | ""
  over_title  | "LABEL:\n- By sex: ONE, TWO"               | ""
  under_title | "Findings:\n- LABEL: ONE\n- LABEL: TWO"    | ""
  repeated    | "LABEL: ONE, label: TWO."                  | ""
  later       | "Ill: 40 people, label: ONE and TWO."      | "Ill: 40 people."
  after_count | "40 were ill, label: ONE and TWO."         | "40 were ill."
  after_stop  | "40 were ill; label: ONE and TWO."         | "40 were ill."
  before_more | "LABEL: ONE, TWO, ill: 40 people."         | "Ill: 40 people."
  before_verb | "LABEL: ONE, TWO, and 40 people were ill." | "40 people were ill."
}

const pairs: List<(Text, Text)> = [
  ("25 men", "15 women"),
  ("30 people", "9 children under five"),
  ("about 12 girls", "7 boys"),
  ("at least 3 elderly women", "20 refugees"),
  ("no adults", "14 of the children"),
]

fn set_out(setting: Setting, label: Str, pair: (Text, Text)) -> Text {
  setting.pattern
    .replace("LABEL", label)
    .replace("label", label.lower_ascii())
    .replace("ONE", pair.0)
    .replace("TWO", pair.1)
}

// What each count of the last section is of, and how many.
fn sorted_counts_in(text: Str) -> List<Text> {
  sections = read_sections(text)
  sections[sections.size - 1].statements
    .map(it => {
      count = if it.amount.quantity is :count(range) { range.in_figures() } else { "a share" }
      "{count} {it.unit.name}: {it.features.map(feature => feature.affirmed).join(", ")}"
    })
    .sorted()
}

const openings: List<Text> = ["{total} ", "{total} 230 were children. ", vaccinations]

const sayings: List<(Text, Text)> = [
  ("Vaccinated", "were vaccinated"),
  ("Not vaccinated", "were not vaccinated"),
  ("Died", "died"),
  ("No shelter", "had no shelter"),
  ("Without soap", "had no soap"),
  ("Drowned", "drowned"),
  ("Fully vaccinated", "were fully vaccinated"),
  ("Total treated", "were treated"),
]

test "wherever it stands, a label that says something gives the counts of that sentence" (
  setting: Setting,
  picks: [u8; 3],
) {
  set_time_limit(120s)
  (label, said) = sayings[picks[0] % sayings.size]
  (pair, opening) = (pairs[picks[1] % pairs.size], openings[picks[2] % openings.size])
  text = opening + set_out(setting, label, pair)
  plain = "{opening}{setting.others} {pair.0} {said}. {pair.1} {said}."
  expect (text, sorted_counts_in(text)) == (text, sorted_counts_in(plain))
}

const topics: List<Text> = [
  "Measles", "Casualties", "Deaths", "Suspected cholera", "New cases", "Health", "Otash",
]

test "wherever it stands, any other label's counts get notes, and change no figure" (
  setting: Setting,
  picks: [u8; 3],
) {
  set_time_limit(120s)
  (pair, opening) = (pairs[picks[1] % pairs.size], openings[picks[2] % openings.size])
  later = "\n\n90 had no shelter."
  text = opening + set_out(setting, topics[picks[0] % topics.size], pair) + later
  expect (text, sorted_counts_in(text))
    == (text, sorted_counts_in(opening + setting.others + later))

  notes = quotes_in(text).filter(it => it.starts_with("left_out"))
  expect (text, notes) == (text, ["left_out: {pair.0}", "left_out: {pair.1}"])
}

test "a title, a lead-in or the site's name adds nothing, wherever it stands" {
  set_time_limit(120s)
  title = each(
    "Total",
    "Population",
    "Head count",
    "Breakdown",
    "Demographics",
    "By sex",
    "By age",
    "Findings",
    "We counted the following",
    "Leaders said",
    "The camp is crowded",
    "Kalma",
    "Kalma camp census (3 March)",
  )
  opening = each("# Kalma\n{total}", "We counted 420 people in Kalma.")
  text = "{opening} {title}:{each(" 25 men, 15 women.", "\n- Men: 25\n- Women: 15")}"
  expect (text, rows_of(text), notes_on(text)) == (text, rows_of("{total} 25 men, 15 women."), [])
}

test sorted_counts_in {
  // The site's first count gives the total, if it's plain, and its label is then a title.
  "Kalma: 420 people, 80 households."                  => ["420 people: ", "80 households: "]
  "Kalma:\n- Households: 80\n- 230 children"           => ["230 people: were children", "80 households: "]
  "Kalma: 420 people. Otash: 300 people."              => ["420 people: "]
  "There are 80 households. Kalma: 420 people."        => ["80 households: "]
  "Measles: 12 children, 30 people."                   => []
  "Measles: 12 children. Kalma: 420 people."           => ["420 people: "]
  "# North\n420 people.\n# Total\nMeasles: 17 people." => []

  // A count that says more is read without its label, and so are its parts.
  "Health: 30 children were ill, 20 boys."             => ["20 people: were children, were ill, were boys", "30 people: were children, were ill"]
  "Health: of the 230 children, 30 were ill."          => ["230 people: were children", "30 people: were children, were ill"]
  "Health:\n- Injured: 3 boys"                         => ["3 people: were injured, were boys"]
  "Measles: 12 children, including 5 girls; 3 women."  => []
  "Measles, by sex:\n- Boys: 7\n- Children: 5 girls"   => []
  "Measles: 12 children. 5 of them died."              => []
}

test "what's said by a label is read as its sentence is" {
  (labelled, sentence) = each(
    ("Vaccinated: boys: 30, girls: 20.", "30 boys were vaccinated. 20 girls were vaccinated."),
    ("Vaccinated: 100 children (60 girls).", "100 children were vaccinated (60 girls)."),
    (
      "Died: 25 men and 15 women. 30 of them were ill.",
      "25 men and 15 women died. 30 of them were ill.",
    ),
    ("Died: 3 people\nnot returned: 9 boys", "3 people died. 9 boys had not returned."),
    ("No shelter: 150 people in 30 households.", "150 people in 30 households had no shelter."),
    ("Vaccinated: 40% of the children.", "40% of the children were vaccinated."),
    (
      "Tested: 30 people. Tested positive: 3 people.",
      "30 people were tested. 3 people tested positive.",
    ),
    (
      "Female: 120 children. Aged 5-17: 60 boys.",
      "120 children were female. 60 boys were aged 5-17.",
    ),
    ("In the school:\n- 30 children", "30 children were in the school."),
    ("Refugees:\n- Died: 3 men, 4 women", "3 refugee men died. 4 refugee women died."),
    ("40 were ill (died: 3 men, 4 women).", "40 were ill, of whom 3 men and 4 women died."),
    ("Must be vaccinated: 130 children.", "130 children must be vaccinated."),
    ("40 people, mostly men, died: 25 men.", "40 people died: 25 men."),
  )
  expect (labelled, sorted_counts_in("{total} {labelled}"))
    == (labelled, sorted_counts_in("{total} {sentence}"))
}
