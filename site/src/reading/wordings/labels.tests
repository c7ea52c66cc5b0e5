// Labelled figures, such as "Men: 80, women: 110".
import ../../testing/populations { Kind, Person, expect_true_of, number_of }
import ../../testing/reports { inserted_range, notes_on, rows_of, total }

test "a labelled figure isn't a part of the one before" {
  report = "{total} Injured: 40, missing: 12, ill: 10.".replace(",", each(",", ";"))
  expect inserted_range(report, "people were missing").in_figures() == "12"
  expect inserted_range(report, "people were injured or missing").in_figures() == "40–52"
}

test "figures by sex and age are parts of the total" {
  text = "{total} Men: 80, women: 110, boys: 110, girls: 120."
  expect notes_on(text) == []
    and rows_of(text) == [
      "people 420",
      "people > men 80",
      "people > women 110",
      "people > boys 110",
      "people > girls 120",
    ]
  expect notes_on(text.replace("120", "130"))
    == ["80 men + 110 women + 110 boys + 130 girls = 430, which is 10 more than the 420 people."]
  expect notes_on("We counted 420 people (male: 200, female: 220).") == []
}

test "labelled figures in brackets are parts of the count before them" {
  text = "{total} 40 were injured (men: 25, women: 15)."
  expect rows_of(text).has("injured people > men 25")
    and rows_of(text).has("injured people > women 15")
  expect inserted_range(text, "people were children").in_words() == "at most 380"
  expect notes_on(text.replace("15", "25"))
    == ["25 injured men + 25 injured women = 50, which is 10 more than the 40 injured people."]
}

expect rows_of("{total} Children: 230, of whom 60 were under five.")
  .has("children > aged 5 to 17 170")

// Some are in the other unit, some look like a verb, a list or an opening, and some aren't read.
const labels: List<Text> = [
  "Men", "Women", "Female", "Children under five", "Women and children", "Injured", "Missing",
  "Died", "Had fever", "Sick or injured", "Without shelter", "In tents", "Refugees", "Households",
  "Female-headed", "Total population", "Latrines", "No latrine", "Under five",
]

const figures: List<Text> = ["12", "30", "about 8", "at least 3", "5%", "none", "21 (5%)", "500"]

const headings: List<Text> = [
  "", "{total} ", "{total} 40 were injured:", "{total} Injured:", "{total} Of the 230 children:",
  "We counted 420 people:", "{total} Findings:",
]

test "labelled figures mean the same on one line as on a line each" (
  picks: [u8; 8],
  is_lower_case: Bool,
  has_stop: Bool,
) {
  set_time_limit(120s)
  items = List.filled_by(3, at => {
    item = "{labels[picks[at] % labels.size]}: {figures[picks[3 + at] % figures.size]}"
    if is_lower_case { item.lower_ascii() } else { item }
  })

  heading = headings[picks[6] % headings.size]
  question = "\n\nHow many people were injured or missing?"
  inline = "{heading} {items.join(if picks[7] % 2 == 0 { ", " } else { "; " })}.{question}"
  lines = "{heading}\n{items.join("\n")}{if has_stop { "." } else { "" }}{question}"
  expect (inline, rows_of(inline), notes_on(inline)) == (inline, rows_of(lines), notes_on(lines))
}

// Where a run can stand, and whether it's then of the ill alone.
table Stand   | pattern: Str                          | is_of_ill: Bool {
  alone       | "RUN."                                | false
  after_count | "ILL were ill, RUN."                  | false
  after_label | "Ill: ILL; RUN."                      | false
  after_parts | "Ill: ILL (FIRST), of whom SMALL were under five, RUN." | false
  in_brackets | "ILL were ill (RUN)."                 | true
  before_verb | "ILL people (RUN) were ill."          | true
  in_a_run    | "Ill: ILL (RUN), over 60 years: OLD." | true
  after_colon | "ILL were ill: RUN."                  | true
  included    | "ILL were ill, including RUN."        | true
  on_a_line   | "ILL were ill:\n- RUN"                | true
  framed      | "Among the ill, RUN."                 | true
}

test "a true report with labelled figures has no flag, and true answers" (
  people: [Person; 12],
  kinds: [Kind; 2],
  stand: Stand,
) {
  set_time_limit(120s)
  whole: List<Kind> = if stand.is_of_ill { [:ill] } else { [] }
  run = kinds.map(kind => "{kind.subject}: {number_of(people, whole + [kind])}").join(", ")
  sentence = stand.pattern
    .replace("RUN", run)
    .replace("FIRST", "boys: {number_of(people, [:ill, :boy])}")
    .replace("SMALL", "{number_of(people, [:ill, :under_five])}")
    .replace("OLD", "{number_of(people, [:elder])}")
    .replace("ILL", "{number_of(people, [:ill])}")
  expect_true_of(people, "We counted 12 people. {sentence}\n\n", kinds)
}

test "a label's capital doesn't reach its rows" {
  expect notes_on("{total} Injured: 25 men, 15 women. 30 people were injured.")
    == ["25 injured men + 15 injured women = 40, which is 10 more than the 30 injured people."]
}

test "a group is named the same whether or not it starts a sentence" {
  group = each(
    "Injured",
    "Missing",
    "Severely injured",
    "Affected people",
    "Vulnerable people",
    "New arrivals",
    "Young refugees",
  )
  pattern =
    "{total} " + each("WHO: 25 men, 15 women.", "WHO:\n- 25 men", "WHO fled, including 9 men.")
  expect rows_of(pattern.replace("WHO", group))
    == rows_of(pattern.replace("WHO", group.lower_ascii()))
}

expect rows_of("{total} Sudanese refugees: 25 men.").has("people > Sudanese, refugees, men 25")

test "a last label in lower case isn't run into the line above" {
  expect rows_of("{total}\nmen: 80\nwomen: 110.") == rows_of("{total} Men: 80. Women: 110.")
}

test "a labelled range isn't taken for an age" {
  expect rows_of("{total} Injured: 10 to 15, missing: over 40.")
      .filter(it => not it.contains("not"))
    == ["people 420", "people > injured 10–15", "people > missing 41–420"]
}

test "any amount is the same count after a label as before a noun" (low: u8, more: u8) {
  set_time_limit(120s)
  amount = each("N", "over N", "under N", "N+", "N or more", "N to M", "N-M", "between N and M")
    .replace("N", "{Int(low) + 1}")
    .replace("M", "{Int(low) + more + 1}")
  text = "Injured: {amount}{if more % 2 == 0 { "." } else { ", ill: 3." }}"
  plain = "We counted {amount} injured people.{if more % 2 == 0 { "" } else { " 3 were ill." }}"
  expect (text, rows_of(text), notes_on(text)) == (text, rows_of(plain), [])
}

expect notes_on("{total} 12 were ill (ages: 5 to 10).") == []

test "a later label keeps its count, even if that has a noun" {
  text = "{total} Injured: 40 people, missing: 12 people."
  expect notes_on(text) == []
  expect inserted_range(text, "people were injured or missing").in_figures() == "40–52"
  expect rows_of("{total} Injured: 40, missing: 12 children.").has("people > missing, children 12")
}

expect rows_of("{total} Injured: 25 men, 15 women.")[1..3]
  == ["people > injured, men 25", "people > injured, women 15"]

const group_labels: List<Text> = [
  "Injured", "Missing", "Dead", "Sick or wounded", "Refugees", "Women and children", "In tents",
  "In the church", "Displaced", "Total",
]

const worded_figures: List<Text> = [
  "40 people", "12 children", "about 8 girls", "25 men, 15 women", "3 boys and 4 girls", "9",
]

test "each label is read as in a sentence of its own, whatever follows its figure" (
  picks: [u8; 7],
) {
  set_time_limit(120s)
  items = List.filled_by(3, at => {
    // A bare figure keeps the place of a worded one before it, so only the first may be bare.
    size = if at == 0 { worded_figures.size } else { worded_figures.size - 1 }
    "{group_labels[picks[at] % group_labels.size]}: {worded_figures[picks[3 + at] % size]}"
  })

  joints: List<Text> = [", ", "; ", "\n"]
  run = ([items[0]] + items[1..].map(it => it.lower_ascii())).join(joints[picks[6] % joints.size])
  (inline, apart) = ("{total} {run}.", "{total} {items.join(". ")}.")
  expect (inline, rows_of(inline), notes_on(inline)) == (inline, rows_of(apart), notes_on(apart))
}

test "so it is after an \"and\", a dash or a bracket" {
  text = each(
    "Injured: 40 people and missing: 12 children.",
    "Injured - 40 people, missing - 12 children.",
    "Injured (40 people), missing (12 children).",
    "40 were injured, missing: 12 children.",
  )
  expect (text, rows_of("{total} {text}"))
    == (text, rows_of("{total} Injured: 40 people. Missing: 12 children."))
}

test "under a whole, each such label is a part of it" {
  pattern =
    "{total} " + each("90 fled (RUN).", "90 fled: RUN.", "90 fled:\n- RUN", "Among children, RUN.")
  text = pattern.replace("RUN", "injured: 40, missing: 12 people, ill: 3 people")
  expect (text, rows_of(text))
    == (text, rows_of(pattern.replace("RUN", "injured: 40, missing: 12, ill: 3")))
}

test "a remark before a colon is no label" {
  remark = each("as follows", "by sex", "mostly adults", "broken down by sex", "the worst cases")
  text = "{total} {each("Injured: 40", "40 were injured")}, {remark}: 25 men, 15 women."
  expect (text, rows_of(text).has("injured people > men 25")) == (text, true)
}

test "nor is one that says more of the count before it" {
  text = each(
    "40 were injured, badly wounded in the fire: 25 men, 15 women.",
    "Injured: 40 people, living in tents (25 men, 15 women).",
  )
  expect (text, rows_of("{total} {text}").has("injured people > men 25")) == (text, true)
}
