// A share, an "all" or a "none" that opens a sentence, and doesn't say of whom.
import ../../testing/reports { answer_to, notes_on, quotes_in, rows_of, total, two_sites }

const screened = "{total} 230 were children. We screened 50 children."

test "a share after a group is left out, with a note that suggests \"of them\"" {
  text = "{screened} 40% were malnourished. 10% had fever."
  expect quotes_in(text) == ["left_out: 40% were malnourished", "left_out: 10% had fever"]
  expect notes_on(text).all(it => it.contains("of them")) and rows_of(text) == rows_of(screened)
  expect rows_of("{screened} 40% of them were malnourished.")
    .has("screened children > malnourished 20")
}

expect quotes_in("{total} 40 were injured. All were men.") == ["left_out: All were men"]

test "a share is still the site's after a count with no noun, or if it says so" {
  text = each(
    "{total} 230 were children. 20% had no shelter.",
    "{total} 40 people were injured. 20% of the people had no shelter.",
  )
  expect answer_to(text, "people had no shelter") == "between 82 and 86"
}

expect answer_to(
  "We counted 420 people, of whom 230 were children. All had shelter.",
  "people had shelter",
) == "420"

const openings: List<Text> = [
  "40%", "About half", "1 in 4", "Only 10%", "However, all", "All", "None",
]

const endings: List<Text> = [
  "had fever.",
  "had fever and 60% had a cough.",
  "had fever, 3 boys and 2 girls.",
  "had fever, of whom 2 died.",
  "had fever. 2 of them died.",
  "had fever. The rest had a cough.",
  "had fever. 10% had a cough.",
  "had fever and 12 had a rash. 10% had a cough.",
]

const after_groups: List<Text> = [
  screened,
  "{total} 40 people were injured.",
  "{total} We spoke to 30 women.",
  "{total} 30 households had no latrine.",
  "{total} 25 men and 15 women fled. It rained.",
  "{total} We screened 50 children, of whom 20 were girls.",
  "{total} We screened 50 children. 40% of them were ill.",
  "There are 80 households. We surveyed 60 households.",
  "200 people live in the school and 220 people live in the church.",
  "{total} 40 people were injured:\n- 25 men\n- 15 women\n\nIt rained.",
]

test "after any group, it gets a note and the report reads as it does without it" (picks: [u8; 3]) {
  set_time_limit(120s)
  report = after_groups[picks[0] % after_groups.size]
  loose = "{openings[picks[1] % openings.size]} {endings[picks[2] % endings.size]}"
  later = "9 people had no shelter. 5 had no food."
  text = "{report} {loose} {later}"
  expect (text, rows_of(text)) == (text, rows_of("{report} {later}"))
  expect (text, notes_on(text).any(it => it.contains("of them"))) == (text, true)
}

const after_totals: List<Text> = [
  total,
  "We counted 420 people in Kalma.",
  "The school shelters 420 people.",
  "The camp hosts 420 IDPs.",
  "We surveyed 420 people.",
  "Total population: 420.",
  "{total} It rained. 25% were women.",
  "{total} None of the children were ill.",
  "40 people were injured. Of the 420 people, 230 were children.",
  "We counted 420 people:\n- 230 children\n- 190 adults\n\nIt rained.",
]

test "after any total, it's of all the people" (picks: [u8; 2]) {
  set_time_limit(120s)
  text = "{after_totals[picks[0] % after_totals.size]} {openings[picks[1] % openings.size]}"
  expect (text, rows_of("{text} had fever."), notes_on("{text} had fever."))
    == (text, rows_of("{text} of the people had fever."), [])
}

test "one that says of whom in some other way gets no note" {
  sentence = each(
    "Overall, 40% had fever.",
    "Of the total, 40% had fever.",
    "In the camp, 40% had fever.",
    "In the school, all had fever.",
    "Among children, 40% had fever.",
    "Had fever: 40%.",
    "Nobody died.",
    "9 people fled. The rest had fever.",
    "9 people fled:\n- all had fever",
  )
  expect (sentence, notes_on("{screened} {sentence}")) == (sentence, [])
}

test "in the summary it isn't set against the sums, unless it says where it's of" {
  text = "{two_sites}340 people had no shelter."
  expect quotes_in("{text} 10% were children.") == ["left_out: 10% were children"]
  expect quotes_in("{text} {each("Across all sites,", "In South,")} 10% were children.")
    == ["off_the_sum: 10% were children"]
}
