// Sentences with two counts, and no comma between them.
import ../../assessment/sites { assess }
import ../../counting/range { Count, Range }
import ../../testing/populations { is_flagged }
import ../../testing/reports { notes_on, rows_of }

test "what a survey found is a part of those surveyed" {
  text = "There are 240 households. We surveyed 60 households and found that 20 had no latrine."
  expect notes_on(text) == []
    and rows_of(text) == [
      "households 240",
      "households > surveyed 60",
      "surveyed households > had no latrine 20",
      "surveyed households > had a latrine 40",
      "households > not surveyed 180",
    ]
  expect is_flagged(text.replace("that 20", "that 70"))
}

const wordings: List<Text> = [
  "we counted N people", "we surveyed N households", "the school shelters N people",
  "found that N had no latrine", "treated N children", "N people were ill", "N women",
  "we spoke to N women", "of the N children", "N were under five", "the nurse saw N boys",
  "N of the 900 people fled", "families with N children",
]

const links: List<Text> = [
  " and ", " but ", " while ", " or ", " after ", " because ", " then ", " with ", " where ", " ",
  ", ", ", and ", "; ", ": ", " (",
]

// Whether a statement has the count as its own, or a note quotes it.
fn is_accounted_for(count: Count, text: Str) -> Bool {
  site = assess(text)[0]
  site.section.statements.any(it => it.amount.quantity == :count(Range.exactly(count)))
    or site.findings.any(it => it.span.of(text).contains("{count}"))
}

test "a head count is used, or the page says that it wasn't" (picks: [u8; 5]) {
  set_time_limit(120s)
  counts: List<Count> = [71, 42, 23]
  phrases =
    List.filled_by(3, at => wordings[picks[at] % wordings.size].replace("N", "{counts[at]}"))
  (first, second) = (links[picks[3] % links.size], links[picks[4] % links.size])
  sentence = "{phrases[0]}{first}{phrases[1]}{second}{phrases[2]}"
  text = each("{sentence}.", "Is it so that {sentence}?", "# Kalma: {sentence}")
  expect (text, counts.filter(it => not is_accounted_for(it, text))) == (text, [])
}

test "a finding is of those surveyed, however it's worded" {
  finding = each(
    "and found that 20 households had no latrine",
    "and found 20 with no latrine",
    "but we found that only 20 had no latrine",
    "and found that 9 households had no soap and 20 households had no latrine",
  )
  rows = rows_of("There are 240 households. We surveyed 60 households {finding}.")
  expect (finding, rows.has("surveyed households > had a latrine 40")) == (finding, true)
}

expect rows_of("240 households. We surveyed 60 households and found that all had a latrine.")
  .has("surveyed households > had a latrine 60")

expect rows_of("We counted 420 people and the nurse treated 30 children.")
  == ["people 420", "people > children, treated 30", "people > all others 390"]

test "a number that only helps to name a group isn't listed" {
  sentence = each("12 women had two children", "12 had fever for 3 weeks", "Over two days 12 fled")
  expect notes_on("420 people. {sentence}.") == []
}
