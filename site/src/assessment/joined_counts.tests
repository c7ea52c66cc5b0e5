// Sentences with two counts, and no comma between them.
import ../counting/range { Count, Range }
import ./populations { is_flagged }
import ./reports { notes_on, rows_of }
import ./sites { assess }

test "what a survey found is a part of those surveyed" {
  text = "There are 240 households. We surveyed 60 households and found that 20 had no latrine."
  expect notes_on(text) == []
    and rows_of(text) == [
      "households 240",
      "households > surveyed 60",
      "surveyed households > had no latrine 20",
      "surveyed households > had a latrine 40",
      "households > not surveyed 180",
    ]
  expect is_flagged(text.replace("that 20", "that 70"))
}

const wordings: List<Text> = [
  "we counted N people", "we surveyed N households", "the school shelters N people",
  "found that N had no latrine", "treated N children", "N people were ill", "N women",
  "we spoke to N women", "of the N children", "N were under five", "the nurse saw N boys",
  "N of the 900 people fled", "families with N children",
]

const links: List<Text> = [
  " and ", " but ", " while ", " or ", " after ", " because ", " then ", " with ", " where ", " ",
  ", ", ", and ", "; ", ": ", " (",
]

// Whether a statement has the count as its own, or a note quotes it.
fn is_accounted_for(count: Count, text: Str) -> Bool {
  site = assess(text)[0]
  site.section.statements.any(it => it.amount.quantity == :count(Range.exactly(count)))
    or site.findings.any(it => it.span.of(text).contains("{count}"))
}

test "a head count is used, or the page says that it wasn't" (picks: [u8; 5]) {
  set_time_limit(120s)
  counts: List<Count> = [71, 42, 23]
  phrases =
    List.filled_by(3, at => wordings[picks[at] % wordings.size].replace("N", "{counts[at]}"))
  (first, second) = (links[picks[3] % links.size], links[picks[4] % links.size])
  sentence = "{phrases[0]}{first}{phrases[1]}{second}{phrases[2]}"
  text = each("{sentence}.", "Is it so that {sentence}?", "# Kalma: {sentence}")
  expect (text, counts.filter(it => not is_accounted_for(it, text))) == (text, [])
}
