// Counts that leave out what's said of them, as in "and 60 did not".
import ../../testing/reports { answer_to, notes_on, quotes_in, rows_of }

test "those who did not are the others, and not the total" {
  text = "20 households had a latrine and 60 did not."
  expect rows_of(text)[0] == "households 80" and notes_on(text) == []
  expect answer_to(
    "We counted 420 people. 30 children were vaccinated and 100 were not.",
    "people were adults",
  ) == "290"
}

test "they're set against a stated total" {
  text = "There are 80 households. 20 had a latrine and 60 did not."
  expect notes_on(text) == []
  [note] = notes_on(text.replace("60", "70")) else panic("one note")
  expect note.ends_with("which is 10 more than the 80 households.")
}

const both_totals = "We counted 420 people in 80 households."

table Contrast | said: Str                    | short: Str     | full: Str {
  had          | "had soap"                   | "did not"      | "did not have soap"
  has          | "have a net"                 | "don't"        | "do not have a net"
  were         | "were vaccinated"            | "were not yet" | "were not vaccinated"
  lived        | "lived in tents"             | "did not"      | "did not live in tents"
  received     | "had received food"          | "had not"      | "had not received food"
  could        | "could read"                 | "could not"    | "could not read"
  had_none     | "had no soap"                | "did"          | "had soap"
  were_not     | "were not visited on Monday" | "were"         | "were visited on Monday"
}

const clear: List<Text> = [
  "FIRST households SAID and SECOND OTHER.",
  "FIRST children SAID, but SECOND OTHER.",
  "FIRST SAID; however, SECOND OTHER.",
  "FIRST women with fever SAID and SECOND men with fever OTHER.",
  "FIRST women SAID, SECOND men OTHER.",
  "Of the 300 children, FIRST SAID while SECOND OTHER.",
  "300 people fled, of whom FIRST SAID and SECOND OTHER.",
  "300 people fled (FIRST SAID and SECOND OTHER).",
  "FIRST boys and 5 girls SAID, and SECOND OTHER.",
  "10% of the children SAID and 90% OTHER.",
  "FIRST people SAID and SECOND OTHER, including 2 boys.",
  "5 were ill and 415 were not; FIRST SAID and SECOND OTHER.",
]

// What each row and note comes to, whatever the rows are called.
fn figures_and_topics_in(text: Str) -> List<Text> {
  rows_of(text).map(it => Text(it.cut_last(' ').1 else ""))
    + quotes_in(text).map(it => Text(it.cut(':').0))
}

test "a short verb is read as if its words were written" (contrast: Contrast, picks: [u8; 3]) {
  set_time_limit(120s)
  pattern = clear[picks[0] % clear.size]
    .replace("FIRST", "{picks[1]}")
    .replace("SECOND", "{picks[2]}")
    .replace("SAID", contrast.said)
  short = "{both_totals} {pattern.replace("OTHER", contrast.short)}"
  expect (short, figures_and_topics_in(short))
    == (short, figures_and_topics_in("{both_totals} {pattern.replace("OTHER", contrast.full)}"))
}

test "one that opens a sentence takes its words from a plain sentence before it" {
  (who, contrast) = (each("", "children", "households"), each(Contrast.all))
  text = "{both_totals} 20 {who} {contrast.said}. 50"
  expect (text, figures_and_topics_in("{text} {contrast.short}."))
    == (text, figures_and_topics_in("{text} {who} {contrast.full}."))
}

test "a count whose words can't be told is left out with a note, and changes no figure" {
  (before, short) = each(
    ("", "60 did not"),
    ("", "Of the 60 who did not"),
    ("20 had no soap and", "60 did not"),
    ("20 had soap and", "60 were not"),
    ("20 had soap and", "60 did"),
    ("20 had soap or water and", "60 did not"),
    ("20 had soap, 30 had water and", "60 did not"),
    ("20 had soap, of whom 5 had water, and", "60 did not"),
    ("20 had soap and", "60 did not but had water"),
    ("We vaccinated 20 children and", "60 were not"),
    ("We counted 20 people with soap and", "60 without"),
    ("20 had soap and 30 had water.", "60 did not"),
    ("20 were ill. It follows that 400 were not ill.", "60 were not"),
  )
  text = "{both_totals} {before} {short}. 9 fled."
  without = "{both_totals} {before.strip_suffix(" and") else before}. 9 fled."
  expect (text, rows_of(text)) == (text, rows_of(without))
  expect (text, quotes_in(text).map(it => it.starts_with("left_out") and it.contains("60")))
    == (text, [true])
}

expect rows_of("The 420 people are: 230 children and 190 adults.")[0] == "people 420"

test "the first count keeps its own verb, whatever that's like" {
  said = each("owed money", "relocated", "own a radio", "still have soap", "also lived in tents")
  expect (said, rows_of("20 households {said} and 60 did not.")[0]) == (said, "households 80")
}

test "a verb whose count comes after it isn't short" {
  opening = each("40 fled. Among them", "Among the 40 people who fled", "Among the 40 people")
  expect (opening, notes_on("{opening} were 12 children.")) == (opening, [])
}
