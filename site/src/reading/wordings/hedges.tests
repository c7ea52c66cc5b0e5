// Words before a verb that deny it, or that stop short of saying that it's so.
import ../../testing/reports { answer_to, notes_on, quotes_in, rows_of, total }

expect answer_to("{total} 90 people no longer have shelter.", "people have shelter") == "330"

test "those who nearly died aren't among the dead" {
  text = "{total} 5 people died. 30 people nearly died."
  expect answer_to(text, "people died") == "5"
  expect quotes_in(text) == ["passed_over: 30 people nearly died"]
}

test "those who must be vaccinated aren't among the vaccinated" {
  text = "{total} 230 were children. 100 children were vaccinated. 130 children must be vaccinated."
  expect answer_to(text, "children were not vaccinated") == "130"
  expect quotes_in(text) == ["passed_over: 130 children must be vaccinated"]
}

// Each place where a verb may be said of a count.
const frames: List<Text> = [
  "30 people SAID.", "30 SAID.", "All children SAID.", "10% of the children SAID.",
  "30 of the 230 children SAID.", "30 women and 5 boys SAID.", "30 people, including 5 boys, SAID.",
  "30 people SAID, 25 women and 5 boys.", "30 people SAID, of whom 5 were boys.",
  "30 people were injured and SAID.", "30 people who SAID were injured.",
  "30 people in 6 households SAID.", "Among children, 30 SAID.", "We found that 30 people SAID.",
]

// `fact` is what it doesn't say of them.
table Hedged | said: Str                  | fact: Str {
  obliged    | "must be vaccinated"       | "were vaccinated"
  urged      | "should also receive food" | "received food"
  forbidden  | "must not be moved"        | "were not moved"
  allowed    | "can be vaccinated"        | "were vaccinated"
  guessed    | "may have fever"           | "had fever"
  feared     | "could have died"          | "died"
  close      | "nearly died"              | "died"
  closer     | "had almost died"          | "died"
  denied     | "denied having fever"      | "had fever"
  disowned   | "deny that they had fever" | "had fever"
  seldom     | "rarely had food"          | "had food"
}

test "those of whom a verb is hedged are never counted as those of whom it's true" (
  hedged: Hedged,
  pick: u8,
) {
  set_time_limit(120s)
  report = "{total} 230 were children. 2 people {hedged.fact}."
  text = "{report} {frames[pick % frames.size].replace("SAID", hedged.said)} 90 had no shelter."
  rows = rows_of("{report} 90 had no shelter.")
  expect (text, rows_of(text)) == (text, rows)

  quotes = quotes_in(text)
  expect (text, not quotes.is_empty() and quotes.all(it => it.starts_with("passed_over")))
    == (text, true)
}

test "\"no longer\" before a verb is read as \"do not\" is" (pick: u8) {
  set_time_limit(120s)
  verbs: List<Text> = ["have shelter", "live in tents", "attend school"]
  said = "WORDS {verbs[pick / frames.size % verbs.size]}"
  text = "{total} 230 were children. {frames[pick % frames.size].replace("SAID", said)}"
  (longer, plain) = (text.replace("WORDS", "no longer"), text.replace("WORDS", "do not"))
  expect (longer, rows_of(longer), notes_on(longer)) == (longer, rows_of(plain), notes_on(plain))
}

test "other words before a verb leave it true" {
  (said, fact) = each(
    ("later died", "died"),
    ("with a jerry can had soap", "had soap"),
    ("urgently need food", "need food"),
    ("who arrived in May were ill", "were ill"),
    ("could not be reached", "were not reached"),
  )
  expect (said, answer_to("{total} 30 people {said}.", "people {fact}").contains("30"))
    == (said, true)
}

expect rows_of("{total} 30 nearly died:\n- 10 boys\n- 20 girls") == ["people 420"]
