import ../testing/reports { notes_on, rows_of }
import ./sites { assess }

const homes = "We counted 420 people in 80 households. 30 households had no latrine."

fn topics(text: Str) -> List<Topic> { assess(text)[0].findings.map(it => it.topic) }

test "a size that no household could have is flagged, and no estimate is made" {
  size = each("0", "0.5", "101", "6 to 5", "5.125")
  text = "{homes} Household size was {size}. {each("", "Family size was 5.")}"
  expect topics("{text} How many people had no latrine?") == [:impossible, :unanswered]
}

test "an estimate that has lost its label or its size no longer follows" {
  sentence = "It follows that an estimated 150 people had no latrine, at 5 people per household."
  text = "{homes} Household size was 5. {sentence}"
  expect topics(text) == []
  expect notes_on(text.replace(each("an estimated ", ", at 5 people per household"), ""))
    == [sentence]

  // The size that an answer quotes isn't a stated one.
  expect topics("{homes} {sentence}") == [:out_of_date]
}

test "a count that makes one unit a part of the other is left out" {
  mixed = each(
    "12 of the households were children",
    "12 of the households were injured",
    "12 of them were women",
  )
  expect notes_on("{homes} {mixed}.") == ["People and households can't be parts of each other."]
}

test "only a second total is taken for another site's" {
  expect assess("{homes} We counted 300 people.")[0].findings[0].reasons.has(another_site)
  expect not assess("{homes} 500 people were ill.")[0].findings[0].reasons.has(another_site)
}

expect topics("{homes} How many wells?") == [:unanswered]

test "a conclusion is never evidence, however it's worded" {
  sentence = each(
    "It follows that there were 100 adults.",
    "It follows that the site has 100 adults.",
    "It follows that of the 420 people, 100 were adults.",
    "Summary: It follows that 100 were adults.",
    "(It follows that 100 were adults.)",
  )
  site = assess("420 people. {sentence}")[0]
  expect (sentence, site.section.statements.size) == (sentence, 1)
  expect not site.findings.is_empty()
}

test "more households than people gets a note, and changes no figure" {
  text = "We counted 80 people in 420 households."
  expect rows_of(text) == ["people 80", "households 420"]
  expect notes_on(text)
    == ["There are more households than people: 420 against 80. Were they swapped?"]
  expect assess(text)[0].findings[0].span.of(text) == "420 households"
}

test topics {
  "We counted 80 people in 80 households."                   => []
  "There are 420 households. 80 people were ill."            => []
  "70 to 90 people in 90 to 100 households."                 => []
  "420 people in 80 households. Household size was 9."       => []
  "70 to 90 people in 91 to 100 households."                 => [:mismatched]
  "30 children and 50 adults. 81 households had no latrine." => [:mismatched]
  "80 people. 90 were ill. There are 420 households."        => [:impossible]
}

// The note is no clash, so it loosens nothing.
expect rows_of("About 80 people in 82 households.") == ["people ≈80", "households 82"]
