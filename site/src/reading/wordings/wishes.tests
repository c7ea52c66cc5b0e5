// What's only recommended, awaited or doubted.
import ../../testing/populations { Kind }
import ../../testing/reports { answer_to, quotes_in, rows_of }

const report = "We counted 420 people. 230 were children. 100 children were vaccinated."

test "a recommendation or a doubt is listed as not read" {
  text = "{report} " + each(
    "We must ensure that all children are vaccinated.",
    "We recommend that all children be vaccinated.",
    "It is unclear whether all children were vaccinated.",
    "Until all children are vaccinated, the risk is high.",
  )
  expect quotes_in(text).map(it => it.replace(" be ", " are ").replace(" were ", " are "))
    == ["passed_over: all children are vaccinated"]
  expect answer_to(text, "children were not vaccinated") == "130"
}

test "a finding is still a fact" {
  expect quotes_in("{report} We found that all children were vaccinated.")
    == ["impossible: all children were vaccinated"]
}

test "a recommendation in the summary isn't set against the sums" {
  text = "# North\nWe counted 420 people. 90 people had no shelter.\n"
    + "# South\nWe counted 300 people. 250 people had no shelter.\n"
    + "# All sites\n# Recommendations\nEnsure that all people have shelter."
  expect quotes_in(text) == ["passed_over: all people have shelter"]
}

const wishes: List<Text> = [
  "We must ensure that WISH.",
  "Ensure WISH.",
  "Please make sure that WISH.",
  "We recommend that, by June, WISH.",
  "It is recommended that WISH.",
  "Recommendation: WISH.",
  "We urge that water is trucked in, and that WISH.",
  "It is essential that WISH.",
  "We suggest that WISH.",
  "We hope WISH.",
  "Check that WISH.",
  "Send tents so that WISH.",
  "Until WISH, stay alert.",
  "The school stays shut unless WISH.",
  "Once WISH, the school can open.",
  "We await confirmation that WISH.",
  "If WISH, the risk is low.",
  "It is unclear whether WISH.",
  "We doubt that WISH.",
  "It is unlikely that WISH.",
  "Ensure that:\n- WISH",
  "We recommend the following:\n- Water first. WISH.",
]

const wished_counts: List<Text> = [
  "all WHO have soap",
  "no children have soap",
  "NUMBER WHO have soap",
  "40% of the WHO have soap",
  "NUMBER WHO and 7 men have soap",
  "5 men, NUMBER WHO and 7 girls have soap",
  "7 men have soap and NUMBER WHO have food",
  "7 men have soap, and NUMBER WHO have food",
  "NUMBER WHO have soap, including 7 girls",
  "NUMBER households have soap",
]

test "what's only wished for is listed, and the report reads as it does without it" (
  picks: [u8; 3],
  kind: Kind,
) {
  set_time_limit(120s)
  counts = wished_counts[picks[0] % wished_counts.size]
    .replace("WHO", kind.subject)
    .replace("NUMBER", "{picks[1]}")
  wish = wishes[picks[2] % wishes.size].replace("WISH", counts)
  later = "90 had no shelter."
  (text, plain) = ("{report} {wish}\n\n{later}", "{report} {later}")
  expect (text, rows_of(text)) == (text, rows_of(plain))

  quotes = quotes_in(text)
  expect (text, not quotes.is_empty() and quotes.all(it => it.starts_with("passed_over")))
    == (text, true)
}

test "a fact beside a wish is read as it is by itself" {
  text = each(
    "Until all children are vaccinated, FACT.",
    "Until now FACT.",
    "Until the flood, FACT.",
    "We recommend that all children be vaccinated, because FACT.",
    "We recommend more tents, as FACT.",
    "It is unclear whether all children were vaccinated, but FACT.",
    "Ensure that all children are vaccinated; FACT.",
    "FACT, and we must ensure that all children are vaccinated.",
    "To ensure that the list was right, leaders checked that FACT.",
    "We must report that FACT.",
    "It is important to note that FACT.",
    "Reports suggest that FACT.",
    "As recommended, FACT.",
    "Tents must be sent, and FACT.",
    "Leaders insist that FACT.",
    "Ensure that:\n- all children are vaccinated\n\nFACT.",
  )
  fact = "90 people had no shelter"
  expect (text, rows_of("{report} {text.replace("FACT", fact)}"))
    == (text, rows_of("{report} {fact}."))
}

test "a part of what's wished for isn't a part of an earlier count" {
  text = "{report} We recommend that 130 children be vaccinated. 30 of them are girls."
  expect rows_of(text) == rows_of(report) and quotes_in(text).size == 2
}

expect quotes_in("{report} Once no children have fever, the school can open.")
  == ["passed_over: no children"]

const homes = "There are 80 households."

test "a survey's finding is read after its question" {
  question = each("When asked if they had soap,", "We checked whether they had soap:")
  text = "{homes} {question} 20 households had no soap."
  expect (text, answer_to(text, "households had soap"), quotes_in(text)) == (text, "60", [])
}

expect quotes_in("{homes} We asked whether all households had soap.")
  == ["passed_over: all households had soap"]

const askings: List<Text> = [
  "When asked",
  "Asked",
  "We asked",
  "We asked them",
  "We checked",
  "Leaders were asked",
  "We went from tent to tent and checked",
]

// What's asked, and how many counts it has.
const questions: List<(Text, Int)> = [
  ("they had soap", 0),
  ("soap was sold", 0),
  ("all people had soap", 1),
  ("5 men had soap and 7 women had food", 2),
  ("5 men, 7 women and 3 boys had soap", 3),
]

const findings: List<Text> = [
  "90 people had no soap",
  "only 90 people had soap",
  "25 men and 15 women had no soap",
  "90 people had no soap, including 12 girls",
  "20 households had no soap",
]

test "what's asked is listed, and what's found is read as it is by itself" (picks: [u8; 5]) {
  set_time_limit(120s)
  (words, marks): (List<Text>, List<Text>) = (["if", "whether"], [", ", ": ", ":\n- "])
  (question, size) = questions[picks[0] % questions.size]
  asked = "{askings[picks[1] % askings.size]} {words[picks[2] % words.size]} {question}"
  finding = findings[picks[3] % findings.size]
  text = "{report} {asked}{marks[picks[4] % marks.size]}{finding}."
  expect (text, rows_of(text)) == (text, rows_of("{report} {finding}."))
  expect (text, quotes_in(text).map(it => it.starts_with("passed_over")))
    == (text, List.filled(size, true))
}

test "a finding is still a part of those who were asked" {
  text = "{homes} " + each(
    "Of the 60 households surveyed, when asked if they had soap, 20 households had no soap.",
    "We surveyed 60 households. When asked if they had soap, 20 of them had no soap.",
  )
  expect (text, rows_of(text).has("surveyed households > had no soap 20")) == (text, true)
}

test "a question's own counts and their parts aren't findings" {
  text = "{report} " + each(
    "We asked whether 50 people had soap, including 7 women.",
    "We asked whether 50 people had soap: 7 women and 3 men.",
    "We asked if, in March, all people had soap.",
    "We checked whether:\n- all people had soap",
    "We checked whether 5 men had soap, or 7 women had food.",
    "We asked leaders to ensure that 5 men had soap, and 7 women had food.",
  )
  expect (text, rows_of(text)) == (text, rows_of(report))
}
