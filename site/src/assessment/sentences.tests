import ../reading/report/sections { read_sections }
import ../testing/reports { brief }
import ./answers { Counts }

// The sentence that answers the question, which is also checked to read back as up to date.
fn reply(report: Str, question: Str) -> Text {
  section = read_sections("{report} {question}")[0]
  asked = section.questions[0]
  description = asked.description else return "unreadable"
  answer = Counts(section).how_many(description.unit, description.features()) catch refusal {
    return explain_refusal(refusal)
  }

  sentence = answer_sentence(answer, asked.wording)
  again = read_sections("{report} {sentence}")[0]
  reread = again.questions[0].description else panic("the answer can't be read")
  given = again.questions[0].given else panic("the answer has no figure")
  expect is_current(given, Counts(again).how_many(reread.unit, reread.features()))
  sentence.replace("It follows that ", "")
}

const homes = "{brief} There were 80 households, of which 30 had no latrine."
const sized = "{homes} Household size was 5.2."

expect reply(brief, "How many people were children or had no shelter?")
  == "between 230 and 320 people were children or had no shelter."

expect reply(brief, "How many were children or under five?") == "230 were children or under five."
expect reply(brief, "How many were adults or under five?") == "250 were adults or under five."
expect reply(brief, "How many children had no shelter?") == "at most 90 children had no shelter."

expect reply(brief, "How many of the children had shelter?")
  == "between 140 and 230 of the children had shelter."

expect reply(brief, "How many were neither children nor without shelter?")
  == "between 100 and 190 were neither children nor without shelter."

expect reply("5 people, including 4 men.", "How many people were not men?")
  == "1 person was not men."

expect reply(homes, "How many had a latrine?") == "50 had a latrine."

expect reply("About 400 people, including 230 children.", "How many were adults?")
  == "an estimated 170 were adults."

test "people and households are mixed only with one stated size, and then it's an estimate" {
  wording = each(
    "were children or had no latrine",
    "people were children or lived in households with no latrine",
  )
  refused = explain_refusal(:needs_household_size)
  expect reply(homes, "How many {wording}?") == refused
  expect reply("{sized} Family size was 6.", "How many {wording}?") == refused
  expect reply(sized, "How many {wording}?")
    == "an estimated 230 to 386 {wording}, at 5.2 people per household."
}

expect reply(sized, "How many people had no latrine?")
  == "an estimated 156 people had no latrine, at 5.2 people per household."

expect reply("80 households. Family size is 5 to 6.", "How many people live here?")
  == "an estimated 400 to 480 people live here, at 5 to 6 people per household."

expect reply("{homes} Family size is 15.", "How many people had no latrine?")
  == explain_refusal(:estimate_too_large)

expect reply(sized, "How many households were children?").contains("the other unit")

expect reply(brief, "How many were children or injured?")
  == "Nothing in the report says how many were injured."

expect reply("{brief} 200 were adults.", "How many had shelter?") == explain_refusal(:disputed)
expect reply(brief, "How many wells?") == "unreadable"
expect reply(brief, "How many are in either group?") == "unreadable"

expect reply(brief, "So how many children or people without shelter are there?")
  == "between 230 and 320 children or people without shelter are there."

expect reply("We counted 9 people in Kalma: 4 children.", "How many people in Kalma were adults?")
  == "5 people in Kalma were adults."

expect reply(brief, "How many were without shelter or under five?")
  == "between 90 and 150 were without shelter or under five."

test "no estimate rests on a clash, in either unit" {
  clash = each("90 households had no latrine.", "250 children were ill.")
  expect reply("{sized} {clash}", "How many people were children or had no latrine?")
    == explain_refusal(:disputed)
}

test "each group of households in a mixed question is converted" {
  // 230 children, 30 × 5.2 with no latrine and 5 × 5.2 with no stove.
  wording = "people were children, had no latrine or had no stove"
  expect reply("{sized} 5 households had no stove.", "How many {wording}?")
    == "an estimated 230 to 412 {wording}, at 5.2 people per household."
}

test "people who were counted aren't estimated, even if their households were counted too" {
  wording = each("people had no latrine", "people lived in households with no latrine")
  expect reply("{sized} 140 {wording}.", "How many {wording}?") == "140 {wording}."
}

expect reply(sized, "How many households had no shelter?").contains("the other unit")

expect reply(sized, "How many people lived in households with no stove?")
  == "Nothing in the report says how many lived in households with no stove."
