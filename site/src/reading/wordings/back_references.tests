// Openings that point back to a group, such as "Of this number" and "Of the rest".
import ../../testing/reports { answer_to, notes_on, quotes_in, rows_of }

const injured = "We counted 420 people. 40 people were injured."

test "those counted after \"Of this number\" are a part of it" {
  text = "{injured} Of this number, 12 were children."
  expect answer_to(text, "people were adults") == "between 28 and 408"
  [note] = notes_on(text.replace("12", "50")) else panic("one note")
  expect note.contains("10 more than the 40")
}

test "those counted after \"Of the rest\" aren't the whole site's" {
  report = "We counted 420 people. 90 people had no shelter."
  text = "{report} Of the rest, 110 were women."
  expect quotes_in(text) == ["left_out: 110 were women"] and rows_of(text) == rows_of(report)
}

expect answer_to(
  "We counted 420 people, of whom 230 were children. Of this total, 90 had no shelter.",
  "people had shelter",
) == "330"

// Each way for counts to follow an opening.
const sequels: List<Text> = [
  "OPENING, 12 were children.",
  "OPENING 12 were children and 5 were women.",
  "OPENING, 12 children were ill and 5 women were ill.",
  "OPENING, 25% were children.",
  "OPENING, we counted 12 children.",
  "OPENING: 12 children and 5 women.",
  "OPENING, children: 12, women: 5.",
  "OPENING:\n- 12 were children\n- 5 women were ill",
  "OPENING, 12 were children. 3 of them were girls.",
]

test "\"Of this number\" and \"In this group\" are read as \"Of these\" is" (picks: [u8; 2]) {
  set_time_limit(120s)
  openings: List<Text> = [
    "Of this number", "Out of that number", "In this group", "Among this group",
    "Within that group",
  ]
  pattern = "{injured} {sequels[picks[0] % sequels.size]}"
  text = pattern.replace("OPENING", openings[picks[1] % openings.size])
  expect (text, rows_of(text)) == (text, rows_of(pattern.replace("OPENING", "Of these")))
}

const unclear: List<Text> = [
  "Of the rest",
  "Of the latter",
  "Among the cases",
  "Among the others",
  "Of the remainder",
  "Of the victims",
  "Among confirmed cases",
  "Of the affected population",
  "Of the total injured",
  "Of this total",
  "Out of that total",
  "Of this figure",
  "In the latter group",
  "In these",
  "In these cases",
  "From the rest",
  "Of the remaining 380 people",
]

test "after any other such opening, the counts get a note and change no figure" (picks: [u8; 2]) {
  set_time_limit(120s)
  counts = sequels[picks[0] % sequels.size].replace("OPENING", unclear[picks[1] % unclear.size])
  later = "\n\n90 had no shelter."
  text = "{injured} {counts}{later}"
  expect (text, rows_of(text)) == (text, rows_of("{injured}{later}"))
  expect (text, quotes_in(text).any(it => it.starts_with("left_out"))) == (text, true)
}

test "an opening that means everyone, or no group, changes nothing" {
  (report, opening) = each(
    (
      injured,
      each(
        "Of the total",
        "Of the camp's population",
        "Of the whole camp",
        "Of course",
        "In this camp",
      ),
    ),
    (injured, each("For this reason", "In most cases", "Among the main concerns")),
    (
      each("420 people live in Kalma, of whom 40 were ill.", "The camp hosts 420 IDPs."),
      each("Of this total", "Of that total"),
    ),
  )
  text = "{report} {opening}, 90 had no shelter."
  expect (text, rows_of(text), notes_on(text)) == (text, rows_of("{report} 90 had no shelter."), [])
}

test "such an opening reaches as far as a semicolon, wherever its clause starts" {
  text =
    "We counted 420 people. 40 people were injured; of the rest, 110 were women; 9 people fled."
  expect quotes_in(text) == ["left_out: 110 were women"]
  expect quotes_in("{injured} Of the 40 cases, 11 children were ill.")
    == ["passed_over: 40 cases", "left_out: 11 children were ill"]
}

test "an opening that names its group is still read" {
  opening = each("Of the 50 injured", "Of the 50 who were injured", "Among those who were injured")
  text = "We counted 420 people. {opening}, 6 girls were ill."
  expect (text, notes_on(text), rows_of(text).any(it => it.ends_with(" 6"))) == (text, [], true)
}

expect rows_of("Of the camp's 420 residents, 6 were ill.")[..2] == ["people 420", "people > ill 6"]
