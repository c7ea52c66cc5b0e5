// "Them", "these" and "the injured", which go back to earlier counts.
import ../../assessment/sites { assess }
import ../../testing/populations { Person, expect_true_of, is_flagged, number_of }
import ../../testing/reports { notes_on, rows_of }

const shared = "We counted 420 people. 25 men and 15 women were injured."
const question = "How many injured women needed surgery?"

test "counts that share a verb are gone back to together" {
  whole = each("them", "these", "the injured")
  expect notes_on("{shared} 30 of {whole} needed surgery. {question}")
    == ["It follows that between 5 and 15 injured women needed surgery."]
  expect notes_on("{shared} 10 of {whole} needed surgery. {question}")
    == ["It follows that at most 10 injured women needed surgery."]
  expect notes_on("{shared} 41 of {whole} needed surgery.")
    == ["There can be at most 40: 25 injured men + 15 injured women."]
}

test "counts that are gone back to together get a row, with the later count inside it" {
  text = "{shared} 30 of {each("them", "these", "the injured")} needed surgery."
  expect rows_of(text) == [
    "people 420",
    "people > injured men and women 40",
    "injured men and women > men 25",
    "injured men and women > women 15",
    "injured men and women > needed surgery 30",
    "injured men and women > did not need surgery 10",
    "people > all others 380",
  ]
  expect assess(text)[0].rows.filter(it => it.position.may_overlap).map(it => it.label)
    == ["needed surgery"]
  expect notes_on("{text} How many people were injured?")
    == ["It follows that between 40 and 420 people were injured."]
}

test "they get no row if nothing goes back to them, and no second one if they were counted" {
  expect rows_of(shared)[1] == "people > men, injured 25"
  text = "420 people. 25 boys and 15 girls were ill. 30 of them fled. 40 children were ill."
  expect rows_of(text).filter(it => it.ends_with(" 40")) == ["people > children, ill 40"]
}

test "counts that may overlap aren't simply added for their row" {
  text = "420 people. 25 people in tents and 15 people with fever were ill. 20 of them fled."
  expect rows_of(text)[1].ends_with(" 25–40")
}

expect rows_of("{shared} 30 of them fled. 60 people were injured.")
  .has("injured people > men and women 40")

const children =
  "We counted 420 people, of whom 230 were children. 10 of the children were injured."

expect notes_on("{children} 7 of the injured were adults. How many people were injured?")
  == ["It follows that 17 people were injured."]

table Sharing | pattern: Str {
  plain       | "We counted 20 people. LIST were ill."
  dated       | "We counted 20 people. Yesterday LIST were ill."
  reported    | "We counted 20 people. We found that LIST also were ill."
  relative    | "We counted 20 people, of whom LIST were ill."
  framed      | "Of the 20 people, LIST were ill."
}

table Reference | pattern: Str {
  them          | "COUNT of them had no shelter."
  these         | "Of these, COUNT had no shelter."
  these_people  | "COUNT of these people had no shelter."
  named         | "COUNT of the ill had no shelter."
  framed        | "Of the ill, COUNT had no shelter."
}

test "a part of several counts gives true figures, and is flagged if it outgrows their sum" (
  people: [Person; 20],
  sharing: Sharing,
  reference: Reference,
) {
  set_time_limit(120s)
  (women, boys) = (number_of(people, [:ill, :woman]), number_of(people, [:ill, :boy]))
  opening = sharing.pattern.replace("LIST", "{women} women and {boys} boys")
  report = "{opening} {reference.pattern}"
  part = number_of(people, [:ill, :woman, :homeless]) + number_of(people, [:ill, :boy, :homeless])
  expect_true_of(people, report.replace("COUNT", "{part}"), [:homeless, :woman, :boy])
  expect not is_flagged(report.replace("COUNT", "{women + boys}"))
  expect is_flagged(report.replace("COUNT", "{women + boys + 1}"))
}

type Widening = plain | framed | counted | partitive | listed | second | broken_down | remembered

test "\"the ill\" aren't just the ill children if the sentence has adults among them" (
  people: [Person; 20],
  widening: Widening,
) {
  set_time_limit(120s)
  (ill, homeless) = (number_of(people, [:ill]), number_of(people, [:ill, :homeless]))
  (women, boys) = (number_of(people, [:ill, :woman]), number_of(people, [:ill, :boy]))
  homeless_women = number_of(people, [:ill, :homeless, :woman])
  sentence = match widening {
    :plain => "{women} of the ill were women."
    :framed => "Of the ill, {women} were women."
    :counted => "Of the {ill} ill, {boys} were boys and {women} were women."
    :partitive => "{women} of the {ill} ill people were women."
    :listed => "Among the ill were {boys} boys and {women} women."
    :second => "{boys} of the ill were boys and {women} were women."
    :broken_down => "{homeless} of the ill had no shelter, {homeless_women} women."
    :remembered => "{women} of the ill were women. {homeless} of the ill had no shelter."
  }

  opening = "We counted 20 people. {number_of(people, [:homeless])} had no shelter."
  report = "{opening} {number_of(people, [:ill, :child])} children were ill. {sentence}"
  expect_true_of(people, report, [:ill, :woman, :homeless])
}

test "\"the injured\" are still the last that were counted, if the words allow it" {
  expect is_flagged("{children} 12 of the injured needed surgery.")
  expect is_flagged("{children} 12 of the injured needed surgery, and 7 adults were ill.")
  expect is_flagged("{children} 7 of them were adults.")
}

expect notes_on("{children} How many of the injured were adults?")
  == ["It follows that at most 190 of the injured were adults."]

expect notes_on("{shared} 5 of the injured were children. How many were injured?")
  == ["It follows that 45 were injured."]

test "\"of all\" goes back to no earlier count" {
  sentence = each(
    "20 of all children",
    "20 of all the children",
    "40% of all children",
    "Of all children, 20",
  )
  text = "100 people. 50 were children. 9 children were injured. {sentence} were ill."
  expect notes_on("{text} How many children were not ill?")
    == ["It follows that 30 children were not ill."]
}

test "\"the rest\" leave out the counts of several sentences" {
  text = "420 people. 200 lived in tents. 100 lived in huts. The rest slept outside."
  expect notes_on("{text} How many slept outside?")
    == ["It follows that between 120 and 420 slept outside."]
  expect notes_on("420 people. 230 were children. 100 were women. The rest were men.") == []
}

test "a list that ends in \"the rest\" means the same in one sentence or several" (
  counts: [u8; 3],
) {
  set_time_limit(120s)
  said: List<Text> = each(
    ["lived in tents", "lived in huts", "were in the school", "slept outside"],
    ["were boys", "were girls", "were women", "were men"],
  )
  items = List.filled_by(each(1, 2, 3), at => "{counts[at]} {said[at]}")
  opening = "We counted 800 people."
  expect rows_of("{opening} {items.join(". ")}. The rest {said[3]}.")
    == rows_of("{opening} {items.join(", ")} and the rest {said[3]}.")
}

expect notes_on("420 people. 230 were children. 200 lived in tents. The rest fled. How many fled?")
  == ["It follows that between 220 and 420 fled."]
