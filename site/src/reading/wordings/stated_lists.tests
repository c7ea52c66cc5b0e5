// Lists of conditions in a sentence that states a count.
import ../../assessment/sites { assess }
import ../../counting/range { Range }
import ../../testing/reports { group_named, inserted_range, rows_of }

test "those with any of several symptoms needn't all have the first" {
  sentence = each(
    "12 people had fever, a cough or a rash.",
    "12 people had fever, were injured or were missing.",
  )
  expect inserted_range("420 people. {sentence}", "people had fever").in_figures() == "0–12"
}

test "the commas of a stated list mean its closing word, however long its items are" {
  (items, word): (List<Text>, Text) = each(
    (["were ill", "had no shelter", "lived in tents", "were under five"], each("or", "and")),
    (["had fever", "a cough", "a bad rash", "an open wound"], "or"),
    (["lived in tents", "makeshift shelters", "damaged houses", "huts"], "or"),
    (["were sick", "badly injured", "pregnant", "missing"], "or"),
  )
  size = each(3, 4)
  (opening, last) = (items[..size - 1], items[size - 1])
  listed = "{opening.join(", ")}{each("", ",")} {word} {last}"
  expect (listed, rows_of("420 people. 12 people {listed}."))
    == (listed, rows_of("420 people. 12 people {items[..size].join(" {word} ")}."))
}

test "a remark after a comma is no item" {
  remark = each(
    "mostly women or children",
    "some badly or fatally",
    "many in tents or huts",
    "leaving homes or farms behind",
    "the clinic being closed or empty",
    "leaders said, or so it seemed",
    "probably by mines or shells",
    "according to leaders or nurses",
  )
  expect rows_of("420 people. 12 were injured, {remark}.")
    == rows_of("420 people. 12 were injured.")
}

expect rows_of("420 people. 90 people, of whom 12 were boys, were ill or had fever.")
  .has("people > ill or had fever 90")

test "a list with a long item isn't cut short at its first" {
  report = "There are 80 households. 30 had no latrine, no access to safe water or no soap."
  expect inserted_range(report, "households had no latrine").in_words() == "at most 30"
}

// The first item of a list, and others that could follow it. They needn't be easy to read.
table Opening | first: Str       | others: Str {
  lacking     | "had no soap"    | "no access to safe water; no food for infants; fewer than 2 blankets; no pots and pans"
  having      | "had fever"      | "a very bad dry cough; the flu; aches and pains; breathing problems; were badly injured"
  needing     | "needed food"    | "drinking water; milk for children; help with the rent; 2 blankets"
  staying     | "lived in tents" | "in huts; the old school; under trees; half built concrete block houses"
  being       | "were ill"       | "very badly injured; pregnant women; not vaccinated; too weak to walk"
}

// What the page makes of the first item alone. It's none if the count was left out, with a note.
fn range_of_first(sentence: Str, opening: Opening) -> Range? {
  site = assess("We counted 80 people. {sentence}")[0]
  if site.findings.any(it => it.topic == :left_out) and site.section.statements.size == 1 {
    return none
  }

  site.counts.people.figure(group_named(opening.first))?.measure.range
}

test "those with any of a list's items are never all given its first" {
  set_time_limit(120s)
  opening = each(Opening.all)
  others = opening.others.split_text("; ").map(it => Text(it))
  (second, last) = (each(others), each(others))
  items = each(
    ", {second} or {last}",
    ", {second}, or {last}",
    ", or {last}",
    " (mostly in May), {second} or {last}",
  )
  sentence = "30 people {opening.first}{items}."
  expect (sentence, range_of_first(sentence, opening)?.low else 0) == (sentence, 0)
}

test "those with all of a list's items are never the only ones with its first" {
  (opening, items): (Opening, Text) = each(
    (:lacking, "no access to safe water and no stove"),
    (:lacking, "fewer than 2 blankets and no stove"),
    (:lacking, "no stove, no latrine"),
    (:having, "a very bad dry cough and a rash"),
    (:needing, "drinking water and shelter"),
    (:staying, "makeshift shelters and huts"),
    (:being, "badly injured and homeless"),
  )
  sentence = "30 people {opening.first}, {items}."
  expect (sentence, range_of_first(sentence, opening) == Range.exactly(30)) == (sentence, false)
}

test "a list is read whole where its items are plain" {
  (items, first) = each(
    ("had no soap, a very leaky roof or no stove", "had no soap"),
    ("lived in the school, the church or the mosque", "lived in the school"),
    ("lived in tents, in huts or in the open", "lived in tents"),
    ("were women, young children or older people", "were women"),
  )
  expect inserted_range("80 people. 30 {items}.", first).in_words() == "at most 30"
}

test "counts that share a list that's cut short are all left out" {
  text = "80 people. 12 women and 8 men had no food, fewer than 2 blankets or no soap."
  expect rows_of(text) == ["people 80"]
  expect assess(text)[0].findings.map(it => it.topic) == [:left_out, :left_out, :passed_over]
}

test "a remark on a need is no item" {
  remark = each(
    "or 38%",
    "the majority women or children",
    "notably bars and powder",
    "a problem for women and girls",
    "putting women and girls at risk",
    "so they used the bush or the river",
    "food was short and water was dirty",
  )
  expect rows_of("80 people. 30 had no soap, {remark}.") == rows_of("80 people. 30 had no soap.")
}
