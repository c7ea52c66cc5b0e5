// Questions that list their groups with commas.
import ../../assessment/sites { assess }
import ../../testing/populations { Kind, Person, number_of }
import ../../testing/reports { inserted_range, notes_on, without_wording }

const needs = "We counted 420 people, of whom 230 were children. 90 people had no shelter. "
  + "40 people had a disability."

const ages = "We counted 420 people: 230 children, 110 women and 80 men. 30 were elderly."

const health =
  "We counted 420 people. 50 people were ill. 40 people were injured. " + "20 people were pregnant."

// Unlike `answer_to`, this also has the report's other notes, and the reason for a refusal.
fn reply_to(report: Str, wording: Str) -> Text {
  without_wording(notes_on("{report} How many {wording}?").join(" "), wording)
}

test "the commas of a list mean its closing word" {
  list = "people were children, had no shelter{each("", ",")}"
  expect reply_to(needs, "{list} or had a disability") == "between 230 and 360"
  expect reply_to(needs, "{list} and had a disability") == "at most 40"
}

expect reply_to(ages, "were children, women or elderly") == "between 340 and 370"
expect reply_to(health, "people were ill, injured or pregnant") == "between 50 and 110"

test "an answer that lists groups is rechecked in the same way" {
  wording = "people were children, had no shelter or had a disability"
  text = "{needs} It follows that between 40 and 130 {wording}."
  offered = "It follows that between 230 and 360 {wording}."
  expect assess(text)[0].findings.map(it => it.topic) == [:out_of_date]
  expect notes_on(text) == [offered]
  expect notes_on("{needs} {offered}") == []
}

// The list with its word between all of the items, and then with commas in both styles.
fn spellings(items: [Text], word: Str) -> List<Text> {
  (opening, last) = (items[..items.size - 1].join(", "), items[items.size - 1])
  [items.join(" {word} "), "{opening} {word} {last}", "{opening}, {word} {last}"]
}

fn sizes_of(people: [Person], kinds: [Kind]) -> Text {
  sentences = kinds.map(kind => "{people.count(it => it.is_a(kind))} people {kind.predicate}.")
  "We counted {people.size} people. {sentences.join(" ")}"
}

test "any of several groups is no fewer than each, however the list is written" (
  people: [Person; 20],
  drawn: [Kind; 4],
) {
  set_time_limit(120s)
  kinds = drawn[..each(2, 3, 4)]
  report = sizes_of(people, kinds)
  (verbs, nouns) = (kinds.map(it => Text(it.predicate)), kinds.map(it => Text(it.subject)))
  var wordings = spellings(verbs, "or").map(list => "people {list}")

  // The "not" of "people who were not ill or boys" may reach the boys, so that's refused.
  if not kinds[..kinds.size - 1].has(:well) {
    for list in spellings(nouns, "or") { wordings.extend(["were {list}", "{list} are there"]) }
  }

  range = inserted_range(report, wordings[0])
  for wording in wordings {
    expect (wording, inserted_range(report, wording)) == (wording, range)
  }

  truth = people.count(person => kinds.any(kind => person.is_a(kind)))
  expect range.low <= truth <= (range.high else panic("no limit"))
  expect kinds.all(kind => range.low >= people.count(it => it.is_a(kind)))
}

test "all of several groups is no more than each, however the list is written" (
  people: [Person; 20],
  kinds: [Kind; 3],
) {
  truth = number_of(people, kinds)
  for list in spellings(kinds.map(it => Text(it.predicate)), "and") {
    range = inserted_range(sizes_of(people, kinds), "people {list}")
    high = range.high else panic("no limit")
    expect range.low <= truth <= high
    expect kinds.all(kind => high <= people.count(it => it.is_a(kind)))
  }
}

expect reply_to(health, "people were neither ill, injured nor pregnant") == "between 310 and 370"
expect reply_to(health, "ill, injured or pregnant people are there") == "between 50 and 110"
expect reply_to(needs, "people were children, had no shelter, or both") == "between 230 and 320"
expect reply_to(needs, "children, women and men had no shelter") == "90"

test "a word that belongs to one item doesn't narrow the others" {
  report = "{ages} 60 were under five. 50 were ill. 20 women were pregnant. 400 had no shelter."
  for list in spellings(["elderly", "ill", "pregnant women"], "or") {
    expect reply_to(report, "were {list}") == "between 50 and 100"
  }

  for list in spellings(["children under five", "women", "men"], each("or", "and")) {
    expect reply_to(report, "{list} had no shelter") == "between 230 and 250"
  }

  expect reply_to(report, "men, women or children under five are there") == "250"
  expect reply_to(report, "were under five or older people or ill") == "between 90 and 140"
  expect reply_to(report, "boys or girls under five are there") == "60"
  expect reply_to(report, "women who were pregnant or elderly are there") == "between 20 and 50"
}

test "a comma that makes no list changes nothing" {
  wording = each(
    "people, in all, were children or had no shelter",
    "people, who had no shelter, were children",
    "people who had no shelter, were children or had a disability",
    "people were children and had no shelter, or had a disability",
    "people were children or women, and had a disability",
    "people were children, but not under five",
    "ill, pregnant women had no shelter",
  )
  report = "{needs} {health}"
  expect inserted_range(report, wording) == inserted_range(report, wording.replace(",", ""))
}

test "a list whose grouping can't be told is refused, with a way to reword it" {
  wording = each(
    "people were children, had no shelter",
    "people were children, had no shelter or had a disability and were ill",
    "people were children or had no shelter, and had a disability",
    "people were ill and injured, or pregnant",
    "people were ill, injured or pregnant women",
    "people were not ill, injured or pregnant",
    "were people who were not ill or boys",
  )
  sentence = each("How many {wording}?", "It follows that 9 {wording}.")
  [finding] = assess("{needs} {health} {sentence}")[0].findings else panic("{sentence}")
  expect finding.topic.is_problem and finding.replacement is none
  expect finding.reasons[0].contains("Give each group its own verb")
}
