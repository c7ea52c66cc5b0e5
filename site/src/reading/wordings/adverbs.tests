// A word such as "still" or "recently" before a count's verb.
import ../../assessment/sites { assess }
import ../../testing/reports { inserted_range, notes_on, rows_of, total }

test "\"still\" puts no group inside another" {
  (first, second) = each((40, 90), (90, 40))
  word = each("still", "also", "now", "currently", "already")
  text = "{total} {first} people {word} have no shelter and {second} are ill."
  expect (text, inserted_range(text, "people have no shelter or are ill").in_figures())
    == (text, "90–130")
}

expect notes_on("There are 80 households. 20 households still have soap and 60 do not have soap.")
  == []

test "two counts with their own verbs share no word" {
  text = "{total} " + each(
    "40 people reportedly died and 90 were injured.",
    "40 people recently arrived and 90 are ill.",
  )
  expect rows_of(text) == rows_of(text.replace(" and ", ". "))
}

expect rows_of("{total} 25 men and 15 women still have no shelter.")[1..3]
  == ["people > men, had no shelter 25", "people > women, had no shelter 15"]

const adverbs: List<Text> = [
  "", "still", "also", "now", "reportedly", "recently", "never", "often", "later", "just",
  "also recently", "still urgently",
]

// Some are known for sure, some may be nouns, and some are only known by their endings.
const verbs: List<Text> = [
  "have no shelter", "do not have soap", "died", "need food", "rely on aid", "drowned",
  "borrowed money", "were displaced",
]

const later_counts: List<Text> = [
  "N are ill",
  "N people had fever",
  "N women were injured",
  "N also had fever",
  "N men and 3 women were injured",
]

test "a count with its own verb reads as before a full stop, whatever word comes first" (
  picks: [u8; 5],
  first: u8,
  second: u8,
) {
  set_time_limit(120s)
  nouns: List<Text> = ["people", "of the people", ""]
  links: List<Text> = [" and ", ", and ", ", but ", " while "]
  (noun, adverb) = (nouns[picks[0] % nouns.size], adverbs[picks[1] % adverbs.size])

  // With no noun, a count is only read before a few such words and verbs.
  count = if noun.is_empty() {
    "{first} still have measles"
  } else {
    "{first} {noun} {adverb} {verbs[picks[2] % verbs.size]}"
  }

  later = later_counts[picks[3] % later_counts.size].replace("N", "{second}")
  joined = "{total} {count}{links[picks[4] % links.size]}{later}."
  apart = "{total} {count}. {later}."
  expect (joined, rows_of(joined), notes_on(joined)) == (joined, rows_of(apart), [])
}

test "such a word doesn't change who the other counts are of" (picks: [u8; 2]) {
  set_time_limit(120s)
  patterns: List<Text> = [
    "40 children WORD need food and 9 are ill.",
    "40 people in tents WORD need food and 9 are ill.",
    "40 of the 230 children WORD need food and 9 are ill.",
    "25 men and 15 women WORD need food and 9 are ill.",
    "40 children WORD need food; 9 are ill.",
    "150 people in 30 households WORD need food and 9 are ill.",
  ]
  pattern = "{total} {patterns[picks[0] % patterns.size]}"
  (text, plain) =
    (pattern.replace("WORD", adverbs[picks[1] % adverbs.size]), pattern.replace("WORD", ""))
  expect (text, groups_counted_in(text)) == (text, groups_counted_in(plain))
}

// Who each count is of, apart from those that need food.
fn groups_counted_in(text: Str) -> List<Text> {
  assess(text)[0].section.statements.map(it => {
    names = it.features.map(feature => feature.label()).join(", ")
    if names.contains("food") { "food" } else { names }
  })
}

test "words that only say who they are leave a count the next one's verb" {
  who = each("injured in the fire", "recently displaced by the flood", "still in tents")
  rows = rows_of("{total} 12 men {who} and 15 women were treated.")
  expect (who, rows[1].ends_with(", treated 12")) == (who, true)
}

expect rows_of("{total} 25 men and 15 women must also be treated.") == ["people 420"]

expect rows_of("{total} 50 people arrived recently. 40% of those who arrived recently had fever.")
  .has("people who arrived recently > had fever 20")
