// A word such as "still" or "recently" before a count's verb.
import ./reports { inserted_range, notes_on, rows_of }

const total = "We counted 420 people."

test "\"still\" puts no group inside another" {
  (first, second) = each((40, 90), (90, 40))
  word = each("still", "also", "now", "currently", "already")
  text = "{total} {first} people {word} have no shelter and {second} are ill."
  expect (text, inserted_range(text, "people have no shelter or are ill").in_figures())
    == (text, "90–130")
}

expect notes_on("There are 80 households. 20 households still have soap and 60 do not have soap.")
  == []

test "two counts with their own verbs share no word" {
  text = "{total} " + each(
    "40 people reportedly died and 90 were injured.",
    "40 people recently arrived and 90 are ill.",
  )
  expect rows_of(text) == rows_of(text.replace(" and ", ". "))
}

expect rows_of("{total} 25 men and 15 women still have no shelter.")[1..3]
  == ["people > men, had no shelter 25", "people > women, had no shelter 15"]
