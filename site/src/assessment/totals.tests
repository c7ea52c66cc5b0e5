// Counts that could be taken for a site's total.
import ./reports { notes_on, rows_of }
import ./sites { assess }

test "people and their households both had no shelter" {
  text = "We counted 420 people in 80 households. 150 people in 30 households had no shelter."
  expect notes_on(text) == [] and assess(text)[0].counts.size is none
  expect rows_of(text) == [
    "people 420",
    "people > had no shelter 150",
    "people > had shelter 270",
    "households 80",
    "households > had no shelter 30",
    "households > had shelter 50",
  ]
}

test "those surveyed are a part of the site's total" {
  verb = each("surveyed", "assessed")
  text = "There are 240 households. We {verb} 60 households."
  expect notes_on(text) == [] and rows_of(text).has("households > not {verb} 180")
  expect notes_on(text.replace("60", "260"))
    == ["260 {verb} households is 20 more than the 240 households."]
}

test "those surveyed are the total if there's no other" {
  expect rows_of("We surveyed 60 households. 20 had no latrine.")
    == ["households 60", "households > had no latrine 20", "households > had a latrine 40"]
}
