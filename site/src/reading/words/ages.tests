// The age that starts at the third word, in months, with how many words it takes.
fn age_in(text: Str) -> Text {
  found = read_age(text.words().list().map(word => Text(word)), 2) else return "no age"
  "{found.value.from}..{found.value.until else 9999} in {found.size}"
}

expect age_in("60 were under five and 90 people") == "0..60 in 2"
expect age_in("60 children under the age of 5 were ill") == "0..60 in 5"
expect age_in("of the under fives were ill") == "0..60 in 2"
expect age_in("40 were over 60 years old") == "720..9999 in 4"
expect age_in("40 were 60 or older") == "720..9999 in 3"
expect age_in("40 people aged 60 +") == "720..9999 in 3"
expect age_in("170 were aged 5 to 17") == "60..216 in 4"
expect age_in("50 children 6 - 59 months") == "6..60 in 4"
expect age_in("70 were five and under") == "0..72 in 3"
expect age_in("100 were under five or over 60") == "0..60 in 2"
expect age_in("40 were over the age of 60") == "720..9999 in 5"
expect age_in("40 were older than 60") == "720..9999 in 3"
expect age_in("60 were younger than five") == "0..60 in 3"
expect age_in("9 were 2 years of age") == "24..36 in 4"

expect age_in("there were over 60 people") == "no age"
expect age_in("we counted over 60 people") == "no age"
expect age_in("we counted 60 + people") == "no age"
expect age_in("we counted between 40 and 50 people") == "no age"
expect age_in("ill and over 60 were injured") == "no age"

expect age_in("50 children aged 6 months to 5 years") == "6..72 in 6"
expect age_in("50 infants over 6 weeks") == "no age"
expect age_in("50 were over 5 km from water") == "no age"

type Number = Int where 1 <= it <= 60

const measures: List<Text> = ["months", "years", "weeks", "days", "hours", "km", "kg", "%"]

fn months_in(measure: Str) -> Int? {
  if measure == "months" { 1 } else if measure == "years" { 12 } else { none }
}

test "each number in an age is in its own unit, or it's no age" (first: Number, last: Number) {
  (from, to) = (each(measures), each(measures))
  var over = "no age", span = "no age"
  if months_in(from) is some(a) {
    over = "{first * a}..9999 in 3"
    if months_in(to) is some(b) { span = "{first * a}..{(last + 1) * b} in 6" }
  }

  expect age_in("9 were over {first} {from}") == over
  expect age_in("9 children aged {first} {from} to {last} {to}") == span
}

expect age_in("12 were aged 5 years - 3 girls") == "60..72 in 3"
