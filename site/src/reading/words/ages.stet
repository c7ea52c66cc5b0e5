// Reads ages, such as "under five", "aged 6 to 59 months" and "60 or older".
import ./amounts { read_amount }
import ./numbers { Found, read_number, word_at }
import ./verbs { is_sure_verb }
import ./vocabulary { Ages, is_be, is_mark, noun }

const oldest = 120

// Reads the age that starts at `at`. The words before it tell "children under five" from "under
// five people were injured".
pub fn read_age(words: [Text], at: Int) -> Found<Ages>? {
  is_aged = word_at(words, at) is "aged" | "age" | "ages"
  start = if is_aged { at + 1 } else { at }
  years = try read_years(words[start..])
  unit = read_unit(words[start + years.size..])
  after = start + years.size + (unit?.size else 0)
  if is_other_measure(word_at(words, after)) { return none }
  ending = read_open_end(words[after..])
  end = after + (ending?.size else 0)

  is_age = is_aged
    or ((years.value.is_comparison or ending is not none) and labels_a_figure(words, at, end))
    or (ending is not none
      and not is_people(word_at(words, after + 1))
      and reads_as_age(words, at, after))
    or (years.value.is_comparison and (unit is not none or reads_as_age(words, at, after)))
    or (unit is not none and word_at(words, after - 1) is "old" | "age")
  if not is_age { return none }

  scale = unit?.value else 12
  from = years.value.from * (years.value.scale_of_from else scale)
  var ages = Ages { from, until: years.value.until.map(it => it * scale) }
  if ending?.value is some(:upward) { ages.until = none }
  if ending?.value is some(:downward) { ages.from = 0 }
  Found { value: ages, size: end - at }
}

data Years {
  from: Int = 0,
  until: Int? = none,
  scale_of_from: Int? = none,  // Set if it has a unit of its own, as in "6 months to 5 years".
  is_comparison: Bool = true,
}

fn read_years(words: [Text]) -> Found<Years>? {
  (is_under, size) = match words {
    ["under" | "below", "the", "age", "of", ..] => (true, 4)
    ["over" | "above", "the", "age", "of", ..] => (false, 4)
    ["younger", "than", ..] | ["under", "age", ..] => (true, 2)
    ["older", "than", ..] | ["over", "age", ..] => (false, 2)
    ["under" | "below", ..] => (true, 1)
    ["over" | "above", ..] => (false, 1)
    else => return read_span_of_years(words)
  }

  // Someone is "over five" from their fifth birthday, so that nobody falls between the two.
  limit = try read_year(words[size..])
  years = if is_under { Years { until: limit.value } } else { Years { from: limit.value } }
  Found { value: years, size: size + limit.size }
}

fn read_span_of_years(words: [Text]) -> Found<Years>? {
  start = if word_at(words, 0) == "between" { 1 } else { 0 }
  first = try read_year(words[start..])
  unit = read_unit(words[start + first.size..])
  middle = start + first.size + (unit?.size else 0)
  is_span =
    word_at(words, middle) is "to" | "-" | "–" or (start == 1 and word_at(words, middle) == "and")
  if is_span
      and read_year(words[middle + 1..]) is some(last)
      and (unit is none or is_measure(words[middle + 1 + last.size..])) {
    return Found {
      value: Years { from: first.value, until: last.value + 1, scale_of_from: unit?.value },
      size: middle + 1 + last.size,
    }
  }

  Found {
    value: Years { from: first.value, until: first.value + 1, is_comparison: false },
    size: start + first.size,
  }
}

// The number may be a plural, as in "the under-fives".
fn read_year(words: [Text]) -> Found<Int>? {
  found = try match word_at(words, 0).strip_suffix("s") {
    some(singular) => read_number([Text(singular)])
    none => read_number(words)
  }

  if found.value > oldest { none } else { Found { value: Int(found.value), size: found.size } }
}

// Gives the months in the unit.
fn read_unit(words: [Text]) -> Found<Int>? {
  months = match word_at(words, 0) {
    "years" | "year" | "yrs" => 12
    "months" | "month" => 1
    else => return none
  }

  match words[1..] {
    ["old", ..] => Found { value: months, size: 2 }
    ["of", "age", ..] => Found { value: months, size: 3 }
    else => Found { value: months, size: 1 }
  }
}

fn is_measure(words: [Text]) -> Bool {
  read_unit(words) is not none or is_other_measure(word_at(words, 0))
}

// An age in weeks or days is left as words, like any group that the page doesn't know.
fn is_other_measure(word: Str) -> Bool {
  singular = word.strip_suffix("s") else word
  singular is "week" | "day" | "hour" | "minute" | "km" | "kilometre" | "kilometer" | "mile"
    or singular is "metre" | "meter" | "m" | "cm" | "mm" | "kg" | "%" | "percent"
}

type OpenEnd = upward | downward

fn read_open_end(words: [Text]) -> Found<OpenEnd>? {
  // In "under five and over 60", the second half is an age of its own.
  if words.size > 2 and words[0] != "+" and read_years(words[1..]) is not none { return none }
  match words {
    ["and" | "or", "older", "people" | "persons" | "adults", ..] => none
    ["+", ..] => Found { value: OpenEnd.upward, size: 1 }
    ["and" | "or", "over" | "older" | "above", ..] => Found { value: OpenEnd.upward, size: 2 }
    ["and" | "or", "under" | "younger" | "below", ..] => Found { value: OpenEnd.downward, size: 2 }
    else => none
  }
}

// Whether the words from `at` to `end` are the label of a bare figure, as in "Under five: 60".
fn labels_a_figure(words: [Text], at: Int, end: Int) -> Bool {
  if not is_mark(word_at(words, at - 1)) or word_at(words, end) != ":" { return false }
  figure = read_amount(words[end + 1..]) else return false
  is_mark(word_at(words, end + 1 + figure.size))
}

fn reads_as_age(words: [Text], at: Int, after: Int) -> Bool {
  // "Of the children over 100 were ill" has no other count for its verb.
  is_only_count = words[..at + 1] is ["of", "them", "over"] | ["of", "the", _, "over"]
    and is_sure_verb(word_at(words, after))
  if is_only_count { return false }

  // "Injured: 10 to 15" has a figure, and "Ages: 10 to 15" doesn't.
  before = word_at(words, at - 1)
  if before is ":" | "-" | "–" | "—"
      and is_mark(word_at(words, after))
      and read_amount(words[at..after])?.size == after - at {
    return word_at(words, at - 2) is "age" | "ages" | "aged"
  }

  is_people(before)
    or before is "the" | "those" | "many" | "not" | "them" | "either" | "both"
    or (is_be(before) and word_at(words, at - 2) != "there")
    or (at > 0 and read_number(words[at - 1..at]) is not none)
    or word_at(words, after - 1).ends_with("s")
    or word_at(words, after) is "" | "." | "," | ";" | "?" | ")" | "and" | "or" | "nor"
}

fn is_people(word: Str) -> Bool { noun(word)?.unit is some(:people) }
