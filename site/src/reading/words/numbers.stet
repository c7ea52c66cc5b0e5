// Reads numbers that are written in digits or in words.
import ../../counting/range { Count }

// More people than are alive.
const max_count = 10_000_000_000

// Something that was read, and how many words it took.
pub data Found<T> { value: T, size: Int }

pub fn word_at(words: [Text], at: Int) -> Str {
  if 0 <= at < words.size { words[at] } else { "" }
}

// Whether the word is meant as a number, even if it's one that can't be a count, such as -5 or 2k.
pub fn is_numeral(word: Str) -> Bool {
  word.bytes.any(c => c.is_digit())
    and word.bytes.all(c => c is '0'..='9' | ',' | '.' | '-' | '\'' | 'k')
}

// Reads the whole number at the start of the words.
pub fn read_number(words: [Text]) -> Found<Count>? {
  if words is ["a", "dozen", ..] { return Found { value: 12, size: 2 } }
  var found = try if is_numeral(word_at(words, 0)) {
    read_digits(words)
  } else {
    read_spelled(words)
  }

  if word_at(words, found.size) == "dozen" {
    found = Found { value: found.value * 12, size: found.size + 1 }
  }

  if found.value > max_count { return none }
  Found { value: try Count.of(found.value), size: found.size }
}

// Reads "5.2" as 520. Three decimals are refused, since 1.200 is a thousand and more to many.
pub fn read_hundredths(word: Str) -> Int? {
  if small_number(word) is some(value) { return value * 100 }
  (whole, decimals) = word.cut('.')
  fraction = (decimals else "").pad_end(2, fill: '0')
  if fraction.size > 2 { return none }
  (try read_grouped(whole)) * 100 + (try fraction.parse_digits(10))
}

fn read_digits(words: [Text]) -> Found<Int>? {
  if scale_of(word_at(words, 1)) is some(scale) {
    return Found { value: (try read_hundredths(words[0])) * (scale / 100), size: 2 }
  }

  // Many agencies write 12 500 for 12,500.
  var size = 1
  while words[0].size <= 3
      and word_at(words, size).size == 3
      and words[size].parse_digits(10) is not none {
    size += 1
  }

  Found { value: try read_grouped(words[..size].join(",")), size }
}

fn read_grouped(word: Str) -> Int? {
  groups = word.split(',').list()
  if groups[1..].any(group => group.size != 3) { return none }
  value = try groups.join("").parse_digits(10)
  if value > max_count { none } else { value }
}

fn read_spelled(words: [Text]) -> Found<Int>? {
  var total = 0, size = 0, last_scale = max_count
  while read_below_thousand(words[size..]) is some(part) {
    size += part.size
    scale = scale_of(word_at(words, size)) else 1
    if scale == 1 or scale >= last_scale { return Found { value: total + part.value, size } }
    total += part.value * scale
    size += 1
    last_scale = scale
    if word_at(words, size) == "and" and read_below_hundred(words[size + 1..]) is some(rest) {
      return Found { value: total + rest.value, size: size + 1 + rest.size }
    }
  }

  if size == 0 { none } else { Found { value: total, size } }
}

fn read_below_thousand(words: [Text]) -> Found<Int>? {
  is_one = word_at(words, 0) == "a" and scale_of(word_at(words, 1)) is not none
  first = if is_one { Found { value: 1, size: 1 } } else { try read_below_hundred(words) }
  if word_at(words, first.size) != "hundred" { return first }

  next = first.size + if word_at(words, first.size + 1) == "and" { 2 } else { 1 }
  rest = read_below_hundred(words[next..])
    else return Found { value: first.value * 100, size: first.size + 1 }
  Found { value: first.value * 100 + rest.value, size: next + rest.size }
}

fn read_below_hundred(words: [Text]) -> Found<Int>? {
  value = try small_number(word_at(words, 0))
  if value >= 20 and small_number(word_at(words, 1)) is some(units) and 1 <= units <= 9 {
    return Found { value: value + units, size: 2 }
  }

  Found { value, size: 1 }
}

const up_to_nineteen: List<Text> = [
  "zero", "one", "two", "three", "four", "five", "six", "seven", "eight", "nine", "ten", "eleven",
  "twelve", "thirteen", "fourteen", "fifteen", "sixteen", "seventeen", "eighteen", "nineteen",
]

const tens: List<Text> = [
  "twenty", "thirty", "forty", "fifty", "sixty", "seventy", "eighty", "ninety",
]

fn small_number(word: Str) -> Int? {
  if tens.find(word) is some(at) { return (at + 2) * 10 }
  try up_to_nineteen.find(word)
}

pub table scale_of(word: Str) -> Int? {
  "hundred"  => 100
  "thousand" => 1000
  "million"  => 1_000_000
  else       => none
}
