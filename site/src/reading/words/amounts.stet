// Reads how many, from "420" and "at least 40" to "a third" and "the rest".
import ../../counting/range { Count, Range }
import ../../counting/share { Denominator, Share }
import ./numbers { Found, is_numeral, read_hundredths, read_number, scale_of, word_at }

pub type Quantity =
  | count(Range)
  | share(Share)
  | all
  | invalid  // It's written as a number, but nothing could be counted by it.

// Which way a rough figure may be off. A bare "half" has no slack.
pub type Slack = both_ways | below | taken_up

pub data Amount {
  quantity: Quantity,
  is_rough: Bool = false,    // It says "about", or is a fraction such as "half".
  is_further: Bool = false,  // It leaves out those just counted, as "another 40" does.
  slack: Slack? = none,
}

// What the amount stands for at a site that has a clash.
pub fn Amount.loosened(self) -> Amount {
  claim if @slack is none { result == self }
  claim result.is_rough == @is_rough

  if @slack is none | some(:taken_up) { return self }
  goes_up = @slack == :both_ways
  quantity: Quantity = match @quantity {
    :count(range) => :count(range.loosened(goes_up))
    :share(share) => :share(share.loosened(goes_up))
    :all | :invalid => @quantity
  }

  Amount { ..self, quantity, slack: :taken_up }
}

type Qualifier = plain | rough | nearly | further | at_least | more_than | at_most | fewer_than

pub fn read_amount(words: [Text]) -> Found<Amount>? {
  if words is ["the", "rest" | "remainder" | "others", ..] {
    return Found { value: Amount { quantity: :all, is_further: true }, size: 2 }
  }

  if words is ["almost" | "nearly", "none" | "nobody" | "no-one", ..] {
    return Found { value: Amount { quantity: :invalid }, size: 2 }
  }

  (before, skipped) = qualifier_before(words)
  found = try if skipped > 0 { read_amount(words[skipped..]) } else { read_bare(words) }
  size = skipped + found.size
  (after, trailing) = qualifier_after(words[size..])
  Found { value: found.value.qualified(before).qualified(after), size: size + trailing }
}

fn qualifier_before(words: [Text]) -> (Qualifier, Int) {
  match words {
    ["about" | "around" | "approximately" | "approx" | "roughly" | "some" | "~", ..] => (:rough, 1)
    ["nearly" | "almost", ..] => (:nearly, 1)
    ["an", "estimated", ..] | ["close", "to", ..] | ["estimated", "at", ..] => (:rough, 2)
    ["another", ..] => (:further, 1)
    ["a", "further", ..] | ["an", "additional", ..] | ["the", "other" | "remaining", ..] =>
      (:further, 2)
    ["at", "least", ..] | ["upwards", "of", ..] => (:at_least, 2)
    ["no" | "not", "fewer" | "less", "than", ..] => (:at_least, 3)
    ["more", "than", ..] => (:more_than, 2)
    ["over" | ">", ..] => (:more_than, 1)
    ["at", "most", ..] | ["up", "to", ..] => (:at_most, 2)
    ["no" | "not", "more", "than", ..] | ["as", "many", "as", ..] => (:at_most, 3)
    ["fewer" | "less", "than", ..] => (:fewer_than, 2)
    ["under" | "<", ..] => (:fewer_than, 1)
    else => (:plain, 0)
  }
}

fn qualifier_after(words: [Text]) -> (Qualifier, Int) {
  match words {
    ["or", "more", ..] => (:at_least, 2)
    ["+", ..] => (:at_least, 1)
    ["or", "fewer" | "less", ..] => (:at_most, 2)
    ["or", "so", ..] => (:rough, 2)
    ["other" | "others" | "more", ..] => (:further, 1)
    else => (:plain, 0)
  }
}

fn Amount.qualified(self, qualifier: Qualifier) -> Amount {
  Amount {
    quantity: @quantity.qualified(qualifier),
    is_rough: @is_rough or qualifier is :rough | :nearly,
    slack: match qualifier {
      :rough => :both_ways
      :nearly => @slack else :below
      else => @slack
    },
    is_further: @is_further or qualifier == :further,
  }
}

fn Quantity.qualified(self, qualifier: Qualifier) -> Quantity {
  match (self, qualifier) {
    (:count(range), :at_least) => between(range.low, none)
    (:count(range), :more_than) => between(range.low + 1, none)
    (:count(range), :at_most) => between(0, range.high.map(high => Int(high)))
    (:count(range), :fewer_than) => between(0, range.high.map(high => high - 1))
    (:share(share), :at_least | :more_than) =>
      :share(Share { ..share, most: max(share.most, share.out_of) })
    (:share(share), :at_most | :fewer_than) => :share(Share { ..share, least: 0 })
    (:all, :rough | :nearly) => :invalid
    else => self
  }
}

fn between(low: Count, high: Int?) -> Quantity {
  if high is some(limit) and limit < low { return :invalid }
  :count(Range { low, high: high.map(limit => Count(limit)) })
}

fn read_bare(words: [Text]) -> Found<Amount>? {
  if read_fraction(words) is some(found) {
    // "Half a million" is a number.
    start = found.size + if word_at(words, found.size) == "of" { 1 } else { 0 }
    (quantity, size) = if word_at(words, start) == "a"
        and read_number(words[start..]) is some(whole) {
      (Quantity.count(found.value.of_whole(Range.exactly(whole.value))), start + whole.size)
    } else {
      (Quantity.share(found.value), found.size)
    }

    return Found { value: Amount { quantity, is_rough: true }, size }
  }

  (quantity, size) = match words {
    ["none" | "nobody" | "no-one", ..] => (between(0, 0), 1)
    ["no", "one", ..] => (between(0, 0), 2)
    ["all" | "everyone", "but" | "except", ..] if read_number(words[2..]) is some(left_out) =>
      (Quantity.invalid, 2 + left_out.size)
    ["all" | "everyone" | "everybody" | "every", ..] => (Quantity.all, 1)
    else => try read_figures(words)
  }

  Found { value: Amount { quantity }, size }
}

// Reads one figure, or a range such as "40 to 50" or "between 10 and 15%".
fn read_figures(words: [Text]) -> (Quantity, Int)? {
  start = if word_at(words, 0) == "between" { 1 } else { 0 }
  (first, first_size) = try read_figure(words[start..])
  middle = start + first_size
  is_range = word_at(words, middle) is "to" | "or" | "-" | "–"
    or (start == 1 and word_at(words, middle) == "and")
  if not is_range { return (first, middle) }

  (last, last_size) = read_figure(words[middle + 1..]) else return (first, middle)
  quantity = match (first, last) {
    (:count(from), :count(to)) => {
      // "2 to 3 thousand" starts at two thousand, and "500 to 2 thousand" at 500.
      scaled = from.low * (scale_of(words[middle + last_size]) else 1)
      between(if scaled <= to.low { Count(scaled) } else { from.low }, to.low)
    }
    (_, :share(to)) if percentage(words[start]) is some(from) and from.least <= to.most => {
      Quantity.share(Share { ..to, least: from.least })
    }
    else => Quantity.invalid
  }

  (quantity, middle + 1 + last_size)
}

fn read_figure(words: [Text]) -> (Quantity, Int)? {
  sign_size = match words {
    [_, "%" | "percent", ..] => 1
    [_, "per", "cent", ..] => 2
    else => 0
  }

  if sign_size > 0 {
    return (percentage(words[0]).map(share => Quantity.share(share)) else :invalid, 1 + sign_size)
  }

  if read_number(words) is some(found) {
    if words[found.size..] is not ["and", "a", "half", ..] {
      return (:count(Range.exactly(found.value)), found.size)
    }

    has_scale = scale_of(word_at(words, found.size + 3)) is not none
    return (:invalid, found.size + 3 + Int(has_scale))
  }

  if is_numeral(word_at(words, 0)) { (:invalid, 1) } else { none }
}

// A percentage stands for every share that would round to it.
fn percentage(word: Str) -> Share? {
  thousandths = (try read_hundredths(word)) * 10
  if thousandths > 100_000 { return none }
  margin = 500 / 10.pow(word.cut('.').1?.size else 0)
  Share { least: max(thousandths - margin, 0), most: thousandths + margin, out_of: 100_000, margin }
}

// Reads "1 in 50" or "nine out of ten". "6 out of 20" counts the twenty, and "12 in 2026" has a
// year.
fn read_ratio(words: [Text]) -> Found<Share>? {
  top = try read_number(words)
  (link, limit) = match words[top.size..] {
    ["in", "every", ..] => (2, 1_000_000)
    ["out", "of", "every", ..] => (3, 1_000_000)
    ["in", ..] => (1, 1000)
    ["out", "of", ..] => (2, 10)
    else => return none
  }

  bottom = try read_number(words[top.size + link..])
  if not (top.value < bottom.value <= limit) { return none }
  share = Share { least: top.value, most: top.value, out_of: Denominator(bottom.value) }
  Found { value: share, size: top.size + link + bottom.size }
}

fn read_fraction(words: [Text]) -> Found<Share>? {
  if read_ratio(words) is some(found) { return found }
  (top, bottom, size) = match words {
    ["half", ..] => ("one", "half", 1)
    [word, "of", ..] if word.cut('/') is (top, some(bottom)) => (top, bottom, 1)
    [top, bottom, ..] if denominator(bottom) is not none => (top[..], bottom[..], 2)
    [word, ..] if word.cut('-') is (top, some(bottom)) => (top, bottom, 1)
    else => return none
  }

  parts = if top == "a" { Count(1) } else { (try read_number([Text(top)])).value }
  out_of = denominator(bottom) else (try read_number([Text(bottom)])).value
  if not (parts < out_of <= 20) { return none }
  Found { value: Share { least: parts, most: parts, out_of: Denominator(out_of) }, size }
}

fn denominator(word: Str) -> Int? {
  match word.strip_suffix("s") else word {
    "half" => 2
    "third" => 3
    "quarter" => 4
    "fifth" => 5
    "tenth" => 10
    else => none
  }
}
