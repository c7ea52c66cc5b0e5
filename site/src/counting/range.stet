// Every figure that the page derives is one of these, so it's whole and never negative.
pub type Count = Int where it >= 0

// `high` is none when nothing limits the count from above.
pub data Range { low: Count, high: Count? } where (high else low) >= low

pub fn Range.exactly(count: Count) -> Range { Range { low: count, high: count } }

// Returns none if no count lies between the two.
pub fn Range.between(low: Count, high: Count?) -> Range? {
  if (high else low) < low { return none }
  Range { low, high }
}

pub fn Range.is_exact(self) -> Bool { @high == @low }

// Lows add to lows, and highs to highs.
pub fn Range.plus(self, other: Range) -> Range {
  high: Count? = if (@high, other.high) is (some(a), some(b)) { a + b } else { none }
  Range { low: @low + other.low, high }
}

// How far apart the nearer ends are, or 0 if the two have a count in common.
pub fn Range.gap_to(self, other: Range) -> Count {
  claim (result == 0) == any count: Count { covers(self, count) and covers(other, count) }

  if @high is some(high) and high < other.low { return other.low - high }
  if other.high is some(high) and high < @low { @low - high } else { 0 }
}

// Reaches a tenth lower, and a tenth higher if it `goes_up`. Each end is rounded outward.
pub fn Range.loosened(self, goes_up: Bool) -> Range {
  claim lies_within(self, result)
  claim result.low * 10 <= @low * 9 < (result.low + 1) * 10
  claim if goes_up and @high is some(most) {
    result.high is some(high) and (high - 1) * 10 < most * 11 <= high * 10
  } else {
    result.high == @high
  }

  Range {
    low: @low - @low.ceil_div(10),
    high: @high.map(high => if goes_up { high + high.ceil_div(10) } else { high }),
  }
}

pub spec fn covers(range: Range, count: Int) -> Bool {
  range.low <= count and (range.high is not some(high) or count <= high)
}

pub spec fn lies_within(inner: Range, outer: Range) -> Bool {
  outer.low <= inner.low
    and (outer.high is not some(limit) or (inner.high is some(high) and high <= limit))
}

// The range as it's written in a sentence.
pub fn Range.in_words(self) -> Text {
  low = @low.with_commas()
  high = @high else return "at least {low}"
  if high == @low { return low }
  if @low == 0 { "at most {high.with_commas()}" } else { "between {low} and {high.with_commas()}" }
}

// The range as it's written in a column of figures.
pub fn Range.in_figures(self) -> Text {
  low = @low.with_commas()
  high = @high else return "{low}+"
  if high == @low { low } else { "{low}–{high.with_commas()}" }
}

// The same without signs, as in "40 to 340".
pub fn Range.spelled_out(self) -> Text {
  @in_figures().replace("–", " to ").replace("+", " or more")
}

expect Range.exactly(1200).in_words() == "1,200"
expect Range { low: 230, high: 320 }.in_words() == "between 230 and 320"
expect Range { low: 0, high: 90 }.in_words() == "at most 90"
expect Range { low: 90, high: none }.in_words() == "at least 90"
expect Range { low: 0, high: 90 }.in_figures() == "0–90"
expect Range { low: 90, high: none }.in_figures() == "90+"
expect Range.between(5, 4) is none
