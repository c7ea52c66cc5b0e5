// Turns "40% of the children" into the head counts that it could stand for.
import ./range { Count, Range, covers }

pub type Denominator = Int where it >= 1

// From `least` to `most` in every `out_of`. A percentage is rounded, so 40% is 395 to 405 in 1,000.
pub data Share {
  least: Count,
  most: Count,
  out_of: Denominator,
  margin: Count = 0,       // How much of each end is only that rounding.
  is_loose: Bool = false,  // Its head counts are rounded outward.
} where least <= most

// Whether `count` is this share of `size`.
pub spec fn Share.allows(self, size: Int, count: Int) -> Bool {
  rounding = if @is_loose { @out_of - 1 } else { 0 }
  size * @least - rounding <= count * @out_of <= size * @most + rounding
}

// Reaches a tenth of its figure lower, and as much higher if it `goes_up`.
pub fn Share.loosened(self, goes_up: Bool) -> Share {
  claim every size: Count {
    every count: Count {
      if @allows(size, count) { result.allows(size, count) }
    }
  }

  Share {
    least: min(@least * 10, (@least + @margin) * 9),
    most: if goes_up { max(@most * 10, (@most - @margin) * 11) } else { @most * 10 },
    out_of: @out_of * 10,
    is_loose: true,
  }
}

pub fn Share.of_whole(self, whole: Range) -> Range {
  // Every count that's within the share of some possible whole is in the range.
  claim every size: Count {
    every count: Count {
      if covers(whole, size) and @allows(size, count) { covers(result, count) }
    }
  }

  // Neither end goes a whole person beyond the share.
  claim (result.low + 1) * @out_of > whole.low * @least
  claim (result.high is none) == (whole.high is none)
  claim if whole.high is some(most) and result.high is some(high) {
    (high - 1) * @out_of < most * @most
  }

  rounding = if @is_loose { @out_of - 1 } else { 0 }
  low = (whole.low * @least - rounding).ceil_div(@out_of)
  high = ((whole.high else return Range { low, high: none }) * @most + rounding) / @out_of

  // Half of 85 is no whole number, so it's taken as 42 or 43.
  Range { low: min(low, high), high: max(low, high) }
}
