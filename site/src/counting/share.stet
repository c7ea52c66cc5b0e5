// Turns "40% of the children" into the head counts that it could stand for.
import ./range { Count, Range, covers }

pub type Denominator = Int where it >= 1

// From `least` to `most` in every `out_of`. A percentage is rounded, so 40% is 395 to 405 in 1,000.
pub data Share { least: Count, most: Count, out_of: Denominator } where least <= most

pub fn Share.of_whole(self, whole: Range) -> Range {
  // Every count that's within the share of some possible whole is in the range.
  claim every size: Count {
    every count: Count {
      if covers(whole, size) and size * @least <= count * @out_of <= size * @most {
        covers(result, count)
      }
    }
  }

  // Neither end goes a whole person beyond the share.
  claim (result.low + 1) * @out_of > whole.low * @least
  claim (result.high is none) == (whole.high is none)
  claim if whole.high is some(most) and result.high is some(high) {
    (high - 1) * @out_of < most * @most
  }

  low = (whole.low * @least).ceil_div(@out_of)
  high = (whole.high else return Range { low, high: none }) * @most / @out_of

  // Half of 85 is no whole number, so it's taken as 42 or 43.
  Range { low: min(low, high), high: max(low, high) }
}
