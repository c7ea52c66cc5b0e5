// A figure for all sites, as the part that each of them gives.
import ../counting/bound { Working }
import ../counting/ledger { Measure }
import ../counting/range { Range, covers }
import ../counting/units { HouseholdSize }
import ../reading/words/tokens { Span }
import ./census { Figure }

// `range` is none if it's withheld. `evidence` is where the site states the counts behind it.
// If households were turned into people, `size` and `households` are what was multiplied.
pub data Part {
  site: Text,
  range: Range?,
  is_estimate: Bool = false,
  is_silent: Bool = false,
  evidence: List<Span> = [],
  size: HouseholdSize? = none,
  households: List<Range> = [],
}

// People who were worked out from a household size may be off by a tenth.
pub fn Part.loosened(self) -> Part {
  if @size is none { self } else { Part { ..self, range: @range.map(it => it.loosened(true)) } }
}

pub data Sum { parts: List<Part> }

// Returns none if any part is withheld.
pub fn Sum.range(self) -> Range? {
  claim (result is none) == @parts.any(part => part.range is none)

  // Each part is added once, lows to lows and highs to highs.
  claim if result is some(total) { is_sum_of(total, @parts) }

  // So if each part holds its site's true count, the sum holds them all.
  claim every counts: List<Int> {
    if result is some(total) and hold(@parts, counts) { covers(total, counts.sum()) }
  }

  var total = Range.exactly(0)
  for part in @parts { total = total.plus(try part.range) }

  total
}

pub spec fn is_sum_of(total: Range, parts: [Part]) -> Bool {
  total.low == parts.sum(part => part.range?.low else 0)
    and (total.high is none) == parts.any(part => part.range?.high is none)
    and (total.high is not some(high) or high == parts.sum(part => part.range?.high else 0))
}

// Whether each part that's given holds its count.
pub spec fn hold(parts: [Part], counts: [Int]) -> Bool {
  counts.size == parts.size and every at, part in parts {
    if part.range is some(range) { covers(range, counts[at]) }
  }
}

pub proof fn order_changes_no_sum(sum: Sum, other: Sum) {
  require is_permutation(sum.parts, other.parts)
  claim sum.range() == other.range() and sum.is_estimate() == other.is_estimate()
}

pub fn Sum.is_estimate(self) -> Bool { @parts.any(part => part.is_estimate) }

// It cites no entry and has no working of its own, since the parts are its working.
pub fn Sum.figure(self) -> Figure? {
  measure = Measure { range: try @range(), low_working: Working {}, high_working: Working {} }
  Figure { measure, sources: [], is_rough: @is_estimate() }
}

pub fn Sum.withheld_by(self) -> List<Text> {
  @parts.filter(part => part.range is none).map(part => part.site)
}
