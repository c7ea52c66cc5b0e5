// A figure for all sites, as the part that each of them gives.
import ../counting/bound { Working }
import ../counting/ledger { Measure }
import ../counting/range { Range }
import ../counting/units { HouseholdSize }
import ../reading/tokens { Span }
import ./census { Figure }

// `range` is none if it's withheld. `evidence` is where the site states the counts behind it.
// If households were turned into people, `size` and `households` are what was multiplied.
pub data Part {
  site: Text,
  range: Range?,
  is_estimate: Bool = false,
  is_silent: Bool = false,
  evidence: List<Span> = [],
  size: HouseholdSize? = none,
  households: List<Range> = [],
}

pub data Sum { parts: List<Part> }

// Returns none if any part is withheld.
pub fn Sum.range(self) -> Range? {
  var total = Range.exactly(0)
  for part in @parts { total = total.plus(try part.range) }

  total
}

pub fn Sum.is_estimate(self) -> Bool { @parts.any(part => part.is_estimate) }

// It cites no entry and has no working of its own, since the parts are its working.
pub fn Sum.figure(self) -> Figure? {
  measure = Measure { range: try @range(), low_working: Working {}, high_working: Working {} }
  Figure { measure, sources: [], is_rough: @is_estimate() }
}

pub fn Sum.withheld_by(self) -> List<Text> {
  @parts.filter(part => part.range is none).map(part => part.site)
}
