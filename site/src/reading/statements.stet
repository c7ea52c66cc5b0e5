// What the reader makes of a count, and all that the sums are given.
import ../counting/units { Unit }
import ./phrases/features { Feature, all_of }
import ./rereading/total_groups { Status }
import ./words/amounts { Amount }
import ./words/tokens { Span }

// Says how many have all of the features. `whole` is what a share or an "all" is taken of.
pub data Statement {
  span: Span,
  number: Span?,
  unit: Unit,
  amount: Amount,
  features: List<Feature>,
  whole: List<Feature>,
  has_verb: Bool,
  survey: Feature? = none,  // Set after "We surveyed", whether or not that made it a part.
  is_opening: Bool = true,  // No earlier sentence has a count in its unit.
  // The headings of the sites that it may be about, if it's in the summary.
  sites: List<Text> = [],
  named_as: Status? = none,  // Set for "300 refugees", and not for "300 people are refugees".
  lists: List<List<Feature>> = [],  // Each list of counts that it's a part of, taken together.
}

pub fn Statement.is_total(self) -> Bool { @features.is_empty() and @amount.quantity is :count(_) }

// Those of whom an "all" would be untrue: the girls who weren't ill, for "All of the girls were
// ill".
pub fn Statement.exceptions(self) -> List<Feature> {
  @whole + [all_of(@features[@whole.size..]).negated()]
}
