// Asks how many are in either of two groups that were picked from a list. The question is put into
// words and read back, so that the answer is just what typing it would give.
import ../counting/group { Group }
import ../counting/nesting { is_same }
import ../counting/range { Count }
import ../counting/units { Unit }
import ../reading/phrases/features { Feature, all_of, group_of }
import ../reading/questions/questions { describe_wording }
import ./answers { Answer, Refusal }
import ./cohorts { Cohort }
import ./names { essentials }
import ./sentences { answer_sentence }
import ./sites { Site }

// One way for two groups to overlap.
pub data Overlap { only_first: Count, both: Count, only_second: Count }

pub fn Overlap.in_either(self) -> Int { @only_first + @both + @only_second }

// `extremes` has the overlap behind each end of the range, if both groups' sizes are known.
pub data Either { answer: Answer, sentence: Text, extremes: List<Overlap> }

pub fn ask_either(site: Site, first: Cohort, second: Cohort) -> Either fails Refusal {
  unit = if first.unit == second.unit { first.unit } else { Unit.people }
  (answer, wording) = ask(site, unit, [first, second])
  (a, b) = (ask(site, unit, [first]).0.range(), ask(site, unit, [second]).0.range())

  range = answer.range()
  var ends: List<Count> = [range.low]
  if range.high is some(high) and high > range.low { ends.push(high) }
  extremes = if a.is_exact() and b.is_exact() {
    ends.filter_map(end => overlap(a.low, b.low, end))
  } else {
    []
  }

  Either { answer, sentence: answer_sentence(answer, wording), extremes }
}

fn overlap(first: Count, second: Count, in_either: Count) -> Overlap? {
  claim if result is some(it) {
    it.only_first + it.both == first
      and it.only_second + it.both == second
      and it.only_first + it.both + it.only_second == in_either
  }

  Overlap {
    only_first: try Count.of(in_either - second),
    both: try Count.of(first + second - in_either),
    only_second: try Count.of(in_either - first),
  }
}

fn ask(site: Site, unit: Unit, cohorts: [Cohort]) -> (Answer, Text) fails Refusal {
  wording = "{unit.name} {cohorts.map(cohort => said_of(unit, cohort)).join(" or ")}"
  description = describe_wording(wording) catch _ { fail Refusal.unreadable }
  features = (description else fail Refusal.unreadable).features()

  // English has no brackets, so a tangle of ands and ors may not read back as it was meant.
  var meant = Group.outside(:everyone)
  for cohort in cohorts {
    meant =
      :either(meant, if cohort.unit == unit { cohort.group } else { members_of(cohort, features) })
  }

  if not is_same(group_of(features), meant) { fail Refusal.unreadable }
  (site.how_many(unit, features), wording)
}

// The people whom the features describe as living in these households.
fn members_of(households: Cohort, features: [Feature]) -> Group fails Refusal {
  for leaf in all_of(features).leaves() {
    if leaf.households is some(group) and is_same(group, households.group) { return leaf.group }
  }

  fail Refusal.unreadable
}

fn said_of(unit: Unit, cohort: Cohort) -> Text {
  phrases = essentials(cohort.features).map(feature => feature.affirmed)
  if cohort.unit == unit {
    phrases.join(" and ")
  } else {
    "lived in households that {phrases.join(" and that ")}"
  }
}
