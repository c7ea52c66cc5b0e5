// The distinct groups that a census has counted, and how they stand to each other.
import ../counting/group { Group }
import ../counting/nesting { is_empty, is_same, is_within }
import ../counting/units { Unit }
import ../reading/features { Feature }
import ./census { Census }
import ./names { full_name }

// `sources` are the entries that count it. Its id lasts while its count is being edited.
pub data Cohort {
  key id: Text,
  unit: Unit,
  features: List<Feature>,
  group: Group,
  sources: List<Int>,
}

pub fn Cohort.name(self) -> Text { full_name(@unit, @features) }

// The first is always everyone, whether or not a total was given.
pub fn cohorts_of(census: Census) -> List<Cohort> {
  unit = census.unit
  var cohorts: List<Cohort> = [
    Cohort { id: unit.name, unit, features: [], group: :everyone, sources: [] },
  ]
  for source, entry in census.entries {
    if cohorts.find_where(it => is_same(it.group, entry.group)) is some(at) {
      cohorts[at].sources.push(source)
      continue
    }

    features = entry.statement.features
    var id = full_name(unit, features)
    while cohorts.any(it => it.id == id) { id += "'" }
    cohorts.push(Cohort { id, unit, features, group: entry.group, sources: [source] })
  }

  cohorts
}

pub type Relation = inside | holds | apart | may_overlap

pub fn relation(census: Census, a: Group, b: Group) -> Relation {
  if is_within(a, b) { return :inside }
  if is_within(b, a) { return :holds }
  if has_nobody(census, :both(a, b)) { return :apart }
  if has_nobody(census, :both(a, :outside(b))) { return :inside }
  if has_nobody(census, :both(b, :outside(a))) { :holds } else { :may_overlap }
}

// Whether the group is empty by its meaning, or by a "none" or an "all" that isn't in dispute.
pub fn has_nobody(census: Census, group: Group) -> Bool {
  is_empty(group) or census.ledger.facts.any(fact => {
    fact.limit.side == :at_most
      and fact.limit.count == 0
      and is_within(group, fact.limit.group)
      and census.can_rely_on(fact)
  })
}
