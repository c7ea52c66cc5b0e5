// The distinct groups that a census has counted, and how they stand to each other.
import ../counting/group { Group, Member, is_in }
import ../counting/nesting { is_empty, is_same, is_within }
import ../counting/units { Unit }
import ../reading/phrases/features { Feature, group_of }
import ./census { Census }
import ./names { essentials, full_name, joined, short_name }

// `sources` are the entries that count it. Its id lasts while its count is being edited.
pub data Cohort {
  key id: Text,
  unit: Unit,
  features: List<Feature>,
  group: Group,
  sources: List<Int>,
  is_list: Bool = false,  // It's several counts together, which a later one called "them".
}

pub fn Cohort.name(self) -> Text {
  full_name(@unit, if @is_list { joined(@features) } else { @features })
}

// What sets it apart from the rest of its whole.
pub fn Cohort.name_within(self, whole: Group) -> Text {
  if not @is_list { return short_name(@features, whole) }
  full_name(@unit, joined(essentials(@features, given: whole)))
}

pub spec fn with_id(id: Text, cohorts: [Cohort]) -> Int { cohorts.count(it => it.id == id) }

spec fn Cohort.has_entry(self, source: Int, group: Group) -> Bool {
  @sources.has(source) and every member: Member { is_in(member, @group) == is_in(member, group) }
}

// The first is always everyone, whether or not a total was given.
pub fn cohorts_of(census: Census) -> List<Cohort> {
  claim result.size > 0 and result[0].group is :everyone
  claim every id: Text { with_id(id, result) <= 1 }
  claim every source, entry in census.entries {
    any cohort in result { cohort.has_entry(source, entry.group) }
  }

  unit = census.unit
  var cohorts: List<Cohort> = [
    Cohort { id: unit.name, unit, features: [], group: :everyone, sources: [] },
  ]
  for source, entry in census.entries {
    invariant every done in 0..source {
      any cohort in cohorts { cohort.has_entry(done, census.entries[done].group) }
    }

    for features in entry.statement.lists {
      group = group_of(features)
      has_row = cohorts.any(it => is_same(it.group, group))
        or census.entries.any(it => is_same(it.group, group))
      if not has_row {
        add(edit cohorts, Cohort { id: "", unit, features, group, sources: [], is_list: true })
      }
    }

    if cohorts.find_where(it => is_same(it.group, entry.group)) is some(at) {
      cohorts[at].sources.push(source)
      continue
    }

    features = entry.statement.features
    add(edit cohorts, Cohort { id: "", unit, features, group: entry.group, sources: [source] })
  }

  cohorts
}

// Gives the cohort an id of its own.
fn add(edit cohorts: List<Cohort>, cohort: Cohort) {
  var id = cohort.name()
  while cohorts.any(it => it.id == id) { id += "'" }
  cohorts.push(Cohort { ..cohort, id })
}

pub type Relation = inside | holds | apart | may_overlap

// Whether the site could have such a member: no count that can be relied on says that it has none.
pub spec fn may_have(census: Census, member: Member) -> Bool {
  every fact in census.ledger.facts {
    if fact.limit.side == :at_most and fact.limit.count == 0 and census.can_rely_on(fact) {
      not is_in(member, fact.limit.group)
    }
  }
}

// So what's true of every such member is true of everyone whom the report could be describing.
pub proof fn nobody_is_overlooked(census: Census) {
  claim every population: List<Member> {
    if census.allows(population) {
      every member in population { may_have(census, member) }
    }
  }
}

pub spec fn must_be_inside(census: Census, part: Group, whole: Group) -> Bool {
  every member: Member {
    if may_have(census, member) and is_in(member, part) { is_in(member, whole) }
  }
}

pub spec fn must_be_apart(census: Census, a: Group, b: Group) -> Bool {
  every member: Member {
    not (may_have(census, member) and is_in(member, a) and is_in(member, b))
  }
}

pub fn relation(census: Census, a: Group, b: Group) -> Relation {
  claim if result == :inside { must_be_inside(census, a, b) }
  claim if result == :holds { must_be_inside(census, b, a) }
  claim if result == :apart { must_be_apart(census, a, b) }

  if is_within(a, b) { return :inside }
  if is_within(b, a) { return :holds }
  if has_nobody(census, :both(a, b)) { return :apart }
  if has_nobody(census, :both(a, :outside(b))) { return :inside }
  if has_nobody(census, :both(b, :outside(a))) { :holds } else { :may_overlap }
}

// Whether the group is empty by its meaning, or by a "none" or an "all" that isn't in dispute.
pub fn has_nobody(census: Census, group: Group) -> Bool {
  claim if result {
    every member: Member { not (may_have(census, member) and is_in(member, group)) }
  }

  is_empty(group) or census.ledger.facts.any(fact => {
    fact.limit.side == :at_most
      and fact.limit.count == 0
      and is_within(group, fact.limit.group)
      and census.can_rely_on(fact)
  })
}
