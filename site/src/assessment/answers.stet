// Answers "how many", or says why it can't. This is the only place where the two censuses meet.
import ../counting/bound { fits }
import ../counting/group { Group, Member, head_count }
import ../counting/range { Range, covers }
import ../counting/units { HouseholdSize, Unit }
import ../reading/features { Feature, all_of, group_of }
import ../reading/sections { Section }
import ./census { Census, Figure }

// A site's counts. It has a household size only if the report states exactly one.
pub data Counts { people: Census, households: Census, size: HouseholdSize? }

pub fn Counts.new(section: Section) -> Counts {
  claim result.people.unit == :people and result.households.unit == :households
  claim if result.size is some(size) {
    not section.sizes.is_empty() and every stated in section.sizes { stated.size == size }
  }

  first = section.sizes.first()?.size
  Counts {
    people: Census(:people, section.statements),
    households: Census(:households, section.statements),
    size: if section.sizes.all(stated => stated.size == first) { first } else { none },
  }
}

pub fn Counts.census(self, unit: Unit) -> read Census {
  if unit == :people { @people } else { @households }
}

// A group of people that's known only as the members of some households.
pub data Conversion { people: Group, households: Group }

pub data Query { unit: Unit, group: Group, conversions: List<Conversion> = [] }

pub type Refusal =
  | unreadable
  | unclear_list
  | never_counted(Text)
  | wrong_unit(Text)
  | needs_household_size
  | estimate_too_large
  | disputed

// If households were turned into people, `size` and `households` are what was multiplied.
pub data Answer {
  unit: Unit,
  figure: Figure,
  size: HouseholdSize? = none,
  households: List<Range> = [],
}

pub fn Answer.range(self) -> Range { @figure.measure.range }

pub fn Answer.is_estimate(self) -> Bool { @size is not none or @figure.is_rough }

pub fn Counts.answer(self, query: Query) -> Answer fails Refusal {
  // Households become people only by the stated size, and the answer is then an estimate.
  claim if succeeds and not query.conversions.is_empty() {
    @size is not none and result.size == @size and result.is_estimate()
  }

  // Any other answer is true of every population that its own census allows, so it owes nothing
  // to the other one, or to a guess about overlaps.
  claim if succeeds and result.size is none {
    every population: List<Member> {
      if fits(population, @census(query.unit).ledger.facts) {
        covers(result.range(), head_count(query.group, population))
      }
    }
  }

  if query.conversions.is_empty() {
    figure = @census(query.unit).figure(query.group) else fail Refusal.disputed
    return Answer { unit: query.unit, figure }
  }

  size = @size else fail Refusal.needs_household_size
  @estimate(query, size)
}

// Supposes that each group of households holds as many people as its size suggests.
fn Counts.estimate(self, query: Query, size: HouseholdSize) -> Answer fails Refusal {
  var ledger = copy @people.ledger, converted = List<Range>()
  for Conversion { people, households } in query.conversions {
    counted = @households.figure(households) else fail Refusal.disputed
    clash = ledger.add_range(people, size.people_in(counted.measure.range), @people.entries.size)
    if clash is not none { fail Refusal.estimate_too_large }
    converted.push(counted.measure.range)
  }

  measure = ledger.measure(query.group) else fail Refusal.disputed
  figure = @people.vouch_for(measure) else fail Refusal.disputed
  Answer { unit: :people, figure, size, households: converted }
}

// Answers how many have all of the features. If no unit is named, the features decide it.
pub fn Counts.how_many(self, named: Unit?, features: [Feature]) -> Answer fails Refusal {
  leaves = if features.is_empty() { [] } else { all_of(features).leaves() }
  is_about_people =
    leaves.is_empty() or leaves.any(leaf => leaf.unit == :people or @is_in_unit(leaf, :people))
  unit = named else if is_about_people { Unit.people } else { Unit.households }

  var conversions = List<Conversion>()
  for leaf in leaves {
    if @conversion_for(leaf, unit) is some(conversion) { conversions.push(conversion) }
  }

  // A report that counts only households can still be asked how many people there are.
  if unit == :people
      and leaves.is_empty()
      and @people.entries.is_empty()
      and not @households.entries.is_empty() {
    conversions.push(Conversion { people: :everyone, households: :everyone })
  }

  // Groups that were converted one by one would lose all that's known of how they overlap.
  group = group_of(features)
  if conversions.size > 1 and households_of(group, conversions) is some(households) {
    conversions = [Conversion { people: group, households }]
  }

  @answer(Query { unit, group, conversions })
}

// The households whose members make up the group. Returns none if any part of it isn't converted.
fn households_of(people: Group, conversions: [Conversion]) -> Group? {
  if conversions.first_where(it => it.people == people) is some(found) { return found.households }
  match people {
    :everyone => Group.everyone
    :reaching(_) => none
    :outside(other) => Group.outside(try households_of(other, conversions))
    :both(a, b) => Group.both(try households_of(a, conversions), try households_of(b, conversions))
    :either(a, b) =>
      Group.either(try households_of(a, conversions), try households_of(b, conversions))
  }
}

fn Counts.is_in_unit(self, feature: Feature, unit: Unit) -> Bool {
  (feature.unit else unit) == unit and @census(unit).knows(feature.group)
}

// Returns none if the feature can be counted in this unit as it is.
fn Counts.conversion_for(self, feature: Feature, unit: Unit) -> Conversion? fails Refusal {
  if unit == :people
      and feature.households is some(households)
      and not @people.knows(feature.group) {
    if not @households.knows(households) { fail Refusal.never_counted(feature.affirmed) }
    return Conversion { people: feature.group, households }
  }

  if @is_in_unit(feature, unit) { return none }
  if not Unit.all.any(other => @is_in_unit(feature, other)) {
    fail Refusal.never_counted(feature.affirmed)
  }

  if unit == :households or feature.unit is not none { fail Refusal.wrong_unit(feature.affirmed) }
  Conversion { people: feature.group, households: feature.group }
}
