// Answers "how many", or says why it can't. Households become people here, by the stated size.
import ../counting/bound { Fact, fits, obeys }
import ../counting/group { Group, Member, head_count, is_in }
import ../counting/ledger { records }
import ../counting/range { Range, covers, lies_within }
import ../counting/units { HouseholdSize, Unit }
import ../reading/phrases/features { Feature, group_of, number_with, stands_for }
import ../reading/report/sections { Section }
import ./census { Census, Figure }
import ./sums { Part }

// A site's counts. It has a household size only if the report states exactly one.
pub type Counts {
  pub readonly people: Census,
  pub readonly households: Census,
  pub readonly size: HouseholdSize?,
}
  claim @people.unit == :people and @households.unit == :households

pub fn Counts.new(section: Section) -> Counts {
  claim every unit: Unit {
    is_permutation(
      result.census(unit).entries.map(it => it.statement),
      section.statements.filter(it => it.unit == unit),
    )
  }

  claim if result.size is some(size) {
    not section.sizes.is_empty() and every stated in section.sizes { stated.size == size }
  }

  claim every size: HouseholdSize {
    if not section.sizes.is_empty() and section.sizes.all(stated => stated.size == size) {
      result.size == size
    }
  }

  first = section.sizes.first()?.size
  Counts {
    people: Census(:people, section.statements),
    households: Census(:households, section.statements),
    size: if section.sizes.all(stated => stated.size == first) { first } else { none },
  }
}

pub fn Counts.census(self, unit: Unit) -> read Census {
  if unit == :people { @people } else { @households }
}

fn Counts.has_only_households(self) -> Bool {
  @people.entries.is_empty() and not @households.entries.is_empty()
}

// A group of people that's known only as the members of some households.
pub data Conversion { people: Group, households: Group }

pub data Query { unit: Unit, group: Group, conversions: List<Conversion> = [] }

pub type Refusal =
  | unreadable
  | unclear_list
  | never_counted(Text)
  | wrong_unit(Text)
  | needs_household_size
  | estimate_too_large
  | disputed
  | nothing_added
  | names_site(Text)
  | at_sites(List<(Text, Refusal)>)  // Each site that can't give its part of a sum, and why.

// If households were turned into people, `size` and `households` are what was multiplied. An answer
// for all sites has `parts` instead.
pub data Answer {
  unit: Unit,
  figure: Figure,
  size: HouseholdSize? = none,
  households: List<Range> = [],
  parts: List<Part> = [],
}

pub fn Answer.is_by_site_sizes(self) -> Bool { @parts.any(part => part.size is not none) }

pub fn Answer.range(self) -> Range { @figure.measure.range }

pub fn Answer.is_estimate(self) -> Bool {
  claim if @figure.is_rough { result }

  @size is not none or @figure.is_rough
}

// Whether the report could be describing these people and households, with each converted group as
// large as the stated size makes it.
spec fn Counts.supposes(self, query: Query, people: [Member], households: [Member]) -> Bool {
  size = @size else return false
  @people.allows(people) and @households.allows(households) and every it in query.conversions {
    size.gives(head_count(it.households, households), head_count(it.people, people))
  }
}

pub fn Counts.has_clash(self) -> Bool { @people.has_clash() or @households.has_clash() }

pub fn Counts.answer(self, query: Query) -> Answer fails Refusal {
  // Households become people only by the stated size, and the answer is then an estimate.
  claim if succeeds and not query.conversions.is_empty() {
    @size is not none and result.size == @size and result.is_estimate()
  }

  // Any other answer is true of every population that its own census allows, so it owes nothing
  // to the other one, or to a guess about overlaps.
  claim if succeeds and result.size is none {
    every population: List<Member> {
      if fits(population, @census(query.unit).ledger.facts) {
        covers(result.range(), head_count(query.group, population))
      }
    }
  }

  claim every population: List<Member> {
    if query.conversions.is_empty() and @census(query.unit).allows(population) {
      if succeeds {
        covers(result.range(), head_count(query.group, population))
      } else {
        @census(query.unit).has_clash()
      }
    }
  }

  // An estimate holds the true count if the size is right. It's then refused only for a clash.
  claim every people: List<Member> {
    every households: List<Member> {
      if not query.conversions.is_empty() and @supposes(query, people, households) {
        if succeeds {
          covers(result.range(), head_count(query.group, people))
        } else {
          @has_clash()
        }
      }
    }
  }

  if query.conversions.is_empty() {
    figure = @census(query.unit).figure(query.group) else fail Refusal.disputed
    return Answer { unit: query.unit, figure }
  }

  @estimate(query)
}

// Supposes that each group of households holds as many people as its size suggests.
fn Counts.estimate(self, query: Query) -> Answer fails Refusal {
  claim if succeeds {
    @size is not none and result.size == @size and result.unit == :people
  }

  claim every people: List<Member> {
    every households: List<Member> {
      if @supposes(query, people, households) {
        if succeeds {
          covers(result.range(), head_count(query.group, people))
        } else {
          @has_clash()
        }
      }
    }
  }

  // The range for a converted group is no wider than its households times the size.
  claim every people: List<Member> {
    every households: List<Member> {
      if succeeds and @supposes(query, people, households) and not @has_clash() {
        every it in query.conversions {
          if it.people == query.group {
            @product(it) is some(product) and lies_within(result.range(), product)
          }
        }
      }
    }
  }

  prove every people: List<Member> {
    if @people.allows(people) and not @people.has_clash() { fits(people, @people.ledger.facts) }
  }

  size = @size else fail Refusal.needs_household_size
  var ledger = copy @people.ledger, converted = List<Range>()
  for at, conversion in query.conversions {
    invariant every fact in ledger.facts {
      @people.ledger.facts.has(fact) or @is_supposed(fact, query)
    }

    invariant every people: List<Member> {
      every households: List<Member> {
        if @supposes(query, people, households) and not @has_clash() { fits(people, ledger.facts) }
      }
    }

    invariant every it in query.conversions[..at] {
      @product(it) is some(product) and records(ledger.facts, it.people, product)
    }

    counted = @households.figure(conversion.households) else fail Refusal.disputed
    clash = ledger.add_range(
      conversion.people,
      size.people_in(counted.measure.range),
      @people.entries.size,
    )
    if clash is not none { fail Refusal.estimate_too_large }
    converted.push(counted.measure.range)
  }

  measure = ledger.measure(query.group) else fail Refusal.disputed
  figure = @people.vouch_for(measure) else fail Refusal.disputed
  prove every people: List<Member> {
    every households: List<Member> {
      if @supposes(query, people, households) {
        every step in measure.steps() { obeys(people, step.fact.limit) }
      }
    }
  }

  Answer { unit: :people, figure, size, households: converted }
}

spec fn Counts.product(self, conversion: Conversion) -> Range? {
  (try @size).people_in((try @households.figure(conversion.households)).measure.range)
}

spec fn Counts.is_supposed(self, fact: Fact, query: Query) -> Bool {
  every people: List<Member> {
    every households: List<Member> {
      if @supposes(query, people, households) { obeys(people, fact.limit) }
    }
  }
}

// Answers how many have all of the features. If no unit is named, the features decide it.
pub fn Counts.how_many(self, named: Unit?, features: [Feature]) -> Answer fails Refusal {
  // All that's claimed of a query, and of its answer, holds here too.
  claim if succeeds { result == @answer(@query_for(named, features)) }
  claim if succeeds and named is some(unit) { result.unit == unit }

  // An answer about anything that wasn't counted in its unit is an estimate, by the stated size.
  claim if succeeds and any leaf in leaves_of(features) { not @is_in_unit(leaf, result.unit) } {
    result.unit == :people and @size is not none and result.size == @size and result.is_estimate()
  }

  // Any other holds the true number who have the features.
  claim every population: List<Member> {
    if succeeds and result.size is none and @census(result.unit).allows(population) {
      covers(result.range(), number_with(features, population))
    }
  }

  @answer(@query_for(named, features))
}

// Gives this site's part of an answer for all of them. A phrase that it never counted may be true
// of anyone here, so that's no reason to refuse.
pub fn Counts.part_of(self, unit: Unit, features: [Feature]) -> Answer fails Refusal {
  claim if succeeds and result.size is not none { unit == :people and result.size == @size }
  claim every population: List<Member> {
    if succeeds and result.size is none and @census(unit).allows(population) {
      covers(result.range(), number_with(features, population))
    }
  }

  group = group_of(features)
  needed = leaves_of(features).filter_map(leaf => @conversion_for(leaf, unit) catch _ { none })
  var conversions = combined(group, needed)

  // Where only households were counted, all the people there are live in those.
  is_settled = conversions.any(it => it.people == group)
  if unit == :people
      and @has_only_households()
      and not is_settled
      and (@size is not none or group is :everyone) {
    conversions.push(Conversion { people: :everyone, households: :everyone })
  }

  @answer(Query { unit, group, conversions })
}

// Why a question about this phrase alone would be refused, if it would.
pub fn Counts.objection_to(self, leaf: Feature, unit: Unit) -> Refusal? {
  _ = @conversion_for(leaf, unit) catch refusal { return refusal }
  none
}

// Whether something was counted that tells how many have each of the features. Unlike
// `Census.knows`, this takes no age or sex for granted.
pub fn Counts.has_counted(self, features: [Feature], unit: Unit) -> Bool {
  has_counts = not @census(unit).entries.is_empty() or not @households.entries.is_empty()
  has_counts and leaves_of(features).all(leaf => {
    conversion = @conversion_for(leaf, unit) catch _ { return false }
    conversion is not none or leaf.group.open_thresholds([]).all(threshold => {
      @census(unit).entries.any(entry => entry.group.open_thresholds([]).has(threshold))
    })
  })
}

pub fn leaves_of(features: [Feature]) -> List<Feature> { features.flat_map(it => it.leaves()) }

// A question that names no unit is about people, unless none of its phrases could be.
pub fn implied_unit(leaves: [Feature], is_counted_in_people: fn(Feature) -> Bool) -> Unit {
  is_about_people =
    leaves.is_empty() or leaves.any(leaf => leaf.unit == :people or is_counted_in_people(leaf))
  if is_about_people { :people } else { :households }
}

fn Counts.query_for(self, named: Unit?, features: [Feature]) -> Query fails Refusal {
  claim if succeeds {
    stands_for(result.group, features) and (named else result.unit) == result.unit
  }

  // People are never turned into households.
  claim if succeeds and result.unit == :households { result.conversions.is_empty() }

  // Just those phrases are converted that need it, either one by one or all together.
  claim if succeeds and not leaves_of(features).is_empty() {
    needed = leaves_of(features)
      .filter(leaf => not @is_in_unit(leaf, result.unit))
      .map(leaf => Conversion { people: leaf.group, households: leaf.households else leaf.group })
    result.conversions == needed
      or (needed.size > 1
        and result.conversions is [only]
        and only.people == result.group
        and follows(only, needed))
  }

  claim if succeeds and leaves_of(features).is_empty() {
    has_only_households = @people.entries.is_empty() and not @households.entries.is_empty()
    if result.unit == :people and has_only_households {
      result.conversions == [Conversion { people: :everyone, households: :everyone }]
    } else {
      result.conversions.is_empty()
    }
  }

  // A question is never refused here if all of it was counted in the unit that it names.
  claim if named is some(unit) and leaves_of(features).all(leaf => @is_in_unit(leaf, unit)) {
    succeeds
  }

  leaves = leaves_of(features)
  unit = named else implied_unit(leaves, leaf => @is_in_unit(leaf, :people))

  var conversions = List<Conversion>()
  for leaf in leaves {
    if @conversion_for(leaf, unit) is some(conversion) { conversions.push(conversion) }
  }

  // A report that counts only households can still be asked how many people there are.
  if unit == :people and leaves.is_empty() and @has_only_households() {
    conversions.push(Conversion { people: :everyone, households: :everyone })
  }

  group = group_of(features)
  Query { unit, group, conversions: combined(group, conversions) }
}

// Groups that were converted one by one would lose all that's known of how they overlap.
fn combined(group: Group, conversions: [Conversion]) -> List<Conversion> {
  if conversions.size > 1 and households_of(group, conversions) is some(households) {
    return [Conversion { people: group, households }]
  }

  conversions
}

// Whether the conversion is right about a person who lives in this household.
spec fn Conversion.suits(self, person: Member, household: Member) -> Bool {
  is_in(person, @people) == is_in(household, @households)
}

// Whether the conversion is right wherever the others all are.
spec fn follows(conversion: Conversion, others: [Conversion]) -> Bool {
  every person: Member {
    every household: Member {
      if others.all(it => it.suits(person, household)) { conversion.suits(person, household) }
    }
  }
}

// The households whose members make up the group. Returns none if any part of it isn't converted.
fn households_of(people: Group, conversions: [Conversion]) -> Group? {
  claim if result is some(households) { follows(Conversion { people, households }, conversions) }

  if conversions.first_where(it => it.people == people) is some(found) { return found.households }
  match people {
    :everyone => Group.everyone
    :reaching(_) => none
    :outside(other) => Group.outside(try households_of(other, conversions))
    :both(a, b) => Group.both(try households_of(a, conversions), try households_of(b, conversions))
    :either(a, b) =>
      Group.either(try households_of(a, conversions), try households_of(b, conversions))
  }
}

pub fn Counts.is_in_unit(self, feature: Feature, unit: Unit) -> Bool {
  (feature.unit else unit) == unit and @census(unit).knows(feature.group)
}

// Returns none if the feature can be counted in this unit as it is.
fn Counts.conversion_for(self, feature: Feature, unit: Unit) -> Conversion? fails Refusal {
  if unit == :people
      and feature.households is some(households)
      and not @people.knows(feature.group) {
    if not @households.knows(households) { fail Refusal.never_counted(feature.affirmed) }
    return Conversion { people: feature.group, households }
  }

  if @is_in_unit(feature, unit) { return none }
  if not Unit.all.any(other => @is_in_unit(feature, other)) {
    fail Refusal.never_counted(feature.affirmed)
  }

  if unit == :households or feature.unit is not none { fail Refusal.wrong_unit(feature.affirmed) }
  Conversion { people: feature.group, households: feature.group }
}
