// A feature is one thing that a report says of people or households, with the group that it means.
import ../../counting/group { Group, Member, Threshold, having, head_count, is_in }
import ../../counting/units { Unit }
import ../words/vocabulary { Ages, Noun }
import ./settings { Place }

pub const age_axis = "age"
pub const female_axis = "female"

pub data Feature {
  group: Group,
  affirmed: Text,             // For example, "had no shelter".
  denied: Text,               // For example, "had shelter".
  unit: Unit? = none,         // Set if it can be said of only one unit, as an age can.
  households: Group? = none,  // For "lived in households that…", which households those are.
  place: Place? = none,       // For "were in Kalma camp", which place that is.
  dwelling: Place? = none,    // For "lived in tents", the place that they are beside a building.
  parts: List<Feature> = [],  // What it's made of, if it has an "and" or an "or".
}

pub fn being(group: Group, words: Str, unit: Unit? = none) -> Feature {
  Feature { group, affirmed: "were {words}", denied: "were not {words}", unit }
}

pub fn Feature.label(self) -> Text { @affirmed.strip_prefix("were ") else @affirmed }

pub fn Feature.negated(self) -> Feature {
  Feature { group: :outside(@group), affirmed: @denied, denied: @affirmed, parts: [self] }
}

// The simple features that this one is built from.
pub fn Feature.leaves(self) -> List<Feature> {
  if @parts.is_empty() { [self] } else { @parts.flat_map(part => part.leaves()) }
}

pub fn says_where(features: [Feature]) -> Bool {
  features.any(it => it.place is not none or it.dwelling is not none)
}

pub spec fn has_all(member: Member, features: [Feature]) -> Bool {
  every feature in features { is_in(member, feature.group) }
}

pub spec fn number_with(features: [Feature], population: [Member]) -> Int {
  population.count(member => has_all(member, features))
}

// Whether the group is just those who have all of the features.
pub spec fn stands_for(group: Group, features: [Feature]) -> Bool {
  every member: Member { is_in(member, group) == has_all(member, features) }
}

pub fn group_of(features: [Feature]) -> Group {
  claim stands_for(result, features)
  claim every population: List<Member> {
    head_count(result, population) == number_with(features, population)
  }

  var group = Group.everyone
  for feature in features { group = narrowed(group, feature.group) }

  group
}

// Drops a feature such as "were people", which only gives the unit.
pub fn telling(features: [Feature]) -> List<Feature> {
  features.filter(it => it.group is not :everyone)
}

pub fn all_of(features: [Feature]) -> Feature {
  if features is [only] { return only }
  said = telling(features)
  Feature {
    group: group_of(features),
    affirmed: said.map(it => it.affirmed).join(" and "),
    denied: said.map(it => it.denied).join(" or "),
    parts: features,
  }
}

pub fn any_of(features: [Feature]) -> Feature {
  if features is [only] { return only }
  var group = Group.outside(:everyone)
  for feature in features { group = :either(group, feature.group) }
  Feature {
    group,
    affirmed: features.map(it => it.affirmed).join(" or "),
    denied: features.map(it => it.denied).join(" and "),
    dwelling: if features.all(it => it.dwelling is not none) {
      features.first()?.dwelling
    } else {
      none
    },
    parts: features,
  }
}

pub fn age_group(ages: Ages) -> Group {
  older = aged(ages.from)
  narrowed(older, :outside(aged(ages.until else return older)))
}

pub fn noun_group(noun: Noun) -> Group {
  sex: Group = match noun.sex {
    some(:female) => having(female_axis)
    some(:male) => :outside(having(female_axis))
    none => :everyone
  }

  role = noun.role.map(name => having("role {name}")) else Group.everyone
  narrowed(narrowed(age_group(noun.ages), sex), role)
}

fn aged(months: Int) -> Group {
  if months == 0 { :everyone } else { :reaching(Threshold { axis: age_axis, level: months }) }
}

fn narrowed(take a: Group, b: Group) -> Group {
  if a is :everyone { b } else if b is :everyone { a } else { :both(a, b) }
}
