// Puts groups into words.
import ../counting/group { Group }
import ../counting/nesting { is_same, is_within }
import ../counting/units { Unit }
import ../reading/phrases/features { Feature, age_axis, age_group, being, group_of, noun_group }
import ../reading/words/vocabulary { Ages, noun }

// A name that can stand by itself, such as "injured children with no shelter".
pub fn full_name(unit: Unit, features: [Feature]) -> Text {
  head = copy features.last_where(feature => is_noun(feature))
  var name = head?.label() else unit.name
  var clauses = List<Text>()
  for feature in essentials(features, given: head?.group else :everyone) {
    label = feature.label()
    if feature.parts.is_empty() and label.strip_prefix("had ") is some(thing) {
      name += " with {thing}"
    } else if label == feature.affirmed or not feature.parts.is_empty() {
      clauses.push(feature.affirmed)
    } else if label.has(' ') and not label.contains("ly ") {
      name += " {label}"
    } else {
      name = "{label} {name}"
    }
  }

  if clauses.is_empty() { return name }
  "{name} {if unit == :people { "who" } else { "that" }} {clauses.join(" and ")}"
}

fn is_noun(feature: Feature) -> Bool {
  label = feature.label()
  feature.unit is not none
    and (noun(label.replace(" ", "-")) is not none or label == "hosts" or is_joined(feature))
    and label is not "male" | "female" | "elderly"
}

// Those who "were men or women" are called "men and women", when they're several counts together.
pub fn joined(features: [Feature]) -> List<Feature> {
  features.map(feature => {
    kinds = feature.parts.map(part => part.leaves())
    if feature.group is not :either(_, _) or not kinds.all(it => it.any(is_noun)) { return feature }
    names = kinds.map(it => full_name(:people, it))
    being(feature.group, in_a_list(names), unit: :people)
  })
}

fn is_joined(feature: Feature) -> Bool {
  feature.group is :either(_, _) and feature.parts.is_empty()
}

// As in "North, South and East".
pub fn in_a_list(names: [Text]) -> Text {
  [.., _, last] = names else return names.join("")
  "{names[..names.size - 1].join(", ")} and {last}"
}

// What sets a group apart within the one that it's `given`, such as "under five" among children.
pub fn short_name(features: [Feature], given: Group) -> Text {
  essentials(features, given: given)
    .map(feature => feature.label().replace(" or were ", " or "))
    .join(", ")
}

// Leaves out each feature that the others imply.
pub fn essentials(features: [Feature], given: Group = :everyone) -> List<Feature> {
  var kept = List<Feature>()
  for at, feature in features {
    others = Group.both(copy given, group_of(copy kept + features[at + 1..]))
    if not is_within(others, feature.group) { kept.push(feature) }
  }

  kept
}

// Finds the word for what's left of a whole, if there is one: "adults", "boys" or "aged 5 to 17".
pub fn word_for_rest(rest: Group, whole: Group) -> Feature? {
  words: List<Text> = ["adults", "children", "men", "women", "boys", "girls", "male", "female"]
  nouns = words.filter_map(word => noun(word).map(it => being(noun_group(it), word, unit: :people)))
  (nouns + age_bands(rest)).first_where(feature => is_same(:both(copy whole, feature.group), rest))
}

fn age_bands(group: Group) -> List<Feature> {
  birthdays = group.open_thresholds([])
    .filter(it => it.axis == age_axis and it.level % 12 == 0)
    .map(it => it.level)
  var bands = List<Feature>()
  for from in birthdays {
    bands.push(being(age_group(Ages { from }), "aged {from / 12} or over"))
    for until in birthdays.filter(it => it > from) {
      bands.push(being(age_group(Ages { from, until }), "aged {from / 12} to {until / 12 - 1}"))
    }
  }

  // Within the children, "aged 5 to 17" says more than "aged 5 or over".
  bands.sorted_by(band => band.affirmed.ends_with("over"))
}
