// Tells when a place that a report names is the whole site.
import ../../counting/group { Group }
import ../../counting/nesting { is_within }
import ../phrases/features { Feature, group_of }
import ../phrases/settings { Place }
import ../statements { Statement }

// If a report opens with "We counted 420 people in Kalma", Kalma is the whole site. But if it goes
// on "and 300 people in Otash", each place is just a group. "Kalma hosts 420 people" needn't come
// first.
pub fn site_of(statements: [Statement]) -> Place? {
  var tried = List<Place>()
  for at, statement in statements {
    site = place_of(statement) else continue
    if at > 0 and not (site.is_subject and site.is_settlement) { continue }
    if tried.any(it => site.is_all_of(it)) { continue }
    if not statements.any(other => is_rival(other, statement, site)) { return site }
    tried.push(site)
  }

  none
}

// Whether the other count shows that the first one's place is only a part of the site.
fn is_rival(other: Statement, first: Statement, site: Place) -> Bool {
  if is_elsewhere_than(other, first) { return true }
  if place_beside(site, other) is some(place) {
    if site.is_subject or place.is_subject {
      return not place.is_all_of(site) and (place.is_settlement or not site.is_settlement)
    }

    return other.unit == first.unit
      and place.name != site.name
      and (first.has_verb or not other.has_verb)
  }

  // "Kalma hosts 230 children" is no total of its own to set beside the site's.
  is_total = other.features.is_empty() and (other.survey is none or first.survey is not none)
  is_total
    and other.unit == first.unit
    and other.amount != first.amount
    and (first.features.size == 1 or not site.is_settlement)
}

// Whether the other count leaves out all who are in the first one's place, as "another 150" does.
pub fn is_elsewhere_than(other: Statement, first: Statement) -> Bool {
  other.amount.is_further and other.features.any(it => {
    it.group is :outside(left_out)
      and it.leaves().any(leaf => leaf.place is not none)
      and is_within(group_of(first.features), left_out)
  })
}

// The place that shelters a count, or that's all that is said of it.
fn place_of(statement: Statement) -> Place? {
  if statement.amount.quantity is not :count(_) { return none }
  if statement.features is [feature] { return feature.place }
  statement.features.filter_map(it => it.place).first_where(it => it.is_subject)
}

// Tents are a place only beside a building, since a camp or a village holds its own.
fn place_beside(site: Place, statement: Statement) -> Place? {
  if place_of(statement) is some(place) { return place }
  if statement.amount.quantity is not :count(_) { return none }

  // "Another" may leave out some later count, and not the first place's.
  [feature] = statement.features.filter(it => {
    not (statement.amount.is_further and it.group is :outside(_))
  }) else return none

  // A settlement holds its buildings too.
  if feature.place is some(place) and (place.is_settlement or not site.is_settlement) {
    return place
  }

  if site.is_building { feature.dwelling } else { none }
}

// Whether the feature says more than that someone is at the site.
pub fn adds_to(feature: Feature, site: Place) -> Bool {
  not (feature.place?.is_all_of(site) else false)
}

// What the feature comes to where everyone is at the site.
pub fn at_site(feature: Feature, site: Place) -> Feature {
  here = feature.leaves().filter(leaf => not adds_to(leaf, site)).map(leaf => leaf.group)
  parts = feature.parts.map(part => at_site(part, site))
  Feature { ..feature, group: with_everyone_in(here, feature.group), parts }
}

fn with_everyone_in(known: [Group], group: Group) -> Group {
  if known.has(group) { return :everyone }
  match group {
    :everyone | :reaching(_) => group
    :outside(other) => :outside(with_everyone_in(known, other))
    :both(a, b) => :both(with_everyone_in(known, a), with_everyone_in(known, b))
    :either(a, b) => :either(with_everyone_in(known, a), with_everyone_in(known, b))
  }
}
