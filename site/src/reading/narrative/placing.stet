// Fills in all that a count leaves unsaid: its unit, the group that it's within, and who "the
// children" are.
import ../../counting/nesting { is_same }
import ../../counting/units { Unit }
import ../doubts/doubts { Doubt }
import ../mentions/mentions { Mention }
import ../phrases/descriptions { Description }
import ../phrases/features { Feature, age_axis, all_of, group_of, telling }
import ../rereading/total_groups { Status, TotalGroup, restated, status_among }
import ../words/amounts { Amount }
import ./antecedents { Antecedent }
import ./memory { Memory, is_too_narrow }
import ./parents { Parent, parent_of }
import ./scopes { Scope }

// `count` is what later counts may refer to, and the rest is for its statement.
pub data Placed { count: Antecedent, unit: Unit, has_verb: Bool, named_as: Status? }

// `said` is all that the sentence says of the count's subject, and `broken_down` is the count that
// it's a bare part of, if any. `groups` are those that everyone at the site is in.
pub fn place_count(
  mention: Mention,
  said: [List<Feature>],
  broken_down: Antecedent?,
  scope: Scope,
  memory: Memory,
  groups: [TotalGroup],
) -> Placed {
  var description = copy (mention.description() else fail Doubt.not_a_head_count)
  parent = if twin_of(mention, description, memory) is some(twin) {
    description.subject = twin.subject
    if description.predicate.is_empty() { description.predicate = twin.predicate }
    Parent { unit: twin.unit, features: twin.parent, is_listed: twin.is_listed }
  } else if broken_down is some(whole) and description.pointer is none {
    parent_of_bare_part(whole, description)
  } else {
    parent_of(mention, description, scope, memory)
  }

  if description.is_only_site() and counts_no_group(mention, parent, memory) {
    fail Doubt.no_antecedent
  }

  unit = unit_of(description, parent)
  named = telling(restated(description.subject, unit, groups))
  recalled = if description.is_definite { memory.recall(named, unit) } else { named }
  is_widened = is_too_narrow(recalled, named, said)
  count = Antecedent {
    unit,
    parent: restated(parent.features, unit, groups),
    subject: if is_widened { named } else { recalled },
    predicate: restated(description.predicate, unit, groups),
    pointer: description.pointer,
    is_listed: parent.is_listed,
    is_item: is_item(mention, description, parent, memory),
    is_widened,
    is_frame: mention.sense is :frame(_, _),
    is_at_site: description.is_at_site,
  }

  // The people of "IDPs: 3,400 people" are named by their label.
  names = description.names() + (scope.uncounted?.description?.names() else [])
  has_verb = description.has_verb and not count.predicate.is_empty()
  Placed { count, unit, has_verb, named_as: status_among(names) }
}

fn parent_of_bare_part(whole: Antecedent, part: Description) -> Parent {
  if whole.is_left_out { fail Doubt.no_antecedent }
  if whole.is_item and not part.is_only_site() { fail Doubt.unclear_whole }
  Parent { unit: whole.unit, features: whole.features(), is_listed: true }
}

// The count at another site whose words this one leaves out, as the 300 does in "420 people in
// North, of whom 230 were children, and 300 in South".
fn twin_of(mention: Mention, description: Description, memory: Memory) -> Antecedent? {
  if not description.is_at_site or description.has_subject or description.pointer is not none {
    return none
  }

  in_sentence = memory.in_sentence().filter(it => it.is_aside == mention.is_aside)
  twin = try match mention.joint {
    :conjunction | :semicolon => in_sentence.last_where(it => it.is_at_site)
    :comma => in_sentence.last()
    :start | :breakdown => none
  }

  if twin.is_at_site and not twin.is_frame { twin } else { none }
}

// Whether a number that says only where it is leaves unsaid what it counts there, as those of "74%
// of them in South", of "North: 6" alone and of a first "and 6 in South" do.
fn counts_no_group(mention: Mention, parent: Parent, memory: Memory) -> Bool {
  mention.amount()?.quantity is not some(:count(_))
    or (mention.starts_before_number() and not parent.is_listed)
    or (mention.joint == :conjunction and memory.in_sentence().is_empty())
}

// A count of people can't be a part of a group of households, or the other way round.
fn unit_of(description: Description, parent: Parent) -> Unit {
  needed = all_of(description.features()).leaves().filter_map(feature => feature.unit)
  inherited = if parent.is_listed or not parent.features.is_empty() { parent.unit } else { none }
  unit = description.unit
    else inherited
    else needed.first()
    else parent.unit
    else fail Doubt.no_antecedent
  if needed.any(other => other != unit) { fail Doubt.mixed_units }
  if parent.unit != unit and telling(parent.features).any(it => it.place is none) {
    fail Doubt.mixed_units
  }

  unit
}

fn is_item(mention: Mention, description: Description, parent: Parent, memory: Memory) -> Bool {
  previous = memory.in_sentence().last_where(it => not it.is_aside) else return false
  if mention.joint is :start | :semicolon { return false }

  // "Of whom 100 were refugees" opens a list of who they were, and "of whom 40 were ill" doesn't.
  if mention.joint == :comma and (description.pointer is not none or previous.is_frame) {
    opening = description.predicate.first() else return false
    return opening.group.axes().all(axis => axis == age_axis)
  }

  has_new_subject = mention.joint == :conjunction and description.has_subject
  parent.is_listed or previous.form == :later_verb or (previous.has_verb() and not has_new_subject)
}

// All that's true of those counted, and the group that a share of them would be taken of. `sites`
// are those that their sentence may be about.
pub fn part_and_whole(
  counted: Antecedent,
  amount: Amount,
  place: [Feature],
  sites: [Text],
  memory: Memory,
) -> (List<Feature>, List<Feature>) {
  Antecedent { parent, subject, predicate, .. } = counted
  if amount.quantity is :invalid { fail Doubt.not_whole }
  if amount.quantity is not :count(_) and predicate.is_empty() and not counted.is_listed {
    fail Doubt.no_antecedent
  }

  // "Another 250" of the group that was just counted can only be at another site.
  is_elsewhere = amount.quantity is :count(_)
    and not sites.is_empty()
    and memory.earlier.last_where(it => not it.is_aside) is some(last)
    and is_same(group_of(last.features()), group_of(counted.features()))
  left_out = if amount.is_further and not is_elsewhere {
    memory.all_but_the_last(parent + subject, amount)
  } else {
    []
  }

  // The share in "In tents: 40%" isn't of those in tents.
  around = place.filter(it => predicate.all(said => said.group != it.group)) + parent + left_out

  // In "half of them women", the noun names the part and not the whole.
  whole = if predicate.is_empty() { around } else { around + subject }
  (telling(around + subject + predicate), telling(whole))
}
