// What's remembered of each count, and of each list of counts, for later ones to refer to.
import ../../counting/group { Group }
import ../../counting/nesting { is_empty, is_same, is_within }
import ../../counting/units { Unit }
import ../clauses/clauses { Form, Joint }
import ../mentions/mentions { Mention }
import ../phrases/descriptions { Pointer }
import ../phrases/features { Feature, age_axis, all_of, any_of, female_axis, group_of }

// What a later count may refer to. `unit` is none for a number that wasn't a head count.
pub data Antecedent {
  unit: Unit? = none,
  parent: List<Feature> = [],
  subject: List<Feature> = [],
  predicate: List<Feature> = [],
  pointer: Pointer? = none,
  joint: Joint = :start,
  form: Form = :verbless,
  together: Together? = none,  // Set if it ends a list.
  continues_list: Bool = false,
  is_listed: Bool = false,
  is_item: Bool = false,  // It's one of several in a list, which bare counts after it may carry on.
  is_part: Bool = false,  // It's a bare count that breaks down an earlier one.
  is_widened: Bool = false,  // Its "the injured" had to mean all of them.
  is_frame: Bool = false,
  is_at_site: Bool = false,  // Its own words name a site.
  is_aside: Bool = false,
  opens_sentence: Bool = false,
  is_left_out: Bool = false,  // Its parts are left out too, and other counts read as without it.
  is_asked: Bool = false,     // It's in a survey's question, as in "We asked whether all had soap".
}

pub fn Antecedent.features(self) -> List<Feature> { @parent + @subject + @predicate }

pub fn Antecedent.own_features(self) -> List<Feature> { @subject + @predicate }

pub fn Antecedent.is_inborn(self) -> Bool {
  group_of(@own_features()).axes().all(axis => axis == age_axis or axis == female_axis)
}

pub fn Antecedent.has_verb(self) -> Bool { @form is :own_verb | :later_verb }

// Whether the bare count can't be a part of this one. Women aren't a part of the children, and nor
// are children a part of the under-fives.
pub fn Antecedent.rules_out(self, mention: Mention) -> Bool {
  some(:count(_, part)) = mention.as_part else return false

  // The households of "420 people live in Kalma, 80 households" are the site's.
  if (part.unit else @unit) != @unit { return @features().all(it => it.place is not none) }
  (whole, named) = (group_of(@features()), group_of(part.features()))
  is_wider = not part.features().is_empty() and is_within(whole, named)
  is_wider or is_empty(:both(whole, named))
}

// Several counts as one group: who they are, and what's said of them all.
pub data Together { subject: List<Feature>, shared: List<Feature> }

// The group that "them" means after this count.
pub fn Antecedent.with_its_list(self) -> List<Feature> {
  if @together is some(all) { @parent + all.subject + all.shared } else { @features() }
}

// The group that "of whom" or "including" means. It takes in the list only after the list's verb.
pub fn Antecedent.just_named(self) -> List<Feature> {
  if @form == :own_verb { @with_its_list() } else { @features() }
}

// The group that a name such as "the injured" means, if it fits this count.
pub fn Antecedent.known_as(self, named: Group) -> List<Feature>? {
  if @is_widened and is_same(group_of(@subject), named) { return @subject }
  if @together is some(all) and is_same(group_of(all.shared), named) { return @with_its_list() }
  if is_same(group_of(@own_features()), named) { return @features() }
  if is_same(group_of(@predicate), named) { @just_named() } else { none }
}

// The list that this count ends, if any. `before` has the earlier counts in its sentence.
pub fn Antecedent.ended_list(self, before: [Antecedent], place: [Feature]) -> Together? {
  if @joint != :conjunction { return none }
  var items: List<Antecedent> = [self]
  for it in reverse before {
    if it.is_aside != @is_aside { continue }
    if not items[0].continues_list or (@has_verb() and it.form != :later_verb) { break }
    if it.unit == @unit and it.parent == @parent { items.insert(0, it) }
  }

  // The items after a colon have no verb to share, unless one follows them or is their label.
  shares_verb =
    items.size > 1 and (@has_verb() or @form == :label_verb or items[0].joint != :breakdown)
  if not shares_verb { return none }
  shared = @own_features().filter(feature => items.all(it => it.own_features().has(feature)))
  kinds = items.map(it => all_of(it.own_features().filter(feature => not shared.has(feature))))
  if kinds.any(it => it.group is :everyone) { return Together { subject: place, shared } }

  // With one verb, "were men or women" stays in one piece beside whatever else is said of them.
  either = any_of(kinds)
  affirmed = either.affirmed.replace(" and were ", " ").replace(" or were ", " or ")
  Together { subject: place + [Feature { ..either, affirmed }], shared }
}
