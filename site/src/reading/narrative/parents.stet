// Searches for the group that a count falls within, by "of whom", "including" and the like.
import ../../counting/nesting { is_empty, is_within }
import ../../counting/units { Unit }
import ../doubts/doubts { Doubt }
import ../mentions/mentions { Mention }
import ../phrases/descriptions { Description }
import ../phrases/features { Feature, group_of, says_where }
import ./antecedents { Antecedent }
import ./memory { Memory }
import ./scopes { Scope }

// What a count falls within. It `is_listed` if it's an item in that group's breakdown.
pub data Parent { unit: Unit?, features: List<Feature> = [], is_listed: Bool = false }

// Each of its rules returns none if it doesn't apply. One that does apply fails with a Doubt if the
// count leans on something that wasn't read as a head count.
data Search {
  mention: read Mention,
  description: read Description,
  scope: read Scope,
  memory: read Memory,
}

// The first rule that applies decides.
pub fn parent_of(
  mention: Mention,
  description: Description,
  scope: Scope,
  memory: Memory,
) -> Parent {
  search = Search { mention, description, scope, memory }
  search.by_uncounted_group()
    else search.by_pointer()
    else search.by_run()
    else search.by_sentence()
    else search.whole_site()
}

// Whether a number that wasn't read is an item in the breakdown of less than the whole site.
pub fn is_listed_in_a_part(mention: Mention, scope: Scope, memory: Memory) -> Bool {
  item = Description { has_subject: true, pointer: mention.pointer() }
  parent = parent_of(mention, item, scope, memory) catch _ { return true }
  parent.is_listed and not parent.features.is_empty()
}

// As in "Many were ill, including 12 boys".
fn Search.by_uncounted_group(self) -> Parent? {
  group = try @scope.uncounted
  if not @leans_back() { return none }
  whole = group.description else fail Doubt.uncounted_whole
  Parent { unit: whole.unit else :people, features: whole.features(), is_listed: true }
}

// Whether the count needs a whole from the words before it. After a colon, one with both a noun and
// a verb explains those words instead, and "of these 420 people" names its own whole.
fn Search.leans_back(self) -> Bool {
  is_plain = @description.has_subject and @description.features().is_empty()
  if @mention.sense is :frame(some(_), _) or (is_plain and @description.pointer == :these) {
    return false
  }

  explains = @description.has_subject and @has_own_predicate()
  @description.pointer is not none or (@mention.joint == :breakdown and not explains)
}

// As in "of whom 12 were boys" and "12 of them".
fn Search.by_pointer(self) -> Parent? {
  pointer = try @description.pointer
  last = @memory.earlier.last_where(it => {
    @mention.is_aside or not it.is_aside or (pointer == :which and it.unit == :households)
  }) else fail Doubt.no_antecedent

  means_list = pointer is :these | :them and not @mention.is_aside and @mention.form != :bare
  previous = if means_list { @memory.whole_of_list(last) else last } else { last }

  // In "230 of them were children and 90 of them were ill", both are parts of the same whole.
  is_parallel = previous.pointer is not none
    and (@mention.joint == :conjunction or (pointer == :them and previous.pointer == :them))
  if is_parallel { return beside(previous) }
  listed_under(previous, if means_list { previous.with_its_list() } else { previous.just_named() })
}

// As the women are in "40 were ill (men: 25, women: 15)".
fn Search.by_run(self) -> Parent? {
  topic = try @scope.run_topic
  if topic is :counted(whole) { @part_of(whole) } else { @whole_site() }
}

// Goes by the counts before it in its sentence. Here too, the first rule that applies decides.
fn Search.by_sentence(self) -> Parent? {
  // After an uncounted group's colon, a count that's no part of that group starts afresh.
  if @scope.uncounted is not none and @mention.joint == :breakdown { return none }

  before = @counts_in_reach()
  previous = try before.last()
  if @is_finding_after(previous) { return none }
  @by_breakdown(previous)
    else @by_shared_verb(before)
    else @by_open_list(previous)
    else @by_missing_noun(before)
    else @by_frame(before)
}

// After bare parts, the sentence goes on from their whole, unless it says more of the parts.
fn Search.counts_in_reach(self) -> List<Antecedent> {
  is_rest = @mention.is_all() and @mention.is_further()
  sees_parts = is_rest or @mention.joint == :breakdown
  @memory.in_sentence().filter(it => {
    (@mention.is_aside or not it.is_aside) and (sees_parts or not it.is_part)
  })
}

// What a survey found is no part of a count in its question.
fn Search.is_finding_after(self, previous: Antecedent) -> Bool {
  previous.is_asked and @description.has_subject and @mention.form is :own_verb | :later_verb
}

// As in "40 were ill: 25 men", "40 were ill, 25 in South" and "40 fled, all from Kalma".
fn Search.by_breakdown(self, previous: Antecedent) -> Parent? {
  is_bare_all = @mention.is_all() and not @mention.is_further() and not @description.has_subject
  is_part = @mention.joint == :breakdown or @description.is_only_site() or is_bare_all
  if is_part { @part_of(previous) } else { none }
}

// Counts that share a verb have the same whole.
fn Search.by_shared_verb(self, before: [Antecedent]) -> Parent? {
  if not @mention.continues_list or before.last()?.form != :later_verb { return none }
  first = try before.last_where(it => not it.continues_list)
  if first.subject.is_empty() { return none }
  Parent {
    unit: first.unit,
    features: if first.is_frame { first.features() } else { first.parent },
  }
}

// As the women are in "40 were ill, including 25 men and 15 women".
fn Search.by_open_list(self, previous: Antecedent) -> Parent? {
  is_open = previous.is_listed and not previous.is_frame
  if not is_open or @stands_by_itself() or @mention.sense is :frame(_, _) { return none }
  beside(previous)
}

// In "30 children were ill and 12 were injured", the 12 are children. In "110 women and 80 men; 12
// were injured", they aren't taken for men.
fn Search.by_missing_noun(self, before: [Antecedent]) -> Parent? {
  if @description.has_subject { return none }
  previous = try before.last()
  unit = previous.unit else fail Doubt.no_antecedent
  is_said_of_it = @mention.joint != :conjunction or @description.has_verb or @mention.is_finding
  is_topic = previous.is_frame or not previous.predicate.is_empty()
  lends_noun = is_topic or (before.size == 1 and is_said_of_it)
  var features = previous.parent + if lends_noun { subject_to_lend(previous) } else { [] }

  // After "The school shelters 200 people", "another 150" aren't in the school.
  if @mention.is_further() and not is_topic {
    features.retain(it => {
      place = it.place else return true
      previous.parent.has(it) or not (place.is_subject or says_where(@description.features()))
    })
  }

  Parent { unit, features }
}

// After a verb that several counts share, it's all of their nouns.
fn subject_to_lend(count: Antecedent) -> List<Feature> {
  if count.form == :own_verb and count.together is some(all) {
    (all.subject + all.shared).filter(it => not count.predicate.has(it))
  } else {
    count.subject
  }
}

// As in "Of the 230 children, 12 boys were ill".
fn Search.by_frame(self, before: [Antecedent]) -> Parent? {
  if @mention.joint == :semicolon or @mention.sense is not :count(_, _) { return none }
  previous = try before.last()
  frame = try before.last_where(it => it.is_frame)
  is_inside =
    previous.is_frame or not @stands_by_itself() or stays_in_frame(@description, previous, frame)
  if is_inside { Parent { unit: frame.unit, features: frame.features() } } else { none }
}

// In "Among those in tents, 5 boys were ill and 9 women were ill", the women are in tents too. "And
// 90 people were ill" would be the site's, and so would those whom the frame rules out.
fn stays_in_frame(description: Description, previous: Antecedent, frame: Antecedent) -> Bool {
  previous.parent == frame.features()
    and not previous.subject.is_empty()
    and not description.subject.is_empty()
    and description.unit == frame.unit
    and not is_empty(group_of(frame.features() + description.features()))
}

// A count with no noun, as in "30 had no latrine", is of whatever the last sentence opened with.
fn Search.whole_site(self) -> Parent {
  last = @memory.earlier.last_where(it => not it.is_aside and not it.is_left_out)
    else return Parent { unit: :people }
  opener = @memory.earlier.last_where(it => it.opens_sentence and not it.is_left_out) else last
  Parent { unit: if last.unit is none { none } else { opener.unit } }
}

// It has a noun, and also a verb, a place that shelters it, or a semicolon before it.
fn Search.stands_by_itself(self) -> Bool {
  is_sheltered = @description.subject.any(it => it.place?.is_subject else false)
  @description.has_subject
    and (@has_own_predicate() or is_sheltered or @mention.joint == :semicolon)
}

// What a label says of a count doesn't change whose part it is.
fn Search.has_own_predicate(self) -> Bool {
  not @description.predicate.is_empty() and @mention.form != :label_verb
}

// People and their households aren't parts of each other when the same is said of both.
fn Search.part_of(self, whole: Antecedent) -> Parent {
  is_same_unit = (@description.unit else whole.unit) == whole.unit
  features = whole.just_named().filter(it => {
    is_same_unit or not is_within(group_of(@description.features()), it.households else it.group)
  })

  listed_under(whole, features)
}

// The parent of the next item in the count's list.
fn beside(count: Antecedent) -> Parent { listed_under(count, count.parent) }

fn listed_under(count: Antecedent, take features: List<Feature>) -> Parent {
  unit = count.unit else fail Doubt.no_antecedent
  Parent { unit, features, is_listed: true }
}
