// Works out which earlier count each new one is a part of, from "of whom", "including", "the
// children" and the like.
import ../counting/nesting { is_empty, is_same, is_within }
import ../counting/units { Unit }
import ./amounts { Amount }
import ./antecedents { Antecedent }
import ./back_references { with_of_these }
import ./descriptions { Description, Pointer }
import ./doubts { Doubt, Skipped, Stretch, doubt_below, mark_doubts, takes_its_parts }
import ./features { Feature, age_axis, all_of, group_of, says_where, telling }
import ./head_counts { head_counts_in }
import ./labels { opens_with_label }
import ./lines { Layout, Lines, Sequel, Topic }
import ./memory { Memory, is_too_narrow }
import ./mentions { Mention, find_mentions, said_of_subject }
import ./openings { with_among }
import ./pieces { Piece }
import ./presumptions { Presumptions }
import ./scopes { Scope, Scopes }
import ./surveys { Total, mark_surveys }
import ./titles { is_name_of_site }
import ./tokens { Span }
import ./total_groups { Status, TotalGroup, restate_question, restated, status_among }
import ./uncounted { Uncounted, find_uncounted, opens_quotation }
import ./vocabulary { noun }
import ./wishes { wished_zeros, wishes_in, with_findings_apart }

// Says how many have all of the features. `whole` is what a share or an "all" is taken of.
pub data Statement {
  span: Span,
  number: Span?,
  unit: Unit,
  amount: Amount,
  features: List<Feature>,
  whole: List<Feature>,
  has_verb: Bool,
  survey: Feature? = none,  // Set after "We surveyed", whether or not that made it a part.
  is_opening: Bool = true,  // No earlier sentence has a count in its unit.
  // The headings of the sites that it may be about, if it's in the summary.
  sites: List<Text> = [],
  named_as: Status? = none,  // Set for "300 refugees", and not for "300 people are refugees".
  lists: List<List<Feature>> = [],  // Each list of counts that it's a part of, taken together.
}

pub fn Statement.is_total(self) -> Bool { @features.is_empty() and @amount.quantity is :count(_) }

// Those of whom an "all" would be untrue: the girls who weren't ill, for "All of the girls were
// ill".
pub fn Statement.exceptions(self) -> List<Feature> {
  @whole + [all_of(@features[@whole.size..]).negated()]
}

// What a new count falls within. It `is_listed` if it's an item in that group's breakdown.
data Parent { unit: Unit?, features: List<Feature> = [], is_listed: Bool = false }

pub type Narrative {
  pub readonly statements: List<Statement> = [],
  pub readonly skipped: List<Skipped> = [],
  pub readonly presumptions: Presumptions,
  memory: Memory = Memory(),
  uncounted: Uncounted? = none,  // Set if a group has been named since the last number.
  lines: Lines = Lines(),
  last_sentence: List<Piece> = [],  // It's empty after an item of a list, a heading or a question.
  totals: List<Total>,
  groups: List<TotalGroup>,
  site_names: List<List<Piece>>?,
}

// `totals` and `groups` are the site's, where they're known from an earlier reading. `trusted` are
// the presumptions that it bore out. `site_names` are what it's called, and the summary has none.
pub fn Narrative.new(
  totals: [Total] = [],
  groups: [TotalGroup] = [],
  trusted: List<Span>? = none,
  site_names: List<List<Piece>>? = none,
) -> Narrative {
  Narrative { presumptions: Presumptions(trusted), totals, groups, site_names }
}

// `sites` are those that the sentence names, or that its headings do. `says_all_sites` is set if
// words such as "across all sites" were taken out of it.
pub fn Narrative.read(
  edit self,
  written: [Piece],
  layout: Layout = Layout {},
  sites: [Text] = [],
  says_all_sites: Bool = false,
) {
  sentence = with_among(with_of_these(with_findings_apart(written)))
  sequel = @lines.enter(Layout { ..layout, is_labelled: opens_with_label(sentence) })
  before = if sequel.is_item { [] } else { @last_sentence }
  var (mentions, below) = find_mentions(sentence, before: before, above: @lines.caption())
  @lines.set_caption(below)
  @last_sentence = if sequel.is_item { [] } else { sentence }
  mark_surveys(edit mentions, @statements, @totals)
  first_new = @statements.size

  // "The rest were women" carries on from the sentence before.
  carries_on = mentions.first()?.is_further() else false
  if mentions.first() is some(first) and first.pointer() is none { @uncounted = none }
  @lines.set_sites(sites)
  if not carries_on { @take_up(sequel, edit mentions) }

  named = find_uncounted(sentence)
  is_part = sequel.is_item and sequel.topic is not :title
  has_whole = is_part or says_all_sites or opens_under_group(mentions, named)
  wishes = wishes_in(sentence)
  stretches = wishes.map(it => Stretch { span: it.span, doubt: :not_a_fact })
    + @presumptions.unclear_in(sentence, mentions, has_whole)
  mark_doubts(edit mentions, stretches, @lines.doubt())
  @lines.set_doubt(doubt_below(sentence, stretches))
  @presumptions.pass(sentence, mentions, is_part)

  above: Topic = if sequel.is_item { sequel.topic } else { :title }
  var scopes = Scopes(sentence, mentions, named, @uncounted.take(), above)
  for at, mention in mentions {
    @memory.pass_over_parts_of_place(mention)
    scope = scopes.next(sentence, mentions, @memory)
    whole = @memory.broken_down_by(mention, mentions[at + 1..])
    sense = if whole is none { mention.sense } else { mention.as_part else :other }
    said = said_of_subject(mentions[at..])
    antecedent = @record(Mention { ..mention, sense }, whole, said, scope) catch doubt {
      @skipped.push(Skipped { span: mention.span, doubt })
      is_left_out = takes_its_parts(sentence, mention, doubt, @memory.follows_left_out())
      Antecedent { is_listed: @is_listed_in_a_part(mention, scope), is_left_out }
    }

    var latest = Antecedent {
      ..antecedent,
      joint: mention.joint,
      form: mention.form,
      continues_list: mention.continues_list or scope.run_topic is not none,
      is_part: whole is not none,
      is_aside: mention.is_aside,
      is_asked: wishes.any(it => it.is_asked and mention.reaches(it.span)),
      opens_sentence: @memory.latest(at).all(it => it.is_left_out)
        or scope.run_topic is some(:title),
    }

    latest.together = latest.ended_list(@memory.in_sentence(), scope.place)
    @memory.add(latest)
    @uncounted = none
  }

  for at in first_new..@statements.size {
    unit = @statements[at].unit
    @statements[at].is_opening = @statements[..first_new].all(it => it.unit != unit)
    @statements[at].sites = @lines.sites()
  }

  for span in head_counts_in(sentence) + wished_zeros(sentence) {
    if mentions.any(it => it.number?.start == span.start) { continue }
    @skipped.push(Skipped { span, doubt: :not_a_head_count })
  }

  @uncounted = scopes.carried_on()
  @lines.set_topic(@topic_after(sentence, mentions, scopes.closing_group()))
}

// No line after a heading is an item of a line before it.
pub fn Narrative.end_lists(edit self) {
  @lines = Lines()
  @interrupt()
}

// No sentence after a question or its answer takes its words from the one before that.
pub fn Narrative.interrupt(edit self) { @last_sentence = [] }

// An item on a line of its own is read as if it came straight after the colon of the line above.
fn Narrative.take_up(edit self, sequel: Sequel, edit mentions: List<Mention>) {
  match sequel.topic {
    :counted(whole) => @memory.add(whole)
    :uncounted(group) if sequel.is_item => @uncounted = group
    else => {}
  }

  if not sequel.is_item or sequel.topic is :title {
    @memory.start_sentence()
  } else if not mentions.is_empty() {
    mentions[0].joint = :breakdown
  }
}

// As the share does in "Injured: 40% were men".
fn opens_under_group(mentions: [Mention], named: [Uncounted]) -> Bool {
  mentions is [first, ..]
    and first.joint == :breakdown
    and named.any(it => it.span.end <= first.span.start)
}

fn Narrative.topic_after(
  self,
  sentence: [Piece],
  mentions: [Mention],
  closing: Uncounted?,
) -> Topic {
  if closing is some(group) { return :uncounted(group) }
  counts = @memory.latest(mentions.size)
  last = counts.last_where(it => not it.is_aside) else return :title

  // "There are 3 blocks:" and "30 women told us:" are only titles. "We spoke to 30 women:" isn't.
  is_of_things =
    last.unit is none and not last.is_left_out and sentence.all(it => noun(it.word) is none)
  is_title = is_of_things or opens_quotation(sentence.filter(it => it.word != ":"))
  if is_title { :title } else { :counted(last) }
}

// Whether a number that wasn't read is an item in the breakdown of less than the whole site.
fn Narrative.is_listed_in_a_part(self, mention: Mention, scope: Scope) -> Bool {
  item = Description { has_subject: true, pointer: mention.pointer() }
  parent = (@parent_of(mention, item, scope) catch _ { return true }) else return true
  parent.is_listed and not parent.features.is_empty()
}

// Reads "of the children" in a question as it would be read in a statement.
pub fn Narrative.in_context(self, question: Description) -> Description {
  description = restate_question(question, @groups)
  if not description.is_definite { return description }
  unit = description.unit else :people
  subject = @memory.recall_in_question(description.subject, unit)
  if is_too_narrow(subject, description.subject, [description.predicate]) { return description }
  Description { ..description, subject }
}

fn Narrative.record(
  edit self,
  mention: Mention,
  broken_down: Antecedent?,
  said: [List<Feature>],
  scope: Scope,
) -> Antecedent {
  (stated, written) = match mention.sense {
    :count(amount, description) => (some(amount), copy description)
    :frame(amount, description) => (amount, copy description)
    :other => fail Doubt.not_a_head_count
  }

  if mention.doubt is some(doubt) { fail doubt }
  is_plain = written.features().is_empty() and scope.place.is_empty() and scope.uncounted is none
  if not mention.caption.unknown.all(label => @stands_for_site(label, is_plain)) {
    fail Doubt.unknown_label
  }

  twin = @twin_of(mention, written)
  description = if twin is some(other) {
    predicate = if written.predicate.is_empty() { other.predicate } else { written.predicate }
    Description { ..written, subject: other.subject, predicate }
  } else {
    written
  }

  parent = if twin is some(other) {
    Parent { unit: other.unit, features: other.parent, is_listed: other.is_listed }
  } else if broken_down is some(whole) and description.pointer is none {
    if whole.is_left_out { fail Doubt.no_antecedent }
    if whole.is_item and not description.is_only_site() { fail Doubt.unclear_whole }
    Parent { unit: whole.unit, features: whole.features(), is_listed: true }
  } else {
    @parent_of(mention, description, scope) else fail Doubt.no_antecedent
  }

  if description.is_only_site() and @counts_no_group(mention, stated, parent) {
    fail Doubt.no_antecedent
  }

  unit = unit_of(description, parent)
  is_item = @is_item(mention, description, parent)
  (predicate, pointer) = (restated(description.predicate, unit, @groups), description.pointer)
  named = telling(restated(description.subject, unit, @groups))
  recalled = if description.is_definite { @memory.recall(named, unit) } else { named }
  is_widened = is_too_narrow(recalled, named, said)
  subject = if is_widened { named } else { recalled }
  is_frame = mention.sense is :frame(_, _)
  counted = Antecedent {
    unit,
    parent: restated(parent.features, unit, @groups),
    subject,
    predicate,
    pointer,
    is_listed: parent.is_listed,
    is_item,
    is_widened,
    is_frame,
    is_at_site: description.is_at_site,
  }

  if stated is some(amount) {
    (features, whole) = @part_and_whole(counted, amount, scope.place)
    has_verb = description.has_verb and not predicate.is_empty()

    // The people of "IDPs: 3,400 people" are named by their label.
    names = description.names() + (scope.uncounted?.description?.names() else [])
    @statements.push(Statement {
      span: mention.span,
      number: mention.number,
      unit,
      amount,
      features,
      whole,
      has_verb,
      survey: mention.survey,
      named_as: status_among(names),
      lists: @memory.lists_behind(features),
    })
  }

  counted
}

// Whether the label is the site's name, or has the site's first count, of plain people or
// households. `is_plain` is said of the count that's being read.
fn Narrative.stands_for_site(self, label: [Piece], is_plain: Bool) -> Bool {
  names = @site_names else return false
  if names.any(name => is_name_of_site(label, name)) { return true }

  start = label[0].span.start
  if @statements.first() is some(first) {
    return first.is_total()
      and first.span.start > start
      and not @left_out_between(start, first.span.start)
  }

  is_plain and not @left_out_between(start, Int.max_value())
}

fn Narrative.left_out_between(self, start: Int, end: Int) -> Bool {
  @skipped.any(it => it.doubt == :unknown_label and start < it.span.start < end)
}

// The count at another site whose words this one leaves out, as the 300 does in "420 people in
// North, of whom 230 were children, and 300 in South".
fn Narrative.twin_of(self, mention: Mention, description: Description) -> Antecedent? {
  if not description.is_at_site or description.has_subject or description.pointer is not none {
    return none
  }

  in_sentence = @memory.in_sentence().filter(it => it.is_aside == mention.is_aside)
  twin = try match mention.joint {
    :conjunction | :semicolon => in_sentence.last_where(it => it.is_at_site)
    :comma => in_sentence.last()
    :start | :breakdown => none
  }

  if twin.is_at_site and not twin.is_frame { twin } else { none }
}

// Whether a number that says only where it is leaves unsaid what it counts there, as those of "74%
// of them in South", of "North: 6" alone and of a first "and 6 in South" do.
fn Narrative.counts_no_group(self, mention: Mention, amount: Amount?, parent: Parent) -> Bool {
  amount?.quantity is not some(:count(_))
    or (mention.is_labelled() and not parent.is_listed)
    or (mention.joint == :conjunction and @memory.in_sentence().is_empty())
}

fn Narrative.is_item(self, mention: Mention, description: Description, parent: Parent) -> Bool {
  previous = @memory.in_sentence().last_where(it => not it.is_aside) else return false
  if mention.joint is :start | :semicolon { return false }

  // "Of whom 100 were refugees" opens a list of who they were, and "of whom 40 were ill" doesn't.
  if mention.joint == :comma and (description.pointer is not none or previous.is_frame) {
    opening = description.predicate.first() else return false
    return opening.group.axes().all(axis => axis == age_axis)
  }

  stands_alone = mention.joint == :conjunction and description.has_subject
  parent.is_listed or previous.form == :later_verb or (previous.has_verb() and not stands_alone)
}

fn Narrative.part_and_whole(
  self,
  counted: Antecedent,
  amount: Amount,
  place: [Feature],
) -> (List<Feature>, List<Feature>) {
  Antecedent { parent, subject, predicate, .. } = counted
  if amount.quantity is :invalid { fail Doubt.not_whole }
  if amount.quantity is not :count(_) and predicate.is_empty() and not counted.is_listed {
    fail Doubt.no_antecedent
  }

  // "Another 250" of the group that was just counted can only be at another site.
  is_elsewhere = amount.quantity is :count(_)
    and not @lines.sites().is_empty()
    and @memory.earlier.last_where(it => not it.is_aside) is some(last)
    and is_same(group_of(last.features()), group_of(counted.features()))
  left_out = if amount.is_further and not is_elsewhere {
    @memory.all_but_the_last(parent + subject, amount)
  } else {
    []
  }

  // The share in "In tents: 40%" isn't of those in tents.
  around = place.filter(it => predicate.all(said => said.group != it.group)) + parent + left_out

  // In "half of them women", the noun names the part and not the whole.
  whole = if predicate.is_empty() { around } else { around + subject }
  (telling(around + subject + predicate), telling(whole))
}

// A count of people can't be a part of a group of households, or the other way round.
fn unit_of(description: Description, parent: Parent) -> Unit {
  needed = all_of(description.features()).leaves().filter_map(feature => feature.unit)
  inherited = if parent.is_listed or not parent.features.is_empty() { parent.unit } else { none }
  unit = description.unit
    else inherited
    else needed.first()
    else parent.unit
    else fail Doubt.no_antecedent
  if needed.any(other => other != unit) { fail Doubt.mixed_units }
  if parent.unit != unit and telling(parent.features).any(it => it.place is none) {
    fail Doubt.mixed_units
  }

  unit
}

// Returns none if the count leans on something that wasn't read as a head count.
fn Narrative.parent_of(self, mention: Mention, description: Description, scope: Scope) -> Parent? {
  if scope.uncounted is some(group) and leans_back(mention, description) {
    whole = group.description else fail Doubt.uncounted_whole
    return Parent { unit: whole.unit else :people, features: whole.features(), is_listed: true }
  }

  if description.pointer is some(pointer) { return @pointed_to(pointer, mention) }
  if scope.run_topic is some(topic) {
    return if topic is :counted(whole) { part_of(whole, description) } else { @at_top() }
  }

  if scope.uncounted is not none and mention.joint == :breakdown { return @at_top() }

  // After bare parts, the sentence goes on from their whole, unless it says more of the parts.
  is_rest = mention.sense is :count(rest, _) and rest.quantity is :all and rest.is_further
  sees_parts = is_rest or mention.joint == :breakdown
  in_sentence = @memory.in_sentence().filter(it => {
    (mention.is_aside or not it.is_aside) and (sees_parts or not it.is_part)
  })

  previous = in_sentence.last() else return @at_top()

  // What a survey found is no part of a count in its question.
  if previous.is_asked and description.has_subject and mention.form is :own_verb | :later_verb {
    return @at_top()
  }

  is_all = mention.sense is :count(amount, _) and amount.quantity is :all and not amount.is_further
  if mention.joint == :breakdown
      or description.is_only_site()
      or (is_all and not description.has_subject) {
    return part_of(previous, description)
  }

  // Counts that share a verb have the same whole.
  if mention.continues_list
      and previous.form == :later_verb
      and in_sentence.last_where(it => not it.continues_list) is some(first)
      and not first.subject.is_empty() {
    return Parent {
      unit: first.unit,
      features: if first.is_frame { first.features() } else { first.parent },
    }
  }

  // A count that has both a noun and a verb stands by itself, and any other carries on the list.
  is_sheltered = description.subject.any(it => it.place?.is_subject else false)
  stands_alone = description.has_subject
    and (has_own_predicate(mention, description) or is_sheltered or mention.joint == :semicolon)
  if previous.is_listed
      and not previous.is_frame
      and not stands_alone
      and mention.sense is not :frame(_, _) {
    return Parent { unit: try previous.unit, features: previous.parent, is_listed: true }
  }

  if not description.has_subject {
    is_said_of_it = mention.joint != :conjunction or description.has_verb or mention.is_finding
    is_only = in_sentence.size == 1 and is_said_of_it
    parent = try subject_left_out(previous, is_only)

    // After "The school shelters 200 people", "another 150" aren't in the school.
    if not mention.is_further() or previous.is_frame or not previous.predicate.is_empty() {
      return parent
    }

    features = parent.features.filter(it => {
      place = it.place else return true
      previous.parent.has(it) or not (place.is_subject or says_where(description.features()))
    })

    return Parent { ..parent, features }
  }

  if in_sentence.last_where(it => it.is_frame) is some(frame)
      and mention.joint != :semicolon
      and mention.sense is :count(_, _)
      and (previous.is_frame or not stands_alone or stays_in_frame(description, previous, frame)) {
    return Parent { unit: frame.unit, features: frame.features() }
  }

  @at_top()
}

// People and their households aren't parts of each other when the same is said of both.
fn part_of(whole: Antecedent, description: Description) -> Parent? {
  is_same_unit = (description.unit else whole.unit) == whole.unit
  features = whole.just_named().filter(it => {
    is_same_unit or not is_within(group_of(description.features()), it.households else it.group)
  })

  Parent { unit: try whole.unit, features, is_listed: true }
}

// Whether the count needs a whole from the words before it. After a colon, one with both a noun and
// a verb explains those words instead, and "of these 420 people" names its own whole.
fn leans_back(mention: Mention, description: Description) -> Bool {
  is_plain = description.has_subject and description.features().is_empty()
  if mention.sense is :frame(some(_), _) or (is_plain and description.pointer == :these) {
    return false
  }

  stands_alone = description.has_subject and has_own_predicate(mention, description)
  description.pointer is not none or (mention.joint == :breakdown and not stands_alone)
}

// What a label says of a count doesn't change whose part it is.
fn has_own_predicate(mention: Mention, description: Description) -> Bool {
  not description.predicate.is_empty() and mention.form != :label
}

// In "Among those in tents, 5 boys were ill and 9 women were ill", the women are in tents too. "And
// 90 people were ill" would be the site's, and so would those whom the frame rules out.
fn stays_in_frame(description: Description, previous: Antecedent, frame: Antecedent) -> Bool {
  previous.parent == frame.features()
    and not previous.subject.is_empty()
    and not description.subject.is_empty()
    and description.unit == frame.unit
    and not is_empty(group_of(frame.features() + description.features()))
}

// A count with no noun, as in "30 had no latrine", is of whatever the last sentence opened with.
fn Narrative.at_top(self) -> Parent {
  last = @memory.earlier.last_where(it => not it.is_aside and not it.is_left_out)
    else return Parent { unit: :people }
  opener = @memory.earlier.last_where(it => it.opens_sentence and not it.is_left_out) else last
  Parent { unit: if last.unit is none { none } else { opener.unit } }
}

fn Narrative.pointed_to(self, pointer: Pointer, mention: Mention) -> Parent? {
  last = try @memory.earlier.last_where(it => {
    mention.is_aside or not it.is_aside or (pointer == :which and it.unit == :households)
  })

  means_list = pointer is :these | :them and not mention.is_aside and mention.form != :bare
  previous = if means_list { @memory.whole_of_list(last) else last } else { last }

  // In "230 of them were children and 90 of them were ill", both are parts of the same whole.
  is_parallel = previous.pointer is not none
    and (mention.joint == :conjunction or (pointer == :them and previous.pointer == :them))
  features = if is_parallel {
    previous.parent
  } else if means_list {
    previous.with_its_list()
  } else {
    previous.just_named()
  }

  Parent { unit: try previous.unit, features, is_listed: true }
}

// In "30 children were ill and 12 were injured", the 12 are children. In "110 women and 80 men; 12
// were injured", they aren't taken for men.
fn subject_left_out(previous: Antecedent, is_only: Bool) -> Parent? {
  subject = if previous.form == :own_verb and previous.together is some(all) {
    (all.subject + all.shared).filter(it => not previous.predicate.has(it))
  } else {
    previous.subject
  }

  is_topic = is_only or previous.is_frame or not previous.predicate.is_empty()
  Parent {
    unit: try previous.unit,
    features: previous.parent + if is_topic { subject } else { [] },
  }
}
