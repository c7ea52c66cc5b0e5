// Works out which earlier count each new one is a part of, from "of whom", "including", "the
// children" and the like.
import ../counting/nesting { is_same }
import ../counting/units { Unit }
import ./amounts { Amount }
import ./antecedents { Antecedent }
import ./back_references { with_of_these }
import ./descriptions { Description }
import ./doubts { Doubt, Skipped, Stretch, doubt_below, mark_doubts, takes_its_parts }
import ./features { Feature, all_of, group_of, telling }
import ./head_counts { head_counts_in }
import ./labels { opens_with_label }
import ./lines { Layout, Lines, Sequel, Topic }
import ./memory { Memory, is_too_narrow }
import ./mentions { Mention, find_mentions, said_of_subject }
import ./openings { with_among }
import ./parents { is_listed_in_a_part }
import ./pieces { Piece }
import ./placing { Placed, place_count }
import ./presumptions { Presumptions }
import ./scopes { Scope, Scopes }
import ./surveys { Total, mark_surveys }
import ./titles { is_name_of_site }
import ./tokens { Span }
import ./total_groups { Status, TotalGroup, restate_question }
import ./uncounted { Uncounted, find_uncounted, opens_quotation }
import ./vocabulary { noun }
import ./wishes { wished_zeros, wishes_in, with_findings_apart }

// Says how many have all of the features. `whole` is what a share or an "all" is taken of.
pub data Statement {
  span: Span,
  number: Span?,
  unit: Unit,
  amount: Amount,
  features: List<Feature>,
  whole: List<Feature>,
  has_verb: Bool,
  survey: Feature? = none,  // Set after "We surveyed", whether or not that made it a part.
  is_opening: Bool = true,  // No earlier sentence has a count in its unit.
  // The headings of the sites that it may be about, if it's in the summary.
  sites: List<Text> = [],
  named_as: Status? = none,  // Set for "300 refugees", and not for "300 people are refugees".
  lists: List<List<Feature>> = [],  // Each list of counts that it's a part of, taken together.
}

pub fn Statement.is_total(self) -> Bool { @features.is_empty() and @amount.quantity is :count(_) }

// Those of whom an "all" would be untrue: the girls who weren't ill, for "All of the girls were
// ill".
pub fn Statement.exceptions(self) -> List<Feature> {
  @whole + [all_of(@features[@whole.size..]).negated()]
}

pub type Narrative {
  pub readonly statements: List<Statement> = [],
  pub readonly skipped: List<Skipped> = [],
  pub readonly presumptions: Presumptions,
  memory: Memory = Memory(),
  uncounted: Uncounted? = none,  // Set if a group has been named since the last number.
  lines: Lines = Lines(),
  last_sentence: List<Piece> = [],  // It's empty after an item of a list, a heading or a question.
  totals: List<Total>,
  groups: List<TotalGroup>,
  site_names: List<List<Piece>>?,
}

// `totals` and `groups` are the site's, where they're known from an earlier reading. `trusted` are
// the presumptions that it bore out. `site_names` are what it's called, and the summary has none.
pub fn Narrative.new(
  totals: [Total] = [],
  groups: [TotalGroup] = [],
  trusted: List<Span>? = none,
  site_names: List<List<Piece>>? = none,
) -> Narrative {
  Narrative { presumptions: Presumptions(trusted), totals, groups, site_names }
}

// `sites` are those that the sentence names, or that its headings do. `says_all_sites` is set if
// words such as "across all sites" were taken out of it.
pub fn Narrative.read(
  edit self,
  written: [Piece],
  layout: Layout = Layout {},
  sites: [Text] = [],
  says_all_sites: Bool = false,
) {
  sentence = with_among(with_of_these(with_findings_apart(written)))
  sequel = @lines.enter(Layout { ..layout, is_labelled: opens_with_label(sentence) })
  before = if sequel.is_item { [] } else { @last_sentence }
  var (mentions, below) = find_mentions(sentence, before: before, above: @lines.caption())
  @lines.set_caption(below)
  @last_sentence = if sequel.is_item { [] } else { sentence }
  mark_surveys(edit mentions, @statements, @totals)
  first_new = @statements.size

  // "The rest were women" carries on from the sentence before.
  carries_on = mentions.first()?.is_further() else false
  if mentions.first() is some(first) and first.pointer() is none { @uncounted = none }
  @lines.set_sites(sites)
  if not carries_on { @take_up(sequel, edit mentions) }

  named = find_uncounted(sentence)
  is_part = sequel.is_item and sequel.topic is not :title
  has_whole = is_part or says_all_sites or opens_under_group(mentions, named)
  wishes = wishes_in(sentence)
  stretches = wishes.map(it => Stretch { span: it.span, doubt: :not_a_fact })
    + @presumptions.unclear_in(sentence, mentions, has_whole)
  mark_doubts(edit mentions, stretches, @lines.doubt())
  @lines.set_doubt(doubt_below(sentence, stretches))
  @presumptions.pass(sentence, mentions, is_part)

  above: Topic = if sequel.is_item { sequel.topic } else { :title }
  var scopes = Scopes(sentence, mentions, named, @uncounted.take(), above)
  for at, mention in mentions {
    @memory.pass_over_parts_of_place(mention)
    scope = scopes.next(sentence, mentions, @memory)
    whole = @memory.broken_down_by(mention, mentions[at + 1..])
    sense = if whole is none { mention.sense } else { mention.as_part else :other }
    said = said_of_subject(mentions[at..])
    antecedent = @record(Mention { ..mention, sense }, whole, said, scope) catch doubt {
      @skipped.push(Skipped { span: mention.span, doubt })
      is_left_out = takes_its_parts(sentence, mention, doubt, @memory.follows_left_out())
      Antecedent { is_listed: is_listed_in_a_part(mention, scope, @memory), is_left_out }
    }

    var latest = Antecedent {
      ..antecedent,
      joint: mention.joint,
      form: mention.form,
      continues_list: mention.continues_list or scope.run_topic is not none,
      is_part: whole is not none,
      is_aside: mention.is_aside,
      is_asked: wishes.any(it => it.is_asked and mention.reaches(it.span)),
      opens_sentence: @memory.latest(at).all(it => it.is_left_out)
        or scope.run_topic is some(:title),
    }

    latest.together = latest.ended_list(@memory.in_sentence(), scope.place)
    @memory.add(latest)
    @uncounted = none
  }

  for at in first_new..@statements.size {
    unit = @statements[at].unit
    @statements[at].is_opening = @statements[..first_new].all(it => it.unit != unit)
    @statements[at].sites = @lines.sites()
  }

  for span in head_counts_in(sentence) + wished_zeros(sentence) {
    if mentions.any(it => it.number?.start == span.start) { continue }
    @skipped.push(Skipped { span, doubt: :not_a_head_count })
  }

  @uncounted = scopes.carried_on()
  @lines.set_topic(@topic_after(sentence, mentions, scopes.closing_group()))
}

// No line after a heading is an item of a line before it.
pub fn Narrative.end_lists(edit self) {
  @lines = Lines()
  @interrupt()
}

// No sentence after a question or its answer takes its words from the one before that.
pub fn Narrative.interrupt(edit self) { @last_sentence = [] }

// An item on a line of its own is read as if it came straight after the colon of the line above.
fn Narrative.take_up(edit self, sequel: Sequel, edit mentions: List<Mention>) {
  match sequel.topic {
    :counted(whole) => @memory.add(whole)
    :uncounted(group) if sequel.is_item => @uncounted = group
    else => {}
  }

  if not sequel.is_item or sequel.topic is :title {
    @memory.start_sentence()
  } else if not mentions.is_empty() {
    mentions[0].joint = :breakdown
  }
}

// As the share does in "Injured: 40% were men".
fn opens_under_group(mentions: [Mention], named: [Uncounted]) -> Bool {
  mentions is [first, ..]
    and first.joint == :breakdown
    and named.any(it => it.span.end <= first.span.start)
}

fn Narrative.topic_after(
  self,
  sentence: [Piece],
  mentions: [Mention],
  closing: Uncounted?,
) -> Topic {
  if closing is some(group) { return :uncounted(group) }
  counts = @memory.latest(mentions.size)
  last = counts.last_where(it => not it.is_aside) else return :title

  // "There are 3 blocks:" and "30 women told us:" are only titles. "We spoke to 30 women:" isn't.
  is_of_things =
    last.unit is none and not last.is_left_out and sentence.all(it => noun(it.word) is none)
  is_title = is_of_things or opens_quotation(sentence.filter(it => it.word != ":"))
  if is_title { :title } else { :counted(last) }
}

// Reads "of the children" in a question as it would be read in a statement.
pub fn Narrative.in_context(self, question: Description) -> Description {
  description = restate_question(question, @groups)
  if not description.is_definite { return description }
  unit = description.unit else :people
  subject = @memory.recall_in_question(description.subject, unit)
  if is_too_narrow(subject, description.subject, [description.predicate]) { return description }
  Description { ..description, subject }
}

// Adds the mention's statement, if it has a number, or fails with the reason to skip it.
fn Narrative.record(
  edit self,
  mention: Mention,
  broken_down: Antecedent?,
  said: [List<Feature>],
  scope: Scope,
) -> Antecedent {
  description = mention.description() else fail Doubt.not_a_head_count
  if mention.doubt is some(doubt) { fail doubt }
  is_plain =
    description.features().is_empty() and scope.place.is_empty() and scope.uncounted is none
  if not mention.caption.unknown.all(label => @stands_for_site(label, is_plain)) {
    fail Doubt.unknown_label
  }

  Placed { count, unit, has_verb, named_as } =
    place_count(mention, said, broken_down, scope, @memory, @groups)
  amount = mention.amount() else return count
  (features, whole) = @part_and_whole(count, amount, scope.place)
  @statements.push(Statement {
    span: mention.span,
    number: mention.number,
    unit,
    amount,
    features,
    whole,
    has_verb,
    survey: mention.survey,
    named_as,
    lists: @memory.lists_behind(features),
  })

  count
}

// Whether the label is the site's name, or has the site's first count, of plain people or
// households. `is_plain` is said of the count that's being read.
fn Narrative.stands_for_site(self, label: [Piece], is_plain: Bool) -> Bool {
  names = @site_names else return false
  if names.any(name => is_name_of_site(label, name)) { return true }

  start = label[0].span.start
  if @statements.first() is some(first) {
    return first.is_total()
      and first.span.start > start
      and not @left_out_between(start, first.span.start)
  }

  is_plain and not @left_out_between(start, Int.max_value())
}

fn Narrative.left_out_between(self, start: Int, end: Int) -> Bool {
  @skipped.any(it => it.doubt == :unknown_label and start < it.span.start < end)
}

fn Narrative.part_and_whole(
  self,
  counted: Antecedent,
  amount: Amount,
  place: [Feature],
) -> (List<Feature>, List<Feature>) {
  Antecedent { parent, subject, predicate, .. } = counted
  if amount.quantity is :invalid { fail Doubt.not_whole }
  if amount.quantity is not :count(_) and predicate.is_empty() and not counted.is_listed {
    fail Doubt.no_antecedent
  }

  // "Another 250" of the group that was just counted can only be at another site.
  is_elsewhere = amount.quantity is :count(_)
    and not @lines.sites().is_empty()
    and @memory.earlier.last_where(it => not it.is_aside) is some(last)
    and is_same(group_of(last.features()), group_of(counted.features()))
  left_out = if amount.is_further and not is_elsewhere {
    @memory.all_but_the_last(parent + subject, amount)
  } else {
    []
  }

  // The share in "In tents: 40%" isn't of those in tents.
  around = place.filter(it => predicate.all(said => said.group != it.group)) + parent + left_out

  // In "half of them women", the noun names the part and not the whole.
  whole = if predicate.is_empty() { around } else { around + subject }
  (telling(around + subject + predicate), telling(whole))
}
