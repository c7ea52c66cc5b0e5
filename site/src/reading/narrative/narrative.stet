// Turns a section's sentences into statements, one sentence at a time.
import ../doubts/back_references { with_of_these }
import ../doubts/doubts {
  Doubt, Skipped, Stretch, doubt_below, mark_doubts, takes_its_parts, unmentioned_counts,
}
import ../doubts/presumptions { Presumptions }
import ../doubts/wishes { Wish, wishes_in, with_findings_apart }
import ../labels/captions { Caption }
import ../labels/labelling { opens_with_label }
import ../labels/titles { is_name_of_site }
import ../mentions/mentions { Mention, find_mentions, said_of_subject }
import ../mentions/openings { with_among }
import ../mentions/uncounted { Uncounted, find_uncounted, opens_quotation }
import ../phrases/descriptions { Description }
import ../rereading/hindsight { Hindsight }
import ../rereading/surveys { mark_surveys }
import ../rereading/total_groups { restate_question }
import ../statements { Statement }
import ../words/pieces { Piece }
import ../words/vocabulary { noun }
import ./antecedents { Antecedent }
import ./lines { Handover, Layout, Lines, Sequel, Topic }
import ./memory { Memory, is_too_narrow }
import ./parents { is_listed_in_a_part }
import ./placing { Placed, part_and_whole, place_count }
import ./scopes { Scope, Scopes }

pub type Narrative {
  pub readonly statements: List<Statement> = [],
  pub readonly skipped: List<Skipped> = [],
  pub readonly presumptions: Presumptions,
  memory: Memory = Memory(),
  carried: Uncounted? = none,  // A group that an earlier sentence named after the last number.
  lines: Lines = Lines(),
  last_sentence: List<Piece> = [],  // It's empty after an item of a list, a heading or a question.
  known: Hindsight,
}

pub fn Narrative.new(known: Hindsight = Hindsight {}) -> Narrative {
  Narrative { presumptions: Presumptions(known.trusted), known }
}

// A sentence whose counts are ready to be read.
data Sentence {
  pieces: [Piece],
  mentions: [Mention],
  wishes: [Wish],
  sites: [Text],         // Those that it names, or that a line or a heading over it does.
  first_statement: Int,  // How many statements the earlier sentences gave.
}

// `sites` are those that the sentence names, or that its headings do. `says_all_sites` is set if
// words such as "across all sites" were taken out of it.
pub fn Narrative.read(
  edit self,
  written: [Piece],
  layout: Layout = Layout {},
  sites: [Text] = [],
  says_all_sites: Bool = false,
) {
  pieces = with_among(with_of_these(with_findings_apart(written)))
  sequel = @lines.enter(Layout { ..layout, is_labelled: opens_with_label(pieces) })
  var (mentions, caption) = @mentions_in(pieces, sequel)
  (wishes, named) = (wishes_in(pieces), find_uncounted(pieces))

  has_whole = sequel.is_part() or says_all_sites or opens_under_group(mentions, named)
  stretches = wishes.map(it => Stretch { span: it.span, doubt: :not_a_fact })
    + @presumptions.unclear_in(pieces, mentions, has_whole)
  mark_doubts(edit mentions, stretches, sequel.above.doubt)

  (named_sites, first_statement) = (sequel.above.sites + sites, @statements.size)
  sentence = Sentence { pieces, mentions, wishes, sites: named_sites, first_statement }
  carried = @take_up(sequel, mentions)
  var scopes = Scopes(pieces, mentions, named, carried, sequel.item_of())
  for at in 0..mentions.size { @read_mention(sentence, at, edit scopes) }

  @skipped.extend(unmentioned_counts(pieces, mentions))

  // The rest is for later sentences, and its order doesn't matter.
  topic = @topic_after(sentence, scopes.closing_group())
  @lines.hand_down(Handover { topic, sites, doubt: doubt_below(pieces, stretches), caption })
  @presumptions.pass(pieces, mentions, sequel.is_part())
  @carried = scopes.carried_on()
  @last_sentence = if sequel.is_item { [] } else { pieces }
}

// No line after a heading is an item of a line before it.
pub fn Narrative.end_lists(edit self) {
  @lines = Lines()
  @interrupt()
}

// No sentence after a question or its answer takes its words from the one before that.
pub fn Narrative.interrupt(edit self) { @last_sentence = [] }

// Reads "of the children" in a question as it would be read in a statement.
pub fn Narrative.in_context(self, question: Description) -> Description {
  description = restate_question(question, @known.groups)
  if not description.is_definite { return description }
  unit = description.unit else :people
  subject = @memory.recall_in_question(description.subject, unit)
  if is_too_narrow(subject, description.subject, [description.predicate]) { return description }
  Description { ..description, subject }
}

// An item on a line of its own is read as if it came straight after the colon of the line above.
fn Narrative.mentions_in(self, sentence: [Piece], sequel: Sequel) -> (List<Mention>, Caption) {
  before: [Piece] = if sequel.is_item { [] } else { @last_sentence[..] }
  var (mentions, below) = find_mentions(sentence, before: before, above: sequel.above.caption)
  mark_surveys(edit mentions, @statements, @known.totals?.by_unit else [])
  if sequel.is_part() and not mentions.is_empty() and not carries_on(mentions) {
    mentions[0].joint = :breakdown
  }

  (mentions, below)
}

// "The rest were women" carries on from the sentence before, whatever line it's on.
fn carries_on(mentions: [Mention]) -> Bool { mentions is [first, ..] and first.is_further() }

// As the share does in "Injured: 40% were men".
fn opens_under_group(mentions: [Mention], named: [Uncounted]) -> Bool {
  mentions is [first, ..]
    and first.joint == :breakdown
    and named.any(it => it.span.end <= first.span.start)
}

// Has the memory end with the count that the sentence goes on from. Returns the group that it goes
// on from instead, if that wasn't counted.
fn Narrative.take_up(edit self, sequel: Sequel, mentions: [Mention]) -> Uncounted? {
  if not carries_on(mentions) {
    if sequel.above.topic is :counted(whole) { @memory.add(whole) }
    if not sequel.is_part() { @memory.start_sentence() }
    if sequel.is_item and sequel.above.topic is :uncounted(group) { return group }
  }

  if mentions is [first, ..] and first.pointer() is none { none } else { @carried }
}

// Adds a statement or a skipped number, and remembers it either way.
fn Narrative.read_mention(edit self, sentence: Sentence, at: Int, edit scopes: Scopes) {
  mention = sentence.mentions[at]
  @memory.pass_over_parts_of_place(mention)
  scope = scopes.next(sentence.pieces, sentence.mentions, @memory)
  whole = @memory.broken_down_by(mention, sentence.mentions[at + 1..])
  count = @record(sentence, at, whole, scope) catch doubt { @skip(sentence, mention, scope, doubt) }
  var latest = Antecedent {
    ..count,
    joint: mention.joint,
    form: mention.form,
    continues_list: mention.continues_list or scope.run_topic is not none,
    is_part: whole is not none,
    is_aside: mention.is_aside,
    is_asked: sentence.wishes.any(it => it.is_asked and mention.reaches(it.span)),
    opens_sentence: @memory.latest(at).all(it => it.is_left_out) or scope.run_topic is some(:title),
  }

  latest.together = latest.ended_list(@memory.in_sentence(), scope.place)
  @memory.add(latest)
}

fn Narrative.skip(
  edit self,
  sentence: Sentence,
  mention: Mention,
  scope: Scope,
  doubt: Doubt,
) -> Antecedent {
  @skipped.push(Skipped { span: mention.span, doubt })
  Antecedent {
    is_listed: is_listed_in_a_part(mention, scope, @memory),
    is_left_out: takes_its_parts(sentence.pieces, mention, doubt, @memory.follows_left_out()),
  }
}

// Adds the mention's statement, if it has a number, or fails with the reason to skip it.
fn Narrative.record(
  edit self,
  sentence: Sentence,
  at: Int,
  broken_down: Antecedent?,
  scope: Scope,
) -> Antecedent {
  written = sentence.mentions[at]
  as_part = broken_down.map(_ => Mention { ..written, sense: written.as_part else :other })
  mention: read Mention = as_part else written
  description = mention.description() else fail Doubt.not_a_head_count
  if mention.doubt is some(doubt) { fail doubt }
  is_plain =
    description.features().is_empty() and scope.place.is_empty() and scope.uncounted is none
  if not mention.unknown_labels.all(label => @stands_for_site(label, is_plain)) {
    fail Doubt.unknown_label
  }

  said = said_of_subject(sentence.mentions[at..])
  Placed { count, unit, has_verb, named_as } =
    place_count(mention, said, broken_down, scope, @memory, @known.groups)
  amount = mention.amount() else return count
  (features, whole) = part_and_whole(count, amount, scope.place, sentence.sites, @memory)
  is_opening = @statements[..sentence.first_statement].all(it => it.unit != unit)
  @statements.push(Statement {
    span: mention.span,
    number: mention.number,
    unit,
    amount,
    features,
    whole,
    has_verb,
    survey: mention.survey,
    is_opening,
    sites: sentence.sites,
    named_as,
    lists: @memory.lists_behind(features),
  })

  count
}

// Whether the label is the site's name, or has the site's first count, of plain people or
// households. `is_plain` is said of the count that's being read.
fn Narrative.stands_for_site(self, label: [Piece], is_plain: Bool) -> Bool {
  names = @known.own_names
  if names.is_empty() { return false }  // No label stands for the summary.
  if names.any(name => is_name_of_site(label, name)) { return true }

  start = label[0].span.start
  if @statements.first() is some(first) {
    return first.is_total()
      and first.span.start > start
      and not @left_out_between(start, first.span.start)
  }

  is_plain and not @left_out_between(start, Int.max_value())
}

fn Narrative.left_out_between(self, start: Int, end: Int) -> Bool {
  @skipped.any(it => it.doubt == :unknown_label and start < it.span.start < end)
}

// What the lines under the sentence would be parts of. `closing` is a group that it ends by naming.
fn Narrative.topic_after(self, sentence: Sentence, closing: Uncounted?) -> Topic {
  if closing is some(group) { return :uncounted(group) }
  Sentence { pieces, mentions, .. } = sentence
  last = @memory.latest(mentions.size).last_where(it => not it.is_aside) else return :title

  // "There are 3 blocks:" and "30 women told us:" are only titles. "We spoke to 30 women:" isn't.
  is_of_things =
    last.unit is none and not last.is_left_out and pieces.all(it => noun(it.word) is none)
  is_title = is_of_things or opens_quotation(pieces.filter(it => it.word != ":"))
  if is_title { :title } else { :counted(last) }
}
