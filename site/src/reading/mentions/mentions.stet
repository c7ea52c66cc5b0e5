// Finds the counts in one sentence, without yet asking which earlier count each is a part of.
import ../clauses/clauses { Clause, Form, Joint, split_clauses }
import ../clauses/ellipses { complete }
import ../clauses/short_verbs { short_verb, with_full_verbs }
import ../doubts/doubts { Doubt }
import ../labels/captions { Caption, add_captions }
import ../labels/labels { Label }
import ../labels/runs { Run, run_of }
import ../phrases/descriptions { Description, Pointer, pointer_of, read_description }
import ../phrases/features { Feature }
import ../phrases/leads { is_finding, lead_of, read_lead, survey_in }
import ../phrases/predicates { main_verb, read_predicate }
import ../phrases/settings { is_dwelling, is_only_setting }
import ../words/amounts { Amount }
import ../words/hedges { has_hedge, is_guess, with_hedge }
import ../words/pieces { Piece, has_amount, span_of, word_of }
import ../words/tokens { Span }
import ../words/vocabulary { is_partitive }
import ./openings { has_unread_opening }

pub type Sense =
  | count(Amount, Description)
  | frame(Amount?, Description)  // "Of the 230 children, …", within which the next counts fall.
  | other                        // A number that isn't a head count.

pub data Mention {
  span: Span,
  number: Span?,    // It's none for a frame such as "Of the children".
  clause: Int = 0,  // The position of its clause in the sentence.
  joint: Joint,
  follows_comma: Bool,  // As with ", and".
  is_aside: Bool,
  form: Form,
  continues_list: Bool,
  sense: Sense,
  survey: Feature?,
  is_finding: Bool,
  as_part: Sense?,  // A bare count's sense if it's a part, when the sentence's lead doesn't matter.
  doubt: Doubt?,  // Set if the words around it leave no telling who was counted.
  label: Label? = none,  // The one just before it.
  run: Run? = none,  // Set if it has a label, and doesn't go on from the words before that.
  unknown_labels: List<List<Piece>> = [],  // Those over it that leave no telling who is meant.
}

pub fn Mention.amount(self) -> Amount? {
  if @sense is :count(amount, _) | :frame(some(amount), _) { amount } else { none }
}

pub fn Mention.description(self) -> read Description? {
  if @sense is :count(_, description) | :frame(_, description) { description } else { none }
}

pub fn Mention.pointer(self) -> Pointer? { @description()?.pointer }

pub fn Mention.is_all(self) -> Bool { @sense is :count(amount, _) and amount.quantity is :all }

pub fn Mention.is_further(self) -> Bool { @sense is :count(amount, _) and amount.is_further }

// Its label, if it has words of its own too, as "missing: 12 boys" has.
pub fn Mention.worded_label(self) -> Span? {
  if @label?.figure == :worded { @label?.span } else { none }
}

// As "Men: 80" does, whose label became its words.
pub fn Mention.starts_before_number(self) -> Bool {
  @number is some(number) and @span.start < number.start
}

// Whether its number, or what's said after that, is among the words at `span`.
pub fn Mention.reaches(self, span: Span) -> Bool {
  span.overlaps(Span { ..@span, start: @number?.start else @span.start })
}

// `before` is the sentence that this one carries on from, if any, and `above` is the caption that
// it's under. Also returns the caption for any lines under it.
pub fn find_mentions(
  sentence: [Piece],
  before: [Piece] = [],
  above: Caption = Caption {},
) -> (List<Mention>, Caption) {
  written = with_full_verbs(split_clauses(sentence), before)
  var clauses = complete(written)
  captions = add_captions(edit clauses, written, above)
  mentions = clauses.map(clause => read_clause(clause))
  has_place = not opening_place(sentence).is_empty()
  var found = List<Mention>()
  for at, in_clause in mentions {
    is_unclear = has_unread_opening(clauses, mentions, at, has_place)
    label = if at > 0 { clauses[at - 1].label } else { none }
    run = if label is none { none } else { run_behind(clauses, at - 1) }
    unknown_labels = captions.of_clauses[at].unknown
    found.extend(in_clause.map(it => {
      doubt: Doubt? = if is_unclear { :unread_opening } else { it.doubt }
      Mention { ..it, clause: at, label, run, unknown_labels, doubt }
    }))
  }

  (found, captions.below)
}

// The run of the label at `at`, unless its figure just goes on from the words before it.
fn run_behind(clauses: [Clause], at: Int) -> Run? {
  run = run_of(clauses, at)
  is_plain = at == 0 or clauses[at].label?.figure == :bare
  if run == :from(at) and is_plain { none } else { run }
}

// The place that opens a sentence such as "In the school, 40 people were ill".
pub fn opening_place(sentence: [Piece]) -> List<Feature> {
  if word_of(sentence, 0) is not "in" | "at" { return [] }
  end = sentence.find_where(it => it.is_amount() or it.word is "," | ":" | "we" | "there")
    else return []
  opening = [sentence[0].reworded(sentence[0].word)] + sentence[1..end]

  // "In addition" and "At night" name no group.
  has_homes = opening.any(it => is_dwelling(it.word))
  read_predicate(opening)
    .filter(it => has_homes or it.place is not none or it.households is not none)
}

// What the sentence says of the first mention's subject, there and in each count that leans on it.
pub fn said_of_subject(mentions: [Mention]) -> List<List<Feature>> {
  var said = List<List<Feature>>()
  for at, mention in mentions {
    :count(_, description) = mention.sense else {
      if at == 0 { continue }
      break
    }

    has_noun_and_verb = mention.form is :own_verb | :later_verb
      and description.has_subject
      and description.pointer is none
    is_tied =
      at == 0 or mentions[at - 1].sense is :frame(_, _) or mentions[at - 1].form == :later_verb
    if has_noun_and_verb and not is_tied { break }
    said.push(description.features())
  }

  said
}

fn read_clause(clause: Clause) -> List<Mention> {
  pieces = if clause.pieces[0].word == "out" { clause.pieces[1..] } else { clause.pieces[..] }
  if read_frame(pieces) is some(frame) { return [mention_in(clause, pieces[1..], frame)] }

  var others = List<Mention>()
  for at, piece in pieces {
    :amount(amount) = piece.meaning else continue
    (lead, rest) = (pieces[..at], pieces[at + 1..])
    if read_part_of_whole(clause, piece, rest) is some(both) { return both }
    if read_count(lead, amount, rest) is some(description) {
      said = if clause.unsure_verb is none {
        description
      } else {
        description.with_modifiers_said()
      }

      return [mention_in(clause, pieces[at..], :count(amount, said))]
    }

    // A stray "all" or a "(55%)" isn't worth a remark.
    if amount.quantity is :count(_) or rest.size > 1 {
      others.push(mention_in(clause, pieces[at..at + 1 + thing_size(rest)], :other))
    }
  }

  others
}

// How many of the words after a number name what it counts, as "of the wells" does.
pub fn thing_size(pieces: [Piece]) -> Int {
  at = pieces.find_where(piece => piece.word is not "of" | "the") else return 0
  if pieces[at].is_amount() { 0 } else { at + 1 }
}

// `pieces` are the words that state it, of which the first number is its own.
fn mention_in(clause: Clause, pieces: [Piece], sense: Sense) -> Mention {
  (span, number) = (span_of(pieces), pieces.first_where(it => it.is_amount()))
  Clause { joint, follows_comma, is_aside, form, continues_list, .. } = clause
  survey = survey_in(lead_of(clause.pieces))
  Mention {
    span,
    number: number?.span,
    joint,
    follows_comma,
    is_aside,
    form,
    continues_list,
    sense,
    survey,
    is_finding: is_finding(lead_of(clause.pieces)),
    as_part: read_as_part(clause),
    doubt: doubt_in(clause, if sense is :other { clause.pieces[..] } else { pieces }),
  }
}

fn doubt_in(clause: Clause, said: [Piece]) -> Doubt? {
  if has_hedge(said) { return :not_a_fact }
  if short_verb(said, clause.runs_on) is not none { return :missing_words }
  if clause.pieces.any(it => it.meaning is :gap) { :unclear_list } else { none }
}

fn read_as_part(clause: Clause) -> Sense? {
  if clause.form != :bare { return none }
  at = try clause.pieces.find_where(it => it.is_amount())
  :amount(amount) = clause.pieces[at].meaning else return none
  description = try read_description(clause.pieces[at + 1..])

  // The share in "23 children were ill, 10% of the children" has a whole of its own.
  if description.is_definite and amount.quantity is not :count(_) { return none }
  :count(amount, description)
}

pub fn read_frame(pieces: [Piece]) -> Sense? {
  if not is_partitive(word_of(pieces, 0)) { return none }
  at = if word_of(pieces, 1) == "the" { 2 } else { 1 }
  of = pieces[0].reworded("of")
  if (try pieces.get(at)).meaning is :amount(amount) {
    return :frame(amount, try read_description([of] + pieces[1..at] + pieces[at + 1..]))
  }

  if has_amount(pieces) { none } else { :frame(none, try read_description([of] + pieces[1..])) }
}

// Reads "60 of the 230 children were ill" as "Of the 230 children, 60 were ill".
fn read_part_of_whole(clause: Clause, first: Piece, rest: [Piece]) -> List<Mention>? {
  :amount(amount) = first.meaning else return none
  start = if word_of(rest, 0) == "out" { 1 } else { 0 }
  verb = with_hedge(rest, try main_verb(rest))
  :frame(some(total), whole) = try read_frame(rest[start..verb]) else return none
  part = Sense.count(amount, Description { predicate: read_predicate(rest[verb..]) })
  joint: Joint = if clause.joint == :start { :start } else { :comma }
  [
    mention_in(clause, rest[start + 1..verb], :frame(total, whole)),
    Mention { ..mention_in(clause, [first] + rest, part), joint },
  ]
}

fn read_count(lead: [Piece], amount: Amount, rest: [Piece]) -> Description? {
  if is_guess(rest) { return none }

  is_population = lead.any(piece => piece.word == "population") and is_only_setting(rest)
  var description = if is_population {
    Description { unit: :people, has_subject: true }
  } else {
    try read_description(rest)
  }

  if is_partitive(word_of(lead, 0)) and pointer_of(word_of(lead, 1)) is some(pointer) {
    return Description { ..description, pointer }
  }

  match read_lead(lead) {
    :counting => {}
    :narrowing(feature) => description.narrow(feature, amount)
    :neutral => if description.predicate.is_empty() { return none }
    :not_counting => return none
  }

  description
}
