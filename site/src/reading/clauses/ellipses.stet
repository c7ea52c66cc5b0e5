// Gives each clause the words that it shares with another, so that it can be read by itself.
import ../../counting/range { Range }
import ../mentions/uncounted { describe_group }
import ../phrases/leads { lead_of, opens_subject, read_lead, survey_in }
import ../phrases/predicates { main_verb, own_verb, read_predicate }
import ../phrases/shelters { with_shelter_words }
import ../phrases/subjects { read_noun_phrase, read_subject }
import ../words/amounts { Amount }
import ../words/hedges { is_hedge }
import ../words/pieces { Piece, has_amount, span_of, word_of }
import ../words/verbs { is_sure_verb }
import ../words/vocabulary { is_be, is_partitive }
import ./bare_counts { find_bare_counts, is_ending, may_share_verb }
import ./clauses { Clause, Form }
import ./unsure_verbs { unsure_verb }

pub fn complete(written: [Clause]) -> List<Clause> {
  sheltered = with_shelters(written)
  var clauses = List.filled_by(written.size, at => with_words_after_homes(sheltered, at))
  for at in 0..clauses.size { clauses[at].unsure_verb = unsure_verb(clauses, at) }

  counts = clauses.map(it => Clause { ..it, pieces: as_zero(it.pieces) else it.pieces })
  bare = find_bare_counts(counts)
  List.filled_by(clauses.size, at => {
    var pieces = as_zero(clauses[at].pieces) else completed(clauses, at, bare.has(at))
    if has_exception(clauses, at) { pieces = pieces.map(it => with_exception(it)) }
    form: Form = if bare.has(at) {
      :bare
    } else if verb_of(counts[at]) is not none {
      :own_verb
    } else if own_verb(pieces) is not none {
      :later_verb
    } else {
      :verbless
    }

    Clause { ..clauses[at], form, continues_list: previous_item(clauses, at) is not none, pieces }
  })
}

fn verb_of(clause: Clause) -> Int? {
  if clause.unsure_verb is some(at) { at } else { own_verb(clause.pieces) }
}

fn with_shelters(take clauses: List<Clause>) -> List<Clause> {
  for at in 1..clauses.size {
    previous = clauses[..at].find_last_where(it => not it.is_aside) else continue
    if with_shelter_words(clauses[previous].pieces, clauses[at].pieces) is some(pieces) {
      clauses[at].pieces = pieces
    }
  }

  clauses
}

// In "150 people in 30 households had no shelter", so had the people.
fn with_words_after_homes(clauses: [Clause], at: Int) -> Clause {
  people = clauses[at]
  homes = clauses.get(at + 1) else return people
  if not homes.is_homes or own_verb(people.pieces) is not none { return people }
  noun = read_noun_phrase(homes.pieces[1..]) else return people
  said = homes.pieces[1 + noun.size..]
  lead = lead_of(people.pieces)
  needs_verb =
    opens_subject(lead) or read_lead(lead) is :neutral or main_verb(homes.pieces) is not none
  if not needs_verb or read_predicate(said).is_empty() { return people }

  // "Were surveyed" is read as "We surveyed", so that they can still be the total.
  if said is [helper, verb]
      and is_be(helper.word)
      and survey_in(said) is not none
      and noun.value.features.is_empty() {
    return Clause { ..people, pieces: lead + [verb] + people.pieces[lead.size..] }
  }

  if noun.value.features.is_empty() {
    return Clause { ..people, pieces: followed_by(people.pieces, said) }
  }

  // Those "in 10 female-headed households" are only the people in such households.
  kind = [homes.pieces[0].reworded("in")] + homes.pieces[1..1 + noun.size]
  Clause { ..people, pieces: followed_by(people.pieces, kind + said) }
}

// Borrowed words don't widen the stretch of the report that's highlighted.
pub fn followed_by(pieces: [Piece], borrowed: [Piece]) -> List<Piece> {
  pieces + borrowed.map(it => Piece { ..it, span: span_of(pieces) })
}

fn has_exception(clauses: [Clause], at: Int) -> Bool {
  clauses[at].pieces.any(it => it.word == "except")
    or clauses.get(at + 1)?.pieces.first()?.word == "except"
}

// An "all" or a "none" that has exceptions gives no count.
fn with_exception(piece: Piece) -> Piece {
  :amount(amount) = piece.meaning else return piece
  if amount.quantity is not :all and amount.quantity != :count(Range.exactly(0)) { return piece }
  Piece { ..piece, meaning: :amount(Amount { quantity: :invalid }) }
}

// "No children were hurt" is a count of zero.
pub fn as_zero(pieces: [Piece]) -> List<Piece>? {
  if pieces[0].word != "no" or read_subject(pieces[1..]) is none { return none }
  zero = Amount { quantity: :count(Range.exactly(0)) }
  [Piece { ..pieces[0], meaning: :amount(zero) }] + pieces[1..]
}

fn completed(clauses: [Clause], at: Int, is_bare: Bool) -> List<Piece> {
  Clause { pieces, joint, .. } = clauses[at]
  if not has_amount(pieces) or main_verb(pieces) is not none { return pieces }
  if clauses[at].unsure_verb is not none { return pieces }
  if pieces.size == 1
      and joint == :breakdown
      and at > 0
      and not has_amount(clauses[at - 1].pieces) {
    return labeled(pieces[0], clauses[at - 1].pieces)
  }

  first = start_of_list(clauses, at)
  if not is_bare and is_late_subject(clauses, first, at) {
    return followed_by(pieces, later_predicate(clauses[at + 1..]))
  }

  head = clauses[first].pieces
  lead = lead_of(head)
  if is_partitive(head[0].word) { return pieces }

  // In "We treated 12 women and 8 men", the men were treated too.
  if not lead.is_empty() {
    return if first == at { pieces } else { lead + pieces }
  }

  is_subject =
    clauses[first].joint == :semicolon or not clauses[..first].any(it => has_amount(it.pieces))
  if is_bare or not is_subject or is_part_of_uncounted(clauses, first) { return pieces }
  followed_by(pieces, later_predicate(clauses[at + 1..]))
}

// As the boys are in "Many were ill, including 12 boys", which has had its verb.
fn is_part_of_uncounted(clauses: [Clause], at: Int) -> Bool {
  at > 0
    and clauses[at].joint == :breakdown
    and main_verb(clauses[at - 1].pieces) is not none
    and describe_group(clauses[at - 1].pieces) is not none
}

// Whether the count is in a list of subjects that starts partway through its sentence, after "of
// whom", "We found that" or ", and".
fn is_late_subject(clauses: [Clause], first: Int, at: Int) -> Bool {
  gap = clauses[at + 1..].find_where(it => not it.is_aside and it.joint != :comma) else return false
  last = at + 1 + gap
  if own_verb(clauses[last].pieces) is none or not may_share_verb(clauses[last], last - first) {
    return false
  }

  if clauses[first + 1..at + 1].any(it => it.joint == :conjunction and it.follows_comma) {
    return true
  }

  head = clauses[first].pieces
  if main_verb(head) is not none { return false }
  if not is_partitive(head[0].word) {
    return not head[0].is_amount() and opens_subject(lead_of(head))
  }

  not clauses[last].follows_comma and (at > first or word_of(head, 1) is "whom" | "which")
}

// Turns "Children: 230" into "230 children".
fn labeled(amount: Piece, label: [Piece]) -> List<Piece> {
  words = label
    .filter(it => it.word != "total")
    .map(it => Piece { ..it, written: it.written.lower_ascii() })
  if words.any(it => it.word == "population") { words + [amount] } else { [amount] + words }
}

fn start_of_list(clauses: [Clause], at: Int) -> Int {
  start_of_list(clauses, previous_item(clauses, at) else return at)
}

fn previous_item(clauses: [Clause], at: Int) -> Int? {
  clause = clauses[at]
  if clause.joint is not :comma | :conjunction or not clause.pieces[0].is_amount() { return none }
  previous = try clauses[..at].find_last_where(it => it.is_aside == clause.is_aside)
  if has_amount(clauses[previous].pieces) { previous } else { none }
}

// Finds the verb in "12 women and 8 men were hurt" or "90 people, including 40 children, were ill".
fn later_predicate(clauses: [Clause]) -> List<Piece> {
  sure = clauses.find_where(it => {
    not it.is_label() and (is_sure_verb(it.pieces[0].word) or is_hedge(it.pieces, 0))
  })

  if sure is some(at) { return clauses[at].pieces }

  // An unknown verb may only describe, so it isn't taken from beyond a count with its own.
  end = clauses.find_where(it => not it.is_aside and own_verb(it.pieces) is not none)
  if clauses[..end else clauses.size].last_where(it => is_ending(it)) is some(ending) {
    return ending.pieces
  }

  for clause in clauses {
    Clause { pieces, joint, is_aside, .. } = clause
    if is_aside { continue }
    if joint is not :comma | :conjunction or not pieces[0].is_amount() { break }
    verb = verb_of(clause) else continue
    return if joint == :conjunction { pieces[verb..] } else { [] }
  }

  []
}
