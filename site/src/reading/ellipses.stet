// Gives each clause the words that it shares with another, so that it can be read by itself.
import ../counting/range { Range }
import ./amounts { Amount }
import ./bare_counts { find_bare_counts, may_share_verb }
import ./clauses { Clause, Form }
import ./leads { opens_subject }
import ./pieces { Piece, has_amount, span_of, word_of }
import ./predicates { main_verb, own_verb }
import ./subjects { read_subject }
import ./verbs { is_sure_verb }

pub fn complete(clauses: [Clause]) -> List<Clause> {
  counts = clauses.map(it => Clause { ..it, pieces: as_zero(it.pieces) else it.pieces })
  bare = find_bare_counts(counts)
  List.filled_by(clauses.size, at => {
    pieces = as_zero(clauses[at].pieces) else completed(clauses, at, bare.has(at))
    form: Form = if bare.has(at) {
      :bare
    } else if own_verb(counts[at].pieces) is not none {
      :own_verb
    } else if own_verb(pieces) is not none {
      :later_verb
    } else {
      :verbless
    }

    Clause { ..clauses[at], form, continues_list: start_of_list(clauses, at) < at, pieces }
  })
}

// "No children were hurt" is a count of zero.
fn as_zero(pieces: [Piece]) -> List<Piece>? {
  if pieces[0].word != "no" or read_subject(pieces[1..]) is none { return none }
  zero = Amount { quantity: :count(Range.exactly(0)) }
  [Piece { ..pieces[0], meaning: :amount(zero) }] + pieces[1..]
}

fn completed(clauses: [Clause], at: Int, is_bare: Bool) -> List<Piece> {
  Clause { pieces, joint, .. } = clauses[at]
  if not has_amount(pieces) or main_verb(pieces) is not none { return pieces }
  if pieces.size == 1
      and joint == :breakdown
      and at > 0
      and not has_amount(clauses[at - 1].pieces) {
    return labeled(pieces[0], clauses[at - 1].pieces)
  }

  first = start_of_list(clauses, at)
  head = clauses[first].pieces
  lead = head[..head.find_where(piece => piece.is_amount()) else 0]
  is_framed = head[0].word is "of" | "among"

  // The subjects of a verb can start partway through a sentence.
  is_frame = is_framed and at == first and word_of(head, 1) is not "whom" | "which"
  is_introduced = not is_frame and (is_framed or (opens_subject(lead) and (not lead.is_empty() or clauses[first].joint == :breakdown)))
  is_new_clause = (is_introduced and main_verb(head) is none)
    or clauses[first + 1..at + 1].any(it => it.joint == :conjunction and it.follows_comma)
  if is_new_clause and not is_bare and is_closed_by_subject(clauses, first, at) {
    return with_later_predicate(clauses, at)
  }

  if is_framed { return pieces }

  // In "We treated 12 women and 8 men", the men were treated too.
  if not lead.is_empty() {
    return if first == at { pieces } else { lead + pieces }
  }

  is_subject =
    clauses[first].joint == :semicolon or not clauses[..first].any(it => has_amount(it.pieces))
  if is_bare or not is_subject { return pieces }
  with_later_predicate(clauses, at)
}

fn is_closed_by_subject(clauses: [Clause], first: Int, at: Int) -> Bool {
  gap = clauses[at + 1..].find_where(it => not it.is_aside and it.joint != :comma) else return false
  last = at + 1 + gap
  own_verb(clauses[last].pieces) is not none and may_share_verb(clauses[last], last - first)
}

fn with_later_predicate(clauses: [Clause], at: Int) -> List<Piece> {
  pieces = clauses[at].pieces
  pieces + later_predicate(clauses[at + 1..]).map(it => Piece { ..it, span: span_of(pieces) })
}

// Turns "Children: 230" into "230 children".
fn labeled(amount: Piece, label: [Piece]) -> List<Piece> {
  words = label
    .filter(it => it.word != "total")
    .map(it => Piece { ..it, written: it.written.lower_ascii() })
  if words.any(it => it.word == "population") { words + [amount] } else { [amount] + words }
}

fn start_of_list(clauses: [Clause], at: Int) -> Int {
  clause = clauses[at]
  if clause.joint is not :comma | :conjunction or not clause.pieces[0].is_amount() { return at }
  previous = clauses[..at].find_last_where(it => it.is_aside == clause.is_aside) else return at
  if has_amount(clauses[previous].pieces) { start_of_list(clauses, previous) } else { at }
}

// Finds the verb in "12 women and 8 men were hurt" or "90 people, including 40 children, were ill".
fn later_predicate(clauses: [Clause]) -> List<Piece> {
  if clauses.first_where(it => is_sure_verb(it.pieces[0].word)) is some(ending) {
    return ending.pieces
  }

  for Clause { pieces, joint, is_aside, .. } in clauses {
    if is_aside { continue }
    if joint is not :comma | :conjunction or not pieces[0].is_amount() { break }
    verb = own_verb(pieces) else continue
    return if joint == :conjunction { pieces[verb..] } else { [] }
  }

  []
}
