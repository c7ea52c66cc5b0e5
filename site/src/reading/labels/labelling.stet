// Finds the words of a sentence that are the label of a figure. labels.stet has the kinds.
import ../clauses/clauses { Clause, lacks_verb }
import ../clauses/items { opens_remark }
import ../mentions/uncounted { describe_group, opens_quotation }
import ../phrases/conditions { read_opening }
import ../phrases/predicates { opens_with_verb, own_verb }
import ../phrases/subjects { read_subject }
import ../words/pieces { Piece, has_amount, span_of, word_of }
import ../words/verbs { is_sure_verb }
import ../words/vocabulary { is_mark, is_partitive, is_preposition, noun }
import ./captions { is_bare_count }
import ./labels { FigureForm, Label, kind_of_label }
import ./sayings { said_by }

pub fn mark_labels(edit clauses: List<Clause>) {
  for at in 1..clauses.size {
    if is_label_of(clauses[at - 1], clauses[at]) { mark_label(edit clauses[at - 1], :bare) }
  }

  for at in worded_labels(clauses) { mark_label(edit clauses[at], :worded) }
}

fn mark_label(edit clause: Clause, figure: FigureForm) {
  clause.label = Label { span: span_of(clause.pieces), figure }
}

// Whether the words open with a label, a colon and a bare figure.
pub fn opens_with_label(pieces: [Piece]) -> Bool {
  labelled_amount(pieces) is some(at) and is_mark(word_of(pieces, at + 1))
}

// Where the number is, if the words open with a label, a colon and a number.
fn labelled_amount(pieces: [Piece]) -> Int? {
  at = try pieces.find_where(it => it.is_amount() or is_mark(it.word))
  if pieces[at].word == ":" and (try pieces.get(at + 1)).is_amount() { at + 1 } else { none }
}

// Whether the comma or "and" at `at` parts two labels, as in "Ill: 40 people and missing: 12 boys".
// `count` has the words of the clause so far.
pub fn parts_labels(sentence: [Piece], at: Int, count: [Piece]) -> Bool {
  rest = sentence[at + 1..]
  if labelled_amount(rest) is none or sentence[..at].all(it => it.word != ":") { return false }
  if count.size <= 1 { return count.all(it => it.is_amount()) }

  // The noun of "25 men and women: …" goes on.
  words = count[1..] + sentence[at..]
  count[0].is_amount() and read_subject(words)?.size == count.size - 1
}

// Whether the line has a label of its own, as "missing: 12 boys" has under "Ill: 40 people".
pub fn is_next_label(above: [Piece], line: [Piece]) -> Bool {
  (some(_), some(at), [.., last]) =
    (labelled_amount(above), labelled_amount(line), above) else return false
  (last.is_amount() or last.word == ")" or noun(last.word) is not none)
    and (line[0].word is "in" | "total"
      or describe_group(line[..at - 1]) is not none
      or (at > 1 and is_short_label(line[..at - 1])))
}

// A bare figure follows a colon, or else a dash or a bracket.
pub fn is_figure(clause: Clause) -> Bool {
  clause.joint == :breakdown and clause.pieces is [only] and only.is_amount()
}

// "Mostly children (70%)" is a remark on the count before it.
fn is_label_of(clause: Clause, next: Clause) -> Bool {
  is_figure(next)
    and not has_amount(clause.pieces)
    and clause.pieces[0].word is not "mostly" | "mainly" | "largely" | "especially" | "who"
}

// The positions of the labels whose figures have words of their own, as in "Ill: 40, missing: 12
// boys". The first clause is one only if a later one is, since by itself it needs no run.
fn worded_labels(clauses: [Clause]) -> List<Int> {
  var found = List<Int>()
  var has_colons: Bool? = none  // It's set once a labelled figure has opened a run.
  for at in 1..clauses.size {
    (label, figure) = (clauses[at - 1], clauses[at])
    if not may_label(label, figure) { continue }
    is_label = at == 1
      or has_colons == figure.follows_colon
      or (figure.follows_colon and names_own_group(label.pieces))
      or (figure.follows_colon and is_bare_count(figure.pieces) and is_later_label(clauses, at - 1))
    if is_label and not is_figure(figure) { found.push(at - 1) }
    if has_colons is none and (is_label or is_figure(figure)) and own_verb(figure.pieces) is none {
      has_colons = figure.follows_colon
    }
  }

  if found == [0] { [] } else { found }
}

// Whether the words are a label even with none before them, as "missing" is. After "40 were ill",
// "men and women" and "displaced from Kalma" only say more of the 40.
fn names_own_group(words: [Piece]) -> Bool {
  noun(words[0].word) is none
    and words.all(it => not is_preposition(it.word) and not is_sure_verb(it.word))
    and describe_group(words) is not none
}

// Whether words that name no people are a label after a count, as "died" and "measles" are in "40
// were ill, died: 3 boys". In "40 people, mostly men, died: 3 boys", they're the count's verb.
pub fn is_later_label(clauses: [Clause], at: Int) -> Bool {
  Clause { pieces, joint, .. } = clauses[at]
  if joint is :semicolon | :breakdown {
    return not is_remark(pieces) and kind_of_label(pieces).needs_carrying()
  }

  before = clauses[at - 1]
  follows_count = has_amount(before.pieces) and before.joint != :breakdown and not before.is_aside
  is_ending = not follows_count and lacks_verb(clauses[0]) and opens_with_verb(pieces)
  not is_ending and is_short_label(pieces)
}

// "Were ill" and "hurt in the fire" may go on from the count before them.
fn is_short_label(words: [Piece]) -> Bool {
  not is_remark(words)
    and (words[0].word == "without"
      or (read_opening(words).helper is none and not is_preposition(words[0].word)))
    and words[1..].all(it => not is_preposition(it.word))
    and (words[1..].all(it => not is_sure_verb(it.word)) or said_by(words) is not none)
    and kind_of_label(words).needs_carrying()
}

fn may_label(label: Clause, figure: Clause) -> Bool {
  figure.joint == :breakdown
    and not figure.is_included
    and (figure.pieces[0].is_amount() or is_bare_count(figure.pieces))
    and not has_amount(label.pieces)
    and not is_remark(label.pieces)
}

// As "by sex" and "as follows" are.
fn is_remark(words: [Piece]) -> Bool {
  opens_remark(words[0].word)
    or is_partitive(words[0].word)
    or words[0].word == "the"
    or opens_quotation(words)
    or words.any(it => it.word == "follows" or (it.word == "by" and said_by(words) is none))
}
