// Finds the words that "did not" leaves out, in "20 had a latrine and 60 did not".
import ../phrases/conditions { Helper, read_opening }
import ../phrases/predicates { own_verb }
import ../words/pieces { Piece, has_amount, word_of }
import ../words/verbs { is_sure_verb, known_verb }
import ../words/vocabulary {
  is_be, is_conjunction, is_filler, is_negation, is_partitive, is_preposition, noun,
}
import ./bare_counts { is_ending }
import ./clauses { Clause, split_clauses }
import ./ellipses { followed_by }

// Where a clause's verb starts, if nothing comes of it. "The 420 people are:" and "Among them were"
// go on in the next clause, and "lost all they had" lacks nothing.
pub fn short_verb(pieces: [Piece], runs_on: Bool) -> Int? {
  at = pieces.find_where(it => is_sure_verb(it.word))
    else try pieces.find_where(it => it.word is "with" | "without")
  opening = read_opening(pieces[at..])
  if opening.helper is none or at == 0 { return none }

  (before, next) = (pieces[at - 1], word_of(pieces, at + opening.size))
  is_short = if opening.is_negative {
    next == "" or is_conjunction(next)
  } else {
    follows_subject = before.is_amount()
      or noun(before.word) is not none
      or before.word is "them" | "also" | "still"
    next == "" and follows_subject and not runs_on
  }

  if is_short { at } else { none }
}

// Gives each short verb its words, where it's clear which they are. `before` is the sentence that
// this one carries on from.
pub fn with_full_verbs(written: [Clause], before: [Piece]) -> List<Clause> {
  var clauses: List<Clause> = written
  for at, Clause { pieces, runs_on, .. } in written {
    verb = short_verb(pieces, runs_on) else continue
    (subject, short) = (pieces[..verb], pieces[verb..])
    if own_verb(pieces) is none or written[at + 1..].any(it => is_ending(it)) { continue }
    if not written[..at].any(it => has_amount(it.pieces)) {
      clauses[at].pieces = echo_of_sentence(subject, short, before) else continue
      continue
    }

    (model, start) = only_verb_before(written, at, helper_in(short)) else continue
    phrase = written[model].pieces[start..]
    clauses[at].pieces = subject + (echo_of(phrase, short) else continue)

    // With a sure verb of its own, the earlier count isn't taken to share this one's.
    clauses[model].pieces = written[model].pieces[..start] + with_sure_verb(phrase)
  }

  clauses
}

// In "30 children were ill. 100 were not", the 100 are children too.
fn echo_of_sentence(subject: [Piece], short: [Piece], before: [Piece]) -> List<Piece>? {
  [Clause { pieces, .. }] = split_clauses(before) else return none
  start = try own_verb(pieces)
  if not pieces[0].is_amount() or word_of(pieces, 2) is "these" | "those" { return none }
  who = if subject[subject.size - 1].is_amount() { pieces[1..start] } else { [] }
  followed_by(subject, who) + (try echo_of(pieces[start..], short))
}

// The clause just before the one at `at`, and where its verb starts. Returns none if an earlier
// verb could be meant as well.
fn only_verb_before(clauses: [Clause], at: Int, helper: Helper) -> (Int, Int)? {
  var nearest: (Int, Int)? = none
  for number, clause in reverse clauses[..at] {
    if clause.is_aside != clauses[at].is_aside { continue }
    if short_verb(clause.pieces, clause.runs_on) is not none { break }
    match (own_verb(clause.pieces), nearest) {
      (some(verb), none) => nearest = (number, verb)
      (some(verb), some(_)) if helper_in(clause.pieces[verb..]) == helper => return none
      (none, none) if clause.pieces.size > 1 => return none
      else => {}
    }

    // With no comma before it, the count is in the same list of parts.
    opens_parts = clause.joint == :breakdown or is_partitive(clause.pieces[0].word)
    if clause.joint == :semicolon and nearest is not none { break }
    if opens_parts and not clauses[at].follows_comma { break }
  }

  nearest
}

// The verb that would echo the phrase. "Did not" and "had not" are taken alike.
fn helper_in(phrase: [Piece]) -> Helper {
  first = phrase.first_where(it => not is_filler(it.word))?.word else ""
  if is_be(first) { :be } else if first is "can" | "could" { :can } else { :do }
}

// The words that `short` stands for. Returns none unless it's the opposite of a phrase that says
// just one thing.
fn echo_of(phrase: [Piece], short: [Piece]) -> List<Piece>? {
  size = read_opening(phrase).size
  rest = phrase[size..]
  if helper_in(short) != helper_in(phrase)
      or (phrase[..size] + short).count(it => is_denial(it.word)) != 1
      or short.any(it => is_conjunction(it.word) or it.word is "no" | "with" | "without")
      or rest.is_empty()
      or rest.any(it => is_conjunction(it.word) or it.is_amount() or it.word == "neither")
      or rest[1..].any(it => is_sure_verb(it.word)) {
    return none
  }

  sure = with_sure_verb(phrase)
  affirmed = sure[..sure.size - rest.size].filter(it => not is_denial(it.word))
  followed_by(short, affirmed + sure[sure.size - rest.size..])
}

fn is_denial(word: Str) -> Bool { is_negation(word) and word != "without" }

// Rewords "also had", "owed money" and "survived" to "had", "did owe money" and "were survived",
// which name the same groups.
fn with_sure_verb(phrase: [Piece]) -> List<Piece> {
  words = phrase[phrase.find_where(it => not is_filler(it.word)) else 0..]
  (first, rest) = (words[0], words[1..])
  if is_sure_verb(first.word) { return words }
  if known_verb(first.word) is not none { return [first.reworded("did")] + words }
  if rest.is_empty() or is_preposition(rest[0].word) { return [first.reworded("were")] + words }
  [first.reworded("did"), first.reworded(first.word.strip_suffix("ed") else first.word)] + rest
}
