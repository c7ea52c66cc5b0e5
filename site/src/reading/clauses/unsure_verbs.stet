// The words after a count's noun may be its verb, as "drowned" is, or may only say who is meant. If
// they're its verb, it takes none from the next count, and doesn't lend them to that one.
import ../phrases/leads { is_service, is_stricken, lead_of, opens_subject }
import ../phrases/predicates { main_verb, opens_with_verb, own_verb }
import ../phrases/subjects { read_subject }
import ../words/adverbs { after_adverbs }
import ../words/pieces { Piece, word_of }
import ../words/verbs { looks_past }
import ../words/vocabulary { is_filler, is_preposition }
import ./clauses { Clause }

// Where such a verb starts in the clause at `at`, if a later count's verb could be taken for its.
pub fn unsure_verb(clauses: [Clause], at: Int) -> Int? {
  pieces = clauses[at].pieces
  start = try after_subject(pieces)
  words = after_adverbs(pieces[start..])
  has_adverb = start + words.size < pieces.size
  first = try words.first()
  is_verb = opens_with_verb(words)
    or (has_adverb
      and first.meaning is :word
      and not is_preposition(first.word)
      and not first.word.ends_with("ing"))
  if not is_verb or is_filler(first.word) or main_verb(pieces) is not none { return none }

  next =
    try clauses[at + 1..].first_where(it => not it.is_aside and own_verb(it.pieces) is not none)
  if next.joint == :breakdown or not opens_subject(lead_of(pieces)) { return none }

  // "12 men injured in the fire and 15 women were treated" has just the one verb.
  says_who = is_stricken(first.word)
    or is_service(first.word)
    or word_of(words, 1) == "by"
    or (not has_adverb and looks_past(first.word) and is_preposition(word_of(words, 1)))
  is_own = if next.joint == :conjunction {
    not says_who or names_nobody(next.pieces)
  } else {
    has_adverb and not says_who and next.pieces[0].is_amount()
  }

  if is_own { start } else { none }
}

// Where the words start that follow a count's noun, its "of them", or else its number.
fn after_subject(clause: [Piece]) -> Int? {
  var at = 1 + (try clause.find_where(it => it.is_amount()))
  if word_of(clause, at) == "of" {
    if word_of(clause, at + 1) is "them" | "these" | "whom" { return at + 2 }
    at += if word_of(clause, at + 1) == "the" { 2 } else { 1 }
  }

  at + (read_subject(clause[at..])?.size else 0)
}

// As "90 are ill" and "90 people are ill" do, unlike the last of a list of subjects.
fn names_nobody(clause: [Piece]) -> Bool {
  own_verb(clause) == after_subject(clause)
    and (read_subject(clause[1..])?.value.features.is_empty() else true)
}
