// Reads what follows a number or a "how many": who is meant, and what is said of them.
import ../../counting/units { Unit }
import ../words/adverbs { after_adverbs }
import ../words/amounts { Amount }
import ../words/pieces { Piece, word_of }
import ../words/verbs { is_sure_verb, is_verb, looks_past }
import ../words/vocabulary { is_conjunction, is_filler, is_preposition }
import ./features { Feature }
import ./predicates { main_verb, read_predicate }
import ./settings { at_named_site }
import ./subjects { read_subject }

// "Of whom" points to the count just before, and "of these" to all of its list. "Of them" may also
// skip others that said "of them", and "of which" is an "of whom" that prefers households.
pub type Pointer = whom | these | them | which

pub data Description {
  unit: Unit? = none,  // It's none if there's no noun, as in "60 were under five".
  pointer: Pointer? = none,
  has_subject: Bool = false,
  has_verb: Bool = true,      // It's false for a fragment such as "220 in the church".
  is_definite: Bool = false,  // "Of the children" means some that were counted earlier.
  is_at_site: Bool = false,   // Its own words name a site, as in "250 in South".
  subject: List<Feature> = [],
  predicate: List<Feature> = [],
  modifiers: List<Feature> = [],  // Those of the subject's that aren't in its noun phrase.
}

pub fn Description.features(self) -> List<Feature> { @subject + @predicate }

// Whether it says where they are and no more, as "250 of them in South" does.
pub fn Description.is_only_site(self) -> Bool {
  @is_at_site and not @has_subject and @predicate.is_empty()
}

// What they're called. "Displaced people" are called displaced, and "people displaced" aren't.
pub fn Description.names(self) -> List<Feature> { @subject.filter(it => not @modifiers.has(it)) }

// Adds what a lead such as "We treated" says. A share is still taken of the subject as it was.
pub fn Description.narrow(edit self, feature: Feature, amount: Amount) {
  if amount.quantity is :count(_) { @subject.push(feature) } else { @predicate.push(feature) }
}

// Takes the words after the noun for what's said of them, as "drowned" is.
pub fn Description.with_modifiers_said(self) -> Description {
  Description { ..self, subject: @names(), predicate: @modifiers + @predicate, modifiers: [] }
}

// Returns none if the words aren't about people or households, as with "latrines were full".
pub fn read_description(pieces: [Piece]) -> Description? {
  if pieces.any(it => it.word == at_named_site) {
    others = pieces.filter(it => it.word != at_named_site)
    is_bare = others.all(it => is_filler(it.word))
    description = if is_bare {
      Description { has_verb: false }
    } else {
      try read_description(others)
    }

    return Description { ..description, is_at_site: true }
  }

  follows_of = word_of(pieces, 0) == "of"
  determiner = if follows_of { word_of(pieces, 1) } else { "" }
  rest = pieces[skip_determiners(pieces)..]
  pointer = pointer_of(determiner)
  is_definite = determiner == "the"
  if read_subject(rest) is some(found) {
    after = rest[found.size..]
    if is_conjunction(word_of(after, 0)) or word_of(after, 0) is "per" | "each" { return none }
    has_verb_first = is_verb(word_of(after_adverbs(after), 0))
    (modifiers, predicate) = if has_verb_first {
      ([], read_predicate(after))
    } else {
      read_rest(after)
    }

    subject = found.value.features + modifiers
    return Description {
      unit: found.value.unit,
      pointer,
      has_subject: true,
      is_definite,
      subject,
      predicate,
      modifiers,
    }
  }

  if pointer is none and not stands_without_noun(rest) { return none }
  (subject, predicate) = read_rest(rest)

  // In "20 of the injured were girls" and "20 of those in tents were ill", the modifier is the
  // subject.
  if determiner is "the" | "those" and not subject.is_empty() {
    return Description { has_subject: true, is_definite, subject, predicate, modifiers: subject }
  }

  Description { pointer, has_verb: not predicate.is_empty(), predicate: subject + predicate }
}

pub table pointer_of(word: Str) -> Pointer? {
  "which"            => :which
  "whom"             => :whom
  "these" or "those" => :these
  "them"             => :them
  else               => none
}

fn skip_determiners(pieces: [Piece]) -> Int {
  start = if word_of(pieces, 0) == "of" { 1 } else { 0 }
  word = word_of(pieces, start)
  if word == "all" and word_of(pieces, start + 1) == "the" { return start + 2 }
  if word is "the" | "all" or pointer_of(word) is not none { start + 1 } else { start }
}

// Parts "without shelter were ill" into what narrows the subject and what is said of it.
fn read_rest(pieces: [Piece]) -> (List<Feature>, List<Feature>) {
  first = pieces.first_where(it => it.word is "who" | "that" | "which" or not is_filler(it.word))
  is_verb_first = first is some(piece) and (is_verb(piece.word) or piece.word == "neither")
  at = if is_verb_first { 0 } else { main_verb(pieces) else pieces.size }
  (read_predicate(pieces[..at]), read_predicate(pieces[at..]))
}

fn stands_without_noun(pieces: [Piece]) -> Bool {
  first = pieces.first() else return false
  (word, next) = (first.word, word_of(pieces, 1))
  if first.meaning is :age(_)
      or is_sure_verb(word)
      or word is "with" | "without" | "in" | "neither" {
    return true
  }

  if is_filler(word) or word.ends_with("ly") { return stands_without_noun(pieces[1..]) }

  is_condition =
    looks_past(word) or word is "sick" | "ill" | "missing" | "dead" | "pregnant" | "homeless"
  is_condition
    and (next == "" or is_sure_verb(next) or is_conjunction(next) or is_preposition(next))
}
