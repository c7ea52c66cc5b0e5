// Reads who is being counted: "people", "pregnant women", "women and children".
import ../counting/units { Unit }
import ./conditions { state }
import ./features { Feature, age_group, all_of, any_of, being, noun_group }
import ./numbers { Found }
import ./pieces { Piece, word_of }
import ./verbs { is_sure_verb }
import ./vocabulary {
  Noun, is_article, is_be, is_conjunction, is_filler, is_negation, is_preposition, noun, plural,
}

const max_adjectives = 3

pub data Subject { unit: Unit, features: List<Feature> }

pub fn read_subject(pieces: [Piece]) -> Found<Subject>? {
  first = try read_noun_phrase(pieces)
  if word_of(pieces, first.size) is not "and" | "or" { return first }
  others = read_subject(pieces[first.size + 1..]) else return first
  (a, b) = (first.value, others.value)
  if a.unit != b.unit or a.features.is_empty() or b.features.is_empty() { return first }

  // "300 women and children" are women or children.
  either = any_of([all_of(a.features), all_of(b.features)])
  Found { value: Subject { unit: a.unit, features: [either] }, size: first.size + 1 + others.size }
}

pub fn read_noun_phrase(pieces: [Piece]) -> Found<Subject>? {
  var last = try pieces.find_where(piece => noun(piece.word) is not none)
  if last > max_adjectives or not are_adjectives(pieces[..last]) { return none }

  // Some nouns describe the next one, as in "elderly women".
  while noun(word_of(pieces, last + 1)) is not none { last += 1 }
  unit = (try noun(pieces[last].word)).unit
  Found { value: Subject { unit, features: describe(pieces[..last + 1], unit) }, size: last + 1 }
}

// Whether the conjunction at `at` has a group on each side, as in "children under five or women".
// In "women with children or infants" and "women who were ill or elderly", it doesn't.
pub fn parts_two_nouns(pieces: [Piece], at: Int) -> Bool {
  first = read_noun_phrase(pieces[..at]) else return false
  read_noun_phrase(pieces[at + 1..])?.value.unit == first.value.unit
    and pieces[first.size..at].all(it => noun(it.word) is none and not is_be(it.word))
}

fn are_adjectives(pieces: [Piece]) -> Bool {
  if pieces is [a, joint, b] and joint.word is "or" | "and" {
    return is_adjective(a) and is_adjective(b)
  }

  pieces.all(piece => is_adjective(piece))
}

// A plural can't be one, which keeps "12 latrines served children" from counting twelve children.
pub fn is_adjective(piece: Piece) -> Bool {
  if piece.meaning is not :word { return piece.meaning is :age(_) }
  word = piece.word
  is_plural = word.ends_with("s") and not word.ends_with("ss") and not word.ends_with("ous")
  is_small = is_article(word)
    or is_preposition(word)
    or is_conjunction(word)
    or is_filler(word)
    or is_negation(word)
  word.size > 1 and not is_plural and not is_small and not is_sure_verb(word)
}

fn describe(pieces: [Piece], unit: Unit) -> List<Feature> {
  first = pieces.first() else return []
  if word_of(pieces, 1) is "or" | "and" {
    either = any_of(describe(pieces[..1], unit) + describe(pieces[2..3], unit))
    return [either] + describe(pieces[3..], unit)
  }

  size = if first.word.ends_with("ly") and pieces.size > 2 and noun(first.word) is none {
    2
  } else {
    1
  }

  rest = describe(pieces[size..], unit)
  if first.meaning is :age(ages) {
    return [being(age_group(ages), first.written, unit: :people)] + rest
  }

  known = noun(first.word) else return [state(pieces[..size])] + rest
  if known == (Noun { unit: known.unit }) { return rest }

  // A refugee household is a kind of household, and not a person who is a refugee.
  if known.unit != unit { return [state(pieces[..1])] + rest }
  name = if first.word is "male" | "female" {
    first.word
  } else if first.word == "idps" {
    "IDPs"
  } else {
    plural(first.word).replace("-", " ")
  }

  [being(noun_group(known), name, unit: :people)] + rest
}
