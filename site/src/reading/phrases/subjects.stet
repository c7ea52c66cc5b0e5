// Reads who is being counted: "people", "pregnant women", "women and children".
import ../../counting/nesting { is_empty, is_within }
import ../../counting/units { Unit }
import ../words/numbers { Found }
import ../words/pieces { Piece, word_of }
import ../words/verbs { is_sure_verb }
import ../words/vocabulary {
  is_article, is_be, is_conjunction, is_filler, is_negation, is_preposition, noun, plural,
}
import ./conditions { state }
import ./features { Feature, age_group, all_of, any_of, being, group_of, noun_group }

const max_adjectives = 3

pub data Subject { unit: Unit, features: List<Feature> }

pub fn read_subject(pieces: [Piece]) -> Found<Subject>? {
  nouns = try read_nouns(pieces, [])

  // In "women and children under five", the age is only the children's.
  age = pieces.get(nouns.size) else return nouns
  listed = pieces[..nouns.size]
  if not listed.any(it => is_conjunction(it.word)) or share_an_age(listed) { return nouns }
  :age(ages) = age.meaning else return nouns
  aged = try read_nouns(pieces, [being(age_group(ages), age.written, unit: :people)])
  Found { value: aged.value, size: aged.size + 1 }
}

// "Boys or girls under five" do. "Women or children" and "boys or children" wouldn't.
fn share_an_age(pieces: [Piece]) -> Bool {
  nouns = pieces.filter_map(it => noun(it.word))
  groups = nouns.map(it => noun_group(it))
  nouns.all(it => it.ages == nouns[0].ages)
    and groups.all(it => groups.count(other => is_within(other, it)) == 1)
}

// `of_last` is said of only the last noun in the list.
fn read_nouns(pieces: [Piece], of_last: [Feature]) -> Found<Subject>? {
  first = try read_noun_phrase(pieces)
  a = first.value
  rest = pieces[min(first.size + 1, pieces.size)..]
  if word_of(pieces, first.size) is "and" | "or"
      and not a.features.is_empty()
      and read_nouns(rest, of_last) is some(others)
      and others.value.unit == a.unit
      and not (try read_noun_phrase(rest)).value.features.is_empty() {
    shared = shared_adjectives(pieces[..first.size + 1], a.features, rest[..others.size])

    // "300 women and children" are women or children.
    either = any_of([all_of(a.features[shared.size..]), all_of(others.value.features)])
    features = shared + [either]
    return Found { value: Subject { unit: a.unit, features }, size: first.size + 1 + others.size }
  }

  Found { value: Subject { unit: a.unit, features: a.features + of_last }, size: first.size }
}

// What "injured men and" says of the bare nouns that follow. "Ill people and children", "pregnant
// women and children" and "ill women or children" share nothing.
fn shared_adjectives(opening: [Piece], features: [Feature], others: [Piece]) -> List<Feature> {
  [.., head, joint] = opening else return []
  first = noun(head.word) else return []
  nouns = others.filter_map(it => noun(it.word))
  joints = others.count(it => is_conjunction(it.word))
  is_bare = nouns.size == joints + 1 and others.size == nouns.size + joints
  if not is_bare or noun_group(first) is :everyone { return [] }
  if joint.word == "or" and nouns.any(it => it.ages != first.ages) { return [] }

  adjectives = features[..features.size - 1]
  is_maternal = opening.any(it => it.word is "pregnant" | "lactating" | "breastfeeding" | "nursing")
  fits_all = nouns.all(it => {
    (it.sex == :female or not is_maternal)
      and not is_empty(:both(group_of(adjectives), noun_group(it)))
  })

  if fits_all { adjectives } else { [] }
}

pub fn read_noun_phrase(pieces: [Piece]) -> Found<Subject>? {
  if read_hosts(pieces) is some(found) { return found }
  var last = try pieces.find_where(piece => noun(piece.word) is not none)
  if last > max_adjectives or not are_adjectives(pieces[..last]) { return none }

  // Some nouns describe the next one, as in "elderly women".
  while noun(word_of(pieces, last + 1)) is not none { last += 1 }
  unit = (try noun(pieces[last].word)).unit
  Found { value: Subject { unit, features: describe(pieces[..last + 1], unit) }, size: last + 1 }
}

// "Hosts" isn't among the nouns, since it's more often the verb of "The camp hosts".
fn read_hosts(pieces: [Piece]) -> Found<Subject>? {
  at = if word_of(pieces, 0) == "local" { 1 } else { 0 }
  if word_of(pieces, at) != "hosts" { return none }
  features =
    describe(pieces[..at], :people) + [Feature { ..state(pieces[at..at + 1]), unit: :people }]
  Found { value: Subject { unit: :people, features }, size: at + 1 }
}

// Whether the conjunction at `at` has a group on each side, as in "children under five or women".
// In "women with children or infants" and "women who were ill or elderly", it doesn't.
pub fn parts_two_nouns(pieces: [Piece], at: Int) -> Bool {
  first = read_noun_phrase(pieces[..at]) else return false
  read_noun_phrase(pieces[at + 1..])?.value.unit == first.value.unit
    and pieces[first.size..at].all(it => noun(it.word) is none and not is_be(it.word))
}

fn are_adjectives(pieces: [Piece]) -> Bool {
  if pieces is [a, joint, b] and joint.word is "or" | "and" {
    return is_adjective(a) and is_adjective(b)
  }

  pieces.all(piece => is_adjective(piece))
}

// A plural can't be one, which keeps "12 latrines served children" from counting twelve children.
pub fn is_adjective(piece: Piece) -> Bool {
  if piece.meaning is not :word { return piece.meaning is :age(_) }
  word = piece.word
  is_plural = word.ends_with("s") and not word.ends_with("ss") and not word.ends_with("ous")
  is_small = is_article(word)
    or is_preposition(word)
    or is_conjunction(word)
    or is_filler(word)
    or is_negation(word)
  word.size > 1 and not is_plural and not is_small and not is_sure_verb(word)
}

fn describe(pieces: [Piece], unit: Unit) -> List<Feature> {
  first = pieces.first() else return []
  if word_of(pieces, 1) is "or" | "and" {
    either = any_of(describe(pieces[..1], unit) + describe(pieces[2..3], unit))
    return [either] + describe(pieces[3..], unit)
  }

  size = if first.word.ends_with("ly") and pieces.size > 2 and noun(first.word) is none {
    2
  } else {
    1
  }

  rest = describe(pieces[size..], unit)
  if first.meaning is :age(ages) {
    return [being(age_group(ages), first.written, unit: :people)] + rest
  }

  known = noun(first.word) else return [state(pieces[..size])] + rest
  if known.is_plain() { return rest }

  // A refugee household is a kind of household, and not a person who is a refugee.
  if known.unit != unit { return [state(pieces[..1])] + rest }
  name = if first.word is "male" | "female" {
    first.word
  } else if first.word == "idps" {
    "IDPs"
  } else {
    plural(first.word).replace("-", " ")
  }

  [being(noun_group(known), name, unit: :people)] + rest
}
