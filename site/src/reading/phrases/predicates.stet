// Reads what is said of a subject, with its ands and ors. An "or" before a verb binds loosest, so
// "were girls and were ill or had no shelter" has two alternatives.
import ../../counting/group { having }
import ../words/adverbs { with_adverbs }
import ../words/hedges { is_hedge, with_hedge }
import ../words/pieces { Piece, word_of, written }
import ../words/verbs { is_sure_verb, known_verb, looks_like_verb }
import ../words/vocabulary {
  is_article, is_bodily, is_conjunction, is_filler, is_negation, is_preposition,
}
import ./conditions { read_condition, read_opening }
import ./features { Feature, age_group, all_of, any_of, being, group_of }
import ./settings { dwelling_in, is_only_setting, place_in }
import ./subjects { parts_two_nouns, read_noun_phrase, read_subject }

// All of the features that it returns are true of the subject.
pub fn read_predicate(pieces: [Piece]) -> List<Feature> {
  if pieces.size > 3 and pieces[pieces.size - 3..].map(it => it.word) is ["but", "not", "both"] {
    return read_predicate(pieces[..pieces.size - 3]).map(it => without_overlap(it))
  }

  if loosest_joint(pieces) is some(at) {
    if pieces[at].word == "or" { return [either_of(pieces[..at], pieces[at + 1..])] }
    return read_predicate(pieces[..at]) + read_predicate(pieces[at + 1..])
  }

  if pieces.find_where(it => it.word == "neither") is some(at) { return read_neither(pieces, at) }
  if main_verb(pieces) is some(at) {
    return read_predicate(pieces[..at]) + read_predicate(pieces[at..])
  }

  read_verb_phrase(pieces)
}

fn without_overlap(feature: Feature) -> Feature {
  if feature.parts.size != 2 { return feature }
  all_of([feature, all_of(feature.parts).negated()])
}

// A "neither" denies its own list, and not what's said before or after it.
fn read_neither(pieces: [Piece], at: Int) -> List<Feature> {
  // Its phrase starts with its verb, as in "who were living in neither".
  var start = at
  if is_preposition(word_of(pieces, start - 1)) { start -= 1 }
  if known_verb(word_of(pieces, start - 1)) is not none { start -= 1 }
  while is_sure_verb(word_of(pieces, start - 1)) or is_filler(word_of(pieces, start - 1)) {
    start -= 1
  }

  if is_conjunction(word_of(pieces, start - 1)) { return read_joined(pieces, start - 1) }
  if start > 0 {
    return read_predicate(pieces[..start]) + read_predicate(pieces[start..])
  }

  last_item = pieces.find_last_where(it => it.word == "nor") else pieces.size
  if pieces[last_item..].find_where(it => it.word is "and" | "but") is some(joint) {
    return read_joined(pieces, last_item + joint)
  }

  either = pieces
    .filter(it => it.word != "neither")
    .map(it => if it.word == "nor" { it.reworded("or") } else { it })
  [all_of(read_predicate(either)).negated()]
}

// Reads the phrases on each side of a conjunction. The second may leave out its verb.
fn read_joined(pieces: [Piece], joint: Int) -> List<Feature> {
  (left, right) = (pieces[..joint], pieces[joint + 1..])
  if right.is_empty() { return read_predicate(left) }
  second = shared_words(left, right) + right
  if pieces[joint].word == "or" { return [either_of(left, second)] }
  read_predicate(left) + read_predicate(second)
}

// Finds where a verb starts a new phrase, as "were" does in "without shelter were ill", and "still
// have" in "people still have fever".
pub fn main_verb(pieces: [Piece]) -> Int? {
  for at in 1..pieces.size {
    if not is_sure_verb(pieces[at].word) { continue }
    start = with_adverbs(pieces, at)
    if start > 0 and not holds_verb(pieces[start - 1].word) { return start }
    if not holds_verb(pieces[at - 1].word) { return at }
  }

  none
}

// Whether a verb after this word is in the same phrase.
fn holds_verb(word: Str) -> Bool {
  is_sure_verb(word)
    or is_filler(word)
    or is_negation(word)
    or is_conjunction(word)
    or is_article(word)
    or is_preposition(word)
    or word == "neither"
}

// Finds where what's said of a count starts: "also had" in "12 men also had fever".
pub fn own_verb(clause: [Piece]) -> Int? {
  start = try clause.find_where(it => it.is_amount())
  if main_verb(clause[start..]) is some(at) { return with_hedge(clause, start + at) }
  for at in start + 1..clause.size {
    if clause[at].word is "who" | "that" | "which" { break }
    if is_hedge(clause, at) { return at }
    if is_filler(clause[at].word) and is_sure_verb(word_of(clause, at + 1)) { return at }
  }

  // A verb that isn't known for sure has to come straight after the noun.
  at = start + 1 + (try read_subject(clause[start + 1..])).size
  if opens_with_verb(clause[at..]) { at } else { none }
}

pub fn opens_with_verb(pieces: [Piece]) -> Bool {
  first = pieces.first_where(it => it.word is "who" | "that" | "which" or not is_filler(it.word))
  first is some(piece) and looks_like_verb(piece.word)
}

// The "or", "and" or "but" at which phrases with their own verbs are parted first.
pub fn loosest_joint(pieces: [Piece]) -> Int? {
  if joint_before_verb(pieces, ["or"]) is some(at) { return at }
  joint_before_verb(pieces, ["and", "but"])
}

fn joint_before_verb(pieces: [Piece], words: [Text]) -> Int? {
  find_joint(pieces, at => words.has(pieces[at].word) and is_sure_verb(word_of(pieces, at + 1)))
}

fn find_joint(pieces: [Piece], is_joint: fn(Int) -> Bool) -> Int? {
  for at in 1..pieces.size {
    if is_joint(at) { return at }
  }

  none
}

fn either_of(a: [Piece], b: [Piece]) -> Feature {
  any_of([all_of(read_predicate(a)), all_of(read_predicate(b))])
}

// Reads a phrase that has one verb at most.
fn read_verb_phrase(pieces: [Piece]) -> List<Feature> {
  opening = read_opening(pieces)
  rest = pieces[opening.size..]

  // "Had a visit" says more than "were here during our visit" does.
  is_owned = opening.helper == :have and known_verb(word_of(rest, 0)) is none
  if not opening.is_negative and not is_owned and is_only_setting(rest) { return [] }

  features = if read_membership(rest) is some(membership) {
    [membership]
  } else if read_list(pieces) is some(listed) {
    return listed
  } else if opening.helper is none | some(:be) and read_kind(rest) is some(kind) {
    kind
  } else {
    condition = read_condition(pieces) else return []
    if opening.is_negative { return [condition] }
    return [Feature { ..condition, place: place_in(rest), dwelling: dwelling_in(rest) }]
  }

  if opening.is_negative { [all_of(features).negated()] } else { features }
}

// Reads two things that share a verb, as in "were sick or injured" and "had no food and no water".
fn read_list(pieces: [Piece]) -> List<Feature>? {
  opening = read_opening(pieces)
  at = try find_joint(
    pieces,
    at => opening.size < at < pieces.size - 1 and is_conjunction(pieces[at].word),
  )
  (left, right) = (pieces[..at], pieces[at + 1..])

  // In "without shelter or under five", the second half isn't something to be without.
  is_person = read_kind(right) is not none or is_bodily(right[0].word)
  if is_person and pieces[at].word == "or" and left.any(it => it.word == "without") {
    return [either_of(left, right)]
  }

  // Nor does the "no" of "people with no shelter or children" reach the children.
  if pieces[at].word == "or"
      and opening.helper is none | some(:be)
      and not opening.is_negative
      and parts_two_nouns(pieces[opening.size..], at - opening.size) {
    return [either_of(left, right)]
  }

  // "No food or water" can be read two ways, so it's left as one need. A later "or no soap" shows
  // that each item has its own "no".
  has_own_opening = read_opening(right).size > 0 or has_own_no(right)
  if not has_own_opening and (opening.is_negative or left.any(it => is_negation(it.word))) {
    return none
  }

  is_both = left.any(it => it.word == "both")
  if not is_both
      and opening.helper is none | some(:be)
      and read_subject(pieces[opening.size..])?.size == pieces.size - opening.size {
    return none
  }

  shared = shared_words(left, right)
  is_places = shared.any(it => it.word is "in" | "at")
  if pieces[at].word == "or" or (is_places and not is_both) {
    return [either_of(left, shared + right)]
  }

  read_predicate(left) + read_predicate(shared + right)
}

fn has_own_no(items: [Piece]) -> Bool {
  find_joint(items, at => items[at].word == "no" and is_conjunction(items[at - 1].word)) is not none
}

// The words that the second item of a list leaves out: "lived in" for "lived in tents or huts".
fn shared_words(left: [Piece], right: [Piece]) -> List<Piece> {
  if read_opening(right).helper is not none or is_filler(right[0].word) { return [] }
  var size = read_opening(left).size
  if known_verb(word_of(left, size)) is not none and size + 1 < left.size { size += 1 }
  if word_of(left, size) is "in" | "at" and not is_preposition(right[0].word) { size += 1 }

  // The second item has its own "no" if it needs one.
  shared = left[..size].filter(it => it.word is not "no" | "not" | "never")
  if read_opening(shared).is_negative { [left[0].reworded("had")] } else { shared }
}

// Reads "children", "under five" or "pregnant women without shelter".
fn read_kind(pieces: [Piece]) -> List<Feature>? {
  if read_subject(pieces) is some(found) {
    unit = found.value.unit
    return [being(:everyone, unit.name, unit)]
      + found.value.features
      + read_predicate(pieces[found.size..])
  }

  :age(ages) = (try pieces.first()).meaning else return none
  [being(age_group(ages), pieces[0].written, unit: :people)] + read_predicate(pieces[1..])
}

// Reads "lived in households that had no latrine", which is said of people but is about households.
fn read_membership(pieces: [Piece]) -> Feature? {
  var at = if known_verb(word_of(pieces, 0))?.base == "live" { 1 } else { 0 }
  if word_of(pieces, at) is not "in" | "from" { return none }
  at += if is_article(word_of(pieces, at + 1)) { 2 } else { 1 }
  found = try read_noun_phrase(pieces[at..])
  if found.value.unit != :households { return none }

  features = found.value.features + read_predicate(pieces[at + found.size..])
  Feature {
    group: having("household {features.map(it => it.affirmed).join(" and ")}"),
    affirmed: "lived in {written(pieces[at..])}",
    denied: "did not live in {written(pieces[at..])}",
    unit: :people,
    households: group_of(features),
  }
}
