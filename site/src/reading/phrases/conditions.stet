// Reads a phrase whose meaning isn't in the vocabulary, such as "had no shelter". Its words become
// the name of an axis, so two phrases are the same group only if they come down to the same words.
import ../../counting/group { Group, having }
import ../../counting/units { Unit }
import ../words/pieces { Piece, word_of, written }
import ../words/verbs { Verb, is_do, is_lack, known_verb, looks_past, regular_verb, stem }
import ../words/vocabulary {
  is_article, is_be, is_bodily, is_filler, is_have, is_negation, is_preposition,
}
import ./features { Feature, being }

pub type Helper = be | have | do | can

// The small words that open a phrase, as "who did not have" does.
pub data Opening { size: Int = 0, helper: Helper? = none, is_negative: Bool = false }

pub fn read_opening(pieces: [Piece]) -> Opening {
  var opening = Opening {}
  for Piece { word, .. } in pieces {
    if is_be(word) {
      opening.helper = :be
    } else if is_have(word) or is_lack(word) or word is "with" | "without" {
      opening.helper = :have
    } else if is_do(word) {
      opening.helper = :do
    } else if word is "can" | "could" {
      opening.helper = :can
    } else if not is_negation(word) and not is_filler(word) {
      break
    }

    if is_negation(word) or is_lack(word) { opening.is_negative = not opening.is_negative }
    opening.size += 1
  }

  opening
}

pub fn read_condition(pieces: [Piece]) -> Feature? {
  opening = read_opening(pieces)
  rest = pieces[opening.size..]
  if rest.is_empty() { return none }
  feature = if leading_verb(rest, opening.helper) is some(verb) {
    doing(verb, rest[1..])
  } else if opening.helper == :have {
    owning(rest)
  } else if opening.helper == :can {
    Feature {
      group: axis("can", rest),
      affirmed: "could {written(rest)}",
      denied: "could not {written(rest)}",
    }
  } else {
    state(rest)
  }

  if opening.is_negative { flipped(feature) } else { feature }
}

// Unlike `negated`, this leaves a simple feature, since "had no shelter" is what the report counts.
fn flipped(feature: Feature) -> Feature {
  Feature {
    group: :outside(feature.group),
    affirmed: feature.denied,
    denied: feature.affirmed,
    unit: feature.unit,
  }
}

fn leading_verb(pieces: [Piece], helper: Helper?) -> Verb? {
  word = pieces[0].word
  match helper {
    some(:do) => known_verb(word) else regular_verb(word)
    some(:be) => if word.ends_with("ing") { known_verb(word) } else { none }
    some(:have) => if known_verb(word)?.past == word { known_verb(word) } else { none }
    none if known_verb(word) is some(verb) => verb
    // "12 injured in the fire" says what they were, and "12 owed money" says what they did.
    none if pieces.size > 1 and not is_preposition(pieces[1].word) =>
      regular_verb(try word.strip_suffix("ed"))
    some(:can) | none => none
  }
}

fn doing(verb: Verb, object: [Piece]) -> Feature {
  is_place = verb.base is "live" | "stay" and is_preposition(word_of(object, 0))
  Feature {
    group: axis(if is_place { "be" } else { stem(verb.base) }, object),
    affirmed: "{verb.past} {written(object)}".trim(),
    denied: "did not {verb.base} {written(object)}".trim(),
  }
}

fn owning(pieces: [Piece]) -> Feature {
  thing = written(if is_article(pieces[0].word) { pieces[1..] } else { pieces })
  is_countable = word_of(pieces, pieces.size - 1) is "latrine" | "toilet" | "tent" | "net" | "stove"
    | "card" | "disability" | "roof"
  article = if not is_countable { "" } else if "aeiou".has(thing[0]) { "an " } else { "a " }
  Feature {
    group: axis("have", pieces),
    affirmed: "had {article}{thing}",
    denied: "had no {thing}",
  }
}

pub fn state(pieces: [Piece]) -> Feature {
  first = pieces[0].word
  if pieces.size == 1 and opposite_of(first) is some(positive) {
    plain = state([pieces[0].reworded(positive)])
    return Feature { ..flipped(plain), affirmed: "were {first}" }
  }

  // The severely malnourished are among the malnourished.
  is_degree = first is "severely" | "seriously" | "acutely" | "badly" | "critically" | "moderately"
  group = axis("be", pieces)
  unit = if is_bodily(pieces[pieces.size - 1].word) and (is_degree or pieces.size == 1) {
    some(Unit.people)
  } else {
    none
  }

  being(
    if is_degree { :both(group, axis("be", pieces[1..])) } else { group },
    written(pieces),
    unit,
  )
}

fn singular(word: Str) -> Text {
  if word.strip_suffix("ies") is some(start) {
    "{start}y"
  } else {
    word.strip_suffix("s") else word
  }
}

fn opposite_of(word: Str) -> Str? {
  if looks_past(word) and not word.starts_with("under") {
    word.strip_prefix("un")
  } else {
    word.strip_prefix("non-")
  }
}

fn axis(verb: Str, pieces: [Piece]) -> Group {
  // This goes by the written word, since the A of "Block A" is no article.
  words = pieces.filter(piece => not is_article(piece.written)).map(piece => singular(piece.word))
  having("{verb} {words.join(" ")}")
}
