// The words before a sentence's first count may say who it's about, as "For children," does.
import ../clauses/clauses { Clause }
import ../phrases/descriptions { read_description }
import ../phrases/leads { lead_of }
import ../words/pieces { Piece, word_of }
import ../words/verbs { looks_like_verb }
import ../words/vocabulary { is_preposition, noun }
import ./mentions { Mention, read_frame }
import ./uncounted { is_casualty }

// Rewords each opening such as "For children" or "As for those in tents" to begin with "among".
pub fn with_among(sentence: [Piece]) -> List<Piece> {
  var reworded = List<Piece>(), next = 0
  for at, piece in sentence {
    if at < next { continue }
    size = match (piece.word, word_of(sentence, at + 1)) {
      ("as", "for" | "to" | "regards") => 2
      ("for" | "regarding" | "concerning" | "amongst", _) => 1
      else => 0
    }

    may_open = word_of(sentence, at - 1) is "" | "," | ";" | ":" | "and" | "but" | "while"
    if size > 0
        and may_open
        and is_group_of_counts(piece.reworded("among"), sentence[at + size..]) {
      reworded.push(piece.reworded("among"))
      next = at + size
    } else {
      reworded.push(piece)
    }
  }

  reworded
}

// Whether the words name a group, and go on to count some of it. "For 500 people, food was short"
// doesn't.
fn is_group_of_counts(among: Piece, words: [Piece]) -> Bool {
  start = min(if word_of(words, 0) == "the" { 2 } else { 1 }, words.size)
  size = words[start..].find_where(it => it.is_amount() or it.word is "," | ":" | ";")
  end = start + (size else return false)
  some(:frame(_, group)) = read_frame([among] + words[..end]) else return false
  if not group.predicate.is_empty() { return false }

  rest = words[end..]
  at = rest.find_where(it => it.is_amount() or it.word is "no" | ";")
    else return rest.last()?.word == ":"
  is_labelled =
    at > 1 and rest[at - 1].word == ":" and read_description(rest[1..at - 1]) is not none
  rest[at].word != ";" and (is_labelled or read_description(rest[at + 1..]) is not none)
}

// Whether the clause at `at` comes under an opening that names people or households, and that
// wasn't read. `mentions` are each clause's, and `has_place` says that the first was read as one.
pub fn has_unread_opening(
  clauses: [Clause],
  mentions: [List<Mention>],
  at: Int,
  has_place: Bool,
) -> Bool {
  start = clauses[..at + 1].find_last_where(it => it.joint == :semicolon) else 0
  is_introduced = not clauses[start].is_label() and is_introducer(clauses[start].pieces[0].word)
  var is_opening = true, is_unread = false
  for number in start..=at {
    Clause { pieces, joint, is_aside, label, .. } = clauses[number]
    if is_aside { continue }
    if joint == :conjunction {
      is_opening = is_opening or is_introducer(pieces[0].word)
      is_unread = false
    }

    if not is_opening { continue }

    // The opening of "Women, pregnant: 12" is the label's whole, unlike "Apart from women".
    if label is not none and joint == :comma and is_unread and is_introduced { return true }

    is_read = (number == 0 and has_place) or is_source(pieces)
    counted = mentions[number].find_where(it => it.sense is not :other) else {
      if is_statement(pieces) {
        is_opening = false
      } else if not is_read and any word in 0..pieces.size { names_people(pieces, word) } {
        is_unread = true
      }

      continue
    }

    sense = mentions[number][counted].sense
    if is_unread and sense is :frame(some(_), _) { return true }
    :count(_, description) = sense else continue

    // After a colon or an "of them", the group is the count's whole, which is dealt with later.
    is_own = joint != :breakdown and description.pointer is none
    if is_own and (is_unread or (not is_read and lacks_comma(lead_of(pieces)))) { return true }
    (is_opening, is_unread) = (false, false)
  }

  false
}

// Whether the words before a count hold such an opening, as "Apart from children we counted" do.
fn lacks_comma(lead: [Piece]) -> Bool {
  opening = lead[..lead.find_where(it => it.word is "we" | "there") else lead.size]
  is_introducer(word_of(opening, 0)) and names_people(opening, opening.size - 1)
}

pub fn is_source(pieces: [Piece]) -> Bool { pieces[0].word is "according" | "based" }

fn is_introducer(word: Str) -> Bool {
  is_preposition(word)
    or word.ends_with("ing")
    or word is "as" | "apart" | "aside" | "besides" | "except" | "unlike" | "like" | "compared"
    or word is "amongst" | "within" | "between" | "after" | "before" | "when" | "where" | "once"
}

// As "Many people fled", "women said" and "we met families" are.
pub fn is_statement(pieces: [Piece]) -> Bool {
  if pieces[0].word == "we" { return true }
  not is_introducer(pieces[0].word)
    and pieces[1..].any(it => looks_like_verb(it.word) or it.word is "said" | "say" | "told")
}

// "Missing" does in "the missing", and not in "missing records".
pub fn names_people(pieces: [Piece], at: Int) -> Bool {
  Piece { word, meaning, .. } = pieces[at]
  noun(word.strip_suffix("'s") else word) is not none
    or meaning is :age(_)
    or word == "those"
    or (is_casualty(word) and (at + 1 == pieces.size or is_preposition(pieces[at + 1].word)))
}
