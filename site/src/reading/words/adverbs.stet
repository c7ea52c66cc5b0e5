// Words such as "still" and "recently", which belong to the verb that they come before.
import ./pieces { Piece }
import ./verbs { is_verb, looks_like_verb }
import ./vocabulary { is_filler, noun }

fn is_adverb(piece: Piece) -> Bool {
  Piece { word, written, .. } = piece
  if word is "who" | "that" | "which" | "either" | "both" | "supply" | "assembly" { return false }
  is_filler(word)
    or (word.ends_with("ly") and written == word and noun(word) is none and not is_verb(word))
    or word is "never" | "often" | "sometimes" | "always" | "again" | "once" | "first" | "just"
    or word is "then" | "later" | "soon" | "since" | "afterwards" | "meanwhile" | "today"
    or word is "yesterday" | "even" | "too" | "instead" | "somehow" | "indeed" | "therefore"
    or word is "thus" | "however" | "nevertheless" | "nonetheless" | "likewise"
}

pub fn after_adverbs(pieces: [Piece]) -> [Piece] {
  pieces[pieces.find_where(it => not is_adverb(it)) else pieces.size..]
}

// Where the verb at `verb` starts, with its adverbs. The "recently" of "those who arrived recently
// had no food" may be the earlier verb's, unlike a "still".
pub fn with_adverbs(pieces: [Piece], verb: Int) -> Int {
  start = pieces[..verb].find_last_where(it => not is_adverb(it)).map(at => at + 1) else 0
  if start == verb or not pieces[..start].any(it => may_be_verb(it)) { return start }
  pieces[start..verb]
      .find_where(it => is_filler(it.word) or it.word == "never")
      .map(at => start + at)
    else verb
}

fn may_be_verb(piece: Piece) -> Bool {
  piece.meaning is :word and (looks_like_verb(piece.word) or piece.word.ends_with("ing"))
}
