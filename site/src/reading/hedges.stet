// Words that keep the verb after them from being so, as in "must be fed" and "nearly died".
import ./pieces { Piece, word_of }
import ./verbs { is_sure_verb }
import ./vocabulary { is_filler, is_negation, is_preposition }

pub fn has_hedge(pieces: [Piece]) -> Bool {
  any at in 0..pieces.size { is_hedge(pieces, at) }
}

pub fn is_hedge(pieces: [Piece], at: Int) -> Bool { hedged_verb(pieces, at) is not none }

// Where a verb starts, with any hedge that it has. `verb` is where it starts without one.
pub fn with_hedge(pieces: [Piece], verb: Int) -> Int {
  for at in 0..verb {
    if hedged_verb(pieces, at) is some(hedged) and hedged >= verb { return at }
  }

  verb
}

fn hedged_verb(pieces: [Piece], at: Int) -> Int? {
  piece = try pieces.get(at)
  if not may_hedge(piece.word) { return none }
  verb = at + 1 + (try pieces[at + 1..].find_where(it => not is_passing(it.word)))
  word = pieces[verb].word
  hedges = match piece.word {
    // Those who "could not be reached" weren't, and "can walk" is a group of its own.
    "can" | "could" =>
      word is "be" | "have" and not pieces[at..verb].any(it => is_negation(it.word))
    "may" => piece.written == "may" and not is_preposition(word_of(pieces, at - 1))
    else => true
  }

  if hedges and is_sure_verb(word) { verb } else { none }
}

pub fn may_hedge(word: Str) -> Bool {
  word is "must" | "should" | "shall" | "will" | "would" | "may" | "might" | "can" | "could"
    or word is "nearly" | "almost" | "rarely" | "seldom" | "hardly" | "barely" | "scarcely"
    or word is "denied" | "deny" | "denies" | "denying" | "avoided" | "feared"
    or word is "possibly" | "probably" | "perhaps" | "allegedly" | "supposedly"
}

// These may come between a hedge and its verb.
fn is_passing(word: Str) -> Bool {
  is_filler(word) or is_negation(word) or word.ends_with("ly") or word is "they" | "ever" | "soon"
}
