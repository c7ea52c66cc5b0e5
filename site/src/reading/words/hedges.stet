// Words that keep a count from being a fact, as in "must be fed" and "nearly died". There are three
// lists, since how much a word takes away depends on where it stands.
import ./pieces { Piece, word_of }
import ./verbs { is_sure_verb }
import ./vocabulary { is_filler, is_negation, is_preposition }

// These give no fact wherever they stand, so they're on each list.
fn is_forecast(word: Str) -> Bool { word is "will" | "would" | "may" | "might" }

// Before a count, as in "We could reach 300". "We can confirm" brings a fact, and "We must" opens a
// wish, which reaches further. This goes by the written word, since "May" is a month.
pub fn is_hypothetical(written: Str) -> Bool {
  is_forecast(written)
    or written is "could" | "should" | "if" | "If" | "expect" | "expects" | "expected"
}

// After a count, whether its first verb is one such as "may leave" or "are expected". The verb
// needn't be known, so this list is the shortest: "must leave" and "can walk" are groups.
pub fn is_guess(rest: [Piece]) -> Bool {
  for at, piece in rest {
    is_month = is_preposition(word_of(rest, at - 1))
    if is_forecast(piece.written) and not is_month { return true }
    if is_sure_verb(piece.word) { return word_of(rest, at + 1) == "expected" }
  }

  false
}

// Before a sure verb, which would otherwise be read as true of the count. So this is the longest.
pub fn may_hedge(word: Str) -> Bool {
  is_forecast(word)
    or word is "must" | "should" | "shall" | "can" | "could"
    or word is "nearly" | "almost" | "rarely" | "seldom" | "hardly" | "barely" | "scarcely"
    or word is "denied" | "deny" | "denies" | "denying" | "avoided" | "feared"
    or word is "possibly" | "probably" | "perhaps" | "allegedly" | "supposedly"
}

pub fn has_hedge(pieces: [Piece]) -> Bool {
  any at in 0..pieces.size { is_hedge(pieces, at) }
}

pub fn is_hedge(pieces: [Piece], at: Int) -> Bool { hedged_verb(pieces, at) is not none }

// Where a verb starts, with any hedge that it has. `verb` is where it starts without one.
pub fn with_hedge(pieces: [Piece], verb: Int) -> Int {
  for at in 0..verb {
    if hedged_verb(pieces, at) is some(hedged) and hedged >= verb { return at }
  }

  verb
}

fn hedged_verb(pieces: [Piece], at: Int) -> Int? {
  piece = try pieces.get(at)
  if not may_hedge(piece.word) { return none }
  verb = at + 1 + (try pieces[at + 1..].find_where(it => not is_passing(it.word)))
  word = pieces[verb].word
  hedges = match piece.word {
    // Those who "could not be reached" weren't, and "can walk" is a group of its own.
    "can" | "could" =>
      word is "be" | "have" and not pieces[at..verb].any(it => is_negation(it.word))
    "may" => piece.written == "may" and not is_preposition(word_of(pieces, at - 1))
    else => true
  }

  if hedges and is_sure_verb(word) { verb } else { none }
}

// These may come between a hedge and its verb.
fn is_passing(word: Str) -> Bool {
  is_filler(word) or is_negation(word) or word.ends_with("ly") or word is "they" | "ever" | "soon"
}
