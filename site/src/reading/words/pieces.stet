// Folds each age and amount in a sentence into one piece, so that later steps never have to ask
// what a number is doing there.
import ./ages { read_age }
import ./amounts { Amount, read_amount }
import ./hedges { may_hedge }
import ./numbers { is_numeral, read_number, word_at }
import ./tokens { Span, Token }
import ./verbs { is_sure_verb, is_verb }
import ./vocabulary { Ages, is_month, is_numbered, is_partitive, noun }

// A gap stands for the rest of a list that couldn't be read, and goes wherever its phrase does.
pub type Meaning = word | age(Ages) | amount(Amount) | gap

pub data Piece { word: Text, written: Text, span: Span, meaning: Meaning = :word }

pub fn Piece.reworded(self, word: Str) -> Piece { Piece { word, written: word, span: @span } }

pub fn Piece.is_amount(self) -> Bool { @meaning is :amount(_) }

pub fn has_amount(pieces: [Piece]) -> Bool { pieces.any(piece => piece.is_amount()) }

// The stretch of the report that covers the pieces, in whatever order they are.
pub fn span_of(pieces: [Piece]) -> Span {
  var span = pieces[0].span
  for piece in pieces {
    span = Span { start: min(span.start, piece.span.start), end: max(span.end, piece.span.end) }
  }

  span
}

pub fn word_of(pieces: [Piece], at: Int) -> Str {
  if 0 <= at < pieces.size { pieces[at].word } else { "" }
}

pub fn written(pieces: [Piece]) -> Text { pieces.map(piece => piece.written).join(" ") }

pub fn fold(tokens: [Token]) -> List<Piece> {
  words = tokens.map(token => token.word)
  var pieces = List<Piece>(), at = 0
  while at < tokens.size {
    follows_capital = at > 0 and tokens[at - 1].written[0] is 'A'..='Z'
    (meaning, size) = meaning_at(words, at, follows_capital)
    piece = Piece {
      word: words[at..at + size].join("-"),
      written: rejoined(tokens[at..at + size]),
      span: Span { start: tokens[at].span.start, end: tokens[at + size - 1].span.end },
      meaning,
    }

    if piece.is_amount() { make_definite(edit pieces) }
    if word_at(words, at - 1) == "longer" and is_verb(piece.word) { make_plain_denial(edit pieces) }
    pieces.extend(spelled_out(piece))
    at += size
  }

  pieces
}

// Turns the "of all" or "of all the" that comes before a number into "of the".
fn make_definite(edit before: List<Piece>) {
  at = before.size - if before.last()?.word == "the" { 2 } else { 1 }
  link = word_of(before, at - 1)
  if word_of(before, at) != "all" or not (is_partitive(link) or link == "for") { return }

  before[at] = before[at].reworded("the")
  before.truncate(at + 1)
}

// Turns the "no longer" that comes before a verb into "do not", or after "can" into "not".
fn make_plain_denial(edit before: List<Piece>) {
  at = before.size - 2
  if word_of(before, at) != "no" or word_of(before, at + 1) != "longer" { return }
  before[at + 1] = before[at + 1].reworded("not")
  if is_sure_verb(word_of(before, at - 1)) or may_hedge(word_of(before, at - 1)) {
    _ = before.remove(at)
  } else {
    before[at] = before[at].reworded("do")
  }
}

fn rejoined(tokens: [Token]) -> Text {
  var text = ""
  for at, token in tokens {
    if at > 0 and token.span.start > tokens[at - 1].span.end { text.add(" ") }
    text.add(token.written)
  }

  text
}

fn spelled_out(piece: Piece) -> List<Piece> {
  verb = match piece.word {
    "can't" | "cannot" => "can"
    "won't" => "will"
    "n't" => return [piece.reworded("not")]
    else => piece.word.strip_suffix("n't") else return [piece]
  }

  [piece.reworded(verb), piece.reworded("not")]
}

fn meaning_at(words: [Text], at: Int, follows_capital: Bool) -> (Meaning, Int) {
  if is_date_or_name(words, at, follows_capital) { return (:word, 1) }

  // "All" says nothing of how many in "all 60" and "half of all children".
  if words[at] == "all"
      and (word_at(words, at - 1) == "of" or read_number(words[at + 1..]) is not none) {
    return (:word, 1)
  }

  if read_age(words, at) is some(found) { return (:age(found.value), found.size) }
  if read_amount(words[at..]) is some(found) { return (:amount(found.value), found.size) }
  if words[at..] is ["older", "people" | "persons" | "adults", ..]
      | ["female" | "male" | "woman" | "child", "headed", ..] {
    return (:word, 2)
  }

  (:word, 1)
}

fn is_date_or_name(words: [Text], at: Int, follows_capital: Bool) -> Bool {
  number = words[at].parse_digits(10) else return false
  (before, after) = (word_at(words, at - 1), word_at(words, at + 1))
  is_may_a_verb = after == "may" and word_at(words, at + 2) is "be" | "have" | "need"
  if noun(after) is not none or is_may_a_verb { return false }

  // No day follows "in March" or "3 March", and no name follows "the site" or "this week".
  earlier = word_at(words, at - 2)
  takes_day = is_month(before)
    and earlier is not "in" | "during"
    and not is_numeral(earlier)
    and not (earlier == "since" and not may_follow_date(words[at + 1..]))
  takes_name = is_numbered(before)
    and (follows_capital or earlier is not "the" | "this" | "that" | "our" | "last" | "each")
  is_day = number <= 31 and (takes_day or is_month(after))
  is_year = 1900 <= number <= 2100 and (is_month(before) or before is "in" | "since" | "during")
  is_day or is_year or takes_name
}

fn may_follow_date(rest: [Text]) -> Bool {
  word_at(rest, 0) is "" | "," | "we" | "there" or read_number(rest) is not none
}
