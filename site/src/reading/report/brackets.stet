// Takes the "(55%)" out of "230 (55%) were children", so that the count is read as if it stood
// alone.
import ../../counting/share { Share }
import ../phrases/predicates { own_verb }
import ../words/amounts { read_amount }
import ../words/pieces { Piece, fold, has_amount, word_of }
import ../words/tokens { Span, Token }

// `share` is none if it's over 100%. It goes with one of the `numbers`, of which "60 of the 230
// children (26%)" has two.
pub data Percentage { span: Span, written: Text, share: Share?, numbers: List<Span> }

pub fn take_percentages(edit tokens: List<Token>) -> List<Percentage> {
  var found = List<Percentage>(), at = 0
  while at < tokens.size {
    (percentage, size) = percentage_at(tokens, at, found.last()?.span.end else 0) else {
      at += 1
      continue
    }

    found.push(percentage)
    tokens.remove_range(at, at + size)
  }

  found
}

// Gives it with its number of tokens. It's no count's that starts before `from`.
fn percentage_at(tokens: [Token], at: Int, from: Int) -> (Percentage, Int)? {
  if tokens[at].word is not "(" | "[" { return none }
  end = at + (try tokens[at..].find_where(it => it.word is ")" | "]"))
  inside = tokens[at + 1..end]
  read = try read_amount(inside.map(it => it.word))
  if read.size < inside.size or inside.all(it => it.word is not "%" | "percent" | "cent") {
    return none
  }

  // Without their bracket, the numbers of "12 (3%) 500" would run together.
  if tokens.get(end + 1)?.word.parse_digits(10) is not none { return none }

  span = Span { start: tokens[at].span.start, end: tokens[end].span.end }
  before = fold(tokens[..at] + tokens[end + 1..]).filter(it => from <= it.span.start < span.start)
  numbers = last_counts(before)
  if numbers.is_empty() { return none }

  share = if read.value.loosened().quantity is :share(it) { some(it) } else { none }
  (Percentage { span, written: fold(inside)[0].written, share, numbers }, end + 1 - at)
}

// The counts in the phrase that the words end with. The 80% of "90 fled but most (80%) returned"
// has none.
fn last_counts(pieces: [Piece]) -> List<Span> {
  var numbers = List<Span>()
  for at, piece in reverse pieces {
    if piece.meaning is :amount(amount) {
      if amount.quantity is not :count(_) { break }
      numbers.insert(0, piece.span)
    } else if cuts_off_percentage(piece.word) {
      break
    } else if piece.word is "and" | "including" and not numbers.is_empty() {
      // "25 men and 15 women were injured (10%)" is of both together, which isn't checked.
      shares_verb = own_verb(pieces[at..]) is not none and own_verb(pieces[..at]) is none
      return if shares_verb and word_of(pieces, at - 1) != "," and has_amount(pieces[..at]) {
        []
      } else {
        numbers
      }
    }
  }

  numbers
}

fn cuts_off_percentage(word: Str) -> Bool {
  word is "," | ";" | ":" | "(" | ")" | "-" | "–" | "—" | "but" | "while" | "whom" | "which"
    or word is "most" | "mostly" | "majority" | "many" | "some"
}
