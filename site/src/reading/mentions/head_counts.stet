// Finds each number that looks like a head count, wherever it stands. Those that weren't read are
// listed under the report, so that none can vanish.
import ../phrases/descriptions { read_description }
import ../phrases/leads { is_counting_verb, is_service }
import ../words/pieces { Piece, has_amount, span_of, word_of }
import ../words/tokens { Span }
import ../words/vocabulary { is_conjunction, is_have }
import ./mentions { thing_size }

// Each span starts at its number.
pub fn head_counts_in(pieces: [Piece]) -> List<Span> {
  var spans = List<Span>()
  for at, piece in pieces {
    // A stray "all" isn't worth a remark.
    is_all = piece.meaning is :amount(amount) and amount.quantity is :all
    if is_all or not is_head_count(pieces, at) { continue }
    spans.push(span_of(pieces[at..at + 1 + thing_size(pieces[at + 1..])]))
  }

  spans
}

pub fn is_head_count(pieces: [Piece], at: Int) -> Bool {
  :amount(amount) = pieces[at].meaning else return false

  // The two of "12 women had two children" are each woman's.
  before = word_of(pieces, at - 1)
  is_few = amount.quantity is :count(range) and range.low < 10
  if is_few and (is_have(before) or before == "with") and has_amount(pieces[..at]) { return false }

  rest = pieces[at + 1..]
  size = rest.find_where(it => it.is_amount() or is_conjunction(it.word) or it.word is "," | ";")
    else rest.size

  // The 60 of "60 of the 230 children" is one if the 230 is.
  is_part = size < rest.size and rest[..size].all(it => it.word is "out" | "of" | "the")
  is_counting_verb(before)
    or is_service(before)
    or (is_part and size > 0 and is_head_count(pieces, at + 1 + size))
    or read_description(rest[..size]) is not none
}
