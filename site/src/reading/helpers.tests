// What the reader's tests share.
import ./words/pieces { Piece, fold }
import ./words/tokens { Span, tokenize }

pub fn pieces_of(text: Str) -> List<Piece> {
  fold(tokenize(text, Span { start: 0, end: text.size }))
}
