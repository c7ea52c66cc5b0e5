// What the reader's tests share.
import ./pieces { Piece, fold }
import ./tokens { Span, tokenize }

pub fn pieces_of(text: Str) -> List<Piece> {
  fold(tokenize(text, Span { start: 0, end: text.size }))
}
