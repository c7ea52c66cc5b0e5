// Cuts a report into sentences, and those into words and marks.

// A stretch of the report, in bytes.
pub data Span { start: Int, end: Int }

pub fn Span.of(self, text: Str) -> Str { text[@start..@end] }

// `word` is in lower case, for matching, and `written` is as the author typed it.
pub data Token { word: Text, written: Text, span: Span }

const abbreviations: List<Text> = ["approx", "est", "dr", "mr", "mrs", "st", "incl", "e.g", "i.e"]

// A hyphen after one of these parts two words, as in "under-five" and "forty-two".
const loose_prefixes: List<Text> = [
  "under", "over", "twenty", "thirty", "forty", "fifty", "sixty", "seventy", "eighty", "ninety",
]

// Each sentence keeps the mark that ends it, if it has one.
pub fn sentences(text: Str, within: Span) -> List<List<Token>> {
  tokens = tokenize(text, within)
  var found = List<List<Token>>(), sentence = List<Token>()
  for at, token in tokens {
    if token.word == "." and at > 0 and abbreviations.has(tokens[at - 1].word) { continue }

    // Pasted text is often wrapped in the middle of a sentence.
    if token.word == "\n" and tokens.get(at + 1) is some(next) and next.written[0] is 'a'..='z' {
      continue
    }

    if token.word != "\n" { sentence.push(token) }
    if token.word is "." | "?" | "!" | "\n" { found.push(replace(edit sentence, [])) }
  }

  found.push(sentence)
  found.filter(it => not it.is_empty())
}

pub fn tokenize(text: Str, within: Span) -> List<Token> {
  chars = within.of(text).chars.list()
  var tokens = List<Token>(), start = within.start, end = within.start
  for at, char in chars {
    end += "{char}".size
    piece = text[start..end]
    if is_word_char(char) or piece.size > "{char}".size or is_minus(chars, at) {
      if continues(piece, char, chars[at + 1..]) { continue }
    }

    if not is_gap(chars, at) {
      word = piece.lower_ascii().replace("’", "'")
      tokens.push(Token { word, written: piece, span: Span { start, end } })
    }

    start = end
  }

  tokens
}

// Whether a word goes on after `last`, as it does in "1,200", "didn't" and "female-headed".
fn continues(piece: Str, last: Char, ahead: [Char]) -> Bool {
  next = ahead.first() else return false
  if is_word_char(next) { return true }
  after = ahead.get(1) else return false
  match next {
    '.' if piece is "e" | "i" => is_word_char(after)
    ',' | '.' | ':' | '/' => last.is_digit() and after.is_digit()
    '\'' | '’' => is_word_char(last) and is_word_char(after)
    '-' => is_word_char(last)
      and is_word_char(after)
      and not (last.is_digit() and after.is_digit())
      and not loose_prefixes.has(piece.lower_ascii())
    else => false
  }
}

fn is_word_char(char: Char) -> Bool {
  char is 'a'..='z' | 'A'..='Z' | '0'..='9' | '\u{c0}'..='\u{1fff}' | '\u{3040}'..='\u{d7ff}'
}

fn is_minus(chars: [Char], at: Int) -> Bool {
  chars[at] == '-'
    and (chars.get(at + 1)?.is_digit() else false)
    and (at == 0 or not is_word_char(chars[at - 1]))
}

fn is_gap(chars: [Char], at: Int) -> Bool {
  if chars[at] == '-' {
    return at > 0 and is_word_char(chars[at - 1]) and not chars[at - 1].is_digit()
  }

  chars[at] is ' ' | '\t' | '\r' | '\u{a0}' | '\u{2009}' | '\u{202f}' | '"' | '“' | '”' | '*' | '•'
}
