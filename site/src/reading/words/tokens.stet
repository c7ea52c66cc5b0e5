// Cuts a report into sentences, and those into words and marks.
import ../labels/labelling { is_next_label, opens_with_label }
import ./pieces { fold }
import ./vocabulary { is_be, is_conjunction, is_have, is_month, is_negation, is_preposition }

// A stretch of the report, in bytes.
pub data Span { start: Int, end: Int }

pub fn Span.of(self, text: Str) -> Str { text[@start..@end] }

pub fn Span.overlaps(self, other: Span) -> Bool { @start < other.end and other.start < @end }

// `word` is in lower case, for matching, and `written` is as the author typed it.
pub data Token { word: Text, written: Text, span: Span }

// A hyphen after one of these parts two words, as in "under-five" and "forty-two".
const loose_prefixes: List<Text> = [
  "under", "over", "twenty", "thirty", "forty", "fifty", "sixty", "seventy", "eighty", "ninety",
]

// Each sentence keeps the mark that ends it, if it has one.
pub fn sentences(text: Str, within: Span) -> List<List<Token>> {
  tokens = tokenize(text, within)
  var found = List<List<Token>>(), sentence = List<Token>()
  var bullet_end = within.start + bullet_size(within.of(text))
  for at, token in tokens {
    if token.span.end <= bullet_end { continue }
    if token.word == "." and at > 0 and is_abbreviation(tokens[at - 1].word, tokens[at + 1..]) {
      continue
    }

    if token.word == "\n" {
      bullet = bullet_size(text[token.span.end..within.end])
      if is_wrapped(sentence, tokens[at + 1..], bullet > 0) { continue }
      bullet_end = token.span.end + bullet
    }

    if token.word != "\n" { sentence.push(token) }
    if token.word is "." | "?" | "!" | "\n" { found.push(replace(edit sentence, [])) }
  }

  found.push(sentence)
  found.filter(it => not it.is_empty())
}

// A title such as "Dr." needs a name after it, and "Main St." may end a sentence.
fn is_abbreviation(word: Str, ahead: [Token]) -> Bool {
  is_before_figure = ahead is [next, ..] and next.word[0].is_digit()
  word is "approx" | "est" | "incl" | "e.g" | "i.e"
    or (word is "dr" | "mr" | "mrs" | "st" and not is_before_figure)
}

// How far a bullet such as "- " or "2. " reaches into the line that starts the text, or else 0.
pub fn bullet_size(text: Str) -> Int {
  line = text.cut('\n').0
  indent = line.bytes.find_where(it => it is not ' ' | '\t') else return 0
  size = line.bytes[indent..].find_where(it => it is ' ' | '\t') else return 0
  mark = line[indent..indent + size]
  is_number = size <= 3
    and (mark.strip_suffix(".") else mark.strip_suffix(")") else "").parse_digits(10) is not none
  if is_number or mark is "-" | "–" | "—" | "*" | "•" { indent + size } else { 0 }
}

// Pasted text is often wrapped in the middle of a sentence.
fn is_wrapped(sentence: [Token], ahead: [Token], has_bullet: Bool) -> Bool {
  line = first_line(ahead)
  (some(last), some(next)) = (sentence.last(), line.first()) else return false

  // The "5." of "children under 5." is no bullet.
  if has_bullet {
    return next.word[0].is_digit() and (is_preposition(last.word) or is_be(last.word))
  }

  is_unfinished = last.written is "," | ";" | "(" | "a" | "an" | "the" | "whom" | "which"
      | "including" | "where"
    or is_conjunction(last.word)
    or is_preposition(last.word)
    or is_negation(last.word)
    or is_be(last.word)
    or is_have(last.word)
    or next.word == "("
    or (last.word[0].is_digit() and is_month(next.word))
    or (sentence.size > 1 and sentence[sentence.size - 2].word == "we")
  if is_unfinished { return true }
  if not is_lower_case(line) or last.word == ":" { return false }

  // "Children: 230" is a line by itself, unless the line after it carries on.
  below = first_line(ahead[min(line.size + 1, ahead.size)..])
  is_label = is_labeled(line) and (is_labeled(below) or not is_lower_case(below))
  is_question = line.map(it => it.word) is ["how", "many", ..] | ["it", "follows", ..]
  not is_label and not is_next_label(fold(sentence), fold(line)) and not is_question
}

fn first_line(tokens: [Token]) -> [Token] {
  tokens[..tokens.find_where(it => it.word == "\n") else tokens.size]
}

fn is_labeled(line: [Token]) -> Bool {
  line.map(it => it.word) is [.., ":", _] | [.., ":", _, "(", _, "%", ")"]
    or opens_with_label(fold(line[..line.find_where(it => it.word == ".") else line.size]))
}

fn is_lower_case(line: [Token]) -> Bool { line is [first, ..] and first.written[0] is 'a'..='z' }

pub fn tokenize(text: Str, within: Span) -> List<Token> {
  chars = within.of(text).chars.list()
  var tokens = List<Token>(), start = within.start, end = within.start
  for at, char in chars {
    end += "{char}".size
    piece = text[start..end]
    if is_word_char(char) or piece.size > "{char}".size or is_minus(chars, at) {
      if continues(piece, char, chars[at + 1..]) { continue }
    }

    if not is_gap(chars, at) {
      word = piece.lower_ascii().replace("’", "'")
      tokens.push(Token { word, written: piece, span: Span { start, end } })
    }

    start = end
  }

  tokens
}

// Whether a word goes on after `last`, as it does in "1,200", "didn't" and "female-headed".
fn continues(piece: Str, last: Char, ahead: [Char]) -> Bool {
  next = ahead.first() else return false
  if is_word_char(next) { return true }
  after = ahead.get(1) else return false
  match next {
    '.' if piece is "e" | "i" => is_word_char(after)
    ',' | '.' | ':' | '/' => last.is_digit() and after.is_digit()
    '\'' | '’' => is_word_char(last) and is_word_char(after)
    '-' => is_word_char(last)
      and is_word_char(after)
      and not (last.is_digit() and after.is_digit())
      and not loose_prefixes.has(piece.lower_ascii())
    else => false
  }
}

fn is_word_char(char: Char) -> Bool {
  char is 'a'..='z' | 'A'..='Z' | '0'..='9' | '\u{c0}'..='\u{1fff}' | '\u{3040}'..='\u{d7ff}'
}

fn is_minus(chars: [Char], at: Int) -> Bool {
  chars[at] == '-'
    and (chars.get(at + 1)?.is_digit() else false)
    and (at == 0 or not is_word_char(chars[at - 1]))
}

fn is_gap(chars: [Char], at: Int) -> Bool {
  if chars[at] == '-' {
    return at > 0 and is_word_char(chars[at - 1]) and not chars[at - 1].is_digit()
  }

  chars[at] is ' ' | '\t' | '\r' | '\u{a0}' | '\u{2009}' | '\u{202f}' | '"' | '“' | '”' | '*' | '•'
}
