// Finds the words of a sentence that only say what's recommended, awaited or doubted.
import ../mentions/head_counts { is_head_count }
import ../phrases/predicates { own_verb }
import ../phrases/settings { is_time }
import ../phrases/subjects { read_subject }
import ../words/hedges { is_guess }
import ../words/pieces { Piece, has_amount, span_of, word_of }
import ../words/tokens { Span }
import ../words/verbs { is_sure_verb, looks_like_verb }
import ../words/vocabulary { is_conjunction, is_filler, is_mark, noun }

pub data Wish { span: Span, is_asked: Bool }

pub fn wishes_in(sentence: [Piece]) -> List<Wish> {
  var wishes = List<Wish>(), at = 0
  while at < sentence.size {
    if not opens_wish(sentence, at) {
      at += 1
      continue
    }

    var end = at + 1
    while end < sentence.size and not ends_wish(sentence, at, end) { end += 1 }

    wishes.push(Wish { span: span_of(sentence[at..end]), is_asked: is_asked(sentence, at) })
    at = end
  }

  wishes
}

// A finding with its own noun and verb owes nothing to the counts or the people that a survey's
// question names. So this rewords the mark after such a question to a semicolon.
pub fn with_findings_apart(take sentence: List<Piece>) -> List<Piece> {
  for wish in wishes_in(sentence) {
    mark = sentence.find_where(it => it.span.start >= wish.span.end) else continue
    rest = sentence[mark + 1..]
    at = rest.find_where(it => it.word is not "and" | "only" | "just") else continue
    is_finding = wish.is_asked
      and sentence.any(it => it.span.overlaps(wish.span) and names_anyone(it))
      and sentence[mark].word is "," | ":"
      and rest[at].is_amount()
      and read_subject(rest[at + 1..]) is not none
      and own_verb(rest) is not none
    if is_finding { sentence[mark] = sentence[mark].reworded(";") }
  }

  sentence
}

fn names_anyone(piece: Piece) -> Bool { piece.is_amount() or noun(piece.word) is not none }

// Each "no children" of a wish, which has no number to be listed by.
pub fn wished_zeros(sentence: [Piece]) -> List<Span> {
  wishes = wishes_in(sentence)
  var zeros = List<Span>()
  for at, piece in sentence {
    if piece.word != "no" or not wishes.any(it => it.span.overlaps(piece.span)) { continue }
    zeros.push(span_of(sentence[at..=at + (read_subject(sentence[at + 1..]) else continue).size]))
  }

  zeros
}

fn opens_wish(sentence: [Piece], at: Int) -> Bool {
  (before, Piece { word, written, .. }) = (word_of(sentence, at - 1), sentence[at])
  next = sentence.get(at + 1) else return false
  takes_clause = next.word is "that" | "no" or next.is_amount()
  is_wish = match word {
    "ensure" | "ensuring" | "recommend" | "recommends" | "urge" | "urges" | "must" => true
    "whether" | "unless" | "hopefully" | "ideally" => true
    "if" => next.word is not "not" | "any"
    "until" => not is_date(next)
    "sure" => before is "make" | "making"
    "soon" => before == "as" and next.word == "as"
    "once" | "perhaps" | "maybe" => takes_clause and next.word != "that" and before != "at"
    "suggest" | "ask" | "want" | "insist" | "require" => before == "we" and takes_clause
    "check" | "verify" | "confirm" | "see" => before is "" | "to" | "please" and takes_clause
    "confirmation" => before is "await" | "awaiting" | "pending" | "for"
    "recommended" | "recommendation" | "recommendations" | "goal" | "target" =>
      takes_clause or next.word == ":"
    "hope" | "hopes" | "hoped" | "doubt" | "doubts" | "aim" | "aims" | "plan" | "plans" =>
      (takes_clause or next.word == "to") and (at == 0 or written == word)
    "that" => takes_clause and has_bare_be(sentence[at..])
    else => is_wishful(word) and next.word == "that"
  }

  if not is_wish or takes_clause { return is_wish }

  // In "30 people must leave", the word is a part of what's said of the count.
  every number in start_of_phrase(sentence, at)..at { not is_head_count(sentence, number) }
}

// "That" after one of these brings no fact.
fn is_wishful(word: Str) -> Bool {
  word is "propose" | "proposed" | "advise" | "advised" | "urged" | "request" | "requested"
    or word is "demand" | "essential" | "vital" | "important" | "necessary" | "critical"
    or word is "crucial" | "imperative" | "unclear" | "uncertain" | "doubtful" | "unlikely"
    or word is "possible" | "unconfirmed" | "so"
}

// Only a wish says "that all be fed".
fn has_bare_be(words: [Piece]) -> Bool {
  at = words.find_where(it => is_sure_verb(it.word)) else return false
  words[at].word == "be" and word_of(words, at - 1) != "to" and not is_guess(words)
}

// "Until now" and "until 3 May" wait for nothing.
fn is_date(piece: Piece) -> Bool {
  piece.word is "now" | "then" | "recently" | "last" | "this"
    or is_time(piece.word)
    or (piece.meaning is :word and piece.word[0].is_digit())
}

fn start_of_phrase(sentence: [Piece], at: Int) -> Int {
  joint = sentence[..at].find_last_where(it => is_mark(it.word) or is_conjunction(it.word))
  joint.map(it => it + 1) else 0
}

// Whether the wish that opens at `start` stops short of the piece at `at`.
fn ends_wish(sentence: [Piece], start: Int, at: Int) -> Bool {
  (wish, word, next) = (sentence[start..at], sentence[at].word, word_of(sentence, at + 1))
  has_count = sentence.get(at + 1)?.is_amount() else false
  match word {
    ";" | "but" | "because" | "since" | "although" | "though" | "whereas" | "given" | "why" => true
    "counted" | "found" | "note" | "report" | "stress" => has_count or next == "that"
    "as" => word_of(sentence, at - 1) is not "well" | "soon" | "such"
      and (has_count or next is "there" | "we" | "the" or is_filler(next))
    ")" => wish.all(it => it.word != "(")
    "," | ":" if is_asked(sentence, start) => next != "or" and not is_unfinished(wish)
    "," | ":" if next is "" | "that" or word_of(sentence, at + 2) == "that" => false
    "," if is_fronted(sentence, start) =>
      not is_conjunction(next) and next != "including" and not ends_in_subject(wish)
    "," | ":" | "(" => not holds_clause(wish)
    "and" => has_count and not holds_clause(wish)
    else => false
  }
}

// Whether the doubt is a survey's question, as in "We asked them whether".
fn is_asked(sentence: [Piece], start: Int) -> Bool {
  sentence[start].word is "if" | "whether"
    and sentence[start_of_phrase(sentence, start)..start].any(it => it.word is "asked" | "checked")
}

// As "whether" and "whether 5 men" are, in "We asked whether 5 men, 7 women and 3 boys were fed".
fn is_unfinished(question: [Piece]) -> Bool {
  first = question.get(1) else return true
  (first.is_amount() or is_mark(first.word)) and not has_verb(question)
}

fn has_verb(words: [Piece]) -> Bool { words.any(it => looks_like_verb(it.word)) }

// Whether the wish comes before what its sentence states, as "Until all are fed," does.
fn is_fronted(sentence: [Piece], start: Int) -> Bool {
  lead = sentence[start_of_phrase(sentence, start)..start]
  sentence[start].word is "until" | "unless" | "if" | "once" | "whether" and lead.is_empty()
    or lead.last()?.word == "to" and lead.all(it => it.word is "in" | "order" | "to")
}

// As "Until 5 men" does, in "Until 5 men, 7 women and 3 boys are fed".
fn ends_in_subject(wish: [Piece]) -> Bool {
  last = wish.find_last_where(it => it.is_amount()) else return false
  own_verb(wish[last..]) is none
}

// "Recommend that" goes on past a comma, and "recommend more tents" doesn't.
fn holds_clause(wish: [Piece]) -> Bool {
  wish.size == 1 or has_amount(wish) or wish.any(it => {
    it.word is "that" | "whether" | "following" or (is_sure_verb(it.word) and it.word != "be")
  })
}
