// Openings that point back to a group without naming its people, as "Of the rest" does.
import ../mentions/mentions { read_frame }
import ../phrases/predicates { own_verb }
import ../phrases/settings { is_only_setting, is_whole_site }
import ../phrases/subjects { read_subject }
import ../words/pieces { Piece, has_amount, span_of, word_of }
import ../words/tokens { Span }
import ../words/verbs { is_sure_verb }
import ../words/vocabulary { is_conjunction, is_mark, is_partitive }

// Rewords each opening such as "Of this number" or "In this group" to "of these".
pub fn with_of_these(take sentence: List<Piece>) -> List<Piece> {
  for at in reverse 0..sentence.size {
    opening = opening_at(sentence, at) else continue
    [first, second, third] = opening else continue
    if second.word is not "this" | "that" or third.word is not "number" | "group" { continue }
    these = Piece { ..second.reworded("these"), span: span_of([second, third]) }
    start = if word_of(sentence, at - 1) == "out" { at - 1 } else { at }
    sentence = sentence[..start] + [first.reworded("of"), these] + sentence[at + 3..]
  }

  sentence
}

// The opening is at `at`, and holds for the words at `span`. One that `says_total`, as "Of this
// total" does, means everyone if the total was just given.
pub data BackReference { at: Int, span: Span, says_total: Bool }

pub fn back_references_in(sentence: [Piece]) -> List<BackReference> {
  var found = List<BackReference>()
  for at in 0..sentence.size {
    opening = opening_at(sentence, at) else continue
    after = sentence[at + opening.size..]
    reach = after[..after.find_where(it => it.word == ";") else after.size]
    says_total = word_of(opening, 1) is "this" | "that"
      and word_of(opening, 2) is "total" | "population"
      and names_everyone(opening[2..])
    if not reach.is_empty() and (says_total or points_back(opening, reach)) {
      span = span_of(if at == 0 { opening + reach } else { reach })
      found.push(BackReference { at, span, says_total })
    }
  }

  found
}

// The phrase such as "of the latter" that opens a clause at `at`. Partway through a sentence, a
// count has to come straight after it.
fn opening_at(sentence: [Piece], at: Int) -> List<Piece>? {
  before = word_of(sentence, if word_of(sentence, at - 1) == "out" { at - 2 } else { at - 1 })
  if not (is_mark(before) or is_conjunction(before) or before == "while")
      or not (opens_part(sentence[at].word)
        or sentence[at].word is "in" | "within" | "from" | "for")
      or is_mark(word_of(sentence, at + 1)) {
    return none
  }

  // The number of "of the 40 cases" is the opening's own.
  has_number = opens_part(sentence[at].word)
    and word_of(sentence, at + 1) is "the" | "these" | "those"
    and (sentence.get(at + 2)?.is_amount() else false)
    and not is_sure_verb(word_of(sentence, at + 3))
  start = at + if has_number { 3 } else { 2 }
  size = try sentence[start..].find_where(it => {
    is_mark(it.word)
      or it.is_amount()
      or is_sure_verb(it.word)
      or it.word is "we" | "there" | "only"
  })

  // So is that of "of the camp's 420 people", which has no verb.
  end = start + size
  count = sentence[
    end..end + (sentence[end..].find_where(it => is_mark(it.word)) else sentence.size - end)
  ]
  if sentence[end].is_amount() and own_verb(count) is none { return none }

  next = sentence.get(if is_mark(sentence[end].word) { end + 1 } else { end })
  has_count = (next?.is_amount() else true) or next?.word is some("we" | "there" | "only")
  if before is "" | ";" or has_count { sentence[at..end] } else { none }
}

// `counts` are the words that it holds for.
fn points_back(opening: [Piece], counts: [Piece]) -> Bool {
  (first, last) = (opening[1], opening[opening.size - 1].word)
  is_rest = first.meaning is :amount(amount) and amount.is_further
  is_definite = first.word is "the" | "this" | "that" | "these" | "those" | "them" | "their"
  if not opens_part(opening[0].word) {
    return (is_rest and (opening.size == 2 or opening[0].word != "for"))
      or (is_definite and is_word_for_group(last))
  }

  if is_rest { return true }
  if not is_definite and not is_word_for_group(last) { return false }

  // The verb of "Of the 40 who fled" is the opening's own.
  size = counts.find_where(it => is_mark(it.word) or it.is_amount()) else counts.size
  if (read_frame(opening) else read_frame(opening + counts[..size])) is not none { return false }
  if names_everyone(opening[2..]) or opening.any(it => is_word_for_things(it.word)) { return false }

  // In "Of the 12 wells, 4 were dry", the 4 are wells too.
  not has_amount(opening)
    or (counts.find_where(it => it.is_amount()) is some(at)
      and read_subject(counts[at + 1..]) is not none)
}

// As "total", "whole camp" and "Kalma population" do, and "total injured" doesn't.
fn names_everyone(words: [Piece]) -> Bool {
  others = words.filter(it => {
    it.word is not "population" | "community" | "number" | "entire" | "whole" | "grand"
      and not it.word.ends_with("'s")
      and it.written == it.word
  })

  is_only_setting(others)
    and words.any(it => it.word is "total" | "population" | "community" or is_whole_site(it.word))
}

// Elsewhere an "amongst" only counts once it's been reworded, which takes a group that can be read.
fn opens_part(word: Str) -> Bool { is_partitive(word) or word == "amongst" }

fn is_word_for_group(word: Str) -> Bool {
  word is "these" | "those" | "them" | "latter" | "former" | "group" | "groups" | "subgroup"
    or word is "category" | "cases" | "sample" | "figure"
}

// Nobody is a part of "the findings", and "the sites" have everyone.
fn is_word_for_things(word: Str) -> Bool {
  word is "findings" | "concerns" | "needs" | "problems" | "issues" | "challenges"
    or is_whole_site(word.strip_suffix("s") else "")
}
