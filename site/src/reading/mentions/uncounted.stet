// Finds groups that are named with no count, as in "Many people were injured". The counts that lean
// on one are its parts, and say nothing of the rest of the site.
import ../../counting/nesting { is_empty }
import ../clauses/clauses { split_clauses }
import ../phrases/descriptions { Description, read_description }
import ../phrases/features { group_of }
import ../words/pieces { Piece, has_amount, span_of, word_of }
import ../words/tokens { Span }
import ../words/verbs { is_sure_verb, looks_past }
import ../words/vocabulary { is_bodily, is_plain_noun, noun, plural }
import ./mentions { Mention }

// `description` is none if there's no telling who they are.
pub data Uncounted { span: Span, description: Description? }

// The adults show that "Most are children (230 children, 190 adults)" breaks down the whole site.
// Those under a label of their own show nothing.
pub fn Uncounted.rules_out_any(self, mentions: [Mention]) -> Bool {
  size =
    mentions[1..].find_where(it => it.run is some(:own_sentence) or it.worded_label() is not none)
  mentions[..size.map(it => it + 1) else mentions.size].any(it => @rules_out(it))
}

fn Uncounted.rules_out(self, mention: Mention) -> Bool {
  (some(whole), :count(_, part)) = (@description, mention.sense) else return false
  mention.form == :verbless and is_empty(group_of(whole.features() + part.features()))
}

pub fn find_uncounted(sentence: [Piece]) -> List<Uncounted> {
  var found = List<Uncounted>(), follows_count = false
  for clause in split_clauses(sentence) {
    pieces = clause.pieces
    if clause.joint == :semicolon { follows_count = false }
    if has_amount(pieces) { follows_count = true }

    // "Mostly women" and "who were farmers" are remarks on the count before them.
    is_remark =
      follows_count and not (is_vague(pieces[0].word) and pieces.any(it => is_sure_verb(it.word)))
    if has_amount(pieces) or is_remark or is_about_no_group(pieces) { continue }

    span = span_of(pieces)
    next = sentence.first_where(it => it.span.start >= span.end and it.word is not "," | ":")?.word
    if next is some("we" | "there") { continue }
    if next is some("including" | "incl") or names_uncounted(pieces) {
      found.push(Uncounted { span, description: describe_group(pieces) })
    }
  }

  found
}

pub fn names_uncounted(pieces: [Piece]) -> Bool {
  not is_about_no_group(pieces)
    and (describe_group(pieces) is not none
      or is_vague_about_people(pieces)
      or pieces.any(it => names_a_kind(it.word)))
}

fn is_about_no_group(pieces: [Piece]) -> Bool {
  opens_quotation(pieces) or word_of(pieces, pieces.size - 1) == "follows" or is_comparison(pieces)
}

pub fn is_comparison(pieces: [Piece]) -> Bool {
  pieces.any(it => it.word is "majority" | "minority" | "largest" | "smallest")
}

pub fn opens_quotation(pieces: [Piece]) -> Bool {
  word_of(pieces, pieces.size - 1) is "said" | "reported" | "us" | "that" | "following"
}

pub fn describe_group(pieces: [Piece]) -> Description? {
  start = try pieces.find_where(it => not is_vague(it.word) and it.word is not "a" | "of")
  description = try read_description(without_capital(pieces)[start..])

  // "The people arrived" are all of them, and "Updated" and "Household survey" are only titles.
  is_everyone = pieces[0].word is "the" | "these" | "those" and description.subject.is_empty()
  is_group = is_vague(word_of(pieces, start - 1))
    or pieces.any(it => is_plural_noun(it.word) or is_casualty(it.word))
  says_who = not description.features().is_empty() or description.unit == :households
  if is_group and says_who and not is_everyone { description } else { none }
}

// A word may have its capital only because it opens the sentence. One that could be a name, as
// "Sudanese" is, keeps it.
fn without_capital(take pieces: List<Piece>) -> List<Piece> {
  for at in 0..pieces.size {
    word = pieces[at].word
    is_common = pieces[at].meaning is :age(_)
      or word is "new" | "young" | "old" | "older" | "other" | "poor" | "single" | "vulnerable"
      or looks_past(word)
      or word.ends_with("ly")
      or word.ends_with("ing")
    if is_casualty(word) or (at == 0 and is_common) {
      pieces[at].written = pieces[at].written.lower_ascii()
    }
  }

  pieces
}

fn is_vague(word: Str) -> Bool {
  word is "many" | "some" | "several" | "most" | "few" | "numerous" | "others"
    or word is "dozens" | "scores" | "hundreds" | "thousands"
}

// "Some figures" isn't.
fn is_vague_about_people(pieces: [Piece]) -> Bool {
  at = pieces.find_where(it => is_vague(it.word)) else return false
  next = word_of(pieces, at + 1)
  noun(next) is not none or not next.ends_with("s")
}

pub fn is_casualty(word: Str) -> Bool {
  is_bodily(word) or word is "dead" | "killed" | "missing" | "displaced" | "homeless"
}

fn is_plural_noun(word: Str) -> Bool { noun(word) is not none and plural(word) == word }

fn names_a_kind(word: Str) -> Bool { is_plural_noun(word) and not is_plain_noun(word) }
