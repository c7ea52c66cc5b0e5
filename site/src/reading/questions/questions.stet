// Reads a question, or the sentence that answers one. An answer repeats its question's own words,
// so it can be read again and checked whenever the counts change.
import ../../counting/units { HouseholdSize }
import ../phrases/descriptions { Description, read_description }
import ../phrases/predicates { read_predicate }
import ../report/all_sites { without_all_sites }
import ../report/brackets { take_percentages }
import ../report/sizes { find_size }
import ../words/amounts { Amount, read_amount }
import ../words/pieces { fold }
import ../words/tokens { Span, Token, tokenize }
import ./lists { UnclearList, read_listed_subject, spell_out_lists }

// What an answer that's already in the report says.
pub data Given { amount: Amount, size: HouseholdSize?, is_by_site_sizes: Bool = false }

// How an answer in the summary ends, if households were turned into people.
pub const by_site_sizes: Text = ", at each site's own household size"

pub data Question {
  span: Span,
  wording: Text,  // For example, "people were children or had no shelter".
  description: Description?,
  has_unclear_list: Bool = false,
  given: Given? = none,
  overlooked_site: Text? = none,  // A site that it names, though its description doesn't.
}

fn span_of_tokens(tokens: [Token]) -> Span {
  Span { start: tokens[0].span.start, end: tokens[tokens.size - 1].span.end }
}

pub fn read_summary_question(text: Str, sentence: [Token]) -> Question? {
  var tokens = without_all_sites(sentence, only_opening: true)
  ending = tokenize(by_site_sizes, Span { start: 0, end: by_site_sizes.size }).map(it => it.word)
  end = if tokens.last()?.word is some("." | "!") { tokens.size - 1 } else { tokens.size }
  is_by_site_sizes =
    end > ending.size and tokens[end - ending.size..end].map(it => it.word) == ending
  if is_by_site_sizes { tokens.remove_range(end - ending.size, end) }
  if tokens.is_empty() { return none }

  question = try read_question(text, tokens, is_in_summary: true)
  given = question.given.map(it => Given { ..it, is_by_site_sizes })
  Question { ..question, span: span_of_tokens(sentence), given }
}

pub fn read_question(text: Str, sentence: [Token], is_in_summary: Bool = false) -> Question? {
  words = sentence.map(token => token.word)
  span = span_of_tokens(sentence)
  mark = words[words.size - 1]
  end = if mark is "." | "?" | "!" { words.size - 1 } else { words.size }
  if mark == "?"
      and words.find("how") is some(at)
      and words[at + 1] == "many"
      and words[..at].all(word => word is "so" | "and" | "then" | ",") {
    return question_about(text, sentence[at + 2..end], span, is_in_summary)
  }

  if words is not ["it", "follows", "that", ..] { return none }

  amount = try read_amount(words[3..end])
  start = 3 + amount.size
  phrase = find_size(words[start..end])
  until = if phrase is some(found) { start + max(found.from - [",", "at"].size, 0) } else { end }
  given = Given { amount: amount.value, size: phrase?.size }
  Question { ..question_about(text, sentence[start..until], span, is_in_summary), given }
}

fn question_about(text: Str, tokens: [Token], span: Span, is_in_summary: Bool) -> Question {
  if tokens.is_empty() { return Question { span, wording: "", description: none } }
  wording = span_of_tokens(tokens).of(text)
  description = describe_wording(wording, is_in_summary: is_in_summary) catch UnclearList(_) {
    return Question { span, wording, description: none, has_unclear_list: true }
  }

  Question { span, wording, description }
}

// What "How many {wording}?" asks about.
pub fn describe_wording(wording: Str, is_in_summary: Bool = false) -> Description? {
  text = "many {wording}"
  var tokens = tokenize(text, Span { start: 0, end: text.size })
  _ = take_percentages(edit tokens)
  if is_in_summary { tokens = without_all_sites(tokens) }
  var pieces = fold(tokens)[1..].filter(it => it.word != "\n")

  // The 230 in "of the 230 children" only helps to name them.
  if pieces.size > 2 and pieces[1].word == "the" and pieces[2].is_amount() { _ = pieces.remove(2) }
  if pieces.any(piece => piece.word is "group" | "groups") { return none }

  (subject, predicate) = spell_out_lists(pieces)
  if read_listed_subject(subject) is some(groups) {
    return Description { subject: groups, predicate: read_predicate(predicate) }
  }

  description = try read_description(subject + predicate)
  if description.pointer is none { description } else { none }
}
