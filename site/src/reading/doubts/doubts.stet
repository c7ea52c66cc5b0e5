// Why a number isn't taken as a count, and what's left out with it.
import ../mentions/head_counts { head_counts_in, is_head_count }
import ../mentions/mentions { Mention }
import ../words/hedges { is_hedge }
import ../words/pieces { Piece }
import ../words/tokens { Span }
import ./wishes { wished_zeros }

pub type Doubt =
  | not_a_head_count
  | not_whole
  | no_antecedent
  | mixed_units
  | unclear_whole
  | unclear_list
  | unread_opening
  | uncounted_whole
  | unchecked
  | not_a_fact
  | missing_words
  | loose_share
  | unclear_reference
  | unknown_label

// A number that wasn't taken as a count, and why.
pub data Skipped { span: Span, doubt: Doubt }

// Words of a sentence whose counts can't be used.
pub data Stretch { span: Span, doubt: Doubt }

// Marks the counts in the stretches. `above` is the doubt of a line that their sentence is under.
pub fn mark_doubts(edit mentions: List<Mention>, stretches: [Stretch], above: Doubt?) {
  for edit mention in mentions {
    doubt = stretches.first_where(it => mention.reaches(it.span))?.doubt else above
    if doubt is not none { mention.doubt = doubt }
  }
}

// A stretch that ends with its sentence's colon takes in the lines under it.
pub fn doubt_below(sentence: [Piece], stretches: [Stretch]) -> Doubt? {
  last = try sentence.last()
  if last.word != ":" { return none }
  stretches.first_where(it => it.span.overlaps(last.span))?.doubt
}

// Whether a number that was skipped for `doubt` takes its parts with it. Other counts are then read
// as they would be without it. `follows_left_out` says that the number before it did so.
pub fn takes_its_parts(
  sentence: [Piece],
  mention: Mention,
  doubt: Doubt,
  follows_left_out: Bool,
) -> Bool {
  // A wished count may be skipped as no head count, so the mention's own doubt comes first.
  match mention.doubt else doubt {
    :not_a_fact | :missing_words | :loose_share | :unclear_reference =>
      counts_heads(sentence, mention)
    :unknown_label => true
    :no_antecedent => follows_left_out
    :not_a_head_count | :not_whole | :mixed_units | :unclear_whole => false
    :unclear_list | :unread_opening | :uncounted_whole | :unchecked => false
  }
}

// Whether it's of people or households, though it can't be used.
fn counts_heads(sentence: [Piece], mention: Mention) -> Bool {
  at = sentence.find_where(it => it.span == mention.number) else return true
  mention.sense is not :other or is_head_count(sentence, at) or is_hedge(sentence, at + 1)
}

// The sentence's head counts that no mention has, and that would otherwise vanish.
pub fn unmentioned_counts(sentence: [Piece], mentions: [Mention]) -> List<Skipped> {
  (head_counts_in(sentence) + wished_zeros(sentence))
    .filter(span => not mentions.any(it => it.number?.start == span.start))
    .map(span => Skipped { span, doubt: :not_a_head_count })
}
