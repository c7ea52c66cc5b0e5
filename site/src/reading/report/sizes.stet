// Reads a stated household size.
import ../../counting/units { HouseholdSize, Hundredths }
import ../phrases/settings { is_whole_site }
import ../words/numbers { is_numeral, read_hundredths, word_at }
import ../words/verbs { is_verb }
import ../words/vocabulary { is_article, is_be, is_conjunction, is_have, is_preposition, noun }

// Which words of a sentence state a size. `size` is none if no household could be of that size.
pub data SizePhrase { from: Int, until: Int, size: HouseholdSize? }

// Finds a size that's given for all of the households, and not as a limit.
pub fn find_size(words: [Text]) -> SizePhrase? {
  for at in 0..words.size {
    if not is_number(words[at]) { continue }
    is_range = word_at(words, at + 1) is "to" | "or" | "and" | "-" | "–"
      and is_number(word_at(words, at + 2))
      and (words[at + 1] != "and" or word_at(words, at - 1) == "between")
    last = if is_range { at + 2 } else { at }
    has_noun = word_at(words, last + 1) is "people" | "persons" | "members" | "individuals"
    end = if has_noun { last + 2 } else { last + 1 }
    is_per_household = word_at(words, end) == "per" and is_household(word_at(words, end + 1))
    until = if is_per_household { end + 2 } else { end }

    if words[last + 1..] is ["+", ..] | ["or", "more" | "fewer" | "less", ..] { continue }

    is_rate = has_noun and is_per_household and not says_more_of_them(words[until..])
    from = start_of_size(words[..at], has_noun, is_rate) else continue
    return SizePhrase { from, until, size: size_of(words[at], words[last]) }
  }

  none
}

// Looks back from a number for "household size is about" or "families averaged". A rate, such as
// "5 people per household", needs no such words, but "We gave soap to" makes it something else.
fn start_of_size(words: [Text], counts_people: Bool, is_rate: Bool) -> Int? {
  at = words.find_last_where(word => not is_linking(word)) else -1
  word = word_at(words, at)
  is_size =
    word == "size" or (counts_people and word.starts_with("averag")) or (is_rate and is_have(word))
  if is_size and is_household(word_at(words, at - 1)) {
    return if is_of_all_households(words[..at - 1]) { at - 1 } else { none }
  }

  is_of_site = is_have(word) and is_whole_site(word_at(words, at - 1))
  if is_rate and (is_of_site or opens_rate(word)) { words.size } else { none }
}

fn is_linking(word: Str) -> Bool {
  is_be(word)
    or word is ":" | "of" | "about" | "around" | "roughly" | "approximately" | "approx" | "some"
    or word is "~" | "between" | "estimated" | "at"
}

// Whether no word before "household" picks some out, as "largest", "refugee" or "30" would.
fn is_of_all_households(before: [Text]) -> Bool {
  at = before.find_last_where(word => not is_typical(word)) else return true
  word = before[at]
  is_article(word) or is_preposition(word) or word.ends_with("'s") or opens_statement(word)
}

fn is_typical(word: Str) -> Bool {
  word is "average" | "avg" | "mean" | "median" | "typical" | "usual" | "overall" | "national"
    or word is "estimated" | "assumed" | "reported" | "stated" | "standard"
}

fn opens_rate(word: Str) -> Bool {
  opens_statement(word)
    or is_article(word)
    or is_typical(word)
    or word is "there" | "with" | "on" | "this" | "size" | "averages" | "averaged" | "averaging"
    or word is "counted" | "makes" | "gives" | "means" | "i.e"
}

fn opens_statement(word: Str) -> Bool {
  word is "" | "," | ";" | ":" | "(" | "-" | "–" | "—" | "." | "that" | "our" | "its"
    or is_conjunction(word)
    or word is "said" | "say" | "report" | "found" | "estimate" | "estimates" | "put"
    or word is "assume" | "assumes" | "assuming" | "use" | "used" | "using"
}

// As "were ill" does, after "2 people per household".
fn says_more_of_them(after: [Text]) -> Bool {
  word = word_at(after, 0)
  is_verb(word) and word_at(after, 1) is not "used" | "the" and not is_typical(word_at(after, 1))
}

fn is_number(word: Str) -> Bool { is_numeral(word) or read_hundredths(word) is not none }

fn is_household(word: Str) -> Bool { noun(word)?.unit is some(:households) }

fn size_of(first: Str, last: Str) -> HouseholdSize? {
  least = try Hundredths.of(try read_hundredths(first))
  most = try Hundredths.of(try read_hundredths(last))
  if least <= most { HouseholdSize { least, most } } else { none }
}
