// Reads a stated household size.
import ../counting/units { HouseholdSize, Hundredths }
import ./numbers { is_numeral, read_hundredths, word_at }
import ./vocabulary { is_be, noun }

// Which words of a sentence state a size. `size` is none if no household could be of that size.
pub data SizePhrase { from: Int, until: Int, size: HouseholdSize? }

pub fn find_size(words: [Text]) -> SizePhrase? {
  for at in 0..words.size {
    if not is_number(words[at]) { continue }
    is_range = word_at(words, at + 1) is "to" | "or" | "and" | "-" | "–"
      and is_number(word_at(words, at + 2))
      and (words[at + 1] != "and" or word_at(words, at - 1) == "between")
    last = if is_range { at + 2 } else { at }
    has_noun = word_at(words, last + 1) is "people" | "persons" | "members" | "individuals"
    end = if has_noun { last + 2 } else { last + 1 }
    is_per_household = word_at(words, end) == "per" and is_household(word_at(words, end + 1))
    until = if is_per_household { end + 2 } else { end }

    from = start_of_size_words(words[..at], has_noun)
      else if has_noun and is_per_household { at } else { continue }
    return SizePhrase { from, until, size: size_of(words[at], words[last]) }
  }

  none
}

// Looks back from a number for "household size is about" or "families averaged".
fn start_of_size_words(words: [Text], counts_people: Bool) -> Int? {
  at = try words.find_last_where(word => {
    not is_be(word)
      and word is not ":" | "of" | "about" | "around" | "roughly" | "approximately" | "between"
        | "estimated" | "at"
  })

  is_size = words[at] == "size" or (counts_people and words[at].starts_with("averag"))
  if is_size and is_household(word_at(words, at - 1)) { at - 1 } else { none }
}

fn is_number(word: Str) -> Bool { is_numeral(word) or read_hundredths(word) is not none }

fn is_household(word: Str) -> Bool { noun(word)?.unit is some(:households) }

fn size_of(first: Str, last: Str) -> HouseholdSize? {
  least = try Hundredths.of(try read_hundredths(first))
  most = try Hundredths.of(try read_hundredths(last))
  if least <= most { HouseholdSize { least, most } } else { none }
}
