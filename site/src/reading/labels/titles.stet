// Tells the labels that add nothing to their counts, as "Total" and "The figures are as follows"
// do.
import unicode
import ../mentions/openings { is_source }
import ../mentions/uncounted { is_comparison, opens_quotation }
import ../phrases/leads { is_counting_verb }
import ../phrases/settings { at_named_site, is_only_setting, is_whole_site }
import ../words/adverbs { after_adverbs }
import ../words/pieces { Piece, word_of }
import ../words/verbs { looks_past }
import ../words/vocabulary { is_be, is_filler, is_have, is_plain_noun }

pub fn is_title(label: [Piece]) -> Bool {
  if after_adverbs(label.map(it => it.reworded(it.word))).is_empty() { return true }
  first = label[0]
  is_told = opens_quotation(label) and label[label.size - 1].word is not "reported" | "following"
  is_of_everyone = first.word is "the" | "these" and is_plain_noun(word_of(label, 1))

  // "Shelters" and "Registered" are no titles, though "The camp shelters" and "We registered" are.
  has_teller = first.word is "we" | "it" | "the" | "our" | "this"
  is_told
    or is_of_everyone
    or is_source(label)
    or is_comparison(label)
    or describes_site(label)
    or label.all(it => is_plain(it) or (has_teller and is_counting_verb(it.word)))
}

// As "The camp is crowded" and "The population is young" do, unlike "The camp was flooded".
fn describes_site(label: [Piece]) -> Bool {
  [.., subject, verb, last] = label else return false
  (is_whole_site(subject.word) or subject.word == "population" or subject.word == at_named_site)
    and label[..label.size - 1].all(it => is_plain(it))
    and is_be(verb.word)
    and (last.word.ends_with("crowded") or not looks_past(last.word))
}

// Whether the label is a title but for the site's name, as "Kalma" and "Kalma census" are.
pub fn is_name_of_site(label: [Piece], name: [Piece]) -> Bool {
  keys = name.filter(it => not is_plain(it)).map(it => unicode.name_key(it.word))
  keys.all(key => label.any(it => unicode.name_key(it.word) == key))
    and is_title(label.filter(it => not keys.has(unicode.name_key(it.word))))
}

pub fn is_plain(piece: Piece) -> Bool {
  word = piece.word
  is_only_setting([piece.reworded(word)])
    or word[0].is_digit()
    or is_plain_noun(word)
    or is_be(word)
    or is_have(word)
    or is_filler(word)
    or title_words.has(word)
    or (word.strip_suffix("s") is some(singular) and title_words.has(singular))
}

// Any of these may be a plural too.
const title_words = Set.of(
  """
    total population head count headcount breakdown demographic demography sex age gender finding
    figure number result detail data statistic estimate estimated census survey registration profile
    composition structure distribution disaggregated disaggregation split size group summary
    note update updated report reported situation picture site grand combined together key main
    current latest general basic addition particular short brief namely follow following below given
    shown show showed gave give collected gathered observed noted visited include included comprise
    comprised consist consisted made up break broken down out divided into and for from we they it these
    those them whom team leader committee official authorities management community see table annex
    overview
    """.words()
    .map(word => Text(word))
)
