// The words before a number decide whether it's a head count. "We counted 30 women" says how many
// women there are, and "We spoke to 30 women" doesn't.
import ../mentions/uncounted { is_casualty }
import ../words/hedges { is_hypothetical }
import ../words/pieces { Piece, word_of }
import ../words/verbs { looks_past }
import ../words/vocabulary { is_be, is_filler, is_have, is_negation, is_preposition, noun }
import ./conditions { state }
import ./features { Feature, all_of }
import ./settings { at_named_site, is_only_setting }
import ./shelters { shelter_in }
import ./subjects { read_noun_phrase }

pub type Lead =
  | counting
  | narrowing(Feature)  // "We treated 40 children" counts the children who were treated.
  | neutral             // "Yesterday" or "Leaders said" will do if the count has a verb of its own.
  | not_counting

pub fn read_lead(pieces: [Piece]) -> Lead {
  if pieces.any(piece => is_negation(piece.word) or is_hypothetical(piece.written)) {
    return :not_counting
  }

  if shelter_in(pieces) is some(place) { return :narrowing(place) }

  words = without_idle_total(telling_words(pieces))
  last = words.last() else return :counting
  if words.reversed()[..min(2, words.size)].any(it => it.word is "total" | "population" | "home")
      and not is_stricken(last.word) {
    return if kind_of_population(words) is some(kind) { :narrowing(kind) } else { :counting }
  }

  if is_counting_verb(last.word) {
    :counting
  } else if is_be(last.word) or is_have(last.word) {
    // Neither "Many women had three children" nor "The dead were three children" counts the site.
    is_about_site = if is_be(last.word) {
      words.any(it => it.word == "there")
    } else {
      words.all(it => noun(it.word) is none)
    }

    if is_about_site { :counting } else { :not_counting }
  } else if is_service(last.word) {
    :narrowing(state([last]))
  } else if is_preposition(last.word) {
    :not_counting
  } else {
    :neutral
  }
}

// "We treated a total of" says no more than "We treated". "The census enumerated a total of" and
// "The population reached a total of" do give the site's.
fn without_idle_total(words: [Piece]) -> List<Piece> {
  [.., verb, total, of] = words else return words
  is_deed = (looks_past(verb.word) or verb.word is "hit" | "struck")
    and verb.word is not "reported" | "estimated" | "enumerated" | "numbered" | "accommodated"
    and words.all(it => it.word != "population")
  if is_deed and total.word == "total" and of.word == "of" {
    words[..words.size - 2]
  } else {
    words
  }
}

// Who "the affected population" or "the female population" are. "The camp population" are everyone.
fn kind_of_population(words: [Piece]) -> Feature? {
  at = try words.find_where(it => it.word == "population")
  kind = word_of(words, at - 1)
  if not is_stricken(kind) and kind != "host" and noun(kind)?.unit != :people { return none }

  start = if word_of(words, at - 2) == "internally" { at - 2 } else { at - 1 }
  phrase = words[start..at].map(it => it.reworded(it.word)) + [words[at].reworded("people")]
  features = (try read_noun_phrase(phrase)).value.features
  if features.is_empty() { none } else { all_of(features) }
}

pub fn is_stricken(word: Str) -> Bool { is_casualty(word) or word.ends_with("affected") }

// Whether a count after these words still needs a verb, as after "Yesterday" or "We found that".
pub fn opens_subject(lead: [Piece]) -> Bool {
  word_of(lead, lead.size - 1) is "that" | "said" | "whom" | "which"
    or is_only_setting(telling_words(lead))
}

// Whether the count is what the sentence's survey turned up, as after "and found that".
pub fn is_finding(lead: [Piece]) -> Bool {
  telling_words(lead).filter(it => it.word != "we") is [verb] and verb.word == "found"
}

pub fn lead_of(clause: [Piece]) -> [Piece] {
  clause[..clause.find_where(piece => piece.is_amount()) else 0]
}

// What "We surveyed" or "We assessed a total of" says of those counted.
pub fn survey_in(lead: [Piece]) -> Feature? {
  verb = try telling_words(lead).last_where(it => it.word is not "total" | "of")
  if verb.word is "surveyed" | "assessed" { state([verb.reworded(verb.word)]) } else { none }
}

fn telling_words(pieces: [Piece]) -> List<Piece> {
  pieces.filter(
    it => not is_filler(it.word)
      and it.word is not "a" | "the" | "all" | "only" | "just"
      and it.word != at_named_site
  )
}

pub fn is_counting_verb(word: Str) -> Bool {
  word is "counted" | "count" | "found" | "recorded" | "identified" | "listed" | "lists"
      | "estimate"
    or word is "registered" | "surveyed" | "assessed" | "hosts" | "hosted" | "holds" | "held"
    or word is "houses" | "housed" | "shelters" | "sheltered"
}

pub fn is_service(word: Str) -> Bool {
  word is "interviewed" | "treated" | "vaccinated" | "screened" | "reached" | "assisted"
    or word is "evacuated" | "visited" | "referred" | "admitted"
}
