// Tells the items of a stated list from remarks. Both follow a comma, as in "12 had fever, a cough
// or a rash" and "12 had fever, mostly girls or boys".
import ../phrases/conditions { read_opening }
import ../phrases/descriptions { read_description }
import ../phrases/predicates { main_verb, own_verb }
import ../phrases/settings { is_only_setting }
import ../phrases/subjects { is_adjective, read_noun_phrase, read_subject }
import ../words/pieces { Piece, word_of }
import ../words/verbs { is_sure_verb, known_verb }
import ../words/vocabulary {
  Noun, is_article, is_bodily, is_filler, is_partitive, is_preposition, noun,
}

// What a list's first item is like.
pub type FirstItem =
  | thing               // "Had fever" or "needed food".
  | place(List<Piece>)  // "Lived in tents", from its preposition on.
  | kind(Noun)          // "Were women".
  | state               // "Were ill".
  | deed                // "Fled".

pub type ListRole = item | remark | doubtful

// Returns none if the clause says nothing of a count that a list could go on from.
pub fn first_item(clause: [Piece]) -> FirstItem? {
  said = try said_in(clause)
  if noun(word_of(said, said.size - 1)) is some(last) and read_opening(said).helper != :have {
    return if last.is_plain() { none } else { :kind(last) }
  }

  opening = read_opening(said)
  verb = known_verb(word_of(said, opening.size))
  rest = said[opening.size + Int(verb is not none)..]
  if is_only_setting(rest) {
    if verb is none { none } else { :deed }
  } else if is_preposition(rest[0].word) {
    :place(rest)
  } else if verb is not none or opening.helper is some(:have | :do | :can) {
    :thing
  } else if opening.helper == :be {
    :state
  } else {
    :deed
  }
}

fn said_in(clause: [Piece]) -> [Piece]? {
  if own_verb(clause) is some(at) { return clause[at..] }
  at = clause.find_where(it => it.is_amount())
    else return if is_sure_verb(word_of(clause, 0)) { clause } else { none }
  rest = clause[at + 1..]
  size = (try read_subject(rest)).size
  if size < rest.size { rest[size..] } else { rest }
}

// What the words after a comma are, in a list that `closing` would end.
pub fn FirstItem.role_of(self, words: [Piece], closing: Str) -> ListRole {
  word = words.first()?.word else return :remark
  is_or = closing != "and"
  if opens_remark(word)
      or is_clause_or_count(words)
      or words.any(it => it.word is "said" | "told" | "being" | "majority") {
    return :remark
  }

  // "Or 38%" only puts the count another way.
  if words.find_where(it => it.is_amount()) is some(at) {
    is_restated = word_of(words, at + 1) is "" | "of"
    return if self is :thing | :place(_) and not is_restated { :doubtful } else { :remark }
  }

  if is_sure_verb(word) or (word == "no" and self is :thing) { return :item }
  if word == "not" { return :doubtful }
  if word.ends_with("ing") and words.size > 1 {
    // "Drinking water" is a thing, and "putting them at risk" isn't.
    if self is not :thing or is_small(words[1].word) { return :remark }
    return if word is "drinking" | "cooking" | "sleeping" | "building" { :item } else { :doubtful }
  }

  if is_preposition(word) {
    :place(place) = self else return :remark
    if word == place[0].word { return :item }
    return if is_preposition_of_place(word) and is_preposition_of_place(place[0].word) {
      :doubtful
    } else {
      :remark
    }
  }

  // "Young men and women" may only say who they were.
  if read_noun_phrase(words) is not none {
    is_listed = self is :kind(first) and (is_or or first.role is none)
    return if is_listed { :item } else { :doubtful }
  }

  is_item = match self {
    :thing => is_or or words.all(it => it.word != "the" and noun(it.word) is none)
    :place(place) => is_or or opens_alike(place[1..], words)
    :state => not is_article(word) and (is_or or words.all(it => is_adjective(it)))
    :kind(_) | :deed => not is_article(word) and is_or
  }

  if is_item { :item } else { :remark }
}

// Whether the words close as the first item opens, whatever comes before, as "or no soap" does.
pub fn FirstItem.is_echoed_in(self, words: [Piece]) -> Bool {
  at = words.find_where(it => it.word == "or") else return false
  (opening, last) = (words[0].word, word_of(words, at + 1))
  not opens_remark(opening) and match self {
    :thing => last is "no" | "without" and opening == last
    :place(place) => last == place[0].word and main_verb(words) is none
    :state => is_bodily(last) and is_preposition(opening)
    :kind(_) | :deed => false
  }
}

pub fn opens_remark(word: Str) -> Bool {
  word is "mostly" | "mainly" | "largely" | "some" | "many" | "most" | "each" | "several"
    or word is "often" | "usually" | "especially" | "particularly" | "such" | "like" | "so"
    or word is "probably" | "possibly" | "presumed" | "because" | "due" | "however"
    or word is "likely" | "perhaps" | "notably" | "primarily" | "chiefly" | "namely" | "whether"
    or word is "although" | "though" | "as" | "since" | "after" | "when" | "where" | "we" | "it"
    or word is "leaving" | "making" | "bringing" | "causing" | "forcing" | "meaning"
    or is_filler(word)
}

// Whether the words are a clause or a count of their own.
pub fn is_clause_or_count(words: [Piece]) -> Bool {
  is_count = words[0].is_amount() and read_description(words[1..]) is not none
  is_zero = words[0].word == "no" and read_subject(words[1..]) is not none
  is_count or is_zero or is_partitive(words[0].word) or main_verb(words) is not none
}

// "Tents" and "makeshift shelters" do. A name may only say where the place is.
fn opens_alike(first: [Piece], second: [Piece]) -> Bool {
  (a, b) = (word_of(first, 0), word_of(second, 0))
  (a == b or not (is_article(a) or is_article(b))) and second[0].written == b
}

fn is_preposition_of_place(word: Str) -> Bool { word is "in" | "at" | "on" | "under" | "outside" }

fn is_small(word: Str) -> Bool { is_article(word) or is_preposition(word) or word == "them" }
