// Phrases that say where or when a count was made, and not who is in it.
import ../words/pieces { Piece, word_of }
import ../words/verbs { known_verb }
import ../words/vocabulary { is_article, is_month, is_preposition }

// Stands for "in South" in the summary. Nothing that's typed comes to one word with a space in it.
pub const at_named_site: Text = "at site"

// Whether the words add nothing to a count, as in "counted here on 12 March".
pub fn is_only_setting(pieces: [Piece]) -> Bool { beyond_setting(pieces).is_empty() }

fn beyond_setting(pieces: [Piece]) -> List<Piece> {
  var beyond = List<Piece>()
  for at, piece in pieces {
    (word, next) = (piece.word, word_of(pieces, at + 1))
    is_setting = word is "counted" | "identified" | "recorded" | "present"
      or word is "live" | "lives" | "lived" | "living" | "here" | "there"
      or word is "total" | "all" | "overall" | "altogether" | "this" | "our" | "during" | "as"
      or word is "in" | "at" | "on" | "of" | "by" | "inside" | "across"
      or (word is "from" | "to" and (is_time(next) or is_month(word_of(pieces, at + 2))))
      or (word == "for" and next is "this" | "our")
      or word == at_named_site
      or is_whole_site(piece.written)
      or is_time(word)
      or is_article(piece.written)
      or (word[0].is_digit() and pieces.any(other => is_month(other.word)))
    if not is_setting { beyond.push(piece) }
  }

  beyond
}

// "At the Kalma clinic" has the name "kalma", and the words "kalma" and "clinic".
pub data Place {
  name: Text,
  words: List<Text>,
  is_settlement: Bool = false,  // It could have others inside it, unlike a school or a block.
  is_building: Bool = false,    // It has no tents inside it, unlike a camp or a block.
  is_subject: Bool = false,     // It was said to have its count, as in "Kalma hosts 420 people".
}

// Whether this says no more than the words that named the site.
pub fn Place.is_all_of(self, site: Place) -> Bool {
  @name == site.name and @words.all(word => site.words.has(word))
}

// The place in a phrase such as "lived in Kalma camp" or "at the school".
pub fn place_in(pieces: [Piece]) -> Place? {
  start = if is_staying(word_of(pieces, 0)) { 1 } else { 0 }
  words =
    beyond_setting(pieces[start..]).map(piece => piece.word).filter(word => not is_whole_site(word))
  is_settlement =
    words.all(word => not is_building(word) and word is not "block" | "zone" | "sector" | "ward")
  name = try place_name(pieces[start..])
  Place {
    name,
    words,
    is_settlement,
    is_building: names_building(first_phrase(pieces[start + 1..])),
  }
}

// The place in a phrase such as "lived in tents". Those "in tents at the school" are at the school.
pub fn dwelling_in(pieces: [Piece]) -> Place? {
  start = if is_staying(word_of(pieces, 0)) { 1 } else { 0 }
  if word_of(pieces, start) != "in" { return none }
  phrase = first_phrase(pieces[start + 1..])
  word = (try phrase.last_where(it => is_dwelling(it.word) or it.word is "tent" | "hut")).word
  place_in(pieces[start + 1 + phrase.size..]) else Place { name: word, words: [word] }
}

// The words as far as a preposition.
fn first_phrase(pieces: [Piece]) -> [Piece] {
  pieces[..pieces.find_where(piece => is_preposition(piece.word)) else pieces.size]
}

// "The village school" does, and "Stadium camp" doesn't.
pub fn names_building(phrase: [Piece]) -> Bool {
  phrase.last_where(it => is_roofed(it.word) or is_whole_site(it.word)) is some(head)
    and is_roofed(head.word)
}

// These others are places only if they have a name, or shelter people.
fn is_roofed(word: Str) -> Bool {
  is_building(word)
    or word is "hospital" | "warehouse" | "hall" | "barn" | "factory" | "hotel" | "temple"
      | "building"
}

pub fn is_dwelling(word: Str) -> Bool {
  word is "tents" | "huts" | "shelters" | "houses" | "buildings" | "shacks" | "tukuls" | "caravans"
}

fn is_staying(word: Str) -> Bool {
  word == "counted" or known_verb(word)?.base is some("live" | "stay" | "shelter")
}

fn place_name(pieces: [Piece]) -> Text? {
  // Like a place, "were registered" is the whole site if it opens a report, and otherwise a group.
  if pieces is [only] and only.word == "registered" { return only.word }

  if word_of(pieces, 0) is not "in" | "at" { return none }

  phrase = first_phrase(pieces[1..])
  names = phrase.filter(piece => piece.written[0] is not 'a'..='z' and not is_time(piece.word))
  if names.any(piece => not piece.word[0].is_digit()) {
    return names.map(piece => piece.word).join(" ")
  }

  // "In school" is no place.
  if phrase.size == 1 { return none }
  (try phrase.first_where(
    piece => is_building(piece.word) or (phrase.size > 2 and is_whole_site(piece.word))
  )).word
}

pub fn is_whole_site(word: Str) -> Bool {
  word is "camp" | "site" | "settlement" | "village" | "town" | "area" | "location"
}

pub fn is_building(word: Str) -> Bool {
  word is "school" | "church" | "mosque" | "centre" | "center" | "stadium" | "market" | "clinic"
}

pub fn is_time(word: Str) -> Bool {
  word is "monday" | "tuesday" | "wednesday" | "thursday" | "friday" | "saturday" | "sunday"
    or word is "today" | "yesterday" | "morning" | "afternoon" | "week" | "visit" | "assessment"
    or is_month(word)
}
