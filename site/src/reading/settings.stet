// Phrases that say where or when a count was made, and not who is in it.
import ./pieces { Piece, word_of }
import ./verbs { known_verb }
import ./vocabulary { is_article, is_month, is_preposition }

// Whether the words add nothing to a count, as in "counted here on 12 March".
pub fn is_only_setting(pieces: [Piece]) -> Bool {
  pieces.all(piece => {
    word = piece.word
    word is "counted" | "identified" | "recorded" | "present"
      or word is "live" | "lives" | "lived" | "living" | "here" | "there"
      or word is "total" | "all" | "overall" | "altogether" | "this" | "our" | "during" | "as"
      or is_whole_site(piece.written)
      or is_time(word)
      or is_preposition(word)
      or is_article(piece.written)
      or (word[0].is_digit() and pieces.any(other => is_month(other.word)))
  })
}

// The place in a phrase such as "lived in Kalma camp" or "at the school".
pub fn place_name(pieces: [Piece]) -> Text? {
  // Like a place, "were registered" is the whole site if it opens a report, and otherwise a group.
  if pieces is [only] and only.word == "registered" { return only.word }

  start = if word_of(pieces, 0) == "counted"
      or known_verb(word_of(pieces, 0))?.base is some("live" | "stay" | "shelter") {
    1
  } else {
    0
  }

  if word_of(pieces, start) is not "in" | "at" { return none }

  rest = pieces[start + 1..]
  phrase = rest[..rest.find_where(piece => is_preposition(piece.word)) else rest.size]
  names = phrase.filter(piece => piece.written[0] is not 'a'..='z' and not is_time(piece.word))
  if names.any(piece => not piece.word[0].is_digit()) {
    return names.map(piece => piece.word).join(" ")
  }

  (try phrase.first_where(
    piece => is_building(piece.word) or (phrase.size > 2 and is_whole_site(piece.word))
  )).word
}

pub fn is_whole_site(word: Str) -> Bool {
  word is "camp" | "site" | "settlement" | "village" | "town" | "area" | "location"
}

fn is_building(word: Str) -> Bool {
  word is "school" | "church" | "mosque" | "centre" | "center" | "stadium" | "market" | "clinic"
}

fn is_time(word: Str) -> Bool {
  word is "monday" | "tuesday" | "wednesday" | "thursday" | "friday" | "saturday" | "sunday"
    or word is "today" | "yesterday" | "morning" | "afternoon" | "week" | "visit" | "assessment"
    or is_month(word)
}
