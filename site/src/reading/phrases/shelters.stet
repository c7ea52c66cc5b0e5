// Reads the place in "The school shelters 200 people", which counts those who live there.
import ../words/pieces { Piece, word_of }
import ../words/vocabulary {
  is_article, is_be, is_conjunction, is_filler, is_have, is_preposition, noun,
}
import ./features { Feature }
import ./predicates { own_verb, read_predicate }
import ./settings { Place, is_building, is_only_setting, is_whole_site, names_building }

// Returns none unless the words before a count say that some place has it. "The camp" and "It" are
// no places, since they're the whole site.
pub fn shelter_in(lead: [Piece]) -> Feature? {
  verb = try verb_in(lead)
  subject = subject_of(lead[..verb])
  last = try subject.last()
  if noun(last.word) is not none or last.word is "it" | "we" | "they" | "there" | "he" | "she" {
    return none
  }

  staying = last.reworded(if is_have(lead[verb].word) { "were" } else { "lived" })
  [feature] = read_predicate([staying, last.reworded("in")] + subject) else return none

  // Anything that shelters people is a place, but a list may "have" or "hold" them.
  words = subject.filter(it => not is_article(it.written)).map(it => it.word)
  is_sure = is_sheltering(lead[verb].word) or is_be(lead[verb].word)
  if feature.place is none and not is_sure { return none }
  place = feature.place
    else Place { name: words.join(" "), words, is_building: names_building(subject) }
  Feature { ..feature, place: Place { ..place, is_subject: true } }
}

// Finds the verb of "shelters", "holds a total of" or "is home to".
fn verb_in(lead: [Piece]) -> Int? {
  at = try lead.find_last_where(it => {
    not is_filler(it.word)
      and it.word is not "a" | "total" | "population" | "of" | "home" | "to" | "only" | "just"
  })

  word = lead[at].word
  is_home = is_be(word) and lead[at..].any(it => it.word == "home")
  if is_sheltering(word) or word is "holds" | "held" or is_have(word) or is_home {
    at
  } else {
    none
  }
}

fn is_sheltering(word: Str) -> Bool {
  word is "shelters" | "sheltered" | "hosts" | "hosted" | "houses" | "housed"
}

// Drops whatever comes before the subject, as "On Monday" or "Leaders said that" does.
fn subject_of(before: [Piece]) -> List<Piece> {
  start = before.find_last_where(it => it.word is "that" | "said").map(at => at + 1) else 0
  var words = before[start..].filter(it => not is_filler(it.word))
  if word_of(words, 0) is "the" | "a" | "an" { words[0] = words[0].reworded(words[0].word) }
  for at in reverse 0..words.size {
    previous = word_of(words, at - 1)
    if is_article(words[at].written)
        and not is_preposition(previous)
        and not is_conjunction(previous) {
      return words[at..]
    }
  }

  words[words.find_where(it => not is_only_setting([it])) else words.size..]
}

// As "the old church" and "Otash" are, but not "the nurse saw".
pub fn is_only_place(words: [Piece]) -> Bool {
  last = words.last() else return false
  is_name = words.all(it => it.written != it.word)
  is_name or (words[0].word == "the" and (is_building(last.word) or is_whole_site(last.word)))
}

// Gives a clause the words that it shares with the one before, as in "The school shelters 200
// people and the church 220", or "and has 40 households".
pub fn with_shelter_words(previous: [Piece], pieces: [Piece]) -> List<Piece>? {
  (count, at) =
    (try previous.find_where(it => it.is_amount()), try pieces.find_where(it => it.is_amount()))
  (lead, own) = (previous[..count], pieces[..at])
  if own.is_empty() or shelter_in(lead) is none { return none }

  verb = try verb_in(lead)
  words = match verb_in(own) {
    some(0) => lead[..verb] + own
    some(_) => own
    none if is_only_place(own) and own_verb(pieces) is none => own + lead[verb..]
    none => return none
  }

  if shelter_in(words) is none { return none }
  who = if at + 1 == pieces.size { previous[count + 1..] } else { [] }
  words + pieces[at..] + who.map(it => Piece { ..it, span: pieces[at].span })
}
