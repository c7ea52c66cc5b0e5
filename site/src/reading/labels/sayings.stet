// Turns a label that says something of its counts into their verb: "were vaccinated" for
// "Vaccinated", and "had no latrine" for "No latrine".
import ../phrases/leads { is_service, is_stricken }
import ../phrases/settings { at_named_site, is_only_setting }
import ../phrases/subjects { read_subject }
import ../words/adverbs { after_adverbs }
import ../words/hedges { is_hedge, may_hedge }
import ../words/pieces { Piece, word_of }
import ../words/verbs { is_sure_verb, known_verb, looks_past }
import ../words/vocabulary { is_conjunction, is_preposition }
import ./titles { is_plain }

// Returns none if there's no telling what the label says of them, as with "Measles".
pub fn said_by(label: [Piece]) -> List<Piece>? {
  words = core_of(label)
  if words.all(it => is_plain(it)) { return none }
  if is_hedge(words, 0) { return words }
  phrase = after_adverbs(words)
  first = try phrase.first()
  if words[..words.size - phrase.size].any(it => may_hedge(it.word)) { return none }

  helper = if first.word == "no" and word_of(phrase, 1) is not "" | "of" {
    if word_of(phrase, 1) == "longer" { "were" } else { "had" }
  } else if first.word == "not" and phrase.size > 1 {
    if is_deed(phrase[1..]) and known_verb(phrase[1].word)?.past == phrase[1].word {
      "had"
    } else {
      "were"
    }
  } else if is_deed(phrase) {
    return words
  } else if is_state(phrase) {
    "were"
  } else {
    return none
  }

  [first.reworded(helper)] + words
}

// The label without the words of a title, which "Total treated by sex" has at each end.
fn core_of(label: [Piece]) -> List<Piece> {
  var words = label.filter(it => it.word != at_named_site)
  while word_of(words, 0) is "the" | "following" | "total" | "number" | "of"
      or (word_of(words, 0) == "we" and is_service(word_of(words, 1))) {
    _ = words.remove(0)
  }

  last = words.find_last_where(it => {
    it.word is not "population" | "total" | "is" | "are" | "were" | "as" | "follows" | "the"
      | "following" | "by" | "sex" | "gender" | "and" | "age"
  }) else return []

  words[0].written = words[0].written.lower_ascii()
  words[..=last]
}

// As "died" and "need food" are. Those who are "tested" didn't do that themselves.
fn is_deed(phrase: [Piece]) -> Bool {
  (verb, next) = (phrase[0].word, word_of(phrase, 1))
  is_done_to_them = verb is "tested" | "sheltered" and next is not "positive" | "negative"
  is_sure_verb(verb)
    and verb != "reported"
    and not is_done_to_them
    and (next != "" or known_verb(verb)?.past == verb)
}

// As "treated for measles", "living in tents" and "female" are, unlike "suspected cholera".
fn is_state(phrase: [Piece]) -> Bool {
  (word, next) = (phrase[0].word, word_of(phrase, 1))
  is_adjective = (looks_past(word) and word.size > 3)
    or is_stricken(word)
    or word is "hurt" | "born" | "absent" | "hungry" | "unwell" | "unable" | "blind" | "deaf"
    or word is "lactating" | "breastfeeding" | "vulnerable" | "eligible"
  is_whole = is_only_setting(phrase[1..])
    or is_preposition(next)
    or is_conjunction(next)
    or next is "against" | "after" | "before" | "since" | "during" | "due" | "because" | "last"
  takes_object = word is "with" | "without" | "out" | "outside"
    or (word.ends_with("ing") and known_verb(word) is not none)
  (is_adjective and is_whole)
    or (takes_object and next != "")
    or (word is "in" | "at" and next is "need" | "risk" | "school" | "hospital")
    or (phrase is [only] and only.meaning is :age(_))
    or read_subject(phrase)?.size == phrase.size
}
