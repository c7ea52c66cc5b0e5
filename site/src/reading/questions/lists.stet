// Reads the lists in a question. Their commas stand for the "or" or "and" that closes each list.
import ../phrases/features { Feature }
import ../phrases/predicates { loosest_joint, main_verb, read_predicate }
import ../phrases/settings { is_only_setting }
import ../phrases/subjects { is_adjective, parts_two_nouns, read_noun_phrase, read_subject }
import ../words/pieces { Piece, word_of }
import ../words/verbs { is_sure_verb, is_verb }
import ../words/vocabulary { is_be, is_conjunction, is_filler, is_preposition, noun }

// There's no telling how the list's items are grouped.
pub data UnclearList {}

// Gives who is asked about, and what is asked of them. No list runs from one into the other.
pub fn spell_out_lists(pieces: [Piece]) -> (List<Piece>, List<Piece>) {
  at = predicate_start(pieces)
  (spell_out(without_aside_commas(pieces[..at])), spell_out(pieces[at..]))
}

fn predicate_start(pieces: [Piece]) -> Int {
  if is_verb(word_of(pieces, 0)) { return 0 }

  // A verb after a comma starts an item of a list, unless nothing before it could be a verb.
  joined = pieces.map(it => if it.word == "," { it.reworded("or") } else { it })
  if main_verb(joined) is some(at) { return at }
  verb = main_verb(pieces) else return pieces.size
  after = (pieces[..verb].find_where(it => is_noun(it)) else return verb) + 1
  Piece { word, meaning, .. } = pieces[after]
  is_subject = word is "," | "who" | "that" or is_conjunction(word) or is_preposition(word)
  if is_subject or meaning is :age(_) { verb } else { after }
}

// Drops the commas of "people, in all, were…", which make no list.
fn without_aside_commas(subject: [Piece]) -> List<Piece> {
  if subject.last()?.word != "," { return subject }
  rest = subject[..subject.size - 1]
  at = rest.find_where(it => it.word == ",") else return rest
  is_everyone = read_noun_phrase(rest[..at])?.value.features.is_empty() else false
  is_list = read_noun_phrase(rest[at + 1..]) is not none and not (is_everyone and at == 1)
  if is_list { rest } else { rest[..at] + rest[at + 1..] }
}

fn spell_out(pieces: [Piece]) -> List<Piece> {
  var spelled = List<Piece>()
  for at, piece in pieces {
    if piece.word != "," {
      spelled.push(piece)
    } else if word_for_comma(pieces, at) is some(word) {
      spelled.push(piece.reworded(word))
    }
  }

  // An "or" takes in those who are both anyway.
  if spelled is [.., joint, last] and joint.word == "or" and last.word == "both" {
    spelled.truncate(spelled.size - 2)
  }

  with_own_nouns(spelled)
}

// Returns none if the comma adds nothing.
fn word_for_comma(pieces: [Piece], at: Int) -> Text? {
  rest = pieces[at + 1..]
  if is_only_setting(rest) { return none }
  closing = rest.first_where(it => is_conjunction(it.word))?.word else {
    // "Ill, pregnant women" is no list.
    is_adjectives = pieces[..at].all(it => is_adjective(it) and not is_noun(it))
    if is_adjectives and read_noun_phrase(rest) is not none { return none }
    fail UnclearList {}
  }

  is_mixed = pieces.any(it => is_conjunction(it.word) and it.word != closing)
  if rest[0].word != closing {
    if is_mixed or closing == "but" { fail UnclearList {} }
    return closing
  }

  // "Were ill or injured, and had no shelter" is parted at its comma anyway.
  is_loosest = loosest_joint(pieces) is some(joint)
    and pieces[joint].word == closing
    and is_sure_verb(word_of(rest, 1))
  if is_mixed and not is_loosest { fail UnclearList {} }
  none
}

// In "children or ill or pregnant women", the ill aren't women, so they become "ill people".
fn with_own_nouns(pieces: [Piece]) -> List<Piece> {
  var spelled = List<Piece>()
  for at, piece in pieces {
    spelled.push(piece)
    if not is_lone_adjective(pieces, at) { continue }
    next = read_noun_phrase(pieces[at..]) else continue

    // "Ill or injured or malnourished children" may all be children.
    is_last = not pieces[at + next.size..].any(it => is_conjunction(it.word))
    may_share = is_last and piece.meaning is :word and next.value.features.size > 1
    if may_share and not pieces[..at].any(it => is_noun(it) or it.meaning is :age(_)) {
      if is_lone_adjective(pieces, at - 2) { fail UnclearList {} }
    }

    spelled.push(piece.reworded(next.value.unit.name))
  }

  spelled
}

// Whether the piece is a whole item of a list of three or more. "Pregnant or lactating" is one
// item.
fn is_lone_adjective(pieces: [Piece], at: Int) -> Bool {
  (before, joint) = (word_of(pieces, at - 1), word_of(pieces, at + 1))
  joint is "or" | "and"
    and (at == 0 or before == joint or is_be(before) or is_filler(before))
    and is_adjective(pieces[at])
    and not is_noun(pieces[at])
    and word_of(pieces, at + 2) != "lactating"
    and pieces.count(it => it.word == joint) > 1
}

// Reads a subject that lists more than nouns, such as "children or people without shelter". As with
// nouns, an "and" between two groups takes in both.
pub fn read_listed_subject(subject: [Piece]) -> List<Feature>? {
  if not has_items_with_own_words(subject) { return none }
  alternatives = List.filled_by(subject.size, at => {
    is_joint = subject[at].word == "and" and read_noun_phrase(subject[at + 1..]) is not none
    if is_joint { subject[at].reworded("or") } else { subject[at] }
  })

  read_predicate([subject[0].reworded("were")] + alternatives)
}

// Otherwise, whatever follows the subject's nouns is true of all of them.
fn has_items_with_own_words(subject: [Piece]) -> Bool {
  size = read_subject(subject)?.size else return false
  (nouns, rest) = (subject[..size], subject[size..])
  if word_of(rest, 0) == "or" { return true }

  last = nouns.find_last_where(it => is_conjunction(it.word)).map(at => at + 1) else 0
  joint = rest.find_where(it => it.word is "or" | "and") else return false
  parts_two_nouns(subject[last..], size + joint - last)
}

fn is_noun(piece: Piece) -> Bool { noun(piece.word) is not none }
