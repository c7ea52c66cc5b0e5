// Cuts a sentence into clauses that each state one count at most.
import ./pieces { Piece, has_amount, word_of }
import ./subjects { read_noun_phrase }
import ./verbs { is_sure_verb }
import ./vocabulary { noun }

// How a clause is joined to the one before. A `breakdown` follows "including", a colon or a
// bracket.
pub type Joint = start | comma | conjunction | semicolon | breakdown

// Where a count gets what's said of it.
pub type Form =
  | own_verb    // "40 were ill".
  | later_verb  // The men of "25 men and 15 women were ill".
  | bare        // The men and women of "40 were ill, 25 men and 15 women".
  | verbless    // Any other, as in "We counted 25 men".

pub data Clause {
  joint: Joint,
  follows_comma: Bool = false,  // As with ", and".
  is_aside: Bool = false,       // What comes after an aside carries on from what came before it.
  is_homes: Bool = false,       // It has the households of "420 people in 85 households".
  form: Form = :verbless,
  continues_list: Bool = false,
  pieces: List<Piece> = [],
}

pub fn split_clauses(sentence: [Piece]) -> List<Clause> {
  var clauses: List<Clause> = [Clause { joint: :start }]
  var is_in_brackets = false
  for at, piece in sentence {
    if piece.word is "(" | ")" { is_in_brackets = piece.word == "(" }
    if is_last_comma_of_list(sentence, at) { continue }
    edit current = clauses[clauses.size - 1]
    if list_conjunction(sentence, at) is some(word) {
      current.pieces.push(piece.reworded(word))
    } else if joint_at(sentence, at, current.pieces.is_empty()) is some(joint) {
      is_kept = current.pieces.is_empty() and current.joint is :semicolon | :breakdown
      clauses.push(Clause {
        joint: if is_kept { current.joint } else { joint },
        follows_comma: word_of(sentence, at - 1) == ",",
        is_aside: is_in_brackets,
      })
    } else if introduces_households(sentence, at) and has_amount(current.pieces) {
      clauses.push(Clause { joint: :breakdown, is_aside: true, is_homes: true })
    } else if starts_clause(sentence, at, current.pieces) {
      clauses.push(Clause { joint: :comma, is_aside: is_in_brackets, pieces: [piece] })
    } else {
      current.pieces.push(piece)
    }
  }

  clauses.filter(clause => not clause.pieces.is_empty())
}

fn joint_at(sentence: [Piece], at: Int, is_first_word: Bool) -> Joint? {
  match sentence[at].word {
    "including" if word_of(sentence, at - 1) == "not" => none
    "," | ")" => :comma
    ";" => :semicolon
    ":" | "(" | "—" | "–" | "-" | "including" | "incl" | "comprising" => :breakdown
    "and" | "but" | "while" | "whereas" if is_first_word or leads_to_count(sentence[at + 1..]) =>
      :conjunction
    else => none
  }
}

fn leads_to_count(pieces: [Piece]) -> Bool {
  first = pieces.first() else return false
  if first.word is "of" | "the" | "whom" | "which" | "these" | "all" | "only" | "just" | "counted"
      | "found" {
    return leads_to_count(pieces[1..])
  }

  first.is_amount() or first.word is "we" | "there"
}

// The comma in "men, women and children" stands for the "and" that follows it.
fn list_conjunction(sentence: [Piece], at: Int) -> Text? {
  if word_of(sentence, at) != "," or (try sentence.get(at + 1)).is_amount() { return none }
  has_last_comma = word_of(sentence, at + 2) == "," and not is_sure_verb(word_of(sentence, at + 4))
  after = if has_last_comma { at + 3 } else { at + 2 }
  next = word_of(sentence, after)
  if next is not "and" | "or" { return list_conjunction(sentence, at + 2) }
  if leads_to_count(sentence[after + 1..]) { none } else { next }
}

// As in "men, women, and children".
fn is_last_comma_of_list(sentence: [Piece], at: Int) -> Bool {
  sentence[at].word == ","
    and word_of(sentence, at + 1) is "and" | "or"
    and list_conjunction(sentence, at - 2) is not none
}

// As in "420 people in 85 households".
fn introduces_households(sentence: [Piece], at: Int) -> Bool {
  sentence[at].word is "in" | "from" | "across"
    and (sentence.get(at + 1)?.is_amount() else false)
    and read_noun_phrase(sentence[at + 2..])?.value.unit is some(:households)
}

// Finds a clause whose comma was left out, before "of whom" or after "Of the 230 children".
fn starts_clause(sentence: [Piece], at: Int, so_far: [Piece]) -> Bool {
  last = so_far.last() else return false
  if sentence[at].is_amount() {
    // A clause that opens with "of whom 9" already has its count.
    is_pointer = word_of(so_far, 1) is "whom" | "which" | "these" | "them" and has_amount(so_far)
    return not is_pointer
      and so_far[0].word is "of" | "among"
      and (so_far.size > 2 or noun(last.word) is not none)
  }

  sentence[at].word is "of" | "among"
    and word_of(sentence, at + 1) is "whom" | "which"
    and not last.is_amount()
    and last.word != "out"
}
