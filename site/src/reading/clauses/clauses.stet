// Cuts a sentence into clauses that each state one count at most.
import ../labels/labelling { is_figure, mark_labels, opens_with_label, parts_labels }
import ../labels/labels { Label }
import ../mentions/head_counts { is_head_count }
import ../phrases/leads { is_counting_verb, read_lead }
import ../phrases/predicates { opens_with_verb, own_verb }
import ../phrases/shelters { is_only_place }
import ../phrases/subjects { read_noun_phrase }
import ../words/numbers { Found }
import ../words/pieces { Piece, has_amount, span_of, word_of }
import ../words/verbs { is_sure_verb }
import ../words/vocabulary { is_conjunction, is_partitive, noun }
import ./items { first_item, is_clause_or_count }

// How a clause is joined to the one before. A `breakdown` follows "including", a colon or a
// bracket.
pub type Joint = start | comma | conjunction | semicolon | breakdown

// Where a count gets what's said of it.
pub type Form =
  | own_verb    // "40 were ill".
  | later_verb  // The men of "25 men and 15 women were ill".
  | bare        // The men and women of "40 were ill, 25 men and 15 women".
  | label_verb  // The children of "Vaccinated: 100 children".
  | verbless    // Any other, as in "We counted 25 men".

pub data Clause {
  joint: Joint,
  follows_comma: Bool = false,  // As with ", and".
  follows_colon: Bool = false,
  is_included: Bool = false,  // It follows "including" or the like, and not a mark.
  runs_on: Bool = false,      // The next clause completes it, after a colon or with no mark at all.
  is_aside: Bool = false,     // What comes after an aside carries on from what came before it.
  is_homes: Bool = false,     // It has the households of "420 people in 85 households".
  label: Label? = none,       // It's the "Men" of "Men: 80", and the next clause is its figure.
  depth: Int = 0,             // How many brackets it's in.
  form: Form = :verbless,
  unsure_verb: Int? = none,  // Where its own verb starts, if that could be taken to say who.
  continues_list: Bool = false,
  pieces: List<Piece> = [],
}

pub fn Clause.is_label(self) -> Bool { @label is not none }

pub fn split_clauses(sentence: [Piece]) -> List<Clause> {
  var clauses: List<Clause> = [Clause { joint: :start }]
  var is_in_brackets = false, depth = 0, list_end = 0
  for at, piece in sentence {
    if at < list_end { continue }
    may_be_list = not is_before_label(sentence[at..], clauses[clauses.size - 1])
      and not (piece.word == "," and parts_labels(sentence, at, clauses[clauses.size - 1].pieces))
    if may_be_list and spell_out_list(clauses, sentence[at..]) is some(list) {
      clauses[clauses.size - 1].pieces.extend(list.value)
      list_end = at + list.size
      continue
    }

    if piece.word is "(" | ")" {
      is_in_brackets = piece.word == "("
      depth = if is_in_brackets { depth + 1 } else { max(depth - 1, 0) }
    }

    if is_last_comma_of_list(sentence, at) { continue }
    edit current = clauses[clauses.size - 1]
    if may_be_list and list_conjunction(sentence, at) is some(word) {
      current.pieces.push(piece.reworded(word))
    } else if joint_at(sentence, at, current) is some(joint) {
      current.runs_on = piece.word == ":"
      is_kept = current.pieces.is_empty() and current.joint is :semicolon | :breakdown
      clauses.push(Clause {
        joint: if is_kept { current.joint } else { joint },
        follows_comma: word_of(sentence, at - 1) == ",",
        follows_colon: piece.word == ":",
        is_included: piece.word is "including" | "incl" | "comprising",
        is_aside: is_in_brackets,
        depth,
      })
    } else if introduces_households(sentence, at) and has_amount(current.pieces) {
      clauses.push(Clause { joint: :breakdown, is_aside: true, is_homes: true, depth })
    } else if starts_clause(sentence, at, current.pieces) {
      current.runs_on = true
      clauses.push(Clause { joint: :comma, is_aside: is_in_brackets, depth, pieces: [piece] })
    } else {
      current.pieces.push(piece)
    }
  }

  clauses.retain(clause => not clause.pieces.is_empty())
  mark_labels(edit clauses)
  for at in 0..clauses.size {
    if not is_cut_short(clauses, at) { continue }
    gap = Piece { word: "…", written: "…", span: span_of(clauses[at].pieces), meaning: :gap }
    clauses[at].pieces.push(gap)
  }

  clauses
}

// The comma of "Men: 80, women and children: 340" isn't a list's.
fn is_before_label(rest: [Piece], current: Clause) -> Bool {
  if word_of(rest, 0) != "," or rest.size == 1 { return false }
  if is_figure(current) { return true }

  // After a bracket, the label may be a list itself, as "women, girls and boys" is.
  if current.pieces.is_empty() {
    return opens_with_label(rest[1..]) or is_before_label(rest[2..], current)
  }

  has_amount(current.pieces) and opens_with_label(rest[1..])
}

fn joint_at(sentence: [Piece], at: Int, current: Clause) -> Joint? {
  rest = sentence[at + 1..]
  match sentence[at].word {
    "including" if word_of(sentence, at - 1) == "not" => none
    "," | ")" => :comma
    ";" => :semicolon
    ":" | "(" | "—" | "–" | "-" | "including" | "incl" | "comprising" => :breakdown
    "and" if is_figure(current) and opens_with_label(rest) => :conjunction
    "and" if parts_labels(sentence, at, current.pieces) => :conjunction
    "and" | "but" | "while" | "whereas"
      if current.pieces.is_empty() or leads_to_count(rest) or has_next_count(current, rest) =>
        :conjunction
    else => none
  }
}

fn leads_to_count(pieces: [Piece]) -> Bool {
  first = pieces.first() else return false
  if first.word is "of" | "the" | "whom" | "which" | "these" | "all" | "only" | "just" | "counted"
      | "found" {
    return leads_to_count(pieces[1..])
  }

  // "And among women, 5 were ill" does, and "and among the trees, and 5 were ill" doesn't.
  is_opening = first.word == "among"
    and pieces.find_where(it => it.is_amount()) is some(at)
    and not is_conjunction(pieces[at - 1].word)
  first.is_amount() or first.word is "we" | "there" or is_opening
}

// Whether a clause that has its count is followed by one with another, as it is by "found that 20
// were ill" or "the church shelters 220 people".
fn has_next_count(current: Clause, rest: [Piece]) -> Bool {
  so_far = current.pieces
  at = rest.find_where(
    it => it.is_amount() or is_conjunction(it.word) or it.word is "," | ";" | ":" | "("
  ) else return false
  if at == 0 or not has_amount(so_far) or not rest[at].is_amount() { return false }
  (lead, has_verb) = (rest[..at], own_verb(so_far) is not none)
  has_lead = current.is_homes or not so_far[0].is_amount()

  // "The school shelters 200 people, the church 220 and the mosque 100".
  is_count = is_head_count(rest, at)
  is_bare = word_of(rest, at + 1) is "" | "," | ";" | "and"
  if has_lead and not has_verb and is_only_place(lead) { return is_count or is_bare }
  if not is_count { return false }

  // A verb with no subject is the last count's, if that has one: "20 families fled and hosted 12".
  if opens_with_verb(lead) or is_counting_verb(lead[0].word) { return has_lead and not has_verb }
  (has_lead or has_verb) and match read_lead(lead) {
    :counting | :narrowing(_) => true
    :neutral => own_verb(rest) is not none
    :not_counting => false
  }
}

// The comma in "men, women and children" stands for the "and" that follows it.
fn list_conjunction(sentence: [Piece], at: Int) -> Text? {
  if word_of(sentence, at) != "," or (try sentence.get(at + 1)).is_amount() { return none }
  has_last_comma = word_of(sentence, at + 2) == "," and not is_sure_verb(word_of(sentence, at + 4))
  after = if has_last_comma { at + 3 } else { at + 2 }
  next = word_of(sentence, after)
  if next is not "and" | "or" { return list_conjunction(sentence, at + 2) }
  if leads_to_count(sentence[after + 1..]) or is_mixed_list(sentence[after..]) {
    none
  } else {
    next
  }
}

// Puts the closing word for each comma of a list that's said of a count, as in "12 had fever, a bad
// cough or a rash". Returns none unless such a list goes on from the start of `rest`.
fn spell_out_list(clauses: [Clause], rest: [Piece]) -> Found<List<Piece>>? {
  if rest[0].word != "," { return none }
  first = try first_item(clauses[clauses.size - 1].pieces)
  end = try rest.find_where(it => is_conjunction(it.word))
  word = rest[end].word
  if word == "but" or leads_to_count(rest[end + 1..]) or is_mixed_list(rest[end..]) { return none }

  var items = List<List<Piece>>()
  for piece in rest[..end] {
    if piece.is_amount() or piece.word is ";" | ":" | "(" | ")" { return none }
    if piece.word == "," { items.push([]) } else { items[items.size - 1].push(piece) }
  }

  items.retain(item => not item.is_empty())
  has_verbs = items.count(item => is_sure_verb(item[0].word))

  // The verbs of "90 people, of whom 12 were boys, were ill or had fever" are the 90's.
  if has_verbs > 0 and not takes_verbs(clauses) { return none }
  if word == "and" and is_sure_verb(word_of(rest, end + 1)) and has_verbs < items.size {
    return none
  }

  if items.is_empty() or items.any(item => first.role_of(item, word) != :item) { return none }

  // "In the school, the largest and oldest" names one place.
  last = rest[end + 1..min(end + 2, rest.size)]
  if word == "and" and first is :place(_) and first.role_of(last, word) != :item { return none }
  Found { value: items.flat_map(item => [rest[0].reworded(word)] + item), size: end }
}

// Whether a verb after a comma could be the last clause's.
fn takes_verbs(clauses: [Clause]) -> Bool {
  own_verb(clauses[clauses.size - 1].pieces) is not none and not clauses.any(it => lacks_verb(it))
}

// Whether the "and" that starts these words is inside an item, as in "aches and pains or a rash".
fn is_mixed_list(rest: [Piece]) -> Bool {
  next = rest.first_where(it => {
    it.word is "or" | ";" | "who" | "with" | "in" or it.is_amount() or is_sure_verb(it.word)
  })

  rest[0].word == "and" and next?.word == "or"
}

// Whether a list that's said of a clause may go on in the later ones, which aren't read with it.
fn is_cut_short(clauses: [Clause], at: Int) -> Bool {
  first = first_item(clauses[at].pieces) else return false
  var follows_remark = false
  for next in clauses[at + 1..] {
    if next.is_aside and not clauses[at].is_aside { continue }
    if next.joint != :comma or next.is_label() or next.is_aside != clauses[at].is_aside { break }
    is_last = next.pieces[0].word is "or" | "nor"
    pieces = next.pieces[Int(is_last)..]
    words = pieces[..pieces.find_where(it => is_conjunction(it.word)) else pieces.size]
    if first.is_echoed_in(pieces) { return true }
    if words.is_empty() or is_clause_or_count(words) { break }
    if is_sure_verb(words[0].word) and not takes_verbs(clauses[..at + 1]) { break }

    role = first.role_of(words, "or")
    if role == :remark or (follows_remark and not is_last) {
      follows_remark = true
    } else if is_last or pieces.any(it => it.word is "or" | "nor") {
      return true
    } else if first is :thing and pieces.any(it => it.word == "no") {
      return true
    }
  }

  false
}

pub fn lacks_verb(clause: Clause) -> Bool {
  clause.joint == :start
    and (clause.pieces.first()?.is_amount() else false)
    and own_verb(clause.pieces) is none
}

// As in "men, women, and children".
fn is_last_comma_of_list(sentence: [Piece], at: Int) -> Bool {
  sentence[at].word == ","
    and word_of(sentence, at + 1) is "and" | "or"
    and list_conjunction(sentence, at - 2) is not none
}

// As in "420 people in 85 households".
fn introduces_households(sentence: [Piece], at: Int) -> Bool {
  sentence[at].word is "in" | "from" | "across"
    and (sentence.get(at + 1)?.is_amount() else false)
    and read_noun_phrase(sentence[at + 2..])?.value.unit is some(:households)
}

// Finds a clause whose comma was left out, before "of whom" or after "Of the 230 children".
fn starts_clause(sentence: [Piece], at: Int, so_far: [Piece]) -> Bool {
  last = so_far.last() else return false
  if sentence[at].is_amount() {
    // A clause that opens with "of whom 9" already has its count.
    is_pointer = word_of(so_far, 1) is "whom" | "which" | "these" | "them" and has_amount(so_far)
    return not is_pointer
      and is_partitive(so_far[0].word)
      and (so_far.size > 2 or noun(last.word) is not none)
  }

  is_partitive(sentence[at].word)
    and word_of(sentence, at + 1) is "whom" | "which"
    and not last.is_amount()
    and last.word != "out"
}
