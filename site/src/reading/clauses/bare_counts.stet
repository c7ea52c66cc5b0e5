// Finds the counts that may break down the one before, as in "40 were ill, 25 men and 15 women".
import ../phrases/predicates { opens_with_verb, own_verb }
import ../phrases/settings { at_named_site }
import ../phrases/subjects { read_subject }
import ../words/pieces { Piece, has_amount, word_of }
import ./clauses { Clause }

// Gives the positions of their clauses.
pub fn find_bare_counts(clauses: [Clause]) -> List<Int> {
  var outer = List<Int>(), found = List<Int>()
  for at, clause in clauses {
    is_remark = clause.joint == :comma and not has_amount(clause.pieces) and not is_ending(clause)
    if not clause.is_aside and not is_remark { outer.push(at) }
  }

  for number, head in outer {
    if own_verb(clauses[head].pieces) is none and not is_ending(clauses[head]) { continue }
    after = outer[number + 1..]
    found.extend(after[..run_size(after.map(at => clauses[at]))])
  }

  found
}

// How many of the clauses, from the first, are bare counts.
fn run_size(clauses: [Clause]) -> Int {
  size = clauses.find_where(it => not is_verbless_item(it)) else clauses.size
  if size == 0 or clauses[0].joint != :comma or not is_only_subject(clauses[0].pieces) { return 0 }
  next = clauses.get(size) else return size
  if is_ending(next) { return 0 }
  if not may_share_verb(next, size) { return size }

  // Those that no "and" has closed off are subjects of the next verb.
  clauses[..size].find_where(it => it.joint == :conjunction).map(at => at + 1) else 0
}

// Whether the clause could end a list of subjects. "And 15 women were ill" could, but not "and 90
// people were ill", and a list of two has no comma.
pub fn may_share_verb(clause: Clause, items_before: Int) -> Bool {
  clause.joint == :conjunction
    and clause.pieces[0].is_amount()
    and not (clause.follows_comma and items_before == 1)
    and read_subject(after_amount(clause.pieces)) is some(subject)
    and not subject.value.features.is_empty()
}

fn is_verbless_item(clause: Clause) -> Bool {
  clause.joint is :comma | :conjunction
    and clause.pieces[0].is_amount()
    and own_verb(clause.pieces) is none
}

// As "were ill" is, in "40 people (10%) were ill". The "injured" of "420 people, injured: 40"
// isn't.
pub fn is_ending(clause: Clause) -> Bool {
  clause.joint == :comma and not clause.is_label() and opens_with_verb(clause.pieces)
}

// "25 men" and "10 under five" are, and so is the summary's "90 in North". "100 in huts" and "12
// missing" have just left out the verb. "12 ill men" is one too, since it can still be a part,
// though it says too much to take a label's verb.
fn is_only_subject(pieces: [Piece]) -> Bool {
  if pieces[0].meaning is :amount(amount) and amount.is_further { return false }
  words = after_amount(pieces)
  not words.is_empty()
    and words[read_subject(words)?.size else 0..].all(
      it => it.meaning is :age(_) or it.word == at_named_site
    )
}

fn after_amount(pieces: [Piece]) -> [Piece] {
  if word_of(pieces, 1) == "of" and word_of(pieces, 2) == "the" { pieces[3..] } else { pieces[1..] }
}
