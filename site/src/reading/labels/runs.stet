// Labelled figures come in runs, as in "Men: 80, women: 110". None is a part of the one before.
// Each is read as if it stood where its run starts.
import ../clauses/clauses { Clause }
import ../mentions/mentions { read_frame }
import ../mentions/openings { is_source, is_statement, names_people }
import ../words/pieces { has_amount }
import ../words/vocabulary { is_partitive }
import ./labelling { is_figure }

// A run is read as a sentence of its own, or else from the position of one of its sentence's
// clauses.
pub type Run = own_sentence | from(clause: Int)

// Where the run starts that has the label at `at`.
pub fn run_of(clauses: [Clause], at: Int) -> Run {
  depth = clauses[at].depth
  bracket = clauses[..at].find_last_where(it => it.depth < depth).map(it => it + 1)
  var start = bracket else 0, is_closed = false
  for number in reverse start..=at {
    clause = clauses[number]
    if clause.depth > depth { continue }
    if clause.is_label() and clause.joint == :start and number < at { return :own_sentence }
    if opens_run(clauses, number) or (opens_list(clauses, number) and not is_closed) {
      return :from(number)
    }

    if clause.is_label() {
      if clause.joint == :semicolon { is_closed = true }
    } else if clause.joint == :semicolon
        or (clause.joint == :conjunction and clause.follows_comma) {
      start = number
      break
    } else if clause.joint == :conjunction {
      is_closed = true
    }
  }

  if size_of_opening(clauses[start..=at]) is some(size) { return :from(start + size) }
  if bracket is some(first) { :from(first) } else { :own_sentence }
}

// Whether the clause is a label that opens its sentence, or follows a colon, "including" or a
// bracket. The first of "40 were ill, men (25), women (15)" has no colon to set it apart either.
fn opens_run(clauses: [Clause], at: Int) -> Bool {
  clause = clauses[at]
  if not clause.is_label() { return false }
  is_bracketed = clauses[at + 1].depth > clause.depth and not clauses[..at].any(it => it.is_label())
  clause.joint is :start | :breakdown or is_bracketed
}

// Whether the clause starts a count's parts, as in "of whom men: 25" or "40 were ill: 25 men".
// Labels carry on such a list until it's closed by a semicolon or its "and".
fn opens_list(clauses: [Clause], at: Int) -> Bool {
  clause = clauses[at]
  if clause.is_label() { return is_partitive(clause.pieces[0].word) }
  at > 0 and clause.follows_colon and not is_figure(clause) and has_amount(clauses[at - 1].pieces)
}

// The number of clauses in an opening that says who the labels are about, as "Among children" does.
// "Injured: unknown" is no opening.
fn size_of_opening(clauses: [Clause]) -> Int? {
  size = try clauses.find_where(it => {
    it.is_label()
      or it.follows_colon
      or (read_frame(it.pieces) is none and (has_amount(it.pieces) or is_statement(it.pieces)))
  })

  is_about_people = clauses[..size].any(it => {
    names_group = any at in 0..it.pieces.size { names_people(it.pieces, at) }
    read_frame(it.pieces) is not none
      or (clauses[size].is_label() and names_group and not is_source(it.pieces))
  })

  if is_about_people { size } else { none }
}
