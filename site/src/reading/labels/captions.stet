// Carries a label to the counts after it that only say who, as in "Vaccinated: 12 boys".
// labels.stet says which kinds of label are carried.
import ../clauses/bare_counts { may_share_verb }
import ../clauses/clauses { Clause, Form }
import ../clauses/ellipses { as_zero, followed_by }
import ../mentions/head_counts { is_head_count }
import ../mentions/openings { is_statement }
import ../phrases/settings { is_only_setting }
import ../words/pieces { Piece, has_amount, word_of }
import ../words/verbs { is_verb }
import ../words/vocabulary { is_partitive, noun }
import ./labelling { is_later_label }
import ./labels { kind_of_label }
import ./runs { run_of }
import ./titles { is_title }

// What the labels over a count come to. `said` is their verb, as "were vaccinated" is, and
// `unknown` are those that leave no telling who is meant.
pub data Caption { said: List<Piece> = [], unknown: List<List<Piece>> = [] }

fn Caption.saying(self, verb: [Piece]) -> Caption {
  earlier = if @said.is_empty() { [] } else { @said + [verb[0].reworded("and")] }
  Caption { ..self, said: earlier + verb }
}

// A count that `is_part` of an earlier one goes with that one, and not with the label.
data Reach { caption: Caption, is_part: Bool = false }

fn Reach.in_force(self) -> Caption {
  if @is_part { Caption {} } else { @caption }
}

// A sentence's captions: each clause's, and the one for any lines under it.
pub data Captions { of_clauses: List<Caption>, below: Caption }

// Gives each completed clause that only says who the verb of its caption. No other clause has one.
// `above` is what the sentence itself is under.
pub fn add_captions(edit clauses: List<Clause>, written: [Clause], above: Caption) -> Captions {
  var reaches = List<Reach>()
  for clause in clauses {
    reaches.push(reach_of(clause, clauses, written, reaches) else Reach { caption: above })
  }

  below = reach_of(Clause { joint: :breakdown, follows_colon: true }, clauses, written, reaches)
  var of_clauses = List.filled(clauses.size, Caption {})
  for at, reach in reaches {
    caption = reach.in_force()
    if caption == (Caption {}) { continue }
    pieces = if takes_wrong_verb(clauses, at) {
      copy written[at].pieces
    } else {
      copy clauses[at].pieces
    }

    if not is_bare_count(pieces) { continue }
    form: Form = if caption.said.is_empty() { :verbless } else { :label_verb }
    clauses[at] = Clause { ..clauses[at], pieces: followed_by(pieces, caption.said), form }
    of_clauses[at] = caption
  }

  Captions { of_clauses, below: below?.in_force() else above }
}

// `reaches` are those of the clauses before this one. Returns none if it starts afresh.
fn reach_of(clause: Clause, clauses: [Clause], written: [Clause], reaches: [Reach]) -> Reach? {
  at = reaches.size
  if clause.is_homes { return reaches[at - 1] }
  if clause.is_label() {
    :from(start) = run_of(clauses, at) else return none
    if start < at { return reaches[start] }
  }

  head = try clauses[..at].find_last_where(it => it.depth <= clause.depth and not it.is_homes)
  Reach { caption, is_part } = reaches[head]
  if clause.joint == :semicolon { return Reach { caption } }

  is_bare_label = clauses[head].label?.figure == :bare
  if clause.joint == :breakdown and not clause.is_included and not is_bare_label {
    if caption_after(written, head, clause, reaches[head].in_force()) is some(inner) {
      return Reach { caption: inner }
    }
  }

  opens_parts = clause.form == :bare
    or (clause.joint == :breakdown and not is_bare_label)
    or is_partitive(word_of(clause.pieces, 0))
  Reach { caption, is_part: is_part or (opens_parts and clauses[..=head].any(it => has_count(it))) }
}

fn has_count(clause: Clause) -> Bool {
  any at in 0..clause.pieces.size { is_head_count(clause.pieces, at) }
}

// What the clause at `at` makes of `outer` for the counts from `next` on, if it's a label. `next`
// has no words if it stands for the lines below.
fn caption_after(clauses: [Clause], at: Int, next: Clause, outer: Caption) -> Caption? {
  if has_amount(clauses[at].pieces) or as_zero(clauses[at].pieces) is not none { return none }
  is_first = clauses[..at].all(it => not has_amount(it.pieces))
  is_worded = clauses[at].label?.figure == :worded
  if not is_first and not is_worded and not is_later_label(clauses, at) { return none }

  // The label of "Measles, by sex:" is its first clause.
  last = clauses[at].pieces
  is_added = is_first
    and clauses[at].joint == :comma
    and (last[0].word == "by" or is_only_setting(last))
    and is_title(last)
  words = if is_added and at > 0 { clauses[at - 1].pieces } else { last }

  // After "40 were ill, died:", the lines could be of the 40 or of everyone.
  is_clear = is_first or is_worded or clauses[at].joint == :breakdown
  known = Caption { ..outer, unknown: [] }
  match kind_of_label(words) {
    :who | :title => outer
    :group => known
    // A place is already read with its own sentence's counts, if it opens that or starts a run.
    :place if not next.pieces.is_empty() and (at == 0 or is_worded) => outer
    :place =>
      outer.saying([words[0].reworded("were"), words[0].reworded(words[0].word)] + words[1..])
    :saying(verb) if is_clear => known.saying(verb)
    :saying(_) | :unknown => {
      // The bracket of "The camp is crowded (230 children)" follows no label.
      is_prose = not next.follows_colon and (is_statement(words) or words[0].word.ends_with("'s"))
      if is_prose { outer } else { Caption { ..outer, unknown: outer.unknown + [words] } }
    }
  }
}

// As the children would in "Vaccinated: 100 children, and 90 people had no shelter".
fn takes_wrong_verb(clauses: [Clause], at: Int) -> Bool {
  if clauses[at].form != :later_verb { return false }
  gap = clauses[at..].find_where(it => it.form == :own_verb and not it.is_aside) else return false
  clauses[at + gap].joint == :conjunction and not may_share_verb(clauses[at + gap], gap)
}

// Whether the clause is a count that only says who, by a noun or an age. The share of "60% girls"
// could be of the label's group, unlike that of "60% of the girls".
pub fn is_bare_count(pieces: [Piece]) -> Bool {
  if as_zero(pieces) is some(zero) { return is_only_nouns_and_ages(zero[1..]) }
  at = pieces.find_where(it => it.is_amount()) else return false
  :amount(amount) = pieces[at].meaning else return false
  is_count = match amount.quantity {
    :count(_) => true
    :share(_) => word_of(pieces, at + 1) == "of"
    :all => not amount.is_further
    :invalid => false
  }

  lead = pieces[..at].filter(it => it.word is not "only" | "just")
  is_count
    and word_of(lead, 0) != "of"
    and is_only_setting(lead)
    and is_only_nouns_and_ages(pieces[at + 1..])
}

// As "women and children under five" are. Words that only give the setting may come between.
pub fn is_only_nouns_and_ages(words: [Piece]) -> Bool {
  others = words.filter(it => noun(it.word) is none and it.meaning is not :age(_))
  others.size < words.size
    and others.all(it => not is_verb(it.word) and not it.is_amount())
    and is_only_setting(others.filter(it => it.word is not "and" | "or" | "among"))
}
