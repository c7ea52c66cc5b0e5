// Give each of some groups a weight, and a member scores the weights of the groups that they're in.
// If no possible member scores below zero, then neither does any population. That's the only kind
// of argument that the page accepts about a count.
import ./group { Clue, Group, Member, Threshold, head_count, is_in, matches }

pub data Term { group: Group, weight: Int }

pub spec fn points(term: Term, member: Member) -> Int {
  if is_in(member, term.group) { term.weight } else { 0 }
}

pub spec fn score(terms: [Term], member: Member) -> Int { terms.sum(term => points(term, member)) }

// Looks among all possible members for one who scores below zero.
pub fn find_negative(terms: [Term]) -> Member? {
  claim if result is none {
    every member: Member { score(terms, member) >= 0 }
  }

  clues = try search(terms, [], outlook(terms, []))
  var member = Member {}
  for clue in clues {
    Threshold { axis, level } = clue.threshold
    if clue.is_reached { member.levels[axis] = max(level, member.level(axis)) }
  }

  member
}

// The lowest score that the clues leave open, and a question whose answer could raise it.
data Outlook { lowest: Int, question: Threshold? }

fn outlook(terms: [Term], clues: [Clue]) -> Outlook {
  claim every member: Member {
    if matches(member, clues) { score(terms, member) >= result.lowest }
  }

  var lowest = 0
  var question: Threshold? = none
  for at, term in terms {
    invariant every member: Member {
      if matches(member, clues) { score(terms[..at], member) >= lowest }
    }

    match term.group.verdict(clues) {
      :yes => lowest += term.weight
      :no => {}
      :depends_on(threshold) => {
        lowest += min(term.weight, 0)
        if question is none { question = threshold }
      }
    }
  }

  Outlook { lowest, question }
}

fn search(terms: [Term], clues: List<Clue>, ahead: Outlook) -> List<Clue>? {
  proved require every member: Member {
    if matches(member, clues) { score(terms, member) >= ahead.lowest }
  }

  claim every member: Member {
    if result is none and matches(member, clues) { score(terms, member) >= 0 }
  }

  if ahead.lowest >= 0 { return none }
  threshold = ahead.question else return clues
  above = clues + [Clue { threshold, is_reached: true }]
  below = clues + [Clue { threshold, is_reached: false }]
  (if_above, if_below) = (outlook(terms, above), outlook(terms, below))

  // Trying the worse side first tends to find a very low score, which helps the solver along.
  if if_above.lowest < if_below.lowest {
    if search(terms, above, if_above) is some(found) { return found }
    search(terms, below, if_below)
  } else {
    if search(terms, below, if_below) is some(found) { return found }
    search(terms, above, if_above)
  }
}

// Whether everyone in `part` has to be in `whole`, whatever the counts are.
pub fn is_within(part: Group, whole: Group) -> Bool {
  claim if result {
    every member: Member {
      if is_in(member, part) { is_in(member, whole) }
    }
  }

  is_empty(:both(part, :outside(whole)))
}

pub fn is_same(a: Group, b: Group) -> Bool { is_within(a, b) and is_within(b, a) }

// Whether nobody could be in the group, as with children who are over sixty.
pub fn is_empty(group: Group) -> Bool {
  claim if result {
    every member: Member { not is_in(member, group) }
  }

  find_negative([Term { group, weight: -1 }]) is none
}
