// Give each of some groups a weight, and a member scores the weights of the groups that they're in.
// If no possible member scores below zero, then neither does any population. That's the only kind
// of argument that the page accepts about a count.
import ./group { Clue, Group, Member, Threshold, head_count, is_in, matches }

pub data Term { group: Group, weight: Int }

pub spec fn points(term: Term, member: Member) -> Int {
  if is_in(member, term.group) { term.weight } else { 0 }
}

pub spec fn score(terms: [Term], member: Member) -> Int { terms.sum(term => points(term, member)) }

// The search is exponential at worst, so it asks only this many questions.
const max_questions = 400

// Looks among all possible members for the lowest scorer, and returns them if that's below zero.
// If the groups are too tangled to search, it returns a suspect who may not be.
pub fn find_negative(terms: [Term]) -> Member? {
  claim if result is none {
    every member: Member { score(terms, member) >= 0 }
  }

  var questions_left = max_questions
  lowest = find_lowest(terms, [], edit questions_left)
  if lowest.score >= 0 { return none }

  var member = Member {}
  for Threshold { axis, level } in lowest.reached {
    member.levels[axis] = max(level, member.level(axis))
  }

  member
}

// A score that no member falls below, and what a member has to reach to get it.
data Lowest { score: Int, reached: List<Threshold> = [] }

spec fn is_floor(lowest: Lowest, terms: [Term], clues: [Clue]) -> Bool {
  every member: Member {
    if matches(member, clues) { score(terms, member) >= lowest.score }
  }
}

fn find_lowest(terms: [Term], clues: [Clue], edit questions_left: Int) -> Lowest {
  claim is_floor(result, terms, clues)

  (settled, open) = settle(terms, clues)
  if open.is_empty() or questions_left == 0 { return Lowest { score: settled + worst_case(open) } }

  // Terms that share no axis are searched apart, or each unrelated need would double the work.
  (is_linked, threshold) = next_question(open, clues)
  (linked, others) = split(open, is_linked)
  questions_left -= 1
  above = find_lowest(linked, clues + [Clue { threshold, is_reached: true }], edit questions_left)
  below = find_lowest(linked, clues + [Clue { threshold, is_reached: false }], edit questions_left)
  rest = find_lowest(others, clues, edit questions_left)
  Lowest {
    score: settled + min(above.score, below.score) + rest.score,
    reached: rest.reached
      + if above.score < below.score { above.reached + [threshold] } else { below.reached },
  }
}

// The points that the clues have already decided, and the terms that they leave open.
fn settle(terms: [Term], clues: [Clue]) -> (Int, List<Term>) {
  claim every member: Member {
    if matches(member, clues) { score(terms, member) == result.0 + score(result.1, member) }
  }

  var settled = 0, open = List<Term>()
  for term in terms {
    match term.group.verdict(clues) {
      :yes => settled += term.weight
      :no => {}
      :unknown => open.push(term)
    }
  }

  (settled, open)
}

fn worst_case(terms: [Term]) -> Int {
  claim every member: Member { score(terms, member) >= result }

  terms.sum(term => min(term.weight, 0))
}

fn split(terms: [Term], is_first: [Bool]) -> (List<Term>, List<Term>) {
  claim every member: Member {
    score(terms, member) == score(result.0, member) + score(result.1, member)
  }

  var first = List<Term>(), second = List<Term>()
  for at, term in terms {
    invariant every member: Member {
      score(terms[..at], member) == score(first, member) + score(second, member)
    }

    if is_first[at] { first.push(term) } else { second.push(term) }
  }

  (first, second)
}

// Picks a threshold on the axis that the most terms wait on, and marks the terms that are linked to
// that axis, directly or through each other.
fn next_question(terms: [Term], clues: [Clue]) -> (List<Bool>, Threshold) {
  var questions = open_questions(terms, clues)
  busiest = questions.max_by(question => question.waiting.size) else panic("a term is open")
  threshold = copy busiest.threshold
  var is_linked = List.filled(terms.size, false)
  is_linked[busiest.waiting[0]] = true
  while questions.find_where(question => question.waiting.any(at => is_linked[at])) is some(next) {
    for at in questions.swap_remove(next).waiting { is_linked[at] = true }
  }

  (is_linked, threshold)
}

// An open threshold, and the positions of the terms that wait on its axis.
data Question { threshold: Threshold, waiting: List<Int> }

fn open_questions(terms: [Term], clues: [Clue]) -> List<Question> {
  var questions = List<Question>()
  for at, term in terms {
    for threshold in term.group.open_thresholds(clues) {
      match questions.find_where(question => question.threshold.axis == threshold.axis) {
        some(known) => questions[known].waiting.push(at)
        none => questions.push(Question { threshold, waiting: [at] })
      }
    }
  }

  questions
}
