// Turns a proposed weighting of the stated counts into a proved bound on another group.
import ./group { Group, Member, head_count, is_in }
import ./range { Count }
import ./scoring { Term, find_negative, points, score }

pub table Side | sign: Int {
  at_most      | 1
  at_least     | -1
}

pub fn Side.opposite(self) -> Side {
  if self == :at_most { :at_least } else { :at_most }
}

// Whether a limit of `count` on this side rules out more than a limit of `other`.
pub fn Side.is_tighter(self, count: Count, other: Count) -> Bool {
  if self == :at_most { count < other } else { count > other }
}

// One side of a count, such as "at most 230 were children".
pub data Limit { group: Group, side: Side, count: Count }

pub spec fn obeys(population: [Member], limit: Limit) -> Bool {
  match limit.side {
    :at_most => head_count(limit.group, population) <= limit.count
    :at_least => head_count(limit.group, population) >= limit.count
  }
}

// A limit that the report gives. `source` tells the caller which statement it came from.
pub data Fact { limit: Limit, source: Int }

// Whether the report could be describing this population.
pub spec fn fits(population: [Member], facts: [Fact]) -> Bool {
  every fact in facts { obeys(population, fact.limit) }
}

// A line of working. An upper limit is added and a lower one is taken away, `times` times.
pub data Step { fact: Fact, times: Count }

pub type Divisor = Int where it >= 1

// A sum such as 420 − 230, which is then divided. The divisor is nearly always 1.
pub data Working { steps: List<Step> = [], divisor: Divisor = 1 }

// Whether every count that the working uses is true of this population.
pub spec fn bears_out(population: [Member], working: Working) -> Bool {
  every step in working.steps { obeys(population, step.fact.limit) }
}

pub spec fn uses_only(working: Working, facts: [Fact]) -> Bool {
  every step in working.steps { facts.has(step.fact) }
}

pub data Bound { count: Count, working: Working }

pub type Checked = proved(Bound) | refuted_by(Member)

fn signed(side: Side, number: Int) -> Int {
  if side == :at_most { number } else { -number }
}

fn Step.term(self) -> Term {
  Term { group: @fact.limit.group, weight: signed(@fact.limit.side, @times) }
}

// Accepts the working only if it counts every possible member fairly. Adding 230 children to 90
// people without shelter is refused as a lower bound, because of the child who has no shelter.
pub fn check(working: Working, group: Group, side: Side) -> Checked {
  claim if result is :proved(bound) { bound.working == working }
  claim if result is :proved(bound) {
    every population: List<Member> {
      if bears_out(population, working) {
        obeys(population, Limit { group, side, count: bound.count })
      }
    }
  }

  target = Term { group, weight: -signed(side, working.divisor) }
  terms = working.steps.map(step => step.term()) + [target]
  if find_negative(terms) is some(member) { return :refuted_by(member) }

  total = working.steps.sum(step => step.term().weight * step.fact.limit.count)
  prove every population: List<Member> {
    if bears_out(population, working) {
      signed(side, working.divisor) * head_count(group, population) <= total
    }
  } by {
    totals_agree(terms, population)
    steps_bound_their_terms(working.steps, population)
  }

  // People come whole, so a fraction is rounded toward the inside of the range.
  count = signed(side, total.floor_div(working.divisor))
  :proved(Bound { count: max(count, 0), working })
}

spec fn weighted_count(term: Term, population: [Member]) -> Int {
  term.weight * head_count(term.group, population)
}

// Adding up the scores group by group gives the same total as adding them member by member.
proof fn totals_agree(terms: [Term], population: [Member]) {
  claim terms.sum(term => weighted_count(term, population))
    == population.sum(member => score(terms, member))

  if terms.size > 0 {
    totals_agree(terms[1..], population)
    first_term_splits_off(terms, population)
  }
}

proof fn first_term_splits_off(terms: [Term], population: [Member]) {
  require terms.size > 0
  claim population.sum(member => score(terms, member))
    == weighted_count(terms[0], population) + population.sum(member => score(terms[1..], member))

  if population.size > 0 { first_term_splits_off(terms, population[1..]) }
}

proof fn steps_bound_their_terms(steps: [Step], population: [Member]) {
  claim if every step in steps { obeys(population, step.fact.limit) } {
    steps.sum(step => weighted_count(step.term(), population))
      <= steps.sum(step => step.term().weight * step.fact.limit.count)
  }

  if steps.size > 0 { steps_bound_their_terms(steps[1..], population) }
}
