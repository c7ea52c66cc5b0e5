// The counts that have been accepted for one population, and all that follows from them.
import ./bound { Bound, Fact, Limit, Side, Step, Working, bears_out, check, fits, obeys, uses_only }
import ./group { Group, Member, head_count }
import ./range { Range, covers, lies_within }
import ./nesting { is_within }
import ./solver { Solver }

pub type Ledger { pub readonly facts: List<Fact> = [], solver: Solver = Solver() }
  claim every part in @facts {
    every whole in @facts { not outgrows(part.limit, whole.limit) }
  }

// A stated limit, and the bound from earlier counts that rules it out.
pub data Conflict { stated: Fact, bound: Bound }

// The size of a group, with the working for each end of its range.
pub data Measure { range: Range, low_working: Working, high_working: Working }

pub fn Measure.steps(self) -> List<Step> { @low_working.steps + @high_working.steps }

pub fn Ledger.new() -> Ledger { Ledger {} }

// Accepts a fact, unless the earlier ones make it impossible.
pub fn Ledger.add(edit self, fact: Fact) -> Conflict? {
  claim @facts == if result is none { old @facts + [fact] } else { old @facts }

  // There are no false alarms.
  claim every population: List<Member> {
    if result is not none and fits(population, old @facts) { not obeys(population, fact.limit) }
  }

  // The counts that a flag names are enough to rule the fact out.
  claim if result is some(conflict) {
    conflict.stated == fact and uses_only(conflict.bound.working, old @facts)
  }

  claim every population: List<Member> {
    if result is some(conflict) and bears_out(population, conflict.bound.working) {
      not obeys(population, fact.limit)
    }
  }

  // A part that's larger than its whole never gets by, whichever of them was stated first.
  claim every earlier in old @facts {
    if outgrows(fact.limit, earlier.limit) or outgrows(earlier.limit, fact.limit) {
      result is not none
    }
  }

  Limit { group, side, count } = fact.limit
  var next_solver = copy @solver
  is_met = next_solver.impose(fact.limit)
  objection = if is_met {
    @direct_bound(group, side.opposite())
  } else {
    @bound(group, side.opposite())
  }

  if objection is some(bound) and side.is_tighter(count, bound.count) {
    return Conflict { stated: fact, bound }
  }

  @solver = next_solver
  @facts.push(fact)
  none
}

// Accepts both ends of a range, and stops at the first that's impossible.
pub fn Ledger.add_range(edit self, group: Group, range: Range, source: Int) -> Conflict? {
  // A population that the range is true of goes on fitting, and raises no flag.
  claim every population: List<Member> {
    if fits(population, old @facts) and covers(range, head_count(group, population)) {
      result is none and fits(population, @facts)
    }
  }

  // Nothing is invented: a new fact says no more than the range does.
  claim every fact in @facts {
    (old @facts).has(fact) or is_end_of(fact, group, range, source)
  }

  // Nothing is lost: the earlier facts stay, and both ends join them unless there's a flag.
  claim every fact in old @facts { @facts.has(fact) }
  claim if result is none { records(@facts, group, range) }

  claim if result is some(conflict) { uses_only(conflict.bound.working, @facts) }
  claim every population: List<Member> {
    if result is some(conflict) and bears_out(population, conflict.bound.working) {
      not covers(range, head_count(group, population))
    }
  }

  lower = Fact { limit: Limit { group, side: :at_least, count: range.low }, source }
  if range.low > 0 and @add(lower) is some(conflict) { return conflict }
  @add(Fact { limit: Limit { group, side: :at_most, count: try range.high }, source })
}

pub spec fn is_end_of(fact: Fact, group: Group, range: Range, source: Int) -> Bool {
  fact.source == source and fact.limit.group == group and match fact.limit.side {
    :at_least => fact.limit.count == range.low
    :at_most => range.high == fact.limit.count
  }
}

// Whether both ends of the range are among the facts. "At least 0" goes without saying.
pub spec fn records(facts: [Fact], group: Group, range: Range) -> Bool {
  (range.low == 0 or has_limit(facts, Limit { group, side: :at_least, count: range.low }))
    and (range.high is not some(high)
      or has_limit(facts, Limit { group, side: :at_most, count: high }))
}

pub spec fn has_limit(facts: [Fact], limit: Limit) -> Bool {
  any fact in facts { fact.limit == limit }
}

spec fn outgrows(part: Limit, whole: Limit) -> Bool {
  part.side == :at_least
    and whole.side == :at_most
    and part.count > whole.count
    and is_within(part.group, whole.group)
}

// Returns none if no whole number fits, which means that the facts can't all be true.
pub fn Ledger.measure(self, group: Group) -> Measure? {
  // However the groups really overlap, the true count is in the range.
  claim every population: List<Member> {
    if fits(population, @facts) {
      result is some(measure) and covers(measure.range, head_count(group, population))
    }
  }

  // The working is the whole reason: the range holds even if every other fact is wrong.
  claim if result is some(measure) { follows_from(measure, @facts, group) }

  // The range is no wider than any that's recorded for the group.
  claim every population: List<Member> {
    every stated: Range {
      if result is some(measure) and fits(population, @facts) and records(@facts, group, stated) {
        lies_within(measure.range, stated)
      }
    }
  }

  // A remainder is usually settled by a few facts, and the solver is much quicker with just those.
  if @about(group).measure_fully(group) is some(measure) and measure.range.is_exact() {
    return measure
  }

  @measure_fully(group)
}

pub spec fn follows_from(measure: Measure, facts: [Fact], group: Group) -> Bool {
  uses_only(measure.low_working, facts)
    and uses_only(measure.high_working, facts)
    and every population: List<Member> {
      if bears_out(population, measure.low_working)
          and bears_out(population, measure.high_working) {
        covers(measure.range, head_count(group, population))
      }
    }
}

// Keeps just the facts that mention no axis but the group's own.
fn Ledger.about(self, group: Group) -> Ledger {
  claim every fact in result.facts { @facts.has(fact) }

  axes = group.axes()
  facts = @facts.filter(fact => fact.limit.group.axes().all(axis => axes.has(axis)))
  var small_solver = Solver()
  for fact in facts { _ = small_solver.impose(fact.limit) }
  Ledger { facts, solver: small_solver }
}

fn Ledger.measure_fully(self, group: Group) -> Measure? {
  low = @bound(group, :at_least) else Bound { count: 0, working: Working {} }
  high = @bound(group, :at_most)
  Measure {
    range: try Range.between(low.count, high?.count),
    low_working: low.working,
    high_working: high?.working else Working {},
  }
}

spec fn is_sound(bound: Bound?, facts: [Fact], group: Group, side: Side) -> Bool {
  found = bound else return true
  uses_only(found.working, facts) and every population: List<Member> {
    if bears_out(population, found.working) {
      obeys(population, Limit { group, side, count: found.count })
    }
  }
}

// Whether the bound is as tight as every fact that's about this very group.
spec fn is_as_tight(bound: Bound?, facts: [Fact], group: Group, side: Side) -> Bool {
  every fact in facts {
    if fact.limit.group == group and fact.limit.side == side {
      bound is some(found) and not side.is_tighter(fact.limit.count, found.count)
    }
  }
}

fn Ledger.bound(self, group: Group, side: Side) -> Bound? {
  claim is_sound(result, @facts, group, side) and is_as_tight(result, @facts, group, side)

  solved = @solved_bound(group, side)
  direct = @direct_bound(group, side) else return solved
  if solved is some(bound) and side.is_tighter(bound.count, direct.count) { bound } else { direct }
}

// The best bound that one fact gives by itself. It doesn't depend on the solver's success.
fn Ledger.direct_bound(self, group: Group, side: Side) -> Bound? {
  claim is_sound(result, @facts, group, side) and is_as_tight(result, @facts, group, side)
  claim every fact in @facts {
    if applies_to(fact.limit, group, side) {
      result is some(bound) and not side.is_tighter(fact.limit.count, bound.count)
    }
  }

  var best: Bound? = none
  for fact in @facts {
    if best is some(bound) and not side.is_tighter(fact.limit.count, bound.count) { continue }
    if not applies_to(fact.limit, group, side) { continue }
    best = Bound { count: fact.limit.count, working: Working { steps: [Step { fact, times: 1 }] } }
  }

  best
}

fn Ledger.solved_bound(self, group: Group, side: Side) -> Bound? {
  claim is_sound(result, @facts, group, side)

  proposal = try @solver.propose(group, side)
  var steps = List<Step>()
  for at, times in proposal.times {
    if times > 0 { steps.push(Step { fact: @facts[at], times }) }
  }

  :proved(bound) = check(Working { steps, divisor: proposal.divisor }, group, side) else return none
  bound
}

// An upper limit carries over to the parts of its group, and a lower one to whatever holds it.
fn applies_to(limit: Limit, group: Group, side: Side) -> Bool {
  limit.side == side and match side {
    :at_most => is_within(group, limit.group)
    :at_least => is_within(limit.group, group)
  }
}
