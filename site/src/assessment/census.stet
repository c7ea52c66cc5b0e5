// All that one site's statements say in one unit. People and households each have their own census,
// so no sum can have both in it.
import ../counting/bound { Fact, Step, bears_out, fits, obeys }
import ../counting/group { Group, Member, head_count }
import ../counting/ledger { Conflict, Ledger, Measure, records }
import ../counting/nesting { is_within }
import ../counting/range { Count, Range, covers, lies_within }
import ../counting/units { Unit }
import ../reading/phrases/features { age_axis, female_axis, group_of, number_with, stands_for }
import ../reading/statements { Statement }
import ../reading/words/amounts { Amount, Quantity }
import ./truth { is_true_of }

const any_count = Range { low: 0, high: none }

// A statement, and what came of it. A fact's `source` is the position of its entry.
pub data Entry {
  statement: Statement,
  group: Group,
  range: Range,              // For an "all", this counts the exceptions.
  rests_on: List<Int> = [],  // For a share, the entries that gave the size of its whole.
  conflict: Conflict? = none,
  parties: List<Int> = [],  // For a conflict, the entries that can't all be true.
}

fn Entry.accepts(self, group: Group, amount: Amount) -> Bool {
  amount.quantity is :count(_)
    and @conflict is none
    and @statement.amount == amount
    and @group == group
}

pub type Census {
  pub readonly unit: Unit,
  pub readonly entries: List<Entry> = [],
  pub readonly ledger: Ledger = Ledger(),
}
  claim every entry in @entries { entry.statement.unit == @unit }
  claim every entry in @entries { stands_for(entry.group, entry.statement.features) }
  claim every entry in @entries {
    every source in entry.rests_on { 0 <= source < @entries.size }
  }
  // Nothing is invented: each fact is true if its statement is, and those that it rests on.
  claim every fact in @ledger.facts { is_grounded(fact, @entries) }
  // Nothing is lost: each statement is flagged, or else is in the facts.
  claim every entry in @entries { entry.conflict is not none or is_kept(entry, @ledger.facts) }
  claim every entry in @entries { entry.conflict is not none or entry.parties.is_empty() }

  // There are no false alarms: one of the counts that a clash puts in doubt has to be wrong.
  claim every entry in @entries {
    every population: List<Member> {
      entry.conflict is none or not are_true(entry.parties, @entries, population)
    }
  }

// Whether the statements at these positions are all true of the population.
pub spec fn are_true(sources: [Int], entries: [Entry], population: [Member]) -> Bool {
  every source in sources {
    if 0 <= source < entries.size { is_true_of(entries[source].statement, population) }
  }
}

spec fn is_grounded(fact: Fact, entries: [Entry]) -> Bool {
  entry = entries.get(fact.source) else return false
  every population: List<Member> {
    if is_true_of(entry.statement, population) and are_true(entry.rests_on, entries, population) {
      obeys(population, fact.limit)
    }
  }
}

// A share is kept as the head counts that it came to, and not as a ratio.
spec fn is_kept(entry: Entry, facts: [Fact]) -> Bool {
  match entry.statement.amount.quantity {
    :count(range) => entry.range == range and records(facts, entry.group, range)
    :share(_) => records(facts, entry.group, entry.range)
    :all | :invalid => every population: List<Member> {
      if fits(population, facts) { is_true_of(entry.statement, population) }
    }
  }
}

// Whether the report could be describing this population, leaving aside the counts that clash.
pub spec fn Census.allows(self, population: [Member]) -> Bool {
  every source, entry in @entries {
    @is_disputed(source) or is_true_of(entry.statement, population)
  }
}

pub fn Census.has_clash(self) -> Bool { @entries.any(entry => entry.conflict is not none) }

// The size of a group, and the entries that it rests on. It's rough if any of those is.
pub data Figure { measure: Measure, sources: List<Int>, is_rough: Bool }

pub fn Census.new(unit: Unit, statements: [Statement]) -> Census {
  claim result.unit == unit
  claim is_permutation(
    result.entries.map(it => it.statement),
    statements.filter(it => it.unit == unit),
  )

  // A true report is never flagged, and the ledger fits the population that it's about.
  claim every population: List<Member> {
    if every it in statements { it.unit != unit or is_true_of(it, population) } {
      result.allows(population) and fits(population, result.ledger.facts) and not result.has_clash()
    }
  }

  var census = Census { unit }
  ordered = wholes_first(statements.filter(it => it.unit == unit))
  for at, statement in ordered {
    invariant census.entries.map(it => it.statement) == ordered[..at]

    census.enter(statement)
  }

  census
}

// The size of a share's whole may be given later in the report. So a share goes after the counts,
// and after the shares of any larger whole.
fn wholes_first(statements: [Statement]) -> List<Statement> {
  claim is_permutation(result, statements)

  var counts = List<Statement>(), shares = List<Statement>()
  for statement in statements {
    if statement.amount.quantity is :share(_) {
      smaller = shares.find_where(it => has_smaller_whole(it, statement))
      shares.insert(smaller else shares.size, statement)
    } else {
      counts.push(statement)
    }
  }

  counts + shares
}

fn has_smaller_whole(statement: Statement, other: Statement) -> Bool {
  (own, others) = (group_of(statement.whole), group_of(other.whole))
  is_within(own, others) and not is_within(others, own)
}

fn Census.enter(edit self, statement: Statement) {
  proved require statement.unit == @unit
  claim @unit == old @unit
  claim @entries.last()?.range
    == (old self).range_for(statement.amount.quantity, group_of(statement.whole)).0
  claim @entries.map(it => it.statement) == (old @entries).map(it => it.statement) + [statement]

  (group, whole, source) = (group_of(statement.features), group_of(statement.whole), @entries.size)
  (range, rests_on) = @range_for(statement.amount.quantity, whole)
  counted = if statement.amount.quantity is :all {
    Group.both(whole, :outside(group))
  } else {
    group
  }

  prove every population: List<Member> {
    if is_true_of(statement, population) and are_true(rests_on, @entries, population) {
      covers(range, head_count(counted, population))
    }
  }

  // A repeat tells the ledger nothing, and every fact slows the solver.
  is_repeat = @entries.any(it => it.accepts(group, statement.amount))
  conflict = if is_repeat { none } else { @ledger.add_range(counted, range, source) }
  parties = if conflict is some(clash) {
    [source] + rests_on + sources_of(clash.bound.working.steps, @entries)
  } else {
    []
  }

  @entries.push(Entry { statement, group, range, rests_on, conflict, parties })
}

// The head counts that a quantity stands for, and the entries that a share's rest on.
fn Census.range_for(self, quantity: Quantity, whole: Group) -> (Range, List<Int>) {
  claim every source in result.1 { 0 <= source < @entries.size }
  claim match quantity {
    :count(range) => result.0 == range
    :invalid => result.0 == any_count
    :all => result.0 == Range.exactly(0)
    :share(share) => every population: List<Member> {
      every part: Count {
        size = head_count(whole, population)
        if are_true(result.1, @entries, population) and share.allows(size, part) {
          covers(result.0, part)
        }
      }
    }
  }

  // A share is taken of all that's known of its whole so far.
  claim if quantity is :share(share) and @ledger.measure(whole) is some(measure) {
    result.0 == share.of_whole(measure.range)
  }

  match quantity {
    :count(range) => (range, [])
    :share(share) if @ledger.measure(whole) is some(measure) =>
      (share.of_whole(measure.range), sources_of(measure.steps(), @entries))
    :all => (Range.exactly(0), [])
    else => (any_count, [])
  }
}

// Returns none if the figure would rest on a count that's in dispute.
pub fn Census.figure(self, group: Group) -> Figure? {
  claim every population: List<Member> {
    if result is some(figure) and fits(population, @ledger.facts) {
      covers(figure.measure.range, head_count(group, population))
    }
  }

  // The counts that it cites are all that it rests on.
  claim every population: List<Member> {
    if result is some(figure) and are_true(figure.sources, @entries, population) {
      covers(figure.measure.range, head_count(group, population))
    }
  }

  claim if result is some(figure) and not figure.is_rough {
    every source in figure.sources { not @entries[source].statement.amount.is_rough }
  }

  // It holds whichever of the counts that clash are the wrong ones.
  claim every population: List<Member> {
    if result is some(figure) and @allows(population) {
      covers(figure.measure.range, head_count(group, population))
    }
  }

  claim every population: List<Member> {
    if @allows(population) and not @has_clash() { result is not none }
  }

  @vouch_for(try @ledger.measure(group))
}

pub fn Census.vouch_for(self, measure: Measure) -> Figure? {
  claim if result is some(figure) {
    figure.measure == measure and every source in figure.sources {
      not @is_disputed(source)
        and (figure.is_rough or not @entries[source].statement.amount.is_rough)
    }
  }

  claim every step in measure.steps() {
    every population: List<Member> {
      if result is not none and @ledger.facts.has(step.fact) and @allows(population) {
        obeys(population, step.fact.limit)
      }
    }
  }

  // Nothing is withheld unless there's a clash.
  claim result is not none or @has_clash()

  sources = sources_of(measure.steps(), @entries)
  if sources.any(source => @is_disputed(source)) { return none }
  Figure {
    measure,
    sources,
    is_rough: sources.any(source => @entries[source].statement.amount.is_rough),
  }
}

pub fn Census.can_rely_on(self, fact: Fact) -> Bool {
  claim every population: List<Member> {
    if result and @ledger.facts.has(fact) and @allows(population) { obeys(population, fact.limit) }
  }

  not @is_disputed(fact.source) and not @entries[fact.source].rests_on.any(it => @is_disputed(it))
}

// Whether any of these entries is a rough one that stands for a range.
pub fn Census.has_slack_in(self, sources: [Int]) -> Bool {
  sources.any(source => @entries[source].statement.amount.slack == :taken_up)
}

// When counts clash, there's no telling which is wrong, so every one of them is in doubt.
pub fn Census.is_disputed(self, source: Int) -> Bool {
  claim result or every entry in @entries { not entry.parties.has(source) }
  claim if result { @has_clash() }

  @entries.any(entry => entry.parties.has(source))
}

// The entries that the steps come from, and those that they rest on in turn. A fact that was only
// supposed, for an estimate, has no entry.
fn sources_of(steps: [Step], entries: [Entry]) -> List<Int> {
  claim every source in result {
    0 <= source < entries.size or any entry in entries { entry.rests_on.has(source) }
  }

  claim every step in steps {
    if entries.get(step.fact.source) is some(entry) {
      result.has(step.fact.source) and every source in entry.rests_on { result.has(source) }
    }
  }

  direct = steps.map(step => step.fact.source).filter(source => source < entries.size)
  direct + direct.flat_map(source => entries[source].rests_on)
}

// Whether the report has counted anything on each of the group's axes. Every person has an age and
// a sex, so those needn't have been.
pub fn Census.knows(self, group: Group) -> Bool {
  group.axes().all(axis => {
    is_inborn = @unit == :people and (axis == age_axis or axis == female_axis)
    is_inborn or @entries.any(entry => entry.group.axes().has(axis))
  })
}

// A stated part that's larger than a stated whole is always flagged, even if either is a repeat.
pub proof fn outgrown_wholes_are_flagged(census: Census, part: Entry, whole: Entry) {
  require census.entries.has(part)
    and census.entries.has(whole)
    and is_within(part.group, whole.group)
  require part.statement.amount.quantity is :count(inner)
    and whole.statement.amount.quantity is :count(outer)
    and outer.high is some(high)
    and inner.low > high
  claim part.conflict is not none or whole.conflict is not none
}
