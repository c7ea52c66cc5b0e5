// All that one site's statements say in one unit. People and households each have their own census,
// so no sum can have both in it.
import ../counting/bound { Fact, Step, fits }
import ../counting/group { Group, Member, head_count }
import ../counting/ledger { Conflict, Ledger, Measure }
import ../counting/nesting { is_within }
import ../counting/range { Range, covers }
import ../counting/units { Unit }
import ../reading/amounts { Amount }
import ../reading/features { age_axis, female_axis, group_of }
import ../reading/statements { Statement }

// A statement, and what came of it. A fact's `source` is the position of its entry.
pub data Entry {
  statement: Statement,
  group: Group,
  range: Range,              // For an "all", this counts the exceptions.
  rests_on: List<Int> = [],  // For a share, the entries that gave the size of its whole.
  conflict: Conflict? = none,
  parties: List<Int> = [],  // For a conflict, the entries that can't all be true.
}

fn Entry.accepts(self, group: Group, amount: Amount) -> Bool {
  amount.quantity is :count(_)
    and @conflict is none
    and @statement.amount == amount
    and @group == group
}

pub type Census {
  pub readonly unit: Unit,
  pub readonly entries: List<Entry> = [],
  pub readonly ledger: Ledger = Ledger(),
}
  claim every entry in @entries { entry.statement.unit == @unit }

// The size of a group, and the entries that it rests on. It's rough if any of those is.
pub data Figure { measure: Measure, sources: List<Int>, is_rough: Bool }

pub fn Census.new(unit: Unit, statements: [Statement]) -> Census {
  claim result.unit == unit

  var census = Census { unit }
  for statement in wholes_first(statements.filter(it => it.unit == unit)) {
    census.enter(statement)
  }

  census
}

// The size of a share's whole may be given later in the report. So a share goes after the counts,
// and after the shares of any larger whole.
fn wholes_first(statements: [Statement]) -> List<Statement> {
  claim is_permutation(result, statements)

  var counts = List<Statement>(), shares = List<Statement>()
  for statement in statements {
    if statement.amount.quantity is :share(_) {
      smaller = shares.find_where(it => has_smaller_whole(it, statement))
      shares.insert(smaller else shares.size, statement)
    } else {
      counts.push(statement)
    }
  }

  counts + shares
}

fn has_smaller_whole(statement: Statement, other: Statement) -> Bool {
  (own, others) = (group_of(statement.whole), group_of(other.whole))
  is_within(own, others) and not is_within(others, own)
}

fn Census.enter(edit self, statement: Statement) {
  proved require statement.unit == @unit

  (group, whole, source) = (group_of(statement.features), group_of(statement.whole), @entries.size)
  var entry = Entry { statement, group, range: Range { low: 0, high: none } }
  quantity = statement.amount.quantity
  if quantity is :count(range) {
    entry.range = range
  } else if quantity is :all {
    entry.range = Range.exactly(0)
  } else if quantity is :share(share) and @ledger.measure(whole) is some(measure) {
    entry.range = share.of_whole(measure.range)
    entry.rests_on = sources_of(measure.steps(), @entries)
  }

  entry.conflict = if quantity is :all {
    @ledger.add_range(:both(whole, :outside(group)), entry.range, source)
  } else if @entries.any(it => it.accepts(group, statement.amount)) {
    // A repeat tells the ledger nothing, and every fact slows the solver.
    none
  } else {
    @ledger.add_range(group, entry.range, source)
  }

  if entry.conflict is some(conflict) {
    entry.parties = [source] + entry.rests_on + sources_of(conflict.bound.working.steps, @entries)
  }

  @entries.push(entry)
}

// Returns none if the figure would rest on a count that's in dispute.
pub fn Census.figure(self, group: Group) -> Figure? {
  claim every population: List<Member> {
    if result is some(figure) and fits(population, @ledger.facts) {
      covers(figure.measure.range, head_count(group, population))
    }
  }

  @vouch_for(try @ledger.measure(group))
}

pub fn Census.vouch_for(self, measure: Measure) -> Figure? {
  sources = sources_of(measure.steps(), @entries)
  if sources.any(source => @is_disputed(source)) { return none }
  Figure {
    measure,
    sources,
    is_rough: sources.any(source => @entries[source].statement.amount.is_rough),
  }
}

pub fn Census.can_rely_on(self, fact: Fact) -> Bool {
  not @is_disputed(fact.source) and not @entries[fact.source].rests_on.any(it => @is_disputed(it))
}

// When counts clash, there's no telling which is wrong, so every one of them is in doubt.
pub fn Census.is_disputed(self, source: Int) -> Bool {
  @entries.any(entry => entry.parties.has(source))
}

// The entries that the steps come from, and those that they rest on in turn. A fact that was only
// supposed, for an estimate, has no entry.
fn sources_of(steps: [Step], entries: [Entry]) -> List<Int> {
  direct = steps.map(step => step.fact.source).filter(source => source < entries.size)
  direct + direct.flat_map(source => entries[source].rests_on)
}

// Whether the report has counted anything on each of the group's axes. Every person has an age and
// a sex, so those needn't have been.
pub fn Census.knows(self, group: Group) -> Bool {
  group.axes().all(axis => {
    is_inborn = @unit == :people and (axis == age_axis or axis == female_axis)
    is_inborn or @entries.any(entry => entry.group.axes().has(axis))
  })
}
