// Searches for the working that gives the tightest bound, by the revised simplex method. It keeps
// an imagined population that obeys the limits, and trades members in and out of it to make one
// group as large or as small as it can be. The price that each limit ends up with is how many
// times that limit belongs in the working.
//
// Nothing here is trusted. It only proposes, and bound.stet decides.
import ./bound { Divisor, Limit, Side }
import ./group { Group, Member }
import ./nesting { is_within }
import ./range { Count }
import ./scoring { Term, find_negative }

const noise = 0.000_000_1
const max_trades = 500
const max_divisor = 720

// Prices are made whole at this scale for scoring, with a margin to cover their rounding.
const price_scale = 1_000_000.0
const price_margin = 500

// What a row of the solution stands for: the room left under a limit, or members of one kind.
type Column = slack(limit: Int) | members(Member)

data Row { column: Column, amount: F64, inverse: List<F64> }

pub type Solver { limits: List<Limit> = [], rows: List<Row> = [] }

// How many times to use each limit, in the order that they were imposed.
pub data Proposal { times: List<Count>, divisor: Divisor }

pub fn Solver.new() -> Solver { Solver {} }

// Returns false if it found no population that obeys this limit as well as the earlier ones.
pub fn Solver.impose(edit self, limit: Limit) -> Bool {
  // Each limit is loosened by a different sliver. That breaks the ties on which the method could
  // cycle, and makes a short working a little cheaper than a long one with the same answer.
  sliver = 0.0001 * (1.0 + F64(@limits.size + 2).sqrt() / 20.0)
  var room = F64(limit.side.sign * limit.count) + sliver
  for row in @rows {
    room -= row.amount * row.column.worth(limit.group, limit.side)
  }

  inverse = @prices(limit.group, limit.side).map(price => -price) + [1.0]
  for edit row in @rows { row.inverse.push(0.0) }
  last = @rows.size
  @rows.push(Row { column: :slack(last), amount: room, inverse })
  @limits.push(limit)

  for _ in 0..max_trades {
    if @rows[last].amount >= 0.0 { return true }
    column = @find_improvement(limit.group, limit.side.opposite()) else break
    if not @trade_in(column) { break }
  }

  // Loosening a limit that couldn't be met can make later bounds wider, but never wrong.
  @rows[last].amount = 0.0
  false
}

// Returns none if the group has no bound on that side, or the search gave up.
pub fn Solver.propose(self, asked: Group, side: Side) -> Proposal? {
  group = @at_its_extreme(asked, side)
  var trial = copy self
  for _ in 0..max_trades {
    column = trial.find_improvement(group, side) else return make_whole(trial.prices(group, side))
    if not trial.trade_in(column) { break }
  }

  none
}

// If no limit mentions the injured, then at most all the children are injured children, and at
// least none are. Saying so at the start saves trading in every member, and the summary asks this
// of each site that's silent on a group.
fn Solver.at_its_extreme(self, asked: Group, side: Side) -> Group {
  var group = copy asked
  for axis in Set.of(asked.axes()) {
    if @limits.any(limit => limit.group.mentions(axis)) { continue }
    for is_reached in [true, false] {
      extreme = group.given(axis, is_reached)
      is_extreme = if side == :at_most {
        is_within(group, extreme)
      } else {
        is_within(extreme, group)
      }

      if is_extreme { group = extreme }
    }
  }

  group
}

fn Column.worth(self, group: Group, side: Side) -> F64 {
  if self is :members(member) and group.includes(member) { F64(side.sign) } else { 0.0 }
}

fn Solver.prices(self, group: Group, side: Side) -> List<F64> {
  var prices = List.filled(@limits.size, 0.0)
  for row in @rows {
    worth = row.column.worth(group, side)
    if worth == 0.0 { continue }
    for at, entry in row.inverse { prices[at] += worth * entry }
  }

  prices
}

fn Solver.find_improvement(self, group: Group, side: Side) -> Column? {
  prices = @prices(group, side)
  var terms: List<Term> = [
    Term { group, weight: scaled(F64(-side.sign)) },
    Term { group: :everyone, weight: price_margin },
  ]
  for at, price in prices {
    if price.abs() > noise {
      terms.push(Term { group: @limits[at].group, weight: @limits[at].side.sign * scaled(price) })
    }
  }

  // Slack comes last, since that of an exact count is only a sliver and gains almost nothing.
  if find_negative(terms) is some(member) and is_negative(terms, member) { return :members(member) }
  :slack(try prices.find_where(price => price < -noise))
}

fn is_negative(terms: [Term], member: Member) -> Bool {
  terms.sum(term => if term.group.includes(member) { term.weight } else { 0 }) < 0
}

fn scaled(price: F64) -> Int {
  (price * price_scale).round().to_int_clamped(-(1 << 40), 1 << 40)
}

// Brings in as much of the column as the limits allow. Returns false if none of them stops it.
fn Solver.trade_in(edit self, column: Column) -> Bool {
  rates = @rates_of(column)
  leaving = @first_to_run_out(rates) else return false
  amount = @rows[leaving].amount / rates[leaving]
  inverse = @rows[leaving].inverse.map(entry => entry / rates[leaving])

  for at, rate in rates {
    if rate.abs() < noise { continue }
    edit row = @rows[at]
    row.amount = max(row.amount - rate * amount, min(row.amount, 0.0))
    for i, entry in inverse { row.inverse[i] -= rate * entry }
  }

  @rows[leaving] = Row { column, amount, inverse }
  true
}

// How fast each row is used up as the column comes in.
fn Solver.rates_of(self, column: Column) -> List<F64> {
  var uses = List<(Int, F64)>()
  for at, limit in @limits {
    use = if column == :slack(at) { 1.0 } else { column.worth(limit.group, limit.side) }
    if use != 0.0 { uses.push((at, use)) }
  }

  @rows.map(row => uses.sum(((at, use)) => row.inverse[at] * use))
}

// A row that's below zero belongs to a limit that isn't met yet, and runs out as it rises to zero.
fn Solver.first_to_run_out(self, rates: [F64]) -> Int? {
  var first: Int? = none, soonest = 0.0
  for at, row in @rows {
    is_running_out = if row.amount < 0.0 { rates[at] < -noise } else { rates[at] > noise }
    if is_running_out and (first is none or row.amount / rates[at] < soonest) {
      first = at
      soonest = row.amount / rates[at]
    }
  }

  first
}

fn make_whole(prices: [F64]) -> Proposal? {
  for divisor in 1..=max_divisor {
    times = prices.map(price => price * F64(divisor))
    if times.all(it => (it - it.round()).abs() < 0.0001) {
      return Proposal {
        times: times.map(it => Count(it.round().to_int_clamped(0, 1 << 20))),
        divisor,
      }
    }
  }

  none
}
