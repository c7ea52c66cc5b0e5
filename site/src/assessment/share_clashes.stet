// Finds shares that no whole could have, such as 60% girls and 60% boys. The census keeps a share
// as head counts, so it misses these if their whole is uncertain.
import ../counting/group { Group }
import ../counting/ledger { Ledger }
import ../counting/nesting { is_same }
import ../counting/range { Count, Range }
import ../reading/phrases/features { group_of }
import ../reading/statements { Statement }
import ./census { Census }

// So large that a person more or less is far less than a share's rounding.
const supposed_size = 1_000_000

// A share that earlier ones of the same whole rule out. `groups` are those of all the shares that
// can't be true together.
pub data ShareClash { last: Statement, groups: List<Group> }

// Whether the statement gives a share that's in the clash, or repeats one.
pub fn ShareClash.involves(self, statement: Statement) -> Bool {
  statement.amount.quantity is :share(_)
    and statement.unit == @last.unit
    and is_same(group_of(statement.whole), group_of(@last.whole))
    and @groups.any(it => is_same(it, group_of(statement.features)))
}

// Leaves out the shares that are already in dispute.
pub fn impossible_shares(census: Census) -> List<ShareClash> {
  var ledgers = List<(Group, Ledger)>(), found = List<ShareClash>()
  for source, entry in census.entries {
    :share(share) = entry.statement.amount.quantity else continue
    if census.is_disputed(source) { continue }

    whole = group_of(entry.statement.whole)
    size = Range.exactly(supposed_size)
    at = ledgers.find_where(it => is_same(it.0, whole)) else ledgers.size
    if at == ledgers.size {
      var ledger = Ledger()
      _ = ledger.add_range(whole, size, census.entries.size)
      ledgers.push((whole, ledger))
    }

    // A third of a million is no whole number.
    Range { low, high } = share.of_whole(size)
    range = Range { low: max(low - 1, 0), high: high.map(it => Count(it + 1)) }
    conflict = ledgers[at].1.add_range(entry.group, range, source) else continue
    others =
      conflict.bound.working.steps.filter_map(it => census.entries.get(it.fact.source)?.group)
    found.push(ShareClash { last: entry.statement, groups: others + [copy entry.group] })
  }

  found
}
