// Finds shares that no whole could have, such as 60% girls and 60% boys. The census keeps a share
// as head counts, so it misses these if their whole is uncertain.
import ../counting/group { Group }
import ../counting/ledger { Ledger }
import ../counting/nesting { is_same }
import ../counting/range { Count, Range }
import ../reading/features { group_of }
import ./census { Census, Entry }

// So large that a person more or less is far less than a share's rounding.
const supposed_size = 1_000_000

// The shares that the earlier ones of the same whole rule out, and that aren't yet in dispute.
pub fn impossible_shares(census: Census) -> List<Entry> {
  var ledgers = List<(Group, Ledger)>(), found = List<Entry>()
  for source, entry in census.entries {
    :share(share) = entry.statement.amount.quantity else continue
    if census.is_disputed(source) { continue }

    whole = group_of(entry.statement.whole)
    size = Range.exactly(supposed_size)
    at = ledgers.find_where(it => is_same(it.0, whole)) else ledgers.size
    if at == ledgers.size {
      var ledger = Ledger()
      _ = ledger.add_range(whole, size, source)
      ledgers.push((whole, ledger))
    }

    // A third of a million is no whole number.
    Range { low, high } = share.of_whole(size)
    range = Range { low: max(low - 1, 0), high: high.map(it => Count(it + 1)) }
    if ledgers[at].1.add_range(entry.group, range, source) is not none { found.push(entry) }
  }

  found
}
