// What it means for a statement to be true. The claims about a census start from here, and no code
// calls it.
import ../counting/group { Member }
import ../counting/range { covers }
import ../reading/phrases/features { has_all, number_with }
import ../reading/statements { Statement }

pub spec fn is_true_of(statement: Statement, population: [Member]) -> Bool {
  part = number_with(statement.features, population)
  whole = number_with(statement.whole, population)
  match statement.amount.quantity {
    :count(range) => covers(range, part)
    :share(share) => share.allows(whole, part)
    :all => every member in population {
      if has_all(member, statement.whole) { has_all(member, statement.features) }
    }
    :invalid => true
  }
}
