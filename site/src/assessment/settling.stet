// Decides what a site's statements are taken to say, where they can't all stand as they're written.
import ../counting/group { Member }
import ../counting/units { Unit }
import ../reading/amounts { Amount }
import ../reading/sections { Section }
import ../reading/statements { Statement }
import ./answers { Counts }
import ./ratios { ShareClash, impossible_shares }
import ./truth { is_true_of }

// `share_clashes` are among shares that the counts were made without.
pub data Settled { counts: Counts, share_clashes: List<ShareClash> }

pub fn settle(section: Section) -> Settled {
  // Nothing is invented: what the report is true of, the counts allow.
  claim every unit: Unit {
    every population: List<Member> {
      if all_hold(section.statements, unit, population) {
        result.counts.census(unit).allows(population) and not result.counts.census(unit).has_clash()
      }
    }
  }

  // A share that's flagged is entered as saying nothing, so no figure can rest on it.
  claim every unit: Unit {
    every entry in result.counts.census(unit).entries {
      every clash in result.share_clashes { not clash.involves(entry.statement) }
    }
  }

  var settled = copy section, share_clashes = List<ShareClash>()
  var has_slack = section.statements.any(it => it.amount.slack is not none)
  loop {
    invariant every unit: Unit {
      every population: List<Member> {
        if all_hold(section.statements, unit, population) {
          all_hold(settled.statements, unit, population)
        }
      }
    }

    invariant every it in settled.statements {
      every clash in share_clashes { not clash.involves(it) }
    }

    counts = Counts(settled)
    found = impossible_shares(counts.people) + impossible_shares(counts.households)
    if has_slack and (counts.has_clash() or not found.is_empty()) {
      settled.statements = settled.statements.map(it => loosened(it))
      has_slack = false
      continue
    }

    if found.is_empty() { return Settled { counts, share_clashes } }

    // Without these, others may be out of dispute, and turn out to be impossible in turn.
    settled.statements = settled.statements.map(it => if found.any(clash => clash.involves(it)) {
      set_aside(it)
    } else {
      it
    })

    share_clashes.extend(found)
  }
}

spec fn all_hold(statements: [Statement], unit: Unit, population: [Member]) -> Bool {
  every it in statements { it.unit != unit or is_true_of(it, population) }
}

fn loosened(statement: Statement) -> Statement {
  claim every population: List<Member> {
    if is_true_of(statement, population) { is_true_of(result, population) }
  }

  Statement { ..statement, amount: statement.amount.loosened() }
}

// Its group keeps its row, and has no count.
fn set_aside(statement: Statement) -> Statement {
  Statement { ..statement, amount: Amount { quantity: :invalid } }
}
