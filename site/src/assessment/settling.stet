// Decides what a site's statements are taken to say, where they can't all stand as they're written.
import ../counting/group { Member }
import ../counting/units { Unit }
import ../reading/report/sections { Section }
import ../reading/statements { Statement }
import ../reading/words/amounts { Amount }
import ./answers { Counts }
import ./share_clashes as ratios { ShareClash, impossible_shares }
import ./truth { is_true_of }

// `share_clashes` are among shares that the counts were made without.
pub data Settled { counts: Counts, share_clashes: List<ShareClash> }

// Rough figures keep their value unless the site then has a clash.
pub fn settle(section: Section) -> Settled {
  claim result.invents_nothing(section.statements)
  claim result.uses_no_flagged_share()

  // Nothing is lost: each statement is entered as it's written, or else with its slack.
  claim every written in section.statements {
    result.accounts_for(written) or result.accounts_for(loosened(written))
  }

  as_written = without_impossible_shares(section)
  has_clash = as_written.counts.has_clash() or not as_written.share_clashes.is_empty()
  if not has_clash or section.statements.all(it => it.amount.slack is none) { return as_written }
  settle_loosely(section)
}

// Gives each rough figure its slack, whether or not the site has a clash.
pub fn settle_loosely(section: Section) -> Settled {
  without_impossible_shares(Section { ..section, statements: section.statements.map(loosened) })
}

fn without_impossible_shares(section: Section) -> Settled {
  claim result.invents_nothing(section.statements)
  claim result.uses_no_flagged_share()
  claim every written in section.statements { result.accounts_for(written) }

  var kept = copy section, share_clashes = List<ShareClash>()
  loop {
    invariant kept.statements.size == section.statements.size
    invariant every at, written in section.statements {
      kept.statements[at] == written
        or (kept.statements[at] == set_aside(written) and is_in_doubt(written, share_clashes))
    }

    invariant every it in kept.statements {
      every clash in share_clashes { not clash.involves(it) }
    }

    counts = Counts(kept)
    found = impossible_shares(counts.people) + impossible_shares(counts.households)
    if found.is_empty() { return Settled { counts, share_clashes } }

    // Without these, others may be out of dispute, and turn out to be impossible in turn.
    kept.statements = kept.statements.map(it => {
      if found.any(clash => clash.involves(it)) { set_aside(it) } else { it }
    })

    share_clashes.extend(found)
  }
}

pub fn loosened(statement: Statement) -> Statement {
  claim every population: List<Member> {
    if is_true_of(statement, population) { is_true_of(result, population) }
  }

  Statement { ..statement, amount: statement.amount.loosened() }
}

// Its group keeps its row, and has no count.
fn set_aside(statement: Statement) -> Statement {
  Statement { ..statement, amount: Amount { quantity: :invalid } }
}

// The counts allow every population that the statements are true of.
spec fn Settled.invents_nothing(self, statements: [Statement]) -> Bool {
  every unit: Unit {
    every population: List<Member> {
      if every it in statements { it.unit != unit or is_true_of(it, population) } {
        @counts.census(unit).allows(population) and not @counts.census(unit).has_clash()
      }
    }
  }
}

// So no figure can rest on one.
spec fn Settled.uses_no_flagged_share(self) -> Bool {
  every unit: Unit {
    every entry in @counts.census(unit).entries {
      every clash in @share_clashes { not clash.involves(entry.statement) }
    }
  }
}

spec fn Settled.accounts_for(self, statement: Statement) -> Bool {
  is_in_doubt(statement, @share_clashes)
    or any entry in @counts.census(statement.unit).entries { entry.statement == statement }
}

spec fn is_in_doubt(statement: Statement, clashes: [ShareClash]) -> Bool {
  any clash in clashes { clash.involves(statement) }
}
