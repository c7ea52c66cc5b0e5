// "We surveyed 60 households" counts a part where the site has another total, or has counted
// households already. Otherwise it's the total.
import ../../counting/units { Unit }
import ../mentions/mentions { Mention, Sense }
import ../phrases/features { Feature }
import ../statements { Statement }

// Says which survey gave a unit's total, if any did. Those of any other survey are a part.
pub data Total { unit: Unit, survey: Feature? }

// A survey gives a total only if no other count does, and no earlier sentence has one in its unit.
pub fn totals_in(statements: [Statement]) -> List<Total> {
  Unit.all.filter_map(unit => {
    counts = statements.filter(it => it.unit == unit)
    samples = counts.filter(it => is_sample(it, counts))
    totals = counts.filter(it => it.is_total() and not samples.has(it))
    if totals.is_empty() and samples.is_empty() { return none }
    Total { unit, survey: totals.min_by(it => it.survey is not none)?.survey }
  })
}

// An "Of the 60 households" that repeats the opening survey isn't.
fn is_sample(statement: Statement, counts: [Statement]) -> Bool {
  statement.survey is not none and not counts.any(it => {
    it.is_opening and it.survey == statement.survey and it.amount == statement.amount
  })
}

// Narrows a sentence's counts to those surveyed, if one of the totals wasn't given by that survey.
pub fn mark_surveys(edit mentions: List<Mention>, earlier: [Statement], totals: [Total]) {
  for at in 0..mentions.size {
    if mentions[at].survey is none { mentions[at].survey = implied_survey(mentions, at, earlier) }
  }

  if not mentions.any(it => has_other_total(it, totals)) { return }
  for edit mention in mentions {
    survey = copy (mention.survey else continue)
    match edit mention.sense {
      :count(amount, description) | :frame(some(amount), description) =>
        description.narrow(survey, amount)
      else => {}
    }
  }
}

// The households of "We surveyed 300 people in 60 households" were surveyed, and so were those of a
// later "Of the 60 households", or of "and found that 20 households".
fn implied_survey(mentions: [Mention], at: Int, earlier: [Statement]) -> Feature? {
  match mentions[at].sense {
    :count(_, it)
        if mentions[at].joint == :breakdown and mentions[at].run is not some(:own_sentence) => {
      survey = try mentions[..at].last()?.survey
      if it.features().all(feature => feature == survey) { survey } else { none }
    }
    :count(_, it) if it.has_subject and are_findings(mentions[..at + 1]) =>
      mentions[..at].last_where(other => other.survey is not none)?.survey
    :frame(some(amount), it) if it.features().is_empty() => {
      same = earlier.filter(other => other.unit == it.unit and other.amount == amount)
      same.first_where(other => other.is_total() or other.survey is not none)?.survey
    }
    else => none
  }
}

// Whether the last of the mentions comes after "found", or is in a list that does.
fn are_findings(mentions: [Mention]) -> Bool {
  mentions.last_where(it => not it.continues_list)?.is_finding else false
}

fn has_other_total(mention: Mention, totals: [Total]) -> Bool {
  unit = match mention.sense {
    :count(_, it) | :frame(_, it) if mention.survey is not none => it.unit
    else => return false
  }

  totals.any(total => total.unit == (unit else total.unit) and total.survey != mention.survey)
}
