// "We surveyed 60 households" counts a part where the site has another total, and else the total.
import ../counting/units { Unit }
import ./features { Feature }
import ./mentions { Mention, Sense }
import ./statements { Statement }

// Each unit's total, if it has one. A survey gives it only if no other count does.
pub fn totals_in(statements: [Statement]) -> List<Statement> {
  totals = statements.filter(it => it.is_total())
  surveys_last = totals.sorted_by(it => it.survey is not none)
  Unit.all.filter_map(unit => surveys_last.first_where(it => it.unit == unit))
}

// Narrows a sentence's counts to those surveyed, if one of the totals wasn't given by that survey.
pub fn mark_surveys(edit mentions: List<Mention>, earlier: [Statement], totals: [Statement]) {
  for at in 0..mentions.size {
    if mentions[at].survey is none { mentions[at].survey = implied_survey(mentions, at, earlier) }
  }

  if not mentions.any(it => has_other_total(it, totals)) { return }
  for edit mention in mentions {
    survey = copy (mention.survey else continue)
    match edit mention.sense {
      :count(amount, description) | :frame(some(amount), description) =>
        description.narrow(survey, amount)
      else => {}
    }
  }
}

// The households of "We surveyed 300 people in 60 households" were surveyed, and so were those of a
// later "Of the 60 households", or of "and found that 20 households".
fn implied_survey(mentions: [Mention], at: Int, earlier: [Statement]) -> Feature? {
  match mentions[at].sense {
    :count(_, it)
        if mentions[at].joint == :breakdown and mentions[at].run is not some(:own_sentence) => {
      survey = try mentions[..at].last()?.survey
      if it.features().all(feature => feature == survey) { survey } else { none }
    }
    :count(_, it) if it.has_subject and are_findings(mentions[..at + 1]) =>
      mentions[..at].last_where(other => other.survey is not none)?.survey
    :frame(some(amount), it) if it.features().is_empty() =>
      earlier.first_where(other => other.unit == it.unit and other.amount == amount)?.survey
    else => none
  }
}

// Whether the last of the mentions comes after "found", or is in a list that does.
fn are_findings(mentions: [Mention]) -> Bool {
  mentions.last_where(it => not it.continues_list)?.is_finding else false
}

fn has_other_total(mention: Mention, totals: [Statement]) -> Bool {
  unit = match mention.sense {
    :count(_, it) | :frame(_, it) if mention.survey is not none => it.unit
    else => return false
  }

  totals.any(total => total.unit == (unit else total.unit) and total.survey != mention.survey)
}
