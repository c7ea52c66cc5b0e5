// What the page has to tell the writer about a site: flags, answers and numbers that it passed
// over.
import ../counting/group { Member, head_count }
import ../counting/ledger { Conflict }
import ../counting/units { Unit }
import ../reading/doubts/doubts { Doubt, Skipped }
import ../reading/phrases/descriptions { Description }
import ../reading/questions/questions { Question }
import ../reading/report/brackets { Percentage }
import ../reading/report/dates { HeadingDate }
import ../reading/report/sections { Section, StatedSize }
import ../reading/statements { Statement }
import ../reading/words/tokens { Span }
import ./answers { Answer, Counts, Refusal }
import ./census { Census, Entry }
import ./names { full_name }
import ./percentages { Ratio, explain_misfit }
import ./share_clashes as ratios { ShareClash }
import ./sentences { answer_sentence, explain_refusal, is_current }
import ./workings { explain_answer, explain_conflict }

// In the order that they're listed.
pub table Topic | title: Str                 | is_problem: Bool {
  impossible    | "Impossible count"         | true
  off_the_sum   | "Doesn't add up"           | true
  mismatched    | "These don't fit"          | true
  not_added     | "Nothing is added"         | true
  out_of_date   | "This no longer follows"   | true
  answered      | "Ready to insert"          | false
  unanswered    | "Can't answer yet"         | true
  unchecked     | "Not checked"              | true
  no_such_day   | "No such day"              | true
  separate      | "Taken for a place"        | true
  left_out      | "Left out of the counts"   | true
  passed_over   | "Not read as a head count" | false
}

// `replacement` has the words to put in the place of the span.
pub data Finding { topic: Topic, span: Span, reasons: List<Text> = [], replacement: Text? = none }

pub fn findings_of(section: Section, counts: Counts, share_clashes: [ShareClash]) -> List<Finding> {
  // Every count that clashes is reported, at the words that state it.
  claim every unit: Unit {
    every entry in counts.census(unit).entries {
      entry.conflict is none or is_flagged_in(result, entry)
    }
  }

  clashes(counts.people) + clashes(counts.households) + site_notes(section, counts, share_clashes)
}

// The summary's counts are set against each other, as a site's are. What comes of its sizes,
// percentages and questions depends on the sites, so `percentage_notes` are given.
pub fn summary_findings_of(
  section: Section,
  counts: Counts,
  share_clashes: [ShareClash],
  percentage_notes: [Finding],
) -> List<Finding> {
  claim every unit: Unit {
    every entry in counts.census(unit).entries {
      entry.conflict is none or is_flagged_in(result, entry)
    }
  }

  notes = impossible_shares_and_days(section, share_clashes)
    + too_many_households(counts)
    + percentage_notes
    + section.skipped.map(skipped => explain_skip(skipped))
  clashes(counts.people) + clashes(counts.households) + notes
}

fn site_notes(section: Section, counts: Counts, share_clashes: [ShareClash]) -> List<Finding> {
  impossible_shares_and_days(section, share_clashes)
    + size_problems(section.sizes)
    + too_many_households(counts)
    + check_own_percentages(section, counts)
    + section.questions.filter_map(question => {
      respond(question, counts, asked => counts.how_many(asked.unit, asked.features()))
    })
    + section.skipped.map(skipped => explain_skip(skipped))
}

fn impossible_shares_and_days(section: Section, share_clashes: [ShareClash]) -> List<Finding> {
  share_clashes.map(clash => explain_shares(clash.last))
    + section.passages.filter_map(passage => check_date(try passage.date))
}

// Sets them against just the section's own counts.
pub fn check_own_percentages(section: Section, counts: Counts) -> List<Finding> {
  section.percentages.filter_map(percentage => check_percentage(percentage, counts, _ => []))
}

spec fn is_flagged_in(findings: [Finding], entry: Entry) -> Bool {
  any finding in findings {
    finding.topic == :impossible and finding.span == entry.statement.span
  }
}

fn clashes(census: Census) -> List<Finding> {
  claim every entry in census.entries { entry.conflict is none or is_flagged_in(result, entry) }
  claim census.has_clash() or result.is_empty()

  census.entries.filter_map(entry => entry.conflict.map(conflict => Finding {
    topic: :impossible,
    span: entry.statement.span,
    reasons: [explain_conflict(census, conflict)]
      + (if census.has_slack_in(entry.parties) { [with_slack] } else { [] })
      + (if is_second_total(conflict) { [another_site] } else { [] }),
  }))
}

const with_slack: Text = "That already allows for each rough figure being off by a tenth."

const another_site: Text = "If this is another site, put a heading such as “# North camp” above it."

fn is_second_total(conflict: Conflict) -> Bool {
  conflict.stated.limit.group is :everyone
    and conflict.bound.working.steps.all(step => step.fact.limit.group is :everyone)
}

fn explain_shares(last: Statement) -> Finding {
  whole = full_name(last.unit, last.whole)
  reason = "The shares that are given of the {whole} can't all be true, however many those are."
  Finding { topic: :impossible, span: last.span, reasons: [reason] }
}

fn check_date(date: HeadingDate) -> Finding? {
  if date.day.exists() { return none }
  reason = "There's no such day as {date.written}."
  Finding { topic: :no_such_day, span: date.span, reasons: [reason] }
}

fn size_problems(sizes: [StatedSize]) -> List<Finding> {
  var findings = List<Finding>()
  for StatedSize { span, size } in sizes {
    if size is none {
      findings.push(Finding {
        topic: :impossible,
        span,
        reasons: ["A household size is a number from 1 to 100, such as 5.2."],
      })
    } else if sizes[0].size is some(first) and size != first {
      reason = "The size was already given as {first.in_words()}. Neither is used until they agree."
      findings.push(Finding { topic: :impossible, span, reasons: [reason] })
    }
  }

  findings
}

// This is only a note. No sum has both units in it, so neither count is put in dispute.
fn too_many_households(counts: Counts) -> List<Finding> {
  // There are no false alarms.
  claim every people: List<Member> {
    every households: List<Member> {
      if counts.people.allows(people)
          and counts.households.allows(households)
          and not result.is_empty() {
        head_count(:everyone, households) > head_count(:everyone, people)
      }
    }
  }

  if counts.households.entries.is_empty() { return [] }
  people = (counts.people.figure(:everyone) else return []).measure.range
  households = (counts.households.figure(:everyone) else return []).measure
  if households.range.low <= (people.high else return []) { return [] }

  source = households.low_working.steps[0].fact.source
  reason = "There are more households than people: {households.range.in_words()} against {people.in_words()}. Were they swapped?"
  [
    Finding {
      topic: :mismatched,
      span: counts.households.entries[source].statement.span,
      reasons: [reason],
    },
  ]
}

pub fn check_percentage(
  percentage: Percentage,
  counts: Counts,
  summed: fn(Entry) -> List<Ratio>?,
) -> Finding? {
  note_on(percentage, explain_misfit(percentage, counts, summed))
}

// Returns none if there's no reason for one.
pub fn note_on(percentage: Percentage, reasons: [Text]) -> Finding? {
  if reasons.is_empty() { return none }
  span = Span { start: percentage.numbers[0].start, end: percentage.span.end }
  Finding { topic: :mismatched, span, reasons }
}

// Returns none for an answer that's already in the report and still right.
pub fn respond(
  question: Question,
  counts: Counts,
  how_many: fn(Description) -> Answer fails Refusal,
) -> Finding? {
  if question.has_unclear_list { return refuse(question, :unclear_list) }
  if question.overlooked_site is some(site) { return refuse(question, :names_site(site)) }
  description = question.description else return refuse(question, :unreadable)
  answer = how_many(description) catch refusal { return refuse(question, refusal) }

  if question.given is some(given) and is_current(given, answer) { return none }
  Finding {
    topic: if question.given is none { :answered } else { :out_of_date },
    span: question.span,
    reasons: explain_answer(counts, answer),
    replacement: answer_sentence(answer, question.wording),
  }
}

fn refuse(question: Question, refusal: Refusal) -> Finding {
  Finding {
    topic: if question.given is none { :unanswered } else { :out_of_date },
    span: question.span,
    reasons: [explain_refusal(refusal)],
  }
}

fn explain_skip(skipped: Skipped) -> Finding {
  reason = reason_for(skipped.doubt) else return Finding { topic: :passed_over, span: skipped.span }
  Finding { topic: :left_out, span: skipped.span, reasons: [reason] }
}

table reason_for(doubt: Doubt) -> Str? {
  :not_a_head_count or :no_antecedent or :not_a_fact => none
  :not_whole                                         => "Write a count as a whole number, zero or more, or a share as at most 100%, with no exceptions."
  :mixed_units                                       => "People and households can't be parts of each other."
  :uncounted_whole                                   => "This seems to be a part of a group that wasn't counted. Name the group, as in “12 of the injured were children.”"
  :unchecked                                         => "A conclusion isn't used as a count. To have it checked, start its sentence with “It follows that” and its figure."
  :unclear_list                                      => "It isn't clear where the list after this count ends. Give each item its own verb, as in “30 had no latrine, had no water or had no soap.”"
  :unread_opening                                    => "The words before this count name a group, and it isn't clear who that is. Name it plainly, as in “Among children, 12 were ill”, or leave those words out."
  :missing_words                                     => "It isn't clear what's said of this count. Write it out, as in “60 did not have a latrine.”"
  :loose_share                                       => "This could be of the group just counted, or of everyone. Say which, as in “40% of them” or “40% of the people”."
  :unclear_reference                                 => "The words before this count point back to a group, and it isn't clear which. Name the group, as in “Of the injured, 12 were children”, or write “Of these” for the last count."
  :unknown_label                                     => "It isn't clear what the label says of this count. Write it as a sentence, such as “12 children had measles.”"
  :unclear_whole                                     => "This could be a part of more than one count. Give its whole a sentence of its own, as in “40 people were injured: 25 men and 15 women.”"
}
