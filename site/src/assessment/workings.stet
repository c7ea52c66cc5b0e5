// Shows the sums behind a figure or a flag, in the report's own terms.
import ../counting/bound { Side, Step, Working }
import ../counting/ledger { Conflict, Measure }
import ../counting/nesting { is_same }
import ./answers { Answer, Counts }
import ./census { Census }
import ./names { full_name, in_a_list }
import ./sums { Part }

pub fn explain_answer(counts: Counts, answer: Answer) -> List<Text> {
  if not answer.parts.is_empty() { return explain_parts(answer.parts) }
  lines = explain_measure(counts.census(answer.unit), answer.figure.measure)
  size = answer.size else return lines
  products = answer.households.map(range => {
    "{range.in_figures()} households × {size.in_words()} ≈ {size.people_in(range).in_figures()} people"
  })

  products + lines
}

// A line for each site's part.
pub fn explain_parts(parts: [Part]) -> List<Text> {
  parts.map(it => "{it.site}: {explain_part(it)}")
}

fn explain_part(part: Part) -> Text {
  range = part.range else return "withheld, as it would rest on counts that clash"
  var figure = "{if part.is_estimate { "an estimated " } else { "" }}{range.spelled_out()}"
  if part.size is some(size) {
    households = in_a_list(part.households.map(it => it.spelled_out()))
    figure += ", from {households} households × {size.in_words()}"
  }

  if part.is_silent { "silent, and its other counts allow {figure}" } else { figure }
}

// One line for an exact figure, or one for each end of a range that has a reason.
pub fn explain_measure(census: Census, measure: Measure) -> List<Text> {
  Measure { range, low_working, high_working } = measure
  lowest = sum_in_words(census, low_working, :at_least)
  highest = sum_in_words(census, high_working, :at_most)
  if range.is_exact() and high_working.steps.size == 1 { return ["The same as the {highest}"] }
  if range.is_exact() and high_working.steps.size > 1 {
    return ["{range.in_figures()} = {highest}"]
  }

  var lines = List<Text>()
  if range.low > 0 {
    lines.push("At least {lead_in(range.low, low_working)} {lowest}")
  }

  if range.high is some(high) and high > 0 {
    lines.push("At most {lead_in(high, high_working)} {highest}")
  }

  lines
}

fn lead_in(count: Int, working: Working) -> Text {
  if working.steps.size == 1 { "the" } else { "{count.with_commas()}:" }
}

pub fn explain_conflict(census: Census, conflict: Conflict) -> Text {
  Conflict { stated, bound } = conflict
  steps = bound.working.steps + [Step { fact: stated, times: bound.working.divisor }]
  (parts, wholes) = (on_side(steps, :at_least), on_side(steps, :at_most))
  if wholes.is_empty() { return "There can't be any {name_of(census, steps[0])}." }

  if steps is [earlier, _] and is_same(earlier.fact.limit.group, stated.limit.group) {
    counts = steps.map(step => census.entries[step.fact.source].range.in_words())
    return "The {name_of(census, earlier)} are counted as {counts[0]} and also as {counts[1]}."
  }

  if wholes is [whole] and whole.times == 1 {
    total = parts.sum(part => part.times * part.fact.limit.count)
    excess = (total - whole.fact.limit.count).with_commas()
    sum = if parts.size == 1 { " is" } else { " = {total.with_commas()}, which is" }
    return "{terms(census, parts).join(" + ")}{sum} {excess} more than the {terms(census, wholes)[0]}."
  }

  side = stated.limit.side.opposite()
  limit = if side == :at_most { "can be at most" } else { "must be at least" }
  "There {limit} {bound.count.with_commas()}: {sum_in_words(census, bound.working, side)}."
}

fn sum_in_words(census: Census, working: Working, adding: Side) -> Text {
  added = terms(census, on_side(working.steps, adding)).join(" + ")
  sum = ([added] + terms(census, on_side(working.steps, adding.opposite()))).join(" − ")
  if working.divisor == 1 { sum } else { "({sum}) ÷ {working.divisor}" }
}

fn on_side(steps: [Step], side: Side) -> List<Step> {
  steps.filter(step => step.fact.limit.side == side)
}

fn terms(census: Census, steps: [Step]) -> List<Text> {
  steps.map(step => {
    term = "{step.fact.limit.count.with_commas()} {name_of(census, step)}"
    if step.times == 1 { term } else { "{step.times} × {term}" }
  })
}

fn name_of(census: Census, step: Step) -> Text {
  entry = census.entries.get(step.fact.source) else return "people in those households"
  statement = entry.statement
  if statement.amount.quantity is not :all { return full_name(census.unit, statement.features) }

  // "All of the girls were ill" is entered as no girls who weren't.
  full_name(census.unit, statement.exceptions())
}
