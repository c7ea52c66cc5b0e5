// Checks the counts that are written in the summary against the sites' sums. It changes no figure.
import ../counting/group { Member }
import ../counting/range { Count, Range, covers }
import ../counting/units { Unit }
import ../reading/phrases/features { Feature }
import ../reading/report/sections { Section }
import ../reading/statements { Statement }
import ./answers { Counts, Refusal }
import ./census { Census, Entry }
import ./findings { Finding, check_percentage, note_on }
import ./names { full_name }
import ./percentages { Ratio, explain_ratios, ratio_to, ratios_of }
import ./sentences { explain_refusal }
import ./settling { loosened, settle_loosely }
import ./sums { Sum }
import ./tally { Tally }
import ./workings { explain_parts }

// Whether the sums keep to one unit, or turn households into people as a question would. A size is
// only an average, so those people may be given slack.
type Basis = counts | sizes | loose_sizes

// What a statement comes to, beside the sum that it has to meet. For an "all", both count the
// exceptions. `whole` is the sum that a share was taken of.
data Comparison {
  stated: Range,
  sum: Sum,
  added: Range,
  whole: (Sum, Range)? = none,
  has_slack: Bool = false,
}

// `shape` has the groups that the sites counted.
pub fn check_summary(text: Str, section: Section, tally: Tally, shape: Counts) -> List<Finding> {
  // The sum of all sites is never offered for a count that names one.
  claim every finding in result {
    finding.replacement is none
      or any it in section.statements { it.span == finding.span and it.sites.is_empty() }
  }

  if section.statements.is_empty() { return [] }
  loose = tally.loosened()
  findings = section.statements.filter_map(it => check_count(text, it, tally, loose))
  if section.percentages.is_empty() { return findings }

  written = settle_loosely(section.about_all_sites()).counts
  findings + section.percentages.filter_map(percentage => {
    // The percentage of a count that's off may be right once the count is.
    counts = section.statements.filter(it => percentage.numbers.any(number => number == it.number))
    if findings.any(it => it.topic == :off_the_sum and counts.any(count => count.span == it.span)) {
      return none
    }

    if counts.all(it => it.sites.is_empty()) {
      return check_percentage(percentage, written, entry => summed_ratios(entry, loose, shape))
    }

    var ratios = List<Ratio>()
    for count in counts { ratios.extend(try named_ratios(count, loose, shape)) }

    note_on(percentage, explain_ratios(percentage, ratios))
  })
}

fn summed_ratios(entry: Entry, tally: Tally, shape: Counts) -> List<Ratio>? {
  unit = entry.statement.unit
  ratios_of(entry, shape.census(unit), features => tally.sum(unit, features).figure())
}

// The groups that a count which names a site could be a percentage of, at all sites and at that
// one. Returns none if one of them is withheld.
fn named_ratios(statement: Statement, tally: Tally, shape: Counts) -> List<Ratio>? {
  Statement { unit, features, whole, .. } = statement
  entry = Census(unit, [loosened(statement)]).entries[0]
  var ratios = try summed_ratios(entry, tally, shape)

  // In "340 had no shelter, 250 (74%) of them in South", it's of the same group at all sites.
  if features == whole
      and ratio_to(entry, whole, try tally.sum(unit, whole).figure()) is some(ratio) {
    ratios.push(ratio)
  }

  for alone in tally.singled_out(statement.sites) {
    ratios.extend((try summed_ratios(entry, alone, shape)).map(it => it.at(alone.sites[0].name())))
  }

  ratios
}

// `loose` is the same tally, with each rough figure given its slack.
fn check_count(text: Str, statement: Statement, tally: Tally, loose: Tally) -> Finding? {
  uncounted = explain_uncounted(statement, tally)

  // It's enough to fit the sum, or any one site that's named.
  tallies = [tally] + tally.singled_out(statement.sites)
  loosely = [loose] + loose.singled_out(statement.sites)
  var misfits = List<Comparison>(), refusals = List<Refusal>()
  for at, each_tally in tallies {
    misfit = first_misfit(statement, each_tally, loosely[at], uncounted is none) catch refusal {
      refusals.push(refusal)
      continue
    }

    misfits.push(misfit else return unchecked(statement, try uncounted))
  }

  if refusals is [refusal, ..] {
    reason = uncounted else "It can't be set against the sites. {explain_refusal(refusal)}"
    return unchecked(statement, reason)
  }

  var reasons = explain_misfits(statement, misfits)
  if uncounted is some(reason) { reasons.push(reason) }
  replacement = corrected(text, statement, tally)
  Finding { topic: :off_the_sum, span: statement.span, reasons, replacement }
}

fn unchecked(statement: Statement, reason: Str) -> Finding {
  Finding { topic: :unchecked, span: statement.span, reasons: [reason] }
}

// A count of people that meets the sites' own is set against their households too, if some site
// counted its group.
fn first_misfit(statement: Statement, tally: Tally, loose: Tally, is_counted: Bool) -> Comparison?
    fails Refusal {
  if misfit_of(statement, tally, loose, :counts) is some(misfit) { return misfit }
  has_households = tally.sites.any(site => not site.counts.households.entries.is_empty())
  if not is_counted or statement.unit != :people or not has_households { return none }
  misfit_of(statement, tally, loose, :sizes)
}

fn explain_uncounted(statement: Statement, tally: Tally) -> Text? {
  name = full_name(statement.unit, try tally.uncounted(statement.unit, statement.features))
  "No site counted {name}. A count in the summary is never evidence, so write it under its site."
}

// Gives the figures as they're written, if they still can't meet with their slack.
fn misfit_of(statement: Statement, tally: Tally, loose: Tally, basis: Basis) -> Comparison?
    fails Refusal {
  as_written = try compare(statement, tally, basis)
  if as_written.is_met() { return none }
  loosely =
    try compare(loosened(statement), loose, if basis == :sizes { :loose_sizes } else { basis })
  if loosely.is_met() { return none }
  has_slack = (loosely.stated, loosely.added) != (as_written.stated, as_written.added)
  Comparison { ..as_written, has_slack }
}

fn Comparison.is_met(self) -> Bool { @stated.gap_to(@added) == 0 }

// Returns none for a statement that gives no number.
fn compare(statement: Statement, tally: Tally, basis: Basis) -> Comparison? fails Refusal {
  // There are no false alarms: a count or a share that's true of all the sites meets its sum.
  claim every populations: List<List<Member>> {
    if succeeds
        and basis == :counts
        and result is some(it)
        and tally.allows(statement.unit, populations) {
      part = tally.true_counts(statement.unit, statement.features, populations).sum()
      whole = tally.true_counts(statement.unit, statement.whole, populations).sum()
      match statement.amount.quantity {
        :count(range) => not covers(range, part) or it.is_met()
        :share(share) => not share.allows(whole, part) or it.is_met()
        :all | :invalid => true
      }
    }
  }

  Statement { unit, amount, .. } = statement
  features = if amount.quantity is :all { statement.exceptions() } else { statement.features }
  (sum, added) = sum_of(tally, unit, features, basis)
  match amount.quantity {
    :count(stated) => Comparison { stated, sum, added }
    :share(share) => {
      whole = sum_of(tally, unit, statement.whole, basis)
      stated = share.of_whole(whole.1)
      prove every size: Count {
        every part: Count {
          if covers(whole.1, size) and covers(added, part) and share.allows(size, part) {
            stated.gap_to(added) == 0
          }
        }
      }

      Comparison { stated, sum, added, whole }
    }
    :all => Comparison { stated: Range.exactly(0), sum, added }
    :invalid => none
  }
}

fn sum_of(tally: Tally, unit: Unit, features: [Feature], basis: Basis) -> (Sum, Range)
    fails Refusal {
  claim every populations: List<List<Member>> {
    if succeeds and basis == :counts and tally.allows(unit, populations) {
      covers(result.1, tally.true_counts(unit, features, populations).sum())
    }
  }

  sum = match basis {
    :counts => tally.sum(unit, features)
    :sizes => Sum { parts: tally.answers(unit, features) }
    :loose_sizes => Sum { parts: tally.answers(unit, features).map(it => it.loosened()) }
  }

  range =
    sum.range() else fail Refusal.at_sites(sum.withheld_by().map(site => (site, Refusal.disputed)))
  (sum, range)
}

// The first misfit is with the sum, and each of the others is with a site that's named.
fn explain_misfits(statement: Statement, misfits: [Comparison]) -> List<Text> {
  var reasons: List<Text> = [explain_difference(statement, misfits[0], "the sites'")]
  if statement.sites.is_empty() { reasons.extend(explain_parts(misfits[0].sum.parts)) }
  for misfit in misfits[1..] {
    reasons.push(explain_difference(statement, misfit, "{misfit.sum.parts[0].site}'s"))
  }

  if misfits.any(it => it.has_slack) {
    reasons.push("They don't meet even if each rough figure is off by a tenth.")
  }

  reasons
}

fn explain_difference(statement: Statement, misfit: Comparison, owner: Str) -> Text {
  Comparison { stated, sum, added, whole, .. } = misfit
  figure = labelled(sum, added)
  if statement.amount.quantity is :all {
    return "That leaves out {owner} {figure} {full_name(statement.unit, statement.exceptions())}."
  }

  gap = stated.gap_to(added).with_commas()
  size = if stated.is_exact() and added.is_exact() { gap } else { "at least {gap}" }
  difference =
    "{size} {if stated.low > added.low { "more" } else { "fewer" }} than {owner} {figure}"
  (whole_sum, range) = whole else return "That's {difference}."
  name = full_name(statement.unit, statement.whole)
  "Of the {labelled(whole_sum, range)} {name}, that's {stated.spelled_out()}, which is {difference}."
}

fn labelled(sum: Sum, range: Range) -> Text {
  "{if sum.is_estimate() { "estimated " } else { "" }}{range.spelled_out()}"
}

// The statement with the sum in the place of its number, if the sum is exact and no site is named.
fn corrected(text: Str, statement: Statement, tally: Tally) -> Text? {
  if not statement.sites.is_empty() { return none }
  sum = tally.sum(statement.unit, statement.features)
  range = try sum.range()
  if not range.is_exact() or sum.is_estimate() { return none }

  number = try statement.number
  written = number.of(text)

  // No figure can stand where "everyone" or "the rest" does.
  if statement.amount.quantity is :all and written.lower_ascii() != "all" { return none }
  (before, after) = (text[statement.span.start..number.start], text[number.end..statement.span.end])
  further = if not statement.amount.is_further {
    ""
  } else if written[0] is 'A'..='Z' {
    "Another "
  } else {
    "another "
  }

  link = if after.starts_with(" the ") { " of" } else { "" }
  "{before}{further}{range.in_words()}{link}{after}"
}
