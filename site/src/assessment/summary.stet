// The summary's tree. Its rows are arranged as a site's are, and then given the sites' sums.
import ../counting/nesting { is_same }
import ../counting/range { Range }
import ../counting/units { Unit }
import ../reading/phrases/features { Feature, group_of }
import ../reading/report/sections { Section }
import ../reading/statements { Statement }
import ../reading/words/amounts { Amount }
import ../reading/words/tokens { Span }
import ./answers { Answer, Counts, Refusal }
import ./census { Entry }
import ./checks { check_summary }
import ./cohorts { Cohort }
import ./findings { Finding, check_own_percentages, respond, summary_findings_of }
import ./outline { Row, full_outline_of }
import ./settling { Settled, settle }
import ./sites { Site }
import ./sums { Sum }
import ./tally { Addend, Tally }

// A section that isn't added. If it has counts, that's for its heading.
pub data Skip { name: Text, has_counts: Bool }

// `tally` is none if nothing can be added. `shape` says how the groups stand to each other at every
// site, and `sums` has the working of each row, by its id.
pub data Summary { tally: Tally?, skipped: List<Skip>, shape: Counts, sums: Map<Text, Sum> }

pub fn Summary.sites_that_withhold(self) -> List<Text> {
  names = @tally?.sites.map(site => site.name()) else []
  names.filter(name => @sums.any((_, sum) => sum.withheld_by().has(name)))
}

pub fn Summary.how_many(self, named: Unit?, features: [Feature]) -> Answer fails Refusal {
  (@tally else fail Refusal.nothing_added).how_many(named, features)
}

// `others` are the report's other sections.
pub fn summarize(text: Str, section: Section, others: [Site]) -> Site {
  Settled { counts, share_clashes } = settle(section.about_all_sites())
  Adding { summary, rows, notes } = add_up(text, section, counts, others)

  // Where the sites are added, the percentages have been checked along with the sums.
  percentage_notes = if summary.tally is none { check_own_percentages(section, counts) } else { [] }
  replies = section.questions.filter_map(question => {
    respond(question, counts, asked => summary.how_many(asked.unit, asked.features()))
  })

  findings = summary_findings_of(section, counts, share_clashes, percentage_notes)
    + replies
    + section.sizes.map(it => explain_unused_size(it.span))
    + notes
  Site { section, counts, rows, findings, summary }
}

// `notes` say how the summary's counts stand to the sums, or else why there are no sums.
data Adding { summary: Summary, rows: List<Row>, notes: List<Finding> }

// `written` are the summary's own counts.
fn add_up(text: Str, section: Section, written: Counts, others: [Site]) -> Adding {
  sites = others.filter(it => it.section.role == :site)
  skipped = others
    .filter(it => it.section.role == :skipped)
    .map(it => Skip { name: it.section.title(), has_counts: not it.section.statements.is_empty() })
  tally = Tally(sites.map(it => Addend { section: it.section, counts: it.counts })) catch namesake {
    return Adding {
      summary: Summary { tally: none, skipped, shape: written, sums: Map() },
      rows: [],
      notes: [explain_namesake(sites[namesake.at].section)],
    }
  }

  shape = Counts(Section { ..section, statements: statements_of_shape(tally) })
  (rows, sums) = summed_rows(shape, tally, sites, written)
  notes = check_summary(text, section, tally, shape)
  Adding { summary: Summary { tally, skipped, shape, sums }, rows, notes }
}

fn explain_unused_size(span: Span) -> Finding {
  reason = "A household size in the summary isn't used. Each site's households are turned into people at the size that's stated under its own heading."
  Finding { topic: :left_out, span, reasons: [reason] }
}

fn explain_namesake(site: Section) -> Finding {
  reason = "An earlier site has this name too, so they may be one place, and adding them would count its people twice. Rename one, or put their text under one heading."
  Finding { topic: :not_added, span: site.heading else site.span, reasons: [reason] }
}

// Names each group that a site counted. The sites go by name, so their order can't shape the tree.
fn statements_of_shape(tally: Tally) -> List<Statement> {
  tally.sites.sorted_by(site => site.name_key()).flat_map(site => {
    (site.counts.people.entries + site.counts.households.entries).map(it => shaping(it, tally))
  })
}

// A "none" or an "all" nests or parts groups, so it's kept if it holds at every site. Any other
// count is left open.
fn shaping(entry: Entry, tally: Tally) -> Statement {
  statement = entry.statement
  is_all = statement.amount.quantity is :all
  nobody = if is_all { statement.exceptions() } else { statement.features }
  holds = entry.range.high == 0 and tally.sum(statement.unit, nobody).range()?.high == 0
  if holds and is_all { return statement }
  range = Range { low: 0, high: if holds { 0 } else { none } }
  Statement { ..statement, amount: Amount { quantity: :count(range) } }
}

fn summed_rows(
  shape: Counts,
  tally: Tally,
  sites: [Site],
  written: Counts,
) -> (List<Row>, Map<Text, Sum>) {
  var rows = List<Row>(), sums = Map<Text, Sum>()
  for row in full_outline_of(shape.people) + full_outline_of(shape.households) {
    sum = sum_for(row, tally, sites)
    summed = with_sum(row, sum, written)
    if not summed.is_telling() { continue }
    rows.push(summed)
    sums[row.cohort.id] = sum
  }

  (end_to_end(rows), sums)
}

// A site is silent on a group that it neither counted nor has as a remainder.
fn sum_for(row: Row, tally: Tally, sites: [Site]) -> Sum {
  (unit, features) = (row.cohort.unit, row.cohort.features)
  var sum = tally.sum(unit, features)
  for at, site in sites {
    edit part = sum.parts[at]
    if part.range?.is_exact() else true { continue }
    group = group_of(site.section.in_own_terms(features, unit))
    part.is_silent = not site.rows.any(it => {
      it.cohort.unit == unit
        and (it.kind != :total or not it.cohort.sources.is_empty())
        and is_same(it.cohort.group, group)
    })
  }

  sum
}

// The row's sources are the summary's own counts of its group, which are only marked in its color.
fn with_sum(row: Row, sum: Sum, written: Counts) -> Row {
  var sources = List<Int>()
  for source, entry in written.census(row.cohort.unit).entries {
    if is_same(entry.group, row.cohort.group) { sources.push(source) }
  }

  Row {
    ..row,
    cohort: Cohort { ..row.cohort, sources },
    figure: sum.figure(),
    stated: none,
    is_disputed: false,
  }
}

// Starts each row where the one before it in its breakdown ends.
fn end_to_end(take rows: List<Row>) -> List<Row> {
  var starts = Map<Text, Int>(), next = Map<Text, Int>()
  for edit row in rows {
    if row.position.parent is some(whole) {
      start = if row.position.may_overlap { starts[whole] } else { next[whole] }
      next[whole] = start + (row.range()?.low else 0)
      row.position.start = start
    }

    starts[row.cohort.id] = row.position.start
    next[row.cohort.id] = row.position.start
  }

  rows
}
