// Everything that the page works out from a report, a site at a time.
import ../counting/units { Unit }
import ../reading/phrases/features { Feature }
import ../reading/report/headings { Passage }
import ../reading/report/sections { Section, read_sections }
import ../reading/words/tokens { Span }
import ./answers { Answer, Counts, Refusal }
import ./census { Census }
import ./findings { Finding, findings_of }
import ./outline { Row, nameless_remainder, outline_of }
import ./settling { Settled, settle }
import ./summary { Summary, summarize }
import ./sums { Sum }

// `counts` are those written in the section. The summary's `rows` owe nothing to its own.
pub data Site {
  section: Section,
  counts: Counts,
  rows: List<Row>,
  findings: List<Finding>,
  summary: Summary? = none,
}

// There's always at least one site.
pub fn assess(text: Str) -> List<Site> {
  sections = read_sections(text)
  var sites = sections.filter(section => section.role != :summary).map(section => {
    Settled { counts, share_clashes } = settle(section)
    rows = outline_of(counts.people) + outline_of(counts.households)
    Site { section, counts, rows, findings: findings_of(section, counts, share_clashes) }
  })

  if sections.find_where(section => section.role == :summary) is some(at) {
    summary = summarize(text, sections[at], sites)
    if summary.summary?.tally is not none {
      for edit site in sites {
        if site.section.role == :site and not site.has_total() {
          site.findings.push(explain_separate_place(site.section.passages[0]))
        }
      }
    }

    sites.insert(at, summary)
  }

  sites
}

// It's stated in either unit, or else follows, as from the children and the adults.
fn Site.has_total(self) -> Bool {
  @section.statements.any(it => it.is_total())
    or @rows.any(row => row.kind == :total and row.range()?.high is not none)
}

// A section with no total may well be a topic, whose people were counted at the sites already.
fn explain_separate_place(opening: Passage) -> Finding {
  deeper = "{"#".repeat(opening.depth + 1)} {opening.name}"
  reason = "“{opening.name}” has no total, but it's taken for a separate place, so its counts are added to the other sites'. A deeper heading, such as “{deeper}” under its site or the summary, would prevent that."
  Finding { topic: :separate, span: opening.heading else opening.span, reasons: [reason] }
}

pub fn Site.how_many(self, named: Unit?, features: [Feature]) -> Answer fails Refusal {
  summary = @summary else return @counts.how_many(named, features)
  summary.how_many(named, features)
}

// What's known of how the rows' groups stand to each other.
pub fn Site.shape(self, unit: Unit) -> read Census {
  if @summary is some(summary) { summary.shape.census(unit) } else { @counts.census(unit) }
}

// Returns none unless this is the summary.
pub fn Site.sum_for(self, row: Row) -> read Sum? { (try @summary).sums.get(row.cohort.id) }

// Where the report states the row's count.
pub fn Site.spans_of(self, row: Row) -> List<Span> {
  census = @counts.census(row.cohort.unit)
  row.cohort.sources.map(source => census.entries[source].statement.span)
}

// Where the report states the counts that the row's figure comes from.
pub fn Site.evidence_for(self, row: Row) -> List<Span> {
  if @sum_for(row) is some(sum) { return sum.parts.flat_map(part => part.evidence) }
  census = @counts.census(row.cohort.unit)
  sources = if row.is_as_stated() { [] } else { row.figure?.sources else [] }
  @spans_of(row) + sources.map(source => census.entries[source].statement.span)
}

pub fn Site.row_at(self, position: Int) -> Row? {
  @rows.first_where(row => @spans_of(row).any(span => span.start <= position <= span.end))
}

// The groups that can be asked about: the stated parts, and the remainders that have a name.
pub fn Site.choices(self) -> List<Row> {
  @rows.filter(row => row.kind != :total and row.label != nameless_remainder)
}

// The number of the site whose text has this position.
pub fn site_at(sites: [Site], position: Int) -> Int {
  starts = sites.map(site => {
    written = site.section.passages.filter(it => it.span.start < it.span.end)
    written.last_where(it => it.span.start <= position)?.span.start else -1
  })

  starts.find_last_where(start => start >= 0 and start == starts.max()) else 0
}
