// Sets the summary's rows against the sites, for the screen and for a spreadsheet.
import extra/data_table/clipboard_text
import ../counting/range { Range }
import ./cohorts { Cohort, relation }
import ./names { in_a_list }
import ./outline { Row, nameless_remainder }
import ./sites { Site }

// `range` is none if it's withheld.
pub data Cell { range: Range?, is_estimate: Bool }

// It has a cell for each site, and then one for them all.
pub data Line { id: Text, name: Text, may_overlap: Bool, cells: List<Cell> }

// `headings` are those of the cells. If any site has a date, `dates` has one for each heading,
// which may be empty.
pub data Sheet { headings: List<Text>, dates: List<Text>?, lines: List<Line> }

// Returns none unless this is a summary that adds its sites.
pub fn sheet_of(site: Site) -> Sheet? {
  tally = try site.summary?.tally
  var lines = List<Line>()
  for at, row in site.rows {
    sum = site.sum_for(row) else panic("each row of a summary has its sum")
    parts = sum.parts.map(part => Cell { range: part.range, is_estimate: part.is_estimate })
    lines.push(Line {
      id: row.cohort.id,
      name: name_alone(row, site.rows[..at]),
      may_overlap: may_overlap(site, row, site.rows[..at]),
      cells: parts + [Cell { range: sum.range(), is_estimate: sum.is_estimate() }],
    })
  }

  headings = tally.sites.map(it => it.name()) + [Text("All sites")]
  dates = tally.sites.map(it => Text(it.section.date else "")) + [Text("")]
  Sheet { headings, dates: if dates.all(it => it.is_empty()) { none } else { dates }, lines }
}

// "All others" has to say others than whom.
fn name_alone(row: Row, above: [Row]) -> Text {
  if row.label != nameless_remainder { return row.name() }
  whole = above.first_where(it => it.cohort.id == row.position.parent) else panic("it has a whole")
  siblings = above.filter(it => it.position.parent == row.position.parent)
  parts = siblings[siblings.find_last_where(it => it.position.may_overlap) else 0..]
  "{whole.name()} other than {in_a_list(parts.map(it => it.name()))}"
}

// Outside the tree nothing shows where a breakdown ends, so each row is marked by itself.
fn may_overlap(site: Site, row: Row, above: [Row]) -> Bool {
  Cohort { unit, group, .. } = row.cohort
  row.position.may_overlap or above.any(it => {
    it.cohort.unit == unit and relation(site.shape(unit), group, it.cohort.group) == :may_overlap
  })
}

pub fn Sheet.tab_separated(self) -> Text {
  lines = @lines.map(line => {
    name = if line.may_overlap { "{line.name} (may overlap)" } else { line.name }
    [name] + line.cells.map(cell => cell.for_spreadsheet())
  })

  var top: List<List<Text>> = [[Text("Group")] + @headings]
  if @dates is some(dates) { top.push([Text("Date")] + dates) }
  clipboard_text.write(top + lines)
}

// A spreadsheet may take "1,200" for a decimal, and "4-12" for a date.
fn Cell.for_spreadsheet(self) -> Text {
  figure = (@range else return "withheld").spelled_out().replace(",", "")
  if @is_estimate { "{figure} (estimate)" } else { figure }
}

pub fn Cell.in_figures(self) -> Text {
  figure = (@range else return "withheld").in_figures()
  if @is_estimate { "≈ {figure}" } else { figure }
}
