// The summary's table, which has a column for each site.
import browser
import fields
import icons { Icon }
import extra/data_table
import widgets/toasts
import ../assessment/sheet { Sheet }

data Record { id: Text, name: Text, may_overlap: Bool, figures: List<Text> }
Record is fields.Fields

pub view BySite(sheet: Sheet) {
  live records = records_of(sheet)
  live columns = columns_for(sheet.headings)
  var query = data_table.Query { page_size: 100 }
  live table =
    data_table.table(@records, record => record.id, @columns, @query, on.query: @query = value)

  <div class="by-site">
    <header>
      <h3>"Site by site"</h3>
      <button class="ghost small" on.click={copy_table(sheet.tab_separated())}>
        <Icon name={icons.clipboard}/>"Copy the table"
      </button>
    </header>
    <data_table.Table table={@table} label="Site by site" class="pin-first">
      view cell(record, field) {
        if field.to_int() is some(at) {
          figure = record.figures.get(at) else ""
          if figure.is_empty() { <span class="blank"></span> } else { {figure} }
        } else {
          <span class="name">{record.name}</span>
          if record.may_overlap { " " <small>"may overlap"</small> }
        }
      }
    </data_table.Table>
    if @table.page_count > 1 { <data_table.Footer table={@table}/> }
  </div>
}

fn records_of(sheet: Sheet) -> List<Record> {
  groups = sheet.lines.map(line => Record {
    id: line.id,
    name: line.name,
    may_overlap: line.may_overlap,
    figures: line.cells.map(cell => cell.in_figures()),
  })

  dates = sheet.dates else return groups
  [Record { id: "(dates)", name: "Date", may_overlap: false, figures: dates }] + groups
}

// A figure's field is its position. The rows stay in the tree's order, so none can be sorted.
fn columns_for(headings: [Text]) -> List<data_table.Column> {
  [data_table.column("name", "Group", sortable: false)] + List.filled_by(headings.size, at => {
    data_table.column("{at}", headings[at], sortable: false, numeric: true, has_data: false)
  })
}

action copy_table(text: Text) {
  skip if running

  if await Clipboard.write(text) {
    toasts.show("Copied. Paste it into a spreadsheet.", kind: :success)
  } else {
    toasts.show("This browser wouldn't copy it.", kind: :error)
  }
}
