// The tree of one census, with a bar for each group.
import icons { Icon }
import extra/tree_view
import ../assessment/outline { Row }
import ./bars { Stretch, bar_for }
import ./tints { tint }

// The tree scrolls to its `selected` row, which would pull the page away from someone who is
// typing. So the row at the caret is only marked, as `current`.
pub view Structure(rows: List<Row>, selected: Str?, current: Str?, on.select: Text) {
  live items = items_under(none, rows)

  <tree_view.Tree
    class="structure"
    items={@items}
    label="Groups of {rows[0].label}"
    selected={selected}
    selects_branches={true}
    on.select={on.select(value)}
  >
    view text(item) {
      row = rows.first_where(it => it.cohort.id == item.id) else return
      <GroupRow row={row} rows={rows} is_current={item.id == current}/>
    }
  </tree_view.Tree>
}

fn items_under(parent: Str?, rows: [Row]) -> List<tree_view.Item> {
  rows.filter(row => row.position.parent == parent).map(row => tree_view.Item {
    id: row.cohort.id,
    label: row.label,
    children: items_under(row.cohort.id, rows),
    starts_open: true,
  })
}

view GroupRow(row: Row, rows: List<Row>, is_current: Bool) {
  live bar = bar_for(row, rows)

  <span
    class="group group-{row.kind.name} tint-{tint(row)}"
    class.current={is_current}
    class.disputed={row.is_disputed}
    class.overlapping={row.position.may_overlap}
  >
    <span class="group-label">
      <span class="group-name" title={row.name()}>{row.label}</span>
      if row.kind == :remainder { <span class="tag">"remainder"</span> }
      if row.position.may_overlap {
        <span class="tag overlap"><Icon name={icons.blend}/>"may overlap"</span>
      }
      if row.is_disputed { <span class="tag clash">"clash"</span> }
    </span>
    <span class="group-count">{count_of(row)}</span>
    <span class="bar" aria-hidden="true">
      <Band class="frame" stretch={@bar.frame}/>
      <Band class="certain" stretch={@bar.certain}/>
      <Band class="possible" stretch={@bar.possible}/>
      <Band class="excess" stretch={@bar.excess}/>
    </span>
  </span>
}

view Band(stretch: Stretch, ...span) {
  if stretch.width > 0.0 {
    <span style.left="{stretch.left}%" style.width="{stretch.width}%" ...></span>
  }
}

pub fn count_of(row: Row) -> Text {
  figures = row.range()?.in_figures() else return "?"
  if row.figure?.is_rough else false { "≈ {figures}" } else { figures }
}
