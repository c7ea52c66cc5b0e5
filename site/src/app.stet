import icons { Icon }
import widgets/dialog
import widgets/tabs
import widgets/toasts
import widgets/tooltips
import ./assessment/sheet { sheet_of }
import ./counting/units { Unit }
import ./draft
import ./selection
import ./views/asking { Asking }
import ./views/by_site { BySite }
import ./views/details { Details }
import ./views/editor { Editor }
import ./views/guide { Guide }
import ./views/notes { Notes }
import ./views/overview { Overview }
import ./views/structure { Structure }
import ./views/toolbar { Toolbar }

view Page() {
  <div class="page">
    <header class="masthead">
      <h1><Icon name={icons.tally_5}/>"Head Counts"</h1>
      <p>"Write the field report. The numbers in it are checked as you go."</p>
      <Guide/>
    </header>
    <main>
      <section class="column writing" aria-label="Report">
        <header><h2>"Narrative"</h2><Toolbar/></header>
        <Editor/>
        <Notes/>
      </section>
      <section class="column" aria-label="Structure">
        <header><h2>"How the groups fit together"</h2></header>
        if draft.sites.size == 1 { <SiteFigures/> } else { <SiteTabs/> }
      </section>
    </main>
    <dialog.ConfirmDialog/>
    <toasts.ToastList/>
    <tooltips.Tooltips/>
  </div>
}

view SiteTabs() {
  <tabs.Tabs
    id="sites"
    aria-label="Sites"
    items={selection.site_numbers}
    selected={selection.site_number}
    on.select={selection.choose_site(value)}
  >
    view label(number) {
      name = draft.sites.get(number)?.section.name else ""
      date = draft.sites.get(number)?.section.date
      <span>
        if name.is_empty() { "Site {number + 1}" } else { {name} }
        if date is some(written) { " " <small class="tab-date">{written}</small> }
      </span>
    }
  </tabs.Tabs>
  <tabs.Panel id="sites" class="column"><SiteFigures key={selection.site_number}/></tabs.Panel>
}

view SiteFigures() {
  live sheet = sheet_of(selection.site)

  if selection.site.summary is some(summary) { <Overview summary={summary}/> }
  for unit in Unit.all {
    rows = selection.site.rows.filter(row => row.cohort.unit == unit)
    if rows.is_empty() { continue }
    <Structure
      rows={rows}
      selected={selection.picked_id}
      current={selection.group_id}
      on.select={selection.choose_group(value)}
    />
    if selection.row is some(row) and row.cohort.unit == unit {
      <Details site={selection.site} row={row}/>
    }
  }
  if selection.site.rows.is_empty() {
    if selection.site.summary is not none { return }
    <p class="empty">
      "No head counts yet. Try “We counted 420 people, of whom 230 were children.”"
    </p>
  } else if selection.row is none {
    <p class="hint">"Pick a row to see where its figure comes from, and what it may overlap."</p>
  }
  <Asking/>
  if @sheet is some(sheet) { <BySite sheet={sheet}/> }
}
