import icons { Icon }
import ./counting/units { Unit }
import ./draft
import ./views/editor { Editor }
import ./views/notes { Notes }
import ./views/structure { Structure }

view Page() {
  var selected: Text? = none
  live site = draft.sites[0]

  <div class="page">
    <header class="masthead">
      <h1><Icon name={icons.tally_5}/>"Head Counts"</h1>
      <p>"Write the field report. The numbers in it are checked as you go."</p>
    </header>
    <main>
      <section class="writing" aria-label="Report">
        <h2>"Narrative"</h2>
        <Editor/>
        <Notes/>
      </section>
      <section class="figures" aria-label="Structure">
        <h2>"Who sits inside whom"</h2>
        for unit in Unit.all {
          rows = @site.rows.filter(row => row.cohort.unit == unit)
          if not rows.is_empty() {
            <Structure rows={rows} selected={@selected} on.select={@selected = value}/>
          }
        }
        if @site.rows.is_empty() {
          <p class="empty">
            "No head counts yet. Try “We counted 420 people, of whom 230 were children.”"
          </p>
        }
      </section>
    </main>
  </div>
}
