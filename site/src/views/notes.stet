// The notes under the report.
import icons { Icon }
import ../assessment/findings { Finding }
import ../draft

pub view Notes() {
  live notes = draft.findings.filter(it => it.topic != :passed_over)
  live passed_over =
    draft.findings.filter(it => it.topic == :passed_over).map(it => "“{draft.quote(it)}”")
  live count = draft.sites.sum(site => site.section.statements.size)
  live problems = @notes.count(it => it.topic.is_problem)

  <div class="notes">
    <p class="verdict" role="status" class.troubled={@problems > 0}>
      if @problems > 0 {
        <Icon name={icons.triangle_alert}/>
        "{@count.with_noun("count", "counts")} read, {@problems} to look at"
      } else if @count > 0 {
        <Icon name={icons.circle_check}/>
        "{@count.with_noun("count", "counts")} read, no clash found"
      }
    </p>
    for at, finding in @notes key at { <Note finding={finding}/> }
    if not @passed_over.is_empty() {
      <p class="passed-over">"Not read as a head count: {@passed_over.join(", ")}"</p>
    }
  </div>
}

view Note(finding: Finding) {
  <article class="note note-{finding.topic.name}">
    <header>
      <h3>{finding.topic.title}</h3>
      <button class="plain quote" on.click={draft.put_caret(finding.span.start)}>
        "“{draft.quote(finding)}”"
      </button>
    </header>
    <div class="note-body">
      if finding.replacement is some(sentence) { <p class="proposal">{sentence}</p> }
      for at, reason in finding.reasons key at { <p class="reason">{reason}</p> }
    </div>
    if finding.replacement is not none {
      // The next note moves into this one's place, where a double click would accept it too.
      <button class="primary" on.click={if event.click_count <= 1 { draft.accept(finding) }}>
        if finding.topic == :answered { "Insert answer" } else { "Update" }
      </button>
    }
  </article>
}
