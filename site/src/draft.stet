// The report that's being written, and what has been worked out from it.
import storage
import extra/undo
import ./assessment/findings { Finding }
import ./assessment/sites { Site, assess }
import ./edits { Edit }
import ./examples { Example }
import ./reading/words/tokens { Span }

// The report is read again only at a pause, so that a long one never slows the typing.
const pause = 200ms

var history = undo.History<Text>.new(max_steps: 200)
pub live can_undo = @history.can_undo()
pub live can_redo = @history.can_redo()

live saved = storage.slot(
  "report",
  Text(Example.first_visit.text),
  area: :unsent,
  on.outside_change: @history.clear(),
)

pub live text = @saved.value

pub var assessed_text = @text
pub live sites = assess(@assessed_text)

pub live findings =
  @sites.flat_map(site => site.findings).sorted_by(it => (Int(it.topic), it.span.start))

task assess_at_pauses {
  restart on @text

  await sleep(pause)
  catch_up()
}

pub fn catch_up() { @assessed_text = @text }

// All that's typed between two pauses is one step to undo.
pub fn write(typed: Str) {
  if @text == @assessed_text { @history.record(@text) }
  @saved.set(typed)
}

pub fn undo_edit() {
  var earlier = copy @text
  if @history.undo(edit earlier) { restore(earlier) }
}

pub fn redo_edit() {
  var later = copy @text
  if @history.redo(edit later) { restore(later) }
}

pub fn replace_all(report: Str) {
  @history.record(@text)
  show(report, 0)
}

pub fn quote(finding: Finding) -> Text { finding.span.of(@assessed_text) }

// Where the caret last was, and where it has been asked to go.
pub var caret: Int? = none
var wanted_caret: Int? = none

pub fn note_caret(at: Int) { @caret = at }

pub fn put_caret(at: Int) { @wanted_caret = at }

// A handler can't move the focus once its own button has gone, as "Insert answer" does.
task move_caret {
  restart on @wanted_caret

  at = @wanted_caret else return
  Window.focus("narrative")
  Window.place_caret("narrative", @text.first_bytes(Size(at)))
  @caret = at
  @wanted_caret = none
}

// The text may have changed since the finding was drawn, so it's looked up afresh.
pub fn accept(drawn: Finding) {
  quoted = quote(drawn)
  catch_up()

  // A count in the summary may have a second note, which offers nothing.
  same = @findings
    .filter(finding => quote(finding) == quoted)
    .sorted_by(finding => finding.replacement is none)
  finding = same.min_by(it => (it.span.start - drawn.span.start).abs()) else return
  if finding.replacement is some(sentence) { rewrite(finding.span, sentence) }
}

// Returns false unless the caret is just after a question that has an answer.
pub fn answer_question_at(caret: Int) -> Bool {
  before = Text(@text.first_bytes(Size(caret)).trim_end())
  if not before.ends_with("?") or @text[before.size..caret].has('\n') { return false }

  catch_up()
  finding = copy (@findings.first_where(it => it.topic == :answered and it.span.end == before.size)
    else return false)
  accept(finding)
  true
}

pub fn site_says(site: Site, sentence: Str) -> Bool {
  site.section.passages.any(passage => passage.span.of(@assessed_text).contains(sentence))
}

// Adds a paragraph at the end of the site's part of the report.
pub fn add_to_site(site: Site, sentence: Str) {
  if site_says(site, sentence) { return }
  end = @text[..site.section.span.end].trim_end().size
  rewrite(Span { start: end, end }, "\n\n{sentence}")
}

fn rewrite(span: Span, replacement: Str) {
  @history.record(@text)
  show("{@text[..span.start]}{replacement}{@text[span.end..]}", span.start + replacement.size)
}

fn restore(report: Str) {
  change = Edit.between(@text, report)
  show(report, change.until + change.growth)
}

fn show(report: Str, caret_at: Int) {
  @saved.set(report)
  catch_up()
  put_caret(caret_at)
}
