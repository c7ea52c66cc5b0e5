// The report that's being written, and what has been worked out from it.
import storage
import ./assessment/findings { Finding }
import ./assessment/sites { Site, assess }
import ./examples { first_report }
import ./reading/tokens { Span }

// The report is read again only at a pause, so that a long one never slows the typing.
const pause = 200ms

live saved = storage.slot("report", Text(first_report))
pub live text = @saved.value

pub var assessed_text = @text
pub live sites = assess(@assessed_text)

pub live findings =
  @sites.flat_map(site => site.findings).sorted_by(it => (Int(it.topic), it.span.start))

task assess_at_pauses {
  restart on @text

  await sleep(pause)
  catch_up()
}

pub fn catch_up() { @assessed_text = @text }

pub fn write(typed: Str) { @saved.set(typed) }

pub fn quote(finding: Finding) -> Text { finding.span.of(@assessed_text) }

// Where the caret last was, and where it has been asked to go.
pub var caret: Int? = none
var wanted_caret: Int? = none

pub fn note_caret(at: Int) { @caret = at }

pub fn put_caret(at: Int) { @wanted_caret = at }

// A handler can't move the focus once its own button has gone, as "Insert answer" does.
task move_caret {
  restart on @wanted_caret

  at = @wanted_caret else return
  Window.focus("narrative")
  Window.place_caret("narrative", @text.first_bytes(Size(at)))
  @caret = at
  @wanted_caret = none
}

// The text may have changed since the finding was drawn, so it's looked up afresh.
pub fn accept(drawn: Finding) {
  quoted = quote(drawn)
  catch_up()
  same = @findings.filter(finding => quote(finding) == quoted)
  finding = same.min_by(it => (it.span.start - drawn.span.start).abs()) else return
  if finding.replacement is some(sentence) { rewrite(finding.span, sentence) }
}

// Returns false unless the caret is just after a question that has an answer.
pub fn answer_question_at(caret: Int) -> Bool {
  before = Text(@text.first_bytes(Size(caret)).trim_end())
  if not before.ends_with("?") or @text[before.size..caret].has('\n') { return false }

  catch_up()
  finding = copy (@findings.first_where(it => it.topic == :answered and it.span.end == before.size)
    else return false)
  accept(finding)
  true
}

pub fn site_says(site: Site, sentence: Str) -> Bool {
  site.section.span.of(@assessed_text).contains(sentence)
}

// Adds a paragraph at the end of the site's part of the report.
pub fn add_to_site(site: Site, sentence: Str) {
  if site_says(site, sentence) { return }
  end = @text[..site.section.span.end].trim_end().size
  rewrite(Span { start: end, end }, "\n\n{sentence}")
}

fn rewrite(span: Span, replacement: Str) {
  @saved.set("{@text[..span.start]}{replacement}{@text[span.end..]}")
  catch_up()
  put_caret(span.start + replacement.size)
}
