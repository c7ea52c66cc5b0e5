// The report that's being written, and what has been worked out from it.
import storage
import ./assessment/sites { assess }
import ./examples { first_report }

// The report is read again only at a pause, so that a long one never slows the typing.
const pause = 200ms

live saved = storage.slot("report", Text(first_report))
pub live text = @saved.value

pub var assessed_text = @text
pub live sites = assess(@assessed_text)

task assess_at_pauses {
  restart on @text

  await sleep(pause)
  @assessed_text = @text
}

pub fn write(typed: Str) { @saved.set(typed) }
