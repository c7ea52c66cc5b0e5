// The report's text.
import ../draft

pub view Editor() {
  fn press(event: KeyEvent) {
    if event.key == "Enter"
        and event.selection is some((start, end))
        and start == end
        and draft.answer_question_at(end) {
      event.prevent_default()
    }
  }

  <textarea
    id="narrative"
    aria-label="Narrative"
    value={draft.text}
    on.input={draft.write(value)}
    on.keydown={press(event)}
  ></textarea>
}
