// The report's text. It's an ordinary textarea, over a copy of its words that has the highlights.
import browser
import widgets/shortcuts
import ../draft
import ../selection
import ./marks { carry_over, marks_of, segments }

pub view Editor() {
  live marks = draft.sites.flat_map(site => marks_of(site))
  live pieces = segments(draft.text, carry_over(@marks, draft.assessed_text, draft.text))
  live evidence = if selection.row is some(row) { selection.site.evidence_for(row) } else { [] }

  <div class="paper">
    <div class="sheet">
      <div class="highlights" aria-hidden="true">
        for at, piece in @pieces key at {
          if piece.mark is some(mark) {
            <mark
              class="mark-{mark.style.name} tint-{mark.tint}"
              class.chosen={@evidence.has(mark.span)}
            >
              {piece.text}
            </mark>
          } else {
            {piece.text}
          }
        }
        "\n"
      </div>
      <textarea
        id="narrative"
        aria-label="Narrative"
        placeholder="We counted 420 people, of whom 230 were children…"
        value={draft.text}
        on.mount={report_caret(element)}
        on.input={draft.write(value)}
        on.keydown={press(event)}
      ></textarea>
    </div>
  </div>
}

// The browser's own undo forgets everything once an answer is inserted, so the page's is used.
fn press(event: KeyEvent) {
  match shortcuts.keys_of(event) else "" {
    "mod+z" => draft.undo_edit()
    "mod+shift+z" | "mod+y" => draft.redo_edit()
    "enter" => if not answer_if_asked(event) { return }
    else => return
  }

  event.prevent_default()
}

fn answer_if_asked(event: KeyEvent) -> Bool {
  (start, end) = event.selection else return false
  start == end and draft.answer_question_at(end)
}

fn report_caret(field: HTMLTextAreaElement) {
  field.on_input(_ => draft.note_caret(caret_in(field)))
  field.on_keyup(_ => draft.note_caret(caret_in(field)))
  field.on_click(_ => draft.note_caret(caret_in(field)))
}

fn caret_in(field: HTMLTextAreaElement) -> Int {
  String.slice(field.value, 0, field.selection_end).size
}
