import browser
import icons { Icon }
import widgets/dialog
import widgets/menus
import widgets/toasts
import ../draft
import ../examples { Example }

pub view Toolbar() {
  <div class="toolbar">
    <button
      class="ghost icon small"
      aria-label="Undo"
      data-tip="Undo"
      disabled={not draft.can_undo}
      on.click={draft.undo_edit()}
    >
      <Icon name={icons.undo_2}/>
    </button>
    <button
      class="ghost icon small"
      aria-label="Redo"
      data-tip="Redo"
      disabled={not draft.can_redo}
      on.click={draft.redo_edit()}
    >
      <Icon name={icons.redo_2}/>
    </button>
    <button
      class="ghost icon small"
      aria-label="Copy the report"
      data-tip="Copy the report"
      on.click={copy_report()}
    >
      <Icon name={icons.clipboard}/>
    </button>
    <button
      class="ghost icon small"
      aria-label="Download the report"
      data-tip="Download the report"
      on.click={Files.download(File([draft.text], "field-report.txt"))}
    >
      <Icon name={icons.download}/>
    </button>
    <menus.Menu class="ghost small">
      view label() { "Start from" <Icon name={icons.chevron_down}/> }
      <menus.MenuItem on.click={start_from("")}>"A blank page"</menus.MenuItem>
      for example in Example.all {
        <menus.MenuItem on.click={start_from(example.text)}>{example.title}</menus.MenuItem>
      }
    </menus.Menu>
  </div>
}

action copy_report() {
  skip if running

  if await Clipboard.write(draft.text) {
    toasts.show("Copied.", kind: :success)
  } else {
    toasts.show("This browser wouldn't copy it.", kind: :error)
  }
}

action start_from(text: Text) {
  skip if running

  is_own_work = not draft.text.is_blank() and not Example.all.any(it => it.text == draft.text)
  detail = "Undo can bring it back, but only until you leave the page."
  if is_own_work
      and not await dialog.confirm(
        "Replace your report?",
        detail,
        accept: "Replace",
        is_destructive: true,
      ) {
    return
  }

  draft.replace_all(text)
}
