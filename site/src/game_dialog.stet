// The frame that each of the game's dialogs is drawn in.
import widgets/dialog
import ./keys

// A click outside closes the dialog, unless it needs an answer. A season's dialogs have more to
// say, so they're set tighter in a low window.
pub view GameDialog(
  label: Str,
  needs_answer: Bool = false,
  is_in_season: Bool = false,
  on.close,
  children: view(),
  ...div,
) {
  <Modal
    label={label}
    needs_answer={needs_answer}
    is_in_season={is_in_season}
    on.close={on.close()}
  >
    <div class="sheet" ...>children()</div>
  </Modal>
}

// A keydown never leaves a dialog, so this passes it on as the page itself would.
view Modal(label: Str, needs_answer: Bool, is_in_season: Bool, on.close, children: view()) {
  if needs_answer {
    <dialog.AlertDialog
      class.season={is_in_season}
      aria-label={label}
      on.close={on.close()}
      on.keydown={keys.press(event)}
    >
      children()
    </dialog.AlertDialog>
  } else {
    <dialog.Dialog
      class.season={is_in_season}
      aria-label={label}
      on.close={on.close()}
      on.keydown={keys.press(event)}
    >
      children()
    </dialog.Dialog>
  }
}
