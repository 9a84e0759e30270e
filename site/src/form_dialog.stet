// A dialog around a form. Escape or a click outside may be a slip, so those ask before they throw
// away what was entered.
import form_state
import widgets/dialog

// A form that keeps its entries in vars of its own has to say whether it `is_changed`.
pub view FormDialog(form_id: Str, is_changed: Bool? = none, on.close, children: view(), ...dialog) {
  action dismiss() {
    skip if running

    if not (is_changed else form_state.is_dirty(form_id))
        or await dialog.confirm(
          "Discard what you've entered?",
          accept: "Discard it",
          decline: "Keep writing",
          is_destructive: true,
        ) {
      await on.close()
    }
  }

  <dialog.Dialog on.close={dismiss()} ...>children()</dialog.Dialog>
}
