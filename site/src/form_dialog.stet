// A dialog that holds a form.
import widgets/dialog

// Escape or a click outside may be a slip, so it asks first if anything has been typed.
pub view FormDialog(label: Str, on.close, children: view()) {
  var has_typing = false

  fn dismiss() {
    if not @has_typing
        or await dialog.confirm(
          "Throw away what you've typed?",
          accept: "Throw it away",
          decline: "Keep it",
          is_destructive: true,
        ) {
      await on.close()
    }
  }

  <dialog.Dialog aria-label={label} on.input={@has_typing = true} on.close={await dismiss()}>
    children()
  </dialog.Dialog>
}
