// Says at once that a weight can't be edited while it's being saved.
import browser
import widgets/toasts

// Left to itself, a busy form drops a deletion in silence, and enters typed keys later, wherever
// the caret then is. The field hears of neither, so this catches them first, at the window.
pub view MissedEdits() {
  task listen {
    window.on_beforeinput(event => refuse_if_saving(event), capture: true)
    await sleep(forever)
  }
}

fn refuse_if_saving(event: InputEvent) {
  field = event.target?.as<Element>() else return
  if not field.matches("form.weight[aria-busy] input") { return }
  event.prevent_default()
  event.stop_immediate_propagation()
  warn(field.get_attribute("aria-label") else panic("a weight's field has a label"))
}

// It stays until it's dismissed, since the storekeeper may be looking at the scale.
action warn(label: Text) {
  restart if running for label

  text = "{label}: your edit was missed, because the weight was still being saved. Please check it."
  _ = await toasts.show_with_button(text, "OK", kind: :warning, duration: 0s)
}
