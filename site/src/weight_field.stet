// One weight on a count, which is saved as soon as the storekeeper leaves it.
import drafts { Summary }
import editing { Draft }
import form_state
import ../../share/weights { Weight }
import ../../src/saved_count { Month }
import ../../src/weighing { Column }

pub view WeightField(
  month: Month,
  serial: Int,
  powder_id: Str,
  name: Str,
  column: Column,
  weight: Weight?,
) {
  live label = "{name}, {column.name} weight"
  var draft = Draft.of(weight)

  <form
    class="weight"
    id={form_id(powder_id, column)}
    edits={edit @draft}
    key="{serial} {powder_id}"
    on.submit={await Server.weighing.enter(month, serial, powder_id, column, form)}
  >
    <input
      aria-label={@label}
      inputmode="decimal"
      autocomplete="off"
      value={edit @draft}
      on.change={form.submit()}
    />
    // Leaving a field again doesn't repeat a save that failed, and a number pad may have no Enter.
    if form_state.is_dirty(form_id(powder_id, column)) {
      <button class="small save" aria-label="Save {@label}">"Save"</button>
    }
    // So that a mistyped weight is still here, and still stops the hand-in, after a reload.
    <drafts.Autosave name={draft_name(serial, powder_id, column)}/>
  </form>
}

// Whether this browser has typing for a powder that the server doesn't. A draft may be another
// tab's, or be for a row that hasn't been drawn since a reload.
pub fn is_unsaved(serial: Int, powder_id: Str) -> Bool {
  Column.all.any(
    column => form_state.is_dirty(form_id(powder_id, column))
      or drafts.exists(draft_name(serial, powder_id, column))
  )
}

fn form_id(powder_id: Str, column: Column) -> HtmlName { "weight-{column.name}-{powder_id}" }

fn draft_name(serial: Int, powder_id: Str, column: Column) -> Text {
  "{draft_prefix(serial)}{column.name} weight of {powder_id}"
}

// A slash ties a draft to its count, which may be moved, and not to the month's address. A count
// from before there were serials keeps the names that its drafts have.
fn draft_prefix(serial: Int) -> Text {
  if serial == 0 { "" } else { "/count {serial}: " }
}

pub fn is_draft_for(month: Month, serial: Int, draft: Summary) -> Bool {
  if serial == 0 { return draft.path == "/counts/{month}" }
  draft.place.contains(draft_prefix(serial))
}
