// One weight on a count, which is saved as soon as the storekeeper leaves it.
import drafts
import editing { Draft }
import form_state
import ../../share/weights { Weight }
import ../../src/weighing { Column }
import ./unsaved_weights { CountId, form_id }

pub view WeightField(count: CountId, powder_id: Str, name: Str, column: Column, weight: Weight?) {
  live label = "{name}, {column.name} weight"
  var draft = Draft.of(weight)

  <form
    class="weight"
    id={form_id(powder_id, column)}
    edits={edit @draft}
    key="{count.serial} {powder_id}"
    on.submit={
      _ = await Server.weighing.enter(count.month, count.serial, powder_id, column, form)
      count.discard_mended(powder_id, column)
    }
  >
    <input
      aria-label={@label}
      inputmode="decimal"
      autocomplete="off"
      value={edit @draft}
      on.change={form.submit()}
    />
    // Leaving a field again doesn't repeat a save that failed, and a number pad may have no Enter.
    if form_state.is_dirty(form_id(powder_id, column)) {
      <button class="small save" aria-label="Save {@label}">"Save"</button>
    }
    // So that a mistyped weight is still here, and still stops the hand-in, after a reload.
    <drafts.Autosave name={count.draft_name(powder_id, column)}/>
  </form>
}
