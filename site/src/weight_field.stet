// One weight on a count, which is saved as soon as the storekeeper leaves it.
import drafts
import editing { Draft }
import form_state
import ../../share/weights { Weight }
import ../../src/saved_count { Month }
import ../../src/weighing { Column }

pub view WeightField(month: Month, powder_id: Str, name: Str, column: Column, weight: Weight?) {
  var draft = Draft.of(weight)

  <form
    id="weight-{column.name}-{powder_id}"
    edits={edit @draft}
    key={powder_id}
    on.submit={await Server.weighing.enter(month, powder_id, column, form)}
  >
    <input
      aria-label="{name}, {column.name} weight"
      inputmode="decimal"
      autocomplete="off"
      value={edit @draft}
      on.change={form.submit()}
    />
    // So that a mistyped weight is still here, and still stops the hand-in, after a reload.
    <drafts.Autosave name="{column.name} weight of {powder_id}"/>
  </form>
}

// Whether either of a powder's fields shows something that the server doesn't have.
pub fn is_unsaved(powder_id: Str) -> Bool {
  Column.all.any(column => form_state.is_dirty("weight-{column.name}-{powder_id}"))
}
