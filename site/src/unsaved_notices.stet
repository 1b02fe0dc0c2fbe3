// What a storekeeper is told about an unsaved weight that they can no longer mend in its field.
import calls { CallError }
import drafts { Summary }
import router
import ../../src/counts { Sheet }
import ../../src/overview
import ./unsaved_weights { CountId, UnsavedWeight }

// ## Which notice shows when
// The first three are only on the screen of the weight's own count. A discarded count has no
// screen, so the last is on all of them. Each stays until the weight is discarded.

table Notice      | why: Str {
  left_out        | "This count was handed in without what you typed."
  maybe_left_out  | "This count may have been handed in without what you typed."
  before_move     | "You typed this before the count was moved. Enter it again, or discard it."
  count_discarded | "A count was discarded, so what you typed on it wasn't saved."
}

fn notice_on(sheet: Sheet, weight: UnsavedWeight) -> Notice? {
  if sheet.status.is_with_storekeepers() {
    // Its field shows it if there is one, and otherwise Stet does, but only where it was typed.
    is_shown = weight.draft.has_form or weight.was_typed_under(sheet.month)
    return if is_shown { none } else { :before_move }
  }

  // A save whose reply was lost may have come before the hand-in.
  match weight.draft.status {
    :sending | :sending_elsewhere | :checking | :may_be_saved => :maybe_left_out
    else => :left_out
  }
}

// ## Where they're drawn

pub type Spot = above_screen | under_title(Sheet) | under_error(CallError)

// A screen may have two spots, and this picks one. A count's address has its notices under its
// title, or under the error if there's no such count. An unknown address has only the error's spot.
fn is_chosen(spot: Spot) -> Bool {
  match spot {
    :above_screen => router.segments().first() != "counts"
    :under_title(_) => true
    :under_error(error) => error.kind is :not_found
  }
}

pub view UnsavedNotices(spot: Spot) {
  live formless = unsaved_weights.all.filter(weight => not weight.draft.has_form)

  if is_chosen(spot) {
    if spot is :under_title(sheet) { <OnThisCount sheet={sheet}/> }
    if not @formless.is_empty() { <OnDiscardedCounts formless={@formless}/> }

    // Stet's own list quotes any other weight that has lost its field, as when a powder is removed.
    <div class="stet-list"><drafts.UnsavedDrafts/></div>
  }
}

view OnThisCount(sheet: Sheet) {
  live count = CountId.of(sheet)

  for weight in unsaved_weights.all if @count.owns(weight) key weight.draft.id {
    if notice_on(sheet, weight) is some(notice) { <Alert notice={notice} draft={weight.draft}/> }
  }
}

view OnDiscardedCounts(formless: [UnsavedWeight]) {
  live listed = Server.overview.list()

  if @listed is some(listed) {
    ids = listed.map(it => CountId(it.month, it.serial, it.former_months))
    for weight in formless if not ids.any(count => count.owns(weight)) key weight.draft.id {
      <Alert notice={:count_discarded} draft={weight.draft}/>
    }
  }
}

view Alert(notice: Notice, draft: Summary) {
  <div class="alert warning left-out" role="alert">
    <div>
      <strong>{notice.why}</strong>
      for field in draft.unshown key field.label { <p>"{field.label}: “{field.text}”"</p> }
      if draft.unshown.is_empty() { <p>"You had cleared a weight."</p> }
    </div>
    <button class="small" on.click={drafts.discard(draft)}>"Discard"</button>
  </div>
}
