// What a storekeeper had typed, and not saved, when the count was handed in or discarded.
import drafts { Summary }
import ../../src/counts { Sheet }
import ../../src/overview
import ./weight_drafts { CountId }

pub view UnsavedWeights(sheet: Sheet) {
  live count = CountId(sheet)

  for draft in drafts.all key draft.id {
    if not @count.owns(draft) { continue }
    if not sheet.status.is_with_storekeepers() {
      <LeftOut draft={draft} why={why_left_out(draft)}/>
    } else if not draft.has_form and draft.path != "/counts/{sheet.month}" {
      // Stet only lists a draft at the address where it was typed.
      <LeftOut
        draft={draft}
        why="You typed this before the count was moved. Enter it again, or discard it."
      />
    }
  }
  <OtherDrafts/>
}

fn why_left_out(draft: Summary) -> Str {
  // A save whose reply was lost may have come before the hand-in.
  if draft.status is :sending | :sending_elsewhere | :checking | :may_be_saved {
    "This count may have been handed in without what you typed."
  } else {
    "This count was handed in without what you typed."
  }
}

// A discarded count has no screen of its own, so every screen draws this.
pub view OtherDrafts() {
  live formless = drafts.all.filter(draft => not draft.has_form)

  if not @formless.is_empty() { <OnDiscardedCounts formless={@formless}/> }
  <div class="other-drafts"><drafts.UnsavedDrafts/></div>
}

view OnDiscardedCounts(formless: [Summary]) {
  live listed = Server.overview.list()

  if @listed is some(listed) {
    ids = listed.map(it => CountId {
      month: it.month,
      serial: it.serial,
      former_months: it.former_months,
    })
    for draft in formless key draft.id {
      if ids.any(count => count.owns(draft)) { continue }
      <LeftOut draft={draft} why="A count was discarded, so what you typed on it wasn't saved."/>
    }
  }
}

view LeftOut(draft: Summary, why: Str) {
  <div class="alert warning left-out" role="alert">
    <div>
      <strong>{why}</strong>
      for field in draft.unshown key field.label { <p>"{field.label}: “{field.text}”"</p> }
      if draft.unshown.is_empty() { <p>"You had cleared a weight."</p> }
    </div>
    <button class="small" on.click={drafts.discard(draft)}>"Discard"</button>
  </div>
}
