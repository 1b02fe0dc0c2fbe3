// What a storekeeper had typed, and not saved, when a colleague handed the count in.
import drafts { Summary }
import ../../src/counts { Sheet }
import ./weight_field { is_draft_for }

pub view UnsavedWeights(sheet: Sheet) {
  live left_out =
    drafts.all.filter(draft => sheet.status is :in_review | :closed and is_draft_for(sheet, draft))

  for draft in @left_out key draft.id { <LeftOut draft={draft}/> }

  // This would repeat the notices. It's only hidden, since without it Stet quotes the text itself.
  <div class="other-drafts" hidden={not @left_out.is_empty()}><drafts.UnsavedDrafts/></div>
}

view LeftOut(draft: Summary) {
  // A save whose reply was lost may have come before the hand-in.
  live is_in_doubt = draft.status is :sending | :sending_elsewhere | :checking | :may_be_saved

  <div class="alert warning left-out" role="alert">
    <div>
      <strong>
        if @is_in_doubt {
          "This count may have been handed in without what you typed."
        } else {
          "This count was handed in without what you typed."
        }
      </strong>
      for field in draft.unshown key field.label { <p>"{field.label}: “{field.text}”"</p> }
      if draft.unshown.is_empty() { <p>"You had cleared a weight."</p> }
    </div>
    <button class="small" on.click={drafts.discard(draft)}>"Discard"</button>
  </div>
}
