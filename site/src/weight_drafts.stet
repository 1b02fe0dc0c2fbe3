// Which count, and which weight on it, each of this device's drafts was typed for.
import drafts { Summary }
import ../../src/counts { Sheet }
import ../../src/saved_count { Month }
import ../../src/weighing { Column }

pub data CountId { month: Month, serial: Int, former_months: List<Month> }

pub fn CountId.new(sheet: Sheet) -> CountId {
  CountId { month: sheet.month, serial: sheet.serial, former_months: sheet.former_months }
}

// A slash ties a draft to its count, which may be moved, and not to the month's address.
const numbered = "/count "

// A count from before there were serials keeps the names that its drafts have.
pub fn CountId.draft_name(self, powder_id: Str, column: Column) -> Text {
  name = weight_name(powder_id, column)
  if @serial == 0 { name } else { "{numbered}{@serial}: {name}" }
}

fn weight_name(powder_id: Str, column: Column) -> Text { "{column.name} weight of {powder_id}" }

// A draft with no serial has only its address to go by, so any month of the count's will do.
pub fn CountId.owns(self, draft: Summary) -> Bool {
  if @serial != 0 { return draft.place.contains("{numbered}{@serial}: ") }
  not draft.place.contains(numbered)
    and (@former_months + [@month]).any(month => draft.path == "/counts/{month}")
}

pub fn CountId.drafts_for(self, powder_id: Str, column: Column) -> List<Summary> {
  drafts.all.filter(draft => @owns(draft) and draft.place.ends_with(weight_name(powder_id, column)))
}

// Saving a weight ends its form's own draft, but a count with no serial may have older ones that
// the form couldn't take. One that someone is still working on stays.
pub fn CountId.discard_mended(self, powder_id: Str, column: Column) {
  if @serial != 0 { return }
  for draft in @drafts_for(powder_id, column) {
    if draft.status is :restored | :not_saved | :may_be_saved { drafts.discard(draft) }
  }
}
