// The weights that have been typed on this device, and that the server doesn't have. Stet keeps
// each as a draft. This says which count, powder and column a draft is for, and
// unsaved_notices.stet says what the storekeeper is told about it.
import drafts { Summary }
import form_state
import ../../share/serials { is_numbered }
import ../../src/counts { Sheet }
import ../../src/saved_count { Month }
import ../../src/weighing { Column }

// ## A draft's name
// Devices already hold drafts with these names, so their form can't change.

// `serial` is none on an unnumbered count.
data DraftName { serial: Int?, column: Column, powder_id: Text }

// Stet ties a name to the address where it was typed, unless it begins with a slash. So a numbered
// count's drafts follow it through a move.
fn DraftName.text(self) -> Text {
  weight = "{@column.name} weight of {@powder_id}"
  if @serial is some(serial) { "/count {serial}: {weight}" } else { weight }
}

// A draft's `place` is its name, after its address and a # if it's tied to one.
fn DraftName.read(place: Str) -> DraftName? {
  (serial, weight): (Int?, Str) = if place.strip_prefix("/count ") is some(numbered) {
    (digits, rest) = numbered.cut_text(": ")
    (some(try digits.to_int()), try rest)
  } else {
    (none, try place.cut('#').1)
  }

  (column, powder_id) = weight.cut_text(" weight of ")
  DraftName { serial, column: try Column.from_name(column), powder_id: try powder_id }
}

test "a draft's name is read as it was written" (column: Column) {
  numbered = DraftName { serial: 12, column, powder_id: "clay" }
  unnumbered = DraftName { ..numbered, serial: none }
  expect numbered.text() == "/count 12: {column.name} weight of clay"
  expect unnumbered.text() == "{column.name} weight of clay"
  expect DraftName.read(numbered.text()) == numbered
  expect DraftName.read("/counts/2027-01#{unnumbered.text()}") == unnumbered
}

pub type UnsavedWeight { pub draft: Summary, name: DraftName }

pub live all = drafts.all.filter_map(draft => some(UnsavedWeight {
  draft,
  name: try DraftName.read(draft.place),
}))

pub fn UnsavedWeight.was_typed_under(self, month: Month) -> Bool {
  @draft.path == "/counts/{month}"
}

// ## A count's unsaved weights

// An unnumbered count's drafts have only their address to go by, so any month that it has had will
// do.
type KnownBy = serial | months(List<Month>)

pub type CountId { pub month: Month, pub serial: Int, known_by: KnownBy }

pub fn CountId.new(month: Month, serial: Int, former_months: [Month]) -> CountId {
  known_by: KnownBy = if is_numbered(serial) { :serial } else { :months(former_months + [month]) }
  CountId { month, serial, known_by }
}

pub fn CountId.of(sheet: Sheet) -> CountId {
  CountId(sheet.month, sheet.serial, sheet.former_months)
}

pub fn CountId.draft_name(self, powder_id: Str, column: Column) -> Text {
  serial = if @known_by is :serial { some(@serial) } else { none }
  DraftName { serial, column, powder_id }.text()
}

pub fn CountId.owns(self, weight: UnsavedWeight) -> Bool {
  match @known_by {
    :serial => weight.name.serial == some(@serial)
    :months(months) =>
      weight.name.serial is none and months.any(month => weight.was_typed_under(month))
  }
}

// Whether this browser has typing for a powder that the server doesn't. A draft may be another
// tab's, or be for a row that hasn't been drawn since a reload.
pub fn CountId.has_unsaved(self, powder_id: Str) -> Bool {
  Column.all.any(column => form_state.is_dirty(form_id(powder_id, column)))
    or unsaved_weights.all.any(weight => weight.name.powder_id == powder_id and @owns(weight))
}

// Saving a weight ends its form's own draft, but one that was typed under another month can't be in
// that form. One that someone is still working on stays.
pub fn CountId.discard_mended(self, powder_id: Str, column: Column) {
  if @known_by is :serial { return }
  mended = DraftName { serial: none, column, powder_id }
  for weight in unsaved_weights.all.filter(it => it.name == mended and @owns(it)) {
    if weight.draft.status is :restored | :not_saved | :may_be_saved {
      drafts.discard(weight.draft)
    }
  }
}

pub fn form_id(powder_id: Str, column: Column) -> HtmlName { "weight-{column.name}-{powder_id}" }
