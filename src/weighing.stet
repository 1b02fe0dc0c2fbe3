// What storekeepers do to a count: enter or confirm its weights, and hand it in.
import calls { Edit, Seen }
import server/backend { Now, User }
import ../share/weights { Weight }
import ./access
import ./count_rules
import ./counts { Row, Sheet }
import ./powders
import ./roles { Role }
import ./saved_count { Count, Entry, Event, Line, Month, Note }
import ./state { State }

pub type Column = book | counted

// A powder is no longer to weigh again just if its counted weight isn't the one that was handed in.
spec fn strikes_off_new_weights(before: State, after: State, month: Month) -> Bool {
  before.counts.row(month) is some(earlier)
    and after.counts.row(month) is some(later)
    and every id: Text {
      handed_in = earlier.to_weigh_again.get(id)
      is_new = later.entries.get(id)?.counted is some(weight) and handed_in != some(weight)
      later.to_weigh_again.get(id) == if is_new { none } else { handed_in }
    }
}

// No count has changed but the one that had this month and this serial.
spec fn changes_only(before: State, after: State, month: Month, serial: Int) -> Bool {
  every any_month: Month {
    identical(after.counts.row(any_month), before.counts.row(any_month))
      or (any_month == month and before.counts.row(month)?.serial == serial)
  }
}

// Each weight is saved by itself, so that several people can work through the store at once.
export mutation enter(
  user: User,
  edit db: State,
  month: Month,
  serial: Int,
  powder_id: Text,
  column: Column,
  change: Edit<Weight?>,
) -> Weight? {
  claim if succeeds { strikes_off_new_weights(old db, db, month) }
  claim changes_only(old db, db, month, serial)

  var count = count_typed_on(user, db, month, serial)
  if not db.powders.has(powder_id) { fail calls.not_found("That powder has been removed.") }

  edit entry = count.entries.get_or_insert(powder_id, Entry {})
  edit cell = if column is :book { entry.book } else { entry.counted }
  weight = change.over(cell)
  cell = weight
  strike_off_new_weights(edit count)
  db.counts.put(month, count)
  weight
}

// A weight that's none is left as it is.
pub data Pasted { powder_id: Text, book: Weight?, counted: Weight? }

export mutation paste(user: User, edit db: State, seen: Seen<Sheet>, weights: List<Pasted>) {
  claim if succeeds { strikes_off_new_weights(old db, db, seen.value.month) }
  claim changes_only(old db, db, seen.value.month, seen.value.serial)

  month = seen.value.month
  var count = count_typed_on(user, db, month, seen.value.serial)
  seen.check_unchanged(counts.sheet_of(db, month, count))

  if not weights.all(pasted => db.powders.has(pasted.powder_id)) {
    fail calls.not_found("That powder has been removed.")
  }

  fill_in(edit count.entries, weights)
  strike_off_new_weights(edit count)
  db.counts.put(month, count)
}

fn fill_in(edit entries: Map<Text, Entry>, weights: [Pasted]) {
  claim every id, _ in old entries { entries.has(id) }

  for pasted in weights {
    edit entry = entries.get_or_insert(pasted.powder_id, Entry {})
    if pasted.book is some(weight) { entry.book = weight }
    if pasted.counted is some(weight) { entry.counted = weight }
  }
}

// This compares with what was handed in, so emptying a field and filling it in as it was isn't a
// new weight.
fn strike_off_new_weights(edit count: Count) {
  count.to_weigh_again.retain((id, handed_in) => {
    counted = count.entries.get(id)?.counted
    counted is none or counted == handed_in
  })
}

// What "Same weight" confirms: one counted weight, on one return of one count. It leaves out the
// rest of the sheet, so that several people can confirm weights at once.
pub data Confirmation { month: Month, serial: Int, returns: Int, powder_id: Text, counted: Weight }

// Says that a powder still weighs what was handed in.
export mutation confirm(user: User, edit db: State, seen: Seen<Confirmation>) {
  spec shown = seen.value
  claim succeeds
    == (user.role < Role.manager.rank()
      and (old db).counts.row(shown.month) is some(saved)
      and saved.status is :counting | :returned
      and saved.serial == shown.serial
      and saved.history.count(event => event.step is :returned) == shown.returns
      and (old db).powders.row(shown.powder_id) is not none
      and saved.entries.get(shown.powder_id)?.counted == some(shown.counted))

  // That powder is no longer to weigh again, and nothing else about the count changes.
  claim if succeeds {
    (old db).counts.row(shown.month) is some(earlier)
      and db.counts.row(shown.month) is some(later)
      and identical(later, Count { ..earlier, to_weigh_again: later.to_weigh_again })
      and every id: Text {
        later.to_weigh_again.get(id)
          == if id == shown.powder_id { none } else { earlier.to_weigh_again.get(id) }
      }
  }

  (month, powder_id) = (seen.value.month, seen.value.powder_id)
  var count = count_to_weigh(user, db, month)
  name = powders.find(db, powder_id).details.name
  counted = count.entries.get(powder_id)?.counted
    else fail calls.invalid("{name} has no counted weight to confirm. Enter it first.")
  seen.check_unchanged(Confirmation {
    month,
    serial: count.serial,
    returns: count.returns(),
    powder_id,
    counted,
  })

  count.to_weigh_again.retain((id, _) => id != powder_id)
  db.counts.put(month, count)
}

export mutation hand_in(user: User, edit db: State, now: Now, seen: Seen<Sheet>, note: Note) {
  month = seen.value.month
  var count = count_to_weigh(user, db, month)
  sheet = counts.sheet_of(db, month, count)
  seen.check_unchanged(sheet)
  if sheet.rows.first_where(row => row.doubted is not none) is some(row) {
    fail calls.invalid("{row.name} still has to be weighed again.")
  }

  count.lines = lines_of(sheet.rows)

  // The proof of `count_rules.hands_in_entries` needs these steps.
  prove every id: Text {
    if db.powders.row(id) is not none { count.lines.has(id) }
  }

  prove every id, line in count.lines {
    count_rules.is_line_of(line, db.powders.row(id), count.entries.get(id))
  }

  prove db.powders.all().keys().all(id => count.lines.has(id))
  count.status = :in_review
  count.history.push(Event { step: :handed_in, user_id: user.id, at: now, note })
  db.counts.put(month, count)
}

// A weight may arrive long after it was typed, when another count has the month.
fn count_typed_on(user: User, db: State, month: Month, serial: Int) -> Count {
  access.permit(user, :count)
  if db.counts.get(month)?.serial != serial {
    fail calls.not_found("That count has been discarded or moved, so what you typed wasn't saved.")
  }

  count_to_weigh(user, db, month)
}

fn count_to_weigh(user: User, db: State, month: Month) -> Count {
  access.permit(user, :count)
  count = counts.find(db, month)
  if not count.status.is_with_storekeepers() {
    fail calls.forbidden("This count has already been handed in.")
  }

  count
}

fn lines_of(rows: [Row]) -> Map<Text, Line> {
  claim if succeeds {
    every row in rows { result.has(row.powder_id) }
  }

  claim if succeeds {
    every id, line in result {
      any row in rows {
        row.powder_id == id
          and row.name == line.name
          and row.tolerance == line.tolerance
          and row.book == some(line.book)
          and row.counted == some(line.counted)
      }
    }
  }

  if rows.is_empty() { fail calls.invalid("There are no powders on this count.") }

  var lines = Map<Text, Line>()
  for row in rows {
    book = row.book else fail calls.invalid("{row.name} still needs its book weight.")
    counted = row.counted else fail calls.invalid("{row.name} hasn't been weighed yet.")
    lines[row.powder_id] = Line { name: row.name, tolerance: row.tolerance, book, counted }
  }

  lines
}
