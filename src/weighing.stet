// What storekeepers do to a count: enter its weights, and hand it in.
import calls { Edit, Seen }
import server/backend { Now, User }
import ../share/weights { Weight }
import ./access
import ./count_rules
import ./counts { Row, Sheet }
import ./saved_count { Count, Entry, Event, Line, Month, Note }
import ./state { State }

pub type Column = book | counted

// Each weight is saved by itself, so that several people can work through the store at once.
export mutation enter(
  user: User,
  edit db: State,
  month: Month,
  powder_id: Text,
  column: Column,
  change: Edit<Weight?>,
) -> Weight? {
  var count = count_to_weigh(user, db, month)
  if not db.powders.has(powder_id) { fail calls.not_found("That powder has been removed.") }

  edit entry = count.entries.get_or_insert(powder_id, Entry {})
  edit cell = if column is :book { entry.book } else { entry.counted }
  weight = change.over(cell)
  cell = weight
  db.counts.put(month, count)
  weight
}

// A weight that's none is left as it is.
pub data Pasted { powder_id: Text, book: Weight?, counted: Weight? }

export mutation paste(user: User, edit db: State, seen: Seen<Sheet>, weights: List<Pasted>) {
  month = seen.value.month
  var count = count_to_weigh(user, db, month)
  seen.check_unchanged(counts.sheet_of(db, month, count))

  if not weights.all(pasted => db.powders.has(pasted.powder_id)) {
    fail calls.not_found("That powder has been removed.")
  }

  fill_in(edit count.entries, weights)
  db.counts.put(month, count)
}

fn fill_in(edit entries: Map<Text, Entry>, weights: [Pasted]) {
  for pasted in weights {
    edit entry = entries.get_or_insert(pasted.powder_id, Entry {})
    if pasted.book is some(weight) { entry.book = weight }
    if pasted.counted is some(weight) { entry.counted = weight }
  }
}

export mutation hand_in(user: User, edit db: State, now: Now, seen: Seen<Sheet>, note: Note) {
  month = seen.value.month
  var count = count_to_weigh(user, db, month)
  sheet = counts.sheet_of(db, month, count)
  seen.check_unchanged(sheet)

  count.lines = lines_of(sheet.rows)

  // The proof of `count_rules.hands_in_entries` needs these steps.
  prove every id: Text {
    if db.powders.row(id) is not none { count.lines.has(id) }
  }

  prove every id, line in count.lines {
    count_rules.is_line_of(line, db.powders.row(id), count.entries.get(id))
  }

  prove db.powders.all().keys().all(id => count.lines.has(id))
  count.status = :in_review
  count.history.push(Event { step: :handed_in, user_id: user.id, at: now, note })
  db.counts.put(month, count)
}

fn count_to_weigh(user: User, db: State, month: Month) -> Count {
  access.permit(user, :count)
  count = counts.find(db, month)
  if not count.status.is_with_storekeepers() {
    fail calls.forbidden("This count has already been handed in.")
  }

  count
}

fn lines_of(rows: [Row]) -> Map<Text, Line> {
  claim if succeeds {
    every row in rows { result.has(row.powder_id) }
  }

  claim if succeeds {
    every id, line in result {
      any row in rows {
        row.powder_id == id
          and row.name == line.name
          and row.tolerance == line.tolerance
          and row.book == some(line.book)
          and row.counted == some(line.counted)
      }
    }
  }

  if rows.is_empty() { fail calls.invalid("There are no powders on this count.") }

  var lines = Map<Text, Line>()
  for row in rows {
    book = row.book else fail calls.invalid("{row.name} still needs its book weight.")
    counted = row.counted else fail calls.invalid("{row.name} hasn't been weighed yet.")
    lines[row.powder_id] = Line { name: row.name, tolerance: row.tolerance, book, counted }
  }

  lines
}
