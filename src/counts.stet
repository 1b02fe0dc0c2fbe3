// The monthly counts: listing them, starting one, and discarding one that was started by mistake.
import calls { Seen }
import time
import server/backend { Now, User }
import ../share/status { Status }
import ../share/weights { Weight }
import ./access
import ./powders
import ./saved_count { Count, Entry, Event, Month }
import ./state { State }

pub data Row {
  key powder_id: Text,
  name: Text,
  tolerance: Weight,
  book: Weight?,
  counted: Weight?,

  // For a powder that's still to weigh again, the counted weight that was handed in. It's the
  // powder's value in `Count.to_weigh_again`, and keeps this name because it's sent.
  doubted: Weight? = none,
}

// A count's weights, which everyone may see. `serial` tells one count of a month from the next, and
// `returns` one round of counting from the next.
pub data Sheet {
  month: Month,
  serial: Int,
  former_months: List<Month>,
  status: Status,
  returns: Int,
  rows: List<Row>,
}

export query sheet(_user: User, db: State, month: Month) -> Sheet {
  sheet_of(db, month, find(db, month))
}

pub fn find(db: State, month: Month) -> Count {
  db.counts.get(month) else fail calls.not_found("There's no count for that month.")
}

pub fn sheet_of(db: State, month: Month, count: Count) -> Sheet {
  Sheet {
    month,
    serial: count.serial,
    former_months: count.former_months(),
    status: count.status,
    returns: count.returns(),
    rows: rows_of(db, count),
  }
}

// Until it's handed in, a count follows the list of powders.
fn rows_of(db: State, count: Count) -> List<Row> {
  if not count.status.is_with_storekeepers() {
    return count.lines.map((powder_id, line) => Row {
      powder_id,
      name: line.name,
      tolerance: line.tolerance,
      book: line.book,
      counted: line.counted,
    })
  }

  rows_to_weigh(db, count.entries, count.to_weigh_again)
}

fn rows_to_weigh(
  db: State,
  entries: Map<Text, Entry>,
  to_weigh_again: Map<Text, Weight>,
) -> List<Row> {
  claim every row in result {
    db.powders.row(row.powder_id) is some(powder)
      and row.name == powder.name
      and row.tolerance == powder.tolerance
      and row.book == entries.get(row.powder_id)?.book
      and row.counted == entries.get(row.powder_id)?.counted
      and row.doubted == to_weigh_again.get(row.powder_id)
  }

  claim every id: Text {
    if db.powders.row(id) is not none {
      any row in result { row.powder_id == id }
    }
  }

  powders.by_name(db).map(powder => {
    entry = entries.get(powder.id) else Entry {}
    powders.Details { name, tolerance } = powder.details
    Row {
      powder_id: powder.id,
      name,
      tolerance,
      book: entry.book,
      counted: entry.counted,
      doubted: to_weigh_again.get(powder.id),
    }
  })
}

// The months of the past year for which a count could be started now, newest first.
export query startable(_user: User, db: State, now: Now) -> List<Month> {
  past_year(now).filter(month => start_refusal(db, now, month) is none)
}

pub fn past_year(now: Moment) -> List<Month> {
  newest = this_month(now)
  oldest = newest.plus_months(-11) else newest
  oldest.through(newest).reversed()
}

// The server doesn't know the works' time zone, so a month begins when it first does anywhere.
pub fn this_month(now: Moment) -> Month {
  today = time.date(now + 14h)
  Month { year: today.year, month: today.month }
}

fn start_refusal(db: State, now: Moment, month: Month) -> Str? {
  if db.counts.has(month) { return "That month's count has already been started." }
  if month > this_month(now) { return "That month hasn't begun yet." }
  if db.counts.all().after(month).count() > 0 { return "A later month has already been counted." }
  if db.number_open() > 0 {
    return "The last count has to be closed before the next one starts."
  }

  if db.powders.size() == 0 {
    return "There's nothing to count until a manager adds the powders."
  }

  none
}

export mutation start(user: User, edit db: State, now: Now, month: Month) -> Month {
  access.permit(user, :count)
  if start_refusal(db, now, month) is some(reason) { fail calls.invalid(reason) }
  db.counts_started += 1
  started = Event { step: :started, user_id: user.id, at: now }
  db.counts.insert(month, Count { serial: db.counts_started, history: [started] })
  month
}

export mutation discard(user: User, edit db: State, seen: Seen<Sheet>) {
  access.permit(user, :count)
  month = seen.value.month
  count = find(db, month)
  if count.status is not :counting {
    fail calls.forbidden("A count that has been handed in can't be discarded.")
  }

  seen.check_unchanged(sheet_of(db, month, count))
  db.counts.remove(month)
}
