// The list of counts, and what has happened to each.
import server/backend { User }
import ../share/weights { Kg }
import ./account
import ./counts
import ./saved_count { Count, Month, Status, Step }
import ./state { State }

// `short` is none until the count is handed in.
pub data Summary { key month: Month, status: Status, powders: Int, weighed: Int, short: Kg? }

export query list(_user: User, db: State) -> List<Summary> {
  db.counts.all().reversed().map(row => summary(db, row.key(), row.value()))
}

fn summary(db: State, month: Month, count: Count) -> Summary {
  rows = counts.sheet_of(db, month, count).rows
  Summary {
    month,
    status: count.status,
    powders: rows.size,
    weighed: rows.count(row => row.book is not none and row.counted is not none),
    short: if count.status.is_with_storekeepers() { none } else { count.total_short() },
  }
}

pub data Happening { who: Text, what: Text, at: Moment, note: Text }

// Oldest first.
export query history(_user: User, db: State, month: Month) -> List<Happening> {
  counts.find(db, month).history.map(event => Happening {
    who: account.name_of(db, event.user_id),
    what: describe(event.step),
    at: event.at,
    note: event.note,
  })
}

table describe(step: Step) -> Str {
  :started   => "started the count"
  :handed_in => "handed it in"
  :returned  => "returned it"
  :closed    => "closed it"
}
