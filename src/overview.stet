// The list of counts, and what has happened to each.
import time
import server/backend { User }
import server/store
import ../share/status { Status }
import ../share/weights { Kg, kg }
import ../share/wording { batches_of }
import ./access
import ./counts
import ./findings { Finding, Findings }
import ./saved_count { Count, Event, Month, Step }
import ./state { State, UserName }

// `short` is none until the count is handed in.
pub data Summary {
  key month: Month,
  serial: Int,
  former_months: List<Month>,
  status: Status,
  powders: Int,
  weighed: Int,
  short: Kg?,
}

export query list(_user: User, db: State) -> List<Summary> {
  db.counts.all().reversed().map(row => summary(db, row.key(), row.value()))
}

pub fn summary(db: State, month: Month, count: Count) -> Summary {
  rows = counts.sheet_of(db, month, count).rows
  Summary {
    month,
    serial: count.serial,
    former_months: count.former_months(),
    status: count.status,
    powders: rows.size,
    weighed: rows.count(row => row.book is not none and row.counted is not none),
    short: if count.status.is_with_storekeepers() { none } else { count.total_short() },
  }
}

pub data Happening {
  who: Text,
  what: Text,
  at: Moment,
  note: Text,
  is_hand_in: Bool,
  is_return: Bool,
  is_recipe_changed: Bool,
}

// Oldest first. A storekeeper isn't told about batches or recipes.
export query history(user: User, db: State, month: Month) -> List<Happening> {
  events = counts.find(db, month).history
  if access.can(user, :review) {
    return happenings(db.names, events, access.findings_for(db, user, month))
  }

  happenings(db.names, events.filter(event => not event.step.is_only_for_managers()), Findings {})
}

fn happenings(
  names: store.Table<Text, UserName>,
  events: [Event],
  found: Findings,
) -> List<Happening> {
  events.filter_map(event => {
    batch = batch_in(event.step, found)
    some(Happening {
      who: names.get(event.user_id) else "",
      what: try describe(event, batch, found),
      at: event.at,
      note: event.note,
      is_hand_in: event.step is :handed_in,
      is_return: event.step is :returned,
      is_recipe_changed: batch?.is_recipe_changed == true,
    })
  })
}

fn batch_in(step: Step, found: Findings) -> Finding? {
  match step {
    :accepted(id) | :undone(id) => found.accepted.first_where(it => it.id == id)
      else found.withdrawn.first_where(it => it.id == id)
    else => none
  }
}

fn describe(event: Event, batch: Finding?, found: Findings) -> Text? {
  batches = batch.map(it => batches_of(it.batches, it.name))
  match event.step {
    :started => "started the count"
    :handed_in => "handed it in"
    :accepted(_) => "accepted {try batches}"
    :undone(_) => "took back {try batches}"
    :returned if event.ticked.is_empty() => "returned it"
    :returned => "returned it, to have {in_words(event.ticked)} weighed again"
    :closed => "closed it"
    :changed_tolerance(powder, was, now) =>
      "changed {powder}'s tolerance from {kg(was)} to {kg(now)}"
    :renamed(was, now) => "renamed {was} to {now}"
    :moved(from, to) => "moved it from {month_name(from)} to {month_name(to)}"
    :set_aside(id) => "set {try name_set_aside(id, found)} aside as not mixed"
    :put_back(id) => "put {try name_set_aside(id, found)} back"
  }
}

fn in_words(names: [Text]) -> Text {
  if names.size <= 2 { return names.join(" and ") }
  "{names[..names.size - 1].join(", ")}, and {names[names.size - 1]}"
}

fn name_set_aside(id: Str, found: Findings) -> Text? {
  found.set_aside.first_where(it => it.id == id)?.name
    else found.put_back.first_where(it => it.id == id)?.name
}

fn month_name(month: Month) -> Text { "{time.month_names[month.month - 1]} {month.year}" }
