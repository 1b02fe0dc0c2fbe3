// The raw materials that are counted each month.
import calls { Edit, Seen }
import unicode
import server/backend { Now, Tx, User }
import ../share/weights { Weight }
import ./access
import ./saved_count { Entry, Event, Step }
import ./state { Name, State }

pub data Details { name: Name, tolerance: Weight }
pub data Powder { key id: Text, details: Details }

fn shown(id: Str, saved: state.Powder) -> Powder {
  Powder { id, details: Details { name: saved.name, tolerance: saved.tolerance } }
}

// Everyone who is signed in may see the powders.
export query list(_user: User, db: State) -> List<Powder> { by_name(db) }

pub fn by_name(db: State) -> List<Powder> {
  claim every powder in result {
    db.powders.row(powder.id) is some(saved)
      and saved.name == powder.details.name
      and saved.tolerance == powder.details.tolerance
  }

  claim every id: Text {
    if db.powders.row(id) is not none {
      any powder in result { powder.id == id }
    }
  }

  db.powders.all()
    .to_list()
    .map(((id, saved)) => shown(id, saved))
    .sorted_by(powder => unicode.name_key(powder.details.name))
}

export mutation add(user: User, edit db: State, edit tx: Tx, details: Details) -> Text {
  access.permit(user, :keep_powders)
  id = tx.new_id()
  check_name_is_free(db, id, details.name)
  db.powders.insert(id, state.Powder { name: details.name, tolerance: details.tolerance })
  id
}

export mutation update(
  user: User,
  edit db: State,
  now: Now,
  id: Text,
  change: Edit<Details>,
) -> Details {
  access.permit(user, :keep_powders)
  earlier = find(db, id).details
  details = change.over(earlier)
  check_name_is_free(db, id, details.name)
  db.powders.put(id, state.Powder { name: details.name, tolerance: details.tolerance })
  var steps = List<Step>()
  if details.name != earlier.name { steps.push(:renamed(earlier.name, details.name)) }
  if details.tolerance != earlier.tolerance {
    steps.push(:changed_tolerance(details.name, earlier.tolerance, details.tolerance))
  }

  if not steps.is_empty() and db.open_month() is some(month) {
    events = steps.map(step => Event { step, user_id: user.id, at: now })
    _ = db.counts.update(month, count => count.history.extend(events))
  }

  details
}

export mutation remove(user: User, edit db: State, seen: Seen<Powder>) {
  access.permit(user, :keep_powders)
  id = seen.value.id
  seen.check_unchanged(find(db, id))
  for _, recipe in access.recipes(db, user) {
    if recipe.formula.has(id) {
      fail calls.invalid("{recipe.name} uses this powder. Change that recipe first.")
    }
  }

  // Otherwise a manager could make a shortage vanish.
  open = db.open_counts()
  if open.any(count => count.has_handed_in(id)) {
    fail calls.invalid(
      "This powder has been handed in on the open count. Remove it once that's closed."
    )
  }

  if open.any(count => count.entries.get(id) is some(entry) and entry != Entry {}) {
    fail calls.invalid("This powder has a weight on the open count. Remove it once that's closed.")
  }

  db.powders.remove(id)
}

pub fn find(db: State, id: Str) -> Powder {
  shown(id, db.powders.get(id) else fail calls.not_found("That powder has been removed."))
}

fn check_name_is_free(db: State, id: Str, name: Str) {
  for row in db.powders.all() {
    if row.key() != id and unicode.name_key(row.value().name) == unicode.name_key(name) {
      fail calls.invalid("There's already a powder called {row.value().name}.", field: "name")
    }
  }
}
