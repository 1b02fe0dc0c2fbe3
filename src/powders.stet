// The raw materials that are counted each month.
import calls
import unicode
import server/backend { Tx, User }
import ../share/weights { Weight }
import ./access
import ./state { Name, State }

pub data Details { name: Name, tolerance: Weight }
pub data Powder { key id: Text, name: Name, tolerance: Weight }

export query list(_user: User, db: State) -> List<Powder> {
  db.powders.all()
    .map(row => Powder { id: row.key(), name: row.value().name, tolerance: row.value().tolerance })
    .sorted_by(powder => unicode.name_key(powder.name))
}

export mutation add(user: User, edit db: State, edit tx: Tx, details: Details) -> Text {
  access.permit(user, :keep_powders)
  id = tx.new_id()
  check_name_is_free(db, id, details.name)
  db.powders.insert(id, state.Powder { name: details.name, tolerance: details.tolerance })
  id
}

fn check_name_is_free(db: State, id: Str, name: Str) {
  for row in db.powders.all() {
    if row.key() != id and unicode.name_key(row.value().name) == unicode.name_key(name) {
      fail calls.invalid("There's already a powder called {row.value().name}.", field: "name")
    }
  }
}
