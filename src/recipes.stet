// The glazes, and what goes into one batch of each. Only managers see these.
import calls { Edit, Seen }
import unicode
import server/backend { Tx, User }
import ../share/colors { Color }
import ../share/weights { Portion }
import ./access
import ./state { Name, State }

pub data Ingredient { key powder_id: Text, weight: Portion }
pub data Details { name: Name, color: Color = :celadon, ingredients: List<Ingredient> = [] }
pub data Recipe { key id: Text, details: Details }

fn shown(id: Str, saved: state.Recipe) -> Recipe {
  ingredients = saved.formula.map((powder_id, weight) => Ingredient { powder_id, weight })
  Recipe { id, details: Details { name: saved.name, color: saved.color, ingredients } }
}

export query list(user: User, db: State) -> List<Recipe> {
  access.recipes(db, user).map((id, saved) => shown(id, saved))
}

export mutation add(user: User, edit db: State, edit tx: Tx, details: Details) -> Text {
  id = tx.new_id()
  save(user, edit db, id, details)
  id
}

export mutation update(user: User, edit db: State, id: Text, change: Edit<Details>) -> Details {
  details = change.over(shown(id, access.recipe(db, user, id)).details)
  save(user, edit db, id, details)
  details
}

export mutation remove(user: User, edit db: State, seen: Seen<Recipe>) {
  id = seen.value.id
  seen.check_unchanged(shown(id, access.recipe(db, user, id)))
  db.recipes.remove(id)
}

fn save(user: User, edit db: State, id: Str, details: Details) {
  for other_id, other in access.recipes(db, user) {
    if other_id != id and unicode.name_key(other.name) == unicode.name_key(details.name) {
      fail calls.invalid("There's already a recipe called {other.name}.", field: "name")
    }
  }

  formula = formula_of(db, details.ingredients)
  var changed_after = some(db.counts_started), revision = 0
  if db.recipes.has(id) {
    earlier = access.recipe(db, user, id)

    // This ignores the order of the powders.
    if earlier.formula == formula { changed_after = earlier.changed_after }
    is_same =
      earlier.formula == formula and earlier.name == details.name and earlier.color == details.color
    revision = if is_same { earlier.revision } else { earlier.revision + 1 }
  }

  db.recipes.put(id, state.secret(state.Recipe {
    name: details.name,
    color: details.color,
    formula,
    changed_after,
    revision,
  }))
}

fn formula_of(db: State, ingredients: [Ingredient]) -> Map<Text, Portion> {
  if ingredients.is_empty() { fail calls.invalid("A recipe needs at least one powder.") }

  var formula = Map<Text, Portion>()
  for ingredient in ingredients {
    powder = db.powders.get(ingredient.powder_id)
      else fail calls.invalid("One of those powders has been removed. Take it out of the recipe.")
    if formula.has(ingredient.powder_id) { fail calls.invalid("{powder.name} is listed twice.") }
    formula[ingredient.powder_id] = ingredient.weight
  }

  formula
}
