// Who may see and do what. Queries and mutations ask here, and don't test the user themselves.
import calls
import unicode
import server/backend { User }
import server/private_rows { Private }
import ./findings { Findings }
import ./roles { Role }
import ./saved_count { Count, Month }
import ./state { Recipe, State }

pub type Action = count | review | keep_powders | keep_recipes | invite | give_roles

// The first row that matches wins.
table may(role: Role, action: Action) -> Bool {
  :storekeeper | :count      => true
  :storekeeper | _           => false
  _            | :count      => false
  :manager     | :give_roles => false
  _            | _           => true
}

table refusal(action: Action) -> Str {
  :count        => "Only a storekeeper can work on a count's weights."
  :review       => "Only a manager can review a count."
  :keep_powders => "Only a manager can change the powders."
  :keep_recipes => "Only a manager can see or change the recipes."
  :invite       => "Only a manager can invite people."
  :give_roles   => "Only an admin can give out roles."
}

// The page asks for these, so that it offers only what the server would allow.
pub fn allowed(user: User) -> List<Action> { Action.all.filter(action => can(user, action)) }

pub fn can(user: User, action: Action) -> Bool {
  claim result == match action {
    :count => user.role < Role.manager.rank()
    :give_roles => user.role >= Role.admin.rank()
    else => user.role >= Role.manager.rank()
  }

  may(roles.with_rank(user.role), action)
}

pub fn permit(user: User, action: Action) {
  if not can(user, action) { fail calls.forbidden(refusal(action)) }
}

// A storekeeper may have been promoted since they handed a count in. Every hand-in counts, or they
// could return it and have a colleague hand in the same weights.
pub fn is_impartial(user: User, count: Count) -> Bool {
  not count.history.any(event => event.step is :handed_in and event.user_id == user.id)
}

pub fn check_impartial(user: User, count: Count) {
  if not is_impartial(user, count) {
    fail calls.forbidden("You handed this count in, so another manager has to decide on it.")
  }
}

// ## What only managers see

// main.stet claims that a query has no other way to look inside a private row.
pub fn unwrap<T: Copy + Owned>(user: User, stored: Private<T>) -> T {
  claim succeeds == (user.role >= Role.manager.rank())
  claim if succeeds { identical(result, state.inside(stored)) }

  permit(user, :keep_recipes)
  stored.read(private_rows.read_as(stored.owner)) else never
}

// Every recipe by its id, in the order of their names.
pub fn recipes(db: State, user: User) -> Map<Text, Recipe> {
  claim succeeds == (user.role >= Role.manager.rank())
  claim if succeeds {
    every id, found in result { identical(some(found), db.saved_recipe(id)) }
  }

  claim if succeeds {
    every id: Text { result.has(id) == (db.recipes.row(id) is not none) }
  }

  permit(user, :keep_recipes)
  ids = db.recipes.all().keys().sorted_by(id => unicode.name_key(recipe(db, user, id).name))
  var by_id = Map<Text, Recipe>()
  for id in ids { by_id[id] = recipe(db, user, id) }
  by_id
}

pub fn recipe(db: State, user: User, id: Str) -> Recipe {
  claim succeeds == (user.role >= Role.manager.rank() and db.recipes.row(id) is not none)
  claim if succeeds { identical(some(result), db.saved_recipe(id)) }

  permit(user, :keep_recipes)
  unwrap(user, db.recipes.get(id) else fail calls.not_found("That recipe has been removed."))
}

pub fn findings_for(db: State, user: User, month: Month) -> Findings {
  claim succeeds == (user.role >= Role.manager.rank())
  claim if succeeds { identical(result, db.saved_findings(month)) }

  permit(user, :review)
  unwrap(user, db.findings.get(month) else return Findings {})
}
