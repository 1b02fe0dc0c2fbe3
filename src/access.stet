// Who may see and do what. Queries and mutations ask here, and don't test the user themselves.
import calls
import server/backend { User }
import server/private_rows { Private }
import ./roles { Role }
import ./state { Recipe, State }

pub type Action = count | keep_powders | keep_recipes | invite | give_roles

// The first row that matches wins.
table may(role: Role, action: Action) -> Bool {
  :storekeeper | :count      => true
  :storekeeper | _           => false
  _            | :count      => false
  :manager     | :give_roles => false
  _            | _           => true
}

table refusal(action: Action) -> Str {
  :count        => "Only a storekeeper can work on a count's weights."
  :keep_powders => "Only a manager can change the powders."
  :keep_recipes => "Only a manager can see or change the recipes."
  :invite       => "Only a manager can invite people."
  :give_roles   => "Only an admin can give out roles."
}

// The page asks for these, so that it offers only what the server would allow.
pub fn allowed(user: User) -> List<Action> { Action.all.filter(action => can(user, action)) }

pub fn can(user: User, action: Action) -> Bool { may(roles.with_rank(user.role), action) }

pub fn permit(user: User, action: Action) {
  if not can(user, action) { fail calls.forbidden(refusal(action)) }
}

// ## What only managers see

// main.stet claims that a query has no other way to look inside a private row.
pub fn unwrap<T: Copy + Owned>(user: User, stored: Private<T>) -> T {
  claim succeeds == (user.role >= Role.manager.rank())

  permit(user, :keep_recipes)
  stored.read(private_rows.read_as(stored.owner)) else never
}

// Every recipe, by id.
pub fn recipes(db: State, user: User) -> Map<Text, Recipe> {
  permit(user, :keep_recipes)
  var found = Map<Text, Recipe>()
  for row in db.recipes.all() { found[row.key()] = unwrap(user, row.value()) }
  found
}

pub fn recipe(db: State, user: User, id: Str) -> Recipe {
  permit(user, :keep_recipes)
  unwrap(user, db.recipes.get(id) else fail calls.not_found("That recipe has been removed."))
}
