// Who may see and do what. Queries and mutations ask here, and don't test the user themselves.
import calls
import server/backend { User }
import ./roles
import ./roles { Role }

pub type Action = keep_powders | invite | give_roles

// The first row that matches wins.
table may(role: Role, action: Action) -> Bool {
  :storekeeper | _           => false
  :manager     | :give_roles => false
  _            | _           => true
}

table refusal(action: Action) -> Str {
  :keep_powders => "Only a manager can change the powders."
  :invite       => "Only a manager can invite people."
  :give_roles   => "Only an admin can give out roles."
}

// The page asks for these, so that it offers only what the server would allow.
pub fn allowed(user: User) -> List<Action> { Action.all.filter(action => can(user, action)) }

pub fn can(user: User, action: Action) -> Bool { may(roles.with_rank(user.role), action) }

pub fn permit(user: User, action: Action) {
  if not can(user, action) { fail calls.forbidden(refusal(action)) }
}
