// Who may see and do what. Queries and mutations ask here, and don't test the user themselves.
import calls
import server/backend { User }
import ./roles
import ./roles { Role }

pub table Action | refusal: Str {
  keep_powders   | "Only a manager can change the powders."
}

table may(role: Role, action: Action) -> Bool {
  :manager or :admin | :keep_powders => true
  _                  | _             => false
}

pub fn permit(user: User, action: Action) {
  if not may(roles.with_rank(user.role), action) { fail calls.forbidden(action.refusal) }
}
