// Who may see and do what. Queries and mutations ask here, and don't test the user themselves.
import calls
import server/backend { User }
import ./roles { Role }

pub table Action | least_role: Role | refusal: Str {
  edit_catalog   | :admin           | "Only the chief officer can change the catalog."
}

pub fn may(user: User, action: Action) -> Bool { user.role >= action.least_role.rank() }

pub fn permit(user: User, action: Action) {
  if not may(user, action) { fail calls.forbidden(action.refusal) }
}
