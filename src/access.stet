// Who may see and do what. Queries and mutations ask here, and don't test the user themselves.
import calls
import server/backend { User }
import /share/roles { Role }

pub type Action = edit_catalog | manage_people

table least_role(action: Action) -> Role { :edit_catalog or :manage_people => :chief }

table refusal(action: Action) -> Str {
  :edit_catalog  => "Only the chief officer can change the catalog."
  :manage_people => "Only the chief officer can manage accounts."
}

pub fn may(user: User, action: Action) -> Bool { user.role >= least_role(action).rank() }

pub fn permit(user: User, action: Action) {
  if not may(user, action) { fail calls.forbidden(refusal(action)) }
}
