// Who may do what. Everyone who has a role works for one company, and may see all of its data.
import error
import ./state { Role, State }

pub fn require_any_role(state: State, member: Str) {
  if not state.roles.has(member) {
    fail error.forbidden("Ask the admin for a role.", code: "role_needed")
  }
}

pub fn require_role(state: State, member: Str, role: Role) {
  if not state.has_role(member, role) {
    fail error.forbidden("This needs the role {role}.", code: "role_needed")
  }
}
