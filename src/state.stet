// The stored data, and the rules that every change to it has to keep.
import server/saved_state { Tx }
import server/store
import ./fleet { Region }

pub type Role = viewer | engineer | release_manager

// The admin is an account that has this rank in server/members. They grant the roles above.
pub const admin_rank = 1

pub type State {
  pub roles: store.Table<Text, List<Role>> = store.Table(),  // by member, for those who have any
  pub regions: store.Table<Text, Region> = store.Table(),
}

pub State is store.Tables

pub const database = saved_state.Database<State>.new()

pub fn State.has_role(self, member: Str, role: Role) -> Bool {
  @roles.get(member) is some(roles) and roles.has(role)
}

pub State is saved_state.Stored {
  keeps_members = true

  fn rules(before: State, after: State, edit tx: Tx) {
    // A new table won't compile until it's listed here.
    State { roles, regions } = after

    tx.guard_rule(
      "only the admin grants roles",
      roles.all_changes(before.roles, (_, _, _) => tx.role >= admin_rank),
    )

    is_engineer = before.has_role(tx.user_id, :engineer)
    tx.guard_rule(
      "only an engineer changes regions",
      regions.all_changes(before.regions, (_, _, _) => is_engineer),
    )

    tx.guard_rule(
      "there are at most 1,000 regions",
      regions.size() <= max(1_000, before.regions.size()),
      message: "There are too many regions.",
    )
  }
}
