// Signing up, logging in and out, granting roles, and replacing the admin. A new account can see
// nothing until the admin gives it a role.
import error
import json { Json }
import server/http { Anyone, NoLimit, Request, Response, SignedIn, Staff }
import server/members
import server/saved_state { Draft, Tx }
import server/verbs { Verbs }
import ./paging { Listing, Wanted }
import ./state { admin_rank, database, Role, State }

pub fn add_routes(edit router: http.Router<Text>) {
  router.write("POST /logout", log_out)
  router.read("GET /roles", list_roles)
  router.write("PUT /roles/:person", set_roles)

  // These hash a password, so they get a longer time limit.
  router.with(members.slow, group => {
    group.write("POST /join", join)
    group.write("POST /login", log_in)
  })
}

// server/members limits these two itself.
fn join(_: Anyone<NoLimit>, request: Request) -> Response {
  members.sign_up_by_name(request, database)
}

fn log_in(_: Anyone<NoLimit>, request: Request) -> Response {
  members.log_in_by_name(request, database)
}

fn log_out(caller: SignedIn<Text>, request: Request) -> Response {
  members.log_out(request, caller, database)
}

data Grant is Json { roles: List<Role> }
data Person is Json { name: Text, roles: List<Role> }

fn list_roles(_: Staff<Text>, request: Request, wanted: Wanted) -> Listing<Person> {
  accounts = database.members()
  database.read(request, state => {
    page = state.roles.all().page(wanted.from, wanted.limit, (id, roles) => {
      member = accounts.get(id) else panic("accounts are never removed")
      Person { name: member.name, roles }
    })

    Listing { items: page.items, next: page.next }
  })
}

// Replaces the person's roles, so an empty list ends their access.
fn set_roles(caller: Staff<Text>, request: Request, person: Str, grant: Grant) -> Response {
  database.write(request, caller, (state, tx) => {
    // No address is ever confirmed. As with any name, the admin has to know whose it is.
    member = error.found(tx.members.any_by_name(person))
    roles = Role.all.filter(role => grant.roles.has(role))
    if roles.is_empty() {
      end_access(edit state, edit tx, member.id)
    } else {
      state.roles.put(member.id, roles)
    }

    http.json_of(200, Person { name: member.name, roles })
  })
}

fn end_access(edit state: State, edit tx: Tx, id: Str) {
  state.roles.remove(id)
  tx.withhold_stored_responses(id)
}

// Adds the admin whom the settings name, if that name is new. The same change makes every earlier
// admin an account with no role. Older data may have several.
pub fn set_up_admin() {
  members.add_admin_from_env_with(
    "ADMIN_NAME",
    "ADMIN_PASSWORD",
    database,
    role: admin_rank,
    (Draft { state, tx }, admin) => {
      earlier = tx.members.list().items.filter(it => it.role >= admin_rank and it.id != admin.id)
      for member in earlier {
        members.set_role(edit tx, member.id, 0, members.allowed_by_app(), database)
        end_access(edit state, edit tx, member.id)
      }
    },
  )
}
