// Signing up, logging in and out, and granting roles. A new account can see nothing until the admin
// gives it a role.
import error
import json { Json }
import server/http { Anyone, NoLimit, Request, Response, SignedIn, Staff }
import server/members
import server/verbs { Verbs }
import ./paging { Listing, Wanted }
import ./state { database, Role }

pub fn add_routes(edit router: http.Router<Text>) {
  router.write("POST /logout", log_out)
  router.read("GET /roles", list_roles)
  router.write("PUT /roles/:person", set_roles)

  // These hash a password, so they get a longer time limit.
  router.with(members.slow, group => {
    group.write("POST /join", join)
    group.write("POST /login", log_in)
  })
}

// server/members limits these two itself.
fn join(_: Anyone<NoLimit>, request: Request) -> Response {
  members.sign_up_by_name(request, database)
}

fn log_in(_: Anyone<NoLimit>, request: Request) -> Response {
  members.log_in_by_name(request, database)
}

fn log_out(caller: SignedIn<Text>, request: Request) -> Response {
  members.log_out(request, caller, database)
}

data Grant is Json { roles: List<Role> }
data Person is Json { name: Text, roles: List<Role> }

fn list_roles(_: Staff<Text>, request: Request, wanted: Wanted) -> Listing<Person> {
  accounts = database.members()
  database.read(request, state => {
    page = state.roles.all().page(wanted.from, wanted.limit, (id, roles) => {
      member = accounts.get(id) else panic("accounts are never removed")
      Person { name: member.name, roles }
    })

    Listing { items: page.items, next: page.next }
  })
}

// Replaces the person's roles, so an empty list ends their access.
fn set_roles(caller: Staff<Text>, request: Request, person: Str, grant: Grant) -> Response {
  database.write(request, caller, (state, tx) => {
    member = error.found(tx.members.by_name(person))
    roles = Role.all.filter(role => grant.roles.has(role))
    if roles.is_empty() {
      state.roles.remove(member.id)
      tx.withhold_stored_responses(member.id)
    } else {
      state.roles.put(member.id, roles)
    }

    http.json_of(200, Person { name: member.name, roles })
  })
}
