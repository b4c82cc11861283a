import server/scenarios { TestClient, anonymous, as_user, start }
import ./scenes { admin, hire, logged_in, set_region, sign_up, with_server }

with scenarios

test "access begins and ends with the roles that the admin grants" {
  with_server(() => {
    (root, ann) = (admin(), sign_up("ann"))
    expect anonymous().get("/regions").status() == 401
    expect ann.get("/regions").status() == 403
    expect ann.put("/roles/ann", `{"roles":["engineer"]}`).status() == 403
    expect root.put("/roles/nobody", `{"roles":["engineer"]}`).status() == 404

    expect root.put("/roles/ann", `{"roles":["viewer"]}`).status() == 200
    expect root.get("/roles").json_at("items") == `[{"name":"ann","roles":["viewer"]}]`
    expect ann.get("/regions").status() == 200
    expect set_region(ann, "east", 2).status() == 403

    expect root.put("/roles/ann", `{"roles":[]}`).status() == 200
    expect ann.get("/regions").status() == 403
  })
}

test "a person has each role once, in a fixed order, and admin isn't one of them" {
  with_server(() => {
    _ = sign_up("bo")
    granted = admin().put("/roles/bo", `{"roles":["release_manager","viewer","viewer"]}`)
    expect granted.status() == 200 and granted.json_at("roles") == `["viewer","release_manager"]`
    expect admin().put("/roles/bo", `{"roles":["admin"]}`).status() == 400
  })
}

test "logging out ends only the token that it's sent with" {
  with_server(() => {
    (first, second) = (hire("bo", "viewer"), logged_in("bo"))
    expect first.post("/logout", "").status() == 204
    expect first.get("/plan").status() == 401
    expect second.get("/plan").status() == 200
  })
}

fn restart_as(name: Str) {
  start(["ADMIN_NAME={name}", "ADMIN_PASSWORD={name} password"])
}

fn expect_shut_out(root: TestClient) {
  expect root.get("/plan").status() == 403
  expect root.get("/roles").status() == 403
  expect root.put("/roles/root", `{"roles":["engineer"]}`).status() == 403
  expect set_region(root, "east", 0).status() == 403
}

test "a new admin shuts out the old one, and a start that adds nobody changes nobody" {
  with_server(() => {
    (root, erin) = (admin(), hire("erin", "viewer"))
    expect root.put("/roles/root", `{"roles":["engineer"]}`).status() == 200

    restart_as("boss")
    boss = logged_in("boss")
    expect_shut_out(root)
    expect_shut_out(logged_in("root"))
    expect boss.get("/roles").json_at("items") == `[{"name":"erin","roles":["viewer"]}]`
    expect erin.get("/plan").status() == 200

    expect boss.put("/roles/root", `{"roles":["viewer"]}`).status() == 200
    expect logged_in("root").get("/plan").status() == 200
    expect logged_in("root").put("/roles/root", `{"roles":["engineer"]}`).status() == 403

    roles = boss.get("/roles").json_at("items")
    for name in ["boss", "root", "erin"] {
      restart_as(name)
      expect boss.get("/roles").json_at("items") == roles
      for other in ["root", "erin"] { expect logged_in(other).get("/roles").status() == 403 }
    }
  })
}

test "a replaced admin can't get an earlier reply by repeating its key" {
  with_server(() => {
    root = admin()
    _ = root.put("/roles/root", `{"roles":["engineer"]}`)
    repeater = root.with_header("idempotency-key", "k")
    expect set_region(repeater, "east", 7).status() == 201
    restart_as("boss")
    expect set_region(repeater, "east", 7).status() == 409
  })
}

test "whatever fails during a start, the new admin is never added without the old one going" {
  with_server(() => {
    root = admin()
    _ = root.put("/roles/root", `{"roles":["engineer"]}`)
    simulate(() => restart_as("boss"))
    restart_as("boss")
    expect logged_in("boss").get("/roles").int_at("items.size") == 0
    expect_shut_out(root)
  })
}

type Who = root | boss | erin
type Event = join(Who) | start_as(Who) | grant(by: Who, to: Who, role: Role?)
type Events = List<Event> where it.size <= 10

// Who has an account, with the token that they first got, and what they may do.
data Company { tokens: Map<Text, TestClient>, admin: Who, roles: Map<Text, Role> }

fn Company.act(edit self, event: Event) {
  match event {
    :join(who) => if not @tokens.has(who.name) { @tokens[who.name] = sign_up(who.name) }
    :start_as(who) => {
      restart_as(who.name)
      if @tokens.has(who.name) { return }
      _ = @roles.swap_remove(@admin.name)
      @admin = who
      @tokens[who.name] = logged_in(who.name)
    }
    :grant(by, to, role) => {
      client = @tokens.get(by.name) else return
      roles: List<Role> = if role is some(it) { [it] } else { [] }
      status = client.put("/roles/{to}", json.encode(Grant { roles })).status()
      expect status == if by != @admin { 403 } else if @tokens.has(to.name) { 200 } else { 404 }
      if status != 200 { return }
      _ = @roles.swap_remove(to.name)
      if role is some(it) { @roles[to.name] = it }
    }
  }
}

fn Company.expect_access(self, name: Str, client: TestClient) {
  expect client.get("/roles").status() == if name == @admin.name { 200 } else { 403 }
  expect client.get("/plan").status() == if @roles.has(name) { 200 } else { 403 }
  expect client.delete("/regions/none").status()
    == if @roles.get(name) == :engineer { 404 } else { 403 }
}

test "the newest admin is the only one, and everyone has just the access that they were left" (
  events: Events,
) {
  set_time_limit(5m)
  with_server(() => {
    var company = Company { tokens: Map(), admin: :root, roles: Map() }
    company.tokens["root"] = admin()
    company.act(:grant(:root, :root, :engineer))
    for event in events {
      company.act(event)
      for name, client in company.tokens {
        company.expect_access(name, client)
        company.expect_access(name, logged_in(name))
      }
    }
  })
}

test "someone who joins with an email address can be given a role, and can lose it" {
  (name, at) = (each("alice@example.com", "bob@corp", "dave@"), each("@", "%40"))
  with_server(() => {
    _ = sign_up(name)
    (root, person, path) = (admin(), logged_in(name), "/roles/{name.replace("@", at)}")
    expect root.put(path, `{"roles":["engineer"]}`).status() == 200
    expect person.get("/plan").status() == 200
    start([])
    expect person.get("/plan").status() == 200
    expect root.put(path, `{"roles":[]}`).status() == 200
    expect person.get("/plan").status() == 403
    expect root.put("/roles/nobody{at}example.com", `{"roles":["engineer"]}`).status() == 404
  })
}

// What a path, an address or a comparison of names might trip over.
table Piece | text: Str {
  lower     | "a"
  upper     | "Qİ"
  accent    | "é"
  at        | "@"
  domain    | "@c.org"
  dot       | "."
  slash     | "/"
  backslash | "\\"
  escape    | "%2F"
  space     | " "
  semicolon | ";"
  marks     | "+?#*"
}

type Pieces = List<Piece> where 1 <= it.size <= 4
type Names = List<Pieces> where it.size <= 12

test "every account that /join accepts can be given a role, and can have it taken away" (
  drawn: Names,
  other: Text,
) {
  set_time_limit(5m)
  var names = drawn.map(it => it.map(piece => piece.text).join(""))
  names.push(other)
  with_server(() => {
    root = admin()
    for name in names {
      login = json.object().put("name", name).put("password", "a long password").finish()
      joined = anonymous().post("/join", login)
      if joined.status() is 400 | 409 { continue }

      (person, path) = (as_user("person").with_login(joined), "/roles/{name.percent_encode()}")
      expect root.put(path, `{"roles":["viewer"]}`).status() == 200
      expect person.get("/plan").status() == 200
      expect root.put(path, `{"roles":[]}`).status() == 200
      expect person.get("/plan").status() == 403
    }
  })
}
