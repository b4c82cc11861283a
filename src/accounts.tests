import server/scenarios { TestClient, start }
import ./scenes { admin, hire, logged_in, with_server }

with scenarios

fn restart_as(name: Str) {
  start(["ADMIN_NAME={name}", "ADMIN_PASSWORD={name} password"])
}

fn expect_shut_out(root: TestClient) {
  expect root.get("/plan").status() == 403
  expect root.get("/roles").status() == 403
  expect root.put("/roles/root", `{"roles":["engineer"]}`).status() == 403
  expect root.put("/regions/east", `{"required_capacity":0}`).status() == 403
}

test "a new admin shuts out the old one, and a start that adds nobody changes nobody" {
  with_server(() => {
    (root, erin) = (admin(), hire("erin", "viewer"))
    expect root.put("/roles/root", `{"roles":["engineer"]}`).status() == 200

    restart_as("boss")
    boss = logged_in("boss")
    expect_shut_out(root)
    expect_shut_out(logged_in("root"))
    expect boss.get("/roles").json_at("items") == `[{"name":"erin","roles":["viewer"]}]`
    expect erin.get("/plan").status() == 200

    expect boss.put("/roles/root", `{"roles":["viewer"]}`).status() == 200
    expect logged_in("root").get("/plan").status() == 200
    expect logged_in("root").put("/roles/root", `{"roles":["engineer"]}`).status() == 403

    roles = boss.get("/roles").json_at("items")
    for name in ["boss", "root", "erin"] {
      restart_as(name)
      expect boss.get("/roles").json_at("items") == roles
      for other in ["root", "erin"] { expect logged_in(other).get("/roles").status() == 403 }
    }
  })
}
