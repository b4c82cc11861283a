// These tests run the real server on a simulated network, disk and clock.
import server/scenarios { anonymous, kill, start }
import ./scenes { admin, hire, sign_up, with_server }

with scenarios

test "a region is created once, and survives a crash" {
  with_server(() => {
    ann = hire("ann", "engineer")
    expect ann.put("/regions/east", `{"required_capacity":2}`).status() == 201
    kill()
    start([])
    expect ann.put("/regions/east", `{"required_capacity":3}`).status() == 200
    expect ann.put("/regions/east", `{"required_capacity":-1}`).status() == 400
    expect ann.put("/regions/East", `{"required_capacity":1}`).status() == 404
    expect ann.get("/regions").json_at("items") == `[{"name":"east","required_capacity":3}]`
  })
}

test "access begins and ends with the roles that the admin grants" {
  with_server(() => {
    (root, ann) = (admin(), sign_up("ann"))
    expect anonymous().get("/regions").status() == 401
    expect ann.get("/regions").status() == 403
    expect ann.put("/roles/ann", `{"roles":["engineer"]}`).status() == 403
    expect root.put("/roles/nobody", `{"roles":["engineer"]}`).status() == 404

    expect root.put("/roles/ann", `{"roles":["viewer"]}`).status() == 200
    expect root.get("/roles").json_at("items") == `[{"name":"ann","roles":["viewer"]}]`
    expect ann.get("/regions").status() == 200
    expect ann.put("/regions/east", `{"required_capacity":2}`).status() == 403

    expect root.put("/roles/ann", `{"roles":[]}`).status() == 200
    expect ann.get("/regions").status() == 403
  })
}
