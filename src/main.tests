// These tests run the real server on a simulated network, disk and clock.
import server/scenarios { TestClient, anonymous, as_user, kill, start }

fn with_server(scene: fn()) { scenarios.run(main, scene) }

fn sign_up(name: Str) -> TestClient {
  as_user(name).with_login(anonymous().post("/join", "name={name}&password={name}+password", :form))
}

test "a region is created once, and survives a crash" with scenarios {
  with_server(() => {
    ann = sign_up("ann")
    expect ann.put("/regions/east", `{"required_capacity":2}`).status() == 201
    kill()
    start([])
    expect ann.put("/regions/east", `{"required_capacity":3}`).status() == 200
    expect ann.put("/regions/east", `{"required_capacity":-1}`).status() == 400
    expect ann.put("/regions/East", `{"required_capacity":1}`).status() == 404
  })
}
