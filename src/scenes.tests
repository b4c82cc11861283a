// Helpers for tests that run the real server on a simulated network, disk and clock.
import server/scenarios { TestClient, anonymous, as_user }
import ./main

pub fn with_server(scene: fn()) {
  scenarios.run(main.main, settings: ["ADMIN_NAME=root", "ADMIN_PASSWORD=root password"], scene)
}

fn enter(path: Str, name: Str) -> TestClient {
  as_user(name).with_login(anonymous().post(path, "name={name}&password={name}+password", :form))
}

pub fn admin() -> TestClient { enter("/login", "root") }

pub fn sign_up(name: Str) -> TestClient { enter("/join", name) }

pub fn hire(name: Str, role: Str) -> TestClient {
  person = sign_up(name)
  expect admin().put("/roles/{name}", "\{\"roles\":[\"{role}\"]}").status() == 200
  person
}
