// Starts the built server on data that an older build (8e14e53) saved. A scene can't, since it
// doesn't hash passwords for real. The data has two admins, root and boss, who each have a role,
// and the account alice@example.com.
import io
import web
import ./harness { log_in, put, start, stop }

const older_data = embed "older_data/"

fn expect_status(api: web.Client, path: Url, status: u16) {
  :response(reply) = api.send(path, web.Request {}) else panic("the server didn't answer")
  if reply.status != status { panic("expected {status}, and got {reply.status}") }
}

fn main() {
  io.make_folders("data")
  for (name, bytes) in older_data { io.save("data/{name}", bytes) }

  // This start adds nobody, so both admins stay.
  var server = start(admin: "boss")
  earlier = [log_in("root"), log_in("boss")]
  for admin in earlier {
    expect_status(admin, "/roles", 200)
    expect_status(admin, "/plan", 200)
  }

  stop(server)
  server = start(admin: "chief")
  chief = log_in("chief")
  expect_status(chief, "/roles", 200)
  for admin in earlier {
    expect_status(admin, "/roles", 403)
    expect_status(admin, "/plan", 403)
  }

  alice = log_in("alice@example.com")
  put(chief, "/roles/alice@example.com", `{"roles":["engineer"]}`)
  expect_status(alice, "/plan", 200)
  put(chief, "/roles/alice%40example.com", `{"roles":[]}`)
  expect_status(alice, "/plan", 403)

  stop(server)
}
