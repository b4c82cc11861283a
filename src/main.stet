// Plans the rebuilds that keep servers under their maximum ages. NOTES.md lists the rules that must
// always hold.

import cores
import settings
import system
import server/auth
import server/config
import server/http
import server/members
import server/saved_state
import ./accounts
import ./forecasts
import ./freezes
import ./plans
import ./previews
import ./rebuilds
import ./regions
import ./servers
import ./state { admin_rank, database, State }

// The rules let an age be reset only by `complete_rebuild`, and only one route may call that.
claim never uses State.complete_rebuild except [rebuilds.complete]

fn add_routes(edit router: http.Router<Text>) {
  accounts.add_routes(edit router)
  regions.add_routes(edit router)
  servers.add_routes(edit router)
  rebuilds.add_routes(edit router)
  freezes.add_routes(edit router)
  plans.add_routes(edit router)
  previews.add_routes(edit router)
  forecasts.add_routes(edit router)
  router.health("/healthz", () => true)
}

fn sign_in(request: http.SignInRequest) -> auth.SignIn<Text> {
  members.identify_caller(request, database.members())
}

pub fn main() {
  system.private_file_modes()  // so that this machine's other users can't read what it saves
  host = settings.host("HOST") else "127.0.0.1"
  port = settings.port("PORT") else 8080
  http_config = http.Config {
    max_body: 65_536,
    staff_role: admin_rank,
    logged_params: ["person", "region", "server", "freeze"],
  }

  // Check the settings first, since opening the data may upgrade it, and that can't be undone.
  http_config.validate(host)
  with saved_state.Store = database.open() {
    accounts.set_up_admin()
    cores.each(config.core_count(port), _ => {
      http.serve(
        host,
        port,
        http_config,
        sign_in,
        http.coded_errors,
        add_routes,
        store: database.upkeep(),
      )
    })
  }
}
