// A service that prepares a price index under embargo, and publishes it with an account of every
// revision. NOTES.md lists the rules that must always hold.

import cores
import settings
import system
import server/auth
import server/config
import server/http
import server/members
import server/saved_state
import server/saved_state_disk
import ./access
import ./accounts
import ./archive
import ./draft_routes
import ./embargo_routes
import ./hold
import ./public_routes
import ./secrecy
import ./state { database }

// Any other way to dismiss someone could miss the rule that protects the last chief.
claim never uses members.disable except [accounts.dismiss_member]

fn add_routes(edit router: http.Router<Text>, is_on_hold: Bool) {
  // While publication is held, no route or job publishes anything.
  claim if is_on_hold { archive.Archive.add never called }

  accounts.add_routes(edit router)
  draft_routes.add_routes(edit router)
  embargo_routes.add_routes(edit router)
  public_routes.add_routes(edit router)
  router.health("/healthz", () => true)
  if not is_on_hold { embargo_routes.add_publisher(edit router) }
}

fn sign_in(request: http.SignInRequest) -> auth.SignIn<Text> {
  members.identify_caller(request, database.members())
}

fn main() {
  system.private_file_modes()  // so that this machine's other users can't read embargoed figures
  host = settings.host("HOST") else "127.0.0.1"
  port = settings.port("PORT") else 8080
  is_on_hold = hold.read_setting()
  http_config = http.Config {
    max_body: 131_072,  // A price or a weight for every category fits in this.
    staff_role: access.analyst_rank,
    logged_params: ["id", "person", "code", "year", "month"],  // None of these is a figure.
  }

  // Check the settings first, since opening the data may upgrade it, and that can't be undone.
  http_config.validate(host)
  if is_on_hold {
    Log.line("publication is held, until a start without HOLD_PUBLICATION=1")
  }

  with saved_state.Store = saved_state_disk.open(database) {
    members.add_admin_from_env_with(
      "CHIEF_NAME",
      "CHIEF_PASSWORD",
      database,
      access.chief_rank,
      (change, chief) => change.state.appoint(chief.id),
    )
    cores.each(config.core_count(port), _ => {
      http.serve(
        host,
        port,
        http_config,
        sign_in,
        http.coded_errors,
        router => add_routes(edit router, is_on_hold),
        store: database.upkeep(),
      )
    })
  }
}
