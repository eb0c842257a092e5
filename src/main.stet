// A store for batik designs, which checks their wax layers against their dye baths. NOTES.md lists
// the rules that must always hold, and README.md says how each is checked.

import cores
import settings
import system
import server/account
import server/auth
import server/config
import server/http
import server/members
import server/private_rows
import server/saved_state
import ./access
import ./accounts
import ./checks
import ./cloths
import ./designs
import ./downloads
import ./dye_tables
import ./join_code
import ./previews
import ./state { database }
import ./steps
import ./strict_writes { StrictWrites }
import ./workshops

// A workshop's rows can only be read for one of its people, or by the rules on each change. That
// takes this claim and those in access.stet.
claim never uses private_rows.read_as except [
  access.viewer_for,
  access.writer_for,
  state.State.rules,
]

// Only the route that asks for the join code makes an account.
claim never uses account.sign_up_with_rules except [accounts.join]
claim never uses members.add_account
claim never uses members.add_admin_from_env
claim never uses members.add_admin_from_env_with
claim never uses members.sign_up_as_guest
claim never uses members.sign_up_with_identity

// Only the route that refuses an empty table replaces one. A preview just does so in a copy.
claim never uses dye_tables.store except [dye_tables.replace, previews.require_room_for_table]

fn add_routes(edit router: http.Router<Text>) {
  accounts.add_routes(edit router)
  workshops.add_routes(edit router)
  dye_tables.add_routes(edit router)
  designs.add_routes(edit router)
  checks.add_routes(edit router)
  downloads.add_routes(edit router)
  previews.add_routes(edit router)
  steps.add_routes(edit router)
  cloths.add_routes(edit router)
  router.health("/healthz", () => true)
}

fn request_order(http_config: http.Config) -> StrictWrites {
  StrictWrites {
    versioned_routes: dye_tables.versioned_routes
      + designs.versioned_routes
      + cloths.versioned_routes,
    bodiless_routes: cloths.bodiless_routes,
    max_body: http_config.max_body,
  }
}

fn sign_in(request: http.SignInRequest) -> auth.SignIn<Text> {
  members.identify_caller(request, database.members())
}

// HOSTS lists the names that the server answers to, DATA is the folder for its data, and JOIN_CODE
// closes sign-up.
fn main() {
  system.private_file_modes()  // so that this machine's other users can't read what it saves
  host = settings.host("HOST") else "127.0.0.1"
  port = settings.port("PORT") else 8080
  http_config = http.Config { max_body: 65_536, logged_params: ["workshop", "id"] }

  // Check the settings first, since opening the data may upgrade it, and that can't be undone.
  http_config.validate(host)
  code = join_code.read()
  with saved_state.Store = database.open(), settings.Given = settings.give(code) {
    cores.each(config.core_count(port), _ => {
      http.serve(
        host,
        port,
        http_config,
        sign_in,
        http.coded_errors,
        add_routes,
        store: database.upkeep(),
        order: request_order(http_config),
      )
    })
  }
}
