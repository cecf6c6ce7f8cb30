// Water Tanker Rounds: a dispatcher for the tankers that fill street tanks and clinics during a
// water outage. NOTES.md lists the rules that must always hold.

import cores
import settings
import system
import server/auth
import server/config
import server/http
import server/members
import server/saved_state
import ./accounts
import ./places
import ./tanks
import ./stewards
import ./contractors
import ./trucks
import ./rounds
import ./deliveries
import ./statements
import ./boards
import ./people
import ./state { control_role, database }

// The first account outranks the rest of the control room, so that it can dismiss them.
const admin_role = control_role + 1

// A phone may be flat for a week before it retries, so keys are kept a day longer than that. So are
// refusals, or a request that was refused would be done when it's no longer wanted.
const key_days = 8

const store_options = saved_state.Options {
  idempotency_key_ttl: key_days * 24h,
  keep_rejections_for: key_days * 24h,
  max_idempotency_keys_per_caller: key_days * 100_000,  // the library's allowance for each day
}

fn add_routes(edit router: http.Router<Text>) {
  accounts.add_routes(edit router)
  places.add_routes(edit router)
  tanks.add_routes(edit router)
  stewards.add_routes(edit router)
  contractors.add_routes(edit router)
  trucks.add_routes(edit router)
  rounds.add_routes(edit router)
  deliveries.add_routes(edit router)
  statements.add_routes(edit router)
  boards.add_routes(edit router)
  people.add_routes(edit router)
  router.health("/healthz", () => true)
}

fn sign_in(request: http.SignInRequest) -> auth.SignIn<Text> {
  members.identify_caller(request, database.members())
}

// HOSTS lists the names that the server answers to, and DATA is the folder for its data. ADMIN_NAME
// and ADMIN_PASSWORD make the first account.
pub fn main() {
  system.private_file_modes()  // so that this machine's other users can't read what it saves
  host = settings.host("HOST") else "127.0.0.1"
  port = settings.port("PORT") else 8080

  http_config = http.Config {
    max_body: 65_536,
    staff_role: control_role,
    // The log shows these for each write, so they mustn't be secrets.
    logged_params: ["id", "person"],
  }

  // Check the settings first, since opening the data may upgrade it, and that can't be undone.
  http_config.validate(host)
  with saved_state.Store = database.open(store_options) {
    members.add_admin_from_env("ADMIN_NAME", "ADMIN_PASSWORD", database, role: admin_role)
    cores.each(config.core_count(port), _ => {
      http.serve(
        host,
        port,
        http_config,
        sign_in,
        http.coded_errors,
        add_routes,
        store: database.upkeep(),
      )
    })
  }
}
