// A service that guides a search firm's referral calls. NOTES.md lists what must never happen.
import cores
import settings
import system
import server/auth
import server/config
import server/http
import server/members
import server/rules
import server/saved_state
import ./accounts
import ./call_log
import ./lookalikes
import ./off_limits
import ./people
import ./reports
import ./rulings
import ./sample
import ./searches
import ./state { database }

fn add_routes(edit router: http.Router<Text>) {
  // A stranger can log in and see that the server is up, and do nothing else.
  claim before http.Router.adds(_, route, _) {
    route.entry is :credential | :staff
      or route.text == "POST /login"
      or route.text == "GET /healthz"
  }

  accounts.add_routes(edit router)
  people.add_routes(edit router)
  searches.add_routes(edit router)
  call_log.add_routes(edit router)
  off_limits.add_routes(edit router)
  rulings.add_routes(edit router)
  reports.add_routes(edit router)
  sample.add_routes(edit router)
  router.health("/healthz", () => true)
}

fn sign_in(request: http.SignInRequest) -> auth.SignIn<Text> {
  members.identify_caller(request, database.members())
}

// This has to finish before any correction or merge can give two people another name in common.
// Each change is small, so that a full server still starts.
fn upgrade_namesakes() {
  for ids in database.state().old_namesakes.all().keys() {
    database.change(rules.no_caller(), (state, tx) => {
      tx.allow_when_full()
      lookalikes.upgrade_namesake(edit state, ids)
    })
  }
}

pub fn main() {
  system.private_file_modes()  // so that this machine's other users can't read what it saves
  host = settings.host("HOST") else "127.0.0.1"
  port = settings.port("PORT") else 8080
  http_config = http.Config {
    max_body: 65_536,
    logged_params: ["id"],
    staff_role: accounts.partner_role,
  }

  // Check the settings first, since opening the data may upgrade it, and that can't be undone.
  http_config.validate(host)
  with saved_state.Store = database.open() {
    accounts.add_owner_from_settings()
    upgrade_namesakes()
    cores.each(config.core_count(port), _ => {
      http.serve(
        host,
        port,
        http_config,
        sign_in,
        http.coded_errors,
        add_routes,
        store: database.upkeep(),
      )
    })
  }
}
