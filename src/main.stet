// A software audit queue. NOTES.md lists what must always hold, and README.md what makes sure of
// it.
import cores
import settings
import system
import server/auth
import server/config
import server/http
import server/members
import server/rules
import server/saved_state
import ./accounts
import ./answers
import ./links
import ./memory
import ./queue
import ./refusals
import ./requests
import ./reviews
import ./state { admin_role, database }

// Only a read works out an answer. What a change returns is stored and sent to any repeat of its
// request, by when the release may have a finding.
claim before answers.answer(_, _) inside answers.read_answer { true }

// An idempotency key lasts a week. A caller may have the library's usual 100,000 for each day of
// it.
const store_options = saved_state.Options {
  idempotency_key_ttl: 24h * 7,
  max_idempotency_keys_per_caller: 700_000,
}

fn add_routes(edit router: http.Router<Text>) {
  accounts.add_routes(edit router)
  queue.add_routes(edit router)

  // These work out a whole package. The largest needs more than the usual second for a change, and
  // its evidence can be 250 MB of JSON.
  router.with(http.Options { cpu: 10s, memory: 1 << 30 }, group => {
    requests.add_routes(edit group)
    links.add_routes(edit group)
    reviews.add_routes(edit group)
  })

  router.health("/healthz", () => true)
}

fn sign_in(request: http.SignInRequest) -> auth.SignIn<Text> {
  members.identify_caller(request, database.members())
}

// This saves nothing if the offers are up to date. Any that aren't are for a sound chain, if not
// the cheapest, and the package's next change replaces them. So a failure is no reason not to
// start.
fn refresh_offers() {
  for package in database.state().packages_with_offers() {
    database.change(rules.no_caller(), (state, _) => state.refresh(package)) catch e {
      Log.line("couldn't refresh a package's offers: {e}")
    }
  }
}

fn main() {
  system.private_file_modes()  // so that this machine's other users can't read what it saves
  host = settings.host("HOST") else "127.0.0.1"
  port = settings.port("PORT") else 8080
  http_config = http.Config { max_body: 65_536, logged_params: ["id"], staff_role: admin_role }

  // Check the settings first, since opening the data may upgrade it, and that can't be undone.
  http_config.validate(host)
  with saved_state.Store = database.open(store_options) {
    memory.check_room_to_start(database.state())
    accounts.appoint_admin()
    refresh_offers()
    cores.each(config.core_count(port), _ => {
      http.serve(
        host,
        port,
        http_config,
        sign_in,
        http.coded_errors,
        router => router.with_errors(refusals.send_quoted, add_routes),
        store: database.upkeep(),
      )
    })
  }
}
