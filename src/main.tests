// How the scenes in src/scenes/ start the real server, on a simulated network, disk and clock.
import server/scenarios { start }
import server/verbs { Verbs }
import ./state { longest_chain }

const admin_settings: [Str] = ["ADMIN_NAME=boss", "ADMIN_PASSWORD=boss password"]

pub fn with_server(scenario: fn()) { scenarios.run(main, settings: admin_settings, scenario) }

// ## Stand-ins for the server, which save data that its routes can't

pub type Program = this_build | earlier_build | loader

fn save_old_offers(caller: http.SignedIn<Text>, request: http.Request) -> http.Response {
  database.write(request, caller, (saved, _) => {
    state.offer_the_way_around(edit saved)
    http.empty(204)
  })
}

// Like an earlier build, this adds an admin and leaves the others as they are.
fn serve_as_earlier_build() {
  with saved_state.Store = database.open() {
    members.add_admin_from_env("ADMIN_NAME", "ADMIN_PASSWORD", database, admin_role)
    http.serve("127.0.0.1", 8090, http.Config {}, sign_in, http.coded_errors, router => {
      router.write("POST /old-offers", save_old_offers)
    }, store: database.upkeep())
  }
}

pub const batch_size = 1000

// The store's rules still apply, so a team adds the releases and a reviewer the passes.
fn fill(caller: http.SignedIn<Text>, request: http.Request, first: Int) -> http.Response {
  database.write(request, caller, (saved, tx) => {
    for number in first..min(first + batch_size, longest_chain) {
      if saved.team_of(tx.user_id) is none {
        state.add_pass(edit saved, edit tx, number)
      } else {
        state.add_release(edit saved, edit tx, number)
      }
    }

    http.empty(204)
  })
}

// This adds the rows of the largest package, a batch at a time.
fn serve_as_loader() {
  with saved_state.Store = database.open() {
    http.serve("127.0.0.1", 8090, http.Config { cpu: 60s }, sign_in, http.coded_errors, router => {
      router.write("POST /fill/:first", fill)
    }, store: database.upkeep())
  }
}

fn run_chosen_program() -> u8 {
  match Program.from_name(Env.get("SCENE_PROGRAM") else "") else :this_build {
    :this_build => return main()
    :earlier_build => serve_as_earlier_build() catch _ { return 1 }
    :loader => serve_as_loader() catch _ { return 1 }
  }

  0
}

// Like `with_server`, for a scene that calls `switch_to`.
pub fn with_stand_ins(scenario: fn()) {
  scenarios.run(run_chosen_program, settings: admin_settings, scenario)
}

// Starts the program on the same data. It and the settings also apply to later starts.
pub fn switch_to(program: Program, settings: List<Text> = []) {
  start(settings + ["SCENE_PROGRAM={program.name}"])
}
