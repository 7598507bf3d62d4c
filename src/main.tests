// These tests run the real server on a simulated network, disk and clock.
import json
import server/scenarios { Reply, TestClient, kill, start }
import server/verbs { Verbs }
import ./scenes/helpers {
  admin, appoint, ask, Bank, column, give_role, id_of, is_admin, join, log_in, look_up, offers,
  on_team, open_bank, paged_queue, review, start_with_admin, up_to, withdraw,
}
import ./state { long_name, longest_chain }

const admin_settings: [Str] = ["ADMIN_NAME=boss", "ADMIN_PASSWORD=boss password"]

pub fn with_server(scenario: fn()) { scenarios.run(main, settings: admin_settings, scenario) }

// ## Data that the routes can't make: an earlier build's, and the largest package

const batch_size = 1000

// The store's rules still apply, so a team adds the releases and a reviewer the passes.
fn fill(caller: http.SignedIn<Text>, request: http.Request, first: Int) -> http.Response {
  database.write(request, caller, (saved, tx) => {
    for number in first..min(first + batch_size, longest_chain) {
      if saved.team_of(tx.user_id) is none {
        state.add_pass(edit saved, edit tx, number)
      } else {
        state.add_release(edit saved, edit tx, number)
      }
    }

    http.empty(204)
  })
}

fn save_old_offers(caller: http.SignedIn<Text>, request: http.Request) -> http.Response {
  database.write(request, caller, (saved, _) => {
    state.offer_the_way_around(edit saved)
    http.empty(204)
  })
}

// Like an earlier build, this adds an admin and leaves the others as they are.
fn serve_as_earlier_build() {
  with saved_state.Store = database.open() {
    members.add_admin_from_env("ADMIN_NAME", "ADMIN_PASSWORD", database, admin_role)
    http.serve("127.0.0.1", 8090, http.Config {}, sign_in, http.coded_errors, router => {
      router.write("POST /old-offers", save_old_offers)
    }, store: database.upkeep())
  }
}

// This adds the rows of the largest package, a batch at a time.
fn serve_as_loader() {
  with saved_state.Store = database.open() {
    http.serve("127.0.0.1", 8090, http.Config { cpu: 60s }, sign_in, http.coded_errors, router => {
      router.write("POST /fill/:first", fill)
    }, store: database.upkeep())
  }
}

pub type Program = this_build | earlier_build | loader

fn run_chosen_program() -> u8 {
  match Program.from_name(Env.get("PROGRAM") else "") else :this_build {
    :this_build => return main()
    :earlier_build => serve_as_earlier_build() catch _ { return 1 }
    :loader => serve_as_loader() catch _ { return 1 }
  }

  0
}

// Like `with_server`, for a scene that calls `switch_to`.
pub fn with_stand_ins(scenario: fn()) {
  scenarios.run(run_chosen_program, settings: admin_settings, scenario)
}

// Starts the program on the same data. It and the settings also apply to later starts.
pub fn switch_to(program: Program, settings: List<Text> = []) {
  start(settings + ["PROGRAM={program.name}"])
}

test "offers that went around a finding go through it after a start, and no status changes"
    with scenarios {
  with_stand_ins(() => {
    bank = open_bank()
    _ = ask(bank.cards, "1", "light")
    _ = ask(bank.cards, "2", "light", [("1", 50)])
    _ = ask(bank.cards, "3", "light", [("2", 10)])
    _ = review(bank.senior, "", "1", "deep")
    _ = review(bank.senior, "2", "3", "deep")
    _ = review(bank.senior, "1", "2", "standard", "finding")
    kill()
    switch_to(:earlier_build)
    expect bank.boss.post("/old-offers", "").status() == 204

    kill()
    switch_to(:this_build)
    expect column(bank, "/requests", "status") == ["trusted", "blocked", "open"]
    expect offers(bank.senior) == ["1>2 50 light x1", "2>3 10 standard x1"]
  })
}

test "an earlier build's two admins both stay, until a start names one of them" with scenarios {
  with_stand_ins(() => {
    switch_to(:earlier_build, ["ADMIN_NAME=chief", "ADMIN_PASSWORD=chief password"])
    switch_to(:this_build, ["ADMIN_NAME="])
    (boss, chief) = (admin(), log_in("chief").client)
    expect is_admin(boss) and is_admin(chief)

    start_with_admin("boss")
    expect is_admin(boss) and not is_admin(chief)
  })
}

// Ann has joined by herself. An earlier build only ever added admins.
const admin_names: List<Text> = ["", "boss", "chief", "CHIEF", "deputy", "ann"]

type AdminName = Int where 0 <= it <= 5

test "whatever the starts have been, the last admin that one named is the only admin" (
  starts: [(AdminName, Bool); 6],
) with scenarios {
  set_time_limit(120s)
  with_stand_ins(() => {
    var clients = Map<Text, TestClient>(), admins = Set<Text>()
    clients["ann"] = join("ann").client
    clients["boss"] = admin()
    admins.add("boss")
    for (choice, is_earlier_build) in starts {
      kill()
      name = admin_names[choice].lower_ascii()
      switch_to(if is_earlier_build { :earlier_build } else { :this_build }, [
        "ADMIN_NAME={admin_names[choice]}",
        "ADMIN_PASSWORD={name} password",
      ])

      is_new = not name.is_empty() and not clients.has(name)
      if is_new { admins.add(name) }
      if is_earlier_build {
        switch_to(:this_build, ["ADMIN_NAME="])
      } else if admins.has(name) {
        admins = Set.of([name])
      }

      if is_new { clients[name] = log_in(name).client }
      for other, client in clients { expect is_admin(client) == admins.has(other) }
    }
  })
}

// Leaves the real server running, with a package that's at its limits.
fn open_full_bank() -> Bank {
  bank = open_bank()
  kill()
  switch_to(:loader)
  for client in [bank.cards, bank.senior] {
    for first in 0..longest_chain by batch_size {
      expect client.post("/fill/{first}", "").status() == 204
    }
  }

  kill()
  switch_to(:this_build)
  bank
}

// A body about the link that leads to this release of the largest package.
fn long_link(number: Int) -> json.Writer {
  json.object()
    .put("package", long_name(0))
    .put("from", long_name(number - 1))
    .put("to", long_name(number))
}

fn review_long_link(bank: Bank, number: Int, verdict: Str) -> Reply {
  body = long_link(number).put("level", "deep").put("verdict", verdict).put("note", "a {verdict}")
  bank.senior.post("/reviews", body.finish())
}

// A scene counts CPU time in steps, and here it's like a machine that's a few times slower.
test "every route works on a package that's at its limits" with scenarios {
  set_time_limit(5m)
  with_stand_ins(() => {
    bank = open_full_bank()
    finding = review_long_link(bank, 1, "finding")
    expect finding.status() == 201 and withdraw(bank.senior, finding).status() == 200

    last = longest_chain - 1
    expect review_long_link(bank, last, "pass").status() == 201
    expect bank.senior.put("/links", long_link(last).put("lines", 2).finish()).status() == 204
    body = json.object()
      .put("package", long_name(0))
      .put("release", long_name(last))
      .put("level", "deep")
      .put("lines", 1_000_000_000)
    asked = bank.loans.post("/requests", body.finish())
    expect asked.status() == 201 and look_up(bank, asked).body == asked.body
    expect asked.int_at("chain.size") == longest_chain
    expect asked.int_at("chain.9001.review.fixes.size") == 20

    difference = "package={long_name(0)}&from={long_name(last - 2)}&to={long_name(last - 1)}"
    expect bank.senior.delete("/links?{difference}").status() == 204
    expect bank.loans.delete("/requests/{id_of(asked)}").status() == 204
    for list in ["/requests?", "/reviews?", "/queue?", "/links?package={long_name(0)}&"] {
      expect bank.senior.get("{list}limit=200").int_at("items.size") == 200
    }

    // An asker's queue has to get past all of that package's offers.
    al = appoint(bank.boss, "al", on_team("cards"))
    expect ask(al.client, "1", "deep", package: long_name(0)).status() == 201
    expect ask(bank.loans, "1", "deep").status() == 201
    give_role(bank.boss, al, up_to(:deep))
    expect paged_queue(al.client) == ["zlib >1"]
  })
}
