// These tests run the real server on a simulated network, disk and clock.
import json
import tasks
import server/access_test { Customer }
import server/request_search
import server/scenarios {
  Reply, TestClient, anonymous, count_writes_containing, day, kill, start, wait,
}
import server/two_worlds
import server/verbs { Verbs }
import ./scenes/helpers {
  admin, advises, appoint, ask, Bank, column, give_role, id_of, ids_of, is_admin, is_refused, join,
  links_at, log_in, look_up, offers, on_team, open_bank, open_desk, paged_queue, Release, review,
  stands, start_with_admin, status_of, up_to, withdraw, Write,
}
import ./state { long_name, longest_chain }

const admin_settings: [Str] = ["ADMIN_NAME=boss", "ADMIN_PASSWORD=boss password"]

pub fn with_server(scenario: fn()) { scenarios.run(main, settings: admin_settings, scenario) }

// ## Requests that are sent again

test "a request that's repeated under its key doesn't say trusted after a finding" with scenarios {
  with_server(() => {
    bank = open_bank()
    _ = ask(bank.loans, "1", "deep")
    _ = review(bank.senior, "", "1", "deep")
    team = bank.cards.with_header("idempotency-key", "zlib-1")
    first = ask(team, "1", "deep")
    expect first.status() == 201 and first.text_at("status") == "trusted"

    finding = review(bank.senior, "", "1", "deep", "finding")
    again = ask(team, "1", "deep")
    expect again.status() == 201 and id_of(again) == id_of(first)
    expect again.text_at("status") == "blocked" and again.json_at("finding") == finding.body
  })
}

test "a key is refused for another request, and once its sender has left the team" with scenarios {
  with_server(() => {
    boss = admin()
    mover = appoint(boss, "max", on_team("cards"))
    team = mover.client.with_header("idempotency-key", "zlib-1")
    expect ask(team, "1", "deep").status() == 201
    expect ask(team, "2", "deep").text_at("error") == "key_reused"

    _ = boss.delete("/people/{mover.id}/role")
    expect ask(team, "1", "deep").text_at("error") == "already_done"
  })
}

test "a request isn't repeated under its key once its sender is on another team" with scenarios {
  with_server(() => {
    bank = open_bank()
    cy = appoint(bank.boss, "cy", on_team("loans"))
    keyed = cy.client.with_header("idempotency-key", "xz-1")
    expect ask(keyed, "1", "deep", package: "xz").status() == 201

    give_role(bank.boss, cy, on_team("cards"))
    expect is_refused(ask(keyed, "1", "deep", package: "xz"), 409, "already_done")
    expect column(bank, "/requests", "team") == ["loans"]
  })
}

test "a reviewer's writes aren't answered again after any change of their role" with scenarios {
  with_server(() => {
    bank = open_bank()
    bo = appoint(bank.boss, "bo", up_to(:deep))
    _ = ask(bank.cards, "1", "deep")
    reviewing = bo.client.with_header("idempotency-key", "review")
    withdrawing = bo.client.with_header("idempotency-key", "withdrawal")
    given = review(reviewing, "", "1", "deep")
    expect review(reviewing, "", "1", "deep").body == given.body
    expect withdraw(withdrawing, given).status() == 200

    match each(some(up_to(:light)), some(on_team("cards")), none) {
      some(role) => give_role(bank.boss, bo, role)
      none => expect bank.boss.delete("/people/{bo.id}/role").status() == 204
    }

    for repeat in [review(reviewing, "", "1", "deep"), withdraw(withdrawing, given)] {
      expect is_refused(repeat, 409, "already_done")
    }

    expect column(bank, "/reviews", "id") == [id_of(given)]
  })
}

test "a repeat within seven days gets its first reply, and a later one is a new call"
    with scenarios {
  with_server(() => {
    (bank, al) = (open_bank(), join("al"))
    asked = ask(bank.loans, "1", "deep")
    pass = review(bank.senior.with_header("idempotency-key", "k"), "", "1", "deep")
    expect withdraw(bank.boss, pass).status() == 200
    give_role(bank.boss.with_header("idempotency-key", "r"), al, up_to(:deep))
    expect bank.boss.delete("/people/{al.id}/role").status() == 204

    for (gap, restarts) in [(25h, false), (day * 7 - 26h, true)] {
      wait(gap)
      if restarts { start([]) }
      again = review(log_in("sen").client.with_header("idempotency-key", "k"), "", "1", "deep")
      expect again.status() == 201 and again.body == pass.body
      give_role(admin().with_header("idempotency-key", "r"), al, up_to(:deep))
      expect column(bank, "/reviews", "id") == [id_of(pass)]
      expect status_of(bank, asked) == "open"
      expect is_refused(al.client.get("/requests"), 403, "no_role")
    }

    wait(25h)
    late = review(bank.senior.with_header("idempotency-key", "k"), "", "1", "deep")
    expect late.status() == 201 and id_of(late) != id_of(pass)
    expect status_of(bank, asked) == "trusted"
  })
}

type Hours = Int where 0 <= it < 7 * 24

test "every write's key lasts seven days, however often it's repeated meanwhile" (
  repeats: [(Hours, Bool); 2],
) with scenarios {
  set_time_limit(120s)
  with_server(() => {
    desk = open_desk()
    firsts = Write.all.map(write => desk.send(write, write.name))
    for first in firsts { expect first.status() < 300 }

    // Any write that's done again now gets another reply, or undoes one of these.
    give_role(desk.bank.boss, desk.al, on_team("cards"))
    _ = desk.bank.boss.put("/links", `{"package":"zlib","from":null,"to":"2","lines":6}`)

    var age = 0s
    ages = repeats.map(((hours, restarts)) => (1h * hours + 30m, restarts))
    for (next, restarts) in (ages + [(day * 7 - 1m, false), (day * 7 + 1m, false)]).sorted() {
      wait(next - age, jumps: 3)
      age = next
      if restarts { start([]) }
      for at, write in Write.all {
        before = desk.records()
        again = desk.send(write, write.name)
        is_same = again.status() == firsts[at].status() and again.body == firsts[at].body
        expect (is_same and desk.records() == before) == (age < day * 7)
      }
    }
  })
}

// A week's keys are kept in memory, and evidence can be thousands of times a request's size.
test "a request's key doesn't keep a copy of its evidence" with scenarios {
  with_server(() => {
    bank = open_bank()
    _ = ask(bank.cards, "1", "deep")
    _ = review(bank.senior, "", "1", "deep")
    before = count_writes_containing("a pass")
    expect ask(bank.cards.with_header("idempotency-key", "zlib-1"), "1", "deep").contains("a pass")
    expect count_writes_containing("a pass") == before
  })
}

// A `u8` picks one of the reviews that have been given.
type Event =
  | send(Release, has_key: Bool)
  | pass(Release)
  | find_fault(Release)
  | take_back(u8)
  | cancel(Release)
  | restart

fn count_requests(bank: Bank) -> Int { bank.boss.get("/requests").int_at("items.size") }

test "a request's reply is how it stands now, whatever has happened since its key was used" (
  events: [Event; 12],
) with scenarios {
  set_time_limit(120s)
  with_server(() => {
    bank = open_bank()
    var first_replies = Map<Release, Reply>(), latest = Map<Release, Reply>(), given = List<Reply>()
    for event in events {
      match event {
        :send(release, has_key) => {
          keyed = bank.cards.with_header("idempotency-key", "zlib-{release}")
          count = count_requests(bank)
          reply = ask(if has_key { keyed } else { bank.cards }, "{release}", "deep")
          if has_key and first_replies.get(release) is some(first) {
            // A repeat isn't done again, and gets 404 if its request has been canceled.
            now = look_up(bank, first)
            expect reply.body == now.body and count_requests(bank) == count
            expect reply.status() == if now.status() == 404 { 404 } else { first.status() }
          } else {
            expect reply.body == look_up(bank, reply).body
            if has_key { first_replies[release] = reply }
            latest[release] = reply
          }
        }
        :pass(release) | :find_fault(release) => if latest.has(release) {
          verdict = if event is :pass(_) { "pass" } else { "finding" }
          given.push(review(bank.senior, "", "{release}", "deep", verdict))
        }
        :take_back(choice) => if not given.is_empty() {
          expect withdraw(bank.senior, given.remove(Int(choice) % given.size)).status() == 200
        }
        :cancel(release) => if latest.get(release) is some(asked) {
          _ = bank.cards.delete("/requests/{id_of(asked)}")
        }
        :restart => {
          kill()
          start([])
        }
      }
    }
  })
}

// ## Races, failures and hostile requests

// `simulate` runs these many times. With `only: []`, just the order of the server's tasks changes.
test "of two passes that are withdrawn at once, exactly one reopens the request" with scenarios {
  with_server(() => {
    bank = open_bank()
    asked = ask(bank.cards, "1", "deep")
    passes = [review(bank.senior, "", "1", "deep"), review(bank.senior, "", "1", "deep")]
    reopened = simulate(
      only: [],
      () => tasks.map_index(2, i => withdraw(bank.senior, passes[i]).json_at("reopened")),
    )
    expect reopened.has("[]") and reopened.has(ids_of([asked]))
    expect offers(bank.senior) == [">1 1000 deep x1"]
  })
}

test "a pass, a finding and two requests that race leave the release blocked" with scenarios {
  with_server(() => {
    bank = open_bank()
    _ = ask(bank.cards, "1", "deep")
    statuses = simulate(only: [], () => tasks.map_index(4, i => match i {
      0 => review(bank.senior, "", "1", "deep").status()
      1 => review(bank.junior, "", "1", "light", "finding").status()
      else => ask(bank.loans, "1", "light").status()
    }))

    expect statuses.sorted() == [200, 201, 201, 201]
    expect bank.boss.get("/requests?status=blocked").int_at("items.size") == 2
    expect offers(bank.senior).is_empty()
  })
}

test "a fix that races with a new finding and a withdrawal never leaves a release trusted"
    with scenarios {
  with_server(() => {
    bank = open_bank()
    _ = ask(bank.cards, "1", "deep")
    asked = ask(bank.cards, "2", "deep", [("1", 10)])
    _ = review(bank.senior, "", "1", "deep")
    first = review(bank.senior, "", "1", "deep", "finding")
    kept = review(bank.senior, "", "1", "light", "finding")
    replies = simulate(only: [], () => tasks.map_index(3, i => match i {
      0 => review(bank.senior, "1", "2", "deep", fixes: [id_of(first), id_of(kept)])
      1 => review(bank.junior, "", "1", "light", "finding")
      else => withdraw(bank.senior, first)
    }))

    expect replies[0].status() == 201 or is_refused(replies[0], 409, "unknown_finding")
    expect replies[2].json_at("reopened") == "[]"
    expect stands(look_up(bank, asked), "open", 10)
    expect links_at(bank.senior.get("/queue"), "items") == ["1>2 {ids_of([kept, replies[1]])} []"]
  })
}

test "an answer that races with a new finding and a withdrawal names a fix of the finding it shows"
    with scenarios {
  with_server(() => {
    bank = open_bank()
    asked = ask(bank.cards, "1", "deep")
    faults = List.filled_by(2, _ => review(bank.senior, "", "1", "deep", "finding"))
    for at, release in ["2", "3"] {
      _ = ask(bank.loans, release, "deep", [("1", 10)])
      _ = review(bank.senior, "", release, "deep")
      _ = review(bank.senior, "1", release, "deep", fixes: [id_of(faults[at])])
    }

    replies = simulate(only: [], () => tasks.map_index(3, i => match i {
      0 => ask(bank.loans, "1", "deep")
      1 => withdraw(bank.senior, faults[0])
      else => review(bank.junior, "", "2", "light", "finding")
    }))

    told = replies[0]
    if told.text_at("finding.id") == id_of(faults[0]) {
      expect advises(told, "blocked", "2") or advises(told, "blocked", none)
    } else {
      expect advises(told, "blocked", "3")
    }

    expect advises(look_up(bank, asked), "blocked", "3")
  })
}

test "of a request and a pass that race with a change of role, at most one is taken"
    with scenarios {
  with_server(() => {
    bank = open_bank()
    al = appoint(bank.boss, "al", on_team("cards"))
    _ = ask(bank.cards, "1", "deep")
    statuses = simulate(only: [], () => tasks.map_index(3, i => match i {
      0 => ask(al.client, "1", "deep").status()
      1 => bank.boss.put("/people/{al.id}/role", up_to(:deep)).status()
      else => review(al.client, "", "1", "deep").status()
    }))

    expect (statuses[0], statuses[1], statuses[2]) is (200, 204, 403) | (403, 204, 201 | 403)
    expect review(al.client, "", "1", "deep").status() == if statuses[0] == 200 { 403 } else { 201 }
  })
}

test "a request that races with the loss of its sender's role is taken, or leaves no trace"
    with scenarios {
  with_server(() => {
    bank = open_bank()
    ann = appoint(bank.boss, "ann", on_team("cards"))
    (asked, _) = simulate(
      only: [],
      () => tasks.all(
        () => ask(ann.client, "1", "deep"),
        () => bank.boss.delete("/people/{ann.id}/role"),
      ),
    )

    is_taken = asked.status() == 201
    expect if is_taken { asked.body == look_up(bank, asked).body } else { asked.status() == 403 }
    expect column(bank, "/links?package=zlib", "to").size == if is_taken { 1 } else { 0 }
    _ = ask(bank.loans, "1", "deep")
    give_role(bank.boss, ann, up_to(:deep))
    expect review(ann.client, "", "1", "deep").status() == if is_taken { 403 } else { 201 }
  })
}

test "a request that races with a teammate's cancellation is taken and answered" with scenarios {
  with_server(() => {
    bank = open_bank()
    al = appoint(bank.boss, "al", on_team("cards")).client
    _ = ask(bank.loans, "1", "deep", lines: 500)
    first = ask(al, "2", "deep")
    (again, canceled) = simulate(
      only: [],
      () => tasks.all(
        () => ask(bank.cards, "2", "deep", [("1", 10)]),
        () => al.delete("/requests/{id_of(first)}"),
      ),
    )

    expect canceled.status() == 204 and again.status() is 200 | 201
    expect (again.status() == 200) == (id_of(again) == id_of(first))
    expect stands(again, "open", 510)
    expect column(bank, "/links?package=zlib", "from") == ["", "", "1"]
  })
}

// Takes away what writes rely on. It looks twice, to find a request that's only just been made.
fn clear_zlib(bank: Bank) {
  for _ in 0..2 {
    for id in column(bank, "/requests", "id") { _ = bank.boss.delete("/requests/{id}") }
  }

  for link in ["from=1&to=2", "from=&to=3"] { _ = bank.boss.delete("/links?package=zlib&{link}") }
}

// A key is saved in the same change as its write, and only this write has one.
test "whatever it races with, a write succeeds if it's saved, and saves nothing if it's refused"
    with scenarios {
  set_time_limit(120s)
  (write, loses_role) = (each(Write.all), each(false, true))
  with_server(() => {
    desk = open_desk()
    if write is :requests and each(false, true) { _ = ask(desk.bank.cards, "3", "deep") }
    sender = log_in(if write is :requests | :cancels { "cat" } else { "sen" })
    (reply, _) = simulate(
      only: [],
      () => tasks.all(
        () => desk.send(write, "key"),
        () => if loses_role {
          _ = desk.bank.boss.delete("/people/{sender.id}/role")
        } else {
          clear_zlib(desk.bank)
        },
      ),
    )

    is_saved = not scenarios.stored_rows("kit_keys_used").is_empty()
    expect if is_saved { reply.status() is 200..=204 } else { reply.status() is 403 | 404 | 409 }
    if is_saved and write is :requests { expect stands(reply, "open", 1000) }
  })
}

fn pass_with_key(bank: Bank, release: Int) -> Reply {
  review(bank.senior.with_header("idempotency-key", "key-{release}"), "", "{release}", "deep")
}

// Each run has a different fault: a crash, a power loss, a full disk or a failed sync.
test "whatever fails, a review is saved with all that follows from it, and only once"
    with scenarios {
  with_server(() => {
    bank = open_bank()
    for release in 0..2 { _ = ask(bank.cards, "{release}", "deep") }
    replies = simulate(() => tasks.map_index(2, release => pass_with_key(bank, release)))

    saved = bank.boss.get("/reviews")
    for reply in replies {
      if reply.end is :status(201) { expect saved.contains(id_of(reply)) }
    }

    trusted = bank.boss.get("/requests?status=trusted").int_at("items.size")
    expect trusted == saved.int_at("items.size") and offers(bank.senior).size == 2 - trusted

    for release in 0..2 { expect pass_with_key(bank, release).status() == 201 }
    expect bank.boss.get("/reviews").int_at("items.size") == 2
  })
}

// One team and its reviewers, with a request in each status.
fn set_up_customer(name: Str) -> Customer {
  boss = admin()
  team = appoint(boss, "{name}_team", on_team(name)).client
  senior = appoint(boss, "{name}_senior", up_to(:deep)).client
  junior = appoint(boss, "{name}_junior", up_to(:light)).client
  leaver = appoint(boss, "{name}_leaver", up_to(:deep))
  _ = boss.delete("/people/{leaver.id}/role")

  (first, second, third, fourth) = ("{name}1", "{name}2", "{name}3", "{name}4")
  _ = ask(team, first, "deep")
  _ = ask(team, second, "light", [(first, 10)])
  _ = ask(team, third, "standard", [(first, 30), (second, 10)])
  _ = senior.delete("/links?package=zlib&from={first}&to={third}")
  _ = team.delete("/requests/{id_of(ask(team, third, "deep"))}")
  for level in ["standard", "deep"] { _ = review(senior, "", first, level) }
  _ = withdraw(junior, review(junior, first, second, "light"))
  findings = ["light", "deep"].map(level => id_of(review(senior, second, third, level, "finding")))
  _ = ask(team, fourth, "light", [(third, 5)])
  _ = review(senior, third, fourth, "deep", fixes: findings)
  _ = senior.put("/links", `{"package":"zlib","from":null,"lines":1000,"to":"` + first + `"}`)
  _ = senior.get("/links?package=zlib")
  Customer {
    people: [senior, junior, team],
    staff: [boss],
    staff_only: ["/people/*"],
    refused: [
      (leaver.client, "/* except /join /login /logout /healthz"),
      (join("{name}_stranger").client, "/* except /join /login /logout /healthz"),
      (team, "/queue"),
      (team, "POST PUT /reviews/*"),
      (team, "PUT DELETE /links"),
      (senior, "POST DELETE /requests/*"),
    ],
  }
}

// This finds every route by itself, including any that's added later.
test "each route refuses those whose role doesn't allow it" with scenarios {
  set_time_limit(5m)
  access_test.run(with_server, set_up_customer, [:shared("/*")])
}

// Anyone can join, so what the bank uses and what's wrong with it are kept from such a member.
test "someone with no role can't tell that there's a request or a finding" with scenarios {
  set_time_limit(120s)
  two_worlds.run(with_server, worlds => {
    (bank, stranger) = (open_bank(), join("eve").client)
    _ = worlds.secretly(owner: bank.senior, outsiders: [stranger, anonymous()], () => {
      _ = ask(bank.cards, "1", "deep")
      _ = ask(bank.cards, "2", "deep", [("1", 10)])
      review(bank.senior, "1", "2", "deep", "finding")
    })

    _ = stranger.put("/links", `{"package":"zlib","from":"1","to":"2","lines":5}`)
    for from in ["", "1"] { _ = stranger.delete("/links?package=zlib&from={from}&to=2") }
    worlds.also_get(["/links?package=zlib", "/reviews?package=zlib", "/requests?status=blocked"])
  })
}

// This sends thousands of generated requests, and fails if one breaks a rule, panics or gets a 500.
test "no sequence of requests breaks a rule" (seed: request_search.Seed) with scenarios {
  request_search.run(with_server, seed, set_up_customer)
}

// ## Data that the routes can't make: an earlier build's, and the largest package

const batch_size = 1000

// The store's rules still apply, so a team adds the releases and a reviewer the passes.
fn fill(caller: http.SignedIn<Text>, request: http.Request, first: Int) -> http.Response {
  database.write(request, caller, (saved, tx) => {
    for number in first..min(first + batch_size, longest_chain) {
      if saved.team_of(tx.user_id) is none {
        state.add_pass(edit saved, edit tx, number)
      } else {
        state.add_release(edit saved, edit tx, number)
      }
    }

    http.empty(204)
  })
}

fn save_old_offers(caller: http.SignedIn<Text>, request: http.Request) -> http.Response {
  database.write(request, caller, (saved, _) => {
    state.offer_the_way_around(edit saved)
    http.empty(204)
  })
}

// Like an earlier build, this adds an admin and leaves the others as they are.
fn serve_as_earlier_build() {
  with saved_state.Store = database.open() {
    members.add_admin_from_env("ADMIN_NAME", "ADMIN_PASSWORD", database, admin_role)
    http.serve("127.0.0.1", 8090, http.Config {}, sign_in, http.coded_errors, router => {
      router.write("POST /old-offers", save_old_offers)
    }, store: database.upkeep())
  }
}

// This adds the rows of the largest package, a batch at a time.
fn serve_as_loader() {
  with saved_state.Store = database.open() {
    http.serve("127.0.0.1", 8090, http.Config { cpu: 60s }, sign_in, http.coded_errors, router => {
      router.write("POST /fill/:first", fill)
    }, store: database.upkeep())
  }
}

pub type Program = this_build | earlier_build | loader

fn run_chosen_program() -> u8 {
  match Program.from_name(Env.get("PROGRAM") else "") else :this_build {
    :this_build => return main()
    :earlier_build => serve_as_earlier_build() catch _ { return 1 }
    :loader => serve_as_loader() catch _ { return 1 }
  }

  0
}

// Like `with_server`, for a scene that calls `switch_to`.
pub fn with_stand_ins(scenario: fn()) {
  scenarios.run(run_chosen_program, settings: admin_settings, scenario)
}

// Starts the program on the same data. It and the settings also apply to later starts.
pub fn switch_to(program: Program, settings: List<Text> = []) {
  start(settings + ["PROGRAM={program.name}"])
}

test "offers that went around a finding go through it after a start, and no status changes"
    with scenarios {
  with_stand_ins(() => {
    bank = open_bank()
    _ = ask(bank.cards, "1", "light")
    _ = ask(bank.cards, "2", "light", [("1", 50)])
    _ = ask(bank.cards, "3", "light", [("2", 10)])
    _ = review(bank.senior, "", "1", "deep")
    _ = review(bank.senior, "2", "3", "deep")
    _ = review(bank.senior, "1", "2", "standard", "finding")
    kill()
    switch_to(:earlier_build)
    expect bank.boss.post("/old-offers", "").status() == 204

    kill()
    switch_to(:this_build)
    expect column(bank, "/requests", "status") == ["trusted", "blocked", "open"]
    expect offers(bank.senior) == ["1>2 50 light x1", "2>3 10 standard x1"]
  })
}

test "an earlier build's two admins both stay, until a start names one of them" with scenarios {
  with_stand_ins(() => {
    switch_to(:earlier_build, ["ADMIN_NAME=chief", "ADMIN_PASSWORD=chief password"])
    switch_to(:this_build, ["ADMIN_NAME="])
    (boss, chief) = (admin(), log_in("chief").client)
    expect is_admin(boss) and is_admin(chief)

    start_with_admin("boss")
    expect is_admin(boss) and not is_admin(chief)
  })
}

// Ann has joined by herself. An earlier build only ever added admins.
const admin_names: List<Text> = ["", "boss", "chief", "CHIEF", "deputy", "ann"]

type AdminName = Int where 0 <= it <= 5

test "whatever the starts have been, the last admin that one named is the only admin" (
  starts: [(AdminName, Bool); 6],
) with scenarios {
  set_time_limit(120s)
  with_stand_ins(() => {
    var clients = Map<Text, TestClient>(), admins = Set<Text>()
    clients["ann"] = join("ann").client
    clients["boss"] = admin()
    admins.add("boss")
    for (choice, is_earlier_build) in starts {
      kill()
      name = admin_names[choice].lower_ascii()
      switch_to(if is_earlier_build { :earlier_build } else { :this_build }, [
        "ADMIN_NAME={admin_names[choice]}",
        "ADMIN_PASSWORD={name} password",
      ])

      is_new = not name.is_empty() and not clients.has(name)
      if is_new { admins.add(name) }
      if is_earlier_build {
        switch_to(:this_build, ["ADMIN_NAME="])
      } else if admins.has(name) {
        admins = Set.of([name])
      }

      if is_new { clients[name] = log_in(name).client }
      for other, client in clients { expect is_admin(client) == admins.has(other) }
    }
  })
}

// Leaves the real server running, with a package that's at its limits.
fn open_full_bank() -> Bank {
  bank = open_bank()
  kill()
  switch_to(:loader)
  for client in [bank.cards, bank.senior] {
    for first in 0..longest_chain by batch_size {
      expect client.post("/fill/{first}", "").status() == 204
    }
  }

  kill()
  switch_to(:this_build)
  bank
}

// A body about the link that leads to this release of the largest package.
fn long_link(number: Int) -> json.Writer {
  json.object()
    .put("package", long_name(0))
    .put("from", long_name(number - 1))
    .put("to", long_name(number))
}

fn review_long_link(bank: Bank, number: Int, verdict: Str) -> Reply {
  body = long_link(number).put("level", "deep").put("verdict", verdict).put("note", "a {verdict}")
  bank.senior.post("/reviews", body.finish())
}

// A scene counts CPU time in steps, and here it's like a machine that's a few times slower.
test "every route works on a package that's at its limits" with scenarios {
  set_time_limit(5m)
  with_stand_ins(() => {
    bank = open_full_bank()
    finding = review_long_link(bank, 1, "finding")
    expect finding.status() == 201 and withdraw(bank.senior, finding).status() == 200

    last = longest_chain - 1
    expect review_long_link(bank, last, "pass").status() == 201
    expect bank.senior.put("/links", long_link(last).put("lines", 2).finish()).status() == 204
    body = json.object()
      .put("package", long_name(0))
      .put("release", long_name(last))
      .put("level", "deep")
      .put("lines", 1_000_000_000)
    asked = bank.loans.post("/requests", body.finish())
    expect asked.status() == 201 and look_up(bank, asked).body == asked.body
    expect asked.int_at("chain.size") == longest_chain
    expect asked.int_at("chain.9001.review.fixes.size") == 20

    difference = "package={long_name(0)}&from={long_name(last - 2)}&to={long_name(last - 1)}"
    expect bank.senior.delete("/links?{difference}").status() == 204
    expect bank.loans.delete("/requests/{id_of(asked)}").status() == 204
    for list in ["/requests?", "/reviews?", "/queue?", "/links?package={long_name(0)}&"] {
      expect bank.senior.get("{list}limit=200").int_at("items.size") == 200
    }

    // An asker's queue has to get past all of that package's offers.
    al = appoint(bank.boss, "al", on_team("cards"))
    expect ask(al.client, "1", "deep", package: long_name(0)).status() == 201
    expect ask(bank.loans, "1", "deep").status() == 201
    give_role(bank.boss, al, up_to(:deep))
    expect paged_queue(al.client) == ["zlib >1"]
  })
}
