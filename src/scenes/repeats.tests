// Writes that are sent again under an idempotency key.
import server/scenarios { Reply, count_writes_containing, day, kill, start, wait }
import /src/main { with_server }
import ./helpers {
  admin, appoint, ask, Bank, column, give_role, id_of, is_refused, join, log_in, look_up, on_team,
  open_bank, open_desk, Release, review, status_of, up_to, withdraw, Write,
}

test "a request that's repeated under its key doesn't say trusted after a finding" with scenarios {
  with_server(() => {
    bank = open_bank()
    _ = ask(bank.loans, "1", "deep")
    _ = review(bank.senior, "", "1", "deep")
    team = bank.cards.with_header("idempotency-key", "zlib-1")
    first = ask(team, "1", "deep")
    expect first.status() == 201 and first.text_at("status") == "trusted"

    finding = review(bank.senior, "", "1", "deep", "finding")
    again = ask(team, "1", "deep")
    expect again.status() == 201 and id_of(again) == id_of(first)
    expect again.text_at("status") == "blocked" and again.json_at("finding") == finding.body
  })
}

test "a key is refused for another request, and once its sender has left the team" with scenarios {
  with_server(() => {
    boss = admin()
    mover = appoint(boss, "max", on_team("cards"))
    team = mover.client.with_header("idempotency-key", "zlib-1")
    expect ask(team, "1", "deep").status() == 201
    expect ask(team, "2", "deep").text_at("error") == "key_reused"

    _ = boss.delete("/people/{mover.id}/role")
    expect ask(team, "1", "deep").text_at("error") == "already_done"
  })
}

test "a request isn't repeated under its key once its sender is on another team" with scenarios {
  with_server(() => {
    bank = open_bank()
    cy = appoint(bank.boss, "cy", on_team("loans"))
    keyed = cy.client.with_header("idempotency-key", "xz-1")
    expect ask(keyed, "1", "deep", package: "xz").status() == 201

    give_role(bank.boss, cy, on_team("cards"))
    expect is_refused(ask(keyed, "1", "deep", package: "xz"), 409, "already_done")
    expect column(bank, "/requests", "team") == ["loans"]
  })
}

test "a reviewer's writes aren't answered again after any change of their role" with scenarios {
  with_server(() => {
    bank = open_bank()
    bo = appoint(bank.boss, "bo", up_to(:deep))
    _ = ask(bank.cards, "1", "deep")
    reviewing = bo.client.with_header("idempotency-key", "review")
    withdrawing = bo.client.with_header("idempotency-key", "withdrawal")
    given = review(reviewing, "", "1", "deep")
    expect review(reviewing, "", "1", "deep").body == given.body
    expect withdraw(withdrawing, given).status() == 200

    match each(some(up_to(:light)), some(on_team("cards")), none) {
      some(role) => give_role(bank.boss, bo, role)
      none => expect bank.boss.delete("/people/{bo.id}/role").status() == 204
    }

    for repeat in [review(reviewing, "", "1", "deep"), withdraw(withdrawing, given)] {
      expect is_refused(repeat, 409, "already_done")
    }

    expect column(bank, "/reviews", "id") == [id_of(given)]
  })
}

test "a repeat within seven days gets its first reply, and a later one is a new call"
    with scenarios {
  with_server(() => {
    (bank, al) = (open_bank(), join("al"))
    asked = ask(bank.loans, "1", "deep")
    pass = review(bank.senior.with_header("idempotency-key", "k"), "", "1", "deep")
    expect withdraw(bank.boss, pass).status() == 200
    give_role(bank.boss.with_header("idempotency-key", "r"), al, up_to(:deep))
    expect bank.boss.delete("/people/{al.id}/role").status() == 204

    for (gap, restarts) in [(25h, false), (day * 7 - 26h, true)] {
      wait(gap)
      if restarts { start([]) }
      again = review(log_in("sen").client.with_header("idempotency-key", "k"), "", "1", "deep")
      expect again.status() == 201 and again.body == pass.body
      give_role(admin().with_header("idempotency-key", "r"), al, up_to(:deep))
      expect column(bank, "/reviews", "id") == [id_of(pass)]
      expect status_of(bank, asked) == "open"
      expect is_refused(al.client.get("/requests"), 403, "no_role")
    }

    wait(25h)
    late = review(bank.senior.with_header("idempotency-key", "k"), "", "1", "deep")
    expect late.status() == 201 and id_of(late) != id_of(pass)
    expect status_of(bank, asked) == "trusted"
  })
}

type Hours = Int where 0 <= it < 7 * 24

test "every write's key lasts seven days, however often it's repeated meanwhile" (
  repeats: [(Hours, Bool); 2],
) with scenarios {
  set_time_limit(120s)
  with_server(() => {
    desk = open_desk()
    firsts = Write.all.map(write => desk.send(write, write.name))
    for first in firsts { expect first.status() < 300 }

    // Any write that's done again now gets another reply, or undoes one of these.
    give_role(desk.bank.boss, desk.al, on_team("cards"))
    _ = desk.bank.boss.put("/links", `{"package":"zlib","from":null,"to":"2","lines":6}`)

    var age = 0s
    ages = repeats.map(((hours, restarts)) => (1h * hours + 30m, restarts))
    for (next, restarts) in (ages + [(day * 7 - 1m, false), (day * 7 + 1m, false)]).sorted() {
      wait(next - age, jumps: 3)
      age = next
      if restarts { start([]) }
      for at, write in Write.all {
        before = desk.records()
        again = desk.send(write, write.name)
        is_same = again.status() == firsts[at].status() and again.body == firsts[at].body
        expect (is_same and desk.records() == before) == (age < day * 7)
      }
    }
  })
}

// A week's keys are kept in memory, and evidence can be thousands of times a request's size.
test "a request's key doesn't keep a copy of its evidence" with scenarios {
  with_server(() => {
    bank = open_bank()
    _ = ask(bank.cards, "1", "deep")
    _ = review(bank.senior, "", "1", "deep")
    before = count_writes_containing("a pass")
    expect ask(bank.cards.with_header("idempotency-key", "zlib-1"), "1", "deep").contains("a pass")
    expect count_writes_containing("a pass") == before
  })
}

// A `u8` picks one of the reviews that have been given.
type Event =
  | send(Release, has_key: Bool)
  | pass(Release)
  | find_fault(Release)
  | take_back(u8)
  | cancel(Release)
  | restart

fn count_requests(bank: Bank) -> Int { bank.boss.get("/requests").int_at("items.size") }

test "a request's reply is how it stands now, whatever has happened since its key was used" (
  events: [Event; 12],
) with scenarios {
  set_time_limit(120s)
  with_server(() => {
    bank = open_bank()
    var first_replies = Map<Release, Reply>(), latest = Map<Release, Reply>(), given = List<Reply>()
    for event in events {
      match event {
        :send(release, has_key) => {
          keyed = bank.cards.with_header("idempotency-key", "zlib-{release}")
          count = count_requests(bank)
          reply = ask(if has_key { keyed } else { bank.cards }, "{release}", "deep")
          if has_key and first_replies.get(release) is some(first) {
            // A repeat isn't done again, and gets 404 if its request has been canceled.
            now = look_up(bank, first)
            expect reply.body == now.body and count_requests(bank) == count
            expect reply.status() == if now.status() == 404 { 404 } else { first.status() }
          } else {
            expect reply.body == look_up(bank, reply).body
            if has_key { first_replies[release] = reply }
            latest[release] = reply
          }
        }
        :pass(release) | :find_fault(release) => if latest.has(release) {
          verdict = if event is :pass(_) { "pass" } else { "finding" }
          given.push(review(bank.senior, "", "{release}", "deep", verdict))
        }
        :take_back(choice) => if not given.is_empty() {
          expect withdraw(bank.senior, given.remove(Int(choice) % given.size)).status() == 200
        }
        :cancel(release) => if latest.get(release) is some(asked) {
          _ = bank.cards.delete("/requests/{id_of(asked)}")
        }
        :restart => {
          kill()
          start([])
        }
      }
    }
  })
}
