// Someone who has asked for a package can't pass it, if they're later made a reviewer.
import server/scenarios { kill, start }
import /src/levels { Level }
import /src/main { with_server }
import ./helpers {
  appoint, ask, Bank, column, give_role, id_of, is_refused, join, on_team, open_bank, paged_queue,
  Person, Release, review, status_of, up_to, withdraw,
}

test "someone who joined a request can't pass its package, but can pass a teammate's"
    with scenarios {
  with_server(() => {
    bank = open_bank()
    al = appoint(bank.boss, "al", on_team("cards"))
    zlib = ask(bank.cards, "1", "deep")
    expect zlib.status() == 201 and ask(al.client, "1", "deep").status() == 200
    curl = ask(bank.cards, "1", "deep", package: "curl")
    give_role(bank.boss, al, up_to(:deep))

    expect is_refused(review(al.client, "", "1", "deep"), 403, "own_request")
    expect status_of(bank, zlib) == "open"
    expect paged_queue(al.client) == ["curl >1"]
    expect paged_queue(bank.senior) == ["curl >1", "zlib >1"]
    expect review(al.client, "", "1", "deep", package: "curl").status() == 201
    expect status_of(bank, curl) == "trusted"
  })
}

test "an asker is barred from every link after a cancellation and a restart, but may find fault"
    with scenarios {
  with_server(() => {
    bank = open_bank()
    al = appoint(bank.boss, "al", on_team("cards"))
    first = ask(al.client, "1", "deep")
    give_role(bank.boss, al, up_to(:deep))
    expect bank.cards.delete("/requests/{id_of(first)}").status() == 204
    kill()
    start([])

    second = ask(bank.loans, "2", "deep", [("1", 40)])
    for from in ["1", "7"] {
      expect is_refused(review(al.client, from, "2", "deep"), 403, "own_request")
    }

    expect paged_queue(al.client).is_empty()
    expect review(al.client, "", "2", "deep", "finding").status() == 201
    expect status_of(bank, second) == "blocked"
  })
}

test "a refused request bars nobody, and takes no place in a page" with scenarios {
  with_server(() => {
    bank = open_bank()
    ann = appoint(bank.boss, "ann", on_team("cards"))
    for package in ["curl", "zlib"] { _ = ask(ann.client, "1", "deep", package: package) }
    _ = ask(bank.loans, "2", "deep", [("1.0", 40), ("1.1", 40)], "yaml")
    expect ask(ann.client, "2", "deep", [("1.0", 40), ("1.1", 41)], "yaml").status() == 409
    give_role(bank.boss, ann, up_to(:deep))

    expect paged_queue(ann.client, limit: 1) == ["yaml >2"]
    expect review(ann.client, "", "2", "deep", package: "yaml").status() == 201
  })
}

test "a pass that was given before asking still counts" with scenarios {
  with_server(() => {
    bank = open_bank()
    al = appoint(bank.boss, "al", up_to(:deep))
    _ = ask(bank.loans, "1", "deep")
    given = review(al.client, "", "1", "deep")
    give_role(bank.boss, al, on_team("cards"))
    asked = ask(al.client, "1", "deep")
    expect asked.text_at("status") == "trusted" and asked.json_at("chain.0.review") == given.body

    give_role(bank.boss, al, up_to(:deep))
    expect withdraw(al.client, given).status() == 200
  })
}

type Who = Int where 0 <= it <= 1
type Package = curl | zlib | zlibx  // One's name begins with another's.

// A request whose size is wrong is refused. A `u8` picks one of the requests.
type Deed =
  | asks(Who, Package, Release, Level, is_size_wrong: Bool)
  | passes(Who, Package, Release, Level)
  | finds_fault(Who, Package, Release, Level)
  | reads_queue(Who)
  | leaves(Who)
  | cancels(u8)
  | restarts

// They're offered all that's offered to someone who never asked, apart from their own packages.
fn check_queue(bank: Bank, person: Person, asked: Set<Text>) {
  give_role(bank.boss, person, up_to(:deep))
  due = paged_queue(bank.senior, 200).filter(offer => not asked.has(offer.cut(' ').0))
  for limit in [1, 3] { expect paged_queue(person.client, limit) == due }
}

// Two teammates are given whichever role their next deed takes.
test "whatever has happened, just those who asked for a package can't pass it or be offered it" (
  deeds: [Deed; 40],
) with scenarios {
  set_time_limit(120s)
  with_server(() => {
    bank = open_bank()
    people = [join("ann"), join("al")]
    for package in Package.all {
      for release in ["0", "1"] { _ = ask(bank.loans, release, "light", package: package.name) }
    }

    var asked = [Set<Text>(), Set<Text>()]
    for deed in deeds {
      match deed {
        :asks(who, package, release, level, is_size_wrong) => {
          give_role(bank.boss, people[who], on_team("loans"))
          lines = if is_size_wrong { 999 } else { 1000 }
          reply = ask(people[who].client, "{release}", level.name, [], package.name, lines)
          expect (reply.status() is 200 | 201) == not is_size_wrong
          if not is_size_wrong { asked[who].add(package.name) }
        }
        :passes(who, package, release, level) | :finds_fault(who, package, release, level) => {
          give_role(bank.boss, people[who], up_to(:standard))
          verdict = if deed is :passes(_, _, _, _) { "pass" } else { "finding" }
          reply = review(people[who].client, "", "{release}", level.name, verdict, package.name)
          if level is :deep {
            expect is_refused(reply, 403, "not_qualified")
          } else if verdict == "pass" and asked[who].has(package.name) {
            expect is_refused(reply, 403, "own_request")
          } else {
            expect reply.status() == 201
          }
        }
        :reads_queue(who) => check_queue(bank, people[who], asked[who])
        :leaves(who) => _ = bank.boss.delete("/people/{people[who].id}/role")
        :cancels(choice) => {
          ids = column(bank, "/requests", "id")
          if not ids.is_empty() {
            _ = bank.boss.delete("/requests/{ids[Int(choice) % ids.size]}")
          }
        }
        :restarts => {
          kill()
          start([])
        }
      }
    }

    for who, person in people {
      check_queue(bank, person, asked[who])
      for package in Package.all {
        reply = review(person.client, "", "0", "deep", package: package.name)
        expect reply.status() == if asked[who].has(package.name) { 403 } else { 201 }
      }
    }
  })
}
