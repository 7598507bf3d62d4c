// Checks that find the routes by themselves, and so cover any that's added later.
import server/access_test { Customer }
import server/request_search
import server/scenarios { anonymous }
import server/two_worlds
import /src/main { with_server }
import ./helpers { admin, appoint, ask, id_of, join, on_team, open_bank, review, up_to, withdraw }

// One team and its reviewers, with a request in each status.
fn set_up_customer(name: Str) -> Customer {
  boss = admin()
  team = appoint(boss, "{name}_team", on_team(name)).client
  senior = appoint(boss, "{name}_senior", up_to(:deep)).client
  junior = appoint(boss, "{name}_junior", up_to(:light)).client
  leaver = appoint(boss, "{name}_leaver", up_to(:deep))
  _ = boss.delete("/people/{leaver.id}/role")

  (first, second, third, fourth) = ("{name}1", "{name}2", "{name}3", "{name}4")
  _ = ask(team, first, "deep")
  _ = ask(team, second, "light", [(first, 10)])
  _ = ask(team, third, "standard", [(first, 30), (second, 10)])
  _ = senior.delete("/links?package=zlib&from={first}&to={third}")
  _ = team.delete("/requests/{id_of(ask(team, third, "deep"))}")
  for level in ["standard", "deep"] { _ = review(senior, "", first, level) }
  _ = withdraw(junior, review(junior, first, second, "light"))
  findings = ["light", "deep"].map(level => id_of(review(senior, second, third, level, "finding")))
  _ = ask(team, fourth, "light", [(third, 5)])
  _ = review(senior, third, fourth, "deep", fixes: findings)
  _ = senior.put("/links", `{"package":"zlib","from":null,"lines":1000,"to":"` + first + `"}`)
  _ = senior.get("/links?package=zlib")
  Customer {
    people: [senior, junior, team],
    staff: [boss],
    staff_only: ["/people/*"],
    refused: [
      (leaver.client, "/* except /join /login /logout /healthz"),
      (join("{name}_stranger").client, "/* except /join /login /logout /healthz"),
      (team, "/queue"),
      (team, "POST PUT /reviews/*"),
      (team, "PUT DELETE /links"),
      (senior, "POST DELETE /requests/*"),
    ],
  }
}

test "each route refuses those whose role doesn't allow it" with scenarios {
  set_time_limit(5m)
  access_test.run(with_server, set_up_customer, [:shared("/*")])
}

// Anyone can join, so what the bank uses and what's wrong with it are kept from such a member.
test "someone with no role can't tell that there's a request or a finding" with scenarios {
  set_time_limit(120s)
  two_worlds.run(with_server, worlds => {
    (bank, stranger) = (open_bank(), join("eve").client)
    _ = worlds.secretly(owner: bank.senior, outsiders: [stranger, anonymous()], () => {
      _ = ask(bank.cards, "1", "deep")
      _ = ask(bank.cards, "2", "deep", [("1", 10)])
      review(bank.senior, "1", "2", "deep", "finding")
    })

    _ = stranger.put("/links", `{"package":"zlib","from":"1","to":"2","lines":5}`)
    for from in ["", "1"] { _ = stranger.delete("/links?package=zlib&from={from}&to=2") }
    worlds.also_get(["/links?package=zlib", "/reviews?package=zlib", "/requests?status=blocked"])
  })
}

// This sends thousands of generated requests, and fails if one breaks a rule, panics or gets a 500.
test "no sequence of requests breaks a rule" (seed: request_search.Seed) with scenarios {
  request_search.run(with_server, seed, set_up_customer)
}
