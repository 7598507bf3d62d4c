// The package with the longest chain. test/largest.py times large packages on the built server.
import json
import server/scenarios { Reply, kill }
import /src/main { batch_size, switch_to, with_stand_ins }
import /src/state { long_name, longest_chain }
import ./helpers {
  appoint, ask, Bank, give_role, id_of, look_up, on_team, open_bank, paged_queue, up_to, withdraw,
}

// Leaves the real server running, with a package that's at its limits.
fn open_full_bank() -> Bank {
  bank = open_bank()
  kill()
  switch_to(:loader)
  for client in [bank.cards, bank.senior] {
    for first in 0..longest_chain by batch_size {
      expect client.post("/fill/{first}", "").status() == 204
    }
  }

  kill()
  switch_to(:this_build)
  bank
}

// A body about the link that leads to this release of the largest package.
fn long_link(number: Int) -> json.Writer {
  json.object()
    .put("package", long_name(0))
    .put("from", long_name(number - 1))
    .put("to", long_name(number))
}

fn review_long_link(bank: Bank, number: Int, verdict: Str) -> Reply {
  body = long_link(number).put("level", "deep").put("verdict", verdict).put("note", "a {verdict}")
  bank.senior.post("/reviews", body.finish())
}

// A scene counts CPU time in steps, and here it's like a machine that's a few times slower.
test "every route works on a package that's at its limits" with scenarios {
  set_time_limit(5m)
  with_stand_ins(() => {
    bank = open_full_bank()
    finding = review_long_link(bank, 1, "finding")
    expect finding.status() == 201 and withdraw(bank.senior, finding).status() == 200

    last = longest_chain - 1
    expect review_long_link(bank, last, "pass").status() == 201
    expect bank.senior.put("/links", long_link(last).put("lines", 2).finish()).status() == 204
    body = json.object()
      .put("package", long_name(0))
      .put("release", long_name(last))
      .put("level", "deep")
      .put("lines", 1_000_000_000)
    asked = bank.loans.post("/requests", body.finish())
    expect asked.status() == 201 and look_up(bank, asked).body == asked.body
    expect asked.int_at("chain.size") == longest_chain
    expect asked.int_at("chain.9001.review.fixes.size") == 20

    difference = "package={long_name(0)}&from={long_name(last - 2)}&to={long_name(last - 1)}"
    expect bank.senior.delete("/links?{difference}").status() == 204
    expect bank.loans.delete("/requests/{id_of(asked)}").status() == 204
    for list in ["/requests?", "/reviews?", "/queue?", "/links?package={long_name(0)}&"] {
      expect bank.senior.get("{list}limit=200").int_at("items.size") == 200
    }

    // An asker's queue has to get past all of that package's offers.
    al = appoint(bank.boss, "al", on_team("cards"))
    expect ask(al.client, "1", "deep", package: long_name(0)).status() == 201
    expect ask(bank.loans, "1", "deep").status() == 201
    give_role(bank.boss, al, up_to(:deep))
    expect paged_queue(al.client) == ["zlib >1"]
  })
}
