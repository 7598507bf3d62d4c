// The release that a blocked team is told to use.
import server/scenarios { Reply, TestClient, kill, start }
import /src/main { with_server }
import ./helpers { advises, ask, id_of, ids_of, look_up, open_bank, review, withdraw }

fn ask_yaml(team: TestClient, release: Str, differences: [(Text, Int)] = []) -> Reply {
  ask(team, release, "standard", differences, "yaml")
}

test "a blocked team is told which release to use, as fixes come and go" with scenarios {
  with_server(() => {
    bank = open_bank()
    (ann, cy, bo) = (bank.cards, bank.loans, bank.senior)

    // There's nothing to name for an open or a trusted request, or before there's a fix.
    with_key = ann.with_header("idempotency-key", "k1")
    one = ask_yaml(with_key, "1")
    expect advises(one, "open", none)
    _ = review(bo, "", "1", "deep", package: "yaml")
    expect advises(look_up(bank, one), "trusted", none)
    a = review(bo, "", "1", "deep", "finding", "yaml")
    expect advises(look_up(bank, one), "blocked", none)

    // A pass only names its release if it lists the finding. That makes no request for the team.
    two = ask_yaml(cy, "2", [("1", 10)])
    expect review(bo, "1", "2", "deep", package: "yaml").status() == 201
    expect advises(look_up(bank, one), "blocked", none)
    p = review(bo, "1", "2", "deep", package: "yaml", fixes: [id_of(a)])
    told = ann.get("/requests/{id_of(one)}")
    expect advises(told, "blocked", "2")
    expect told.json_at("finding") == a.body and told.json_at("chain") == "null"
    expect advises(look_up(bank, two), "trusted", none)
    expect ann.get("/requests?team=cards").int_at("items.size") == 1

    // Of two fixes, the older is named.
    patch = ask_yaml(cy, "1.1", [("1", 4)])
    q = review(bo, "1", "1.1", "deep", package: "yaml", fixes: [id_of(a)])
    expect advises(look_up(bank, one), "blocked", "2")

    // It outlasts the fixed release's request and a restart. Any team is told, but no list has it.
    expect cy.delete("/requests/{id_of(two)}").status() == 204
    kill()
    start([])
    expect advises(look_up(bank, one), "blocked", "2")
    same = ask_yaml(cy, "1")
    expect same.status() == 201 and same.json_at("finding") == a.body
    expect advises(same, "blocked", "2")
    listed = ann.get("/requests")
    expect listed.int_at("items.size") == 3 and not listed.contains("use_instead")

    // Once that fix is withdrawn the next is named, even to a repeat under a key.
    expect withdraw(bo, p).json_at("reopened") == "[]"
    expect advises(look_up(bank, one), "blocked", "1.1")
    repeated = ask_yaml(with_key, "1")
    expect repeated.status() == 201 and advises(repeated, "blocked", "1.1")

    // With every fix withdrawn there's none, until a new one is given.
    expect withdraw(bo, q).json_at("reopened") == ids_of([patch])
    expect advises(look_up(bank, one), "blocked", none)
    _ = review(bo, "1", "2", "deep", package: "yaml", fixes: [id_of(a)])
    expect advises(look_up(bank, one), "blocked", "2")

    // A fix says nothing about another package.
    toml = ask(ann, "1", "standard", [], "toml")
    _ = review(bo, "", "1", "deep", "finding", "toml")
    expect advises(look_up(bank, toml), "blocked", none)
    expect advises(look_up(bank, one), "blocked", "2")

    // With the finding withdrawn, the requests are trusted and need no other release.
    expect withdraw(bo, a).json_at("reopened") == "[]"
    for asked in [one, same] { expect advises(look_up(bank, asked), "trusted", none) }
  })
}

test "a team isn't told to use a release that has a finding of its own" with scenarios {
  with_server(() => {
    bank = open_bank()
    asked = ask(bank.cards, "1", "standard")
    _ = review(bank.senior, "", "1", "deep")
    fault = id_of(review(bank.senior, "", "1", "deep", "finding"))
    for release in ["2", "3"] {
      _ = ask(bank.loans, release, "standard", [("1", 10)])
      _ = review(bank.senior, "1", release, "deep", fixes: [fault])
    }

    against_two = review(bank.junior, "", "2", "light", "finding")
    expect advises(look_up(bank, asked), "blocked", "3")
    _ = review(bank.junior, "1", "3", "light", "finding")
    expect advises(look_up(bank, asked), "blocked", none)
    _ = withdraw(bank.junior, against_two)
    expect advises(look_up(bank, asked), "blocked", "2")
  })
}

test "a team isn't told to use a release until it has a chain at the request's level"
    with scenarios {
  with_server(() => {
    bank = open_bank()
    (light, deep) = (ask(bank.cards, "1", "light"), ask(bank.cards, "1", "deep"))
    _ = ask(bank.loans, "2", "light", [("1", 10)])
    fault = id_of(review(bank.junior, "", "1", "light", "finding"))
    expect review(bank.junior, "1", "2", "light", fixes: [fault]).status() == 201

    // Nobody has passed what the two releases share.
    expect advises(look_up(bank, light), "blocked", none)
    _ = review(bank.senior, "", "1", "deep")
    expect advises(look_up(bank, light), "blocked", "2")
    expect advises(look_up(bank, deep), "blocked", none)

    // Release 2 may still have this fault.
    _ = review(bank.senior, "", "1", "deep", "finding")
    expect advises(look_up(bank, light), "blocked", none)

    // Any chain will do, and it needn't go through the fix.
    _ = review(bank.senior, "", "2", "deep")
    for asked in [light, deep] { expect advises(look_up(bank, asked), "blocked", "2") }
  })
}

test "the release to use goes by the finding that's shown" with scenarios {
  with_server(() => {
    bank = open_bank()
    asked = ask(bank.cards, "1", "deep")
    shown = review(bank.senior, "", "1", "deep", "finding")
    later = review(bank.senior, "", "1", "deep", "finding")
    _ = ask(bank.loans, "2", "deep", [("1", 10)])
    _ = review(bank.senior, "", "2", "deep")
    _ = review(bank.senior, "1", "2", "deep", fixes: [id_of(later)])
    expect advises(look_up(bank, asked), "blocked", none)
    _ = withdraw(bank.senior, shown)
    expect advises(look_up(bank, asked), "blocked", "2")
  })
}
