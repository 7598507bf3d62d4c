// Correcting a link's size, and removing a link.
import server/scenarios
import /src/main { with_server }
import ./helpers {
  ask, column, id_of, is_refused, is_refused_for, look_up, offers, open_bank, Release, review,
  stands, withdraw,
}

test "correcting a size that was understated moves the chain" with scenarios {
  with_server(() => {
    bank = open_bank()
    _ = ask(bank.cards, "1", "deep")
    _ = review(bank.senior, "", "1", "deep")
    _ = ask(bank.cards, "2", "deep", [("1", 10)])
    correction = `{"package":"zlib","from":"1","to":"2","lines":1001}`
    expect bank.cards.put("/links", correction).status() == 403
    expect bank.junior.put("/links", correction.replace("zlib", "other")).status() == 409
    expect bank.junior.put("/links", correction).status() == 204

    expect offers(bank.senior) == [">2 1000 deep x1"]
    listed = bank.cards.get("/links?package=zlib")
    expect listed.int_at("items.size") == 3
    expect listed.json_at("items.2") == `{"from":"1","to":"2","lines":1001}`
    expect bank.cards.get("/links?package=zli").int_at("items.size") == 0
  })
}

test "a corrected size keeps its pass, and binds later requests of just that package"
    with scenarios {
  with_server(() => {
    bank = open_bank()
    asked = ask(bank.cards, "2", "deep", [("1", 10)])
    pass = review(bank.senior, "", "2", "deep")
    correction = `{"package":"zlib","from":null,"to":"2","lines":90000}`
    expect bank.junior.put("/links", correction).status() == 204

    answer = look_up(bank, asked)
    expect stands(answer, "trusted", 0) and answer.int_at("chain.size") == 1
    expect answer.int_at("chain.0.lines") == 90_000
      and answer.json_at("chain.0.review") == pass.body
    expect is_refused(ask(bank.cards, "2", "deep"), 409, "size_differs")

    other = ask(bank.cards, "2", "deep", package: "Zlib")
    expect other.status() == 201 and stands(other, "open", 1000)
  })
}

test "a difference can be removed, unless it has a review" with scenarios {
  with_server(() => {
    bank = open_bank()
    _ = ask(bank.cards, "1", "deep")
    _ = review(bank.senior, "", "1", "deep")
    _ = ask(bank.cards, "2", "deep", [("1", 10)])
    given = review(bank.junior, "1", "2", "light")
    path = "/links?package=zlib&from=1&to=2"
    expect bank.senior.delete(path).text_at("error") == "reviewed"

    _ = withdraw(bank.junior, given)
    expect bank.cards.delete(path).status() == 403 and bank.senior.delete(path).status() == 204
    expect offers(bank.senior) == [">2 1000 deep x1"]
    expect bank.senior.delete(path).text_at("error") == "unknown_link"
  })
}

test "a link isn't removed by a call that has an unknown parameter" with scenarios {
  with_server(() => {
    bank = open_bank()
    _ = ask(bank.loans, "2", "deep", [("1", 10)])
    path = "/links?package=zlib&from=1&to=2"
    expect is_refused_for(bank.senior.delete("{path}&lines=10"), "lines")
    expect column(bank, "/links?package=zlib", "from") == ["", "1"]
    expect bank.senior.delete(path).status() == 204
  })
}

test "a whole release's size can be removed once nothing needs it" with scenarios {
  with_server(() => {
    bank = open_bank()
    asked = ask(bank.cards, "1", "deep")
    path = "/links?package=zlib&from=&to=1"
    expect bank.boss.delete(path).text_at("error") == "in_use"

    expect bank.cards.delete("/requests/{id_of(asked)}").status() == 204
    expect bank.boss.delete("/links?package=zlib&to=1").status() == 400
    expect bank.cards.delete(path).status() == 403 and bank.boss.delete(path).status() == 204
    expect bank.boss.get("/links?package=zlib").int_at("items.size") == 0
  })
}

// So no team can use up a package's room for good.
test "whatever was requested and reviewed, the admin can leave its package empty" (
  asks: [(Release, Release?, Bool); 4],
) with scenarios {
  set_time_limit(120s)
  with_server(() => {
    bank = open_bank()
    for (release, start, is_reviewed) in asks {
      from = if start is some(other) and other != release { "{other}" } else { "" }
      _ = ask(bank.cards, "{release}", "deep", if from.is_empty() { [] } else { [(from, 10)] })
      if is_reviewed { _ = review(bank.senior, from, "{release}", "deep") }
    }

    for id in column(bank, "/requests", "id") { _ = bank.boss.delete("/requests/{id}") }
    for id in column(bank, "/reviews", "id") {
      _ = bank.boss.post("/reviews/{id}/withdrawal", `{"reason":"not needed"}`)
    }

    links = "/links?package=zlib"
    (starts, ends) = (column(bank, links, "from"), column(bank, links, "to"))
    for at, to in reverse ends {
      expect bank.boss.delete("{links}&from={starts[at]}&to={to}").status() == 204
    }

    expect column(bank, links, "to").is_empty()
  })
}
