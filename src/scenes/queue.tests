// Which links a reviewer is offered.
import server/scenarios
import /src/main { with_server }
import ./helpers { ask, id_of, offers, open_bank, review, withdraw }

test "requests share a link, which each reviewer is offered at the level that they can serve"
    with scenarios {
  with_server(() => {
    bank = open_bank()
    _ = ask(bank.cards, "1", "light")
    _ = review(bank.senior, "", "1", "deep")
    _ = ask(bank.cards, "2", "light", [("1", 10)])
    _ = ask(bank.loans, "3", "standard", [("1", 90), ("2", 20)])
    expect offers(bank.senior) == ["1>2 10 standard x2", "2>3 20 standard x1"]
    expect offers(bank.junior) == ["1>2 10 light x1"]

    _ = review(bank.junior, "1", "2", "light")
    expect offers(bank.senior) == ["1>2 10 standard x1", "2>3 20 standard x1"]
    expect offers(bank.junior).is_empty()
    expect bank.cards.get("/queue").status() == 403
  })
}

test "the queue follows new sizes, findings and withdrawals" with scenarios {
  with_server(() => {
    bank = open_bank()
    _ = ask(bank.cards, "1", "deep")
    _ = ask(bank.cards, "2", "deep")
    full = review(bank.senior, "", "1", "deep")
    expect offers(bank.senior) == [">2 1000 deep x1"]
    _ = ask(bank.loans, "2", "deep", [("1", 10)])
    expect offers(bank.senior) == ["1>2 10 deep x2"]

    finding = review(bank.senior, "1", "2", "deep", "finding")
    expect offers(bank.senior).is_empty()
    _ = withdraw(bank.senior, finding)
    expect offers(bank.senior) == ["1>2 10 deep x2"]
    _ = withdraw(bank.senior, full)
    expect offers(bank.senior) == [">1 1000 deep x1", ">2 1000 deep x2"]
  })
}

test "a shared link is offered until its last request is canceled" with scenarios {
  with_server(() => {
    bank = open_bank()
    by_cards = "/requests/{id_of(ask(bank.cards, "1", "deep"))}"
    by_loans = "/requests/{id_of(ask(bank.loans, "1", "light"))}"
    for other in [bank.loans, bank.senior] { expect other.delete(by_cards).status() == 403 }

    expect bank.cards.delete(by_cards).status() == 204 and bank.cards.get(by_cards).status() == 404
    expect offers(bank.senior) == [">1 1000 light x1"]
    expect bank.boss.delete(by_loans).status() == 204
    expect offers(bank.senior).is_empty()
  })
}
