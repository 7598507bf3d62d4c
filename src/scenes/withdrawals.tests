// Who may withdraw a review, and which requests that reopens.
import json
import server/scenarios { Reply, wait }
import /src/main { with_server }
import ./helpers {
  appoint, ask, give_role, id_of, ids_of, is_refused, look_up, on_team, open_bank, review,
  status_of, up_to, withdraw,
}

fn time_at(reply: Reply, path: Str) -> Moment { json.decode<Moment>(reply.json_at(path)) }

test "a withdrawal reopens just the requests that are left without a chain" with scenarios {
  with_server(() => {
    bank = open_bank()
    one = ask(bank.cards, "1", "deep")
    two = ask(bank.cards, "2", "deep", [("1", 10)])
    two_lightly = ask(bank.loans, "2", "light")
    three = ask(bank.loans, "3", "deep", [("2", 10)])
    _ = ask(bank.loans, "4", "deep", [("3", 10)])  // This stays open, so it isn't reopened.
    _ = review(bank.senior, "", "1", "deep")
    middle = review(bank.senior, "1", "2", "deep")
    spare = review(bank.junior, "", "2", "light")
    _ = review(bank.senior, "2", "3", "deep")

    withdrawn = withdraw(bank.senior, middle)
    expect withdrawn.json_at("reopened") == ids_of([two, three])
    expect withdrawn.text_at("review.withdrawal.reason") == "a mistake"
    expect status_of(bank, one) == "trusted"
    expect look_up(bank, two_lightly).json_at("chain.0.review") == spare.body
    expect look_up(bank, three).int_at("unread_lines") == 10
    expect withdraw(bank.senior, middle).text_at("error") == "already_withdrawn"
  })
}

test "a withdrawal shows when it was made, and the review keeps its own time" with scenarios {
  with_server(() => {
    bank = open_bank()
    _ = ask(bank.cards, "1", "deep")
    given = review(bank.senior, "", "1", "deep")
    expect given.is_time_near("reviewed_at", 0s)
    wait(2s)
    withdrawn = withdraw(bank.senior, given)
    expect withdrawn.text_at("review.reviewed_at") == given.text_at("reviewed_at")
    gap = time_at(withdrawn, "review.withdrawal.at") - time_at(given, "reviewed_at")
    expect 2s <= gap < 2.1s

    wait(2s)
    expect bank.cards.get("/reviews/{id_of(given)}").body == withdrawn.json_at("review")
  })
}

test "a withdrawal whose reason is only spaces is refused, and the review stands" with scenarios {
  with_server(() => {
    bank = open_bank()
    asked = ask(bank.cards, "1", "deep")
    given = review(bank.senior, "", "1", "deep")
    expect withdraw(bank.senior, given, reason: "   ").status() == 400
    expect bank.senior.get("/reviews/{id_of(given)}").body == given.body
    expect status_of(bank, asked) == "trusted"
  })
}

test "a release is blocked until its last finding is withdrawn" with scenarios {
  with_server(() => {
    bank = open_bank()
    (light, deep) = (ask(bank.cards, "1", "light"), ask(bank.cards, "1", "deep"))
    _ = review(bank.junior, "", "1", "light")
    first = review(bank.senior, "", "1", "deep", "finding")
    second = review(bank.senior, "", "1", "deep", "finding")

    expect withdraw(bank.senior, first).json_at("reopened") == "[]"
    expect look_up(bank, light).json_at("finding") == second.body
    expect withdraw(bank.senior, second).json_at("reopened") == ids_of([deep])
    expect status_of(bank, light) == "trusted"
  })
}

test "only its reviewer or the admin withdraws a review" with scenarios {
  with_server(() => {
    bank = open_bank()
    mover = appoint(bank.boss, "max", up_to(:deep))
    _ = ask(bank.cards, "1", "deep")
    finding = review(mover.client, "", "1", "deep", "finding")
    _ = bank.boss.put("/people/{mover.id}/role", on_team("cards"))
    for other in [bank.senior, bank.junior, bank.cards, mover.client] {
      expect is_refused(withdraw(other, finding), 403, "not_yours")
    }

    expect withdraw(bank.boss, finding).text_at("review.withdrawal.by") == "boss"
  })
}

test "a reviewer who's been lowered can withdraw their deep pass, but not their deep finding"
    with scenarios {
  with_server(() => {
    bank = open_bank()
    al = appoint(bank.boss, "al", up_to(:deep))
    (curl, zlib) = (ask(bank.cards, "1", "deep", package: "curl"), ask(bank.loans, "2", "deep"))
    pass = review(al.client, "", "1", "deep", package: "curl")
    finding = review(al.client, "", "2", "deep", "finding")

    give_role(bank.boss, al, up_to(:light))
    expect is_refused(withdraw(al.client, finding), 403, "not_qualified")
    expect status_of(bank, zlib) == "blocked"
    withdrawn = withdraw(al.client, pass)
    expect withdrawn.status() == 200 and withdrawn.json_at("reopened") == ids_of([curl])

    give_role(bank.boss, al, up_to(:deep))
    unblocked = withdraw(al.client, finding)
    expect unblocked.status() == 200 and unblocked.json_at("reopened") == ids_of([zlib])
  })
}
