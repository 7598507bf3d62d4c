// Calls that are made at the same time, or while the server or its disk fails. `simulate` runs each
// scene many times. With `only: []`, just the order of the server's tasks changes.
import tasks
import server/scenarios { Reply, set_disk_fault }
import /src/main { with_server }
import ./helpers {
  advises, appoint, ask, Bank, column, give_role, id_of, ids_of, is_refused, links_at, log_in,
  look_up, offers, on_team, open_bank, open_desk, review, stands, up_to, withdraw, Write,
}

test "of two passes that are withdrawn at once, exactly one reopens the request" with scenarios {
  with_server(() => {
    bank = open_bank()
    asked = ask(bank.cards, "1", "deep")
    passes = [review(bank.senior, "", "1", "deep"), review(bank.senior, "", "1", "deep")]
    reopened = simulate(
      only: [],
      () => tasks.map_index(2, i => withdraw(bank.senior, passes[i]).json_at("reopened")),
    )
    expect reopened.has("[]") and reopened.has(ids_of([asked]))
    expect offers(bank.senior) == [">1 1000 deep x1"]
  })
}

test "a pass, a finding and two requests that race leave the release blocked" with scenarios {
  with_server(() => {
    bank = open_bank()
    _ = ask(bank.cards, "1", "deep")
    statuses = simulate(only: [], () => tasks.map_index(4, i => match i {
      0 => review(bank.senior, "", "1", "deep").status()
      1 => review(bank.junior, "", "1", "light", "finding").status()
      else => ask(bank.loans, "1", "light").status()
    }))

    expect statuses.sorted() == [200, 201, 201, 201]
    expect bank.boss.get("/requests?status=blocked").int_at("items.size") == 2
    expect offers(bank.senior).is_empty()
  })
}

test "a fix that races with a new finding and a withdrawal never leaves a release trusted"
    with scenarios {
  with_server(() => {
    bank = open_bank()
    _ = ask(bank.cards, "1", "deep")
    asked = ask(bank.cards, "2", "deep", [("1", 10)])
    _ = review(bank.senior, "", "1", "deep")
    first = review(bank.senior, "", "1", "deep", "finding")
    kept = review(bank.senior, "", "1", "light", "finding")
    replies = simulate(only: [], () => tasks.map_index(3, i => match i {
      0 => review(bank.senior, "1", "2", "deep", fixes: [id_of(first), id_of(kept)])
      1 => review(bank.junior, "", "1", "light", "finding")
      else => withdraw(bank.senior, first)
    }))

    expect replies[0].status() == 201 or is_refused(replies[0], 409, "unknown_finding")
    expect replies[2].json_at("reopened") == "[]"
    expect stands(look_up(bank, asked), "open", 10)
    expect links_at(bank.senior.get("/queue"), "items") == ["1>2 {ids_of([kept, replies[1]])} []"]
  })
}

test "an answer that races with a new finding and a withdrawal names a fix of the finding it shows"
    with scenarios {
  with_server(() => {
    bank = open_bank()
    asked = ask(bank.cards, "1", "deep")
    faults = List.filled_by(2, _ => review(bank.senior, "", "1", "deep", "finding"))
    for at, release in ["2", "3"] {
      _ = ask(bank.loans, release, "deep", [("1", 10)])
      _ = review(bank.senior, "", release, "deep")
      _ = review(bank.senior, "1", release, "deep", fixes: [id_of(faults[at])])
    }

    replies = simulate(only: [], () => tasks.map_index(3, i => match i {
      0 => ask(bank.loans, "1", "deep")
      1 => withdraw(bank.senior, faults[0])
      else => review(bank.junior, "", "2", "light", "finding")
    }))

    told = replies[0]
    if told.text_at("finding.id") == id_of(faults[0]) {
      expect advises(told, "blocked", "2") or advises(told, "blocked", none)
    } else {
      expect advises(told, "blocked", "3")
    }

    expect advises(look_up(bank, asked), "blocked", "3")
  })
}

test "of a request and a pass that race with a change of role, at most one is taken"
    with scenarios {
  with_server(() => {
    bank = open_bank()
    al = appoint(bank.boss, "al", on_team("cards"))
    _ = ask(bank.cards, "1", "deep")
    statuses = simulate(only: [], () => tasks.map_index(3, i => match i {
      0 => ask(al.client, "1", "deep").status()
      1 => bank.boss.put("/people/{al.id}/role", up_to(:deep)).status()
      else => review(al.client, "", "1", "deep").status()
    }))

    expect (statuses[0], statuses[1], statuses[2]) is (200, 204, 403) | (403, 204, 201 | 403)
    expect review(al.client, "", "1", "deep").status() == if statuses[0] == 200 { 403 } else { 201 }
  })
}

test "a request that races with the loss of its sender's role is taken, or leaves no trace"
    with scenarios {
  with_server(() => {
    bank = open_bank()
    ann = appoint(bank.boss, "ann", on_team("cards"))
    (asked, _) = simulate(
      only: [],
      () => tasks.all(
        () => ask(ann.client, "1", "deep"),
        () => bank.boss.delete("/people/{ann.id}/role"),
      ),
    )

    is_taken = asked.status() == 201
    expect if is_taken { asked.body == look_up(bank, asked).body } else { asked.status() == 403 }
    expect column(bank, "/links?package=zlib", "to").size == if is_taken { 1 } else { 0 }
    _ = ask(bank.loans, "1", "deep")
    give_role(bank.boss, ann, up_to(:deep))
    expect review(ann.client, "", "1", "deep").status() == if is_taken { 403 } else { 201 }
  })
}

test "a request that races with a teammate's cancellation is taken and answered" with scenarios {
  with_server(() => {
    bank = open_bank()
    al = appoint(bank.boss, "al", on_team("cards")).client
    _ = ask(bank.loans, "1", "deep", lines: 500)
    first = ask(al, "2", "deep")
    (again, canceled) = simulate(
      only: [],
      () => tasks.all(
        () => ask(bank.cards, "2", "deep", [("1", 10)]),
        () => al.delete("/requests/{id_of(first)}"),
      ),
    )

    expect canceled.status() == 204 and again.status() is 200 | 201
    expect (again.status() == 200) == (id_of(again) == id_of(first))
    expect stands(again, "open", 510)
    expect column(bank, "/links?package=zlib", "from") == ["", "", "1"]
  })
}

// Once a slow disk has a backlog, the store saves the next writes together. If these two were, the
// request would be gone before it could be answered, so the cancellation has to wait its turn.
test "a request is answered even if its cancellation arrives while it's being saved"
    with scenarios {
  with_server(() => {
    bank = open_bank()
    al = appoint(bank.boss, "al", on_team("cards")).client
    first = ask(al, "1", "deep")
    set_disk_fault(:slow(1s))
    backlog = 40
    replies = tasks.map_index(backlog + 2, i => {
      _ = tasks.sleep(10ms * i)
      match i - backlog {
        0 => ask(bank.cards, "1", "deep", [("0", 10)])
        1 => al.delete("/requests/{id_of(first)}")
        else => ask(bank.loans, "{i}", "deep", package: "curl")
      }
    })

    (again, canceled) = (replies[backlog], replies[backlog + 1])
    expect again.status() == 200 and id_of(again) == id_of(first)
    expect canceled.status() == 204 and look_up(bank, first).status() == 404
  })
}

// Takes away what writes rely on. It looks twice, to find a request that's only just been made.
fn clear_zlib(bank: Bank) {
  for _ in 0..2 {
    for id in column(bank, "/requests", "id") { _ = bank.boss.delete("/requests/{id}") }
  }

  for link in ["from=1&to=2", "from=&to=3"] { _ = bank.boss.delete("/links?package=zlib&{link}") }
}

// A key is saved in the same change as its write, and only this write has one.
test "whatever it races with, a write succeeds if it's saved, and saves nothing if it's refused"
    with scenarios {
  set_time_limit(120s)
  (write, loses_role) = (each(Write.all), each(false, true))
  with_server(() => {
    desk = open_desk()
    if write is :requests and each(false, true) { _ = ask(desk.bank.cards, "3", "deep") }
    sender = log_in(if write is :requests | :cancels { "cat" } else { "sen" })
    (reply, _) = simulate(
      only: [],
      () => tasks.all(
        () => desk.send(write, "key"),
        () => if loses_role {
          _ = desk.bank.boss.delete("/people/{sender.id}/role")
        } else {
          clear_zlib(desk.bank)
        },
      ),
    )

    is_saved = not scenarios.stored_rows("kit_keys_used").is_empty()
    expect if is_saved { reply.status() is 200..=204 } else { reply.status() is 403 | 404 | 409 }
    if is_saved and write is :requests { expect stands(reply, "open", 1000) }
  })
}

fn pass_with_key(bank: Bank, release: Int) -> Reply {
  review(bank.senior.with_header("idempotency-key", "key-{release}"), "", "{release}", "deep")
}

// Each run has a different fault: a crash, a power loss, a full disk or a failed sync.
test "whatever fails, a review is saved with all that follows from it, and only once"
    with scenarios {
  with_server(() => {
    bank = open_bank()
    for release in 0..2 { _ = ask(bank.cards, "{release}", "deep") }
    replies = simulate(() => tasks.map_index(2, release => pass_with_key(bank, release)))

    saved = bank.boss.get("/reviews")
    for reply in replies {
      if reply.end is :status(201) { expect saved.contains(id_of(reply)) }
    }

    trusted = bank.boss.get("/requests?status=trusted").int_at("items.size")
    expect trusted == saved.int_at("items.size") and offers(bank.senior).size == 2 - trusted

    for release in 0..2 { expect pass_with_key(bank, release).status() == 201 }
    expect bank.boss.get("/reviews").int_at("items.size") == 2
  })
}
