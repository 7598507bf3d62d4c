// Roles, tokens, and replacing the admin.
import server/scenarios { anonymous, start }
import /src/main { with_server }
import ./helpers {
  admin, appoint, ask, give_role, id_of, is_admin, is_refused, join, log_in, on_team, open_bank,
  open_desk, review, start_with_admin, up_to, withdraw,
}

test "only the admin gives a role, and only to someone who has joined" with scenarios {
  with_server(() => {
    (boss, ann) = (admin(), join("ann"))
    role = up_to(:deep)
    expect ann.client.put("/people/{ann.id}/role", role).status() == 403
    expect boss.put("/people/nobody/role", role).status() == 404
    for bad in [
      `{}`,
      `{"reviews_up_to":"x"}`,
      `{"team":"a b"}`,
      `{"team":"a","reviews_up_to":"deep"}`,
    ] {
      expect boss.put("/people/{ann.id}/role", bad).status() == 400
    }

    expect boss.put("/people/{ann.id}/role", role).status() == 204
  })
}

test "logging out ends just the token that it was sent with" with scenarios {
  with_server(() => {
    first = appoint(admin(), "ann", on_team("cards")).client
    second = log_in("ann").client
    expect first.post("/logout", "").status() == 204
    expect first.get("/requests").status() == 401 and second.get("/requests").status() == 200
  })
}

test "people are listed in pages" with scenarios {
  with_server(() => {
    boss = open_bank().boss
    first = boss.get("/people?limit=3")
    rest = boss.get("/people?limit=3&cursor={first.text_at("next")}")
    expect first.int_at("items.size") == 3 and rest.int_at("items.size") == 2
  })
}

// ## Replacing the admin

test "a replaced admin can't withdraw a finding, or do anything else that needs the admin"
    with scenarios {
  with_server(() => {
    bank = open_bank()
    asked = ask(bank.loans, "1", "deep")
    _ = review(bank.senior, "", "1", "deep")
    finding = review(bank.senior, "", "1", "deep", "finding")
    start_with_admin("chief")

    (boss, chief) = (log_in("boss"), log_in("chief").client)
    for former in [bank.boss, boss.client] {
      for reply in [
        withdraw(former, finding),
        former.delete("/requests/{id_of(asked)}"),
        former.put("/links", `{"package":"zlib","from":null,"to":"1","lines":5}`),
        former.get("/requests"),
        former.get("/people"),
        former.put("/people/{boss.id}/role", up_to(:deep)),
      ] {
        expect reply.status() == 403
      }
    }

    expect chief.get("/requests/{id_of(asked)}").text_at("status") == "blocked"
    expect withdraw(chief, finding).status() == 200
    expect chief.get("/requests/{id_of(asked)}").text_at("status") == "trusted"
  })
}

test "a replaced admin's repeats are refused" with scenarios {
  with_server(() => {
    desk = open_desk()
    keyed = desk.bank.boss.with_header("idempotency-key", "withdrawal")
    expect withdraw(keyed, desk.given).status() == 200
    expect desk.send(:gives_role, "role").status() == 204
    start_with_admin("chief")
    expect is_refused(withdraw(keyed, desk.given), 409, "role_lowered")
    expect desk.send(:gives_role, "role").status() == 403
  })
}

test "a replaced admin keeps their role and their withdrawals, and no start brings them back"
    with scenarios {
  with_server(() => {
    (bank, boss, ann) = (open_bank(), log_in("boss"), join("ann"))
    give_role(boss.client, boss, up_to(:light))
    _ = ask(bank.loans, "1", "deep")
    finding = review(bank.senior, "", "1", "deep", "finding")
    withdrawn = withdraw(boss.client, finding)
    start_with_admin("chief")

    chief = log_in("chief").client
    expect boss.client.get("/queue").status() == 200 and not is_admin(boss.client)
    expect chief.get("/reviews/{id_of(finding)}").body == withdrawn.json_at("review")
    for name in ["", "boss", "ann"] {
      start_with_admin(name)
      expect is_admin(chief) and not is_admin(boss.client) and not is_admin(ann.client)
    }
  })
}

test "a start with too short a password, or a new one for the admin, changes no admin"
    with scenarios {
  with_server(() => {
    for (name, password) in [("chief", "x"), ("boss", "another long password")] {
      start(["ADMIN_NAME={name}", "ADMIN_PASSWORD={password}"])
      given = "name={name}&password={password.percent_encode()}"
      expect anonymous().post("/login", given, :form).status() == 401
      expect is_admin(admin())
    }
  })
}

// Each run has a different fault, and the start is tried again if it fails.
test "whatever fails in a start, the new admin never serves beside the old one" with scenarios {
  with_server(() => {
    boss = admin()
    simulate(() => start_with_admin("chief"))
    chief = anonymous().post("/login", "name=chief&password=chief+password", :form)
    expect is_admin(boss) == (chief.status() != 200)
  })
}
