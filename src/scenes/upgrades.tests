// Starts on data that an earlier build saved.
import server/scenarios { TestClient, kill }
import /src/main { switch_to, with_stand_ins }
import ./helpers {
  admin, ask, column, is_admin, join, log_in, offers, open_bank, review, start_with_admin,
}

test "offers that went around a finding go through it after a start, and no status changes"
    with scenarios {
  with_stand_ins(() => {
    bank = open_bank()
    _ = ask(bank.cards, "1", "light")
    _ = ask(bank.cards, "2", "light", [("1", 50)])
    _ = ask(bank.cards, "3", "light", [("2", 10)])
    _ = review(bank.senior, "", "1", "deep")
    _ = review(bank.senior, "2", "3", "deep")
    _ = review(bank.senior, "1", "2", "standard", "finding")
    kill()
    switch_to(:earlier_build)
    expect bank.boss.post("/old-offers", "").status() == 204

    kill()
    switch_to(:this_build)
    expect column(bank, "/requests", "status") == ["trusted", "blocked", "open"]
    expect offers(bank.senior) == ["1>2 50 light x1", "2>3 10 standard x1"]
  })
}

test "an earlier build's two admins both stay, until a start names one of them" with scenarios {
  with_stand_ins(() => {
    switch_to(:earlier_build, ["ADMIN_NAME=chief", "ADMIN_PASSWORD=chief password"])
    switch_to(:this_build, ["ADMIN_NAME="])
    (boss, chief) = (admin(), log_in("chief").client)
    expect is_admin(boss) and is_admin(chief)

    start_with_admin("boss")
    expect is_admin(boss) and not is_admin(chief)
  })
}

// Ann has joined by herself. An earlier build only ever added admins.
const admin_names: List<Text> = ["", "boss", "chief", "CHIEF", "deputy", "ann"]

type AdminName = Int where 0 <= it <= 5

test "whatever the starts have been, the last admin that one named is the only admin" (
  starts: [(AdminName, Bool); 6],
) with scenarios {
  set_time_limit(120s)
  with_stand_ins(() => {
    var clients = Map<Text, TestClient>(), admins = Set<Text>()
    clients["ann"] = join("ann").client
    clients["boss"] = admin()
    admins.add("boss")
    for (choice, is_earlier_build) in starts {
      kill()
      name = admin_names[choice].lower_ascii()
      switch_to(if is_earlier_build { :earlier_build } else { :this_build }, [
        "ADMIN_NAME={admin_names[choice]}",
        "ADMIN_PASSWORD={name} password",
      ])

      is_new = not name.is_empty() and not clients.has(name)
      if is_new { admins.add(name) }
      if is_earlier_build {
        switch_to(:this_build, ["ADMIN_NAME="])
      } else if admins.has(name) {
        admins = Set.of([name])
      }

      if is_new { clients[name] = log_in(name).client }
      for other, client in clients { expect is_admin(client) == admins.has(other) }
    }
  })
}
