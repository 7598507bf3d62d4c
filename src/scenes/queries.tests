// Which query parameters each route takes.
import server/scenarios
import /src/main { with_server }
import ./helpers {
  ask, column, give_role, id_of, is_refused_for, log_in, odd_names, open_bank, review, up_to,
}

test "a list refuses a filter that it doesn't have, and names it" with scenarios {
  with_server(() => {
    bank = open_bank()
    yaml = ask(bank.loans, "1", "deep", package: "yaml")
    _ = ask(bank.loans, "1", "deep")
    _ = review(bank.senior, "", "1", "deep", package: "yaml")
    for (path, parameter) in [
      ("/requests?package=zlib&status=trusted", "package"),
      ("/requests?staus=trusted", "staus"),
      ("/requests?package=", "package"),
      ("/requests?package", "package"),
      ("/queue?package=yaml", "package"),
      ("/reviews?package=yaml&verdict=finding", "verdict"),
      ("/links?package=zlib&to=9", "to"),
    ] {
      expect is_refused_for(bank.senior.get(path), parameter)
    }

    expect is_refused_for(bank.boss.get("/people?name=bo"), "name")
    listed = bank.loans.get("/requests?team=loans&status=trusted&limit=1&cursor=")
    expect listed.int_at("items.size") == 1 and listed.text_at("items.0.id") == id_of(yaml)
  })
}

test "the first unknown parameter is refused ahead of any other fault, and of the caller's role"
    with scenarios {
  with_server(() => {
    team = open_bank().cards
    refused = team.get("/requests?limit=0&b=1&a=1")
    expect is_refused_for(refused, "b")
    expect refused.text_at("message") == "this route doesn't take the parameter `b`"
    expect is_refused_for(team.get("/queue?x=1"), "x") and team.get("/queue").status() == 403
  })
}

test "an empty filter filters nothing, and a route that reads no query ignores one" with scenarios {
  with_server(() => {
    bank = open_bank()
    asked = ask(bank.cards, "1", "deep")
    expect bank.cards.get("/requests/{id_of(asked)}?x=1").body == asked.body
    listed = bank.cards.get("/requests?team=&status=")
    expect listed.int_at("items.size") == 1 and listed.text_at("items.0.id") == id_of(asked)
  })
}

test "a page has 50 items, unless its limit is another from 1 to 200" with scenarios {
  set_time_limit(120s)
  with_server(() => {
    (bank, boss) = (open_bank(), log_in("boss"))
    give_role(boss.client, boss, up_to(:deep))
    for number in 0..51 {
      _ = ask(bank.cards, "{number}", "deep")
      _ = review(bank.junior, "", "{number}", "light")
    }

    for list in ["/requests?", "/reviews?", "/queue?", "/links?package=zlib&"] {
      for (query, count) in [("", 50), ("limit=1", 1), ("limit=200", 51)] {
        expect boss.client.get("{list}{query}").int_at("items.size") == count
      }

      for limit in [0, 201] {
        expect boss.client.get("{list}limit={limit}").status() == 400
      }

      next = boss.client.get(list).text_at("next")
      expect boss.client.get("{list}cursor={next}").int_at("items.size") == 1
    }
  })
}

// Each route that reads a query, with a query that it accepts, and all the parameters that it
// takes.
const query_routes: List<(Text, Text, Text, List<Text>)> = [
  ("GET", "/people", "", ["cursor", "limit"]),
  ("GET", "/queue", "", ["cursor", "limit"]),
  ("GET", "/requests", "", ["team", "status", "cursor", "limit"]),
  ("GET", "/reviews", "", ["package", "reviewer", "cursor", "limit"]),
  ("GET", "/links", "package=zlib", ["package", "cursor", "limit"]),
  ("DELETE", "/links", "package=zlib&from=1&to=2", ["package", "from", "to"]),
]

test "a query is refused for just the parameters that its route doesn't take" (drawn: [Text; 3])
    with scenarios {
  set_time_limit(120s)
  with_server(() => {
    (bank, boss) = (open_bank(), log_in("boss"))
    give_role(boss.client, boss, up_to(:deep))
    _ = ask(bank.loans, "2", "deep", [("1", 10)])
    others: List<Text> = ["", "Limit", "limit ", "team[]", "\n"]
    names = Set.of(query_routes.flat_map(route => route.3) + others + odd_names + copy drawn[..])
    for (method, path, accepted, taken) in query_routes {
      for name in names {
        parameter = name.percent_encode()
        if taken.has(name) {
          if method == "GET" {
            expect not boss.client.get("{path}?{accepted}&{parameter}=").contains("`{name}`")
          }

          continue
        }

        // It's named even if it has no value, or stands in place of one that's needed.
        for query in ["{accepted}&{parameter}=1", "{parameter}=&{accepted}", "{parameter}="] {
          target = "{path}?{query}"
          reply = if method == "GET" { boss.client.get(target) } else { boss.client.delete(target) }
          expect is_refused_for(reply, name)
        }
      }
    }

    expect column(bank, "/links?package=zlib", "from") == ["", "1"]
  })
}
