// Making a request, and listing those that have been made.
import json
import server/scenarios { anonymous, kill, start }
import /src/main { with_server }
import ./helpers { ask, id_of, is_refused, join, odd_names, open_bank, review }

test "a first request is for a full review, and survives a crash" with scenarios {
  with_server(() => {
    bank = open_bank()
    asked = ask(bank.cards, "1", "deep")
    expect asked.status() == 201 and asked.text_at("status") == "open"
    expect asked.text_at("team") == "cards" and asked.int_at("unread_lines") == 1000
    expect asked.int_at("chain.size") == 1 and asked.json_at("chain.0.from") == "null"

    kill()
    start([])
    expect bank.loans.get("/requests/{id_of(asked)}").body == asked.body
    expect bank.loans.get("/requests/none").status() == 404
  })
}

test "only a team requests, and only someone with a role reads" with scenarios {
  with_server(() => {
    (bank, stranger) = (open_bank(), join("eve").client)
    for other in [bank.boss, bank.senior, stranger] {
      expect ask(other, "1", "deep").status() == 403
    }

    path = "/requests/{id_of(ask(bank.cards, "1", "deep"))}"
    expect bank.boss.get(path).status() == 200 and bank.junior.get(path).status() == 200
    expect stranger.get(path).status() == 403 and anonymous().get(path).status() == 401
  })
}

test "asking again keeps the team's request" with scenarios {
  with_server(() => {
    bank = open_bank()
    id = id_of(ask(bank.cards, "2", "deep"))
    again = ask(bank.cards, "2", "deep", [("1", 10)])
    expect again.status() == 200 and id_of(again) == id
    expect ask(bank.cards, "2", "light").status() == 201
    expect ask(bank.loans, "2", "deep").status() == 201
  })
}

test "a request with a bad or a conflicting size is refused whole" with scenarios {
  with_server(() => {
    bank = open_bank()
    expect ask(bank.cards, "2", "deep", [("1", -1)]).status() == 400
    expect ask(bank.cards, "2", "deep", [("2", 5)]).status() == 400
    expect ask(bank.cards, "2", "deep", [("", 5)]).status() == 400
    expect ask(bank.cards, "2", "deep", [("1", 5), ("1", 6)]).status() == 409
    expect ask(bank.cards, "2", "deep", [("1", 10)]).status() == 201

    refused = ask(bank.loans, "2", "deep", [("0", 7), ("1", 11)])
    expect refused.status() == 409 and refused.text_at("error") == "size_differs"
    expect refused.text_at("message").contains("recorded as 10 lines")
    expect ask(bank.loans, "2", "deep", [("0", 8), ("1", 10)]).status() == 201
  })
}

test "a request is taken at each of its limits, and refused just past it" with scenarios {
  with_server(() => {
    team = open_bank().cards
    for (excess, status) in [(1, 400), (0, 201)] {
      expect ask(team, "r".repeat(200 + excess), "deep").status() == status
      expect ask(team, "1", "deep", lines: 1_000_000_000 + excess).status() == status
      differences = List.filled_by(1000 + excess, number => ("old-{number}", 1))
      expect ask(team, "2", "deep", differences).status() == status
    }
  })
}

test "a conflicting size is named" with scenarios {
  with_server(() => {
    bank = open_bank()
    expect ask(bank.loans, "2", "deep", [("1.0", 40), ("1.1", 40)], "yaml").status() == 201
    for (lines, message) in [
      (1000, "the difference from 1.1 to 2 is recorded as 40 lines, not 41"),
      (999, "the whole of 2 is recorded as 1000 lines, not 999"),
    ] {
      refused = ask(bank.cards, "2", "deep", [("1.0", 40), ("1.1", 41)], "yaml", lines)
      expect is_refused(refused, 409, "size_differs") and refused.text_at("message") == message
    }

    twice = ask(bank.cards, "2", "deep", [("1", 5), ("1", 6)])
    expect twice.text_at("message") == "the difference from 1 to 2 is recorded as 5 lines, not 6"
  })
}

type OddName = Int where 0 <= it <= 3
type Few = Int where 0 <= it <= 2

test "a refusal names the first size that differs, whatever the releases are called" (
  asks: [(OddName, Few, [(OddName, Few); 3]); 30],
) with scenarios {
  set_time_limit(120s)
  with_server(() => {
    bank = open_bank()
    var recorded = Map<Text, Int>()  // by how a message names the link
    for (release, lines, drawn) in asks {
      to = odd_names[release]
      differences =
        drawn.filter(each => each.0 != release).map(each => (odd_names[each.0], Int(each.1)))
      var sizes: List<(Text, Int)> = [("the whole of {to}", lines)]
      for (from, size) in differences { sizes.push(("the difference from {from} to {to}", size)) }

      var known = copy recorded, complaints = List<Text>()
      for (link, size) in sizes {
        first = known.get_or_insert(link, size)
        if first != size {
          complaints.push("{link} is recorded as {first} lines, not {size}")
        }
      }

      reply = ask(bank.cards, to, "deep", differences, lines: lines)
      if complaints.first() is some(message) {
        expect reply.status() == 409
        expect json.parse(reply.body).at("message").text() == message
        expect reply.text_at("error") == "size_differs"
      } else {
        expect reply.status() is 200 | 201
        recorded = known
      }
    }
  })
}

test "requests are listed by team and by status, in pages" with scenarios {
  with_server(() => {
    bank = open_bank()
    for release in ["1", "2", "3"] { _ = ask(bank.cards, release, "deep") }
    _ = ask(bank.loans, "1", "light")
    _ = review(bank.senior, "", "1", "deep")
    _ = review(bank.senior, "", "2", "deep", "finding")
    for (query, count) in [
      ("", 4),
      ("team=cards", 3),
      ("status=trusted", 2),
      ("team=cards&status=blocked", 1),
      ("team=loans&status=open", 0),
    ] {
      expect bank.loans.get("/requests?{query}").int_at("items.size") == count
    }

    first = bank.loans.get("/requests?limit=3")
    rest = bank.loans.get("/requests?limit=3&cursor={first.text_at("next")}")
    expect rest.int_at("items.size") == 1 and rest.text_at("items.0.team") == "loans"
    expect rest.json_at("next") == "null"
    expect join("eve").client.get("/requests").status() == 403
  })
}
