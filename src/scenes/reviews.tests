// Giving a review, and finding a reviewer's work.
import json
import server/scenarios { Reply, anonymous, as_user }
import /src/main { with_server }
import ./helpers {
  appoint, ask, give_role, id_of, ids_of, is_refused, look_up, open_bank, Person, review, status_of,
  up_to, withdraw,
}

test "a release is trusted through a difference from one that was read in full" with scenarios {
  with_server(() => {
    bank = open_bank()
    _ = ask(bank.cards, "1", "deep")
    full = review(bank.senior, "", "1", "deep")
    expect full.status() == 201 and full.text_at("reviewer") == "sen"
    expect bank.cards.get("/reviews/{id_of(full)}").body == full.body

    asked = ask(bank.loans, "2", "standard", [("1", 30)])
    expect asked.text_at("status") == "open" and asked.int_at("unread_lines") == 30
    expect asked.json_at("chain.0.review") == full.body
      and asked.json_at("chain.1.review") == "null"

    expect review(bank.junior, "1", "2", "light").status() == 201
    expect status_of(bank, asked) == "open"

    last = review(bank.senior, "1", "2", "standard")
    answer = look_up(bank, asked)
    expect answer.text_at("status") == "trusted" and answer.int_at("unread_lines") == 0
    expect answer.int_at("chain.size") == 2 and answer.json_at("chain.1.review") == last.body
  })
}

test "a difference of no lines still needs a reviewer" with scenarios {
  with_server(() => {
    bank = open_bank()
    _ = ask(bank.cards, "1", "deep")
    _ = review(bank.senior, "", "1", "deep")
    expect ask(bank.cards, "2", "deep", [("1", 0)]).text_at("status") == "open"
  })
}

test "a finding blocks its release, and reopens one that was trusted through it" with scenarios {
  with_server(() => {
    bank = open_bank()
    (first, second) = (ask(bank.cards, "1", "deep"), ask(bank.loans, "2", "deep", [("1", 30)]))
    _ = review(bank.senior, "", "1", "deep")
    _ = review(bank.senior, "1", "2", "deep")
    finding = review(bank.junior, "", "1", "light", "finding")

    blocked = look_up(bank, first)
    expect blocked.text_at("status") == "blocked" and blocked.json_at("finding") == finding.body
    expect blocked.json_at("chain") == "null"
    reopened = look_up(bank, second)
    expect reopened.text_at("status") == "open" and reopened.int_at("unread_lines") == 30
    expect reopened.json_at("chain.0.known") == ids_of([finding])
    expect reopened.json_at("chain.1.must_fix") == ids_of([finding])
  })
}

test "one package's reviews say nothing about another's" with scenarios {
  with_server(() => {
    bank = open_bank()
    _ = ask(bank.cards, "1", "deep")
    _ = review(bank.senior, "", "1", "deep", each("pass", "finding"))
    other = bank.cards.post("/requests", `{"package":"zli","release":"1","level":"deep","lines":5}`)
    expect other.text_at("status") == "open" and other.int_at("unread_lines") == 5
  })
}

test "a review needs a qualified reviewer, a known link and all its facts" with scenarios {
  with_server(() => {
    bank = open_bank()
    asked = ask(bank.cards, "1", "standard")
    for other in [bank.junior, bank.cards, bank.boss] {
      expect review(other, "", "1", "standard").status() == 403
    }

    expect review(bank.senior, "0", "1", "deep").text_at("error") == "unknown_link"
    no_from = `{"package":"zlib","to":"1","level":"deep","verdict":"pass"}`
    no_note = `{"package":"zlib","from":null,"to":"1","level":"deep","verdict":"finding"}`
    for body in [no_from, no_note] { expect bank.senior.post("/reviews", body).status() == 400 }
    expect look_up(bank, asked).body == asked.body
  })
}

test "a finding needs a link into its release, and not just one from it" with scenarios {
  with_server(() => {
    bank = open_bank()
    _ = ask(bank.cards, "2", "deep", [("1", 10)])
    expect is_refused(review(bank.senior, "", "1", "deep", "finding"), 409, "unknown_link")
  })
}

test "a note's limit counts bytes, and not letters" with scenarios {
  with_server(() => {
    bank = open_bank()
    _ = ask(bank.cards, "1", "deep")
    pass = `{"package":"zlib","from":null,"to":"1","level":"deep","verdict":"pass","note":"NOTE"}`
    for (letters, status) in [(2000, 201), (2001, 400)] {
      body = pass.replace("NOTE", "é".repeat(letters))
      expect bank.senior.post("/reviews", body).status() == status
    }
  })
}

// ## Finding a reviewer's work

test "a reviewer who loses their role is shut out, and their reviews can be found" with scenarios {
  with_server(() => {
    bank = open_bank()
    leaver = appoint(bank.boss, "max", up_to(:deep))
    asked = ask(bank.cards, "1", "deep")
    _ = review(bank.junior, "", "1", "light")
    given = review(leaver.client, "", "1", "deep")
    person = json.object().put("id", leaver.id).put("name", "max").finish().trim_suffix("}")
    expect bank.boss.get("/people").body.contains(person + `,"team":null,"reviews_up_to":"deep"}`)
    expect bank.senior.get("/people").status() == 403

    expect bank.boss.delete("/people/{leaver.id}/role").status() == 204
    expect review(leaver.client, "", "1", "light").status() == 403
    expect leaver.client.get("/reviews").status() == 403
    expect status_of(bank, asked) == "trusted"

    expect bank.boss.get("/reviews?reviewer=max").json_at("items") == "[{given.body}]"
    _ = withdraw(bank.boss, given)
    for (query, count) in [
      ("", 2),
      ("package=zlib", 2),
      ("package=zlib&reviewer=max", 1),
      ("package=z", 0),
    ] {
      expect bank.cards.get("/reviews?{query}").int_at("items.size") == count
    }
  })
}

test "a reviewer's work is found whatever the case of their name, which is shown as it was given"
    with scenarios {
  with_server(() => {
    bank = open_bank()
    bo = appoint(bank.boss, "Bo", up_to(:deep))
    _ = ask(bank.loans, "2", "deep")
    _ = review(bank.junior, "", "2", "light")
    given = review(bo.client, "", "2", "deep")
    expect given.text_at("reviewer") == "Bo"
    for query in ["reviewer=Bo", "reviewer=bo", "package=zlib&reviewer=BO"] {
      expect bank.boss.get("/reviews?{query}").json_at("items") == "[{given.body}]"
    }

    expect bank.boss.get("/reviews?reviewer=b").body == `{"items":[],"next":null}`
  })
}

// Each name, with spellings that logging in may or may not take for it.
const spellings: List<(Text, List<Text>)> = [
  ("Bo", ["bO", " bo ", "b", "bob", "B\u{43e}", " "]),
  ("B\u{43e}", ["b\u{41e}", "bo"]),  // with a Cyrillic o
  ("Di@Bank.example", ["di@bank.example", "di"]),
  ("Émile", ["émile", "E\u{301}MILE", "emile"]),
  ("Straße", ["STRA\u{1e9e}E", "strasse"]),
  ("İpek", ["İPEK", "ipek", "i\u{307}pek"]),
  ("ΟΔΟΣ", ["οδος", "οδοσ"]),
  ("Kim Lee", ["kim lee", "kim  lee", "\u{212a}im lee"]),
]

fn credentials(name: Str) -> Text {
  json.object().put("name", name).put("password", "a shared password").finish()
}

test "a name finds the reviews of just the account that it logs in to" with scenarios {
  with_server(() => {
    bank = open_bank()
    _ = ask(bank.cards, "1", "deep")
    var given = Map<Text, Reply>()  // by account
    for at, (name, _) in spellings {
      joined = anonymous().post("/join", credentials(name))
      person = Person { id: id_of(joined), client: as_user("r{at}").with_login(joined) }
      give_role(bank.boss, person, up_to(:deep))
      given[person.id] = review(person.client, "", "1", "deep")
    }

    for (name, others) in spellings {
      for typed in others + [name] {
        login = anonymous().post("/login", credentials(typed))
        due = if login.status() == 200 { "[{given[id_of(login)].body}]" } else { "[]" }
        for list in ["/reviews?", "/reviews?package=zlib&"] {
          expect bank.boss.get("{list}reviewer={typed.percent_encode()}").json_at("items") == due
        }
      }
    }
  })
}
