// Passes that fix findings, and the chains that go through a faulty release.
import server/scenarios { Reply, TestClient, kill, start }
import /src/levels { Level }
import /src/main { with_server }
import ./helpers {
  appoint, ask, Bank, give_role, id_of, ids_of, is_refused, links_at, look_up, offers, on_team,
  open_bank, review, stands, status_of, up_to, withdraw,
}

test "a review shows its fixes as they were sent" with scenarios {
  with_server(() => {
    bank = open_bank()
    _ = ask(bank.cards, "1", "deep")
    _ = ask(bank.cards, "2", "deep", [("1", 10)])
    first = review(bank.senior, "", "1", "deep", "finding")
    second = review(bank.junior, "", "1", "light", "finding", fixes: [])
    expect first.json_at("fixes") == "[]" and second.json_at("fixes") == "[]"

    given = review(bank.senior, "1", "2", "deep", fixes: [id_of(second), id_of(first)])
    expect given.status() == 201 and given.json_at("fixes") == ids_of([second, first])
    expect withdraw(bank.senior, first).status() == 200
    kill()
    start([])
    expect bank.cards.get("/reviews/{id_of(given)}").body == given.body
  })
}

test "a link is offered at the level of its highest finding, to serve lighter requests too"
    with scenarios {
  with_server(() => {
    bank = open_bank()
    sam = appoint(bank.boss, "sam", up_to(:standard)).client
    _ = ask(bank.cards, "1", "deep")
    _ = review(bank.senior, "", "1", "deep")
    for level in Level.all { _ = ask(bank.cards, "2", level.name, [("1", 10)]) }
    higher = review(sam, "", "1", "standard", "finding")
    lower = review(bank.junior, "", "1", "light", "finding")
    expect offers(bank.senior) == ["1>2 10 deep x3"] and offers(sam) == ["1>2 10 standard x2"]
    expect offers(bank.junior).is_empty()
    expect sam.get("/queue").json_at("items.0.must_fix") == ids_of([higher, lower])

    _ = withdraw(sam, higher)
    expect offers(bank.junior) == ["1>2 10 light x1"]
    expect bank.junior.get("/queue").json_at("items.0.must_fix") == ids_of([lower])
  })
}

test "a fix is refused for its form, its reviewer, its link, its findings and then its level"
    with scenarios {
  with_server(() => {
    bank = open_bank()
    al = appoint(bank.boss, "al", on_team("cards"))
    for package in ["zlib", "curl"] {
      _ = ask(al.client, "1", "deep", [], package)
      _ = ask(al.client, "2", "deep", [("1", 10)], package)
    }

    give_role(bank.boss, al, up_to(:deep))
    fault = id_of(review(bank.senior, "", "1", "deep", "finding"))
    withdrawn = review(bank.senior, "", "1", "light", "finding")
    _ = withdraw(bank.senior, withdrawn)
    strangers: List<Text> = [
      id_of(withdrawn),
      id_of(review(bank.senior, "", "1", "light")),
      id_of(review(bank.senior, "1", "2", "light", "finding")),
      id_of(review(bank.senior, "", "1", "light", "finding", "curl")),
      "",
      "x".repeat(60_000),
    ]
    before = bank.boss.get("/reviews").body

    expect review(bank.junior, "0", "2", "deep", fixes: List.filled_by(21, i => "{i}")).status()
      == 400
    expect review(bank.junior, "0", "2", "deep", fixes: ["a", "b", "a"]).status() == 400
    expect review(bank.junior, "0", "2", "deep", "finding", fixes: ["a"]).status() == 400
    expect review(bank.junior, "", "2", "deep", fixes: ["a"]).status() == 400
    expect is_refused(review(bank.junior, "0", "2", "deep", fixes: ["a"]), 403, "not_qualified")
    expect is_refused(review(al.client, "0", "2", "deep", fixes: ["a"]), 403, "own_request")
    expect is_refused(review(bank.senior, "0", "2", "deep", fixes: ["a"]), 409, "unknown_link")
    for id in strangers {
      expect is_refused(
        review(bank.senior, "1", "2", "light", fixes: [fault, id]),
        409,
        "unknown_finding",
      )
    }

    expect is_refused(
      review(bank.senior, "1", "2", "standard", fixes: [fault]),
      409,
      "level_too_low",
    )
    expect bank.boss.get("/reviews").body == before
  })
}

fn ask_zlib(
  bank: Bank,
  release: Str,
  differences: [(Text, Int)],
  level: Str = "standard",
) -> Reply {
  ask(bank.cards, release, level, differences, lines: 34_000)
}

// One story is told in the next five parts, and this is what the first leaves for the others. Bo
// reviews up to deep, Sam up to standard and Lee up to light.
data Story { faulty: Reply, fixed: Reply, a: Reply, into_fault: Reply, by_sam: Reply, by_bo: Reply }

// A chain goes through a faulty release, and is complete only once a pass at the finding's level
// fixes it.
fn fix_a_finding(bank: Bank, sam: TestClient) -> Story {
  (bo, lee) = (bank.senior, bank.junior)
  _ = ask_zlib(bank, "2.0", [])
  _ = review(bo, "", "2.0", "deep")
  faulty = ask_zlib(bank, "2.1", [("2.0", 5000)])
  a = review(bo, "2.0", "2.1", "deep", "finding")
  fixed = ask_zlib(bank, "2.2", [("2.1", 12)])
  missing: List<Text> = ["2.0>2.1 [] {ids_of([a])}", "2.1>2.2 {ids_of([a])} []"]
  expect stands(fixed, "open", 5012)
  expect links_at(fixed, "chain") == [">2.0 [] []", missing[0], missing[1]]
  expect offers(bo) == ["2.0>2.1 5000 standard x1", "2.1>2.2 12 deep x1"]
  expect links_at(bo.get("/queue"), "items") == missing
  expect offers(sam) == ["2.0>2.1 5000 standard x1"] and offers(lee).is_empty()

  into_fault = review(sam, "2.0", "2.1", "standard")
  expect is_refused(review(sam, "2.1", "2.2", "standard", fixes: [id_of(a)]), 409, "level_too_low")
  by_sam = review(sam, "2.1", "2.2", "standard")
  expect by_sam.status() == 201 and by_sam.json_at("fixes") == "[]"
  expect stands(look_up(bank, fixed), "open", 12)
  expect look_up(bank, fixed).json_at("chain.2.review") == "null"

  by_bo = review(bo, "2.1", "2.2", "deep", fixes: [id_of(a)])
  expect stands(look_up(bank, fixed), "trusted", 0)
  expect look_up(bank, fixed).json_at("chain.2.review") == by_bo.body
  expect status_of(bank, faulty) == "blocked" and look_up(bank, faulty).json_at("finding") == a.body
  Story { faulty, fixed, a, into_fault, by_sam, by_bo }
}

// A fix that's malformed, or that names anything but a finding against its `from`, saves nothing.
fn send_bad_fixes(bo: TestClient, story: Story) {
  (a, before) = (id_of(story.a), bo.get("/reviews").body)
  expect review(bo, "2.1", "2.2", "deep", fixes: [a, a]).status() == 400
  expect review(bo, "", "2.2", "deep", fixes: [a]).status() == 400
  expect review(bo, "2.1", "2.2", "deep", "finding", fixes: [a]).status() == 400
  expect is_refused(review(bo, "2.0", "2.1", "deep", fixes: [a]), 409, "unknown_finding")
  expect is_refused(
    review(bo, "2.1", "2.2", "deep", fixes: [id_of(story.into_fault)]),
    409,
    "unknown_finding",
  )
  expect bo.get("/reviews").body == before
}

// One pass has to fix every finding, and an earlier fix counts again once the new finding goes.
fn find_a_second_fault(bank: Bank, story: Story) {
  (bo, lee) = (bank.senior, bank.junior)
  Story { fixed, a, .. } = story
  b = review(lee, "", "2.1", "light", "finding")
  expect stands(look_up(bank, fixed), "open", 12)
  expect look_up(bank, fixed).json_at("chain.2.must_fix") == ids_of([a, b])
  expect review(bo, "2.1", "2.2", "deep", fixes: [id_of(b)]).status() == 201
    and status_of(bank, fixed) == "open"
  both = review(bo, "2.1", "2.2", "deep", fixes: [id_of(b), id_of(a)])
  expect status_of(bank, fixed) == "trusted"

  expect withdraw(bo, both).json_at("reopened") == ids_of([fixed])
  expect withdraw(lee, b).json_at("reopened") == "[]" and status_of(bank, fixed) == "trusted"
  expect look_up(bank, fixed).json_at("chain.2.review") == story.by_bo.body
}

// A chain goes through two faulty releases in a row, and a withdrawn finding needs no fix.
fn fix_the_fixed_release(bank: Bank, sam: TestClient, story: Story) {
  (bo, lee) = (bank.senior, bank.junior)
  c = review(sam, "", "2.2", "standard", "finding")
  expect status_of(bank, story.fixed) == "blocked"
  third = ask_zlib(bank, "2.3", [("2.2", 40)], "light")
  (just_a, just_c) = (ids_of([story.a]), ids_of([c]))
  expect stands(third, "open", 40)
  expect links_at(third, "chain")
    == [">2.0 [] []", "2.0>2.1 [] {just_a}", "2.1>2.2 {just_a} {just_c}", "2.2>2.3 {just_c} []"]
  expect offers(sam) == ["2.2>2.3 40 standard x1"] and offers(lee).is_empty()
  _ = review(sam, "2.2", "2.3", "standard", fixes: [id_of(c)])
  expect status_of(bank, third) == "trusted"

  expect withdraw(bo, story.a).json_at("reopened") == "[]"
  expect [story.faulty, story.fixed, third].map(asked => status_of(bank, asked))
    == ["trusted", "blocked", "trusted"]
  expect links_at(look_up(bank, third), "chain")[2] == "2.1>2.2 [] {just_c}"
  expect look_up(bank, third).json_at("chain.2.review") == story.by_sam.body
  expect bo.get("/reviews/{id_of(story.by_bo)}").json_at("fixes") == just_a
  expect is_refused(
    review(bo, "2.1", "2.2", "deep", fixes: [id_of(story.a)]),
    409,
    "unknown_finding",
  )
}

// A fault that lasts takes a difference from before it, and no chain goes through a release that
// has more than 20 findings.
fn fix_a_lasting_fault(bank: Bank) {
  (ann, bo) = (bank.cards, bank.senior)
  one = ask(ann, "1", "standard", [], "curl")
  _ = review(bo, "", "1", "deep", package: "curl")
  var findings = List.filled(1, review(bo, "", "1", "deep", "finding", "curl"))
  two = ask(ann, "2", "standard", [("1", 10)], "curl")
  expect stands(two, "open", 10)
  _ = review(bo, "1", "2", "deep", "finding", "curl")
  three = ask(ann, "3", "standard", [("2", 5)], "curl")
  expect stands(three, "open", 1000) and links_at(three, "chain") == [">3 [] []"]
  expect offers(bo) == [">3 1000 standard x1"]
  again = ask(ann, "3", "standard", [("1", 14)], "curl")
  expect again.status() == 200 and stands(again, "open", 14)
  expect links_at(again, "chain") == [">1 [] {ids_of(findings)}", "1>3 {ids_of(findings)} []"]

  for _ in 0..19 {
    findings.push(review(bo, "", "1", "deep", "finding", "curl"))
  }

  expect stands(look_up(bank, three), "open", 14)
  expect look_up(bank, three).json_at("chain.1.must_fix") == ids_of(findings)
  findings.push(review(bo, "", "1", "deep", "finding", "curl"))
  expect links_at(look_up(bank, three), "chain") == [">3 [] []"]
  ids = findings.map(finding => id_of(finding))
  expect review(bo, "1", "3", "deep", package: "curl", fixes: ids).status() == 400
  expect withdraw(bo, findings[20]).json_at("reopened") == "[]"
  expect review(bo, "1", "3", "deep", package: "curl", fixes: ids[..20]).status() == 201
  expect [one, two, three].map(asked => status_of(bank, asked)) == ["blocked", "blocked", "trusted"]
}

test "later releases fix findings, which come and go" with scenarios {
  with_server(() => {
    bank = open_bank()
    sam = appoint(bank.boss, "sam", up_to(:standard)).client
    story = fix_a_finding(bank, sam)
    send_bad_fixes(bank.senior, story)
    find_a_second_fault(bank, story)
    kill()
    start([])
    fix_the_fixed_release(bank, sam, story)
    fix_a_lasting_fault(bank)
  })
}
