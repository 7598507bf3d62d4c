// These tests break each rule in `State.rules` on purpose. The routes never do, so nothing else
// would notice if a rule were weakened or removed.

// Whether the rules let `user_id` make this edit. The admin's id is "boss".
fn is_allowed(before: State, user_id: Str, make_edit: fn(edit State)) -> Bool {
  role = if user_id == "boss" { admin_role } else { 0 }
  var after = copy before, tx = saved_state.fake_tx(user_id, Moment.epoch(), role)
  make_edit(edit after)
  saved_state.run_rules(before, after, edit tx)
  tx.broken_rule is none
}

test "only the admin changes a role" {
  role = Role.reviewer(:deep)
  expect is_allowed(State {}, "boss", state => state.roles.put("ann", role))
  expect not is_allowed(State {}, "ann", state => state.roles.put("ann", role))
}

const whole = Link { from: none, to: "1" }
const wanted = Wanted { team: "cards", package: "zlib", release: "1", level: :light }

// Cat is on the team that has requested zlib 1, and Lou is on another. Jun and Sen review.
fn bank() -> State {
  var state = State {}
  state.roles.put("cat", :requester("cards"))
  state.roles.put("lou", :requester("loans"))
  state.roles.put("jun", :reviewer(:light))
  state.roles.put("sen", :reviewer(:deep))
  state.links.put(link_key("zlib", whole), 1000)
  state.requests.put("first", AuditRequest { wanted, at: Moment.epoch() })
  state.askers.put(("cat", "zlib"), ())
  state.reviews.put("old", pass_by("jun", :light))
  state
}

fn signed_by(member: Str) -> Signature { Signature { member, name: member, at: Moment.epoch() } }

fn pass_by(member: Str, level: Level) -> Review {
  judgment = Judgment { link: whole, level, verdict: :pass }
  Review { package: "zlib", judgment, note: "", signed: signed_by(member) }
}

test "a link reads back from its key" (package: Name, link: Link) {
  expect link_at(link_key(package, link)) == link
}

test "only a link that nothing needs is removed" {
  var start = bank(), review = pass_by("jun", :light)
  review.judgment.link.from = "0"
  key = link_key("zlib", review.judgment.link)
  start.links.put(key, 10)
  expect is_allowed(start, "boss", state => state.links.remove(key))
  expect not is_allowed(start, "cat", state => state.links.remove(key))

  start.reviews.put("old", review)
  expect not is_allowed(start, "boss", state => state.links.remove(key))
  expect not is_allowed(start, "boss", state => state.links.remove(link_key("zlib", whole)))
  expect not is_allowed(bank(), "boss", state => state.links.remove(link_key("zlib", whole)))

  // With no request, a difference still needs the whole size, and then nothing does.
  start.requests.remove("first")
  expect not is_allowed(start, "boss", state => state.links.remove(link_key("zlib", whole)))
  start.links.remove(key)
  expect is_allowed(start, "boss", state => state.links.remove(link_key("zlib", whole)))
}

test "only a reviewer or the admin changes a size" {
  key = link_key("zlib", whole)
  expect is_allowed(bank(), each("jun", "boss"), state => state.links.put(key, 5))
  expect not is_allowed(bank(), "cat", state => state.links.put(key, 5))
}

test "a request is made by its own team" {
  request = AuditRequest { wanted: Wanted { ..wanted, level: :deep }, at: Moment.epoch() }
  expect is_allowed(bank(), "cat", state => state.requests.put("second", request))

  outsider = each("lou", "sen", "boss")
  expect not is_allowed(bank(), outsider, state => {
    state.askers.put((outsider, "zlib"), ())
    state.requests.put("second", request)
  })
}

test "whoever makes a request is recorded as an asker" {
  request = AuditRequest { wanted: Wanted { ..wanted, package: "curl" }, at: Moment.epoch() }
  expect not is_allowed(bank(), "cat", state => state.requests.put("second", request))
  expect is_allowed(bank(), "cat", state => {
    state.askers.put(("cat", "curl"), ())
    state.requests.put("second", request)
  })
}

test "only the caller is recorded as an asker, and for good" {
  member = each("cat", "boss")
  expect not is_allowed(bank(), member, state => state.askers.put(("sen", "zlib"), ()))
  expect not is_allowed(bank(), member, state => state.askers.remove(("cat", "zlib")))
}

test "nothing but its status changes in a request" {
  first = AuditRequest { wanted, at: Moment.epoch() }
  trusted = AuditRequest { ..first, status: :trusted }
  expect is_allowed(bank(), "jun", state => state.requests.put("first", trusted))

  taken_over = AuditRequest { ..first, wanted: Wanted { ..wanted, team: "loans" } }
  expect not is_allowed(bank(), "lou", state => {
    state.askers.put(("lou", "zlib"), ())
    state.requests.put("first", taken_over)
  })
}

test "a request is canceled by its own team or the admin" {
  expect is_allowed(bank(), each("cat", "boss"), state => state.requests.remove("first"))
  expect not is_allowed(bank(), each("lou", "sen"), state => state.requests.remove("first"))
}

test "a review is added by its reviewer, who is qualified for its level" {
  expect is_allowed(bank(), "jun", state => state.reviews.put("new", pass_by("jun", :light)))
  expect not is_allowed(bank(), "jun", state => state.reviews.put("new", pass_by("jun", :standard)))
  expect not is_allowed(bank(), "jun", state => state.reviews.put("new", pass_by("sen", :light)))
  expect not is_allowed(bank(), "cat", state => state.reviews.put("new", pass_by("cat", :light)))
}

test "nobody passes a link of a package that they've asked for" {
  var later = bank(), review = pass_by("cat", :light)
  later.roles.put("cat", :reviewer(:light))
  later.requests.remove("first")
  expect not is_allowed(later, "cat", state => state.reviews.put("new", review))
  expect is_allowed(later, "cat", state => state.reviews.put("new", Review {
    ..review,
    package: "curl",
  }))

  review.judgment.verdict = :finding
  expect is_allowed(later, "cat", state => state.reviews.put("new", review))
}

test "a review fixes only standing findings against its `from`, up to its own level" {
  var finding = pass_by("sen", :standard), fix = pass_by("sen", each(:standard, :deep))
  finding.judgment.verdict = :finding
  fix.judgment.link = Link { from: "1", to: "2" }
  fix.judgment.fixes = ["fault"]
  flaw = each(0..=7)
  match flaw {
    1 => fix.judgment.level = :light
    2 => fix.judgment.link = Link { from: "2", to: "1" }
    3 => fix.judgment.link = whole
    4 => fix.judgment.fixes = ["fault", "old"]
    5 => fix.judgment.fixes = ["fault", "none"]
    6 => finding.package = "curl"
    7 => finding.withdrawal = Withdrawal { reason: "why", signed: signed_by("sen") }
    else => {}
  }

  var later = bank()
  later.reviews.put("fault", finding)
  expect is_allowed(later, "sen", state => state.reviews.put("new", fix)) == (flaw == 0)
}

test "a review is never removed or rewritten, but only withdrawn" {
  member = each("jun", "boss")
  expect not is_allowed(bank(), member, state => state.reviews.remove("old"))
  expect not is_allowed(bank(), member, state => state.reviews.put("old", pass_by("jun", :deep)))

  var later = bank()
  withdraw(edit later, "first")
  expect not is_allowed(later, member, state => state.reviews.put("old", pass_by("jun", :light)))
  expect not is_allowed(later, member, state => withdraw(edit state, "second", member))
}

fn withdraw(edit state: State, reason: Note, member: Str = "jun") {
  withdrawal = Withdrawal { reason, signed: signed_by(member) }
  state.reviews.put("old", Review { ..pass_by("jun", :light), withdrawal })
}

test "a review is withdrawn by its reviewer or the admin" {
  member = each("jun", "boss", "sen", "cat")
  expect is_allowed(bank(), member, state => withdraw(edit state, "why", member))
    == (member is "jun" | "boss")
}

test "someone who is no longer a reviewer doesn't withdraw their review" {
  var later = bank()
  if each(true, false) {
    later.roles.remove("jun")
  } else {
    later.roles.put("jun", :requester("cards"))
  }

  expect not is_allowed(later, "jun", state => withdraw(edit state, "why"))
}

test "withdrawing a finding takes its level, or the admin" {
  (level, up_to, member) = (each(Level.all), each(Level.all), each("jun", "boss"))
  var later = bank(), review = pass_by("jun", level)
  review.judgment.verdict = each(:pass, :finding)
  later.reviews.put("old", review)
  later.roles.put("jun", :reviewer(up_to))
  review.withdrawal = Withdrawal { reason: "why", signed: signed_by(member) }
  expect is_allowed(later, member, state => state.reviews.put("old", review))
    == (review.judgment.verdict is :pass or Int(up_to) >= Int(level) or member == "boss")
}

test "a withdrawal is signed by whoever made it" {
  expect not is_allowed(bank(), "boss", state => withdraw(edit state, "why", "jun"))
}

test "refreshing a package replaces offers that an earlier build saved, and needs no caller" {
  var saved = bank()
  withdraw(edit saved, "why")
  offer = Offer { lines: 1000, needs: [Need { level: :light, requests: 1 }] }
  saved.offers.put(link_key("zlib", Link { from: "0", to: "1" }), offer)
  expect saved.packages_with_offers().keys() == ["zlib"]
  expect is_allowed(saved, "", state => state.refresh("zlib"))

  saved.refresh("zlib")
  expect saved.offers.all().to_list() == [(link_key("zlib", whole), offer)]
}

// For the earlier build in src/main.tests. Before a finding could be fixed, this was all that was
// offered for zlib 3.
pub fn offer_the_way_around(edit state: State) {
  for key in state.offers.all().keys() { state.offers.remove(key) }
  offer = Offer { lines: 1000, needs: [Need { level: :light, requests: 1 }] }
  state.offers.put(link_key("zlib", Link { from: none, to: "3" }), offer)
}

fn numbered(number: Int) -> Name { Name.of("n{number}") else panic("it's a word") }

// In these three, the bank starts with one row.
test "a package has at most 50,000 links" {
  set_time_limit(120s)
  total = each(50_000, 50_001)
  is_kept = is_allowed(
    bank(),
    "cat",
    state => for i in 1..total {
      state.links.put(link_key("zlib", Link { from: numbered(i), to: "1" }), 1)
    },
  )
  expect is_kept == (total == 50_000)
}

test "a package has at most 10,000 requests" {
  set_time_limit(120s)
  total = each(10_000, 10_001)
  is_kept = is_allowed(
    bank(),
    "cat",
    state => for i in 1..total {
      state.requests.put("{i}", AuditRequest {
        wanted: Wanted { ..wanted, release: numbered(i) },
        at: Moment.epoch(),
      })
    },
  )
  expect is_kept == (total == 10_000)
}

test "a package that has 10,000 passes takes a finding, but no more passes until one is withdrawn" {
  set_time_limit(120s)
  var full = bank(), finding = pass_by("jun", :light)
  finding.judgment.verdict = :finding
  for i in 1..10_000 { full.reviews.put("{i}", pass_by("jun", :light)) }
  expect is_allowed(full, "jun", state => state.reviews.put("new", finding))
  expect not is_allowed(full, "jun", state => state.reviews.put("new", pass_by("jun", :light)))
  withdraw(edit full, "why")
  expect is_allowed(full, "jun", state => state.reviews.put("new", pass_by("jun", :light)))
}

// ## A package at its limits, for the loader in src/main.tests

// Its releases form one chain. Adding the rows by the routes would take hours, since each would
// settle the package, so these leave that to the next change.
pub const longest_chain = max_links / 2 - 1

pub fn long_name(number: Int) -> Name {
  Name.of("{number}".pad_start(200, '0')) else panic("it's a word")
}

fn link_to(number: Int) -> Link {
  Link { from: if number > 0 { long_name(number - 1) } else { none }, to: long_name(number) }
}

// The first releases are requested, so that a review changes many statuses, and so are the last,
// so that it changes many offers. There's room for one more request.
pub fn add_release(edit state: State, edit tx: Tx, number: Int) {
  (package, release) = (long_name(0), long_name(number))
  state.links.put(link_key(package, link_to(number)), 1)
  state.links.put(link_key(package, Link { from: none, to: release }), 1_000_000_000)
  if number < max_requests - 4 or number >= longest_chain - 3 {
    level = Level.all[number % 3]
    state.askers.put((tx.user_id, package), ())
    _ = state.add_request(edit tx, Wanted { team: "cards", package, release, level })
  }
}

// Each note is as long as it can be in JSON. There's room for one more pass. Releases from 9,000
// on have as many findings as can be fixed, which are added 1,000 releases ahead of their fixes.
pub fn add_pass(edit state: State, edit tx: Tx, number: Int) {
  if number >= max_reviews - 1 { return }
  (package, link) = (long_name(0), link_to(number))
  fixes = dossier.Fixes.of(state.findings_against(package, link.from)) else panic("they fit")
  judgment = Judgment { link, level: :deep, verdict: :pass, fixes }
  note = Note.of("\u{1b}".repeat(4000)) else panic("it fits")
  signed = signed_by(tx.user_id)
  state.reviews.put(tx.new_id(), Review { package, judgment, note, signed })

  if not (8000 <= number < 8000 + max_reviews / dossier.max_fixes - 1) { return }
  finding = Judgment { link: link_to(number + 1000), level: :deep, verdict: :finding }
  for _ in 0..dossier.max_fixes {
    state.reviews.put(tx.new_id(), Review { package, judgment: finding, note: "a fault", signed })
  }
}
