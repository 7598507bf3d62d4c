fn whole(to: Name) -> Link { Link { from: none, to } }
fn difference(from: Name, to: Name) -> Link { Link { from, to } }

// Three releases of 1,000 lines. Each is 10 from the one before, and the last is 50 from the first.
// The reviews' ids are "r0", "r1" and so on, and `fixes` has those of any that fix something.
fn survey(
  reviews: [(Link, Level, Verdict)],
  level: Level,
  fixes: Map<Text, Fixes> = Map(),
) -> Survey {
  var dossier = Dossier {}
  for release in ["1", "2", "3"] { dossier.sizes[whole(release)] = 1000 }
  dossier.sizes[difference("1", "2")] = 10
  dossier.sizes[difference("2", "3")] = 10
  dossier.sizes[difference("1", "3")] = 50
  for at, (link, review_level, verdict) in reviews {
    dossier.reviews["r{at}"] = Judgment {
      link,
      level: review_level,
      verdict,
      fixes: fixes.get("r{at}") else [],
    }
  }

  Survey(Frozen.of(dossier), level)
}

test "a chain is as good as its lightest link" {
  reviews: List<(Link, Level, Verdict)> = [
    (whole("1"), :deep, :pass),
    (difference("1", "2"), :standard, :pass),
  ]
  expect survey(reviews, :light).status("2") == :trusted
  expect survey(reviews, :standard).status("2") == :trusted
  expect survey(reviews, :deep).status("2") == :open
  expect survey(reviews, :deep).status("1") == :trusted
}

test "differences give no trust without a full review" {
  found =
    survey([(difference("1", "2"), :deep, :pass), (difference("2", "3"), :deep, :pass)], :light)
  expect found.status("3") == :open
  expect found.chain("3") == some([whole("3")])
}

test "a link that's been passed costs nothing, even beyond a gap" {
  found = survey([(whole("1"), :deep, :pass), (difference("2", "3"), :deep, :pass)], :deep)
  expect found.chain("3") == some([whole("1"), difference("1", "2"), difference("2", "3")])
  expect found.pass(difference("1", "2")) is none and found.pass(difference("2", "3")) == "r1"
}

test "a finding outweighs a pass at any level, and a chain through it needs a fix" {
  found = survey(
    [
      (whole("1"), :deep, :pass),
      (difference("1", "2"), :deep, :pass),
      (difference("2", "3"), :deep, :pass),
      (whole("2"), :light, :finding),
    ],
    each(Level.all),
  )
  expect found.status("2") == :blocked and found.findings_against("2") == ["r3"]
  expect found.chain("2") is none
  expect found.status("3") == :open and found.pass(difference("2", "3")) is none
  expect found.chain("3") == some([whole("1"), difference("1", "2"), difference("2", "3")])
}

test "it takes one pass that fixes every finding, and not one for each" {
  reviews: List<(Link, Level, Verdict)> = [
    (whole("2"), :deep, :pass),
    (whole("2"), :light, :finding),
    (difference("1", "2"), :light, :finding),
    (difference("2", "3"), :deep, :pass),
    (difference("2", "3"), :deep, :pass),
  ]
  var fixes = Map<Text, Fixes>()
  fixes["r3"] = ["r1"]
  fixes["r4"] = ["r2"]
  expect survey(reviews, :light, fixes).status("3") == :open

  fixes["r4"] = ["r2", "withdrawn", "r1"]
  found = survey(reviews, :deep, fixes)
  expect found.status("3") == :trusted and found.pass(difference("2", "3")) == "r4"
  expect found.status("2") == :blocked
  expect survey(reviews[1..], :light).status("3") == :open
}

test "a difference between two faulty releases is only on a chain once it's been fixed" {
  var dossier = Dossier {}
  for release in ["1", "2", "3"] { dossier.sizes[whole(release)] = 1000 }
  chain = [whole("1"), difference("1", "2"), difference("2", "3")]
  for link in chain[1..] { dossier.sizes[link] = 10 }
  dossier.reviews["full"] = Judgment { link: chain[0], level: :deep, verdict: :pass }
  dossier.reviews["a"] = Judgment { link: chain[0], level: :light, verdict: :finding }
  dossier.reviews["b"] = Judgment { link: chain[1], level: :light, verdict: :finding }
  dossier.reviews["read"] = Judgment { link: chain[1], level: :deep, verdict: :pass }
  expect Survey(Frozen.of(dossier), :deep).chain("3") == some([whole("3")])

  dossier.reviews["fix"] = Judgment { link: chain[1], level: :light, verdict: :pass, fixes: ["a"] }
  found = Survey(Frozen.of(dossier), :deep)
  expect found.chain("3") == some(chain) and found.pass(chain[1]) is none
}

test "no chain goes through a release with more than 20 findings" {
  count = each(20, 21)
  var reviews: List<(Link, Level, Verdict)> = [(whole("2"), :deep, :pass)]
  reviews.grow_by(count, (whole("2"), :light, :finding))
  chain = survey(reviews, :deep).chain("3") else panic("3 can be read in full")
  expect chain
    == if count == 20 { [whole("2"), difference("2", "3")][..] } else { [whole("3")][..] }
}

// Release 1 was passed in full, and has the finding "r1". "r2" fixes it in 3, and then "r3" in 2.
const two_fixes: List<(Link, Level, Verdict)> = [
  (whole("1"), :deep, :pass),
  (whole("1"), :light, :finding),
  (difference("1", "3"), :standard, :pass),
  (difference("1", "2"), :deep, :pass),
]

// What to use in place of release 1, once these reviews have followed those.
fn instead_of_first(later: [(Link, Level, Verdict)], level: Level) -> Name? {
  var fixes = Map<Text, Fixes>()
  for id in ["r2", "r3"] { fixes[id] = ["r1"] }
  survey(two_fixes + later, level, fixes).use_instead("r1")
}

test "the oldest pass that fixes a finding names the release to use" {
  expect survey(two_fixes, :light).use_instead("r1") is none
  expect instead_of_first([], each(Level.light, Level.standard)) == "3"
}

test "a fix is skipped while its release isn't trusted at the level" {
  expect instead_of_first([], :deep) == "2"
  expect instead_of_first([(whole("3"), :deep, :pass)], :deep) == "3"
  expect instead_of_first([(whole("3"), :light, :finding)], :light) == "2"

  // Neither pass fixes this second finding.
  expect instead_of_first([(whole("1"), :light, :finding)], :light) is none
}
