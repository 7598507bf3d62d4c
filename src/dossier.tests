fn whole(to: Name) -> Link { Link { from: none, to } }
fn difference(from: Name, to: Name) -> Link { Link { from, to } }

// Three releases of 1,000 lines. Each is 10 from the one before, and the last is 50 from the first.
fn survey(reviews: [(Link, Level, Verdict)], level: Level) -> Survey {
  var dossier = Dossier {}
  for release in ["1", "2", "3"] { dossier.sizes[whole(release)] = 1000 }
  dossier.sizes[difference("1", "2")] = 10
  dossier.sizes[difference("2", "3")] = 10
  dossier.sizes[difference("1", "3")] = 50
  for at, (link, review_level, verdict) in reviews {
    dossier.reviews["r{at}"] = Judgment { link, level: review_level, verdict }
  }

  Survey(Frozen.of(dossier), level)
}

test "a chain is as good as its lightest link" {
  reviews: List<(Link, Level, Verdict)> = [
    (whole("1"), :deep, :pass),
    (difference("1", "2"), :standard, :pass),
  ]
  expect survey(reviews, :light).status("2") == :trusted
  expect survey(reviews, :standard).status("2") == :trusted
  expect survey(reviews, :deep).status("2") == :open
  expect survey(reviews, :deep).status("1") == :trusted
}

test "differences give no trust without a full review" {
  found =
    survey([(difference("1", "2"), :deep, :pass), (difference("2", "3"), :deep, :pass)], :light)
  expect found.status("3") == :open
  expect found.chain("3") == some([whole("3")])
}

test "a link that's been passed costs nothing, even beyond a gap" {
  found = survey([(whole("1"), :deep, :pass), (difference("2", "3"), :deep, :pass)], :deep)
  expect found.chain("3") == some([whole("1"), difference("1", "2"), difference("2", "3")])
  expect found.pass(difference("1", "2")) is none and found.pass(difference("2", "3")) == "r1"
}

test "a finding outweighs a pass at any level, and chains go around it" {
  found = survey(
    [
      (whole("1"), :deep, :pass),
      (difference("1", "2"), :deep, :pass),
      (difference("2", "3"), :deep, :pass),
      (whole("2"), :light, :finding),
    ],
    each(Level.all),
  )
  expect found.status("2") == :blocked and found.finding("2") == "r3" and found.chain("2") is none
  expect found.status("3") == :open
  expect found.chain("3") == some([whole("1"), difference("1", "3")])
}
