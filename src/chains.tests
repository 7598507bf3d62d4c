fn whole(to: Name) -> Link { Link { from: none, to } }
fn difference(from: Name, to: Name) -> Link { Link { from, to } }

fn cheapest(efforts: [(Link, Effort)], release: Name) -> List<Link>? {
  Chains(Map.of_pairs(efforts)).cheapest(release)
}

test "two small differences beat one large one, and a whole release" {
  efforts: List<(Link, Effort)> = [
    (whole("1"), :passed),
    (whole("3"), :missing(1000)),
    (difference("1", "3"), :missing(100)),
    (difference("1", "2"), :missing(40)),
    (difference("2", "3"), :missing(50)),
  ]
  expect cheapest(efforts, "3") == some([whole("1"), difference("1", "2"), difference("2", "3")])
}

test "a chain that's been passed beats a shorter one that's missing an empty link" {
  efforts: List<(Link, Effort)> = [
    (whole("2"), :missing(0)),
    (whole("1"), :passed),
    (difference("1", "2"), :passed),
  ]
  expect cheapest(efforts, "2") == some([whole("1"), difference("1", "2")])
}

test "differences that go round in a circle lead nowhere" {
  expect cheapest([(difference("1", "2"), :passed), (difference("2", "1"), :passed)], "1") is none
}

test "a difference only counts in its own direction" {
  expect cheapest([(whole("2"), :passed), (difference("1", "2"), :passed)], "1") is none
}
