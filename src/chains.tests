fn whole(to: Name) -> Link { Link { from: none, to } }
fn difference(from: Name, to: Name) -> Link { Link { from, to } }

fn cheapest(efforts: [(Link, Effort)], release: Name) -> List<Link>? {
  Chains(Map.of_pairs(efforts)).cheapest(release)
}

test "two small differences beat one large one, and a whole release" {
  efforts: List<(Link, Effort)> = [
    (whole("1"), :passed),
    (whole("3"), :missing(1000)),
    (difference("1", "3"), :missing(100)),
    (difference("1", "2"), :missing(40)),
    (difference("2", "3"), :missing(50)),
  ]
  expect cheapest(efforts, "3") == some([whole("1"), difference("1", "2"), difference("2", "3")])
}

test "a chain that's been passed beats a shorter one that's missing an empty link" {
  efforts: List<(Link, Effort)> = [
    (whole("2"), :missing(0)),
    (whole("1"), :passed),
    (difference("1", "2"), :passed),
  ]
  expect cheapest(efforts, "2") == some([whole("1"), difference("1", "2")])
}

// If they did, a request for something else could take a link out of the queue as it's being read.
test "unrelated releases don't decide between chains that cost the same" {
  var efforts = List<(Link, Effort)>()
  unrelated: List<Name> = ["01", "02", "03"]
  for release in unrelated[..each(0..=3)] { efforts.push((whole(release), :passed)) }
  for from in ["1", "2", "3"] {
    efforts.extend([(whole(from), :passed), (difference(from, "4"), :missing(10))])
  }

  expect cheapest(efforts, "4") == some([whole("1"), difference("1", "4")])
}

test "differences that go round in a circle lead nowhere" {
  expect cheapest([(difference("1", "2"), :passed), (difference("2", "1"), :passed)], "1") is none
}

test "a difference only counts in its own direction" {
  expect cheapest([(whole("2"), :passed), (difference("1", "2"), :passed)], "1") is none
}

// So few releases and sizes that there are many ties and circles.
type Release = a | b | c | d | e
type Small = Int where 0 <= it <= 3

fn Release.text(self) -> Name { Name.of(@name) else panic("a case's name is a word") }

test "demand counts the missing links of each cheapest chain" (
  links: [(Release?, Release, Small?)],
  wanted: [Release],
) {
  var efforts = Map<Link, Effort>(), expected = Map<Link, Int>()
  for (from, to, lines) in links {
    link = Link { from: from.map(release => release.text()), to: to.text() }
    efforts[link] = if lines is some(unread) { :missing(unread) } else { :passed }
  }

  chains = Chains(efforts)
  for release in wanted {
    for link in chains.cheapest(release.text()) else continue {
      if efforts[link] is not :passed { expected.increment(link) }
    }
  }

  expect chains.demand(wanted.map(release => release.text())) == expected
}
