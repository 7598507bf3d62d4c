// Finds the cheapest chain of links to each release of one package.
part proofs/chains, proofs/demand

import ./names { Name }

pub type Lines = Int where 0 <= it <= 1_000_000_000

// One piece of reading: the difference between two releases, or with no `from`, a whole release.
pub data Link { from: Name?, to: Name }

// What's left to do for a link. Even one of no lines is missing until a reviewer has passed it.
pub type Effort = passed | missing(Lines)

// True if `chain` starts with a whole release, and goes to `release` without a break.
pub spec fn is_chain(chain: [Link], release: Name) -> Bool {
  chain.size > 0
    and chain[0].from is none
    and chain[chain.size - 1].to == release
    and every i in 1..chain.size { chain[i].from == some(chain[i - 1].to) }
}

pub spec fn is_available(efforts: Map<Link, Effort>, chain: [Link]) -> Bool {
  every link in chain { efforts.has(link) }
}

pub spec fn is_passed(efforts: Map<Link, Effort>, chain: [Link]) -> Bool {
  every link in chain { efforts.get(link) == some(:passed) }
}

spec fn lines_of(effort: Effort) -> Int {
  if effort is :missing(lines) { lines } else { 0 }
}

spec fn missing_of(effort: Effort) -> Int {
  if effort is :missing(_) { 1 } else { 0 }
}

pub spec fn unread_lines(efforts: Map<Link, Effort>, chain: [Link]) -> Int {
  chain.sum(link => lines_of(efforts.get(link) else :passed))
}

pub spec fn missing_links(efforts: Map<Link, Effort>, chain: [Link]) -> Int {
  chain.sum(link => missing_of(efforts.get(link) else :passed))
}

// Of two chains to a release, the one with the lower rank is better.
pub spec fn rank(efforts: Map<Link, Effort>, chain: [Link]) -> (Int, Int, Int, Text) {
  (unread_lines(efforts, chain), missing_links(efforts, chain), chain.size, last_start(chain))
}

// The release that the chain's last link is from, or "".
pub spec fn last_start(chain: [Link]) -> Text { chain.last()?.from else "" }

pub spec fn is_best(efforts: Map<Link, Effort>, chain: [Link], release: Name) -> Bool {
  is_chain(chain, release) and is_available(efforts, chain) and every other: [Link] {
    if is_chain(other, release) and is_available(efforts, other) {
      rank(efforts, chain) <= rank(efforts, other)
    }
  }
}

// True if the chain takes a best way to every release on it. No two chains to a release do.
pub spec fn is_preferred(efforts: Map<Link, Effort>, chain: [Link], release: Name) -> Bool {
  is_chain(chain, release)
    and every at, link in chain { is_best(efforts, chain[..at + 1], link.to) }
}

// True if the link is on the release's preferred chain, and hasn't been passed.
pub spec fn is_missing_for(efforts: Map<Link, Effort>, link: Link, release: Name) -> Bool {
  efforts.get(link) is some(:missing(_))
    and any chain: [Link] { is_preferred(efforts, chain, release) and chain.has(link) }
}

// What a chain costs. Lines count first. Missing links come next, so that a chain that's been
// passed beats one that's missing only empty links. The length comes last, to keep evidence short.
pub data Cost { lines: Size = 0, missing: Size = 0, length: u32 = 0 }

fn Cost.after(self, effort: Effort) -> Cost {
  match effort {
    :passed => Cost { lines: @lines, missing: @missing, length: @length + 1 }
    :missing(lines) => Cost { lines: @lines + lines, missing: @missing + 1, length: @length + 1 }
  }
}

fn Cost.is_below(self, other: Cost) -> Bool {
  (@lines, @missing, @length) < (other.lines, other.missing, other.length)
}

// The cheapest way to one release: where its last link starts, and the cost of the whole chain.
data Best { from: Name?, cost: Cost }

// Names settle a tie, so that the chain doesn't depend on the order in which the search finds it.
fn Best.loses_to(self, from: Name?, cost: Cost) -> Bool {
  if cost == @cost { (from else "") < (@from else "") } else { cost.is_below(@cost) }
}

// The cheapest chains to all the releases that have one. They form a tree, so chains that meet at a
// release share every link before it, even if there was a tie.
pub type Chains { pub readonly efforts: Map<Link, Effort>, best: Map<Name, Best> }
  claim every link, effort in @efforts { is_no_shortcut(@best, link, effort) }
  claim every release, way in @best { is_real(@efforts, @best, release, way) }

// Dijkstra's search. It starts from none, as the link of a whole release does.
pub fn Chains.new(take efforts: Map<Link, Effort>) -> Chains {
  claim identical(result.efforts, old efforts)

  leaving = efforts.keys().group_by(link => link.from)
  var best = Map<Name, Best>(), frontier = Frontier {}
  frontier.add(none, Cost {})
  while frontier.take_cheapest() is some(from) {
    invariant every link, effort in efforts {
      frontier.places.has(link.from) or is_no_shortcut(best, link, effort)
    }

    invariant every release, way in best { is_real(efforts, best, release, way) }

    cost = cost_at(best, from) else panic("a place joins the frontier when it's reached")
    links = leaving.get(from) else continue
    for done, link in links {
      invariant every other, effort in efforts {
        frontier.places.has(other.from)
          or is_no_shortcut(best, other, effort)
          or (other.from == from and not links[..done].has(other))
      }

      invariant every release, way in best { is_real(efforts, best, release, way) }
      invariant cost_at(best, from) == some(cost)

      onward = cost.after(efforts[link])
      if best.get(link.to) is some(known) and not known.loses_to(from, onward) { continue }
      best[link.to] = Best { from, cost: onward }
      frontier.add(link.to, onward)
    }
  }

  Chains { efforts, best }
}

fn cost_at(best: Map<Name, Best>, place: Name?) -> Cost? {
  release = place else return Cost {}
  best.get(release)?.cost
}

// The places whose links have yet to be followed. `by_cost` also keeps the entries that a cheaper
// way to the same place has made stale.
type Frontier { places: Set<Name?> = Set(), by_cost: Heap<(Cost, Name?)> = Heap() }

fn Frontier.add(edit self, place: Name?, cost: Cost) {
  claim every other: Name? {
    @places.has(other) == (other == place or (old @places).has(other))
  }

  @places.add(place)
  @by_cost.push((cost, place), is_cheaper)
}

fn Frontier.take_cheapest(edit self) -> Name?? {
  claim every place: Name? {
    (old @places).has(place) == (@places.has(place) or result == some(place))
  }

  claim if result is none { @places.is_empty() }

  while not @places.is_empty() {
    (_, place) = @by_cost.pop(is_cheaper) else panic("every place is in the heap")
    if @places.swap_remove(place) { return some(place) }
  }

  none
}

fn is_cheaper(a: (Cost, Name?), b: (Cost, Name?)) -> Bool { a.0.is_below(b.0) }

// Returns none only if no chain leads to the release.
pub fn Chains.cheapest(self, release: Name) -> List<Link>? {
  claim every chain: [Link] {
    is_preferred(@efforts, chain, release) == (result is some(found) and found == chain)
  }

  claim if result is some(found) { is_best(@efforts, found, release) }
  claim every other: [Link] {
    if is_chain(other, release) and is_available(@efforts, other) { result is not none }
  }

  claim every other: [Link] {
    if is_chain(other, release) and is_passed(@efforts, other) {
      result is some(found) and is_passed(@efforts, found)
    }
  } by {
    complete_means_nothing_is_missing(@efforts, other)
    if result is some(found) { complete_means_nothing_is_missing(@efforts, found) }
  }

  proof only_the_recorded_chain_is_preferred(self, release)
  proof every_chain_ends_in_the_tree(self, release)
  if not @best.has(release) { return none }
  proof recorded_chain_is_best(self, release)
  var backward = List<Link>(), place: Name? = release
  while place is some(to) {
    invariant @recorded_chain(release) == @recorded_chain(place) + backward.reversed()

    proof recorded_chain_ends_with_its_way(self, to)
    backward.push(Link { from: @best[to].from, to })
    place = @best[to].from
  }

  backward.reversed()
}

// Whether some chain to the release has no missing link. This doesn't walk the chain, so it can be
// asked of every release.
pub fn Chains.is_complete(self, release: Name) -> Bool {
  claim result == any chain: [Link] { is_chain(chain, release) and is_passed(@efforts, chain) }

  proof complete_if_none_is_missing(self, release)
  @best.get(release) is some(way) and way.cost.missing == 0
}

// Each link that's missing from the cheapest chain to one of `releases`, with the number of those
// chains that it's on. Counts are handed from the ends of the tree toward its start, so a link that
// many chains share is only visited once.
pub fn Chains.demand(self, releases: [Name]) -> Map<Link, Int> {
  claim every _, count in result { count > 0 }
  claim every link: Link {
    (result.get(link) else 0) == releases.count(release => is_missing_for(@efforts, link, release))
  } by {
    missing_links_are_recorded(self, releases, link)
  }

  var chains_through = Map<Name, Int>(), demand = Map<Link, Int>()
  for done, release in releases {
    invariant every _, count in chains_through { count > 0 }
    invariant every place: Name {
      (chains_through.get(place) else 0) == releases[..done].count(each => each == place)
    }

    chains_through.increment(release)
  }

  ways = @longest_first()
  for done, entry in ways {
    invariant every _, count in chains_through { count > 0 }
    invariant every _, count in demand { count > 0 }
    invariant every i in done..ways.size {
      (chains_through.get(ways[i].key) else 0) == count_at(ways, done, releases, ways[i].key)
    }

    invariant every link: Link {
      (demand.get(link) else 0)
        == if @efforts.get(link) is some(:missing(_))
            and any i in 0..done { last_link(ways[i]) == link } {
              @count_using(releases, link)
            } else {
              0
            }
    }

    proof count_is_handed_on(ways, done, releases)
    proof count_is_complete(self, ways, done, releases)
    count = chains_through.get(entry.key) else continue
    link = Link { from: entry.value.from, to: entry.key }
    if @efforts[link] is :missing(_) { demand[link] = count }
    if link.from is some(previous) { chains_through.get_or_insert(previous, 0) += count }
  }

  demand
}

fn Chains.longest_first(self) -> List<MapEntry<Name, Best>> {
  claim lists_longest_first(@best, result)

  @best.entry_list().sorted_by(entry => -Int(entry.value.cost.length))
}
