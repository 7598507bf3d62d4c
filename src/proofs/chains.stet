// Why the search's answers are the cheapest. If no single link is a shortcut to any release, then
// by induction no chain is. And each recorded cost is met by a real chain.
part of chains

// True if the way that costs `start` and then takes one more link is no dearer than `end`.
spec fn costs_at_most(start: Cost, effort: Effort, end: Cost) -> Bool {
  (start.lines + lines_of(effort), start.missing + missing_of(effort), start.length + 1)
    <= (end.lines, end.missing, end.length)
}

spec fn costs_at_least(start: Cost, effort: Effort, end: Cost) -> Bool {
  (start.lines + lines_of(effort), start.missing + missing_of(effort), start.length + 1)
    >= (end.lines, end.missing, end.length)
}

// True if taking this link can't beat the best known way to where it leads.
spec fn is_no_shortcut(best: Map<Name, Best>, link: Link, effort: Effort) -> Bool {
  start = cost_at(best, link.from) else return true
  way = best.get(link.to) else return false
  costs_at_least(start, effort, way.cost)
    and if costs_at_most(start, effort, way.cost) { (way.from else "") <= (link.from else "") }
}

// True if the way's last link exists, and reaches the release for no more than the way's cost.
spec fn is_real(
  efforts: Map<Link, Effort>,
  best: Map<Name, Best>,
  release: Name,
  way: Best,
) -> Bool {
  effort = efforts.get(Link { from: way.from, to: release }) else return false
  cost_at(best, way.from) is some(start) and costs_at_most(start, effort, way.cost)
}

// The chain that the tree holds for a place, which is empty if it has none.
spec fn Chains.recorded_chain(self, place: Name?) -> [Link] {
  decreases length_at(@best, place)

  to = place else return []
  way = @best.get(to) else return []
  prove is_real(@efforts, @best, to, way)
  @recorded_chain(way.from) + [Link { from: way.from, to }]
}

spec fn length_at(best: Map<Name, Best>, place: Name?) -> Int {
  cost_at(best, place)?.length else 0
}

spec fn Best.rank(self) -> (Int, Int, Int, Text) {
  (@cost.lines, @cost.missing, @cost.length, @from else "")
}

proof fn recorded_chain_ends_with_its_way(chains: Chains, release: Name) {
  require chains.best.has(release)

  spec way = chains.best[release]
  spec last = Link { from: way.from, to: release }
  claim chains.recorded_chain(release) == chains.recorded_chain(way.from) + [last]
  claim chains.efforts.get(last) is some(effort)
    and cost_at(chains.best, way.from) is some(start)
    and way.cost.lines == start.lines + lines_of(effort)
    and way.cost.missing == start.missing + missing_of(effort)
    and way.cost.length == start.length + 1
}

proof fn recorded_chain_meets_its_cost(chains: Chains, release: Name) {
  require chains.best.has(release)
  decreases length_at(chains.best, release)

  spec chain = chains.recorded_chain(release)
  claim is_chain(chain, release) and is_available(chains.efforts, chain)
  claim rank(chains.efforts, chain) == chains.best[release].rank()

  recorded_chain_ends_with_its_way(chains, release)
  if chains.best[release].from is some(previous) { recorded_chain_meets_its_cost(chains, previous) }
}

proof fn costs_at_least_the_best(chains: Chains, chain: [Link], release: Name) {
  require is_chain(chain, release), is_available(chains.efforts, chain)
  claim chains.best.get(release) is some(way) and way.rank() <= rank(chains.efforts, chain)

  last = chain[chain.size - 1]
  if last.from is some(previous) {
    costs_at_least_the_best(chains, chain[..chain.size - 1], previous)
  }

  prove is_no_shortcut(chains.best, last, chains.efforts[last])
}

proof fn every_chain_ends_in_the_tree(chains: Chains, release: Name) {
  claim every chain: [Link] {
    if is_chain(chain, release) and is_available(chains.efforts, chain) { chains.best.has(release) }
  } by {
    costs_at_least_the_best(chains, chain, release)
  }
}

proof fn recorded_chain_is_best(chains: Chains, release: Name) {
  require chains.best.has(release)
  claim is_best(chains.efforts, chains.recorded_chain(release), release)

  recorded_chain_meets_its_cost(chains, release)
  prove every other: [Link] {
    if is_chain(other, release) and is_available(chains.efforts, other) {
      chains.best[release].rank() <= rank(chains.efforts, other)
    }
  } by {
    costs_at_least_the_best(chains, other, release)
  }
}

proof fn recorded_chain_is_preferred(chains: Chains, release: Name) {
  require chains.best.has(release)
  decreases length_at(chains.best, release)
  claim is_preferred(chains.efforts, chains.recorded_chain(release), release)

  recorded_chain_ends_with_its_way(chains, release)
  recorded_chain_is_best(chains, release)
  if chains.best[release].from is some(previous) { recorded_chain_is_preferred(chains, previous) }
}

// Two best chains have the same rank, and so the same last link.
proof fn preferred_chain_is_recorded(chains: Chains, chain: [Link], release: Name) {
  require is_preferred(chains.efforts, chain, release)
  decreases chain.size
  claim chains.best.has(release) and chain == chains.recorded_chain(release)

  costs_at_least_the_best(chains, chain, release)
  recorded_chain_meets_its_cost(chains, release)
  prove rank(chains.efforts, chain) <= rank(chains.efforts, chains.recorded_chain(release))
  if chain[chain.size - 1].from is some(previous) {
    preferred_chain_is_recorded(chains, chain[..chain.size - 1], previous)
  }
}

proof fn only_the_recorded_chain_is_preferred(chains: Chains, release: Name) {
  claim every chain: [Link] {
    is_preferred(chains.efforts, chain, release)
      == (chains.best.has(release) and chain == chains.recorded_chain(release))
  } by {
    if chains.best.has(release) { recorded_chain_is_preferred(chains, release) }
    if is_preferred(chains.efforts, chain, release) {
      preferred_chain_is_recorded(chains, chain, release)
    }
  }
}

proof fn complete_means_nothing_is_missing(efforts: Map<Link, Effort>, chain: [Link]) {
  require is_available(efforts, chain)
  claim is_passed(efforts, chain) == (missing_links(efforts, chain) == 0)
  claim if is_passed(efforts, chain) { unread_lines(efforts, chain) == 0 }
  claim unread_lines(efforts, chain) >= 0 and missing_links(efforts, chain) >= 0
}

proof fn complete_if_none_is_missing(chains: Chains, release: Name) {
  claim (chains.best.get(release)?.cost.missing == some(0)) == any chain: [Link] {
    is_chain(chain, release) and is_passed(chains.efforts, chain)
  }

  if chains.best.has(release) {
    recorded_chain_meets_its_cost(chains, release)
    complete_means_nothing_is_missing(chains.efforts, chains.recorded_chain(release))
  }

  prove every chain: [Link] {
    if is_chain(chain, release) and is_passed(chains.efforts, chain) {
      chains.best.get(release)?.cost.missing == some(0)
    }
  } by {
    complete_means_nothing_is_missing(chains.efforts, chain)
    costs_at_least_the_best(chains, chain, release)
  }
}
