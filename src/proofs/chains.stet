// Why the search's answers are the cheapest. If no single link is a shortcut to any release, then
// by induction no chain is. And each recorded cost is met by a real chain.
part of chains

// True if the way that costs `start` and then takes one more link is no dearer than `end`.
spec fn costs_at_most(start: Cost, effort: Effort, end: Cost) -> Bool {
  (start.lines + lines_of(effort), start.missing + missing_of(effort), start.length + 1)
    <= (end.lines, end.missing, end.length)
}

spec fn costs_at_least(start: Cost, effort: Effort, end: Cost) -> Bool {
  (start.lines + lines_of(effort), start.missing + missing_of(effort), start.length + 1)
    >= (end.lines, end.missing, end.length)
}

// True if taking this link can't beat the best known way to where it leads.
spec fn is_no_shortcut(best: Map<Name, Best>, link: Link, effort: Effort) -> Bool {
  start = cost_at(best, link.from) else return true
  best.get(link.to) is some(way) and costs_at_least(start, effort, way.cost)
}

// True if the way's last link exists, and reaches the release for no more than the way's cost.
spec fn is_real(
  efforts: Map<Link, Effort>,
  best: Map<Name, Best>,
  release: Name,
  way: Best,
) -> Bool {
  effort = efforts.get(Link { from: way.from, to: release }) else return false
  cost_at(best, way.from) is some(start) and costs_at_most(start, effort, way.cost)
}

// The chain that the tree holds for a release. `length` is the one in its cost.
spec fn recorded_chain(best: Map<Name, Best>, release: Name, length: Int) -> [Link] {
  way = best.get(release) else return []
  last = Link { from: way.from, to: release }
  if length > 1 and way.from is some(previous) {
    recorded_chain(best, previous, length - 1) + [last]
  } else {
    [last]
  }
}

proof fn recorded_chain_meets_its_cost(chains: Chains, release: Name, length: Int) {
  require chains.best.get(release) is some(known) and known.cost.length == length
  decreases length

  spec chain = recorded_chain(chains.best, release, length)
  claim is_chain(chain, release) and is_available(chains.efforts, chain) and chain.size == length
  claim missing_links(chains.efforts, chain) == chains.best[release].cost.missing

  way = chains.best[release]
  last = Link { from: way.from, to: release }
  prove is_real(chains.efforts, chains.best, release, way)
  prove is_no_shortcut(chains.best, last, chains.efforts[last])
  if way.from is some(previous) { recorded_chain_meets_its_cost(chains, previous, length - 1) }
}

proof fn costs_at_least_the_best(chains: Chains, chain: [Link], release: Name) {
  require is_chain(chain, release), is_available(chains.efforts, chain)
  claim chains.best.get(release) is some(way)
    and (way.cost.lines, way.cost.missing)
      <= (unread_lines(chains.efforts, chain), missing_links(chains.efforts, chain))

  last = chain[chain.size - 1]
  if last.from is some(previous) {
    costs_at_least_the_best(chains, chain[..chain.size - 1], previous)
  }

  prove is_no_shortcut(chains.best, last, chains.efforts[last])
}

proof fn complete_means_nothing_is_missing(efforts: Map<Link, Effort>, chain: [Link]) {
  require is_available(efforts, chain)
  claim is_passed(efforts, chain) == (missing_links(efforts, chain) == 0)
  claim if is_passed(efforts, chain) { unread_lines(efforts, chain) == 0 }
  claim unread_lines(efforts, chain) >= 0 and missing_links(efforts, chain) >= 0
}

proof fn no_chain_beats_the_best(chains: Chains, release: Name) {
  claim every chain: [Link] {
    if is_chain(chain, release) and is_available(chains.efforts, chain) {
      chains.best.get(release) is some(way)
        and (way.cost.lines, way.cost.missing)
          <= (unread_lines(chains.efforts, chain), missing_links(chains.efforts, chain))
    }
  } by {
    costs_at_least_the_best(chains, chain, release)
  }
}

proof fn complete_if_none_is_missing(chains: Chains, release: Name) {
  claim (chains.best.get(release)?.cost.missing == some(0)) == any chain: [Link] {
    is_chain(chain, release) and is_passed(chains.efforts, chain)
  }

  if chains.best.get(release) is some(way) {
    recorded_chain_meets_its_cost(chains, release, way.cost.length)
    complete_means_nothing_is_missing(
      chains.efforts,
      recorded_chain(chains.best, release, way.cost.length),
    )
  }

  prove every chain: [Link] {
    if is_chain(chain, release) and is_passed(chains.efforts, chain) {
      chains.best.get(release)?.cost.missing == some(0)
    }
  } by {
    complete_means_nothing_is_missing(chains.efforts, chain)
    costs_at_least_the_best(chains, chain, release)
  }
}
