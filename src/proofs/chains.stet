// Why the search's answers are the cheapest. If no single link is a shortcut to any release, then
// by induction no chain is. And each recorded cost is met by a real chain.
part of chains

spec fn is_at_most(lines: Int, missing: Int, other_lines: Int, other_missing: Int) -> Bool {
  lines < other_lines or (lines == other_lines and missing <= other_missing)
}

// True if taking this link can't beat the best known way to where it leads.
spec fn is_no_shortcut(best: Map<Name, Best>, link: Link, effort: Effort) -> Bool {
  start = cost_at(best, link.from) else return true
  end = best.get(link.to)?.cost else return false
  is_at_most(
    end.lines,
    end.missing,
    start.lines + lines_of(effort),
    start.missing + missing_of(effort),
  )
}

// True if the way's last link exists, and reaches the release for no more than the way's cost.
spec fn is_real(
  efforts: Map<Link, Effort>,
  best: Map<Name, Best>,
  release: Name,
  way: Best,
) -> Bool {
  effort = efforts.get(Link { from: way.from, to: release }) else return false
  start = cost_at(best, way.from) else return false
  is_at_most(
    start.lines + lines_of(effort),
    start.missing + missing_of(effort),
    way.cost.lines,
    way.cost.missing,
  )
}

proof fn costs_at_least_the_best(chains: Chains, chain: [Link], release: Name) {
  require is_chain(chain, release), is_available(chains.efforts, chain)
  claim chains.best.get(release) is some(way)
    and is_at_most(
      way.cost.lines,
      way.cost.missing,
      unread_lines(chains.efforts, chain),
      missing_links(chains.efforts, chain),
    )

  last = chain[chain.size - 1]
  if last.from is some(previous) {
    costs_at_least_the_best(chains, chain[..chain.size - 1], previous)
  }

  prove is_no_shortcut(chains.best, last, chains.efforts[last])
}
