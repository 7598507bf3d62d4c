// Why one pass covers a link that's offered. Some request is waiting for it, so it's on a chain,
// and its `from` has no more findings than a pass can name.
part of queue

proof fn offered_link_is_usable(state: State, found: Dossier, package: Name, link: Link) {
  require state.is_valid(), is_dossier_of(found, state.links, state.reviews, package)
  claim if state.offers.row(link_key(package, link)) is some(offer) {
    found.is_usable(link) and offer.describes(found, link) and offer.has_needs_in_order()
  }

  prove is_right_offer(
    state.offers.row(link_key(package, link)),
    state.requests,
    found,
    package,
    link,
  )

  if state.offers.row(link_key(package, link)) is some(offer) {
    level = offer.needs[0].level
    prove requests_at(offer, level) > 0
    prove any id: Text {
      is_waiting(state.requests.row(id)?.wanted, found, package, link, level)
    }
  }
}

proof fn one_pass_is_enough(state: State, item: OfferView, qualification: Level) {
  require item.lists_findings(state)
  require state.offers.row(item.key()) is some(offer)
    and if offer.has_needs_in_order() { item.sums_up(offer, qualification) }
  claim every found: Dossier {
    if state.is_valid() and is_dossier_of(found, state.links, state.reviews, item.package) {
      item.takes_one_pass(state, found)
    }
  } by {
    offered_link_is_usable(state, found, item.package, item.link())
    dossier.ids_are_findings(found, item.from)
    pigeonhole(item.must_fix, id => id, found.findings_against(item.from))
  }
}
