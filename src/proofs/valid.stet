// Why settling one package is enough to keep the whole state valid.
part of state

proof fn one_dossier_settles(state: State, found: Dossier, package: Name) {
  require is_dossier_of(found, state.links, state.reviews, package)
  require statuses_follow(state.requests, found, package)
  require offers_follow(state.offers, state.requests, found, package)
  claim state.is_settled(package)

  prove every other: Dossier {
    if is_dossier_of(other, state.links, state.reviews, package) {
      statuses_follow(state.requests, other, package)
        and offers_follow(state.offers, state.requests, other, package)
    }
  } by {
    dossier.order_changes_no_status(found, other)
    prove every link: Link {
      is_right_offer(
        state.offers.row(link_key(package, link)),
        state.requests,
        other,
        package,
        link,
      )
    } by {
      dossier.order_changes_no_missing_link(found, other, link)
      dossier.order_changes_no_finding(found, other, link.from)
    }
  }
}

proof fn other_package_stays_settled(after: State, before: State, package: Name, other: Name) {
  require after.differs_only_in(before, package), other != package, before.is_settled(other)
  claim after.is_settled(other)
}

pub proof fn settled_change_keeps_validity(after: State, before: State, package: Name) {
  about after.is_settled_change(before, package)
  claim if before.is_valid() and after.is_settled_change(before, package) { after.is_valid() } by {
    prove every other: Name { after.is_settled(other) } by {
      if other != package { other_package_stays_settled(after, before, package, other) }
    }
  }
}
