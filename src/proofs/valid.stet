// Why settling one package is enough to keep the whole state valid.
part of state

proof fn same_waiting_same_count(
  count: Int,
  requests: Requests,
  found: Dossier,
  other_requests: Requests,
  other: Dossier,
  package: Name,
  link: Link,
  level: Level,
) {
  require are_waiting(count, requests, found, package, link, level)
  require every id: Text {
    is_waiting(requests.row(id)?.wanted, found, package, link, level)
      == is_waiting(other_requests.row(id)?.wanted, other, package, link, level)
  }

  claim are_waiting(count, other_requests, other, package, link, level)
}

proof fn same_waiting_same_offer(
  row: Offer?,
  requests: Requests,
  found: Dossier,
  other_requests: Requests,
  other: Dossier,
  package: Name,
  link: Link,
) {
  require is_right_offer(row, requests, found, package, link)
  require found.sizes.get(link) == other.sizes.get(link)
  require every level: Level {
    every id: Text {
      is_waiting(requests.row(id)?.wanted, found, package, link, level)
        == is_waiting(other_requests.row(id)?.wanted, other, package, link, level)
    }
  }

  claim is_right_offer(row, other_requests, other, package, link)

  prove every level: Level {
    are_waiting(requests_at(row, level), other_requests, other, package, link, level)
  } by {
    same_waiting_same_count(
      requests_at(row, level),
      requests,
      found,
      other_requests,
      other,
      package,
      link,
      level,
    )
  }
}

proof fn one_dossier_settles(state: State, found: Dossier, package: Name) {
  require is_dossier_of(found, state.links, state.reviews, package)
  require statuses_follow(state.requests, found, package)
  require offers_follow(state.offers, state.requests, found, package)
  claim state.is_settled(package)

  prove every other: Dossier {
    if is_dossier_of(other, state.links, state.reviews, package) {
      statuses_follow(state.requests, other, package)
        and offers_follow(state.offers, state.requests, other, package)
    }
  } by {
    dossier.order_changes_no_status(found, other)
    prove every link: Link {
      is_right_offer(
        state.offers.row(link_key(package, link)),
        state.requests,
        other,
        package,
        link,
      )
    } by {
      dossier.order_changes_no_missing_link(found, other, link)
      same_waiting_same_offer(
        state.offers.row(link_key(package, link)),
        state.requests,
        found,
        state.requests,
        other,
        package,
        link,
      )
    }
  }
}

proof fn other_package_stays_settled(after: State, before: State, package: Name, other: Name) {
  require after.differs_only_in(before, package), other != package, before.is_settled(other)
  claim after.is_settled(other)

  prove every found: Dossier {
    if is_dossier_of(found, after.links, after.reviews, other) {
      statuses_follow(after.requests, found, other)
        and offers_follow(after.offers, after.requests, found, other)
    }
  } by {
    prove is_dossier_of(found, before.links, before.reviews, other)
    prove statuses_follow(before.requests, found, other)
    prove offers_follow(before.offers, before.requests, found, other)
    prove every link: Link {
      is_right_offer(after.offers.row(link_key(other, link)), after.requests, found, other, link)
    } by {
      same_waiting_same_offer(
        before.offers.row(link_key(other, link)),
        before.requests,
        found,
        after.requests,
        found,
        other,
        link,
      )
    }
  }
}

pub proof fn settled_change_keeps_validity(after: State, before: State, package: Name) {
  about after.is_settled_change(before, package)
  claim if before.is_valid() and after.is_settled_change(before, package) { after.is_valid() } by {
    prove every other: Name { after.is_settled(other) } by {
      if other != package { other_package_stays_settled(after, before, package, other) }
    }
  }
}
