// Why the offers that `settle` builds, a level at a time, count the requests that wait for them.
part of state

// True of each offer once the first `done` levels have added their needs.
spec fn is_offer_so_far(
  key: LinkKey,
  offer: Offer,
  found: Dossier,
  package: Name,
  done: Int,
) -> Bool {
  key.0 == package
    and offer.describes(found, link_at(key))
    and offer.has_needs_in_order()
    and every need in offer.needs { Int(need.level) < done }
}

spec fn counts_are_right_so_far(
  offers: Map<LinkKey, Offer>,
  requests: Requests,
  found: Dossier,
  package: Name,
  done: Int,
) -> Bool {
  every link: Link {
    every level: Level {
      if Int(level) < done {
        are_waiting(
          requests_at(offers.get(link_key(package, link)), level),
          requests,
          found,
          package,
          link,
          level,
        )
      }
    }
  }
}

spec fn needs_of(row: Offer?) -> [Need] {
  if row is some(offer) { offer.needs } else { [] }
}

spec fn adds_need(after: Offer?, before: Offer?, level: Level, count: Int?) -> Bool {
  requests = count else return after == before
  needs = needs_of(after)
  last = needs.last() else return false
  needs[..needs.size - 1] == needs_of(before) and last.level == level and last.requests == requests
}

proof fn new_need_is_counted(after: Offer?, before: Offer?, level: Level, count: Int?) {
  require adds_need(after, before, level, count)
  require every need in needs_of(before) { need.level != level }
  claim every at: Level {
    requests_at(after, at) == if at == level { count else 0 } else { requests_at(before, at) }
  }
}

spec fn open_releases_of(ids: [Text], requests: Requests, found: Dossier, level: Level) -> [Name] {
  id = ids.last() else return []
  earlier = open_releases_of(ids[..ids.size - 1], requests, found, level)
  release = requests.row(id)?.wanted.release else return earlier
  if found.status(release, level) is :open { earlier + [release] } else { earlier }
}

spec fn is_at_level(request: Wanted?, package: Name, level: Level) -> Bool {
  request is some(wanted) and wanted.package == package and wanted.level == level
}

spec fn waiting_among(
  ids: [Text],
  requests: Requests,
  found: Dossier,
  package: Name,
  link: Link,
  level: Level,
) -> [Text] {
  ids.filter(id => is_waiting(requests.row(id)?.wanted, found, package, link, level))
}

proof fn open_releases_count_alike(
  ids: [Text],
  requests: Requests,
  found: Dossier,
  package: Name,
  level: Level,
) {
  require every id in ids { is_at_level(requests.row(id)?.wanted, package, level) }
  claim every link: Link {
    open_releases_of(ids, requests, found, level)
        .count(release => found.is_missing_for(link, release, level))
      == waiting_among(ids, requests, found, package, link, level).size
  }

  if ids.size > 0 {
    open_releases_count_alike(ids[..ids.size - 1], requests, found, package, level)
  }
}

proof fn counting_a_level_is_enough(
  ids: [Text],
  requests: Requests,
  found: Dossier,
  package: Name,
  level: Level,
) {
  require ids.all_distinct(id => id)
  require every id: Text {
    ids.has(id) == is_at_level(requests.row(id)?.wanted, package, level)
  }

  claim every link: Link {
    are_waiting(
      waiting_among(ids, requests, found, package, link, level).size,
      requests,
      found,
      package,
      link,
      level,
    )
  }
}

proof fn finished_offers_follow(
  state: State,
  offers: Map<LinkKey, Offer>,
  before: Requests,
  found: Dossier,
  package: Name,
) {
  require only_statuses_differ(state.requests, before, package)
  require every key: LinkKey { key.0 != package or state.offers.row(key) == offers.get(key) }
  require every key, offer in offers { is_offer_so_far(key, offer, found, package, Level.all.size) }
  require counts_are_right_so_far(offers, before, found, package, Level.all.size)
  claim offers_follow(state.offers, state.requests, found, package)
}
