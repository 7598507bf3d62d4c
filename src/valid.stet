// What's true of the stored data between changes. Working it out would take too long, so nothing
// here runs: a new store is proved to be valid, and `State.rules` has every change prove that it
// keeps it so.
part of state

pub spec fn State.is_valid(self) -> Bool {
  @has_whole_sizes() and every package: Name { @is_settled(package) }
}

pub proof fn new_state_is_valid() { claim State {}.is_valid() }

// True if every release that's requested could be read in full.
pub spec fn State.has_whole_sizes(self) -> Bool {
  every id: Text {
    if @requests.row(id)?.wanted is some(wanted) {
      @links.row(link_key(wanted.package, Link { from: none, to: wanted.release })) is not none
    }
  }
}

// True if all that's worked out from the package's links and reviews is up to date.
pub spec fn State.is_settled(self, package: Name) -> Bool {
  every dossier: Dossier {
    if is_dossier_of(dossier, @links, @reviews, package) {
      statuses_follow(@requests, dossier, package)
        and offers_follow(@offers, @requests, dossier, package)
    }
  }
}

// True if the dossier has just the package's sizes and standing reviews, in any order.
pub spec fn is_dossier_of(dossier: Dossier, links: Links, reviews: Reviews, package: Name) -> Bool {
  (every link: Link {
    dossier.sizes.get(link) == links.row(link_key(package, link))
  })
    and every id: Text {
      dossier.reviews.get(id) == standing_judgment(reviews.row(id), package)
    }
}

pub spec fn standing_judgment(row: Review?, package: Name) -> Judgment? {
  review = try row
  if review.package == package and review.withdrawal is none { review.judgment } else { none }
}

// True if each of the package's requests has the status that the dossier gives it.
pub spec fn statuses_follow(requests: Requests, dossier: Dossier, package: Name) -> Bool {
  every id: Text {
    if requests.row(id) is some(request) and request.wanted.package == package {
      request.status == dossier.status(request.wanted.release, request.wanted.level)
    }
  }
}

// True if the package's offers are the links that its open requests are missing, each with its
// size, the level that a fix takes, and the number of those requests at each level.
pub spec fn offers_follow(
  offers: store.Table<LinkKey, Offer, store.InMemory, OfferIndexes>,
  requests: Requests,
  dossier: Dossier,
  package: Name,
) -> Bool {
  every link: Link {
    is_right_offer(offers.row(link_key(package, link)), requests, dossier, package, link)
  }
}

pub spec fn is_right_offer(
  row: Offer?,
  requests: Requests,
  dossier: Dossier,
  package: Name,
  link: Link,
) -> Bool {
  (if row is some(offer) {
    offer.describes(dossier, link) and offer.has_needs_in_order()
  })
    and every level: Level {
      are_waiting(requests_at(row, level), requests, dossier, package, link, level)
    }
}

pub spec fn Offer.describes(self, dossier: Dossier, link: Link) -> Bool {
  dossier.sizes.get(link) == some(@lines) and @fix_level == dossier.fix_level(link.from)
}

pub spec fn Offer.has_needs_in_order(self) -> Bool {
  @needs.size > 0 and every at, need in @needs {
    need.requests > 0 and every i in 0..at { Int(@needs[i].level) < Int(need.level) }
  }
}

pub spec fn requests_at(row: Offer?, level: Level) -> Int {
  offer = row else return 0
  offer.needs.sum(need => if need.level == level { need.requests } else { 0 })
}

// True if exactly `count` requests are waiting for the link at this level.
pub spec fn are_waiting(
  count: Int,
  requests: Requests,
  dossier: Dossier,
  package: Name,
  link: Link,
  level: Level,
) -> Bool {
  any ids: [Text] {
    ids.size == count and ids.all_distinct(id => id) and every id: Text {
      ids.has(id) == is_waiting(requests.row(id)?.wanted, dossier, package, link, level)
    }
  }
}

pub spec fn is_waiting(
  request: Wanted?,
  dossier: Dossier,
  package: Name,
  link: Link,
  level: Level,
) -> Bool {
  wanted = request else return false
  wanted.package == package
    and wanted.level == level
    and dossier.status(wanted.release, level) is :open
    and dossier.is_missing_for(link, wanted.release, level)
}

// What each change claims, which is enough to keep the state valid.
pub spec fn State.is_settled_change(self, before: State, package: Name) -> Bool {
  @is_settled(package)
    and @differs_only_in(before, package)
    and if before.has_whole_sizes() { @has_whole_sizes() }
}

spec fn State.differs_only_in(self, before: State, package: Name) -> Bool {
  (every key: LinkKey {
    key.0 == package
      or (@links.row(key) == before.links.row(key) and @offers.row(key) == before.offers.row(key))
  })
    and (every id: Text {
      @reviews.row(id) == before.reviews.row(id)
        or ((@reviews.row(id)?.package else package) == package
          and (before.reviews.row(id)?.package else package) == package)
    })
    and every id: Text {
      @requests.row(id) == before.requests.row(id)
        or ((@requests.row(id)?.wanted.package else package) == package
          and (before.requests.row(id)?.wanted.package else package) == package)
    }
}
