// The changes to links, requests, askers, reviews and offers, which no other module can edit. Each
// one ends by settling its package.
part of state

// Everything that decides which of a package's releases are trusted.
pub fn dossier_of(links: Links, reviews: Reviews, package: Name) -> Dossier {
  claim is_dossier_of(result, links, reviews, package)

  Dossier { sizes: sizes_of(links, package), reviews: standing_reviews(reviews, package) }
}

fn sizes_of(links: Links, package: Name) -> Map<Link, Lines> {
  claim every link: Link { result.get(link) == links.row(link_key(package, link)) }

  var sizes = Map<Link, Lines>()
  rows = links.all().under(package).to_list()
  for done, (key, lines) in rows {
    invariant every link, size in sizes { links.row(link_key(package, link)) == some(size) }
    invariant every i in 0..done { sizes.has(link_at(rows[i].0)) }

    prove link_key(package, link_at(key)) == key
    sizes[link_at(key)] = lines
  }

  prove every link: Link { link_at(link_key(package, link)) == link }
  sizes
}

fn standing_reviews(reviews: Reviews, package: Name) -> Map<Text, Judgment> {
  claim every id: Text {
    result.get(id) == standing_judgment(reviews.row(id), package)
  }

  var standing = Map<Text, Judgment>()
  for row in reviews.all_with_key(it => it.standing, package) {
    invariant every id: Text {
      standing.get(id) == match reviews.row(id) {
        some(review)
          if review.package == package
            and review.withdrawal is none
            and _rest.rows_left().get(id) is none => some(review.judgment)
        else => none
      }
    }

    standing[row.key()] = row.value().judgment
  }

  standing
}

// True if the request is as it was, apart from its status if it's this package's.
spec fn is_same_request(after: AuditRequest?, before: AuditRequest?, package: Name) -> Bool {
  match (after, before) {
    (some(now), some(was)) => now == was
      or (now.wanted == was.wanted and now.at == was.at and was.wanted.package == package)
    (now, was) => now is none and was is none
  }
}

spec fn only_statuses_differ(after: Requests, before: Requests, package: Name) -> Bool {
  every id: Text { is_same_request(after.row(id), before.row(id), package) }
}

// Brings the package's statuses and offers up to date.
fn State.settle(edit self, package: Name) {
  claim @is_settled(package)
  claim only_statuses_differ(@requests, old @requests, package)
  claim every key: LinkKey {
    key.0 == package or @offers.row(key) == (old @offers).row(key)
  }

  dossier = Frozen.of(dossier_of(@links, @reviews, package))
  fix_levels = dossier.fix_levels()
  var offers = Map<LinkKey, Offer>()
  for done, level in Level.all {
    invariant only_statuses_differ(@requests, old @requests, package)
    invariant every id: Text {
      if @requests.row(id) is some(request)
          and request.wanted.package == package
          and Int(request.wanted.level) < done {
        request.status == dossier.status(request.wanted.release, request.wanted.level)
      }
    }

    // Levels go from the lightest up, so each offer's needs stay in order.
    invariant every key, offer in offers { is_offer_so_far(key, offer, dossier, package, done) }
    invariant counts_are_right_so_far(offers, old @requests, dossier, package, done)

    demand = @settle_level(package, dossier, level)
    add_needs(edit offers, package, dossier, fix_levels, level, demand)
  }

  @replace_offers(package, offers)
  proof finished_offers_follow(self, offers, old @requests, dossier, package)
  proof one_dossier_settles(self, dossier, package)
}

// Updates the statuses at one level, and returns how many of those requests are missing each link.
fn State.settle_level(
  edit self,
  package: Name,
  dossier: Frozen<Dossier>,
  level: Level,
) -> Map<Link, Int> {
  claim every id: Text {
    @requests.row(id) == match (old @requests).row(id) {
      some(was) if was.wanted.package == package and was.wanted.level == level =>
        some(AuditRequest { ..was, status: dossier.status(was.wanted.release, level) })
      other => other
    }
  }

  claim every _, count in result { count > 0 }
  claim every link: Link {
    are_waiting(result.get(link) else 0, old @requests, dossier, package, link, level)
  }

  ids = @requests.all_with_key(it => it.level, (package, level.name)).keys()
  proof counting_a_level_is_enough(ids, @requests, dossier, package, level)
  if ids.is_empty() { return Map() }
  survey = Survey(dossier, level)
  proof open_releases_count_alike(ids, @requests, dossier, package, level)
  survey.demand(@update_statuses(ids, survey))
}

fn add_needs(
  edit offers: Map<LinkKey, Offer>,
  package: Name,
  dossier: Dossier,
  fix_levels: Map<Name?, Level>,
  level: Level,
  demand: Map<Link, Int>,
) {
  proved require every from: Name? {
    (fix_levels.get(from) else :light) == dossier.fix_level(from)
  }

  proved require every _, count in demand { count > 0 }
  proved require every key, offer in offers {
    is_offer_so_far(key, offer, dossier, package, Int(level))
  }

  claim every key, offer in offers {
    is_offer_so_far(key, offer, dossier, package, Int(level) + 1)
  }

  claim every link: Link {
    every at: Level {
      requests_at(offers.get(link_key(package, link)), at)
        == if at == level {
          demand.get(link) else 0
        } else {
          requests_at((old offers).get(link_key(package, link)), at)
        }
    }
  } by {
    new_need_is_counted(
      offers.get(link_key(package, link)),
      (old offers).get(link_key(package, link)),
      level,
      demand.get(link),
    )
  }

  for link, requests in demand {
    invariant every key, each in offers {
      key.0 == package and each.describes(dossier, link_at(key))
    }

    invariant every key: LinkKey {
      adds_need(
        offers.get(key),
        (old offers).get(key),
        level,
        if key.0 != package or _rest.has(link_at(key)) { none } else { demand.get(link_at(key)) },
      )
    }

    new = Offer { lines: dossier.sizes[link], fix_level: fix_levels.get(link.from) else :light }
    edit offer = offers.get_or_insert(link_key(package, link), new)
    offer.needs.push(Need { level, requests })
  }
}

// Returns the release of each request that's now open.
fn State.update_statuses(edit self, ids: [Text], survey: Survey) -> List<Name> {
  claim every id: Text {
    @requests.row(id) == match (old @requests).row(id) {
      some(was) if ids.has(id) => some(AuditRequest {
        ..was,
        status: survey.dossier.status(was.wanted.release, survey.level),
      })
      other => other
    }
  }

  claim result == open_releases_of(ids, old @requests, survey.dossier, survey.level)

  var open_releases = List<Name>()
  for done, id in ids {
    invariant open_releases
      == open_releases_of(ids[..done], old @requests, survey.dossier, survey.level)
    invariant every key: Text {
      @requests.row(key) == match (old @requests).row(key) {
        some(was) if ids[..done].has(key) => some(AuditRequest {
          ..was,
          status: survey.dossier.status(was.wanted.release, survey.level),
        })
        other => other
      }
    }

    request = @requests.get(id) else panic("these ids came from the table")
    status = survey.status(request.wanted.release)
    if status != request.status { @requests.put(id, AuditRequest { ..request, status }) }
    if status is :open { open_releases.push(request.wanted.release) }
  }

  open_releases
}

// Most offers stay as they were, and those aren't written again.
fn State.replace_offers(edit self, package: Name, offers: Map<LinkKey, Offer>) {
  proved require every key, _ in offers { key.0 == package }
  claim every key: LinkKey {
    @offers.row(key) == if key.0 == package { offers.get(key) } else { (old @offers).row(key) }
  }

  keys = @offers.all().under(package).keys()
  for done, key in keys {
    invariant every other: LinkKey {
      @offers.row(other)
        == if keys[..done].has(other) and not offers.has(other) {
          none
        } else {
          (old @offers).row(other)
        }
    }

    if not offers.has(key) { @offers.remove(key) }
  }

  for key, offer in offers {
    invariant every other: LinkKey {
      _rest.has(other)
        or @offers.row(other)
          == if other.0 == package { offers.get(other) } else { (old @offers).row(other) }
    }

    if @offers.get(key) != offer { @offers.put(key, offer) }
  }
}

pub fn State.packages_with_offers(self) -> Set<Name> {
  var packages = Set<Name>()
  for row in @offers.all() { packages.add(row.key().0) }
  packages
}

// An earlier build may have gone around a finding, or settled a tie another way, and so offered a
// chain that no answer now shows.
pub fn State.refresh(edit self, package: Name) {
  claim @is_settled_change(old self, package)

  @settle(package)
}

// True if no size differs from the recorded one, or from another that's given for the same link.
spec fn sizes_agree(links: Links, package: Name, sizes: [(Link, Lines)]) -> Bool {
  every at, (link, lines) in sizes {
    (links.row(link_key(package, link)) else lines) == lines and every i in 0..at {
      if sizes[i].0 == link { sizes[i].1 == lines }
    }
  }
}

// True if the sizes are recorded, no link that was there has changed, and no other was added.
spec fn adds_sizes(after: Links, before: Links, package: Name, sizes: [(Link, Lines)]) -> Bool {
  (every (link, lines) in sizes { after.row(link_key(package, link)) == some(lines) })
    and every key: LinkKey {
      after.row(key) == before.row(key)
        or (before.row(key) is none and any (link, _) in sizes { link_key(package, link) == key })
    }
}

// Records who asked and the sizes that they gave, and returns the request's id. A team that asks
// for the same thing again keeps its request.
pub fn State.submit(edit self, edit tx: Tx, wanted: Wanted, sizes: [(Link, Lines)]) -> Text {
  proved require any (link, _) in sizes { link == Link { from: none, to: wanted.release } }
  claim if succeeds { @is_settled_change(old self, wanted.package) }

  claim succeeds == sizes_agree(old @links, wanted.package, sizes)
  claim identical(@reviews, old @reviews)
  claim if succeeds {
    adds_sizes(@links, old @links, wanted.package, sizes)
      and @requests.row(result)?.wanted == some(wanted)
      and every id: Text {
        (id == result and (old @requests).row(id) is none)
          or is_same_request(@requests.row(id), (old @requests).row(id), wanted.package)
      }
  }

  claim every id: Text {
    if succeeds and (old @requests).row(id)?.wanted == some(wanted) { result == id }
  }

  claim if succeeds {
    @has_asked(tx.user_id, wanted.package)
      and @askers.differs_only_at(old @askers, (tx.user_id, wanted.package))
  }

  @record_sizes(wanted.package, sizes)
  if not @has_asked(tx.user_id, wanted.package) { @askers.insert((tx.user_id, wanted.package), ()) }
  id = @request_for(wanted) else @add_request(edit tx, wanted)
  @settle(wanted.package)
  id
}

fn State.record_sizes(edit self, package: Name, sizes: [(Link, Lines)]) {
  claim succeeds == sizes_agree(old @links, package, sizes)
  claim if succeeds { adds_sizes(@links, old @links, package, sizes) }

  for done, (link, lines) in sizes {
    invariant adds_sizes(@links, old @links, package, sizes[..done])

    match @links.get(link_key(package, link)) {
      some(known) => if known != lines { fail size_differs(link, known, lines) }
      none => @links.insert(link_key(package, link), lines)
    }
  }
}

fn size_differs(link: Link, known: Lines, given: Lines) -> error.Error {
  which = match link.from {
    none => "the whole of {link.to}"
    some(from) => "the difference from {from} to {link.to}"
  }

  message = "{which} is recorded as {known} lines, not {given}"
  refusals.quoting(error.conflict(code: "size_differs"), message)
}

fn State.add_request(edit self, edit tx: Tx, wanted: Wanted) -> Text {
  id = tx.new_id()
  @requests.insert(id, AuditRequest { wanted, at: tx.now })
  id
}

// The sizes that came with the request stay, since other requests may use them.
pub fn State.cancel(edit self, id: Text) {
  claim succeeds == ((old @requests).row(id) is not none)
  claim @requests.row(id) is none
  claim identical(@links, old @links) and identical(@reviews, old @reviews)
  claim if succeeds and (old @requests).row(id)?.wanted.package is some(its_package) {
    @is_settled_change(old self, its_package) and every other: Text {
      other == id or is_same_request(@requests.row(other), (old @requests).row(other), its_package)
    }
  }

  package = error.found(@requests.get(id)).wanted.package
  @requests.remove(id)
  @settle(package)
}

pub fn State.correct_size(edit self, package: Name, link: Link, lines: Lines) {
  spec key = link_key(package, link)
  claim succeeds == ((old @links).row(key) is not none)
  claim identical(@reviews, old @reviews)
    and only_statuses_differ(@requests, old @requests, package)
  claim if succeeds {
    @links.row(key) == some(lines) and @links.differs_only_at(old @links, key)
  }

  claim if succeeds { @is_settled_change(old self, package) }

  @check_known(package, link)
  @links.put(link_key(package, link), lines)
  @settle(package)
}

// This is how a package that has reached its limit gets room for new releases.
pub fn State.remove_link(edit self, package: Name, link: Link) {
  spec key = link_key(package, link)
  claim succeeds
    == ((old @links).row(key) is not none
      and not (old self).is_reviewed(key)
      and not (old self).is_needed_whole(key))
  claim identical(@reviews, old @reviews)
    and only_statuses_differ(@requests, old @requests, package)
  claim if succeeds {
    @links.row(key) is none and @links.differs_only_at(old @links, key)
  }

  claim if succeeds { @is_settled_change(old self, package) }

  @check_known(package, link)
  if @is_reviewed(link_key(package, link)) {
    fail error.conflict("this link has a review", code: "reviewed")
  }

  if @is_needed_whole(link_key(package, link)) {
    fail error.conflict("this release has a request or a difference", code: "in_use")
  }

  @links.remove(link_key(package, link))
  @settle(package)
}

fn State.check_known(self, package: Name, link: Link) {
  if not @links.has(link_key(package, link)) {
    fail error.conflict("no team has supplied this link", code: "unknown_link")
  }
}

// True if all that it fixes are standing findings against its `from`, at its level or lower.
pub spec fn may_fix(reviews: Reviews, package: Name, judgment: Judgment) -> Bool {
  every id in judgment.fixes {
    standing_judgment(reviews.row(id), package) is some(fixed)
      and fixed.verdict is :finding
      and judgment.link.from == some(fixed.link.to)
      and Int(fixed.level) <= Int(judgment.level)
  }
}

fn State.check_fixes(self, package: Name, judgment: Judgment) {
  claim succeeds == may_fix(@reviews, package, judgment)

  levels = judgment.fixes.map(id => @finding_level(package, judgment.link.from, id))
  if levels.any(level => level is none) {
    fail error.conflict(
      "only a standing finding against `from` can be fixed",
      code: "unknown_finding",
    )
  }

  if levels.any(level => level is some(needed) and not judgment.level.meets(needed)) {
    fail error.conflict("a fix has to be at its finding's level or higher", code: "level_too_low")
  }
}

// Any known link may be reviewed, and not only one that a request is missing. The cheapest chain
// can change while someone reads, and a fault can turn up in a release that's already trusted.
pub fn State.add_review(edit self, id: Text, review: Review) {
  claim succeeds
    == ((old @links).row(link_key(review.package, review.judgment.link)) is not none
      and may_fix(old @reviews, review.package, review.judgment))
  claim identical(@links, old @links)
    and only_statuses_differ(@requests, old @requests, review.package)
  claim if succeeds {
    (old @reviews).row(id) is none
      and @reviews.row(id) == some(review)
      and @reviews.differs_only_at(old @reviews, id)
  }

  claim if succeeds { @is_settled_change(old self, review.package) }

  @check_known(review.package, review.judgment.link)
  @check_fixes(review.package, review.judgment)
  @reviews.insert(id, review)
  @settle(review.package)
}

// Returns the ids of the requests that this reopened.
pub fn State.withdraw_review(edit self, id: Text, take withdrawal: Withdrawal) -> List<Text> {
  claim succeeds == ((old @reviews).row(id) is some(was) and was.withdrawal is none)
  claim identical(@links, old @links)
  claim if succeeds and (old @reviews).row(id) is some(was) {
    @is_settled_change(old self, was.package)
      and only_statuses_differ(@requests, old @requests, was.package)
      and @reviews.row(id) == some(Review { ..was, withdrawal: old withdrawal })
      and @reviews.differs_only_at(old @reviews, id)
  }

  claim if succeeds {
    every request: Text {
      result.has(request)
        == (not is_open((old @requests).row(request)) and is_open(@requests.row(request)))
    }
  }

  // The same in SPEC.md's words, which don't rest on the stored statuses.
  claim if succeeds and (old self).is_valid() and (old @reviews).row(id) is some(was) {
    every request: Text {
      result.has(request)
        == (@requests.row(request)?.wanted is some(wanted)
          and wanted.package == was.package
          and is_left_without_a_chain(
            wanted,
            dossier_of(@links, old @reviews, was.package),
            dossier_of(@links, @reviews, was.package),
          ))
    }
  }

  // This is all that `withdrawing_a_pass_grants_nothing` requires.
  claim if succeeds and (old @reviews).row(id) is some(was) and was.judgment.verdict is :pass {
    dossier_of(@links, @reviews, was.package)
      .is_without_pass(dossier_of(@links, old @reviews, was.package), id)
  }

  review = error.found(@reviews.get(id))
  if review.withdrawal is not none {
    fail error.conflict("this review has already been withdrawn", code: "already_withdrawn")
  }

  before = copy @requests
  @reviews.put(id, Review { ..review, withdrawal })
  @settle(review.package)
  ids = before.all_with_key(it => it.package, review.package).keys()
  ids.filter(request => not is_open(before.get(request)) and is_open(@requests.get(request)))
}

fn is_open(request: AuditRequest?) -> Bool { request?.status is some(:open) }

// True if the team had its evidence or a finding, and now has neither.
spec fn is_left_without_a_chain(wanted: Wanted, before: Dossier, after: Dossier) -> Bool {
  Wanted { release, level, .. } = wanted
  (before.has_evidence(release, level) or before.has_finding(release))
    and not (after.has_evidence(release, level) or after.has_finding(release))
}
