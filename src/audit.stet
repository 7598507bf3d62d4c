// The changes to links, requests, reviews and offers, which no other module can edit. Each one ends
// by settling its package.
part of state

// Everything that decides which of a package's releases are trusted.
pub fn State.dossier(self, package: Name) -> Dossier {
  var dossier = Dossier {}
  for row in @links.all().under(package) { dossier.sizes[link_at(row.key())] = row.value() }
  for row in @reviews.all_with_key(it => it.standing, package) {
    dossier.reviews[row.key()] = row.value().judgment
  }

  dossier
}

// Brings the package's statuses and offers up to date.
fn State.settle(edit self, package: Name) {
  dossier = Frozen.of(@dossier(package))
  var offers = Map<LinkKey, Offer>()
  for level in Level.all {
    ids = @requests.all_with_key(it => it.level, (package, level.name)).keys()
    if ids.is_empty() { continue }
    survey = Survey(dossier, level)
    open_releases = @update_statuses(ids, survey)
    for link, requests in survey.demand(open_releases) {
      edit offer =
        offers.get_or_insert(link_key(package, link), Offer { lines: dossier.sizes[link] })
      offer.needs.push(Need { level, requests })
    }
  }

  @replace_offers(package, offers)
}

// Returns the release of each request that's now open.
fn State.update_statuses(edit self, ids: [Text], survey: Survey) -> List<Name> {
  var open_releases = List<Name>()
  for id in ids {
    request = @requests.get(id) else panic("these ids came from the table")
    status = survey.status(request.wanted.release)
    if status != request.status { @requests.put(id, AuditRequest { ..request, status }) }
    if status is :open { open_releases.push(request.wanted.release) }
  }

  open_releases
}

// Most offers stay as they were, and those aren't written again.
fn State.replace_offers(edit self, package: Name, offers: Map<LinkKey, Offer>) {
  for key in @offers.all().under(package).keys() {
    if not offers.has(key) { @offers.remove(key) }
  }

  for key, offer in offers {
    if @offers.get(key) != offer { @offers.put(key, offer) }
  }
}

// Records the sizes that came with a request, and returns the request's id. A team that asks for
// the same thing again keeps its request, and only adds sizes.
pub fn State.submit(edit self, edit tx: Tx, wanted: Wanted, sizes: [(Link, Lines)]) -> Text {
  for (link, lines) in sizes {
    match @links.get(link_key(wanted.package, link)) {
      some(known) => if known != lines {
        fail error.conflict(
          "one of these links is recorded as {known} lines, not {lines}",
          code: "size_differs",
        )
      }
      none => @links.insert(link_key(wanted.package, link), lines)
    }
  }

  id = @request_for(wanted) else @add_request(edit tx, wanted)
  @settle(wanted.package)
  id
}

fn State.add_request(edit self, edit tx: Tx, wanted: Wanted) -> Text {
  id = tx.new_id()
  @requests.insert(id, AuditRequest { wanted, at: tx.now })
  id
}

// The sizes that came with the request stay, since other requests may use them.
pub fn State.cancel(edit self, id: Text) {
  package = error.found(@requests.get(id)).wanted.package
  @requests.remove(id)
  @settle(package)
}

pub fn State.correct_size(edit self, package: Name, link: Link, lines: Lines) {
  @check_known(package, link)
  @links.put(link_key(package, link), lines)
  @settle(package)
}

fn State.check_known(self, package: Name, link: Link) {
  if not @links.has(link_key(package, link)) {
    fail error.conflict("no team has supplied this link", code: "unknown_link")
  }
}

// Any known link may be reviewed, and not only one that a request is missing. The cheapest chain
// can change while someone reads, and a fault can turn up in a release that's already trusted.
pub fn State.add_review(edit self, id: Text, review: Review) {
  @check_known(review.package, review.judgment.link)
  @reviews.insert(id, review)
  @settle(review.package)
}

// Returns the ids of the requests that this reopened.
pub fn State.withdraw_review(edit self, id: Text, take withdrawal: Withdrawal) -> List<Text> {
  review = error.found(@reviews.get(id))
  if review.withdrawal is not none {
    fail error.conflict("this review has already been withdrawn", code: "already_withdrawn")
  }

  before = copy @requests
  @reviews.put(id, Review { ..review, withdrawal })
  @settle(review.package)
  ids = before.all_with_key(it => it.package, review.package).keys()
  ids.filter(request => not is_open(before.get(request)) and is_open(@requests.get(request)))
}

fn is_open(request: AuditRequest?) -> Bool { request?.status is some(:open) }
