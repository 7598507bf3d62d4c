// The changes to links, requests and reviews, which no other module can edit. Each one ends by
// settling its package.
part of state

// Everything that decides which of a package's releases are trusted.
pub fn State.dossier(self, package: Name) -> Dossier {
  var dossier = Dossier {}
  for row in @links.all().under(package) { dossier.sizes[link_at(row.key())] = row.value() }
  for row in @reviews.all_with_key(it => it.standing, package) {
    dossier.reviews[row.key()] = row.value().judgment
  }

  dossier
}

// Brings the status of each of the package's requests up to date.
fn State.settle(edit self, package: Name) {
  dossier = Frozen.of(@dossier(package))
  requests = @requests.all_with_key(it => it.package, package).to_list()
  for level in Level.all {
    at_level = requests.filter(((_, request)) => request.wanted.level == level)
    if at_level.is_empty() { continue }
    survey = Survey(dossier, level)
    for (id, request) in at_level {
      status = survey.status(request.wanted.release)
      if status != request.status { @requests.put(id, AuditRequest { ..request, status }) }
    }
  }
}

// Records the sizes that came with a request, and returns the request's id. A team that asks for
// the same thing again keeps its request, and only adds sizes.
pub fn State.submit(edit self, edit tx: Tx, wanted: Wanted, sizes: [(Link, Lines)]) -> Text {
  for (link, lines) in sizes {
    match @links.get(link_key(wanted.package, link)) {
      some(known) => if known != lines {
        fail error.conflict(
          "one of these links is recorded as {known} lines, not {lines}",
          code: "size_differs",
        )
      }
      none => @links.insert(link_key(wanted.package, link), lines)
    }
  }

  id = @request_for(wanted) else @add_request(edit tx, wanted)
  @settle(wanted.package)
  id
}

fn State.add_request(edit self, edit tx: Tx, wanted: Wanted) -> Text {
  id = tx.new_id()
  @requests.insert(id, AuditRequest { wanted, at: tx.now })
  id
}

// Any known link may be reviewed, and not only one that a request is missing. The cheapest chain
// can change while someone reads, and a fault can turn up in a release that's already trusted.
pub fn State.add_review(edit self, id: Text, review: Review) {
  if not @links.has(link_key(review.package, review.judgment.link)) {
    fail error.conflict("no team has supplied this link", code: "unknown_link")
  }

  @reviews.insert(id, review)
  @settle(review.package)
}

// Returns the ids of the requests that this reopened.
pub fn State.withdraw_review(edit self, id: Text, take withdrawal: Withdrawal) -> List<Text> {
  review = error.found(@reviews.get(id))
  if review.withdrawal is not none {
    fail error.conflict("this review has already been withdrawn", code: "already_withdrawn")
  }

  before = copy @requests
  @reviews.put(id, Review { ..review, withdrawal })
  @settle(review.package)
  ids = before.all_with_key(it => it.package, review.package).keys()
  ids.filter(request => not is_open(before.get(request)) and is_open(@requests.get(request)))
}

fn is_open(request: AuditRequest?) -> Bool { request?.status is some(:open) }
