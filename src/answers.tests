// Compares what teams and reviewers are told with a slow model, which tries every chain. The model
// is written from SPEC.md and NOTES.md, and calls nothing of the code's.
import server/saved_state
import ./dossier { Fixes, Judgment }
import ./pages { Paging }
import ./queue { OfferView }
import ./state { link_key, Need, Offer, Review, Signature, Withdrawal }

// So few releases and sizes that there are many ties, circles and shared links.
type Release = Int where 0 <= it <= 3
type Small = Int where 0 <= it <= 5
type Team = cards | loans

// A `u8` picks one of the links, reviews or requests that exist.
type Action =
  | ask(Team, Release, Level, Small, [Small?; 4])
  | pass(u8, Level)
  | pass_missing(u8, Level)
  | take_offer(u8, Level)
  | fix(u8, Level, omits: u8?)
  | find_fault(u8, Level)
  | find_many_faults(u8, Small)
  | take_back(u8)
  | give_up(u8)
  | resize(u8, Small)
  | forget(u8)

data ModelReview { id: Text, link: Link, level: Level, is_finding: Bool, fixes: Fixes }
data ModelRequest { id: Text, wanted: Wanted }

// One package.
data Model {
  package: Name,
  sizes: Map<Link, Lines> = Map(),
  reviews: List<ModelReview> = [],
  requests: List<ModelRequest> = [],
  askers: Set<Text> = Set(),
}

fn Model.findings(self, release: Name?) -> List<Text> {
  @reviews
    .filter(review => review.is_finding and release == review.link.to)
    .map(review => review.id)
}

fn Model.passes(self, link: Link, level: Level) -> List<Text> {
  @reviews
    .filter(
      review => not review.is_finding and review.link == link and Int(review.level) >= Int(level)
    )
    .filter(review => @findings(link.from).all(id => review.fixes.has(id)))
    .map(review => review.id)
}

// The level at which a request at `level` needs the link.
fn Model.needed(self, link: Link, level: Level) -> Level {
  ids = @findings(link.from)
  levels = @reviews.filter(review => ids.has(review.id)).map(review => review.level) + [level]
  levels.max_by(each => Int(each)) else panic("there's at least one")
}

fn Model.is_on_no_chain(self, link: Link) -> Bool {
  both_are_faulty = not @findings(link.from).is_empty() and not @findings(link.to).is_empty()
  (both_are_faulty and @passes(link, :light).is_empty()) or @findings(link.to).size > 20
}

// Every chain to the release that avoids `later`, and so visits no release twice.
fn Model.chains_to(self, release: Name, later: [Name] = []) -> List<List<Link>> {
  var chains = List<List<Link>>(), visited = copy later
  if later.has(release) { return chains }
  visited.push(release)
  for link in @sizes.keys().filter(link => link.to == release and not @is_on_no_chain(link)) {
    match link.from {
      none => chains.push([link])
      some(from) => for start in @chains_to(from, visited) { chains.push(start + [link]) }
    }
  }

  chains
}

fn Model.missing(self, chain: [Link], level: Level) -> List<Link> {
  chain.filter(link => @passes(link, level).is_empty())
}

fn Model.unread(self, chain: [Link], level: Level) -> Int {
  @missing(chain, level).sum(link => Int(@sizes[link]))
}

// The order of NOTES.md: unread lines, missing links, length, and then names from the end.
fn Model.chain_to_propose(self, release: Name, level: Level) -> List<Link>? {
  @chains_to(release).min_by(
    chain => (
      @unread(chain, level),
      @missing(chain, level).size,
      chain.size,
      chain.reversed().map(link => link.to),
    )
  )
}

fn Model.status(self, wanted: Wanted) -> Status {
  if not @findings(wanted.release).is_empty() { return :blocked }
  is_trusted = @chains_to(wanted.release).any(chain => @missing(chain, wanted.level).is_empty())
  if is_trusted { :trusted } else { :open }
}

// Of the releases that fix the finding shown, the first that the team would get if it asked.
fn Model.use_instead(self, wanted: Wanted) -> Name? {
  shown = try @findings(wanted.release).first()
  @reviews
    .filter(review => review.fixes.has(shown))
    .map(review => review.link.to)
    .first_where(release => @status(Wanted { ..wanted, release }) == :trusted)
}

fn name(release: Int) -> Name { Name.of("v{release}") else panic("it's a word") }
fn pick<T: Copy>(items: [T], choice: u8) -> T? { items.get(Int(choice) % max(items.size, 1)) }

const signed = Signature { member: "sen", name: "sen", at: Moment.epoch() }

// Takes the action in both the model and the real state.
fn Model.act(edit self, edit real: State, edit tx: saved_state.Tx, action: Action) {
  match action {
    :ask(team, release, level, lines, differences) => {
      var sizes: List<(Link, Lines)> = [(Link { from: none, to: name(release) }, 2 * lines)]
      for from, size in differences {
        if from != release and size is some(known) {
          sizes.push((Link { from: name(from), to: name(release) }, known))
        }
      }

      // A team that's been refused for another size sends the recorded one.
      for edit size in sizes { size.1 = @sizes.get_or_insert(size.0, size.1) }
      wanted = Wanted { team: name(Int(team)), package: @package, release: name(release), level }
      id = real.submit(edit tx, wanted, sizes)
      @requests.push_unique(ModelRequest { id, wanted })
      @askers.add(tx.user_id)
    }
    :pass(choice, level) =>
      @review(edit real, tx.new_id(), pick(@sizes.keys(), choice), level, false)
    :pass_missing(choice, level) => {
      link = pick(real.offers.all().under(@package).keys(), choice).map(key => state.link_at(key))
      @review(edit real, tx.new_id(), link, level, false)
    }
    :take_offer(choice, qualification) => {
      offers = whole_queue(real, "sen", qualification).filter(offer => offer.package == @package)
      offer = pick(offers, choice) else return
      link = Link { from: offer.from, to: offer.to }
      fixes = Fixes.of(offer.must_fix) else panic("one pass can name them all")
      @review(edit real, tx.new_id(), link, offer.level, false, fixes)
      expect not @passes(link, offer.level).is_empty()
    }
    :fix(choice, level, omits) => {
      link = pick(@sizes.keys().filter(each => not @findings(each.from).is_empty()), choice)
      findings = @findings(link?.from)
      omitted = if omits is some(which) { pick(findings, which) } else { none }
      fixes = Fixes.of(copy findings.filter(id => omitted != id).reversed().first_items(20))
      @review(edit real, tx.new_id(), link, level, false, fixes else panic("there are at most 20"))
    }
    :find_fault(choice, level) =>
      @review(edit real, tx.new_id(), pick(@sizes.keys(), choice), level, true)
    // This is rare, and brings a release to about the limit.
    :find_many_faults(choice, more) => if choice % 4 == 0
        and pick(@sizes.keys(), choice / 4) is some(link) {
      while @findings(link.to).size < 19 + more / 2 {
        @review(edit real, tx.new_id(), link, :light, true)
      }
    }
    :take_back(choice) => if pick(@reviews, choice) is some(review) {
      closed = @requests.filter(request => @status(request.wanted) != :open)
      @reviews.retain(other => other != review)
      reopened = closed.filter(request => @status(request.wanted) == :open)
      expect real.withdraw_review(review.id, Withdrawal { reason: "", signed })
        == reopened.map(request => request.id)
    }
    :give_up(choice) => if pick(@requests, choice) is some(request) {
      @requests.retain(other => other != request)
      real.cancel(request.id)
    }
    :resize(choice, lines) => if pick(@sizes.keys(), choice) is some(link) {
      @sizes[link] = lines
      real.correct_size(@package, link, lines)
    }
    :forget(choice) => if pick(@sizes.keys(), choice) is some(link) {
      is_in_use = @requests.any(request => request.wanted.release == link.to)
        or @sizes.any((other, _) => other.to == link.to and other != link)
      if @reviews.any(review => review.link == link) or (link.from is none and is_in_use) {
        expect real.remove_link(@package, link) fails error.Error { status: 409, .. }
      } else {
        @sizes.retain((other, _) => other != link)
        real.remove_link(@package, link)
      }
    }
  }
}

fn Model.review(
  edit self,
  edit real: State,
  id: Text,
  picked: Link?,
  level: Level,
  is_finding: Bool,
  fixes: Fixes = [],
) {
  link = picked else return
  judgment = Judgment { link, level, verdict: if is_finding { :finding } else { :pass }, fixes }
  review = Review { package: @package, judgment, note: "", signed }
  if @reviews.any(finding => fixes.has(finding.id) and Int(finding.level) > Int(level)) {
    expect real.add_review(id, review) fails error.Error { status: 409, .. }
    return
  }

  real.add_review(id, review)
  @reviews.push(ModelReview { id, link, level, is_finding, fixes })
}

// Checks one request's answer, and returns the links that it's missing.
fn Model.check_answer(self, real: State, request: ModelRequest) -> List<Link> {
  Wanted { release, level, .. } = request.wanted
  told = answer(real, request.id)
  expect told.request.value.status == @status(request.wanted)
  expect told.finding?.id == @findings(release).first()
  expect told.use_instead == @use_instead(request.wanted)
  expect (told.chain is none) == (told.finding is not none)
  steps = told.chain else return []

  chain = steps.map(step => Link { from: step.from, to: step.to })
  possible = @chains_to(release)
  expect some(chain) == @chain_to_propose(release, level)
  expect told.unread_lines == @unread(chain, level)
  expect told.unread_lines == possible.map(other => @unread(other, level)).min()
  for at, link in chain {
    expect steps[at].lines == @sizes[link]
    expect steps[at].must_fix == @findings(link.from) and steps[at].known == @findings(link.to)
    expect steps[at].review?.id == @passes(link, level).first()
  }

  missing = @missing(chain, level)
  expect missing.is_empty() == (told.request.value.status == :trusted)
  missing
}

// Checks every answer, and returns a link and a level for each request that's missing that link.
fn Model.check_answers(self, real: State) -> List<(Link, Level)> {
  @requests.flat_map(
    request => @check_answer(real, request).map(link => (link, request.wanted.level))
  )
}

fn Model.stored_offers(self, missing: [(Link, Level)]) -> Map<state.LinkKey, Offer> {
  Map.of(missing, ((link, _)) => {
    needs =
      Level.all.map(level => Need { level, requests: missing.count(each => each == (link, level)) })
    offer = Offer {
      lines: @sizes[link],
      needs: needs.filter(need => need.requests > 0),
      fix_level: @needed(link, :light),
    }

    (link_key(@package, link), offer)
  })
}

fn Model.queue_for(
  self,
  member: Text,
  qualification: Level,
  missing: [(Link, Level)],
) -> List<OfferView> {
  var offered = List<OfferView>()
  if @askers.has(member) { return offered }
  for link, lines in @sizes {
    needed = missing.filter(each => each.0 == link).map(each => @needed(link, each.1))
    served = needed.filter(each => Int(each) <= Int(qualification))
    level = served.max_by(each => Int(each)) else continue
    Link { from, to } = link
    offered.push(OfferView {
      package: @package,
      from,
      to,
      lines,
      level,
      requests: served.size,
      must_fix: @findings(from),
      known: @findings(to),
    })
  }

  offered
}

// All that a reviewer is sent, in pages so small that there are often several.
fn whole_queue(real: State, member: Text, qualification: Level) -> List<OfferView> {
  var sent = List<OfferView>(), paging = Paging { limit: 2 }
  loop {
    page = queue.page(real, member, qualification, paging)
    sent.extend(page.items)
    paging.cursor = page.next else return sent
    expect page.items.size == paging.limit
  }
}

fn check_all(real: State, models: [Model]) {
  missing = models.map(model => model.check_answers(real))
  expect real.requests.size() == models.sum(model => model.requests.size)

  var offers = Map<state.LinkKey, Offer>()
  for at, model in models {
    for key, offer in model.stored_offers(missing[at]) { offers[key] = offer }
  }

  expect Map.of_pairs(real.offers.all().to_list()) == offers

  // Sen never asks.
  for member in ["ann", "al", "sen"] {
    for qualification in Level.all {
      var due = List<OfferView>()
      for at, model in models {
        due.append(model.queue_for(member, qualification, missing[at]))
      }

      sent = whole_queue(real, member, qualification)
      expect sent.size == due.size and due.all(offer => sent.has(offer))
    }
  }
}

test "answers, reopenings and offers agree with trying every chain" (actions: [Action; 40]) {
  set_time_limit(120s)
  var real = State(), tx = saved_state.fake_tx("ann", Moment.epoch())
  var model = Model { package: "zlib" }
  for action in actions {
    model.act(edit real, edit tx, action)
    check_all(real, [model])
  }
}

// The two have the same releases, and one's name begins with the other's. Each has its own asker.
test "two packages agree with a model of each" (actions: [(Bool, Action); 50]) {
  set_time_limit(120s)
  var real = State()
  var txs = [
    saved_state.fake_tx("ann", Moment.epoch()),
    saved_state.fake_tx("al", Moment.epoch() + 1h),
  ]
  var models = [Model { package: "zlib" }, Model { package: "zlib-ng" }]
  for (is_first, action) in actions {
    at = if is_first { 0 } else { 1 }
    models[at].act(edit real, edit txs[at], action)
    check_all(real, models)
  }
}
