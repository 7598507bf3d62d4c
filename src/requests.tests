// Compares what teams and reviewers are told with a slow model, which tries every chain. The model
// is written from SPEC.md and NOTES.md, and calls nothing of the code's.
import server/saved_state
import ./dossier { Judgment }
import ./state { link_key, Need, Offer, Review, Signature, Withdrawal }

// So few releases and sizes that there are many ties, circles and shared links.
type Release = Int where 0 <= it <= 3
type Small = Int where 0 <= it <= 5
type Team = cards | loans

// A `u8` picks one of the links, reviews or requests that exist.
type Action =
  | ask(Team, Release, Level, Small, [Small?; 4])
  | pass(u8, Level)
  | pass_missing(u8, Level)
  | find_fault(u8, Level)
  | take_back(u8)
  | give_up(u8)
  | resize(u8, Small)
  | forget(u8)

data ModelReview { id: Text, link: Link, level: Level, is_finding: Bool }
data ModelRequest { id: Text, wanted: Wanted }

data Model {
  sizes: Map<Link, Lines> = Map(),
  reviews: List<ModelReview> = [],
  requests: List<ModelRequest> = [],
}

fn Model.findings(self, release: Name) -> List<Text> {
  @reviews
    .filter(review => review.is_finding and review.link.to == release)
    .map(review => review.id)
}

fn Model.passes(self, link: Link, level: Level) -> List<Text> {
  @reviews
    .filter(
      review => not review.is_finding and review.link == link and Int(review.level) >= Int(level)
    )
    .map(review => review.id)
}

// Every chain to the release that avoids `later`, and so visits no release twice.
fn Model.chains_to(self, release: Name, later: [Name] = []) -> List<List<Link>> {
  var chains = List<List<Link>>(), visited = copy later
  if later.has(release) or not @findings(release).is_empty() { return chains }
  visited.push(release)
  for link in @sizes.keys().filter(link => link.to == release) {
    match link.from {
      none => chains.push([link])
      some(from) => for start in @chains_to(from, visited) { chains.push(start + [link]) }
    }
  }

  chains
}

fn Model.missing(self, chain: [Link], level: Level) -> List<Link> {
  chain.filter(link => @passes(link, level).is_empty())
}

fn Model.unread(self, chain: [Link], level: Level) -> Int {
  @missing(chain, level).sum(link => Int(@sizes[link]))
}

fn Model.status(self, wanted: Wanted) -> Status {
  if not @findings(wanted.release).is_empty() { return :blocked }
  is_trusted = @chains_to(wanted.release).any(chain => @missing(chain, wanted.level).is_empty())
  if is_trusted { :trusted } else { :open }
}

fn name(release: Int) -> Name { Name.of("v{release}") else panic("it's a word") }
fn pick<T: Copy>(items: [T], choice: u8) -> T? { items.get(Int(choice) % max(items.size, 1)) }

const signed = Signature { member: "sen", name: "sen", at: Moment.epoch() }

// The real state and the model, which take each action together.
type Pair { real: State = State(), model: Model = Model {} }

fn Pair.act(edit self, edit tx: saved_state.Tx, action: Action) {
  match action {
    :ask(team, release, level, lines, differences) => {
      var sizes: List<(Link, Lines)> = [(Link { from: none, to: name(release) }, 2 * lines)]
      for from, size in differences {
        if from != release and size is some(known) {
          sizes.push((Link { from: name(from), to: name(release) }, known))
        }
      }

      // A team that's been refused for another size sends the recorded one.
      for edit size in sizes { size.1 = @model.sizes.get_or_insert(size.0, size.1) }
      wanted = Wanted { team: name(Int(team)), package: "zlib", release: name(release), level }
      id = @real.submit(edit tx, wanted, sizes)
      @model.requests.push_unique(ModelRequest { id, wanted })
    }
    :pass(choice, level) => @review(tx.new_id(), pick(@model.sizes.keys(), choice), level, false)
    :pass_missing(choice, level) => {
      link = pick(@real.offers.all().keys(), choice).map(key => state.link_at(key))
      @review(tx.new_id(), link, level, false)
    }
    :find_fault(choice, level) =>
      @review(tx.new_id(), pick(@model.sizes.keys(), choice), level, true)
    :take_back(choice) => if pick(@model.reviews, choice) is some(review) {
      closed = @model.requests.filter(request => @model.status(request.wanted) != :open)
      @model.reviews.retain(other => other != review)
      reopened = closed.filter(request => @model.status(request.wanted) == :open)
      expect @real.withdraw_review(review.id, Withdrawal { reason: "", signed })
        == reopened.map(request => request.id)
    }
    :give_up(choice) => if pick(@model.requests, choice) is some(request) {
      @model.requests.retain(other => other != request)
      @real.cancel(request.id)
    }
    :resize(choice, lines) => if pick(@model.sizes.keys(), choice) is some(link) {
      @model.sizes[link] = lines
      @real.correct_size("zlib", link, lines)
    }
    :forget(choice) => if pick(@model.sizes.keys(), choice) is some(link)
        and link.from is some(from) {
      if @model.reviews.any(review => review.link == link) {
        expect @real.remove_difference("zlib", from, link.to) fails error.Error { status: 409, .. }
      } else {
        @model.sizes.retain((other, _) => other != link)
        @real.remove_difference("zlib", from, link.to)
      }
    }
  }
}

fn Pair.review(edit self, id: Text, picked: Link?, level: Level, is_finding: Bool) {
  link = picked else return
  judgment = Judgment { link, level, verdict: if is_finding { :finding } else { :pass } }
  @real.add_review(id, Review { package: "zlib", judgment, note: "", signed })
  @model.reviews.push(ModelReview { id, link, level, is_finding })
}

// Checks one request's answer, and returns the links that it's missing.
fn Pair.check_answer(self, request: ModelRequest) -> List<Link> {
  Wanted { release, level, .. } = request.wanted
  told = answer(@real, request.id)
  expect told.request.value.status == @model.status(request.wanted)
  expect told.finding?.id == @model.findings(release).first()
  expect (told.chain is none) == (told.finding is not none)
  steps = told.chain else return []

  chain = steps.map(step => Link { from: step.from, to: step.to })
  possible = @model.chains_to(release)
  expect possible.has(chain)
  expect told.unread_lines == @model.unread(chain, level)
  expect told.unread_lines == possible.map(other => @model.unread(other, level)).min()
  for at, link in chain {
    expect steps[at].lines == @model.sizes[link]
    expect steps[at].review?.id == @model.passes(link, level).first()
  }

  missing = @model.missing(chain, level)
  expect missing.is_empty() == (told.request.value.status == :trusted)
  missing
}

fn Pair.check(self) {
  var offers = Map<state.LinkKey, Offer>()
  for level in Level.all {
    var counts = Map<Link, Int>()
    for request in @model.requests.filter(request => request.wanted.level == level) {
      for link in @check_answer(request) { counts.increment(link) }
    }

    for link, requests in counts {
      offer = Offer { lines: @model.sizes[link] }
      offers.get_or_insert(link_key("zlib", link), offer).needs.push(Need { level, requests })
    }
  }

  expect Map.of_pairs(@real.offers.all().to_list()) == offers
  expect @real.requests.size() == @model.requests.size
}

test "answers, reopenings and offers agree with trying every chain" (actions: [Action; 40]) {
  set_time_limit(120s)
  var pair = Pair {}, tx = saved_state.fake_tx("sen", Moment.epoch())
  for action in actions {
    pair.act(edit tx, action)
    pair.check()
  }
}
