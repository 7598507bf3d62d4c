// The routes by which a team requests a release, and learns where it stands.
part proofs/requests

import error
import format
import json { Json }
import server/http { Created, Reply, Request, Response, SignedIn }
import server/saved_state
import server/slots
import server/verbs { Verbs }
import ./access
import ./chains { Lines, Link }
import ./dossier { Dossier, Status, Survey }
import ./inputs
import ./levels { Level }
import ./memory
import ./names { Name }
import ./pages { Listed, PageSize }
import ./reviews { ReviewView }
import ./state {
  AuditRequest, database, dossier_of, is_dossier_of, standing_judgment, State, Wanted,
}

pub fn add_routes(edit router: http.Router<Text>) {
  router.read("GET /requests", list)
  router.read("GET /requests/:id", show)
  router.write("DELETE /requests/:id", cancel)
  router.with(http.Options { max_body: 512 << 10 }, large => large.write("POST /requests", submit))
}

data Difference is Json { from: Name, lines: Lines }
type Differences = List<Difference> where it.size <= 1000

// `lines` is the size of the whole release. It's required, so that there's always a chain to
// propose.
data NewRequest is Json {
  package: Name,
  release: Name,
  level: Level,
  lines: Lines,
  differences: Differences = [],
}

fn NewRequest.sizes(self) -> List<(Link, Lines)> {
  claim succeeds == @differences.all(difference => difference.from != @release)
  claim if succeeds {
    result.size == @differences.size + 1
      and result[0] == (Link { from: none, to: @release }, @lines)
      and every at, each in @differences {
        result[at + 1] == (Link { from: each.from, to: @release }, each.lines)
      }
  }

  var sizes: List<(Link, Lines)> = [(Link { from: none, to: @release }, @lines)]
  for difference in @differences {
    error.check(difference.from != @release, "a difference has to be from another release")
    sizes.push((Link { from: difference.from, to: @release }, difference.lines))
  }

  sizes
}

// All that's stored for a repeat under an idempotency key. The answer is read afresh each time.
data Submitted is Json { id: Text }

// Requests and cancellations of one release take turns. So a request is still there just after it's
// been saved, when `submit` takes the state to answer it from.
fn holding_release<T: Owned>(package: Str, release: Str, change: fn() -> T fails error.Error) -> T {
  slots.run_when_free("release {package} {release}", () => 1, 30s, change)
    else fail error.new(503, "too many changes to this release's requests are waiting")
}

fn submit(caller: SignedIn<Text>, request: Request, new: NewRequest) -> Response {
  (saved, after) =
    holding_release(new.package, new.release, () => (save(caller, request, new), database.state()))
  body = saved.bytes()?.utf8() else panic("the change returns JSON")
  Submitted { id } = json.try_decode<Submitted>(body) else panic("the change returns an id")
  if saved.is_repeat { return http.json_of(saved.status, show(caller, request, id)) }

  // It's too late to refuse it, even if its sender has since lost their role.
  told = memory.in_turn(after.links_behind(id), () => read_answer(request, after, id))
  http.json_of(saved.status, told)
}

fn save(caller: SignedIn<Text>, request: Request, new: NewRequest) -> Response {
  links_allowed = memory.links_allowed()
  database.write(request, caller, (state, tx) => {
    team = access.team(state, tx)
    if links_allowed is some(most) and state.links.size() + new.differences.size + 1 > most {
      fail error.new(507, "requests have used their share of memory", code: "memory")
    }

    wanted = Wanted { team, package: new.package, release: new.release, level: new.level }
    is_new = state.request_for(wanted) is none
    id = state.submit(edit tx, wanted, new.sizes())
    http.json_of(if is_new { 201 } else { 200 }, Submitted { id })
  })
}

fn cancel(caller: SignedIn<Text>, request: Request, id: Str) -> Response {
  wanted = database.state().requests.get(id)?.wanted
  holding_release(wanted?.package else "", wanted?.release else "", () => {
    database.write(request, caller, (state, tx) => {
      access.permit_reading(state, caller)
      access.permit_canceling(state, tx, error.found(state.requests.get(id)))
      state.cancel(id)
      http.empty(204)
    })
  })
}

data Filter is http.Query { team: Name?, status: Status?, cursor: Text = "", limit: PageSize = 50 }

data Summary is Json {
  id: Text,
  team: Name,
  package: Name,
  release: Name,
  level: Level,
  requested_at: Moment,
  status: Status,
}

fn summary(id: Text, request: AuditRequest) -> Summary {
  claim result.id == id and result.status == request.status
  claim request.wanted == Wanted {
    team: result.team,
    package: result.package,
    release: result.release,
    level: result.level,
  }

  Wanted { team, package, release, level } = request.wanted
  Summary { id, team, package, release, level, requested_at: request.at, status: request.status }
}

fn list(caller: SignedIn<Text>, request: Request, query: http.Later<Filter>) -> Listed<Summary> {
  filter = inputs.exact(request, query)
  database.read(request, state => {
    access.permit_reading(state, caller)
    key: (Text, Text) = (filter.team else "", filter.status?.name else "")
    rows = state.requests.all_with_key(it => it.listing, key)
    Listed.of(rows.page(filter.cursor, filter.limit, (id, found) => summary(id, found)))
  })
}

fn show(caller: SignedIn<Text>, request: Request, id: Str) -> Answer {
  memory.in_turn(database.state().links_behind(id), () => {
    state = database.state()
    access.permit_reading(state, caller)
    read_answer(request, state, id)
  })
}

fn read_answer(request: Request, take saved: Frozen<State>, id: Str) -> Answer {
  saved_state.read(request, saved, state => answer(state, id))
}

// `must_fix` has the findings against `from`, and `known` those against `to`. `review` is the pass
// that covers the link, and is null while the link is missing.
data Step {
  from: Name?,
  to: Name,
  lines: Lines,
  must_fix: List<Text>,
  known: List<Text>,
  review: ReviewView?,
}

// A blocked request has its finding and no chain. Any other has a chain, which is its evidence once
// no link is missing. `use_instead` is a trusted release that fixes the finding, if there is one.
data Answer {
  request: format.Flat<Summary>,
  unread_lines: Int?,
  chain: List<Step>?,
  finding: ReviewView?,
  use_instead: Name?,
}

Step is Json { writes_null = true }
Answer is Json { writes_null = true }

fn answer(state: State, id: Str) -> Answer {
  claim succeeds == (state.requests.row(id) is not none)
  claim if succeeds and state.requests.row(id) is some(request) {
    result.request.value == summary(id, request)
      and result.follows(
        dossier_of(state.links, state.reviews, request.wanted.package),
        request.wanted,
      )
  }

  // The stored status never contradicts the rest, and a team always gets a chain or a finding.
  claim if succeeds and state.is_valid() {
    match result.request.value.status {
      :blocked => result.finding is not none and result.chain is none
      :trusted => result.finding is none and result.is_complete() and result.unread_lines == some(0)
      :open => result.finding is none and result.chain is not none and not result.is_complete()
    }
  }

  // The harm, in terms of the stored reviews alone: nobody is told to trust what wasn't passed, or
  // what may still have a fault that was found.
  claim if succeeds and state.is_valid() and result.request.value.status is :trusted {
    result.chain is some(steps)
      and chains.is_chain(links_of(steps), result.request.value.release)
      and (every each in steps { is_vouched_for(state, result.request.value, each.link()) })
      and every other: Text {
        fault_in(state, other, result.request.value.package, result.request.value.release) is none
      }
  }

  // Only a blocked team is told of another release, and a standing pass confirms that it's a fix.
  claim if succeeds and state.is_valid() and result.use_instead is some(other) {
    result.request.value.status is :blocked
      and result.finding is some(shown)
      and is_confirmed_fix(state, result.request.value.package, shown.id, other)
  }

  // The same harm as above, since the team ships that release with no request of its own.
  claim if succeeds and result.use_instead is some(other) {
    is_safe_to_ship(state, result.request.value, other)
  }

  found = error.found(state.requests.get(id))
  Wanted { package, release, level, .. } = found.wanted
  survey = Survey(Frozen.of(dossier_of(state.links, state.reviews, package)), level)
  prove if state.is_valid() { found.status == survey.dossier.status(release, level) }
  proof dossier.a_whole_release_is_a_chain(survey.dossier, release)
  chain = survey.chain(release).map(links => steps_of(state, survey, links))
  finding = survey.findings_against(release).first()
  told = Answer {
    request: format.Flat(summary(id, found)),
    unread_lines: chain.map(steps => unread_lines(steps)),
    chain,
    finding: finding.map(shown => reviews.view(state, shown)),
    use_instead: if finding is some(shown) { survey.use_instead(shown) } else { none },
  }

  proof complete_answer_is_evidence(told, survey.dossier, found.wanted)
  proof complete_answer_is_vouched_for(state, survey.dossier, told)
  proof trusted_release_is_safe(state, survey.dossier, told)
  told
}

fn steps_of(state: State, survey: Survey, links: [Link]) -> List<Step> {
  claim if every id, _ in survey.dossier.reviews { state.reviews.row(id) is not none } { succeeds }
  claim if succeeds { links_of(result) == links }
  claim every package: Name {
    if succeeds and is_dossier_of(survey.dossier, state.links, state.reviews, package) {
      every each in result { each.follows(survey.dossier, survey.level) }
    }
  }

  links.map(link => step(state, survey, link))
}

fn step(state: State, survey: Survey, link: Link) -> Step {
  review = survey.pass(link).map(id => reviews.view(state, id))
  Step {
    from: link.from,
    to: link.to,
    lines: survey.dossier.sizes[link],
    must_fix: survey.findings_against(link.from),
    known: survey.findings_against(link.to),
    review,
  }
}

fn unread_lines(steps: [Step]) -> Int {
  claim every found: Dossier {
    every level: Level {
      if every each in steps { each.follows(found, level) } {
        result == found.unread(links_of(steps), level)
      }
    }
  }

  steps.sum(each => if each.review is none { Int(each.lines) } else { 0 })
}

// ## What the claims of `answer` mean

// True if the answer has the chain that the dossier proposes, a finding if there is one, and a
// trusted release that fixes it if there is one.
spec fn Answer.follows(self, found: Dossier, wanted: Wanted) -> Bool {
  Wanted { release, level, .. } = wanted
  has_right_chain = match @chain {
    some(steps) => not found.has_finding(release)
      and found.proposes(links_of(steps), release, level)
      and @unread_lines is some(lines)
      and lines == found.unread(links_of(steps), level)
      and every each in steps { each.follows(found, level) }
    none => @unread_lines is none
      and (found.has_finding(release) or not any chain: [Link] { found.allows(chain, release) })
  }

  has_right_chain and match @finding {
    some(shown) => shown.stands_in(found)
      and dossier.is_finding_against(shown.judgment(), release)
      and found.allows_instead(@use_instead, shown.id, level)
    none => not found.has_finding(release) and @use_instead is none
  }
}

spec fn Step.follows(self, found: Dossier, level: Level) -> Bool {
  has_right_lists =
    @must_fix == found.findings_against(@from) and @known == found.findings_against(@to)
  has_right_lists and found.sizes.get(@link()) == some(@lines) and match @review {
    some(shown) => shown.stands_in(found) and found.covers(shown.judgment(), @link(), level)
    none => not found.is_covered(@link(), level)
  }
}

// True if the link has a standing pass for this request, which fixes every standing finding against
// the link's `from`, at that finding's level or higher.
spec fn is_vouched_for(state: State, request: Summary, link: Link) -> Bool {
  any id: Text {
    standing_judgment(state.reviews.row(id), request.package) is some(judged)
      and judged.verdict is :pass
      and judged.link == link
      and Int(judged.level) >= Int(request.level)
      and every other: Text {
        if fault_in(state, other, request.package, link.from) is some(level) {
          judged.fixes.has(other) and Int(judged.level) >= Int(level)
        }
      }
  }
}

// True if a standing pass of a link to the release has the finding in its `fixes`.
spec fn is_confirmed_fix(state: State, package: Name, finding: Text, release: Name) -> Bool {
  any id: Text {
    standing_judgment(state.reviews.row(id), package) is some(judged)
      and judged.verdict is :pass
      and judged.link.to == release
      and judged.fixes.has(finding)
  }
}

// True if the release has no standing finding, and a chain that's vouched for at the request's
// level.
spec fn is_safe_to_ship(state: State, request: Summary, release: Name) -> Bool {
  (every id: Text { fault_in(state, id, request.package, release) is none }) and any chain: [Link] {
    chains.is_chain(chain, release) and every link in chain { is_vouched_for(state, request, link) }
  }
}

// The review's level, if it's a standing finding against the release.
spec fn fault_in(state: State, id: Text, package: Name, release: Name?) -> Level? {
  judged = try standing_judgment(state.reviews.row(id), package)
  if judged.verdict is :finding and release == some(judged.link.to) { judged.level } else { none }
}

spec fn Step.link(self) -> Link { Link { from: @from, to: @to } }
spec fn links_of(steps: [Step]) -> [Link] { steps.map(each => each.link()) }

spec fn Answer.is_complete(self) -> Bool {
  @chain is some(steps) and every each in steps { each.review is not none }
}
