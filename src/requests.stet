// The routes by which a team requests a release, and learns where it stands.
import error
import format
import json { Json }
import server/http { Created, Reply, Request, Response, SignedIn }
import server/verbs { Verbs }
import ./access
import ./chains { Lines, Link }
import ./dossier { Status, Survey }
import ./levels { Level }
import ./names { Name }
import ./pages { Listed, PageSize }
import ./reviews { ReviewView }
import ./state { AuditRequest, database, dossier_of, State, Wanted }

pub fn add_routes(edit router: http.Router<Text>) {
  router.read("GET /requests", list)
  router.read("GET /requests/:id", show)
  router.write("DELETE /requests/:id", cancel)
  router.with(http.Options { max_body: 512 << 10 }, group => group.write("POST /requests", submit))
}

data Difference is Json { from: Name, lines: Lines }
type Differences = List<Difference> where it.size <= 1000

// `lines` is the size of the whole release. It's required, so that there's always a chain to
// propose.
data NewRequest is Json {
  package: Name,
  release: Name,
  level: Level,
  lines: Lines,
  differences: Differences = [],
}

fn NewRequest.sizes(self) -> List<(Link, Lines)> {
  claim succeeds == @differences.all(difference => difference.from != @release)
  claim if succeeds {
    result.size == @differences.size + 1
      and result[0] == (Link { from: none, to: @release }, @lines)
      and every at, each in @differences {
        result[at + 1] == (Link { from: each.from, to: @release }, each.lines)
      }
  }

  var sizes: List<(Link, Lines)> = [(Link { from: none, to: @release }, @lines)]
  for difference in @differences {
    error.check(difference.from != @release, "a difference has to be from another release")
    sizes.push((Link { from: difference.from, to: @release }, difference.lines))
  }

  sizes
}

fn submit(caller: SignedIn<Text>, request: Request, new: NewRequest) -> Response {
  database.write(request, caller, (state, tx) => {
    team = access.team(state, tx)
    wanted = Wanted { team, package: new.package, release: new.release, level: new.level }
    is_new = state.request_for(wanted) is none
    id = state.submit(edit tx, wanted, new.sizes())
    http.json_of(if is_new { 201 } else { 200 }, answer(state, id))
  })
}

fn cancel(caller: SignedIn<Text>, request: Request, id: Str) -> Response {
  database.write(request, caller, (state, tx) => {
    access.permit_canceling(state, tx, error.found(state.requests.get(id)))
    state.cancel(id)
    http.empty(204)
  })
}

data Filter is http.Query { team: Name?, status: Status?, cursor: Text = "", limit: PageSize = 50 }

data Summary is Json {
  id: Text,
  team: Name,
  package: Name,
  release: Name,
  level: Level,
  requested_at: Moment,
  status: Status,
}

fn summary(id: Text, request: AuditRequest) -> Summary {
  Wanted { team, package, release, level } = request.wanted
  Summary { id, team, package, release, level, requested_at: request.at, status: request.status }
}

fn list(caller: SignedIn<Text>, request: Request, filter: Filter) -> Listed<Summary> {
  database.read(request, state => {
    access.permit_reading(state, caller)
    key: (Text, Text) = (filter.team else "", filter.status?.name else "")
    rows = state.requests.all_with_key(it => it.listing, key)
    Listed.of(rows.page(filter.cursor, filter.limit, (id, found) => summary(id, found)))
  })
}

fn show(caller: SignedIn<Text>, request: Request, id: Str) -> Answer {
  database.read(request, state => {
    access.permit_reading(state, caller)
    answer(state, id)
  })
}

// `review` is the pass that covers the link, and is null while the link is missing.
data Step { from: Name?, to: Name, lines: Lines, review: ReviewView? }

// A blocked request has its finding and no chain. Any other has a chain, which is its evidence once
// no link is missing.
data Answer {
  request: format.Flat<Summary>,
  unread_lines: Int?,
  chain: List<Step>?,
  finding: ReviewView?,
}

Step is Json { writes_null = true }
Answer is Json { writes_null = true }

fn answer(state: State, id: Str) -> Answer {
  found = error.found(state.requests.get(id))
  Wanted { package, release, level, .. } = found.wanted
  survey = Survey(Frozen.of(dossier_of(state.links, state.reviews, package)), level)
  chain = survey.chain(release).map(links => links.map(link => step(state, survey, link)))
  Answer {
    request: format.Flat(summary(id, found)),
    unread_lines: chain.map(steps => steps.sum(each => if each.review is none {
      Int(each.lines)
    } else {
      0
    })),
    chain,
    finding: survey.finding(release).map(finding => reviews.view(state, finding)),
  }
}

fn step(state: State, survey: Survey, link: Link) -> Step {
  review = survey.pass(link).map(id => reviews.view(state, id))
  Step { from: link.from, to: link.to, lines: survey.dossier.sizes[link], review }
}
