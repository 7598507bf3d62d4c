// The routes by which a team requests a release, and learns where it stands.
import error
import format
import json { Json }
import server/http { Request, Response, SignedIn }
import server/verbs { Verbs }
import ./access
import ./answers { Answer, Summary, summary }
import ./chains { Lines, Link }
import ./dossier { Status }
import ./levels { Level }
import ./memory
import ./names { Name }
import ./pages { Listed, Paging }
import ./queries
import ./release_lock
import ./state { database, Wanted }

pub fn add_routes(edit router: http.Router<Text>) {
  router.read("GET /requests", list)
  router.read("GET /requests/:id", show)
  router.write("DELETE /requests/:id", cancel)
  router.with(http.Options { max_body: 512 << 10 }, large => large.write("POST /requests", submit))
}

data Difference is Json { from: Name, lines: Lines }
type Differences = List<Difference> where it.size <= 1000

// `lines` is the size of the whole release. It's required, so that there's always a chain to
// propose.
data NewRequest is Json {
  package: Name,
  release: Name,
  level: Level,
  lines: Lines,
  differences: Differences = [],
}

fn NewRequest.sizes(self) -> List<(Link, Lines)> {
  claim succeeds == @differences.all(difference => difference.from != @release)
  claim if succeeds {
    result.size == @differences.size + 1
      and result[0] == (Link { from: none, to: @release }, @lines)
      and every at, each in @differences {
        result[at + 1] == (Link { from: each.from, to: @release }, each.lines)
      }
  }

  var sizes: List<(Link, Lines)> = [(Link { from: none, to: @release }, @lines)]
  for difference in @differences {
    error.check(difference.from != @release, "a difference has to be from another release")
    sizes.push((Link { from: difference.from, to: @release }, difference.lines))
  }

  sizes
}

// All that's stored for a repeat under an idempotency key. The answer is read afresh each time.
data Submitted is Json { id: Text }

fn submit(caller: SignedIn<Text>, request: Request, new: NewRequest) -> Response {
  // The state is taken under the lock, so no cancellation has removed the request from it.
  (saved, just_after) = release_lock.holding(new.package, new.release, () => {
    (save_request(caller, request, new), database.state())
  })

  body = saved.bytes()?.utf8() else panic("the change returns JSON")
  Submitted { id } = json.try_decode<Submitted>(body) else panic("the change returns an id")

  // A repeat saved nothing, so it's answered as a GET would be. Any other call has just been saved,
  // and it's too late to refuse it.
  told = if saved.is_repeat {
    answers.current(caller, request, id)
  } else {
    answers.as_of(just_after, request, id)
  }

  http.json_of(saved.status, told)
}

fn save_request(caller: SignedIn<Text>, request: Request, new: NewRequest) -> Response {
  room = memory.measure_room()
  database.write(request, caller, (state, tx) => {
    team = access.team(state, tx)
    room.permit_links(state, added: new.differences.size + 1)  // with the whole release
    wanted = Wanted { team, package: new.package, release: new.release, level: new.level }
    is_new = state.request_for(wanted) is none
    id = state.submit(edit tx, wanted, new.sizes())
    http.json_of(if is_new { 201 } else { 200 }, Submitted { id })
  })
}

fn cancel(caller: SignedIn<Text>, request: Request, id: Str) -> Response {
  // With no such request there's nothing to lock. The store still has to see the call, which may
  // repeat a cancellation under its key.
  wanted =
    database.state().requests.get(id)?.wanted else return save_cancellation(caller, request, id)
  release_lock.holding(wanted.package, wanted.release, () => save_cancellation(caller, request, id))
}

fn save_cancellation(caller: SignedIn<Text>, request: Request, id: Str) -> Response {
  database.write(request, caller, (state, tx) => {
    access.permit_reading(state, caller)
    access.permit_canceling(state, tx, error.found(state.requests.get(id)))
    state.cancel(id)
    http.empty(204)
  })
}

data Filter is http.Query { team: Name?, status: Status?, paging: format.Flat<Paging> }

fn list(caller: SignedIn<Text>, request: Request, query: http.Later<Filter>) -> Listed<Summary> {
  filter = queries.read_refusing_unknown(request, query)
  Paging { cursor, limit } = filter.paging.value
  database.read(request, state => {
    access.permit_reading(state, caller)
    key: (Text, Text) = (filter.team else "", filter.status?.name else "")
    rows = state.requests.all_with_key(it => it.listing, key)
    Listed.of(rows.page(cursor, limit, (id, found) => summary(id, found)))
  })
}

fn show(caller: SignedIn<Text>, request: Request, id: Str) -> Answer {
  answers.current(caller, request, id)
}
