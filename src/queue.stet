// The missing links, as they're offered to a reviewer.
import json { Json }
import server/http { Request, SignedIn }
import server/verbs { Verbs }
import ./access
import ./chains { Lines }
import ./levels { Level }
import ./names { Name }
import ./pages { Listed, Paging }
import ./state { database, link_at, LinkKey, Offer, State }

pub fn add_routes(edit router: http.Router<Text>) { router.read("GET /queue", list) }

// A pass at `level` would serve all of the `requests` that this reviewer can help.
pub data OfferView {
  package: Name,
  from: Name?,
  to: Name,
  lines: Lines,
  level: Level,
  requests: Int,
}

pub OfferView is Json { writes_null = true }

fn view(key: LinkKey, offer: Offer, qualification: Level) -> OfferView {
  link = link_at(key)
  served = offer.needs.filter(need => qualification.meets(need.level))
  highest = served.last() else panic("a reviewer's index only has offers that they can serve")
  requests = served.sum(need => need.requests)
  OfferView {
    package: key.0,
    from: link.from,
    to: link.to,
    lines: offer.lines,
    level: highest.level,
    requests,
  }
}

// One page of what a reviewer with this qualification is offered.
pub fn page(state: State, qualification: Level, paging: Paging) -> Listed<OfferView> {
  rows = state.offers.all_with_key(it => it.qualification, qualification.name)
  Listed.of(rows.page(paging.cursor, paging.limit, (key, offer) => view(key, offer, qualification)))
}

fn list(caller: SignedIn<Text>, request: Request, paging: Paging) -> Listed<OfferView> {
  database.read(request, state => page(state, access.qualification(state, caller), paging))
}
