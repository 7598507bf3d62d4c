// The missing links, as they're offered to a reviewer.
import json { Json }
import server/http { Request, SignedIn }
import server/store
import server/verbs { Verbs }
import ./access
import ./chains { Lines, Link }
import ./levels { Level }
import ./names { Name }
import ./pages { Listed, Paging }
import ./state { database, link_at, link_key, LinkKey, Offer, State }

pub fn add_routes(edit router: http.Router<Text>) { router.read("GET /queue", list) }

// A pass at `level` would serve all of the `requests` that this reviewer can help.
pub data OfferView {
  package: Name,
  from: Name?,
  to: Name,
  lines: Lines,
  level: Level,
  requests: Int,
}

pub OfferView is Json { writes_null = true }

spec fn OfferView.key(self) -> LinkKey { link_key(@package, Link { from: @from, to: @to }) }

// True if `level` is the highest that's needed and that the reviewer can give, and `requests`
// counts those up to it.
spec fn OfferView.sums_up(self, offer: Offer, qualification: Level) -> Bool {
  (any need in offer.needs { need.level == @level })
    and (every need in offer.needs { qualification.meets(need.level) == @level.meets(need.level) })
    and @requests
      == offer.needs.sum(need => if qualification.meets(need.level) { need.requests } else { 0 })
}

fn view(key: LinkKey, offer: Offer, qualification: Level) -> OfferView {
  claim result.key() == key and result.lines == offer.lines
  claim qualification.meets(result.level)
  claim if offer.has_needs_in_order() { result.sums_up(offer, qualification) }

  link = link_at(key)
  served = offer.needs.filter(need => qualification.meets(need.level))
  highest = served.last() else panic("a reviewer's index only has offers that they can serve")
  requests = served.sum(need => need.requests)
  OfferView {
    package: key.0,
    from: link.from,
    to: link.to,
    lines: offer.lines,
    level: highest.level,
    requests,
  }
}

fn offers_for(
  state: State,
  qualification: Level,
) -> store.Iter<LinkKey, Offer, store.InMemory, store.ByIndex<LinkKey>> {
  claim every key: LinkKey {
    (result.rows_left().get(key) is not none)
      == (state.offers.row(key) is some(offer) and offer.suits(qualification))
  }

  state.offers.all_with_key(it => it.qualification, qualification.name)
}

// One page of what a reviewer with this qualification is offered.
pub fn page(state: State, member: Text, qualification: Level, paging: Paging) -> Listed<OfferView> {
  claim every item in result.items {
    qualification.meets(item.level)
      and not state.has_asked(member, item.package)
      and state.offers.row(item.key()) is some(offer)
      and item.lines == offer.lines
      and if offer.has_needs_in_order() { item.sums_up(offer, qualification) }
  }

  rows = offers_for(state, qualification).page(paging.cursor, paging.limit, (key, row) => {
    if access.may_pass(state, member, key.0) { some((key, row)) } else { none }
  })

  Listed { items: rows.items.map(((key, row)) => view(key, row, qualification)), next: rows.next }
}

fn list(caller: SignedIn<Text>, request: Request, paging: Paging) -> Listed<OfferView> {
  database.read(
    request,
    state => page(state, caller.id, access.qualification(state, caller), paging),
  )
}
