// The missing links, as they're offered to a reviewer.
part proofs/queue

import json { Json }
import server/http { Request, SignedIn }
import server/store
import server/verbs { Verbs }
import ./access
import ./chains { Lines, Link }
import ./dossier { Dossier, Judgment }
import ./levels { Level }
import ./names { Name }
import ./pages { Listed, Paging }
import ./queries
import ./state {
  database, link_at, is_dossier_of, is_right_offer, is_waiting, requests_at, link_key, LinkKey,
  may_fix, Need, Offer, State,
}

pub fn add_routes(edit router: http.Router<Text>) { router.read("GET /queue", list) }

// A pass at `level` would serve all of the `requests` that this reviewer can help, if it fixes
// `must_fix`, the findings against `from`. `known` has those against `to`.
pub data OfferView {
  package: Name,
  from: Name?,
  to: Name,
  lines: Lines,
  level: Level,
  requests: Int,
  must_fix: List<Text>,
  known: List<Text>,
}

pub OfferView is Json { writes_null = true }

spec fn OfferView.link(self) -> Link { Link { from: @from, to: @to } }
spec fn OfferView.key(self) -> LinkKey { link_key(@package, @link()) }

// True if `level` is the highest that's needed and that the reviewer can give, and `requests`
// counts those up to it.
spec fn OfferView.sums_up(self, offer: Offer, qualification: Level) -> Bool {
  (any need in offer.needs { needed(offer, need) == Int(@level) })
    and (every need in offer.needs {
      (needed(offer, need) <= Int(qualification)) == (needed(offer, need) <= Int(@level))
    })
    and @requests == offer.needs.sum(need => if needed(offer, need) <= Int(qualification) {
      need.requests
    } else {
      0
    })
}

// The level at which these requests need the link.
spec fn needed(offer: Offer, need: Need) -> Int { max(Int(need.level), Int(offer.fix_level)) }

spec fn OfferView.lists_findings(self, state: State) -> Bool {
  @must_fix.all_distinct(id => id) and @known.all_distinct(id => id) and every id: Text {
    @must_fix.has(id) == (state.finding_level(@package, @from, id) is not none)
      and @known.has(id) == (state.finding_level(@package, @to, id) is not none)
  }
}

// True if a pass at `level` can name all of `must_fix`, isn't refused for that, and covers the
// link.
spec fn OfferView.takes_one_pass(self, state: State, found: Dossier) -> Bool {
  @must_fix.size <= 20 and every pass: Judgment {
    if pass.verdict is :pass
        and pass.link == @link()
        and pass.level == @level
        and pass.fixes == @must_fix {
      may_fix(state.reviews, @package, pass) and found.covers(pass, @link(), @level)
    }
  }
}

fn view(state: State, key: LinkKey, offer: Offer, qualification: Level) -> OfferView {
  claim result.lists_findings(state)
  claim result.key() == key and result.lines == offer.lines
  claim qualification.meets(result.level)
  claim if offer.has_needs_in_order() { result.sums_up(offer, qualification) }

  link = link_at(key)
  served = offer.needs.filter(need => qualification.meets(need.level.at_least(offer.fix_level)))
  highest = served.last() else panic("a reviewer's index only has offers that they can serve")
  requests = served.sum(need => need.requests)
  OfferView {
    package: key.0,
    from: link.from,
    to: link.to,
    lines: offer.lines,
    level: highest.level.at_least(offer.fix_level),
    requests,
    must_fix: state.findings_against(key.0, link.from),
    known: state.findings_against(key.0, link.to),
  }
}

fn offers_for(
  state: State,
  qualification: Level,
) -> store.Iter<LinkKey, Offer, store.InMemory, store.ByIndex<LinkKey>> {
  claim every key: LinkKey {
    (result.rows_left().get(key) is not none)
      == (state.offers.row(key) is some(offer) and offer.suits(qualification))
  }

  state.offers.all_with_key(it => it.qualification, qualification.name)
}

// One page of what a reviewer with this qualification is offered.
pub fn page(state: State, member: Text, qualification: Level, paging: Paging) -> Listed<OfferView> {
  claim every item in result.items {
    qualification.meets(item.level)
      and not state.has_asked(member, item.package)
      and item.lists_findings(state)
      and state.offers.row(item.key()) is some(offer)
      and item.lines == offer.lines
      and if offer.has_needs_in_order() { item.sums_up(offer, qualification) }
  }

  // The harm: nobody is offered a link that they'd read in vain.
  claim every item in result.items {
    every found: Dossier {
      if state.is_valid() and is_dossier_of(found, state.links, state.reviews, item.package) {
        item.takes_one_pass(state, found)
      }
    }
  } by {
    one_pass_is_enough(state, item, qualification)
  }

  rows = offers_for(state, qualification).page(paging.cursor, paging.limit, (key, row) => {
    if access.may_pass(state, member, key.0) { some((key, row)) } else { none }
  })

  Listed {
    items: rows.items.map(((key, row)) => view(state, key, row, qualification)),
    next: rows.next,
  }
}

fn list(caller: SignedIn<Text>, request: Request, query: http.Later<Paging>) -> Listed<OfferView> {
  paging = queries.read_refusing_unknown(request, query)
  database.read(
    request,
    state => page(state, caller.id, access.qualification(state, caller), paging),
  )
}
