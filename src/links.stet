// The sizes that teams have supplied, and how a wrong one is corrected or removed.
import error
import format
import json { Json }
import server/http { Request, Response, SignedIn }
import server/verbs { Verbs }
import ./access
import ./chains { Lines, Link }
import ./names { Name }
import ./pages { Listed, Paging }
import ./queries
import ./state { database, link_at }

pub fn add_routes(edit router: http.Router<Text>) {
  router.read("GET /links", list)
  router.write("PUT /links", correct)
  router.write("DELETE /links", remove)
}

// Reads a link from a request, where `from` is null for a whole release. It has to be sent, or a
// reviewer who forgot it would vouch for a whole release after reading only a difference.
pub fn sent_link(from: Name??, to: Name) -> Link {
  Link { from: error.check_field("from", from, "is needed, and is null for a whole release"), to }
}

data LinkView { from: Name?, to: Name, lines: Lines }
LinkView is Json { writes_null = true }

data Filter is http.Query { package: Name, paging: format.Flat<Paging> }

fn list(caller: SignedIn<Text>, request: Request, query: http.Later<Filter>) -> Listed<LinkView> {
  filter = queries.read_refusing_unknown(request, query)
  Paging { cursor, limit } = filter.paging.value
  database.read(request, state => {
    access.permit_reading(state, caller)
    rows = state.links.all().under(filter.package)
    Listed.of(rows.page(cursor, limit, (key, lines) => {
      Link { from, to } = link_at(key)
      LinkView { from, to, lines }
    }))
  })
}

data Correction is Json { package: Name, from: Name??, to: Name, lines: Lines }

fn correct(caller: SignedIn<Text>, request: Request, new: Correction) -> Response {
  link = sent_link(new.from, new.to)
  database.write(request, caller, (state, tx) => {
    access.permit_correcting(state, tx)
    state.correct_size(new.package, link, new.lines)
    http.empty(204)
  })
}

// An empty `from` is a query's null.
data Removal is http.Query { package: Name, from: Name??, to: Name }

fn remove(caller: SignedIn<Text>, request: Request, query: http.Later<Removal>) -> Response {
  removal = queries.read_refusing_unknown(request, query)
  link = sent_link(removal.from, removal.to)
  database.write(request, caller, (state, tx) => {
    access.permit_correcting(state, tx)
    state.remove_link(removal.package, link)
    http.empty(204)
  })
}
