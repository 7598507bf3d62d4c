// Reading a request's query.
import error
import format
import url
import server/http { Request }
import ./refusals

// The library ignores a parameter that a query's type doesn't have, so a filter that doesn't exist
// would seem to have been applied. This refuses it, ahead of any other fault in the query.
pub fn read_refusing_unknown<T: http.Query + http.Input + Owned>(
  request: Request,
  query: http.Later<T>,
) -> T {
  taken = format.names_of<T, http.InQuery>() catch _ { panic("a query is a record") }
  for sent in url.parse_query(request.target().cut('?').1 else "") {
    if not taken.has(sent.name) {
      message = "this route doesn't take the parameter `{sent.name}`"
      fail refusals.quoting(error.bad_request(code: "bad_request"), message)
    }
  }

  query.read()
}
