// Reading a query, and refusals that quote what a caller sent.
import error
import format
import json { Json }
import url
import server/http { Request, Response }

// The library ignores a parameter that a query's type doesn't have, so a filter that doesn't exist
// would seem to have been applied. This refuses it, ahead of any other fault in the query.
pub fn exact<T: http.Query + http.Input + Owned>(request: Request, query: http.Later<T>) -> T {
  taken = format.names_of<T, http.InQuery>() catch _ { panic("a query is a record") }
  for sent in url.parse_query(request.target().cut('?').1 else "") {
    if not taken.has(sent.name) {
      message = "this route doesn't take the parameter `{sent.name}`"
      fail quoting(error.bad_request(code: "bad_request"), message)
    }
  }

  query.read()
}

// An error's own message is logged, so it can't have a name that a client wrote. `send_quoted`
// sends this message in its place.
pub fn quoting(take failure: error.Error, message: Text) -> error.Error {
  error.with_sentence(failure, `{message}`, [("message", message)])
}

data Refusal is Json { error: Text, message: Text }

// Leaves a failure that `quoting` didn't make to the server.
pub fn send_quoted(_request: Request, failure: error.Error) -> Response {
  some((_, [("message", message)])) = failure.sentence() else fail failure
  http.json(failure.status, json.encode(Refusal { error: failure.client_code(), message }))
}
