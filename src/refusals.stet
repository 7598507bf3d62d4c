// Refusals that quote what a caller sent.
import error
import json { Json }
import server/http { Request, Response }

// An error's own message is logged, so it can't have a name that a client wrote. `send_quoted`
// sends this message in its place.
pub fn quoting(take failure: error.Error, message: Text) -> error.Error {
  error.with_sentence(failure, `{message}`, [("message", message)])
}

data Refusal is Json { error: Text, message: Text }

// Leaves a failure that `quoting` didn't make to the server.
pub fn send_quoted(_request: Request, failure: error.Error) -> Response {
  some((_, [("message", message)])) = failure.sentence() else fail failure
  http.json(failure.status, json.encode(Refusal { error: failure.client_code(), message }))
}
