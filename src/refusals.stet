// An error's reason is logged, so it can't quote what the caller wrote. These refusals can.
import error
import json
import server/http

// A 400 that logs `reason`, and tells the caller `message`.
pub fn quoting(reason: error.Sentence, message: Str) -> error.Error {
  error.with_sentence(error.bad_request(reason), `{quoting}`, [("quoting", message)])
}

pub fn respond(request: http.Request, e: error.Error) -> http.Response {
  if e.sentence() is some((_, [("quoting", message)])) {
    return http.json(e.status, json.object().text("error", message).finish())
  }

  http.json_errors(request, e)
}
