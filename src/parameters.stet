// The library ignores a query parameter or a body that a handler doesn't read, so those are refused
// here first.
import error
import url
import server/http
import ./refusals

// A route that isn't listed takes none.
fn taken_by(method: Str, pattern: Str) -> List<Text> {
  if method is not "GET" | "HEAD" { return [] }
  match pattern {
    "/items" => ["filter", "sort", "after", "limit"]
    "/specs" | "/given-up" | "/written-off" => ["after", "limit"]
    else => []
  }
}

fn takes_body(method: Str, pattern: Str) -> Bool {
  method == "POST"
    and pattern is "/accounts" | "/items" | "/specs" | "/specs/preview" | "/given-up/:id/write-off"
}

// Some clients send this with every POST, so it counts as no body.
const empty_object: Str = `{}`

fn has_body(edit arrived: http.Arrived<Text>, steps: http.OrderSteps<Text>) -> Bool {
  arrived.read_body(steps, empty_object.size) catch error.Error { status: 413, .. } { return true }
  not arrived.body().is_empty() and arrived.body() != empty_object.bytes
}

// The usual order of refusals, with two more. The health check doesn't come this way.
pub data RefuseUnknown {}

pub RefuseUnknown is http.Order<Text> {
  fn answer(self, edit arrived: http.Arrived<Text>, steps: http.OrderSteps<Text>) -> http.Response {
    arrived.require_path()
    route = arrived.require_route()
    taken = taken_by(route.method, arrived.pattern(route))
    sent = url.parse_query(arrived.request().target().cut('?').1 else "")
    if sent.first_where(param => not taken.has(param.name)) is some(unknown) {
      arrived.require_caller()
      message = "This route doesn't take the parameter \"{unknown.name}\"."
      fail refusals.quoting("the query has an unknown parameter", message)
    }

    if not takes_body(route.method, arrived.pattern(route)) {
      arrived.require_caller()
      if has_body(edit arrived, steps) { fail error.bad_request("This route takes no body.") }
    }

    arrived.run(steps, route)
  }
}
