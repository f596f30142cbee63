// The library ignores a query parameter that a handler doesn't read, so it's refused here first.
import url
import server/http
import ./refusals

// A route that isn't listed takes none.
fn taken_by(method: Str, pattern: Str) -> List<Text> {
  if method is not "GET" | "HEAD" { return [] }
  match pattern {
    "/items" => ["filter", "sort", "after", "limit"]
    "/specs" | "/given-up" | "/written-off" => ["after", "limit"]
    else => []
  }
}

// The usual order of refusals, with one more. The health check doesn't come this way.
pub data RefuseUnknown {}

pub RefuseUnknown is http.Order<Text> {
  fn answer(self, edit arrived: http.Arrived<Text>, steps: http.OrderSteps<Text>) -> http.Response {
    arrived.require_path()
    route = arrived.require_route()
    taken = taken_by(route.method, arrived.pattern(route))
    sent = url.parse_query(arrived.request().target().cut('?').1 else "")
    if sent.first_where(param => not taken.has(param.name)) is some(unknown) {
      arrived.require_caller()
      message = "This route doesn't take the parameter \"{unknown.name}\"."
      fail refusals.quoting("the query has an unknown parameter", message)
    }

    arrived.run(steps, route)
  }
}
