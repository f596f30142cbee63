// The library ignores a query parameter or a body that a handler doesn't read, so those are refused
// here first. It can't say what a handler reads either, so each module lists that beside its
// routes.
import error
import url
import server/http
import ./refusals

// What a route reads besides its path. `route` is written as it is for the router. A route that
// isn't listed takes no parameter and no body.
pub data Takes { route: Text, parameters: List<Text> = [], body: Bool = false }

// The parameters of an `owned.Wanted`.
pub const page_parameters: List<Text> = ["after", "limit"]

// Some clients send this with every POST, so it counts as no body.
const empty_object: Str = `{}`

fn has_body(edit arrived: http.Arrived<Text>, steps: http.OrderSteps<Text>) -> Bool {
  arrived.read_body(steps, empty_object.size) catch error.Error { status: 413, .. } { return true }
  not arrived.body().is_empty() and arrived.body() != empty_object.bytes
}

// The usual order of refusals, with two more. The health check doesn't come this way.
pub data RefuseUnreadInput { routes: List<Takes> }

fn RefuseUnreadInput.taken_by(self, method: Str, pattern: Str) -> Takes {
  route = "{if method == "HEAD" { "GET" } else { method }} {pattern}"
  @routes.first_where(listed => listed.route == route) else Takes { route }
}

pub RefuseUnreadInput is http.Order<Text> {
  fn answer(self, edit arrived: http.Arrived<Text>, steps: http.OrderSteps<Text>) -> http.Response {
    arrived.require_path()
    route = arrived.require_route()
    takes = @taken_by(route.method, arrived.pattern(route))
    sent = url.parse_query(arrived.request().target().cut('?').1 else "")
    if sent.first_where(param => not takes.parameters.has(param.name)) is some(unknown) {
      arrived.require_caller()
      message = "This route doesn't take the parameter \"{unknown.name}\"."
      fail refusals.quoting("the query has an unknown parameter", message)
    }

    if not takes.body {
      arrived.require_caller()
      if has_body(edit arrived, steps) { fail error.bad_request("This route takes no body.") }
    }

    arrived.run(steps, route)
  }
}
