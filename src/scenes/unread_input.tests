// No route ignores a query parameter or a body.
import server/scenarios { Reply, anonymous }
import /src/main { with_server }
import ./helpers/archives { lose_recordings, requeue_a, with_given_up }
import ./helpers/requests {
  add_account, admin, both_lists, enter_spec, listed, saved_rows, valid_body, with_token,
}

with main

// ## Query parameters

test "a parameter that a route doesn't take is refused by name, but not to a stranger" {
  with_server(() => {
    requeue_a()
    (method, path, name, value) = each(
      ("GET", "/items", "verdict", "failed"),
      ("GET", "/given-up", "filter", "x"),
      ("POST", "/given-up/retry", "id", "1"),
      ("POST", "/specs", "dry_run", "true"),
    )

    (target, body) = ("{path}?{name}={value}", if method == "POST" { valid_body(path) } else { "" })
    refused = admin().call(method, target, body)
    expect refused.status() == 400 and refused.text_at("error").contains(name)
    expect listed(admin().get("/specs"), "id") == "2 1"
    expect anonymous().call(method, target, body).status() == 401
    expect anonymous().get("/healthz?probe=1").status() == 200
  })
}

test "each list takes a limit, and a place to go on from" {
  with_given_up(() => {
    _ = enter_spec("-24")
    (path, expected) = each(("/items", "2"), ("/given-up", "2"), ("/specs", "1"))
    after = admin().get("{path}?limit=1").text_at("next")
    expect listed(admin().get("{path}?%6Cimit=1&after={after}"), "id") == expected
    expect admin().call("HEAD", "{path}?limit=1", "").status() == 200
  })
}

test "a repeat of a write is refused if it has gained a parameter" {
  with_server(() => {
    client = admin().with_header("idempotency-key", "k")
    expect client.post("/specs", valid_body("/specs")).status() == 201
    expect client.post("/specs?dry_run", valid_body("/specs")).status() == 400
  })
}

// No parameter accepts this value. So whether a route reads `name` or refuses it, the reply is a
// 400, and any other shows that it was ignored.
fn check_not_ignored(name: Str, alongside: Str) {
  with_given_up(() => {
    _ = add_account("sam", "staff")
    before = saved_rows()
    for (method, route) in scenarios.served_routes().filter(served => served.1 != "/healthz") {
      path = route.replace(":id", if method == "GET" { "1" } else { "2" })
      target = "{path}?{if method == "GET" { alongside } else { "" }}{name}=%3F"
      body = if method == "GET" { "" } else { valid_body(route) }
      expect admin().call(method, target, body).status() == 400
      expect with_token("nobody", "0".repeat(32)).call(method, target, body).status() == 401
    }

    expect saved_rows() == before
  })
}

test "no route ignores a parameter that another takes, or one that's given twice" {
  name = each("filter", "sort", "after", "limit", "id", "", "Limit", "limit[]", "%6Cimit")
  check_not_ignored(name, alongside: each("", "limit=1&"))
}

type ParameterName = Text where it.size <= 40

test "no route ignores a parameter, whatever its name" (name: ParameterName) {
  set_time_limit(5m)
  check_not_ignored(name.percent_encode(), alongside: "")
}

// ## Bodies

fn refuses_body(reply: Reply) -> Bool { reply.status() == 400 and reply.contains("takes no body") }

test "a retry or a withdrawal with a body is refused, after its caller and before its id" {
  with_server(() => {
    lose_recordings()
    sam = add_account("sam", "staff")
    for (path, body) in [
      ("/given-up/retry", `{"ids": [1]}`),
      ("/given-up/1/retry", `{"dry_run": true}`),
      ("/given-up/99/retry", `{"dry_run": true}`),
      ("/specs/2/withdraw", `{"dry_run": true}`),
    ] {
      expect refuses_body(admin().post(path, body))
      expect sam.post(path, body).status() == 403 and anonymous().post(path, body).status() == 401
    }

    expect both_lists() == ("a b c", "") and listed(admin().get("/specs"), "id") == "2 1"
    expect admin().post("/given-up/1/retry", "").int_at("retried") == 1
    expect admin().post("/given-up/retry", `{}`).int_at("retried") == 2
  })
}

test "a search or a new token is refused if it has a body, but the health check isn't" {
  with_server(() => {
    sam = add_account("sam", "staff")
    expect refuses_body(admin().post("/accounts/2/token", `{"expires": "1h"}`))
    expect sam.post("/accounts/2/token", `{"expires": "1h"}`).status() == 403
    expect sam.get("/items").status() == 200
    expect refuses_body(sam.call("GET", "/items", "sort=title", :form))
    expect anonymous().call("GET", "/healthz", "sort=title", :form).status() == 200
  })
}

// No route has a use for this body, so any reply but a refusal shows that it was ignored.
fn check_body_not_ignored(body: [u8]) {
  with_given_up(() => {
    _ = add_account("sam", "staff")
    _ = enter_spec("-24")
    before = saved_rows()
    for (method, route) in scenarios.served_routes().filter(served => served.1 != "/healthz") {
      path = route.replace(":id", "2")
      reply = admin().call_with_bytes(method, path, body)
      if method == "POST" and not valid_body(route).is_empty() {
        expect reply.status() == if body.size > 65_536 and route != "/items" { 413 } else { 400 }
        with_more = valid_body(route).trim_suffix("}") + `,"dry_run":true}`
        expect admin().post(path, with_more).status() == 400
      } else {
        expect refuses_body(reply)
      }

      expect anonymous().call_with_bytes(method, path, body).status() == 401
    }

    expect saved_rows() == before
  })
}

test "no route ignores a body" (body: List<u8>) {
  set_time_limit(5m)
  if not body.is_empty() and body != `{}`.bytes { check_body_not_ignored(body) }
}

test "no route ignores a body that's nearly empty, or too large for most routes" {
  check_body_not_ignored(each<Text>(" ", `{ }`, "\{}\n", `{}{}`, "[]", "null", "x".repeat(70_000)))
}

test "every route that takes no body accepts an empty object" {
  with_given_up(() => {
    _ = add_account("sam", "staff")
    _ = enter_spec("-24")
    routes = scenarios.served_routes()
    (method, route) = each(routes.filter(served => served.0 == "GET" or valid_body(served.1) == ""))
    expect admin().call(method, route.replace(":id", "2"), `{}`).status() is 200 | 201
  })
}
