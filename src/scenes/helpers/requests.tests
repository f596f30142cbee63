// The requests that scenes send, and ways to read what the server then shows.
import json
import server/scenarios { Reply, TestClient, as_user, becomes_true }
import server/test_db
import /src/main { admin_token }

with main

// ## Callers

pub fn with_token(name: Str, token: Str) -> TestClient {
  as_user(name).with_header("authorization", "Bearer {token}")
}

pub fn admin() -> TestClient { with_token("admin", admin_token) }

pub fn add_account(name: Str, role: Str) -> TestClient {
  body = json.object().text("name", name).text("role", role).finish()
  id = admin().post("/accounts", body).int_at("id")
  with_token(name, admin().post("/accounts/{id}/token", "").text_at("token"))
}

// ## Bodies

pub fn spec_body(target: Str, tolerance: Str, ceiling: Str = "-1", name: Str = "House") -> Text {
  limits = "\{\"target\":{target},\"tolerance\":{tolerance},\"peak_ceiling\":{ceiling}}"
  "\{\"name\":\"{name}\",\"limits\":{limits}}"
}

pub fn reading(loudness: Str, peak: Str = "-6") -> Text {
  "\{\"loudness\":{loudness},\"loudness_uncertainty\":0.1,"
    + "\"true_peak\":{peak},\"peak_uncertainty\":0.2}"
}

pub fn item(
  reference: Str,
  loudness: Str,
  peak: Str = "-6",
  aired_on: Str? = "2020-01-01",
  title: Str? = none,
) -> Text {
  shown_as = if title is some(given) { Text(given) } else { "The {reference}" }
  aired = if aired_on is some(date) { "\"aired_on\":\"{date}\"," } else { "" }
  "\{\"reference\":\"{reference}\",\"title\":\"{shown_as}\",{aired}"
    + "\"measured_on\":\"2021-06-01\",\"reading\":{reading(loudness, peak)}}"
}

// A body that the route accepts. A new route that takes one has to be added here.
pub fn valid_body(route: Str) -> Text {
  match route {
    "/accounts" => `{"name":"ann","role":"staff"}`
    "/items" => "\{\"items\":[{item("news", "-23")}]}"
    "/specs" | "/specs/preview" => spec_body("-23", "1")
    "/given-up/:id/write-off" => `{"reason":"Tape lost"}`
    else => ""
  }
}

// ## Writes

pub fn enter_spec(
  target: Str,
  tolerance: Str = "1",
  ceiling: Str = "-1",
  client: TestClient = admin(),
  name: Str = "House",
) -> Reply {
  client.post("/specs", spec_body(target, tolerance, ceiling, name))
}

pub fn preview_spec(
  target: Str,
  tolerance: Str,
  ceiling: Str = "-1",
  client: TestClient = admin(),
) -> Reply {
  client.post("/specs/preview", spec_body(target, tolerance, ceiling))
}

pub fn withdraw(spec_id: Int, client: TestClient = admin()) -> Reply {
  client.post("/specs/{spec_id}/withdraw", "")
}

pub fn write_off(id: Int, reason: Str = "Tape lost", client: TestClient = admin()) -> Reply {
  client.post("/given-up/{id}/write-off", json.object().text("reason", reason).finish())
}

pub fn add_items(new: [Text], client: TestClient = admin()) -> Reply {
  client.post("/items", "\{\"items\":[{new.join(",")}]}")
}

// ## Reading a reply

// One field of each item on a page, with spaces between.
pub fn listed(page: Reply, field: Str) -> Text {
  List.filled_by(page.int_at("items.size"), at => page.text_at("items.{at}.{field}")).join(" ")
}

// A line for each item on a page, with these fields.
pub fn lines_of(page: Reply, names: [Str]) -> List<Text> {
  List.filled_by(page.int_at("items.size"), at => {
    names.map(name => page.text_at("items.{at}.{name}")).join(" ")
  })
}

// Each result on a page, as its reference, its spec and its verdict.
pub fn rulings_on(page: Reply) -> List<Text> { lines_of(page, ["reference", "spec_id", "verdict"]) }

pub fn next_of(page: Reply) -> Text? { json.parse(page.body).at("next").opt_text() }

pub fn fields_of(reply: Reply, names: [Str]) -> Text {
  names.map(name => reply.json_at(name)).join(" ")
}

// ## Reading the archive

pub fn find(filter: Str, more: Str = "") -> Reply {
  admin().get("/items?filter={filter.percent_encode()}{more}")
}

pub fn references(filter: Str) -> Text { listed(find(filter), "reference") }

pub fn verdicts(filter: Str = "") -> Text { listed(find(filter), "verdict") }

pub fn come_to_be(expected: Str, filter: Str = "") -> Bool {
  becomes_true(45s, () => verdicts(filter) == expected)
}

pub fn counts_under(spec_id: Int) -> Text { admin().get("/specs/{spec_id}").json_at("verdicts") }

// The programs in the report, and those that are written off.
pub fn both_lists() -> (Text, Text) {
  (listed(admin().get("/given-up"), "reference"), listed(admin().get("/written-off"), "reference"))
}

// Each program that a search shows as given up is in exactly one list, and no other is in either.
pub fn check_two_lists() {
  in_lists = ["/given-up", "/written-off"].flat_map(path => lines_of(admin().get(path), ["id"]))
  expect in_lists.sorted() == lines_of(find(`verdict = "given_up"`), ["id"]).sorted()
}

pub fn saved_rows() -> List<List<Text?>> {
  test_db.rows("""
    select account::text from account union all select spec::text from spec
    union all select item::text from item union all select ruling::text from ruling order by 1
    """)
}
