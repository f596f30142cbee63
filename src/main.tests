// These tests run the real server beside an empty database, on a simulated network and clock.
import json
import keys { FakeKeys }
import server/db { Schema }
import server/scenarios { Reply, TestClient, anonymous, as_user }
import server/test_db

with scenarios

const admin_token: Str = "the admin's token for tests"

// The test database accepts any client, so its password is empty.
with Keys, KeyChecks =
  FakeKeys.with_keys([("DATABASE_URL", "".bytes), ("ADMIN_TOKEN", admin_token.bytes)])

fn with_server(scene: fn()) { test_db.run(main, database.Migrations.steps, scene) }

fn with_token(name: Str, token: Str) -> TestClient {
  as_user(name).with_header("authorization", "Bearer {token}")
}

fn admin() -> TestClient { with_token("admin", admin_token) }

fn add_account(name: Str, role: Str) -> TestClient {
  body = json.object().text("name", name).text("role", role).finish()
  id = admin().post("/accounts", body).int_at("id")
  with_token(name, admin().post("/accounts/{id}/token", "").text_at("token"))
}

fn enter_spec(
  target: Str,
  tolerance: Str = "1",
  ceiling: Str = "-1",
  client: TestClient = admin(),
) -> Reply {
  limits = "\{\"target\":{target},\"tolerance\":{tolerance},\"peak_ceiling\":{ceiling}}"
  client.post("/specs", "\{\"name\":\"House\",\"limits\":{limits}}")
}

// ## Accounts

test "only an admin hands out tokens, and a new token ends the last one" {
  with_server(() => {
    eve = add_account("eve", "engineer")
    expect enter_spec("-23", client: eve).status() == 201
    expect eve.post("/accounts/2/token", "").status() == 403
    expect eve.post("/accounts", `{"name":"eve","role":"admin"}`).status() == 403
    expect admin().post("/accounts/2/token", "").status() == 201
    expect enter_spec("-23", client: eve).status() == 401
  })
}

// ## Specs

test "only an engineer enters a spec" {
  with_server(() => {
    expect enter_spec("-23", client: anonymous()).status() == 401
    expect enter_spec("-23", client: add_account("sam", "staff")).status() == 403
    entered = enter_spec("-23", "0.5", client: add_account("eve", "engineer"))
    expect entered.json_at("limits") == `{"target":-23.00,"tolerance":0.50,"peak_ceiling":-1.00}`
  })
}

test "a spec's numbers are whole hundredths, in range" {
  with_server(() => {
    expect enter_spec("-23.005").status() == 400
    expect enter_spec("-1000").status() == 400
    expect enter_spec("-23", "-0.01").status() == 400
    expect enter_spec("-999.99", "999.99", "999.99").status() == 201
  })
}
