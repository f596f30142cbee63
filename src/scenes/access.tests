// Accounts, their tokens, and what each caller may do.
import json
import server/access_test { Customer }
import server/db { Db }
import server/request_search
import server/scenarios { Peers, anonymous, checkpoint }
import server/test_db
import server/two_worlds
import /src/access
import /src/main { admin_token, wait_out_the_delays, with_server }
import ./helpers/archives { requeue_poem, with_given_up }
import ./helpers/requests {
  add_account, add_items, admin, come_to_be, enter_spec, item, preview_spec, with_token, withdraw,
  write_off,
}

with main

test "only an admin hands out tokens, and a new token ends the last one" {
  with_server(() => {
    eve = add_account("eve", "engineer")
    expect enter_spec("-23", client: eve).status() == 201
    expect eve.post("/accounts/2/token", "").status() == 403
    expect eve.post("/accounts", `{"name":"eve","role":"admin"}`).status() == 403
    expect admin().post("/accounts/2/token", "").status() == 201
    expect enter_spec("-23", client: eve).status() == 401
  })
}

test "the first admin's token is the setting, so no request can replace it" {
  with_server(() => {
    refused = admin().post("/accounts/1/token", "")
    expect refused.status() == 409 and refused.contains("ADMIN_TOKEN")
    expect admin().get("/specs").status() == 200
  })
}

test "two accounts may share a name and keep their own tokens, and nobody can list them" {
  with_server(() => {
    for id in [2, 3] {
      expect admin().post("/accounts", `{"name":"ann","role":"staff"}`).int_at("id") == id
    }

    tokens = [2, 3, 2].map(id => admin().post("/accounts/{id}/token", "").text_at("token"))
    expect tokens.map(token => with_token("ann", token).get("/specs").status()) == [401, 200, 200]
    expect admin().get("/accounts").status() == 405
  })
}

test "an account's name has up to 100 characters" {
  with_server(() => {
    for (size, status) in [(101, 400), (100, 201)] {
      body = json.object().text("name", "é".repeat(size)).text("role", "staff").finish()
      expect admin().post("/accounts", body).status() == status
    }
  })
}

type AccountId = Int where 1 <= it <= 3
type AccountIds = List<AccountId> where it.size <= 6

test "an account has one token that works, which is the last that it was given" (ids: AccountIds) {
  with_server(() => {
    _ = admin().post("/accounts", `{"name":"ann","role":"admin"}`)
    _ = admin().post("/accounts", `{"name":"sam","role":"staff"}`)
    var given: List<(Int, Text)> = [(1, admin_token)]
    for id in ids {
      reply = admin().post("/accounts/{id}/token", "")
      expect reply.status() == 201 or id == 1
      if reply.status() == 201 { given.push((id, reply.text_at("token"))) }
      for at, (owner, token) in given {
        is_last = given[at + 1..].all(later => later.0 != owner)
        expect with_token("someone", token).get("/specs").status()
          == if is_last { 200 } else { 401 }
      }
    }
  })
}

// Adds an item that's given up, without waiting for six tries, and returns its id.
fn add_given_up(reference: Str) -> Int {
  with db.Pool = db.new_pool(), Db = test_db.of_scene() {
    db.transaction(tx => {
      id = tx.execute_one<Int>("""
        insert into {access.items()} (reference, title, measured_on, loudness, loudness_uncertainty,
          true_peak, peak_uncertainty, status, failures)
        values ({reference}, 'A program', '2021-06-01', -30, 0.1, -6, 0.2, 'given_up', 6)
        returning id
        """)
        else panic("it was inserted")

      tx.execute("""
        insert into {access.rulings()} (item_id, spec_id, verdict, was_requeued)
        select {id}, max(id), 'given_up', true from {access.specs()}
        """)

      id
    }) catch e {
      panic("the item wasn't added: {e}")
    }
  }
}

// The archive isn't divided, so the two "customers" are just two sets of accounts.
fn set_up_people(name: Str) -> Customer {
  engineer = add_account("{name} engineer", "engineer")
  staff = add_account("{name} staff", "staff")
  _ = enter_spec("-23", client: engineer, name: name)
  _ = add_items([item("{name} news", "-23.5")], engineer)
  _ = preview_spec("-24", "1", client: engineer)
  _ = withdraw(enter_spec("-32", client: engineer, name: name).int_at("id"), engineer)
  _ = write_off(add_given_up("{name} play"), "{name} lost it", engineer)
  _ = add_given_up("{name} quiz")
  _ = staff.get("/items?filter={`title contains "news"`.percent_encode()}&sort=-aired_on")
  _ = staff.get("/items?after={staff.get("/items?limit=1").text_at("next")}")
  Customer {
    people: [admin(), engineer, staff],
    refused: [(staff, "POST PUT PATCH DELETE /*"), (engineer, "/accounts/*")],
    never_changes: [
      ([staff], "select * from spec"),
      ([staff], "select id, reference, title, times_queued, write_off_reason from item"),
      ([staff, engineer], "select id, name, role, token_hash::text from account"),
    ],
  }
}

test "every route turns away strangers, and only an engineer changes anything" {
  set_time_limit(5m)
  access_test.run(with_given_up, set_up_people, [:shared("/*")], read_rows: test_db.rows)
}

test "no request gets a 500 or breaks a rule" (seed: request_search.Seed) {
  set_time_limit(5m)
  request_search.run(with_given_up, seed, set_up_people, requests: 100)
}

test "a stranger, or someone whose token has ended, learns nothing of the archive" {
  two_worlds.run(
    scene => with_server(scene),
    worlds => {
      former = add_account("sam", "staff")
      _ = admin().post("/accounts/2/token", "")
      _ = worlds.secretly(owner: admin(), outsiders: [anonymous(), former], () => {
        _ = enter_spec("-23")
        add_items([item("premiere", "-23")])
      })
    },
  )
}

test "a token goes only where it's meant to, even when the meter repeats it in an error" {
  with_server(() => {
    since = checkpoint()
    _ = add_account("sam", "staff")
    token = admin().post("/accounts/2/token", "").text_at("token")
    expect with_token("sam", token).get("/specs").status() == 200
    expect with_token("sam", token).post("/specs", "").status() == 403

    Peers.answer("poem", `{"error":"meter-token is wrong"}`, status: each(200, 401))
    requeue_poem()
    wait_out_the_delays()
    expect come_to_be("given_up")
    expect since.places_reached("meter-token") == [:peer("meter")]
    expect since.places_reached(token) == [] and since.places_reached(admin_token) == []
    expect since.was_logged("gave up measuring item 1 after 6 failures")
  })
}
