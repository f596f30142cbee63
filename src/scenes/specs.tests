// Entering a spec, and what that requeues.
import tasks
import server/scenarios { anonymous }
import /src/main { with_server }
import ./helpers/archives { requeue_poem }
import ./helpers/requests {
  add_account, add_items, admin, enter_spec, item, listed, references, verdicts,
}

with main

// ## Specs

test "only an engineer enters a spec" {
  with_server(() => {
    expect enter_spec("-23", client: anonymous()).status() == 401
    expect enter_spec("-23", client: add_account("sam", "staff")).status() == 403
    entered = enter_spec("-23", "0.5", client: add_account("eve", "engineer"))
    expect entered.json_at("limits") == `{"target":-23.00,"tolerance":0.50,"peak_ceiling":-1.00}`
  })
}

test "a spec's numbers are whole hundredths, in range" {
  with_server(() => {
    expect enter_spec("-23.005").status() == 400
    expect enter_spec("-1000").status() == 400
    expect enter_spec("-23", "-0.01").status() == 400
    expect enter_spec("-999.99", "999.99", "999.99").status() == 201
  })
}

test "a spec's name has up to 200 characters" {
  with_server(() => {
    expect enter_spec("-23", name: "é".repeat(201)).status() == 400
    expect enter_spec("-23", name: "é".repeat(200)).status() == 201
  })
}

test "staff see each spec, newest first, and how its recheck is going" {
  with_server(() => {
    requeue_poem()
    _ = add_items([item("news", "-23.5"), item("film", "-24")])
    sam = add_account("sam", "staff")
    expect listed(sam.get("/specs"), "id") == "2 1"
    expect listed(sam.get("/specs"), "requeued") == "1 0"
    expect sam.get("/specs/2").json_at("verdicts")
      == `{"compliant":2,"noncompliant":0,"pending":1,"failed":0,"given_up":0,"cancelled":0}`
    expect sam.get("/specs/1").json_at("verdicts")
      == `{"compliant":0,"noncompliant":1,"pending":0,"failed":0,"given_up":0,"cancelled":0}`
    expect sam.get("/specs/3").status() == 404
    expect anonymous().get(each("/specs", "/specs/1")).status() == 401
  })
}

// ## Changes of spec

test "a change requeues what could flip, and the rest keep their verdicts" {
  with_server(() => {
    _ = enter_spec("-23")
    _ = add_items([
      item("news", "-23.5"),    // compliant under both
      item("drama", "-22.5"),   // only under the old
      item("poem", "-24.5"),    // only under the new
      item("match", "-23.05"),  // under both as measured, but perhaps not in truth
      item("advert", "-18"),    // under neither
    ])

    expect enter_spec("-24").int_at("requeued") == 3
    expect references("was_requeued") == "drama poem match"
    expect verdicts() == "compliant pending pending pending noncompliant"
    expect verdicts("spec_id = 1") == "compliant compliant noncompliant compliant noncompliant"
  })
}

test "an item that waits for its measurement isn't made compliant by the next spec" {
  with_server(() => {
    _ = enter_spec("-23")
    _ = add_items([item("poem", "-24.5")])
    expect enter_spec("-24").int_at("requeued") == 1
    expect enter_spec("-24", "2").int_at("requeued") == 0
    expect verdicts("spec_id >= 1") == "noncompliant pending pending"
  })
}

test "a spec that's sent again is entered once, even if a reply is lost" {
  with_server(() => {
    _ = enter_spec("-23")
    _ = add_items([item("poem", "-24.5")])
    client = admin().with_header("idempotency-key", "k")
    _ = simulate(only: [:lost_reply], () => enter_spec("-24", client: client))
    expect enter_spec("-24", client: client).int_at("requeued") == 1
    expect verdicts("spec_id >= 1") == "noncompliant pending"
  })
}

test "two specs and an item that arrive together take turns" {
  with_server(() => {
    _ = enter_spec("-23")
    _ = add_items([item("poem", "-24.5")])
    statuses = simulate(only: [], () => tasks.map_index(3, at => {
      if at == 1 { add_items([item("news", "-23.5")]).status() } else { enter_spec("-24").status() }
    }))

    expect statuses.all(status => status == 201)
    expect verdicts() == "pending compliant"
    expect references("was_requeued and spec_id >= 1") == "poem"
  })
}
