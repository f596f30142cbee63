// The report of what was given up, and the retries and write-offs that empty it.
import tasks
import server/scenarios { Peers, anonymous, becomes_true, wait }
import server/test_db
import /src/main { restart_after, tries_of, wait_out_the_delays, with_server }
import ./helpers/archives {
  enter_and_withdraw_house, give_up_on_poem, lose_recordings, requeue_poem, with_given_up,
  write_off_a,
}
import ./helpers/requests {
  add_account, add_items, admin, both_lists, check_two_lists, come_to_be, counts_under, enter_spec,
  find, item, listed, next_of, preview_spec, reading, references, saved_rows, spec_body, verdicts,
  withdraw, write_off,
}

with main

// ## The report, and retries

test "what's given up is reported, and an engineer can have it tried again" {
  with_server(() => {
    give_up_on_poem()
    _ = add_items([item("news", "-23.5")])
    (sam, eve) = (add_account("sam", "staff"), add_account("eve", "engineer"))
    expect listed(sam.get("/given-up"), "reference") == "poem"
    expect listed(sam.get("/given-up"), "last_error") == "the meter answered 500"
    expect anonymous().get("/given-up").status() == 401

    path = each("/given-up/1/retry", "/given-up/retry")
    expect sam.post(path, "").status() == 403
    expect eve.post("/given-up/2/retry", "").status() == 404
    Peers.answer("poem", "", status: 500, delay: 5s)
    expect eve.post(path, "").int_at("retried") == 1
    expect verdicts() == "pending compliant" and listed(sam.get("/given-up"), "id") == ""
    expect eve.post("/given-up/retry", "").int_at("retried") == 0

    // It has a fresh set of tries, so one more failure isn't the end.
    expect come_to_be("failed compliant")
    Peers.answer("poem", reading("-24.5"))
    restart_after(1m)
    expect come_to_be("compliant compliant")
  })
}

test "a retry takes the items that it's asked for, and reopens no settled verdict" {
  with_server(() => {
    for reference in ["poem", "drama", "ode"] { Peers.answer(reference, "", status: 500) }
    _ = enter_spec("-23")
    _ = add_items([item("poem", "-24.5"), item("drama", "-22.5"), item("ode", "-24.5")])
    _ = enter_spec("-24")
    wait_out_the_delays()
    expect come_to_be("given_up given_up given_up")
    for reference in ["poem", "drama", "ode"] { Peers.answer(reference, reading("-24"), delay: 5s) }

    expect admin().post("/given-up/2/retry", "").int_at("retried") == 1
    expect verdicts() == "given_up pending given_up"
    expect verdicts("spec_id = 1") == "noncompliant compliant noncompliant"
    expect come_to_be("given_up compliant given_up")
    expect listed(admin().get("/given-up"), "reference") == "poem ode"
    expect [tries_of("poem"), tries_of("drama"), tries_of("ode")] == [6, 7, 6]

    expect admin().post("/given-up/retry", "").int_at("retried") == 2
    expect verdicts() == "pending compliant pending"
    expect come_to_be("compliant compliant compliant")
    expect verdicts("spec_id = 1") == "noncompliant compliant noncompliant"
    expect [tries_of("poem"), tries_of("drama"), tries_of("ode")] == [7, 7, 7]
  })
}

test "an item that's between tries isn't reported, and no retry or change resets its tries" {
  with_server(() => {
    Peers.answer("poem", "", status: 500)
    requeue_poem()
    expect come_to_be("failed")
    expect listed(admin().get("/given-up"), "reference") == ""
    expect admin().post("/given-up/1/retry", "").status() == 404
    expect admin().post("/given-up/retry", "").int_at("retried") == 0
    expect enter_spec("-23").int_at("requeued") == 1
    expect verdicts("spec_id >= 2") == "failed failed"

    wait_out_the_delays()
    expect come_to_be("given_up given_up", "spec_id >= 2") and tries_of("poem") == 6
  })
}

test "two retries and a change that arrive together queue each item once" {
  with_given_up(() => {
    replies = simulate(only: [], () => tasks.map_index(3, at => match at {
      0 => admin().post("/given-up/2/retry", "")
      1 => admin().post("/given-up/retry", "")
      else => enter_spec("-30")
    }))

    expect replies[0].status() is 200 | 404 and replies[2].int_at("requeued") == 3
    retried = replies[1].int_at("retried") + if replies[0].status() == 200 { 1 } else { 0 }
    expect retried is 0 | 1 | 3
    expect verdicts("spec_id >= 1") == "pending pending pending pending pending pending"

    // Queuing one a second time would have moved its key again.
    expect test_db.rows("select id from item where times_queued = 1").size == 3
    wait(2s)
    expect [tries_of("p1"), tries_of("p2"), tries_of("p3")] == [1, 1, 1]
  })
}

// ## Write-offs

test "a write-off moves a program from the report to its own list, and no search can tell" {
  with_server(() => {
    lose_recordings()
    reported = admin().get("/given-up").json_at("items.0")
    before = find("spec_id >= 1").body
    reply = write_off(1, client: add_account("eve", "engineer"))
    expect reply.status() == 200 and reply.body == `{"written_off":1}`

    expect both_lists() == ("b c", "a")
    expect reported.contains(`"last_error":"the meter answered 404"`)
    expect admin().get("/written-off").json_at("items.0")
      == reported.trim_suffix("}") + `,"reason":"Tape lost"}`
    expect counts_under(2)
      == `{"compliant":1,"noncompliant":0,"pending":0,"failed":0,"given_up":3,"cancelled":0}`
    expect references(`verdict = "given_up"`) == "a b c" and find("spec_id >= 1").body == before
  })
}

test "a retry of all neither queues nor counts what's written off" {
  with_server(() => {
    write_off_a()
    for name in ["b", "c"] { Peers.answer(name, reading("-22.6", "-3")) }
    expect admin().post("/given-up/retry", "").int_at("retried") == 2
    expect come_to_be("given_up compliant compliant compliant", "spec_id = 2")
    expect admin().post("/given-up/retry", "").int_at("retried") == 0
    restart_after(100h)
    wait(30s)
    expect tries_of("a") == 6 and both_lists() == ("", "a")
  })
}

test "a retry by its id queues a program that's written off, and ends the write-off" {
  with_server(() => {
    write_off_a()
    Peers.answer("a", "", status: 404, delay: 1s)
    expect admin().post("/given-up/1/retry", "").int_at("retried") == 1
    expect verdicts("spec_id = 2 and id = 1") == "pending" and both_lists() == ("b c", "")
    wait_out_the_delays()
    expect come_to_be("given_up", "id = 1")
    expect tries_of("a") == 12 and both_lists() == ("a b c", "")
  })
}

test "only an engineer writes a program off, from the report, and with a reason" {
  with_server(() => {
    write_off_a()
    sam = add_account("sam", "staff")
    before = saved_rows()
    expect [1, 4, 99].map(id => write_off(id, "Other").status()) == [404, 404, 404]
    expect admin().post("/given-up/2/write-off", "\{}").status() == 400
    for reason in ["", "x".repeat(501), "a\0b"] { expect write_off(2, reason).status() == 400 }
    expect write_off(99, "").status() == 400 and write_off(2, client: sam).status() == 403
    expect saved_rows() == before and both_lists() == ("b c", "a")

    expect listed(sam.get("/written-off"), "reason") == "Tape lost"
    expect anonymous().get("/written-off").status() == 401
  })
}

test "a reason is counted in characters, and kept as it was sent" {
  with_given_up(() => {
    reason = each<Text>("x", " ", "📼".repeat(500), `'); "{lost}" \`)
    expect write_off(1, reason).status() == 200
    expect listed(admin().get("/written-off"), "reason") == reason
  })
}

test "what's written off is listed by id, in pages" {
  with_server(() => {
    lose_recordings()
    expect [3, 1].map(id => write_off(id).status()) == [200, 200]
    first = admin().get("/written-off?limit=1")
    second = admin().get("/written-off?limit=1&after={first.text_at("next")}")
    expect listed(first, "reference") == "a" and listed(second, "reference") == "c"
    expect next_of(second) is none and admin().get("/written-off?sort=title").status() == 400
  })
}

test "a write-off outlasts a spec that doesn't requeue its program, and a withdrawal" {
  with_server(() => {
    write_off_a()
    enter_and_withdraw_house()
    expect both_lists() == ("b c", "a")
    expect verdicts("id = 1 and spec_id >= 2") == "given_up given_up given_up"
  })
}

test "a spec requeues a written-off program like any other, and that ends the write-off for good" {
  with_server(() => {
    write_off_a()
    Peers.answer("a", "", status: 404, delay: 1s)
    expect preview_spec("-23", "1").int_at("new_measurements") == 3 and both_lists() == ("b c", "a")
    expect enter_spec("-23", "1").int_at("requeued") == 3
    if each(false, true) { expect withdraw(3).int_at("cancelled") == 0 }
    expect verdicts("id = 1") == "pending" and both_lists() == ("", "")
    wait_out_the_delays()
    expect come_to_be("given_up given_up given_up compliant") and both_lists() == ("a b c", "")
  })
}

test "of two write-offs and a retry of all that arrive together, just one gets the program" {
  with_given_up(() => {
    replies = simulate(only: [], () => tasks.map_index(3, at => {
      if at == 2 { admin().post("/given-up/retry", "") } else { write_off(2, "Reason {at}") }
    }))

    shown = (verdicts(), listed(admin().get("/written-off"), "reason"))
    expect shown == match (replies[0].status(), replies[1].status(), replies[2].int_at("retried")) {
      (200, 404, 2) => ("pending given_up pending", "Reason 0")
      (404, 200, 2) => ("pending given_up pending", "Reason 1")
      (404, 404, 3) => ("pending pending pending", "")
      else => panic("two of them got it, or none did")
    }

    check_two_lists()
  })
}

test "a write-off that races a retry by id, or a spec that requeues it, can't keep a program out" {
  with_given_up(() => {
    (path, body) = each<(Str, Text)>(("/given-up/2/retry", ""), ("/specs", spec_body("-30", "1")))
    replies = simulate(only: [], () => tasks.map_index(2, at => {
      if at == 0 { write_off(2) } else { admin().post(path, body) }
    }))

    expect replies[0].status() is 200 | 404 and replies[1].status() is 200 | 201
    expect verdicts("id = 2") == "pending" and both_lists().1 == ""
    check_two_lists()
  })
}

test "whatever fails, a program is in one list, and a write-off that's sent again gets its reply" {
  set_time_limit(5m)
  with_given_up(() => {
    client = admin().with_header("idempotency-key", "k")
    first = simulate(() => write_off(2, client: client))
    expect becomes_true(2m, () => admin().get("/specs").end is :status(200))
    expect both_lists() == ("p1 p3", "p2")
      or first.end is not :status(200) and both_lists() == ("p1 p2 p3", "")

    expect becomes_true(2m, () => write_off(2, client: client).end is :status(200))
    expect both_lists() == ("p1 p3", "p2") and Peers.orders.is_empty()
  })
}
