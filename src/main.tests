// These tests run the real server beside an empty database, on a simulated network and clock.
import tasks
import server/db { Db }
import server/scenarios {
  Peers, Reply, TestClient, anonymous, becomes_true, checkpoint, kill, set_peer, start, wait,
}
import server/test_db
import ./model { Archive, Band, Sound, in_units }
import ./scenes/helpers/archives {
  add_abc, add_and_tighten, enter_and_withdraw_house, enter_typo, give_up_on_poem, lose_recordings,
  make_typo, requeue_poem, tighten, usual_start, with_given_up, write_off_a,
}
import ./scenes/helpers/requests {
  add_account, add_items, admin, both_lists, check_two_lists, come_to_be, counts_under, enter_spec,
  fields_of, find, item, lines_of, listed, next_of, preview_spec, reading, references, rulings_on,
  saved_rows, spec_body, valid_body, verdicts, with_token, withdraw, write_off,
}

with main

// ## Reports

test "what's given up is reported, and an engineer can have it tried again" {
  with_server(() => {
    give_up_on_poem()
    _ = add_items([item("news", "-23.5")])
    (sam, eve) = (add_account("sam", "staff"), add_account("eve", "engineer"))
    expect listed(sam.get("/given-up"), "reference") == "poem"
    expect listed(sam.get("/given-up"), "last_error") == "the meter answered 500"
    expect anonymous().get("/given-up").status() == 401

    path = each("/given-up/1/retry", "/given-up/retry")
    expect sam.post(path, "").status() == 403
    expect eve.post("/given-up/2/retry", "").status() == 404
    Peers.answer("poem", "", status: 500, delay: 5s)
    expect eve.post(path, "").int_at("retried") == 1
    expect verdicts() == "pending compliant" and listed(sam.get("/given-up"), "id") == ""
    expect eve.post("/given-up/retry", "").int_at("retried") == 0

    // It has a fresh set of tries, so one more failure isn't the end.
    expect come_to_be("failed compliant")
    Peers.answer("poem", reading("-24.5"))
    restart_after(1m)
    expect come_to_be("compliant compliant")
  })
}

test "a retry takes the items that it's asked for, and reopens no settled verdict" {
  with_server(() => {
    for reference in ["poem", "drama", "ode"] { Peers.answer(reference, "", status: 500) }
    _ = enter_spec("-23")
    _ = add_items([item("poem", "-24.5"), item("drama", "-22.5"), item("ode", "-24.5")])
    _ = enter_spec("-24")
    wait_out_the_delays()
    expect come_to_be("given_up given_up given_up")
    for reference in ["poem", "drama", "ode"] { Peers.answer(reference, reading("-24"), delay: 5s) }

    expect admin().post("/given-up/2/retry", "").int_at("retried") == 1
    expect verdicts() == "given_up pending given_up"
    expect verdicts("spec_id = 1") == "noncompliant compliant noncompliant"
    expect come_to_be("given_up compliant given_up")
    expect listed(admin().get("/given-up"), "reference") == "poem ode"
    expect [tries_of("poem"), tries_of("drama"), tries_of("ode")] == [6, 7, 6]

    expect admin().post("/given-up/retry", "").int_at("retried") == 2
    expect verdicts() == "pending compliant pending"
    expect come_to_be("compliant compliant compliant")
    expect verdicts("spec_id = 1") == "noncompliant compliant noncompliant"
    expect [tries_of("poem"), tries_of("drama"), tries_of("ode")] == [7, 7, 7]
  })
}

test "an item that's between tries isn't reported, and no retry or change resets its tries" {
  with_server(() => {
    Peers.answer("poem", "", status: 500)
    requeue_poem()
    expect come_to_be("failed")
    expect listed(admin().get("/given-up"), "reference") == ""
    expect admin().post("/given-up/1/retry", "").status() == 404
    expect admin().post("/given-up/retry", "").int_at("retried") == 0
    expect enter_spec("-23").int_at("requeued") == 1
    expect verdicts("spec_id >= 2") == "failed failed"

    wait_out_the_delays()
    expect come_to_be("given_up given_up", "spec_id >= 2") and tries_of("poem") == 6
  })
}

test "two retries and a change that arrive together queue each item once" {
  with_given_up(() => {
    replies = simulate(only: [], () => tasks.map_index(3, at => match at {
      0 => admin().post("/given-up/2/retry", "")
      1 => admin().post("/given-up/retry", "")
      else => enter_spec("-30")
    }))

    expect replies[0].status() is 200 | 404 and replies[2].int_at("requeued") == 3
    retried = replies[1].int_at("retried") + if replies[0].status() == 200 { 1 } else { 0 }
    expect retried is 0 | 1 | 3
    expect verdicts("spec_id >= 1") == "pending pending pending pending pending pending"

    // Queuing one a second time would have moved its key again.
    expect test_db.rows("select id from item where times_queued = 1").size == 3
    wait(2s)
    expect [tries_of("p1"), tries_of("p2"), tries_of("p3")] == [1, 1, 1]
  })
}

// ## Previews

test "a preview changes nothing, and gives the numbers that entering the spec then does" {
  with_server(() => {
    tighten()
    wait(2s)
    before = saved_rows()
    previewed = preview_spec("-32", "0.5")
    expect previewed.status() == 200 and previewed.int_at("requeued") == 3
    expect previewed.int_at("new_measurements") == 2 and previewed.int_at("would_pass") == 1
    expect previewed.json_at("verdicts")
      == `{"compliant":0,"noncompliant":1,"pending":3,"failed":0,"given_up":0,"cancelled":0}`
    wait(2s)
    expect saved_rows() == before and listed(admin().get("/specs"), "id") == "2 1"
    expect Peers.orders.map(order => order.text_at("reference")) == ["a"]

    entered = enter_typo()
    expect entered.int_at("id") == 3 and entered.int_at("requeued") == 3
    expect counts_under(3) == previewed.json_at("verdicts")
  })
}

test "before there's a spec, a preview is all zeros" {
  with_server(() => {
    previewed = preview_spec("-23", "1")
    expect previewed.int_at(each("requeued", "new_measurements", "would_pass")) == 0
    expect previewed.json_at("verdicts")
      == `{"compliant":0,"noncompliant":0,"pending":0,"failed":0,"given_up":0,"cancelled":0}`
  })
}

test "a preview is for engineers, and refuses what entering a spec does" {
  with_server(() => {
    expect preview_spec("-23", "1", client: add_account("sam", "staff")).status() == 403
    expect preview_spec("-23", "1", client: add_account("eve", "engineer")).status() == 200
    for body in [
      spec_body("-23.005", "1"),
      spec_body("-23", "-1"),
      spec_body("-23", "1", name: ""),
    ] {
      refused = admin().post("/specs/preview", body)
      expect refused.status() == 400 and refused.body == admin().post("/specs", body).body
    }
  })
}

test "a preview that races a change sees the archive before it or after it" {
  with_server(() => {
    tighten()
    replies = simulate(only: [], () => tasks.map_index(2, at => {
      if at == 0 { enter_typo() } else { preview_spec("-32", "0.5") }
    }))

    expect (replies[1].int_at("requeued"), replies[1].int_at("new_measurements")) is (3, 2) | (0, 0)
    expect replies[1].json_at("verdicts") == counts_under(3)
  })
}

// ## Withdrawals

test "a withdrawal restores the last spec, and cancels what only the mistake wanted" {
  with_server(() => {
    Peers.answer("a", reading("-22.6", "-3"), delay: 10s)
    make_typo()
    expect withdraw(3, add_account("sam", "staff")).status() == 403
    entry = withdraw(3, add_account("eve", "engineer"))
    expect entry.status() == 201
    expect fields_of(entry, ["id", "name", "restores", "withdrawn", "requeued", "cancelled"])
      == `4 "Tighter" 2 false 0 2`
    expect entry.json_at("limits") == admin().get("/specs/2").json_at("spec.limits")
    expect listed(admin().get("/specs"), "withdrawn") == "false true false false"
    expect fields_of(admin().get("/specs/3"), ["spec.withdrawn", "spec.restores"]) == "true null"

    expect verdicts() == "pending compliant noncompliant noncompliant"
    expect references("was_requeued") == ""
    expect verdicts("spec_id = 3") == "pending cancelled noncompliant cancelled"
    expect counts_under(3)
      == `{"compliant":0,"noncompliant":1,"pending":1,"failed":0,"given_up":0,"cancelled":2}`
    expect come_to_be("compliant noncompliant compliant", `reference = "a" and spec_id >= 2`)
  })
}

test "what was measured, added or failed under the mistake stays so" {
  with_server(() => {
    Peers.answer("b", reading("-22.2", "-3"))
    Peers.answer("d", "", status: 500)
    make_typo()
    expect come_to_be("pending noncompliant noncompliant failed")
    _ = add_items([item("e", "-23", "-3")])
    expect withdraw(3).int_at("cancelled") == 0
    expect verdicts() == "pending noncompliant noncompliant failed compliant"
    expect verdicts("spec_id = 2") == "pending compliant noncompliant noncompliant"
  })
}

test "what was given up isn't cancelled, even once a retry or a change has queued it again" {
  with_server(() => {
    Peers.answer("b", reading("-22.2", "-3"))
    Peers.answer("d", "", status: 500)
    make_typo()
    wait_out_the_delays()
    expect come_to_be("given_up", `reference = "d"`)
    Peers.answers.clear()
    (path, body, last_mistake, expected) = each<(Str, Text, Int, Str)>(
      ("/specs/preview", spec_body("-40", "1"), 3, "given_up"),
      ("/given-up/4/retry", "", 3, "pending"),
      ("/specs", spec_body("-40", "1"), 4, "pending"),
    )

    expect admin().post(path, body).status() is 200 | 201
    expect withdraw(last_mistake).int_at("cancelled") == 0
    if last_mistake == 4 { expect withdraw(5).int_at("cancelled") == 0 }
    expect verdicts() == "pending noncompliant noncompliant {expected}"
  })
}

test "an answer to a cancelled measurement is ignored, good or bad" {
  with_server(() => {
    Peers.answer("b", reading("-24", "-3"), status: each(200, 500), delay: 10s)
    make_typo()
    wait(2s)
    _ = withdraw(3)
    before = saved_rows()
    since = checkpoint()
    wait(2m)
    expect saved_rows() == before and tries_of("b") == 1 and not since.was_logged("rule")
  })
}

test "it's ignored even if the item has been queued again, and the next try has a new key" {
  with_server(() => {
    Peers.answer("b", reading("-24", "-3"), status: each(200, 500), delay: 10s)
    make_typo()
    wait(2s)
    _ = withdraw(3)
    Peers.answer("b", reading("-23.1", "-3"), delay: 10s)
    expect enter_spec("-24", "0.5").int_at("requeued") == 2
    expect references("was_requeued") == "a b"

    wait(10s)
    expect verdicts(`reference = "b" and loudness = -23`) == "pending"
    expect keys_for("b") is [first, second] and first != second
    expect come_to_be("cancelled compliant noncompliant", `reference = "b" and spec_id >= 3`)
    expect references("loudness = -23.1") == "b"
  })
}

test "an answer that arrives with the withdrawal is either saved or cancelled, and never both" {
  with_server(() => {
    status = each(200, 500)
    Peers.answer("b", reading("-22.2", "-3"), status: status, delay: 2s)
    make_typo()
    expect becomes_true(5s, () => tries_of("b") == 1)
    asked =
      Peers.orders.first_where(order => order.text_at("reference") == "b") else panic("it was")
    cancelled = simulate(only: [], () => {
      wait(asked.at + 2s - Clock.now())
      withdraw(3).int_at("cancelled")
    })

    wait(5s)
    saved = if status == 200 { "noncompliant noncompliant" } else { "failed failed" }
    expect verdicts(`reference = "b" and spec_id >= 3`)
      == if cancelled == 2 { "cancelled compliant" } else { saved }
  })
}

test "withdrawing a restoring entry goes a step further back, until there's no further" {
  with_server(() => {
    make_typo()
    _ = withdraw(3)
    expect fields_of(withdraw(4), ["id", "name", "restores", "cancelled"]) == `5 "R 128" 1 1`
    expect listed(admin().get("/specs"), "withdrawn") == "false true true true false"
    expect verdicts(`reference = "a" and spec_id >= 1`)
      == "compliant cancelled cancelled cancelled compliant"
    expect [5, 3, 1, 9].map(id => withdraw(id).status()) == [409, 409, 409, 404]
    expect enter_spec("-23").int_at("id") == 6
  })
}

test "of two withdrawals and a change that arrive together, one withdrawal at most is made" {
  with_server(() => {
    make_typo()
    replies = simulate(only: [], () => tasks.map_index(4, at => match at {
      0 => enter_spec("-32", "0.5")
      1 => add_items([item("e", "-32", "-3")])
      else => withdraw(3)
    }))

    expect replies[0].status() == 201 and replies[1].status() == 201
    statuses = [replies[2].status(), replies[3].status()].sorted()
    if replies[0].int_at("id") == 4 {
      expect statuses == [409, 409] and references(`spec_id = 3 and verdict = "cancelled"`) == ""
    } else {
      expect statuses == [201, 409] and references(`spec_id = 3 and verdict = "cancelled"`) == "b d"
    }

    expect verdicts("id <= 4") == "pending pending noncompliant pending"
    expect references("id > 4") == "e"
  })
}

test "whatever fails, a withdrawal happens whole or not at all, and once if it's sent again" {
  set_time_limit(5m)
  with_server(() => {
    make_typo()
    client = admin().with_header("idempotency-key", "k")
    _ = simulate(() => withdraw(3, client))
    expect becomes_true(2m, () => admin().get("/specs").end is :status(200))
    shown = rulings_on(find("spec_id >= 3 and id > 1"))
    whole: List<Text> = if shown.has("c 4 noncompliant") {
      [
        "b 3 cancelled", "b 4 compliant", "c 3 noncompliant", "c 4 noncompliant", "d 3 cancelled",
        "d 4 noncompliant",
      ]
    } else {
      ["b 3 pending", "c 3 noncompliant", "d 3 pending"]
    }

    // A fault may have failed a try at the meter first, and that measurement goes on.
    failed = shown.filter(line => line.ends_with(" 3 failed")).map(line => copy line[..1])
    expect shown
      == whole.map(line => if failed.has(line[..1]) { "{line[..3]} failed" } else { copy line })

    expect becomes_true(2m, () => withdraw(3, client).end is :status(201))
    cancelled = find(`spec_id = 3 and verdict = "cancelled"`).int_at("items.size")
    expect fields_of(withdraw(3, client), ["id", "cancelled"]) == "4 {cancelled}"
    expect enter_spec("-23").int_at("id") == 5
  })
}

// ## Write-offs

test "a write-off moves a program from the report to its own list, and no search can tell" {
  with_server(() => {
    lose_recordings()
    reported = admin().get("/given-up").json_at("items.0")
    before = find("spec_id >= 1").body
    reply = write_off(1, client: add_account("eve", "engineer"))
    expect reply.status() == 200 and reply.body == `{"written_off":1}`

    expect both_lists() == ("b c", "a")
    expect reported.contains(`"last_error":"the meter answered 404"`)
    expect admin().get("/written-off").json_at("items.0")
      == reported.trim_suffix("}") + `,"reason":"Tape lost"}`
    expect counts_under(2)
      == `{"compliant":1,"noncompliant":0,"pending":0,"failed":0,"given_up":3,"cancelled":0}`
    expect references(`verdict = "given_up"`) == "a b c" and find("spec_id >= 1").body == before
  })
}

test "a retry of all neither queues nor counts what's written off" {
  with_server(() => {
    write_off_a()
    for name in ["b", "c"] { Peers.answer(name, reading("-22.6", "-3")) }
    expect admin().post("/given-up/retry", "").int_at("retried") == 2
    expect come_to_be("given_up compliant compliant compliant", "spec_id = 2")
    expect admin().post("/given-up/retry", "").int_at("retried") == 0
    restart_after(100h)
    wait(30s)
    expect tries_of("a") == 6 and both_lists() == ("", "a")
  })
}

test "a retry by its id queues a program that's written off, and ends the write-off" {
  with_server(() => {
    write_off_a()
    Peers.answer("a", "", status: 404, delay: 1s)
    expect admin().post("/given-up/1/retry", "").int_at("retried") == 1
    expect verdicts("spec_id = 2 and id = 1") == "pending" and both_lists() == ("b c", "")
    wait_out_the_delays()
    expect come_to_be("given_up", "id = 1")
    expect tries_of("a") == 12 and both_lists() == ("a b c", "")
  })
}

test "only an engineer writes a program off, from the report, and with a reason" {
  with_server(() => {
    write_off_a()
    sam = add_account("sam", "staff")
    before = saved_rows()
    expect [1, 4, 99].map(id => write_off(id, "Other").status()) == [404, 404, 404]
    expect admin().post("/given-up/2/write-off", "\{}").status() == 400
    for reason in ["", "x".repeat(501), "a\0b"] { expect write_off(2, reason).status() == 400 }
    expect write_off(99, "").status() == 400 and write_off(2, client: sam).status() == 403
    expect saved_rows() == before and both_lists() == ("b c", "a")

    expect listed(sam.get("/written-off"), "reason") == "Tape lost"
    expect anonymous().get("/written-off").status() == 401
  })
}

test "a reason is counted in characters, and kept as it was sent" {
  with_given_up(() => {
    reason = each<Text>("x", " ", "📼".repeat(500), `'); "{lost}" \`)
    expect write_off(1, reason).status() == 200
    expect listed(admin().get("/written-off"), "reason") == reason
  })
}

test "what's written off is listed by id, in pages" {
  with_server(() => {
    lose_recordings()
    expect [3, 1].map(id => write_off(id).status()) == [200, 200]
    first = admin().get("/written-off?limit=1")
    second = admin().get("/written-off?limit=1&after={first.text_at("next")}")
    expect listed(first, "reference") == "a" and listed(second, "reference") == "c"
    expect next_of(second) is none and admin().get("/written-off?sort=title").status() == 400
  })
}

test "a write-off outlasts a spec that doesn't requeue its program, and a withdrawal" {
  with_server(() => {
    write_off_a()
    enter_and_withdraw_house()
    expect both_lists() == ("b c", "a")
    expect verdicts("id = 1 and spec_id >= 2") == "given_up given_up given_up"
  })
}

test "a spec requeues a written-off program like any other, and that ends the write-off for good" {
  with_server(() => {
    write_off_a()
    Peers.answer("a", "", status: 404, delay: 1s)
    expect preview_spec("-23", "1").int_at("new_measurements") == 3 and both_lists() == ("b c", "a")
    expect enter_spec("-23", "1").int_at("requeued") == 3
    if each(false, true) { expect withdraw(3).int_at("cancelled") == 0 }
    expect verdicts("id = 1") == "pending" and both_lists() == ("", "")
    wait_out_the_delays()
    expect come_to_be("given_up given_up given_up compliant") and both_lists() == ("a b c", "")
  })
}

test "of two write-offs and a retry of all that arrive together, just one gets the program" {
  with_given_up(() => {
    replies = simulate(only: [], () => tasks.map_index(3, at => {
      if at == 2 { admin().post("/given-up/retry", "") } else { write_off(2, "Reason {at}") }
    }))

    shown = (verdicts(), listed(admin().get("/written-off"), "reason"))
    expect shown == match (replies[0].status(), replies[1].status(), replies[2].int_at("retried")) {
      (200, 404, 2) => ("pending given_up pending", "Reason 0")
      (404, 200, 2) => ("pending given_up pending", "Reason 1")
      (404, 404, 3) => ("pending pending pending", "")
      else => panic("two of them got it, or none did")
    }

    check_two_lists()
  })
}

test "a write-off that races a retry by id, or a spec that requeues it, can't keep a program out" {
  with_given_up(() => {
    (path, body) = each<(Str, Text)>(("/given-up/2/retry", ""), ("/specs", spec_body("-30", "1")))
    replies = simulate(only: [], () => tasks.map_index(2, at => {
      if at == 0 { write_off(2) } else { admin().post(path, body) }
    }))

    expect replies[0].status() is 200 | 404 and replies[1].status() is 200 | 201
    expect verdicts("id = 2") == "pending" and both_lists().1 == ""
    check_two_lists()
  })
}

test "whatever fails, a program is in one list, and a write-off that's sent again gets its reply" {
  set_time_limit(5m)
  with_given_up(() => {
    client = admin().with_header("idempotency-key", "k")
    first = simulate(() => write_off(2, client: client))
    expect becomes_true(2m, () => admin().get("/specs").end is :status(200))
    expect both_lists() == ("p1 p3", "p2")
      or first.end is not :status(200) and both_lists() == ("p1 p2 p3", "")

    expect becomes_true(2m, () => write_off(2, client: client).end is :status(200))
    expect both_lists() == ("p1 p3", "p2") and Peers.orders.is_empty()
  })
}

// ## Against a plain model

type Slot = Int where 0 <= it <= 3  // The server asks for four measurements at once.

type Action =
  | enter(Band)
  | withdraw
  | add(Sound)
  | measure([Sound?; 4])  // The meter's answer to each program, or none for a failure.
  | outage
  | retry(Slot)
  | retry_all
  | write_off(Slot, Loss)

type Loss = erased | mislaid

type Actions = List<Action> where it.size <= 10
type FewActions = List<Action> where it.size <= 5

fn enter_both(edit archive: Archive, band: Band) {
  (target, tolerance) = (in_units(band.target), in_units(band.tolerance))
  previewed = preview_spec(target, tolerance, in_units(band.ceiling))
  entered = enter_spec(target, tolerance, in_units(band.ceiling), name: band.name)
  queued_before = archive.queue_size()
  expect entered.int_at("requeued") == archive.enter(band)
  expect previewed.int_at("requeued") == entered.int_at("requeued")
  expect previewed.json_at("verdicts") == counts_under(entered.int_at("id"))
  expect previewed.int_at("new_measurements") == archive.queue_size() - queued_before
  expect previewed.int_at("would_pass") == archive.count_passing(band)
}

fn withdraw_both(edit archive: Archive) {
  reply = withdraw(archive.id_in_force())
  if archive.withdraw() is some(cancelled) {
    expect reply.int_at("cancelled") == cancelled and reply.int_at("id") == archive.id_in_force()
  } else {
    expect reply.status() == 409
  }

  page = admin().get("/specs")
  expect archive.history() == List.filled_by(page.int_at("items.size"), at => {
    fields_of(page, ["items.{at}.withdrawn", "items.{at}.restores"])
  })

  for band in Band.all {
    named = find("spec_name = '{band.name}'")
    if archive.standing_ids(band) is [id] {
      expect named.body == find("spec_id = {id}").body
      expect find("spec_name = '{band.name}' or spec_id = 2").body
        == find("spec_id in ({id}, 2)").body
    } else {
      expect named.status() == 400
    }
  }
}

fn add_both(edit archive: Archive, sound: Sound) {
  new = item("p{archive.size()}", in_units(sound.loudness), in_units(sound.peak))
  expect add_items([new]).status() == 201
  archive.add(sound)
}

// Each program in the queue gets one try. At other times the meter keeps its callers waiting, and
// the next restart cuts those tries short.
fn measure_both(edit archive: Archive, answers: [Sound?; 4]) {
  kill()
  wait(5h)
  var due = List<Text>()
  for at in 0..archive.size() {
    if archive.measure(at, answers[at]) { due.push("p{at}") }
    if answers[at] is some(sound) {
      Peers.answer("p{at}", reading(in_units(sound.loudness), in_units(sound.peak)))
    } else {
      Peers.answer("p{at}", "", status: 500)
    }
  }

  Peers.orders.clear()
  start([])
  wait(2s)
  expect Peers.orders.map(order => order.text_at("reference")).sorted() == due
  Peers.answers.clear()
}

fn results() -> List<Text> {
  lines_of(find("spec_id >= 1"), ["id", "spec_id", "verdict", "was_requeued", "reading.loudness"])
}

fn play(edit archive: Archive, action: Action) {
  match action {
    :enter(band) => enter_both(edit archive, band)
    :withdraw => withdraw_both(edit archive)
    :add(sound) => if archive.size() < 4 { add_both(edit archive, sound) }
    :measure(answers) => measure_both(edit archive, answers)
    :outage => for _ in 0..6 { measure_both(edit archive, [none; 4]) }
    :retry(at) => {
      status = admin().post("/given-up/{at + 1}/retry", "").status()
      expect status == if archive.retry(at) { 200 } else { 404 }
    }
    :retry_all => {
      retried = admin().post("/given-up/retry", "").int_at("retried")
      expect retried == archive.retry_all()
    }
    :write_off(at, loss) => {
      status = write_off(at + 1, loss.name).status()
      expect status == if archive.write_off(at, loss.name) { 200 } else { 404 }
    }
  }

  expect results() == archive.results()
  expect listed(admin().get("/given-up"), "id")
    == archive.reported().map(at => "{at + 1}").join(" ")
  expect lines_of(admin().get("/written-off"), ["id", "reason"]) == archive.written_off()
  check_two_lists()
}

fn play_all(actions: [Action]) {
  with_server(() => {
    var archive = Archive()
    opening: [Action] = [:enter(:house), :add(:loud), :add(:soft), :add(:faint), :enter(:quiet)]
    for action in opening + actions { play(edit archive, action) }
  })
}

test "the server agrees with a plain model, whatever happens in whatever order" (actions: Actions) {
  set_time_limit(5m)
  play_all(actions)
}

// Drawn actions seldom withdraw an entry that restores one which restores another.
test "it agrees when a spec is restored twice, whatever happened under the mistakes" {
  set_time_limit(5m)
  meanwhile = each<List<Action>>(
    [],
    [:add(:near_edge)],
    [:measure([Sound.faint, none, Sound.loud, none])],
    [:outage, :retry(2)],
    [:outage, :enter(:house), :withdraw],
    [:outage, :retry_all, :measure([Sound.soft; 4])],
  )

  again: List<Action> = [:withdraw, :enter(:wide), :withdraw, :withdraw, :withdraw]
  play_all([Action.enter(:wide)] + meanwhile + again)
}

// Drawn actions seldom write off a program that's given up, and then go on to much else.
test "it agrees on whatever follows a write-off" (actions: FewActions) {
  set_time_limit(5m)
  opening: List<Action> = [:outage, :write_off(0, :erased), :write_off(1, :mislaid)]
  play_all(opening + actions)
}

// ## Searches that are under way

// `rest` is each result after the first page, as its id and its spec, when those were last read.
data OpenSearch { filter: Text, more: Text, rest: List<Text> = [] }

// Whatever was still to come still is, in the same order. Anything else is under `new_spec`.
fn OpenSearch.check_rest(edit self, new_spec: Int) {
  now = lines_of(find(@filter, @more), ["id", "spec_id"])
  expect now.filter(line => not line.ends_with(" {new_spec}")) == @rest
  @rest = now
}

// What specs and their measurements do. A retry may move a result, so that's left out.
type Recheck = enter(Band) | withdraw | measure([Sound?; 4]) | outage
type Rechecks = List<Recheck> where it.size <= 6

fn check_open_searches(earlier: [Action], rechecks: [Recheck]) {
  with_server(() => {
    var archive = Archive()
    opening: [Action] = [:enter(:house), :add(:loud), :add(:soft), :add(:faint), :enter(:quiet)]
    for action in opening + earlier { play(edit archive, action) }

    // So may a measurement that's already waiting.
    if archive.queue_size() > 0 { play(edit archive, :outage) }

    var searches = List<OpenSearch>()
    for filter in ["", "spec_id = 1", "spec_id in (1, 2)", "spec_id >= 1"] {
      for sort in ["verdict", "-verdict", "loudness", "-measured_on,verdict"] {
        more = "&sort={sort}&after={find(filter, "&sort={sort}&limit=1").text_at("next")}"
        rest = lines_of(find(filter, more), ["id", "spec_id"])
        searches.push(OpenSearch { filter, more, rest })
      }
    }

    for step in rechecks {
      next_id = archive.id_in_force() + 1
      play(edit archive, match step {
        :enter(band) => :enter(band)
        :withdraw => :withdraw
        :measure(answers) => :measure(answers)
        :outage => :outage
      })

      for edit open in searches { open.check_rest(new_spec: next_id) }
    }
  })
}

test "no spec or withdrawal moves a result in any search, and nor does what it has measured" (
  earlier: FewActions,
  rechecks: Rechecks,
) {
  set_time_limit(5m)
  check_open_searches(earlier, rechecks)
}

// Drawn steps seldom give a program up twice, or cancel it under a spec that a search has taken in.
test "that holds under the specs that a search takes in, however their measurements end" {
  set_time_limit(5m)
  earlier = each<List<Action>>([], [:outage, :enter(:house)], [:measure([Sound.loud; 4])])
  ending = each<Recheck>(:withdraw, :outage, :measure([Sound.soft, none, Sound.loud, none]))
  last: Recheck = :measure([Sound.faint, Sound.loud, Sound.soft, none])
  check_open_searches(earlier, [:enter(:wide), :enter(:wide), ending, :enter(:streaming), last])
}
