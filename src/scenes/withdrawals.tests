// Withdrawing a spec, and which measurements that cancels.
import tasks
import server/scenarios { Peers, becomes_true, checkpoint, wait }
import /src/main { keys_for, tries_of, wait_out_the_delays, with_server }
import ./helpers/archives { make_typo }
import ./helpers/requests {
  add_account, add_items, admin, come_to_be, counts_under, enter_spec, fields_of, find, item,
  listed, reading, references, rulings_on, saved_rows, spec_body, verdicts, withdraw,
}

with main

test "a withdrawal restores the last spec, and cancels what only the mistake wanted" {
  with_server(() => {
    Peers.answer("a", reading("-22.6", "-3"), delay: 10s)
    make_typo()
    expect withdraw(3, add_account("sam", "staff")).status() == 403
    entry = withdraw(3, add_account("eve", "engineer"))
    expect entry.status() == 201
    expect fields_of(entry, ["id", "name", "restores", "withdrawn", "requeued", "cancelled"])
      == `4 "Tighter" 2 false 0 2`
    expect entry.json_at("limits") == admin().get("/specs/2").json_at("spec.limits")
    expect listed(admin().get("/specs"), "withdrawn") == "false true false false"
    expect fields_of(admin().get("/specs/3"), ["spec.withdrawn", "spec.restores"]) == "true null"

    expect verdicts() == "pending compliant noncompliant noncompliant"
    expect references("was_requeued") == ""
    expect verdicts("spec_id = 3") == "pending cancelled noncompliant cancelled"
    expect counts_under(3)
      == `{"compliant":0,"noncompliant":1,"pending":1,"failed":0,"given_up":0,"cancelled":2}`
    expect come_to_be("compliant noncompliant compliant", `reference = "a" and spec_id >= 2`)
  })
}

test "a withdrawal keeps what was measured, added or failed under the withdrawn spec" {
  with_server(() => {
    Peers.answer("b", reading("-22.2", "-3"))
    Peers.answer("d", "", status: 500)
    make_typo()
    expect come_to_be("pending noncompliant noncompliant failed")
    _ = add_items([item("e", "-23", "-3")])
    expect withdraw(3).int_at("cancelled") == 0
    expect verdicts() == "pending noncompliant noncompliant failed compliant"
    expect verdicts("spec_id = 2") == "pending compliant noncompliant noncompliant"
  })
}

test "what was given up isn't cancelled, even once a retry or a change has queued it again" {
  with_server(() => {
    Peers.answer("b", reading("-22.2", "-3"))
    Peers.answer("d", "", status: 500)
    make_typo()
    wait_out_the_delays()
    expect come_to_be("given_up", `reference = "d"`)
    Peers.answers.clear()
    (path, body, last_mistake, expected) = each<(Str, Text, Int, Str)>(
      ("/specs/preview", spec_body("-40", "1"), 3, "given_up"),
      ("/given-up/4/retry", "", 3, "pending"),
      ("/specs", spec_body("-40", "1"), 4, "pending"),
    )

    expect admin().post(path, body).status() is 200 | 201
    expect withdraw(last_mistake).int_at("cancelled") == 0
    if last_mistake == 4 { expect withdraw(5).int_at("cancelled") == 0 }
    expect verdicts() == "pending noncompliant noncompliant {expected}"
  })
}

test "an answer to a cancelled measurement is ignored, good or bad" {
  with_server(() => {
    Peers.answer("b", reading("-24", "-3"), status: each(200, 500), delay: 10s)
    make_typo()
    wait(2s)
    _ = withdraw(3)
    before = saved_rows()
    since = checkpoint()
    wait(2m)
    expect saved_rows() == before and tries_of("b") == 1 and not since.was_logged("rule")
  })
}

test "a cancelled measurement's answer is ignored once its item is queued again, with a new key" {
  with_server(() => {
    Peers.answer("b", reading("-24", "-3"), status: each(200, 500), delay: 10s)
    make_typo()
    wait(2s)
    _ = withdraw(3)
    Peers.answer("b", reading("-23.1", "-3"), delay: 10s)
    expect enter_spec("-24", "0.5").int_at("requeued") == 2
    expect references("was_requeued") == "a b"

    wait(10s)
    expect verdicts(`reference = "b" and loudness = -23`) == "pending"
    expect keys_for("b") is [first, second] and first != second
    expect come_to_be("cancelled compliant noncompliant", `reference = "b" and spec_id >= 3`)
    expect references("loudness = -23.1") == "b"
  })
}

test "an answer that arrives with the withdrawal is either saved or cancelled, and never both" {
  with_server(() => {
    status = each(200, 500)
    Peers.answer("b", reading("-22.2", "-3"), status: status, delay: 2s)
    make_typo()
    expect becomes_true(5s, () => tries_of("b") == 1)
    asked =
      Peers.orders.first_where(order => order.text_at("reference") == "b") else panic("it was")
    cancelled = simulate(only: [], () => {
      wait(asked.at + 2s - Clock.now())
      withdraw(3).int_at("cancelled")
    })

    wait(5s)
    saved = if status == 200 { "noncompliant noncompliant" } else { "failed failed" }
    expect verdicts(`reference = "b" and spec_id >= 3`)
      == if cancelled == 2 { "cancelled compliant" } else { saved }
  })
}

test "withdrawing a restoring entry goes a step further back, until there's no further" {
  with_server(() => {
    make_typo()
    _ = withdraw(3)
    expect fields_of(withdraw(4), ["id", "name", "restores", "cancelled"]) == `5 "R 128" 1 1`
    expect listed(admin().get("/specs"), "withdrawn") == "false true true true false"
    expect verdicts(`reference = "a" and spec_id >= 1`)
      == "compliant cancelled cancelled cancelled compliant"
    expect [5, 3, 1, 9].map(id => withdraw(id).status()) == [409, 409, 409, 404]
    expect enter_spec("-23").int_at("id") == 6
  })
}

test "of two withdrawals and a change that arrive together, one withdrawal at most is made" {
  with_server(() => {
    make_typo()
    replies = simulate(only: [], () => tasks.map_index(4, at => match at {
      0 => enter_spec("-32", "0.5")
      1 => add_items([item("e", "-32", "-3")])
      else => withdraw(3)
    }))

    expect replies[0].status() == 201 and replies[1].status() == 201
    statuses = [replies[2].status(), replies[3].status()].sorted()
    if replies[0].int_at("id") == 4 {
      expect statuses == [409, 409] and references(`spec_id = 3 and verdict = "cancelled"`) == ""
    } else {
      expect statuses == [201, 409] and references(`spec_id = 3 and verdict = "cancelled"`) == "b d"
    }

    expect verdicts("id <= 4") == "pending pending noncompliant pending"
    expect references("id > 4") == "e"
  })
}

test "whatever fails, a withdrawal happens whole or not at all, and once if it's sent again" {
  set_time_limit(5m)
  with_server(() => {
    make_typo()
    client = admin().with_header("idempotency-key", "k")
    _ = simulate(() => withdraw(3, client))
    expect becomes_true(2m, () => admin().get("/specs").end is :status(200))
    shown = rulings_on(find("spec_id >= 3 and id > 1"))
    whole: List<Text> = if shown.has("c 4 noncompliant") {
      [
        "b 3 cancelled", "b 4 compliant", "c 3 noncompliant", "c 4 noncompliant", "d 3 cancelled",
        "d 4 noncompliant",
      ]
    } else {
      ["b 3 pending", "c 3 noncompliant", "d 3 pending"]
    }

    // A fault may have failed a try at the meter first, and that measurement goes on.
    failed = shown.filter(line => line.ends_with(" 3 failed")).map(line => copy line[..1])
    expect shown
      == whole.map(line => if failed.has(line[..1]) { "{line[..3]} failed" } else { copy line })

    expect becomes_true(2m, () => withdraw(3, client).end is :status(201))
    cancelled = find(`spec_id = 3 and verdict = "cancelled"`).int_at("items.size")
    expect fields_of(withdraw(3, client), ["id", "cancelled"]) == "4 {cancelled}"
    expect enter_spec("-23").int_at("id") == 5
  })
}
