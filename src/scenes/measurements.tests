// What the meter is asked for, and what its answers and failures do.
import json
import server/scenarios { Peers, becomes_true, checkpoint, set_peer, wait }
import server/test_db
import /src/main {
  key_numbers, keys_for, restart_after, tries_of, wait_out_the_delays, with_server,
}
import ./helpers/archives { borderline, give_up_on_poem, requeue_poem, start_archive, tighten }
import ./helpers/requests {
  add_items, admin, come_to_be, enter_spec, find, item, lines_of, listed, reading, references,
  verdicts,
}

with main

test "only what's requeued is measured, once, and its new reading decides" {
  with_server(() => {
    Peers.answer("drama", reading("-23.2"))
    Peers.answer("poem", reading("-24.5", "0.3"), status: 201)
    _ = enter_spec("-23")
    _ = add_items([item("news", "-23.5"), item("drama", "-22.5"), item("poem", "-24.5")])
    _ = enter_spec("-24")
    expect come_to_be("compliant compliant noncompliant")
    expect references("measured_on = 2027-03-01 and loudness = -23.2") == "drama"
    expect verdicts("spec_id = 1") == "compliant compliant noncompliant"
    wait(1m)
    expect Peers.orders.map(order => order.text_at("reference")).sorted() == ["drama", "poem"]
  })
}

test "an answer that isn't a reading is a failure, and the next try can mend it" {
  with_server(() => {
    match each(0..5) {
      0 => Peers.answer("poem", reading("-24.5"), status: each(300, 404))
      1 => Peers.answer("poem", `{"loudness":-24.5}`)
      2 => Peers.answer("poem", reading("-24.505"))
      3 => Peers.answer("poem", reading("-24.5").replace("0.1", "-0.1"))
      else => set_peer("meter", :down)
    }

    requeue_poem()
    expect come_to_be("failed")
    Peers.answer("poem", reading("-24.5"))
    set_peer("meter", :ok)
    wait(1m)
    expect come_to_be("compliant")
  })
}

test "a reading that the meter says is another program's is a failure" {
  with_server(() => {
    for (name, more) in [
      ("a", `"reference":"a","range":7`),
      ("b", `"reference":"a"`),
      ("c", `"reference":null`),
      ("d", `"reference":4`),
    ] {
      Peers.answer(name, reading("-22.6", "-3").trim_suffix("}") + ",{more}}")
    }

    start_archive(borderline(["a", "b", "c", "d"]))
    tighten(requeues: 4)
    wait(2s)
    expect lines_of(find("spec_id = 2"), ["verdict", "reading.loudness"])
      == ["compliant -22.60", "failed -22.45", "compliant -22.60", "failed -22.45"]

    wait_out_the_delays()
    expect come_to_be("compliant given_up compliant given_up")
    expect tries_of("b") == 6 and Set.of(keys_for("b")).size == 6
    report = admin().get("/given-up")
    expect listed(report, "reference") == "b d"
    expect report.text_at("items.0.last_error").contains("the reference differs")
  })
}

// What an answer gives as its `reference`. `is_taken` says whether its reading should be saved.
table Label  | is_taken: Bool {
  missing    | true
  null       | true
  same       | true
  escaped    | true
  nested     | true
  other      | false
  empty      | false
  padded     | false
  upper_case | false
  unquoted   | false
  in_list    | false
  in_object  | false
  flag       | false
  twice      | false
}

// The fields to add to a reading of the program "1e2", which is also a number in JSON.
fn Label.fields(self, other: Str) -> Text {
  match self {
    :missing => ""
    :null => `"reference": null ,`
    :same => `"reference":"1e2",`
    :escaped => `"reference":"1\u00652",`
    :nested => `"tape":{"reference":"x"},"Reference":"x",`
    :other => "\"reference\":{json.quote(other)},"
    :empty => `"reference":"",`
    :padded => `"reference":"1e2 ",`
    :upper_case => `"reference":"1E2",`
    :unquoted => `"reference":1e2,`
    :in_list => `"reference":["1e2"],`
    :in_object => `"reference":{"reference":"1e2"},`
    :flag => `"reference":false,`
    :twice => `"reference":"1e2","reference":"x","reference":"1e2",`
  }
}

fn check_label(label: Label, other: Str) {
  with_server(() => {
    extra = "\"error\":{json.quote(other)},"
    Peers.answer("1e2", "\{{label.fields(other)}{extra}{reading("-22.6", "-3")[1..]}")
    start_archive(borderline(["1e2"]))
    tighten(requeues: 1)
    wait(2s)
    is_taken = label.is_taken or label == :other and other == "1e2"
    expect lines_of(find(""), ["verdict", "reading.loudness"])
      == [if is_taken { "compliant -22.60" } else { "failed -22.45" }]
  })
}

test "a reading is saved just if it names its own program or none, whatever else the answer has" (
  other: Text,
) {
  set_time_limit(5m)
  check_label(each(Label.all), other)
}

test "the delays between tries grow, and the sixth failure is the last" {
  with_server(() => {
    Peers.answer("poem", "", status: 500)
    requeue_poem()
    wait(2s)
    for tried, delay in [1m, 4m, 16m, 64m, 256m] {
      expect verdicts() == "failed"
      restart_after(delay - 10s)
      expect becomes_true(15s, () => Peers.orders.size == tried + 2)
      expect delay <= Peers.orders[tried + 1].at - Peers.orders[tried].at <= delay + 2s
      wait(1s)
    }

    restart_after(100h)
    wait(30s)
    expect verdicts() == "given_up" and Peers.orders.size == 6
  })
}

test "an item that was given up stays so under a lenient spec, until a change requeues it" {
  with_server(() => {
    give_up_on_poem()
    expect enter_spec("-24", "5").int_at("requeued") == 0
    expect verdicts("spec_id >= 2") == "given_up given_up"

    Peers.answer("poem", reading("-24.5"))
    expect enter_spec("-16").int_at("requeued") == 1
    expect come_to_be("compliant compliant noncompliant", "spec_id >= 2")
    expect key_numbers() == [1, 2, 3, 4, 5, 6, 7]
  })
}

test "when a change requeues what was given up, no spec still shows it as given up" {
  with_server(() => {
    give_up_on_poem()
    Peers.answer("poem", reading("-24.5"), delay: 5s)
    expect enter_spec("-16").int_at("requeued") == 1
    expect listed(admin().get("/given-up"), "reference") == ""
    expect verdicts("spec_id >= 1") == "noncompliant pending pending"
  })
}

test "one long measurement serves two changes, and each judges it by its own limits" {
  with_server(() => {
    Peers.answer("poem", reading("-24.5"), delay: 3m)
    requeue_poem()
    wait(5s)
    expect enter_spec("-23").int_at("requeued") == 1
    wait(3m)
    expect verdicts("spec_id >= 2") == "compliant noncompliant" and Peers.orders.size == 1
  })
}

test "two specs that wait for one measurement differ only if it's beyond the old uncertainty" {
  with_server(() => {
    (answer, expected) = each(
      ("-24.6", "noncompliant compliant compliant"),
      ("-25.5", "noncompliant noncompliant compliant"),
    )

    Peers.answer("poem", reading(answer), delay: 5s)
    requeue_poem()
    expect enter_spec("-24", "2").int_at("requeued") == 0
    expect verdicts("spec_id >= 1") == "noncompliant pending pending"
    expect come_to_be(expected, "spec_id >= 1")
    expect listed(find("spec_id >= 1"), "was_requeued") == "false true false"
    expect Peers.orders.size == 1
  })
}

test "a later measurement leaves settled verdicts alone, whichever they are" {
  with_server(() => {
    Peers.answer("poem", reading("-25.5"))
    Peers.answer("drama", reading("-23.5"))
    _ = enter_spec("-23")
    _ = add_items([item("poem", "-24.5"), item("drama", "-22.5")])
    _ = enter_spec("-24")
    expect come_to_be("noncompliant compliant")

    // These readings would turn both of spec 2's verdicts around.
    Peers.answer("poem", reading("-24"))
    Peers.answer("drama", reading("-26"))
    expect enter_spec("-26").int_at("requeued") == 2
    expect come_to_be("noncompliant compliant")
    expect verdicts("spec_id = 1") == "noncompliant compliant"
    expect verdicts("spec_id = 2") == "noncompliant compliant"
  })
}

test "a meter that never answers is a failure" {
  with_server(meter_timeout: 10s, () => {
    requeue_poem()
    expect come_to_be("failed")
  })
}

test "a try that a crash cuts short is made again in about five minutes, and doesn't count" {
  with_server(() => {
    requeue_poem()
    wait(2s)
    restart_after(4m)

    // The same lease keeps an answer from being asked for again while it waits for a long change.
    wait(10s)
    expect Peers.orders.size == 1
    expect becomes_true(1m, () => Peers.orders.size == 2)

    Peers.answer("poem", "", status: 500)
    restart_after(6m)
    wait_out_the_delays()
    expect come_to_be("given_up") and Peers.orders.size == 2 + 6
  })
}

test "the meter is asked for no more than its slots at once, and the rest get their turns" {
  with_server(() => {
    names = List.filled_by(6, at => "p{at}")
    for name in names { Peers.answer(name, reading("-24.5"), delay: 10s) }
    _ = enter_spec("-23")
    _ = add_items(names.map(name => item(name, "-24.5")))
    _ = enter_spec("-24")
    wait(5s)
    expect Peers.orders.size == 4
    expect come_to_be("", `verdict != "compliant"`) and Peers.orders.size == 6
  })
}

test "a measurement that's saved as the spec changes reaches both specs" {
  with_server(() => {
    Peers.answer("poem", reading("-24.5"), delay: 2s)
    requeue_poem()
    expect becomes_true(5s, () => Peers.orders.size == 1)
    simulate(only: [], () => {
      wait(Peers.orders[0].at + 2s - Clock.now())
      expect enter_spec("-24", "2").status() == 201
    })

    expect come_to_be("compliant compliant", "spec_id >= 2")
  })
}

test "whatever fails, a change happens whole, and its measurement isn't lost" {
  set_time_limit(5m)
  with_server(meter_timeout: 10s, () => {
    Peers.answer("poem", reading("-25.5"))
    _ = enter_spec("-23")
    _ = add_items([item("poem", "-24.5"), item("news", "-23.5")])
    client = admin().with_header("idempotency-key", "k")
    since = checkpoint()
    simulate(() => {
      _ = enter_spec("-24", client: client)
      wait(1s)
    })

    expect becomes_true(2m, () => enter_spec("-24", client: client).end is :status(201))
    expect becomes_true(30m, () => {
      shown = verdicts()
      expect shown is "pending compliant" | "failed compliant" | "noncompliant compliant"
      shown == "noncompliant compliant"
    })

    expect test_db.rows("select id from spec").size == 2

    // It had one key, and one more for each bad answer that the database saw counted.
    sent = Set.of(since.outgoing_calls("POST").map(call => call.header("idempotency-key")))
    expect test_db.rows("select id from item where id = 1 and times_queued = {sent.size}").size == 1
  })
}
