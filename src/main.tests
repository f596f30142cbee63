// These tests run the real server beside an empty database, on a simulated network and clock.
import json
import tasks
import server/db { Db }
import server/scenarios {
  Peers, Reply, TestClient, anonymous, becomes_true, checkpoint, kill, set_peer, start, wait,
}
import server/test_db
import ./model { Archive, Band, Sound, in_units }
import ./scenes/helpers/archives {
  add_abc, add_and_tighten, enter_and_withdraw_house, enter_typo, give_up_on_poem, lose_recordings,
  make_typo, requeue_poem, tighten, usual_start, with_given_up, write_off_a,
}
import ./scenes/helpers/locks { enter_spec_slowly, with_archive_locked, with_change_under_way }
import ./scenes/helpers/requests {
  add_account, add_items, admin, both_lists, check_two_lists, come_to_be, counts_under, enter_spec,
  fields_of, find, item, lines_of, listed, next_of, preview_spec, reading, references, rulings_on,
  saved_rows, spec_body, valid_body, verdicts, with_token, withdraw, write_off,
}

with main

// ## Measurements

test "only what's requeued is measured, once, and its new reading decides" {
  with_server(() => {
    Peers.answer("drama", reading("-23.2"))
    Peers.answer("poem", reading("-24.5", "0.3"), status: 201)
    _ = enter_spec("-23")
    _ = add_items([item("news", "-23.5"), item("drama", "-22.5"), item("poem", "-24.5")])
    _ = enter_spec("-24")
    expect come_to_be("compliant compliant noncompliant")
    expect references("measured_on = 2027-03-01 and loudness = -23.2") == "drama"
    expect verdicts("spec_id = 1") == "compliant compliant noncompliant"
    wait(1m)
    expect Peers.orders.map(order => order.text_at("reference")).sorted() == ["drama", "poem"]
  })
}

test "an answer that isn't a reading is a failure, and the next try can mend it" {
  with_server(() => {
    match each(0..5) {
      0 => Peers.answer("poem", reading("-24.5"), status: each(300, 404))
      1 => Peers.answer("poem", `{"loudness":-24.5}`)
      2 => Peers.answer("poem", reading("-24.505"))
      3 => Peers.answer("poem", reading("-24.5").replace("0.1", "-0.1"))
      else => set_peer("meter", :down)
    }

    requeue_poem()
    expect come_to_be("failed")
    Peers.answer("poem", reading("-24.5"))
    set_peer("meter", :ok)
    wait(1m)
    expect come_to_be("compliant")
  })
}

test "a reading that the meter says is another program's is a failure" {
  with_server(() => {
    for (name, more) in [
      ("a", `"reference":"a","range":7`),
      ("b", `"reference":"a"`),
      ("c", `"reference":null`),
      ("d", `"reference":4`),
    ] {
      Peers.answer(name, reading("-22.6", "-3").trim_suffix("}") + ",{more}}")
    }

    _ = enter_spec("-23", name: "R 128")
    add_and_tighten(["a", "b", "c", "d"])
    expect lines_of(find("spec_id = 2"), ["verdict", "reading.loudness"])
      == ["compliant -22.60", "failed -22.45", "compliant -22.60", "failed -22.45"]

    wait_out_the_delays()
    expect come_to_be("compliant given_up compliant given_up")
    expect tries_of("b") == 6 and Set.of(keys_for("b")).size == 6
    report = admin().get("/given-up")
    expect listed(report, "reference") == "b d"
    expect report.text_at("items.0.last_error").contains("the reference differs")
  })
}

// What an answer gives as its `reference`. `is_taken` says whether its reading should be saved.
table Label  | is_taken: Bool {
  missing    | true
  null       | true
  same       | true
  escaped    | true
  nested     | true
  other      | false
  empty      | false
  padded     | false
  upper_case | false
  unquoted   | false
  in_list    | false
  in_object  | false
  flag       | false
  twice      | false
}

// The fields to add to a reading of the program "1e2", which is also a number in JSON.
fn Label.fields(self, other: Str) -> Text {
  match self {
    :missing => ""
    :null => `"reference": null ,`
    :same => `"reference":"1e2",`
    :escaped => `"reference":"1\u00652",`
    :nested => `"tape":{"reference":"x"},"Reference":"x",`
    :other => "\"reference\":{json.quote(other)},"
    :empty => `"reference":"",`
    :padded => `"reference":"1e2 ",`
    :upper_case => `"reference":"1E2",`
    :unquoted => `"reference":1e2,`
    :in_list => `"reference":["1e2"],`
    :in_object => `"reference":{"reference":"1e2"},`
    :flag => `"reference":false,`
    :twice => `"reference":"1e2","reference":"x","reference":"1e2",`
  }
}

fn check_label(label: Label, other: Str) {
  with_server(() => {
    extra = "\"error\":{json.quote(other)},"
    Peers.answer("1e2", "\{{label.fields(other)}{extra}{reading("-22.6", "-3")[1..]}")
    _ = enter_spec("-23")
    add_and_tighten(["1e2"])
    is_taken = label.is_taken or label == :other and other == "1e2"
    expect lines_of(find(""), ["verdict", "reading.loudness"])
      == [if is_taken { "compliant -22.60" } else { "failed -22.45" }]
  })
}

test "a reading is saved just if it names its own program or none, whatever else the answer has" (
  other: Text,
) {
  set_time_limit(5m)
  check_label(each(Label.all), other)
}

test "the delays grow, and the sixth failure is the last" {
  with_server(() => {
    Peers.answer("poem", "", status: 500)
    requeue_poem()
    wait(2s)
    for tried, delay in [1m, 4m, 16m, 64m, 256m] {
      expect verdicts() == "failed"
      restart_after(delay - 10s)
      expect becomes_true(15s, () => Peers.orders.size == tried + 2)
      expect delay <= Peers.orders[tried + 1].at - Peers.orders[tried].at <= delay + 2s
      wait(1s)
    }

    restart_after(100h)
    wait(30s)
    expect verdicts() == "given_up" and Peers.orders.size == 6
  })
}

test "an item that was given up stays so under a lenient spec, until a change requeues it" {
  with_server(() => {
    give_up_on_poem()
    expect enter_spec("-24", "5").int_at("requeued") == 0
    expect verdicts("spec_id >= 2") == "given_up given_up"

    Peers.answer("poem", reading("-24.5"))
    expect enter_spec("-16").int_at("requeued") == 1
    expect come_to_be("compliant compliant noncompliant", "spec_id >= 2")
    expect key_numbers() == [1, 2, 3, 4, 5, 6, 7]
  })
}

test "when a change requeues what was given up, no spec still shows it as given up" {
  with_server(() => {
    give_up_on_poem()
    Peers.answer("poem", reading("-24.5"), delay: 5s)
    expect enter_spec("-16").int_at("requeued") == 1
    expect listed(admin().get("/given-up"), "reference") == ""
    expect verdicts("spec_id >= 1") == "noncompliant pending pending"
  })
}

test "one long measurement serves two changes, and each judges it by its own limits" {
  with_server(() => {
    Peers.answer("poem", reading("-24.5"), delay: 3m)
    requeue_poem()
    wait(5s)
    expect enter_spec("-23").int_at("requeued") == 1
    wait(3m)
    expect verdicts("spec_id >= 2") == "compliant noncompliant" and Peers.orders.size == 1
  })
}

test "two specs that wait for one measurement differ only if it's beyond the old uncertainty" {
  with_server(() => {
    (answer, expected) = each(
      ("-24.6", "noncompliant compliant compliant"),
      ("-25.5", "noncompliant noncompliant compliant"),
    )

    Peers.answer("poem", reading(answer), delay: 5s)
    requeue_poem()
    expect enter_spec("-24", "2").int_at("requeued") == 0
    expect verdicts("spec_id >= 1") == "noncompliant pending pending"
    expect come_to_be(expected, "spec_id >= 1")
    expect listed(find("spec_id >= 1"), "was_requeued") == "false true false"
    expect Peers.orders.size == 1
  })
}

test "a later measurement leaves settled verdicts alone, whichever they are" {
  with_server(() => {
    Peers.answer("poem", reading("-25.5"))
    Peers.answer("drama", reading("-23.5"))
    _ = enter_spec("-23")
    _ = add_items([item("poem", "-24.5"), item("drama", "-22.5")])
    _ = enter_spec("-24")
    expect come_to_be("noncompliant compliant")

    // These readings would turn both of spec 2's verdicts around.
    Peers.answer("poem", reading("-24"))
    Peers.answer("drama", reading("-26"))
    expect enter_spec("-26").int_at("requeued") == 2
    expect come_to_be("noncompliant compliant")
    expect verdicts("spec_id = 1") == "noncompliant compliant"
    expect verdicts("spec_id = 2") == "noncompliant compliant"
  })
}

test "a meter that never answers is a failure" {
  with_server(meter_timeout: 10s, () => {
    requeue_poem()
    expect come_to_be("failed")
  })
}

test "a try that a crash cuts short is made again in about five minutes, and doesn't count" {
  with_server(() => {
    requeue_poem()
    wait(2s)
    restart_after(4m)

    // The same lease keeps an answer from being asked for again while it waits for a long change.
    wait(10s)
    expect Peers.orders.size == 1
    expect becomes_true(1m, () => Peers.orders.size == 2)

    Peers.answer("poem", "", status: 500)
    restart_after(6m)
    wait_out_the_delays()
    expect come_to_be("given_up") and Peers.orders.size == 2 + 6
  })
}

test "the meter is asked for no more than its slots at once, and the rest get their turns" {
  with_server(() => {
    names = List.filled_by(6, at => "p{at}")
    for name in names { Peers.answer(name, reading("-24.5"), delay: 10s) }
    _ = enter_spec("-23")
    _ = add_items(names.map(name => item(name, "-24.5")))
    _ = enter_spec("-24")
    wait(5s)
    expect Peers.orders.size == 4
    expect come_to_be("", `verdict != "compliant"`) and Peers.orders.size == 6
  })
}

test "a measurement that's saved as the spec changes reaches both specs" {
  with_server(() => {
    Peers.answer("poem", reading("-24.5"), delay: 2s)
    requeue_poem()
    expect becomes_true(5s, () => Peers.orders.size == 1)
    simulate(only: [], () => {
      wait(Peers.orders[0].at + 2s - Clock.now())
      expect enter_spec("-24", "2").status() == 201
    })

    expect come_to_be("compliant compliant", "spec_id >= 2")
  })
}

test "while a long change has the archive locked, searches go on and answers keep" {
  with_server(() => {
    Peers.answer("poem", reading("-24.5"), delay: 3s)
    requeue_poem()
    wait(2s)
    with_archive_locked(() => {
      wait(45s)
      expect verdicts() == "pending"
    })

    expect come_to_be("compliant") and Peers.orders.size == 1
  })
}

// With a weaker lock they'd deadlock, and one would have to compare the archive again.
test "a change doesn't get the archive until the one before it has ended" {
  with_server(() => {
    began = Clock.now()
    _ = tasks.all(
      () => with_archive_locked(() => wait(5s)),
      () => {
        wait(1s)
        with_archive_locked(() => { expect Clock.now() >= began + 5s })
      },
    )
  })
}

test "an import waits for a change that takes as long as a million items do" {
  with_server(() => {
    _ = enter_spec("-23")
    _ = tasks.all(
      () => with_archive_locked(() => wait(36s)),
      () => {
        wait(1s)
        expect add_items([item("news", "-23")]).status() == 201
      },
    )

    expect verdicts() == "compliant"
  })
}

test "every write outlasts the longest change, even when waiting writes have all the connections" {
  set_time_limit(5m)
  with_given_up(() => {
    _ = add_account("sam", "staff")
    (method, route) = each(scenarios.served_routes().filter(served => served.0 != "GET"))
    patient = admin().with_timeout(1h)
    _ = tasks.all(
      () => with_archive_locked(() => {
        wait(29m)
        expect verdicts() == "given_up given_up given_up"
      }),
      () => {
        wait(1s)
        tasks.map_index(16, _ => patient.post("/specs", valid_body("/specs")).status())
      },
      () => {
        wait(2s)
        reply = patient.call(method, route.replace(":id", "2"), valid_body(route))
        if route == "/specs/:id/withdraw" {
          // The writes before it have replaced spec 2.
          expect reply.text_at("code") == "not_in_force"
        } else {
          expect reply.status() is 200 | 201
        }
      },
    )
  })
}

test "whatever fails, a change happens whole, and its measurement isn't lost" {
  set_time_limit(5m)
  with_server(meter_timeout: 10s, () => {
    Peers.answer("poem", reading("-25.5"))
    _ = enter_spec("-23")
    _ = add_items([item("poem", "-24.5"), item("news", "-23.5")])
    client = admin().with_header("idempotency-key", "k")
    since = checkpoint()
    simulate(() => {
      _ = enter_spec("-24", client: client)
      wait(1s)
    })

    expect becomes_true(2m, () => enter_spec("-24", client: client).end is :status(201))
    expect becomes_true(30m, () => {
      shown = verdicts()
      expect shown is "pending compliant" | "failed compliant" | "noncompliant compliant"
      shown == "noncompliant compliant"
    })

    expect test_db.rows("select id from spec").size == 2

    // It had one key, and one more for each bad answer that the database saw counted.
    sent = Set.of(since.outgoing_calls("POST").map(call => call.header("idempotency-key")))
    expect test_db.rows("select id from item where id = 1 and times_queued = {sent.size}").size == 1
  })
}

// ## The meter's keys

test "one bad answer costs one try, though the meter repeats its answer to a key" {
  with_server(() => {
    Peers.repeats = true
    Peers.answer("a", `{"error":"busy"}`, status: each(500, 200))
    usual_start()
    expect come_to_be("failed", `reference = "a"`)
    Peers.answer("a", reading("-22.6", "-3"))
    wait(1m)
    expect come_to_be("compliant", `reference = "a" and spec_id = 2`)
    expect key_numbers() == [1, 2]
  })
}

test "a try that gets no answer keeps its key, and one that gets a 500 doesn't" {
  with_server(meter_timeout: 10s, () => {
    usual_start()
    expect come_to_be("failed", `reference = "a"`)
    Peers.answer("a", "", status: 500)
    restart_after(1m)
    wait(2s)
    Peers.answer("a", reading("-22.6", "-3"))
    restart_after(4m)
    expect come_to_be("compliant", `reference = "a"`)
    expect key_numbers() == [1, 1, 2]
  })
}

test "six bad answers are to six keys, and a retry has a seventh" {
  with_server(() => {
    Peers.answer("a", "", status: 500)
    usual_start()
    wait(2s)
    for delay in [1m, 4m, 16m, 64m, 256m] {
      restart_after(delay)
      wait(2s)
    }

    expect verdicts(`reference = "a"`) == "given_up" and key_numbers() == [1, 2, 3, 4, 5, 6]
    expect admin().post("/given-up/1/retry", "").int_at("retried") == 1
    wait(2s)
    expect key_numbers() == [1, 2, 3, 4, 5, 6, 7]
  })
}

test "six tries with no answer are to one key, and a retry has another" {
  with_server(meter_timeout: 5s, () => {
    usual_start()
    for _ in 0..5 {
      wait(7s)
      restart_after(5h)
    }

    expect come_to_be("given_up", `reference = "a"`)
    expect admin().post("/given-up/1/retry", "").int_at("retried") == 1
    wait(2s)
    expect key_numbers() == [1, 1, 1, 1, 1, 1, 2]
  })
}

// How a try ends. `is_answer` says whether the meter answered it.
table Ending  | is_answer: Bool {
  measured    | true
  error       | true
  too_busy    | true
  not_reading | true
  too_long    | true
  silence     | false
  crash       | false
}

type Endings = List<Ending> where it.size <= 9

// Programs p and q each get one try. If they've left the queue, a retry or a change puts them back.
fn try_both(ending: Ending, prefers_retry: Bool) {
  Peers.answers.clear()
  for name in ["p", "q"] {
    match ending {
      :measured => Peers.answer(name, reading("-24.5"))
      :error => Peers.answer(name, "", status: 500)
      :too_busy => Peers.answer(name, "", status: 429)
      :not_reading => Peers.answer(name, "\{}")
      :too_long => Peers.answer(name, " ".repeat((1 << 20) + 1))
      :silence | :crash => {}
    }
  }

  shown = verdicts(`reference = "p"`)
  if shown is "pending" | "failed" {
    restart_after(5h)
  } else if shown == "given_up" and prefers_retry {
    expect admin().post("/given-up/retry", "").int_at("retried") == 2
  } else {
    is_even = admin().get("/specs").int_at("items.size") % 2 == 0
    expect enter_spec(if is_even { "-23" } else { "-24" }).int_at("requeued") == 2
  }

  wait(if ending == :silence { 7s } else { 2s })
}

// Checks that a try has its program's last key if that wasn't answered or given up on, and
// otherwise one that no program has had.
fn check_keys(endings: [Ending], prefers_retry: Bool) {
  with_server(meter_timeout: 5s, () => {
    _ = enter_spec("-23")
    _ = add_items([item("p", "-24.5"), item("q", "-24.5")])
    var used = Set<Text>(), unanswered = Map<Text, Text>()
    for ending in endings {
      Peers.orders.clear()
      try_both(ending, prefers_retry)
      expect tries_of("p") == 1 and tries_of("q") == 1
      for order in Peers.orders {
        (name, key) = (order.text_at("reference"), key_of(order))
        if unanswered.swap_remove(name) is some(kept) {
          expect key == kept
        } else {
          expect not used.has(key)
        }

        used.add(key)
        if not ending.is_answer { unanswered[name] = key }
      }

      if verdicts() == "given_up given_up" { unanswered.clear() }
    }
  })
}

test "a key is sent until it's answered, and never after" (endings: Endings, prefers_retry: Bool) {
  set_time_limit(5m)
  check_keys(endings, prefers_retry)
}

// Drawn tries seldom fail six times in a row.
test "a seventh try has a new key however the sixth ended, whether a retry or a change brings it" {
  set_time_limit(5m)
  endings = List.filled(5, Ending.error) + [each(Ending.error, :silence), :error, :measured]
  check_keys(endings, prefers_retry: each(false, true))
}

// ## Backups

// Stands in for pg_dump and pg_restore, for the archive, its sequences and the calls under way.
const backup_tools: Sql = """
  create function back_up() returns void language plpgsql as $$
  declare name text;
  begin
    drop schema if exists backup cascade;
    create schema backup;
    foreach name in array array['spec', 'item', 'ruling', 'snapshot', 'st_call'] loop
      execute format('create table backup.%I as table %I', name, name);
    end loop;
  end $$;

  create function restore() returns void language plpgsql as $$
  declare name text;
  begin
    foreach name in array array['spec', 'item', 'ruling', 'snapshot', 'st_call'] loop
      execute format('alter table %I disable trigger user', name);
    end loop;

    truncate spec, item, ruling, snapshot, st_call restart identity;
    foreach name in array array['spec', 'item', 'ruling', 'snapshot', 'st_call'] loop
      execute format('insert into %I table backup.%I', name, name);
      execute format('alter table %I enable trigger user', name);
    end loop;

    perform setval('spec_id_seq', max(id)) from spec;
    perform setval('item_id_seq', max(id)) from item;
  end $$
  """

fn back_up() {
  with db.Pool = db.new_pool(), Db = test_db.of_scene() { _ = db.execute("select back_up()") }
}

fn restore() {
  kill()
  with db.Pool = db.new_pool(), Db = test_db.of_scene() { _ = db.execute("select restore()") }
  start([])
}

test "a program that's added after a restore doesn't get the reading of one that had its id" {
  with_server(inserts: [backup_tools], () => {
    (lost, added, expected) = each<(List<Text>, List<Text>, List<Text>)>(
      (["a"], ["b"], ["b noncompliant -22.40"]),
      (["a", "b"], ["b", "a"], ["b noncompliant -22.40", "a compliant -22.60"]),
    )

    Peers.repeats = true
    Peers.answer("a", reading("-22.6", "-3"))
    Peers.answer("b", reading("-22.4", "-3"))
    _ = enter_spec("-23", name: "R 128")
    back_up()
    add_and_tighten(lost)
    restore()
    add_and_tighten(added)
    expect lines_of(find(""), ["reference", "verdict", "reading.loudness"]) == expected
    expect not keys_for("b").any(key => keys_for("a").has(key))
  })
}

// Some differ only in case, in a space, in how an accent is written, or at the very end.
const lookalikes: List<Text> = [
  "a",
  "A",
  "a ",
  "\u{e9}",
  "e\u{301}",
  "{"x".repeat(199)}1",
  "{"x".repeat(199)}2",
]

type Lookalike = Int where 0 <= it < lookalikes.size

// A program is added, and a new spec has every program tried. Then the database may be backed up,
// or restored.
data Shift { added: Lookalike, is_answered: Bool, then: Upkeep }
type Upkeep = restore | back_up | restart

test "no key is sent for two references, whenever the database is backed up and restored" (
  shifts: [Shift; 5],
) {
  set_time_limit(5m)
  with_server(meter_timeout: 1s, inserts: [backup_tools], () => {
    _ = enter_spec("-23")
    back_up()
    for shift in shifts {
      for name in lookalikes {
        Peers.answer(name, reading("-24.5"), delay: if shift.is_answered { 0s } else { 5s })
      }

      _ = add_items([item(lookalikes[shift.added], "-24.5")])
      is_even = admin().get("/specs").int_at("items.size") % 2 == 0
      expect enter_spec(if is_even { "-23" } else { "-24" }).int_at("requeued") > 0
      wait(3s)
      match shift.then {
        :restore => restore()
        :back_up => back_up()
        :restart => restart_after(5h)
      }
    }

    var owners = Map<Text, Text>()
    for order in Peers.orders {
      reference = order.text_at("reference")
      expect owners.get_or_insert(key_of(order), reference) == reference
    }
  })
}

// ## Reports

test "what's given up is reported, and an engineer can have it tried again" {
  with_server(() => {
    give_up_on_poem()
    _ = add_items([item("news", "-23.5")])
    (sam, eve) = (add_account("sam", "staff"), add_account("eve", "engineer"))
    expect listed(sam.get("/given-up"), "reference") == "poem"
    expect listed(sam.get("/given-up"), "last_error") == "the meter answered 500"
    expect anonymous().get("/given-up").status() == 401

    path = each("/given-up/1/retry", "/given-up/retry")
    expect sam.post(path, "").status() == 403
    expect eve.post("/given-up/2/retry", "").status() == 404
    Peers.answer("poem", "", status: 500, delay: 5s)
    expect eve.post(path, "").int_at("retried") == 1
    expect verdicts() == "pending compliant" and listed(sam.get("/given-up"), "id") == ""
    expect eve.post("/given-up/retry", "").int_at("retried") == 0

    // It has a fresh set of tries, so one more failure isn't the end.
    expect come_to_be("failed compliant")
    Peers.answer("poem", reading("-24.5"))
    restart_after(1m)
    expect come_to_be("compliant compliant")
  })
}

test "a retry takes the items that it's asked for, and reopens no settled verdict" {
  with_server(() => {
    for reference in ["poem", "drama", "ode"] { Peers.answer(reference, "", status: 500) }
    _ = enter_spec("-23")
    _ = add_items([item("poem", "-24.5"), item("drama", "-22.5"), item("ode", "-24.5")])
    _ = enter_spec("-24")
    wait_out_the_delays()
    expect come_to_be("given_up given_up given_up")
    for reference in ["poem", "drama", "ode"] { Peers.answer(reference, reading("-24"), delay: 5s) }

    expect admin().post("/given-up/2/retry", "").int_at("retried") == 1
    expect verdicts() == "given_up pending given_up"
    expect verdicts("spec_id = 1") == "noncompliant compliant noncompliant"
    expect come_to_be("given_up compliant given_up")
    expect listed(admin().get("/given-up"), "reference") == "poem ode"
    expect [tries_of("poem"), tries_of("drama"), tries_of("ode")] == [6, 7, 6]

    expect admin().post("/given-up/retry", "").int_at("retried") == 2
    expect verdicts() == "pending compliant pending"
    expect come_to_be("compliant compliant compliant")
    expect verdicts("spec_id = 1") == "noncompliant compliant noncompliant"
    expect [tries_of("poem"), tries_of("drama"), tries_of("ode")] == [7, 7, 7]
  })
}

test "an item that's between tries isn't reported, and no retry or change resets its tries" {
  with_server(() => {
    Peers.answer("poem", "", status: 500)
    requeue_poem()
    expect come_to_be("failed")
    expect listed(admin().get("/given-up"), "reference") == ""
    expect admin().post("/given-up/1/retry", "").status() == 404
    expect admin().post("/given-up/retry", "").int_at("retried") == 0
    expect enter_spec("-23").int_at("requeued") == 1
    expect verdicts("spec_id >= 2") == "failed failed"

    wait_out_the_delays()
    expect come_to_be("given_up given_up", "spec_id >= 2") and tries_of("poem") == 6
  })
}

test "two retries and a change that arrive together queue each item once" {
  with_given_up(() => {
    replies = simulate(only: [], () => tasks.map_index(3, at => match at {
      0 => admin().post("/given-up/2/retry", "")
      1 => admin().post("/given-up/retry", "")
      else => enter_spec("-30")
    }))

    expect replies[0].status() is 200 | 404 and replies[2].int_at("requeued") == 3
    retried = replies[1].int_at("retried") + if replies[0].status() == 200 { 1 } else { 0 }
    expect retried is 0 | 1 | 3
    expect verdicts("spec_id >= 1") == "pending pending pending pending pending pending"

    // Queuing one a second time would have moved its key again.
    expect test_db.rows("select id from item where times_queued = 1").size == 3
    wait(2s)
    expect [tries_of("p1"), tries_of("p2"), tries_of("p3")] == [1, 1, 1]
  })
}

// ## Previews

test "a preview changes nothing, and gives the numbers that entering the spec then does" {
  with_server(() => {
    tighten()
    wait(2s)
    before = saved_rows()
    previewed = preview_spec("-32", "0.5")
    expect previewed.status() == 200 and previewed.int_at("requeued") == 3
    expect previewed.int_at("new_measurements") == 2 and previewed.int_at("would_pass") == 1
    expect previewed.json_at("verdicts")
      == `{"compliant":0,"noncompliant":1,"pending":3,"failed":0,"given_up":0,"cancelled":0}`
    wait(2s)
    expect saved_rows() == before and listed(admin().get("/specs"), "id") == "2 1"
    expect Peers.orders.map(order => order.text_at("reference")) == ["a"]

    entered = enter_typo()
    expect entered.int_at("id") == 3 and entered.int_at("requeued") == 3
    expect counts_under(3) == previewed.json_at("verdicts")
  })
}

test "before there's a spec, a preview is all zeros" {
  with_server(() => {
    previewed = preview_spec("-23", "1")
    expect previewed.int_at(each("requeued", "new_measurements", "would_pass")) == 0
    expect previewed.json_at("verdicts")
      == `{"compliant":0,"noncompliant":0,"pending":0,"failed":0,"given_up":0,"cancelled":0}`
  })
}

test "a preview is for engineers, and refuses what entering a spec does" {
  with_server(() => {
    expect preview_spec("-23", "1", client: add_account("sam", "staff")).status() == 403
    expect preview_spec("-23", "1", client: add_account("eve", "engineer")).status() == 200
    for body in [
      spec_body("-23.005", "1"),
      spec_body("-23", "-1"),
      spec_body("-23", "1", name: ""),
    ] {
      refused = admin().post("/specs/preview", body)
      expect refused.status() == 400 and refused.body == admin().post("/specs", body).body
    }
  })
}

test "a preview needs no turn at the archive" {
  with_server(() => {
    tighten()
    with_archive_locked(() => { expect preview_spec("-32", "0.5").int_at("requeued") == 3 })
  })
}

// Spec 2 has requeued 20 programs. While `check` runs, a change or a withdrawal is under way, and
// the imports wait for it, as does an answer from each of the meter's slots.
fn with_busy_server(
  slots: Int,
  imports: Size,
  is_withdrawal: Bool,
  check: concurrent fn(TestClient),
) {
  with_server(more_settings: ["METER_SLOTS={slots}"], () => {
    eve = add_account("eve", "engineer").with_timeout(2s)
    names = List.filled_by(20, at => "p{at}")
    for name in names { Peers.answer(name, reading("-22.6", "-3"), delay: 4s) }
    _ = enter_spec("-23", name: "R 128")
    add_and_tighten(names)
    expect Peers.orders.size == min(slots, 20)
    _ = tasks.all(
      () => with_change_under_way(is_withdrawal, () => {
        wait(3s)
        check(eve)
      }),
      () => {
        wait(1s)
        statuses = tasks.map_index(imports, at => add_items([item("late{at}", "-23")]).status())
        expect statuses.all(status => status == 201)
      },
    )
  })
}

fn check_preview_of_tighter(client: TestClient) {
  previewed = preview_spec("-23", "0.5", client: client)
  expect previewed.end is :status(200)
  expect fields_of(previewed, ["requeued", "new_measurements", "would_pass", "verdicts.pending"])
    == "0 0 0 20"
}

test "nor does it wait behind the measurements and imports that are waiting for a change" {
  with_busy_server(each(16, 4), 9, each(false, true), eve => check_preview_of_tighter(eve))
}

type Slots = Int where 1 <= it <= 24
type Imports = Int where 0 <= it <= 40

test "no request that only reads waits for a change, however much else is waiting" (
  slots: Slots,
  imports: Imports,
  is_withdrawal: Bool,
) {
  set_time_limit(5m)
  with_busy_server(slots, imports, is_withdrawal, eve => {
    _ = tasks.map_index(6, _ => check_preview_of_tighter(eve))
    for (method, route) in scenarios.served_routes() {
      if method == "GET" {
        expect eve.get(route.replace(":id", "2")).end is :status(200)
      }
    }
  })
}

test "a preview that races a change sees the archive before it or after it" {
  with_server(() => {
    tighten()
    replies = simulate(only: [], () => tasks.map_index(2, at => {
      if at == 0 { enter_typo() } else { preview_spec("-32", "0.5") }
    }))

    expect (replies[1].int_at("requeued"), replies[1].int_at("new_measurements")) is (3, 2) | (0, 0)
    expect replies[1].json_at("verdicts") == counts_under(3)
  })
}

// ## Withdrawals

test "a withdrawal restores the last spec, and cancels what only the mistake wanted" {
  with_server(() => {
    Peers.answer("a", reading("-22.6", "-3"), delay: 10s)
    make_typo()
    expect withdraw(3, add_account("sam", "staff")).status() == 403
    entry = withdraw(3, add_account("eve", "engineer"))
    expect entry.status() == 201
    expect fields_of(entry, ["id", "name", "restores", "withdrawn", "requeued", "cancelled"])
      == `4 "Tighter" 2 false 0 2`
    expect entry.json_at("limits") == admin().get("/specs/2").json_at("spec.limits")
    expect listed(admin().get("/specs"), "withdrawn") == "false true false false"
    expect fields_of(admin().get("/specs/3"), ["spec.withdrawn", "spec.restores"]) == "true null"

    expect verdicts() == "pending compliant noncompliant noncompliant"
    expect references("was_requeued") == ""
    expect verdicts("spec_id = 3") == "pending cancelled noncompliant cancelled"
    expect counts_under(3)
      == `{"compliant":0,"noncompliant":1,"pending":1,"failed":0,"given_up":0,"cancelled":2}`
    expect come_to_be("compliant noncompliant compliant", `reference = "a" and spec_id >= 2`)
  })
}

test "what was measured, added or failed under the mistake stays so" {
  with_server(() => {
    Peers.answer("b", reading("-22.2", "-3"))
    Peers.answer("d", "", status: 500)
    make_typo()
    expect come_to_be("pending noncompliant noncompliant failed")
    _ = add_items([item("e", "-23", "-3")])
    expect withdraw(3).int_at("cancelled") == 0
    expect verdicts() == "pending noncompliant noncompliant failed compliant"
    expect verdicts("spec_id = 2") == "pending compliant noncompliant noncompliant"
  })
}

test "what was given up isn't cancelled, even once a retry or a change has queued it again" {
  with_server(() => {
    Peers.answer("b", reading("-22.2", "-3"))
    Peers.answer("d", "", status: 500)
    make_typo()
    wait_out_the_delays()
    expect come_to_be("given_up", `reference = "d"`)
    Peers.answers.clear()
    (path, body, last_mistake, expected) = each<(Str, Text, Int, Str)>(
      ("/specs/preview", spec_body("-40", "1"), 3, "given_up"),
      ("/given-up/4/retry", "", 3, "pending"),
      ("/specs", spec_body("-40", "1"), 4, "pending"),
    )

    expect admin().post(path, body).status() is 200 | 201
    expect withdraw(last_mistake).int_at("cancelled") == 0
    if last_mistake == 4 { expect withdraw(5).int_at("cancelled") == 0 }
    expect verdicts() == "pending noncompliant noncompliant {expected}"
  })
}

test "an answer to a cancelled measurement is ignored, good or bad" {
  with_server(() => {
    Peers.answer("b", reading("-24", "-3"), status: each(200, 500), delay: 10s)
    make_typo()
    wait(2s)
    _ = withdraw(3)
    before = saved_rows()
    since = checkpoint()
    wait(2m)
    expect saved_rows() == before and tries_of("b") == 1 and not since.was_logged("rule")
  })
}

test "it's ignored even if the item has been queued again, and the next try has a new key" {
  with_server(() => {
    Peers.answer("b", reading("-24", "-3"), status: each(200, 500), delay: 10s)
    make_typo()
    wait(2s)
    _ = withdraw(3)
    Peers.answer("b", reading("-23.1", "-3"), delay: 10s)
    expect enter_spec("-24", "0.5").int_at("requeued") == 2
    expect references("was_requeued") == "a b"

    wait(10s)
    expect verdicts(`reference = "b" and loudness = -23`) == "pending"
    expect keys_for("b") is [first, second] and first != second
    expect come_to_be("cancelled compliant noncompliant", `reference = "b" and spec_id >= 3`)
    expect references("loudness = -23.1") == "b"
  })
}

test "an answer that arrives with the withdrawal is either saved or cancelled, and never both" {
  with_server(() => {
    status = each(200, 500)
    Peers.answer("b", reading("-22.2", "-3"), status: status, delay: 2s)
    make_typo()
    expect becomes_true(5s, () => tries_of("b") == 1)
    asked =
      Peers.orders.first_where(order => order.text_at("reference") == "b") else panic("it was")
    cancelled = simulate(only: [], () => {
      wait(asked.at + 2s - Clock.now())
      withdraw(3).int_at("cancelled")
    })

    wait(5s)
    saved = if status == 200 { "noncompliant noncompliant" } else { "failed failed" }
    expect verdicts(`reference = "b" and spec_id >= 3`)
      == if cancelled == 2 { "cancelled compliant" } else { saved }
  })
}

test "withdrawing a restoring entry goes a step further back, until there's no further" {
  with_server(() => {
    make_typo()
    _ = withdraw(3)
    expect fields_of(withdraw(4), ["id", "name", "restores", "cancelled"]) == `5 "R 128" 1 1`
    expect listed(admin().get("/specs"), "withdrawn") == "false true true true false"
    expect verdicts(`reference = "a" and spec_id >= 1`)
      == "compliant cancelled cancelled cancelled compliant"
    expect [5, 3, 1, 9].map(id => withdraw(id).status()) == [409, 409, 409, 404]
    expect enter_spec("-23").int_at("id") == 6
  })
}

test "of two withdrawals and a change that arrive together, one withdrawal at most is made" {
  with_server(() => {
    make_typo()
    replies = simulate(only: [], () => tasks.map_index(4, at => match at {
      0 => enter_spec("-32", "0.5")
      1 => add_items([item("e", "-32", "-3")])
      else => withdraw(3)
    }))

    expect replies[0].status() == 201 and replies[1].status() == 201
    statuses = [replies[2].status(), replies[3].status()].sorted()
    if replies[0].int_at("id") == 4 {
      expect statuses == [409, 409] and references(`spec_id = 3 and verdict = "cancelled"`) == ""
    } else {
      expect statuses == [201, 409] and references(`spec_id = 3 and verdict = "cancelled"`) == "b d"
    }

    expect verdicts("id <= 4") == "pending pending noncompliant pending"
    expect references("id > 4") == "e"
  })
}

test "a withdrawal waits for a long change" {
  with_server(() => {
    make_typo()
    began = Clock.now()
    _ = tasks.all(
      () => with_archive_locked(() => wait(36s)),
      () => {
        wait(1s)
        expect withdraw(3).int_at("cancelled") == 2 and Clock.now() >= began + 36s
      },
    )
  })
}

test "whatever fails, a withdrawal happens whole or not at all, and once if it's sent again" {
  set_time_limit(5m)
  with_server(() => {
    make_typo()
    client = admin().with_header("idempotency-key", "k")
    _ = simulate(() => withdraw(3, client))
    expect becomes_true(2m, () => admin().get("/specs").end is :status(200))
    shown = rulings_on(find("spec_id >= 3 and id > 1"))
    whole: List<Text> = if shown.has("c 4 noncompliant") {
      [
        "b 3 cancelled", "b 4 compliant", "c 3 noncompliant", "c 4 noncompliant", "d 3 cancelled",
        "d 4 noncompliant",
      ]
    } else {
      ["b 3 pending", "c 3 noncompliant", "d 3 pending"]
    }

    // A fault may have failed a try at the meter first, and that measurement goes on.
    failed = shown.filter(line => line.ends_with(" 3 failed")).map(line => copy line[..1])
    expect shown
      == whole.map(line => if failed.has(line[..1]) { "{line[..3]} failed" } else { copy line })

    expect becomes_true(2m, () => withdraw(3, client).end is :status(201))
    cancelled = find(`spec_id = 3 and verdict = "cancelled"`).int_at("items.size")
    expect fields_of(withdraw(3, client), ["id", "cancelled"]) == "4 {cancelled}"
    expect enter_spec("-23").int_at("id") == 5
  })
}

// ## Write-offs

test "a write-off moves a program from the report to its own list, and no search can tell" {
  with_server(() => {
    lose_recordings()
    reported = admin().get("/given-up").json_at("items.0")
    before = find("spec_id >= 1").body
    reply = write_off(1, client: add_account("eve", "engineer"))
    expect reply.status() == 200 and reply.body == `{"written_off":1}`

    expect both_lists() == ("b c", "a")
    expect reported.contains(`"last_error":"the meter answered 404"`)
    expect admin().get("/written-off").json_at("items.0")
      == reported.trim_suffix("}") + `,"reason":"Tape lost"}`
    expect counts_under(2)
      == `{"compliant":1,"noncompliant":0,"pending":0,"failed":0,"given_up":3,"cancelled":0}`
    expect references(`verdict = "given_up"`) == "a b c" and find("spec_id >= 1").body == before
  })
}

test "a retry of all neither queues nor counts what's written off" {
  with_server(() => {
    write_off_a()
    for name in ["b", "c"] { Peers.answer(name, reading("-22.6", "-3")) }
    expect admin().post("/given-up/retry", "").int_at("retried") == 2
    expect come_to_be("given_up compliant compliant compliant", "spec_id = 2")
    expect admin().post("/given-up/retry", "").int_at("retried") == 0
    restart_after(100h)
    wait(30s)
    expect tries_of("a") == 6 and both_lists() == ("", "a")
  })
}

test "a retry by its id queues a program that's written off, and ends the write-off" {
  with_server(() => {
    write_off_a()
    Peers.answer("a", "", status: 404, delay: 1s)
    expect admin().post("/given-up/1/retry", "").int_at("retried") == 1
    expect verdicts("spec_id = 2 and id = 1") == "pending" and both_lists() == ("b c", "")
    wait_out_the_delays()
    expect come_to_be("given_up", "id = 1")
    expect tries_of("a") == 12 and both_lists() == ("a b c", "")
  })
}

test "only an engineer writes a program off, from the report, and with a reason" {
  with_server(() => {
    write_off_a()
    sam = add_account("sam", "staff")
    before = saved_rows()
    expect [1, 4, 99].map(id => write_off(id, "Other").status()) == [404, 404, 404]
    expect admin().post("/given-up/2/write-off", "\{}").status() == 400
    for reason in ["", "x".repeat(501), "a\0b"] { expect write_off(2, reason).status() == 400 }
    expect write_off(99, "").status() == 400 and write_off(2, client: sam).status() == 403
    expect saved_rows() == before and both_lists() == ("b c", "a")

    expect listed(sam.get("/written-off"), "reason") == "Tape lost"
    expect anonymous().get("/written-off").status() == 401
  })
}

test "a reason is counted in characters, and kept as it was sent" {
  with_given_up(() => {
    reason = each<Text>("x", " ", "📼".repeat(500), `'); "{lost}" \`)
    expect write_off(1, reason).status() == 200
    expect listed(admin().get("/written-off"), "reason") == reason
  })
}

test "what's written off is listed by id, in pages" {
  with_server(() => {
    lose_recordings()
    expect [3, 1].map(id => write_off(id).status()) == [200, 200]
    first = admin().get("/written-off?limit=1")
    second = admin().get("/written-off?limit=1&after={first.text_at("next")}")
    expect listed(first, "reference") == "a" and listed(second, "reference") == "c"
    expect next_of(second) is none and admin().get("/written-off?sort=title").status() == 400
  })
}

test "a write-off outlasts a spec that doesn't requeue its program, and a withdrawal" {
  with_server(() => {
    write_off_a()
    enter_and_withdraw_house()
    expect both_lists() == ("b c", "a")
    expect verdicts("id = 1 and spec_id >= 2") == "given_up given_up given_up"
  })
}

test "a spec requeues a written-off program like any other, and that ends the write-off for good" {
  with_server(() => {
    write_off_a()
    Peers.answer("a", "", status: 404, delay: 1s)
    expect preview_spec("-23", "1").int_at("new_measurements") == 3 and both_lists() == ("b c", "a")
    expect enter_spec("-23", "1").int_at("requeued") == 3
    if each(false, true) { expect withdraw(3).int_at("cancelled") == 0 }
    expect verdicts("id = 1") == "pending" and both_lists() == ("", "")
    wait_out_the_delays()
    expect come_to_be("given_up given_up given_up compliant") and both_lists() == ("a b c", "")
  })
}

test "of two write-offs and a retry of all that arrive together, just one gets the program" {
  with_given_up(() => {
    replies = simulate(only: [], () => tasks.map_index(3, at => {
      if at == 2 { admin().post("/given-up/retry", "") } else { write_off(2, "Reason {at}") }
    }))

    shown = (verdicts(), listed(admin().get("/written-off"), "reason"))
    expect shown == match (replies[0].status(), replies[1].status(), replies[2].int_at("retried")) {
      (200, 404, 2) => ("pending given_up pending", "Reason 0")
      (404, 200, 2) => ("pending given_up pending", "Reason 1")
      (404, 404, 3) => ("pending pending pending", "")
      else => panic("two of them got it, or none did")
    }

    check_two_lists()
  })
}

test "a write-off that races a retry by id, or a spec that requeues it, can't keep a program out" {
  with_given_up(() => {
    (path, body) = each<(Str, Text)>(("/given-up/2/retry", ""), ("/specs", spec_body("-30", "1")))
    replies = simulate(only: [], () => tasks.map_index(2, at => {
      if at == 0 { write_off(2) } else { admin().post(path, body) }
    }))

    expect replies[0].status() is 200 | 404 and replies[1].status() is 200 | 201
    expect verdicts("id = 2") == "pending" and both_lists().1 == ""
    check_two_lists()
  })
}

test "a write-off waits for a change, and then finds that its program has been requeued" {
  with_given_up(() => {
    _ = tasks.all(
      () => enter_spec_slowly(),
      () => {
        wait(1s)
        expect write_off(2).status() == 404
      },
    )

    expect verdicts() == "pending pending pending" and both_lists() == ("", "")
  })
}

test "whatever fails, a program is in one list, and a write-off that's sent again gets its reply" {
  set_time_limit(5m)
  with_given_up(() => {
    client = admin().with_header("idempotency-key", "k")
    first = simulate(() => write_off(2, client: client))
    expect becomes_true(2m, () => admin().get("/specs").end is :status(200))
    expect both_lists() == ("p1 p3", "p2")
      or first.end is not :status(200) and both_lists() == ("p1 p2 p3", "")

    expect becomes_true(2m, () => write_off(2, client: client).end is :status(200))
    expect both_lists() == ("p1 p3", "p2") and Peers.orders.is_empty()
  })
}

// ## Against a plain model

type Slot = Int where 0 <= it <= 3  // The server asks for four measurements at once.

type Action =
  | enter(Band)
  | withdraw
  | add(Sound)
  | measure([Sound?; 4])  // The meter's answer to each program, or none for a failure.
  | outage
  | retry(Slot)
  | retry_all
  | write_off(Slot, Loss)

type Loss = erased | mislaid

type Actions = List<Action> where it.size <= 10
type FewActions = List<Action> where it.size <= 5

fn enter_both(edit archive: Archive, band: Band) {
  (target, tolerance) = (in_units(band.target), in_units(band.tolerance))
  previewed = preview_spec(target, tolerance, in_units(band.ceiling))
  entered = enter_spec(target, tolerance, in_units(band.ceiling), name: band.name)
  queued_before = archive.queue_size()
  expect entered.int_at("requeued") == archive.enter(band)
  expect previewed.int_at("requeued") == entered.int_at("requeued")
  expect previewed.json_at("verdicts") == counts_under(entered.int_at("id"))
  expect previewed.int_at("new_measurements") == archive.queue_size() - queued_before
  expect previewed.int_at("would_pass") == archive.count_passing(band)
}

fn withdraw_both(edit archive: Archive) {
  reply = withdraw(archive.id_in_force())
  if archive.withdraw() is some(cancelled) {
    expect reply.int_at("cancelled") == cancelled and reply.int_at("id") == archive.id_in_force()
  } else {
    expect reply.status() == 409
  }

  page = admin().get("/specs")
  expect archive.history() == List.filled_by(page.int_at("items.size"), at => {
    fields_of(page, ["items.{at}.withdrawn", "items.{at}.restores"])
  })

  for band in Band.all {
    named = find("spec_name = '{band.name}'")
    if archive.standing_ids(band) is [id] {
      expect named.body == find("spec_id = {id}").body
      expect find("spec_name = '{band.name}' or spec_id = 2").body
        == find("spec_id in ({id}, 2)").body
    } else {
      expect named.status() == 400
    }
  }
}

fn add_both(edit archive: Archive, sound: Sound) {
  new = item("p{archive.size()}", in_units(sound.loudness), in_units(sound.peak))
  expect add_items([new]).status() == 201
  archive.add(sound)
}

// Each program in the queue gets one try. At other times the meter keeps its callers waiting, and
// the next restart cuts those tries short.
fn measure_both(edit archive: Archive, answers: [Sound?; 4]) {
  kill()
  wait(5h)
  var due = List<Text>()
  for at in 0..archive.size() {
    if archive.measure(at, answers[at]) { due.push("p{at}") }
    if answers[at] is some(sound) {
      Peers.answer("p{at}", reading(in_units(sound.loudness), in_units(sound.peak)))
    } else {
      Peers.answer("p{at}", "", status: 500)
    }
  }

  Peers.orders.clear()
  start([])
  wait(2s)
  expect Peers.orders.map(order => order.text_at("reference")).sorted() == due
  Peers.answers.clear()
}

fn results() -> List<Text> {
  lines_of(find("spec_id >= 1"), ["id", "spec_id", "verdict", "was_requeued", "reading.loudness"])
}

fn play(edit archive: Archive, action: Action) {
  match action {
    :enter(band) => enter_both(edit archive, band)
    :withdraw => withdraw_both(edit archive)
    :add(sound) => if archive.size() < 4 { add_both(edit archive, sound) }
    :measure(answers) => measure_both(edit archive, answers)
    :outage => for _ in 0..6 { measure_both(edit archive, [none; 4]) }
    :retry(at) => {
      status = admin().post("/given-up/{at + 1}/retry", "").status()
      expect status == if archive.retry(at) { 200 } else { 404 }
    }
    :retry_all => {
      retried = admin().post("/given-up/retry", "").int_at("retried")
      expect retried == archive.retry_all()
    }
    :write_off(at, loss) => {
      status = write_off(at + 1, loss.name).status()
      expect status == if archive.write_off(at, loss.name) { 200 } else { 404 }
    }
  }

  expect results() == archive.results()
  expect listed(admin().get("/given-up"), "id")
    == archive.reported().map(at => "{at + 1}").join(" ")
  expect lines_of(admin().get("/written-off"), ["id", "reason"]) == archive.written_off()
  check_two_lists()
}

fn play_all(actions: [Action]) {
  with_server(() => {
    var archive = Archive()
    opening: [Action] = [:enter(:house), :add(:loud), :add(:soft), :add(:faint), :enter(:quiet)]
    for action in opening + actions { play(edit archive, action) }
  })
}

test "the server agrees with a plain model, whatever happens in whatever order" (actions: Actions) {
  set_time_limit(5m)
  play_all(actions)
}

// Drawn actions seldom withdraw an entry that restores one which restores another.
test "it agrees when a spec is restored twice, whatever happened under the mistakes" {
  set_time_limit(5m)
  meanwhile = each<List<Action>>(
    [],
    [:add(:near_edge)],
    [:measure([Sound.faint, none, Sound.loud, none])],
    [:outage, :retry(2)],
    [:outage, :enter(:house), :withdraw],
    [:outage, :retry_all, :measure([Sound.soft; 4])],
  )

  again: List<Action> = [:withdraw, :enter(:wide), :withdraw, :withdraw, :withdraw]
  play_all([Action.enter(:wide)] + meanwhile + again)
}

// Drawn actions seldom write off a program that's given up, and then go on to much else.
test "it agrees on whatever follows a write-off" (actions: FewActions) {
  set_time_limit(5m)
  opening: List<Action> = [:outage, :write_off(0, :erased), :write_off(1, :mislaid)]
  play_all(opening + actions)
}

// ## Searches that are under way

// `rest` is each result after the first page, as its id and its spec, when those were last read.
data OpenSearch { filter: Text, more: Text, rest: List<Text> = [] }

// Whatever was still to come still is, in the same order. Anything else is under `new_spec`.
fn OpenSearch.check_rest(edit self, new_spec: Int) {
  now = lines_of(find(@filter, @more), ["id", "spec_id"])
  expect now.filter(line => not line.ends_with(" {new_spec}")) == @rest
  @rest = now
}

// What specs and their measurements do. A retry may move a result, so that's left out.
type Recheck = enter(Band) | withdraw | measure([Sound?; 4]) | outage
type Rechecks = List<Recheck> where it.size <= 6

fn check_open_searches(earlier: [Action], rechecks: [Recheck]) {
  with_server(() => {
    var archive = Archive()
    opening: [Action] = [:enter(:house), :add(:loud), :add(:soft), :add(:faint), :enter(:quiet)]
    for action in opening + earlier { play(edit archive, action) }

    // So may a measurement that's already waiting.
    if archive.queue_size() > 0 { play(edit archive, :outage) }

    var searches = List<OpenSearch>()
    for filter in ["", "spec_id = 1", "spec_id in (1, 2)", "spec_id >= 1"] {
      for sort in ["verdict", "-verdict", "loudness", "-measured_on,verdict"] {
        more = "&sort={sort}&after={find(filter, "&sort={sort}&limit=1").text_at("next")}"
        rest = lines_of(find(filter, more), ["id", "spec_id"])
        searches.push(OpenSearch { filter, more, rest })
      }
    }

    for step in rechecks {
      next_id = archive.id_in_force() + 1
      play(edit archive, match step {
        :enter(band) => :enter(band)
        :withdraw => :withdraw
        :measure(answers) => :measure(answers)
        :outage => :outage
      })

      for edit open in searches { open.check_rest(new_spec: next_id) }
    }
  })
}

test "no spec or withdrawal moves a result in any search, and nor does what it has measured" (
  earlier: FewActions,
  rechecks: Rechecks,
) {
  set_time_limit(5m)
  check_open_searches(earlier, rechecks)
}

// Drawn steps seldom give a program up twice, or cancel it under a spec that a search has taken in.
test "that holds under the specs that a search takes in, however their measurements end" {
  set_time_limit(5m)
  earlier = each<List<Action>>([], [:outage, :enter(:house)], [:measure([Sound.loud; 4])])
  ending = each<Recheck>(:withdraw, :outage, :measure([Sound.soft, none, Sound.loud, none]))
  last: Recheck = :measure([Sound.faint, Sound.loud, Sound.soft, none])
  check_open_searches(earlier, [:enter(:wide), :enter(:wide), ending, :enter(:streaming), last])
}
