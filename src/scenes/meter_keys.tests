// The Idempotency-Key that each try sends to the meter.
import sql
import server/db { Db }
import server/scenarios { Peers, kill, start, wait }
import server/test_db
import /src/main {
  key_numbers, key_of, keys_for, restart_after, tries_of, wait_out_the_delays, with_server,
}
import ./helpers/archives { add_programs, borderline, requeue_a, start_archive, tighten }
import ./helpers/requests {
  add_items, admin, come_to_be, enter_spec, find, item, lines_of, listed, reading, verdicts,
}

with main

// ## From one try to the next

test "one bad answer costs one try, though the meter repeats its answer to a key" {
  with_server(() => {
    Peers.repeats = true
    Peers.answer("a", `{"error":"busy"}`, status: each(500, 200))
    requeue_a()
    expect come_to_be("failed", `reference = "a"`)
    Peers.answer("a", reading("-22.6", "-3"))
    wait(1m)
    expect come_to_be("compliant", `reference = "a" and spec_id = 2`)
    expect key_numbers() == [1, 2]
  })
}

test "a try that gets no answer keeps its key, and one that gets a 500 doesn't" {
  with_server(meter_timeout: 10s, () => {
    requeue_a()
    expect come_to_be("failed", `reference = "a"`)
    Peers.answer("a", "", status: 500)
    restart_after(1m)
    wait(2s)
    Peers.answer("a", reading("-22.6", "-3"))
    restart_after(4m)
    expect come_to_be("compliant", `reference = "a"`)
    expect key_numbers() == [1, 1, 2]
  })
}

test "six tries that get bad answers use six keys, and a retry uses a seventh" {
  with_server(() => {
    Peers.answer("a", "", status: 500)
    requeue_a()
    wait(2s)
    for delay in [1m, 4m, 16m, 64m, 256m] {
      restart_after(delay)
      wait(2s)
    }

    expect verdicts(`reference = "a"`) == "given_up" and key_numbers() == [1, 2, 3, 4, 5, 6]
    expect admin().post("/given-up/1/retry", "").int_at("retried") == 1
    wait(2s)
    expect key_numbers() == [1, 2, 3, 4, 5, 6, 7]
  })
}

test "a 409 from the meter is a bad status and a 204 is no reading, so each ends its key" {
  with_server(() => {
    Peers.answer("a", "", status: 409)
    Peers.answer("b", "", status: 204)
    start_archive(borderline(["a", "b"]))
    tighten(requeues: 2)
    wait_out_the_delays()
    expect come_to_be("given_up given_up")

    for name in ["a", "b"] {
      expect tries_of(name) == 6 and Set.of(keys_for(name)).size == 6
    }

    expect listed(find(""), "reading.loudness") == "-22.45 -22.45"
    expect lines_of(admin().get("/given-up"), ["reference", "last_error"])
      == ["a the meter answered 409", "b the meter's answer isn't a valid reading"]
  })
}

test "six tries that get no answer use one key, and a retry uses another" {
  with_server(meter_timeout: 5s, () => {
    requeue_a()
    for _ in 0..5 {
      wait(7s)
      restart_after(5h)
    }

    expect come_to_be("given_up", `reference = "a"`)
    expect admin().post("/given-up/1/retry", "").int_at("retried") == 1
    wait(2s)
    expect key_numbers() == [1, 1, 1, 1, 1, 1, 2]
  })
}

// How a try ends. `is_answer` says whether the meter answered it.
table Ending  | is_answer: Bool {
  measured    | true
  error       | true
  too_busy    | true
  not_reading | true
  too_long    | true
  silence     | false
  crash       | false
}

type Endings = List<Ending> where it.size <= 9

// Programs p and q each get one try. If they've left the queue, a retry or a change puts them back.
fn try_both(ending: Ending, prefers_retry: Bool) {
  Peers.answers.clear()
  for name in ["p", "q"] {
    match ending {
      :measured => Peers.answer(name, reading("-24.5"))
      :error => Peers.answer(name, "", status: 500)
      :too_busy => Peers.answer(name, "", status: 429)
      :not_reading => Peers.answer(name, "\{}")
      :too_long => Peers.answer(name, " ".repeat((1 << 20) + 1))
      :silence | :crash => {}
    }
  }

  shown = verdicts(`reference = "p"`)
  if shown is "pending" | "failed" {
    restart_after(5h)
  } else if shown == "given_up" and prefers_retry {
    expect admin().post("/given-up/retry", "").int_at("retried") == 2
  } else {
    is_even = admin().get("/specs").int_at("items.size") % 2 == 0
    expect enter_spec(if is_even { "-23" } else { "-24" }).int_at("requeued") == 2
  }

  wait(if ending == :silence { 7s } else { 2s })
}

// Checks that a try has its program's last key if that wasn't answered or given up on, and
// otherwise one that no program has had.
fn check_keys(endings: [Ending], prefers_retry: Bool) {
  with_server(meter_timeout: 5s, () => {
    _ = enter_spec("-23")
    _ = add_items([item("p", "-24.5"), item("q", "-24.5")])
    var used = Set<Text>(), unanswered = Map<Text, Text>()
    for ending in endings {
      Peers.orders.clear()
      try_both(ending, prefers_retry)
      expect tries_of("p") == 1 and tries_of("q") == 1
      for order in Peers.orders {
        (name, key) = (order.text_at("reference"), key_of(order))
        if unanswered.swap_remove(name) is some(kept) {
          expect key == kept
        } else {
          expect not used.has(key)
        }

        used.add(key)
        if not ending.is_answer { unanswered[name] = key }
      }

      if verdicts() == "given_up given_up" { unanswered.clear() }
    }
  })
}

test "a key is sent until it's answered, and never after" (endings: Endings, prefers_retry: Bool) {
  set_time_limit(5m)
  check_keys(endings, prefers_retry)
}

// Drawn tries seldom fail six times in a row.
test "a seventh try has a new key however the sixth ended, whether a retry or a change brings it" {
  set_time_limit(5m)
  endings = List.filled(5, Ending.error) + [each(Ending.error, :silence), :error, :measured]
  check_keys(endings, prefers_retry: each(false, true))
}

// ## Backups

// Stands in for pg_dump and pg_restore, for the archive, its sequences and the calls under way.
const backup_tools: Sql = """
  create function back_up() returns void language plpgsql as $$
  declare name text;
  begin
    drop schema if exists backup cascade;
    create schema backup;
    foreach name in array array['spec', 'item', 'ruling', 'snapshot', 'st_call'] loop
      execute format('create table backup.%I as table %I', name, name);
    end loop;
  end $$;

  create function restore() returns void language plpgsql as $$
  declare name text;
  begin
    foreach name in array array['spec', 'item', 'ruling', 'snapshot', 'st_call'] loop
      execute format('alter table %I disable trigger user', name);
    end loop;

    truncate spec, item, ruling, snapshot, st_call restart identity;
    foreach name in array array['spec', 'item', 'ruling', 'snapshot', 'st_call'] loop
      execute format('insert into %I table backup.%I', name, name);
      execute format('alter table %I enable trigger user', name);
    end loop;

    perform setval('spec_id_seq', max(id)) from spec;
    perform setval('item_id_seq', max(id)) from item;
  end $$
  """

fn back_up() {
  with db.Pool = db.new_pool(), Db = test_db.of_scene() { _ = db.execute("select back_up()") }
}

fn restore() {
  kill()
  with db.Pool = db.new_pool(), Db = test_db.of_scene() { _ = db.execute("select restore()") }
  start([])
}

test "a program that's added after a restore doesn't get the reading of one that had its id" {
  with_server(inserts: [backup_tools], () => {
    (lost, added, expected) = each<(List<Text>, List<Text>, List<Text>)>(
      (["a"], ["b"], ["b noncompliant -22.40"]),
      (["a", "b"], ["b", "a"], ["b noncompliant -22.40", "a compliant -22.60"]),
    )

    Peers.repeats = true
    Peers.answer("a", reading("-22.6", "-3"))
    Peers.answer("b", reading("-22.4", "-3"))
    _ = enter_spec("-23", name: "R 128")
    back_up()
    add_programs(borderline(lost))
    tighten(requeues: lost.size)
    wait(2s)

    restore()
    add_programs(borderline(added))
    tighten(requeues: added.size)
    wait(2s)
    expect lines_of(find(""), ["reference", "verdict", "reading.loudness"]) == expected
    expect not keys_for("b").any(key => keys_for("a").has(key))
  })
}

// Some differ only in case, in a space, in how an accent is written, or at the very end.
const lookalikes: List<Text> = [
  "a",
  "A",
  "a ",
  "\u{e9}",
  "e\u{301}",
  "{"x".repeat(199)}1",
  "{"x".repeat(199)}2",
]

type Lookalike = Int where 0 <= it < lookalikes.size

// A program is added, and a new spec has every program tried. Then the database may be backed up,
// or restored.
data Shift { added: Lookalike, is_answered: Bool, then: Upkeep }
type Upkeep = restore | back_up | restart

test "no key is sent for two references, whenever the database is backed up and restored" (
  shifts: [Shift; 5],
) {
  set_time_limit(5m)
  with_server(meter_timeout: 1s, inserts: [backup_tools], () => {
    _ = enter_spec("-23")
    back_up()
    for shift in shifts {
      for name in lookalikes {
        Peers.answer(name, reading("-24.5"), delay: if shift.is_answered { 0s } else { 5s })
      }

      _ = add_items([item(lookalikes[shift.added], "-24.5")])
      is_even = admin().get("/specs").int_at("items.size") % 2 == 0
      expect enter_spec(if is_even { "-23" } else { "-24" }).int_at("requeued") > 0
      wait(3s)
      match shift.then {
        :restore => restore()
        :back_up => back_up()
        :restart => restart_after(5h)
      }
    }

    var owners = Map<Text, Text>()
    for order in Peers.orders {
      reference = order.text_at("reference")
      expect owners.get_or_insert(key_of(order), reference) == reference
    }
  })
}
