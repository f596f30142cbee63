// The archives that scenes start from.
import sql
import server/scenarios { Peers, Reply, wait }
import /src/main { wait_out_the_delays, with_server }
import ./requests { add_items, come_to_be, enter_spec, fields_of, item, withdraw, write_off }

with main

// ## One program, the poem

// Spec 2 requeues one item, whose stored reading it would accept.
pub fn requeue_poem() {
  _ = enter_spec("-23")
  _ = add_items([item("poem", "-24.5")])
  expect enter_spec("-24").int_at("requeued") == 1
}

pub fn give_up_on_poem() {
  Peers.answer("poem", "", status: 500)
  requeue_poem()
  wait_out_the_delays()
  expect come_to_be("given_up")
}

// ## "R 128", and then a tighter spec

// Two specs that share a name, of which the second requeues only item a.
pub fn usual_start() {
  _ = enter_spec("-23", name: "R 128")
  _ = add_items([item("a", "-22.45", "-3"), item("b", "-23", "-3"), item("c", "-30", "-3")])
  expect enter_spec("-23", "0.5", name: "R 128").int_at("requeued") == 1
}

// A tolerance of 0.5 would requeue only c.
pub fn add_abc() {
  _ = enter_spec("-23", name: "R 128")
  _ = add_items([item("a", "-23", "-3"), item("b", "-23", "-3"), item("c", "-22.2", "-3")])
}

// Adds these programs under a tolerance of 1, and has them measured.
pub fn add_and_tighten(names: [Text]) {
  _ = add_items(names.map(name => item(name, "-22.45", "-3")))
  expect enter_spec("-23", "0.5", name: "Tighter").int_at("requeued") == names.size
  wait(2s)
}

// Spec 2 requeues only item a, and the meter holds that call.
pub fn tighten() {
  _ = enter_spec("-23", name: "R 128")
  levels = [("a", "-22.45"), ("b", "-23"), ("c", "-30"), ("d", "-32")]
  _ = add_items(levels.map(((name, level)) => item(name, level, "-3")))
  expect enter_spec("-23", "0.5", name: "Tighter").int_at("requeued") == 1
}

// It requeues a, b and d.
pub fn enter_typo() -> Reply { enter_spec("-32", "0.5") }

pub fn make_typo() {
  tighten()
  expect enter_typo().int_at("requeued") == 3
}

// Spec 2 requeues a, b and c, which are all given up. It leaves d compliant.
pub fn lose_recordings() {
  for name in ["a", "b", "c"] { Peers.answer(name, "", status: 404) }
  _ = enter_spec("-23", name: "R 128")
  levels = [("a", "-22.45"), ("b", "-22.45"), ("c", "-22.45"), ("d", "-23")]
  _ = add_items(levels.map(((name, level)) => item(name, level, "-3")))
  expect enter_spec("-23", "0.5", name: "Tighter").int_at("requeued") == 3
  wait_out_the_delays()
  expect come_to_be("given_up given_up given_up compliant")
}

pub fn write_off_a() {
  lose_recordings()
  expect write_off(1).status() == 200
}

// Spec 3 has spec 2's limits, and spec 4 restores spec 2.
pub fn enter_and_withdraw_house() {
  expect enter_spec("-23", "0.5", name: "House").int_at("requeued") == 0
  expect fields_of(withdraw(3), ["id", "cancelled"]) == "4 0"
}

// ## Given up from the start

// The archive starts with a spec, and three items that were given up.
pub fn with_given_up(scene: fn()) {
  archive: Sql = """
    insert into spec (name, target, tolerance, peak_ceiling) values ('House', -24, 1, -1);
    with added as (
      insert into item (reference, title, measured_on, loudness, loudness_uncertainty, true_peak,
        peak_uncertainty, status, failures)
      select 'p' || n, 'A program', '2021-06-01', -30, 0.1, -6, 0.2, 'given_up', 6
      from generate_series(1, 3) n returning id)
    insert into ruling select id, 1, 'given_up', true from added
    """

  with_server(inserts: [archive], scene)
}
