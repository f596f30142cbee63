// The archives that scenes start from.
import sql
import server/scenarios { Peers, Reply }
import /src/main { wait_out_the_delays, with_server }
import ./requests { add_items, come_to_be, enter_spec, fields_of, item, withdraw, write_off }

with main

// ## One program, the poem

// Spec 2 requeues one item, whose stored reading it would accept.
pub fn requeue_poem() {
  _ = enter_spec("-23")
  _ = add_items([item("poem", "-24.5")])
  expect enter_spec("-24").int_at("requeued") == 1
}

pub fn give_up_on_poem() {
  Peers.answer("poem", "", status: 500)
  requeue_poem()
  wait_out_the_delays()
  expect come_to_be("given_up")
}

// ## "R 128", and then a tighter spec

// Enters "R 128", which is -23 ± 1, as spec 1, and adds these programs.
pub fn start_archive(levels: [(Text, Text)]) {
  _ = enter_spec("-23", name: "R 128")
  add_programs(levels)
}

// Each is a reference and a loudness. They all have a true peak of -3.
pub fn add_programs(levels: [(Text, Text)]) {
  _ = add_items(levels.map(((reference, loudness)) => item(reference, loudness, "-3")))
}

// Gives each of these programs a loudness that `tighten` requeues.
pub fn borderline(names: [Text]) -> List<(Text, Text)> {
  names.map(name => (copy name, Text("-22.45")))
}

// Enters -23 ± 0.5, and checks how many programs that requeues.
pub fn tighten(requeues: Int, name: Str = "Tighter") {
  expect enter_spec("-23", "0.5", name: name).int_at("requeued") == requeues
}

// The usual archive. Spec 2 requeues only a.
pub fn requeue_a() {
  start_archive([("a", "-22.45"), ("b", "-23"), ("c", "-30"), ("d", "-32")])
  tighten(requeues: 1)
}

// ## A mistaken spec

// In the usual archive, this requeues a, b and d.
pub fn enter_typo() -> Reply { enter_spec("-32", "0.5") }

// The usual archive, with the typo as spec 3.
pub fn make_typo() {
  requeue_a()
  expect enter_typo().int_at("requeued") == 3
}

// ## Lost recordings

// Spec 2 requeues a, b and c, which are all given up. It leaves d compliant.
pub fn lose_recordings() {
  for name in ["a", "b", "c"] { Peers.answer(name, "", status: 404) }
  start_archive([("a", "-22.45"), ("b", "-22.45"), ("c", "-22.45"), ("d", "-23")])
  tighten(requeues: 3)
  wait_out_the_delays()
  expect come_to_be("given_up given_up given_up compliant")
}

pub fn write_off_a() {
  lose_recordings()
  expect write_off(1).status() == 200
}

// Spec 3 has spec 2's limits, and spec 4 restores spec 2.
pub fn enter_and_withdraw_house() {
  expect enter_spec("-23", "0.5", name: "House").int_at("requeued") == 0
  expect fields_of(withdraw(3), ["id", "cancelled"]) == "4 0"
}

// ## Given up from the start

// The archive starts with a spec, and three items that were given up.
pub fn with_given_up(scene: fn()) {
  archive: Sql = """
    insert into spec (name, target, tolerance, peak_ceiling) values ('House', -24, 1, -1);
    with added as (
      insert into item (reference, title, measured_on, loudness, loudness_uncertainty, true_peak,
        peak_uncertainty, status, failures)
      select 'p' || n, 'A program', '2021-06-01', -30, 0.1, -6, 0.2, 'given_up', 6
      from generate_series(1, 3) n returning id)
    insert into ruling select id, 1, 'given_up', true from added
    """

  with_server(inserts: [archive], scene)
}
