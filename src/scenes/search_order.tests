// A search keeps its spec and its order from one page to the next. A search that's read in several
// pages is called a report here. against_model.tests tries the same with drawn steps.
import tasks
import server/scenarios { Peers, wait }
import /src/main { restart_after, wait_out_the_delays, with_server }
import /src/model { Sound, in_units }
import ./helpers/archives {
  enter_typo, make_typo, requeue_a, start_archive, tighten, with_given_up,
}
import ./helpers/locks { enter_spec_while_searches_wait }
import ./helpers/requests {
  add_items, come_to_be, enter_spec, find, item, lines_of, listed, next_of, reading, rulings_on,
  withdraw,
}

with main

const fields: List<Text> = [
  "id", "reference", "title", "aired_on", "measured_on", "loudness", "loudness_uncertainty",
  "true_peak", "peak_uncertainty", "spec_id", "spec_name", "verdict", "was_requeued",
]

test "a place in a report that no page gave is refused" {
  with_server(() => {
    start_archive([("a", "-23"), ("b", "-23"), ("c", "-22.2")])
    rest = find("", "&limit=1").text_at("next").trim_prefix("1.")
    after = each<Text>(rest, "2.{rest}", "x.{rest}", "1", "1.", "1.x")
    expect find("", "&after={after}").status() == 400
  })
}

// ## Across a new spec

test "a report stays under the spec of its first page, and a new search has the new one" {
  with_server(() => {
    start_archive([("a", "-23"), ("b", "-23"), ("c", "-22.2")])
    filter = `verdict = "compliant"`
    first = find(filter, "&limit=2")
    expect rulings_on(first) == ["a 1 compliant", "b 1 compliant"]
    tighten(requeues: 1)
    restart_after(0s)  // Any copy of the server may be asked for the next page.
    second = find(filter, "&limit=2&after={first.text_at("next")}")
    expect rulings_on(second) == ["c 1 compliant"] and next_of(second) is none
    expect rulings_on(find(filter, "&limit=2")) == ["a 2 compliant", "b 2 compliant"]
  })
}

test "a program that a new spec has measured again keeps its place in a report" {
  with_server(() => {
    start_archive([("a", "-23"), ("b", "-23"), ("c", "-22.2")])
    first = find("", "&sort=-loudness&limit=2")
    expect listed(first, "reference") == "c b"
    Peers.answer("c", reading("-23.9"))
    tighten(requeues: 1)
    expect come_to_be("compliant compliant noncompliant")
    second = find("", "&sort=-loudness&after={first.text_at("next")}")
    expect listed(second, "reference") == "a"
  })
}

test "a page that's read just as a spec is entered repeats no program" {
  with_given_up(() => {
    first = find("", "&sort=verdict&limit=2")
    expect listed(first, "reference") == "p1 p2"
    _ = tasks.all(
      () => enter_spec_while_searches_wait(),
      () => {
        wait(1s)
        second = find("", "&sort=verdict&after={first.text_at("next")}")
        expect rulings_on(second) == ["p3 1 pending"]
      },
    )
  })
}

test "a report that names its spec sorts a program by the reading that it had" {
  with_server(() => {
    start_archive([("a", "-23.56"), ("c", "-23.52"), ("d", "-23")])
    filter = each("spec_id = 1", `spec_name = "R 128"`, "spec_id <= 1")
    first = find(filter, "&sort=loudness&limit=1")
    expect listed(first, "reference") == "a"
    Peers.answer("a", reading("-23.46", "-3"))
    Peers.answer("c", reading("-23.6", "-3"))
    tighten(requeues: 2)
    expect come_to_be("compliant noncompliant compliant")
    rest = find(filter, "&sort=loudness&limit=10&after={first.text_at("next")}")
    expect lines_of(rest, ["reference", "reading.loudness"]) == ["c -23.60", "d -23.00"]
    expect listed(find(filter, "&sort=loudness"), "reference") == "c a d"
  })
}

test "a report sorts a requeued program as given up, under just the specs that had given it up" {
  with_server(() => {
    for name in ["a", "b"] { Peers.answer(name, "", status: 404) }
    start_archive([("a", "-22.45"), ("b", "-22.45"), ("d", "-23"), ("e", "-30")])
    tighten(requeues: 2)
    wait_out_the_delays()
    expect come_to_be("given_up given_up compliant noncompliant")
    (filter, limit, expected) = each<(Str, Int, List<Text>)>(
      ("spec_id = 2", 2, ["b 2 pending", "e 2 noncompliant"]),
      ("spec_id in (1, 2)", 5, ["b 2 pending", "e 1 noncompliant", "e 2 noncompliant"]),
    )

    first = find(filter, "&sort=verdict&limit={limit}")
    expect rulings_on(first).last_items(2) == ["d 2 compliant", "a 2 given_up"]
    Peers.answers.clear()
    expect enter_spec("-23", name: "Wide").int_at("requeued") == 2
    expect rulings_on(find(filter, "&sort=verdict&after={first.text_at("next")}")) == expected
  })
}

type Field = Int where 0 <= it < fields.size

// A new spec, and what the meter then says of every program. With no `sound`, it fails.
data Interruption { target: Target, sound: Sound? }

type Target = Int where -30 <= it <= -22

fn interrupt(interruption: Interruption) {
  for name in ["p1", "p2", "p3", "loud", "soft", "faint"] {
    if interruption.sound is some(sound) {
      measured = reading(in_units(sound.loudness), in_units(sound.peak))
      Peers.answer(name, measured.replace(":0.1,", ":0.05,").replace(":0.2}", ":0.3}"))
    } else {
      Peers.answer(name, "", status: 500)
    }
  }

  _ = enter_spec("{interruption.target}")
  wait(2s)
}

// Reads a report a program at a time, and compares it with one that was read all at once.
fn check_report(filter: Str, sort: Str, between_pages: [Interruption?; 5]) {
  with_given_up(() => {
    _ = add_items([item("loud", "-22.5"), item("soft", "-24.5"), item("faint", "-25.5", "-7")])
    whole = find(filter, "&sort={sort}")
    var page = find(filter, "&sort={sort}&limit=1"), ids = listed(page, "id")
    for between in between_pages {
      if between is some(interruption) { interrupt(interruption) }
      page = find(filter, "&sort={sort}&limit=1&after={page.text_at("next")}")
      expect listed(page, "spec_id") == "1"
      ids += " {listed(page, "id")}"
    }

    expect ids == listed(whole, "id") and next_of(page) is none
  })
}

test "whatever specs are entered, a report has each program once, under one spec" (
  field: Field,
  is_descending: Bool,
  between_pages: [Interruption?; 5],
) {
  set_time_limit(5m)
  check_report("", "{if is_descending { "-" } else { "" }}{fields[field]}", between_pages)
}

test "a report sorted by any field keeps its order, though every program that's measured changes" {
  set_time_limit(5m)
  first = Interruption { target: -30, sound: :near_edge }
  second = Interruption { target: -23, sound: :faint }
  sort = "{each("", "-")}{each(fields)}"
  check_report(each("", "spec_id = 1"), sort, [none, first, none, second, none])
}

// ## Across a withdrawal

test "a report keeps its spec and its order across a withdrawal, whether or not it names the spec" {
  with_server(() => {
    make_typo()
    filter = each("", "spec_id = 3", `spec_name = "House"`)
    first = find(filter, "&sort=verdict&limit=2")
    expect listed(first, "reference") == "c a"
    _ = withdraw(3)
    second = find(filter, "&sort=verdict&limit=2&after={first.text_at("next")}")
    expect rulings_on(second) == ["b 3 cancelled", "d 3 cancelled"] and next_of(second) is none
  })
}

test "a report sorted by any field keeps its order, even if what was cancelled is then measured" {
  set_time_limit(5m)
  sort = "&sort={each("", "-")}{each(fields)}"
  with_server(() => {
    requeue_a()
    Peers.answer("b", reading("-24"), delay: 10s)
    _ = enter_typo()
    whole = listed(find("", sort), "id")
    var page = find("", "{sort}&limit=1"), ids = listed(page, "id")
    for step in 0..3 {
      match step {
        0 => { expect withdraw(3).int_at("cancelled") == 2 }
        1 => { expect withdraw(4).int_at("cancelled") == 1 }
        else => {
          Peers.answer("b", reading("-40", "-9"))
          _ = enter_typo()
          expect come_to_be("noncompliant", `reference = "b"`)
        }
      }

      page = find("", "{sort}&limit=1&after={page.text_at("next")}")
      expect listed(page, "spec_id") == "3"
      ids += " {listed(page, "id")}"
    }

    expect ids == whole and next_of(page) is none
  })
}

test "a report sorts by the cancellations before its first page, and not by those after" {
  with_server(() => {
    make_typo()
    _ = withdraw(3)
    first = find("spec_id = 3", "&sort=verdict&limit=1")
    _ = withdraw(4)
    rest = find("spec_id = 3", "&sort=verdict&after={first.text_at("next")}")
    expect rulings_on(first) + rulings_on(rest)
      == ["b 3 cancelled", "d 3 cancelled", "c 3 noncompliant", "a 3 cancelled"]
  })
}
