// What a search finds, and which specs it answers for.
import server/scenarios { anonymous }
import /src/main { with_server }
import ./helpers/archives {
  enter_and_withdraw_house, make_typo, start_archive, tighten, write_off_a,
}
import ./helpers/requests {
  add_account, add_items, enter_spec, find, item, listed, next_of, references, rulings_on, verdicts,
  withdraw,
}

with main

// ## Filters

test "staff search by verdict, spec, date and reading" {
  with_server(() => {
    expect references("") == ""
    _ = enter_spec("-23")
    _ = add_items([
      item("news", "-23", aired_on: "2019-12-31"),
      item("advert", "-18", aired_on: "2020-01-01"),
      item("film", "-23.5", aired_on: "2020-01-02"),
    ])

    expect references(`verdict = "compliant"`) == "news film"
    expect references(`verdict = "compliant" and aired_on >= 2020-01-01`) == "film"
    expect references(`spec_name = "House" and measured_on = 2021-06-01`) == "news advert film"
    expect find("spec_id = 2").status() == 400
    expect references(`loudness < -23.49 or title contains "ADV"`) == "advert film"
    expect add_account("sam", "staff").get("/items").int_at("items.size") == 3
    expect anonymous().get("/items").status() == 401

    first = find("", "&sort=-aired_on&limit=2")
    expect listed(first, "reference") == "film advert"
    expect listed(find("", "&sort=-aired_on&after={first.text_at("next")}"), "reference") == "news"
  })
}

test "an old spec is found by its name or its id, and only if the filter names one" {
  with_server(() => {
    _ = enter_spec("-23", name: "Old")
    _ = add_items([item("poem", "-24.5")])
    _ = enter_spec("-24", name: "New")
    expect verdicts(each(`spec_name = "Old"`, `not spec_name = "New"`, "spec_id < 2"))
      == "noncompliant"
    expect listed(find(`spec_name in ("Old", "New")`), "spec_name") == "Old New"
    expect verdicts(`verdict = "noncompliant" or title contains "spec_id"`) == ""
  })
}

test "a search that can't be meant is refused, and not answered with nothing" {
  with_server(() => {
    _ = enter_spec("-23")
    filter = each(
      `verdict = "non-compliant"`,
      `id > 0 and not "Compliant" = verdict`,
      `verdict in ("failed", "given up")`,
      "colour = 1",
      "steady_loudness < 0",
      "^id = 1",
      "aired_on > 3",
      "verdict =",
    )

    expect find(filter).status() == 400
  })
}

test "a search can't use a column that isn't one of its fields" {
  with_server(() => {
    start_archive([("a", "-23")])
    for sort in ["steady_verdict", "-steady_loudness", "first_verdict", "times_queued"] {
      expect find("", "&sort={sort}").status() == 400
    }

    for filter in [`status = "measured"`, "write_off_reason = null"] {
      expect find(filter).status() == 400
    }
  })
}

// The references that a search gives, when it's read in pages of one.
fn one_at_a_time(sort: Str) -> Text {
  var page = find("", "&sort={sort}&limit=1"), shown = listed(page, "reference")
  while next_of(page) is some(after) {
    page = find("", "&sort={sort}&limit=1&after={after}")
    shown += " {listed(page, "reference")}"
  }

  shown
}

test "a program with no date of airing sorts after the rest, and is before no date" {
  with_server(() => {
    _ = enter_spec("-23", name: "R 128")
    _ = add_items([
      item("a", "-23", "-3", aired_on: "2020-01-02"),
      item("b", "-23", "-3", aired_on: none),
      item("c", "-23", "-3", aired_on: "2020-01-01"),
      item("d", "-23", "-3", aired_on: none),
    ])

    expect one_at_a_time("aired_on") == "c a b d" and one_at_a_time("-aired_on") == "d b a c"
    expect references("aired_on = null") == "b d" and references("aired_on < 2020-01-02") == "c"
    expect not find(`reference = "b"`).json_at("items.0").contains("aired_on")
  })
}

// ## Searches that name a spec

test "a search is refused if it names a spec that isn't there, or a name that's shared" {
  with_server(() => {
    start_archive([("a", "-22.45"), ("b", "-23"), ("c", "-30")])
    tighten(requeues: 1, name: "R 128")
    (filter, told) = each(
      (`spec_name = "R 128"`, `"R 128" is the name of specs 1, 2`),
      (`spec_name = "R128"`, `No spec has the name "R128"`),
      ("spec_id = 9", "No spec has the id 9"),
      ("spec_id != 9", "No spec has the id 9"),
      ("spec_id in (1, 9)", "No spec has the id 9"),
      ("spec_id = 1.5", "No spec has the id 1.5"),
      ("spec_id = null", "No spec has the id null"),
    )

    refused = find(filter)
    expect refused.status() == 400 and refused.text_at("error").contains(told)
  })
}

test "a search may match any number of specs by a list, a range or part of a name" {
  with_server(() => {
    start_archive([("a", "-22.45"), ("b", "-23"), ("c", "-30")])
    tighten(requeues: 1, name: "R 128")
    expect find("spec_id in (1, 2)").int_at("items.size") == 6
    expect find(`spec_name contains "R"`).int_at("items.size") == 6
    expect find("spec_id >= 9").int_at("items.size") == 0
    expect references("spec_id = 1.0") == "a b c" and references("spec_id = id") == "a b"
  })
}

test "a spec's name that's used again doesn't stop a report or change its spec" {
  with_server(() => {
    start_archive([("a", "-23"), ("b", "-23"), ("c", "-22.2")])
    filter = `spec_name = "R 128"`
    first = find(filter, "&limit=2")
    expect rulings_on(first) == ["a 1 compliant", "b 1 compliant"]
    tighten(requeues: 1, name: "R 128")
    second = find(filter, "&limit=2&after={first.text_at("next")}")
    expect rulings_on(second) == ["c 1 compliant"] and next_of(second) is none
    again = find(filter, "&limit=2")
    expect again.status() == 400 and again.text_at("error").contains("specs 1, 2")
  })
}

type SpecName = north | south | east
type SpecNames = List<SpecName> where 1 <= it.size <= 3
type SpecId = Int where 0 <= it <= 3
type Mention = by_id(SpecId) | by_name(SpecName)
type Wording = equal | reversed | unequal | one_of | none_of | nested

fn Mention.picks(self, id: Int, name: SpecName) -> Bool {
  self == :by_id(id) or self == :by_name(name)
}

// Returns the filter, and whether it asks for the spec that's mentioned or for the others.
fn Mention.filter(self, wording: Wording) -> (Text, Bool) {
  (field, value): (Str, Text) = match self {
    :by_id(id) => ("spec_id", "{id}")
    :by_name(name) => ("spec_name", "'{name.name}'")
  }

  match wording {
    :equal => ("{field} = {value}", true)
    :reversed => ("{value} = {field}", true)
    :unequal => ("{field} != {value}", false)
    :one_of => ("{field} in ({value}, {value})", true)
    :none_of => ("{field} not in ({value})", false)
    :nested => ("id > 0 and (id < 0 or not {field} != {value})", true)
  }
}

test "a search that mentions a spec answers for that one on every page, or is refused" (
  names: SpecNames,
  mention: Mention,
  wording: Wording,
  later: SpecName,
) {
  set_time_limit(5m)
  with_server(() => {
    var picked = List<Int>()
    for at, name in names {
      _ = enter_spec("-23", name: name.name)
      if at == 0 { _ = add_items([item("a", "-23"), item("b", "-23")]) }
      if mention.picks(at + 1, name) { picked.push(at + 1) }
    }

    (filter, is_wanted) = mention.filter(wording)
    first = find(filter, "&limit=1")
    expect first.status() == if picked.size == 1 { 200 } else { 400 }
    [meant] = picked else return

    _ = enter_spec("-23", name: later.name)
    var shown = rulings_on(first)
    if next_of(first) is some(after) { shown.append(rulings_on(find(filter, "&after={after}"))) }

    // A search for the other specs takes in a new one, unless that has the name that it ruled out.
    var ids = List.filled_by(names.size, at => at + 1).filter(id => (id == meant) == is_wanted)
    if not is_wanted and not ids.is_empty() and mention != :by_name(later) {
      ids.push(names.size + 1)
    }

    expect shown == ["a", "b"].flat_map(reference => ids.map(id => "{reference} {id} compliant"))
  })
}

// ## Specs that were withdrawn or restored

test "a withdrawn spec frees its name, and can still be searched by its id" {
  with_server(() => {
    make_typo()
    _ = withdraw(3)
    for filter in [
      `spec_name = "House"`,
      `spec_name != "House"`,
      `spec_name in ("House", "R 128")`,
    ] {
      refused = find(filter)
      expect refused.status() == 400 and refused.text_at("error").contains("withdrawn specs: 3")
    }

    expect listed(find(`spec_name = "Tighter"`), "spec_id") == "4 4 4 4"
    expect listed(find(`spec_name != "Tighter" and id = 1`), "spec_id") == "1 3"
    expect references(`spec_id = 3 and verdict = "cancelled"`) == "b d"
    expect enter_spec("-23", "0.5").int_at("requeued") == 0
    expect listed(find(`spec_name = "House"`), "spec_id") == "5 5 5 5"
    expect listed(find(`spec_name = "House" or spec_id = 3`), "spec_id") == "3 5 3 5 3 5 3 5"
  })
}

test "contains ignores case only in ASCII, and it and like take in withdrawn and restored specs" {
  with_server(() => {
    _ = enter_spec("-23", name: "R 128")
    _ = add_items([item("a", "-23", "-3", title: "Écoute")])
    tighten(requeues: 0)
    expect withdraw(2).status() == 201

    expect references(`title contains "ÉCOUTE"`) == "a"
    expect references(`title contains "écoute"`) == ""
    expect rulings_on(find(`spec_name = "R 128"`)) == ["a 3 compliant"]
    for filter in [`spec_name contains "R 128"`, `spec_name like "R%"`] {
      expect rulings_on(find(filter)) == ["a 1 compliant", "a 3 compliant"]
    }

    expect rulings_on(find(`spec_name contains "Tight"`)) == ["a 2 compliant"]
  })
}

test "a spec whose id is compared isn't left out for its name, and the name is still checked" {
  with_server(() => {
    write_off_a()
    enter_and_withdraw_house()
    expect listed(find(`spec_name = "Tighter"`), "spec_id") == "4 4 4 4"
    expect listed(find(`spec_name = "Tighter" and spec_id = 2`), "spec_id") == "2 2 2 2"
    either = `spec_name = "House" or spec_id = 3`
    expect find(either).status() == 400
    expect enter_spec("-23", "0.5", name: "House").int_at("id") == 5
    expect listed(find(either), "spec_id") == "3 5 3 5 3 5 3 5"

    _ = enter_spec("-23", "0.5", name: "House")
    expect find(`spec_name = "House" and spec_id = 5`).status() == 400
  })
}

test "only =, != and in bring a restored spec back into a search, and only by its own id" {
  with_server(() => {
    make_typo()
    _ = withdraw(3)
    _ = enter_spec("-40")
    _ = withdraw(5)  // Specs 2, 4 and 6 are now called Tighter, and only 6 stands.
    (filter, expected) = each(
      (`spec_name = "Tighter" and 2 = spec_id`, "2"),
      (`spec_name = "Tighter" and spec_id in (2, 6)`, "2 6"),
      (`spec_name = "Tighter" or spec_id = 4.0`, "4 6"),
      (`spec_name = "Tighter" or spec_id != 2`, "1 2 3 5 6"),
      (`spec_name = "Tighter" and spec_id != 2`, "6"),
      (`spec_name != "Tighter" or spec_id = 2`, "1 2 3 5"),
      (`spec_name = "Tighter" or spec_id = 3`, "3 6"),
      (`spec_name = "Tighter" and spec_id <= 4`, ""),
    )

    expect listed(find("id = 1 and ({filter})"), "spec_id") == expected
  })
}

test "a report by a name and an id keeps both specs, and takes in no later one of that name" {
  with_server(() => {
    make_typo()
    _ = withdraw(3)
    filter = `spec_name = "Tighter" or spec_id = 2`
    first = find(filter, "&limit=3")
    _ = enter_spec("-23", "0.5", name: "Tighter")
    _ = withdraw(5)
    second = find(filter, "&after={first.text_at("next")}")
    expect listed(first, "spec_id") == "2 4 2" and listed(second, "spec_id") == "4 2 4 2 4"
  })
}

test "a report by name stays with a spec that's restored between its pages" {
  with_server(() => {
    make_typo()
    first = find(`spec_name = "Tighter"`, "&limit=2")
    _ = withdraw(3)
    second = find(`spec_name = "Tighter"`, "&after={first.text_at("next")}")
    expect listed(first, "spec_id") == "2 2" and listed(second, "spec_id") == "2 2"
  })
}
