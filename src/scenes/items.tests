// Adding programs to the archive.
import server/test_db
import /src/main { with_server }
import ./helpers/requests { add_account, add_items, enter_spec, item, references, verdicts }

with main

test "a new item is judged by the spec in force" {
  with_server(() => {
    expect add_items([item("news", "-23")]).status() == 409
    _ = enter_spec("-23")
    added = add_items([item("news", "-23"), item("advert", "-18"), item("film", "-23", "0.5")])
    expect added.int_at("added") == 3
    expect verdicts() == "compliant noncompliant noncompliant"
  })
}

test "a batch is refused whole if it repeats a reference, or isn't an engineer's" {
  with_server(() => {
    _ = enter_spec("-23")
    _ = add_items([item("news", "-23")])
    repeated = add_items([item("film", "-23"), item("news", "-20")])
    expect repeated.status() == 409 and repeated.contains("items[1]")
    expect add_items([item("film", "-23"), item("film", "-20")]).status() == 409
    expect add_items([item("film", "-23")], add_account("sam", "staff")).status() == 403
    expect add_items([]).status() == 400
    expect test_db.rows("select id from item").size == 1
    expect references("loudness = -23") == "news"  // An import can't correct a reading.
  })
}

test "a batch is refused whole if it has too many items, or too long a reference or title" {
  with_server(() => {
    _ = enter_spec("-23", name: "R 128")
    for (too_long, field) in [
      (item("é".repeat(201), "-23", "-3"), "items[1].reference"),
      (item("b", "-23", "-3", title: "é".repeat(501)), "items[1].title"),
    ] {
      refused = add_items([item("a", "-23", "-3"), too_long])
      expect refused.status() == 400 and refused.contains(field)
    }

    expect add_items(List.filled_by(1001, at => item("p{at}", "-23", "-3"))).status() == 400
    expect references("") == ""
  })
}
