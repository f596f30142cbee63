// While a change of spec has the archive, other writes wait for it, and reads go on.
import tasks
import server/scenarios { Peers, TestClient, wait }
import /src/main { with_server }
import ./helpers/archives {
  borderline, make_typo, requeue_a, requeue_poem, start_archive, tighten, with_given_up,
}
import ./helpers/locks {
  enter_spec_while_searches_wait, while_real_change_is_stalled, while_writes_wait,
}
import ./helpers/requests {
  add_account, add_items, admin, both_lists, come_to_be, enter_spec, fields_of, item, preview_spec,
  reading, references, valid_body, verdicts, withdraw, write_off,
}

with main

// ## Writes wait

// With a weaker lock they'd deadlock, and one would have to compare the archive again.
test "a change doesn't get the archive until the one before it has ended" {
  with_server(() => {
    began = Clock.now()
    _ = tasks.all(
      () => while_writes_wait(() => wait(5s)),
      () => {
        wait(1s)
        while_writes_wait(() => { expect Clock.now() >= began + 5s })
      },
    )
  })
}

test "an import waits for a change that takes as long as a million items do" {
  with_server(() => {
    _ = enter_spec("-23")
    _ = tasks.all(
      () => while_writes_wait(() => wait(36s)),
      () => {
        wait(1s)
        expect add_items([item("news", "-23")]).status() == 201
      },
    )

    expect verdicts() == "compliant"
  })
}

test "an import that's waiting for a change is saved, though its token is replaced meanwhile" {
  with_server(() => {
    _ = enter_spec("-23", name: "R 128")
    eve = add_account("eve", "engineer")
    _ = tasks.all(
      () => while_writes_wait(() => {
        wait(2s)
        expect admin().post("/accounts/2/token", "").status() == 201
        expect eve.get("/items").status() == 401 and references("") == ""
      }),
      () => {
        wait(1s)
        expect add_items([item("a", "-23", "-3")], eve).status() == 201
      },
    )

    expect references("") == "a"
  })
}

test "a withdrawal waits for a long change" {
  with_server(() => {
    make_typo()
    began = Clock.now()
    _ = tasks.all(
      () => while_writes_wait(() => wait(36s)),
      () => {
        wait(1s)
        expect withdraw(3).int_at("cancelled") == 2 and Clock.now() >= began + 36s
      },
    )
  })
}

test "a write-off waits for a change, and then finds that its program has been requeued" {
  with_given_up(() => {
    _ = tasks.all(
      () => enter_spec_while_searches_wait(),
      () => {
        wait(1s)
        expect write_off(2).status() == 404
      },
    )

    expect verdicts() == "pending pending pending" and both_lists() == ("", "")
  })
}

test "every write outlasts the longest change, even when waiting writes have all the connections" {
  set_time_limit(5m)
  with_given_up(() => {
    _ = add_account("sam", "staff")
    (method, route) = each(scenarios.served_routes().filter(served => served.0 != "GET"))
    patient = admin().with_timeout(1h)
    _ = tasks.all(
      () => while_writes_wait(() => {
        wait(29m)
        expect verdicts() == "given_up given_up given_up"
      }),
      () => {
        wait(1s)
        tasks.map_index(16, _ => patient.post("/specs", valid_body("/specs")).status())
      },
      () => {
        wait(2s)
        reply = patient.call(method, route.replace(":id", "2"), valid_body(route))
        if route == "/specs/:id/withdraw" {
          // The writes before it have replaced spec 2.
          expect reply.text_at("code") == "not_in_force"
        } else {
          expect reply.status() is 200 | 201
        }
      },
    )
  })
}

// ## Reads go on

test "while a long change has the archive locked, searches go on and answers keep" {
  with_server(() => {
    Peers.answer("poem", reading("-24.5"), delay: 3s)
    requeue_poem()
    wait(2s)
    while_writes_wait(() => {
      wait(45s)
      expect verdicts() == "pending"
    })

    expect come_to_be("compliant") and Peers.orders.size == 1
  })
}

test "a preview is answered while the archive is locked" {
  with_server(() => {
    requeue_a()
    while_writes_wait(() => { expect preview_spec("-32", "0.5").int_at("requeued") == 3 })
  })
}

// Spec 2 has requeued 20 programs. While `check` runs, a change or a withdrawal is under way, and
// the imports wait for it, as does an answer from each of the meter's slots.
fn with_busy_server(
  slots: Int,
  imports: Size,
  is_withdrawal: Bool,
  check: concurrent fn(TestClient),
) {
  with_server(more_settings: ["METER_SLOTS={slots}"], () => {
    eve = add_account("eve", "engineer").with_timeout(2s)
    names = List.filled_by(20, at => "p{at}")
    for name in names { Peers.answer(name, reading("-22.6", "-3"), delay: 4s) }
    start_archive(borderline(names))
    tighten(requeues: 20)
    wait(2s)
    expect Peers.orders.size == min(slots, 20)
    _ = tasks.all(
      () => while_real_change_is_stalled(is_withdrawal, () => {
        wait(3s)
        check(eve)
      }),
      () => {
        wait(1s)
        statuses = tasks.map_index(imports, at => add_items([item("late{at}", "-23")]).status())
        expect statuses.all(status => status == 201)
      },
    )
  })
}

fn check_preview_of_tighter(client: TestClient) {
  previewed = preview_spec("-23", "0.5", client: client)
  expect previewed.end is :status(200)
  expect fields_of(previewed, ["requeued", "new_measurements", "would_pass", "verdicts.pending"])
    == "0 0 0 20"
}

test "a preview doesn't wait behind the measurements and imports that are waiting for a change" {
  with_busy_server(each(16, 4), 9, each(false, true), eve => check_preview_of_tighter(eve))
}

type Slots = Int where 1 <= it <= 24
type Imports = Int where 0 <= it <= 40

test "no request that only reads waits for a change, however much else is waiting" (
  slots: Slots,
  imports: Imports,
  is_withdrawal: Bool,
) {
  set_time_limit(5m)
  with_busy_server(slots, imports, is_withdrawal, eve => {
    _ = tasks.map_index(6, _ => check_preview_of_tighter(eve))
    for (method, route) in scenarios.served_routes() {
      if method == "GET" {
        expect eve.get(route.replace(":id", "2")).end is :status(200)
      }
    }
  })
}
