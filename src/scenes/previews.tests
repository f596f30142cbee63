// Seeing what a spec would do. long_changes.tests has previews on a busy server.
import tasks
import server/scenarios { Peers, wait }
import /src/main { with_server }
import ./helpers/archives { enter_typo, requeue_a }
import ./helpers/requests {
  add_account, admin, counts_under, listed, preview_spec, saved_rows, spec_body,
}

with main

test "a preview changes nothing, and gives the numbers that entering the spec then does" {
  with_server(() => {
    requeue_a()
    wait(2s)
    before = saved_rows()
    previewed = preview_spec("-32", "0.5")
    expect previewed.status() == 200 and previewed.int_at("requeued") == 3
    expect previewed.int_at("new_measurements") == 2 and previewed.int_at("would_pass") == 1
    expect previewed.json_at("verdicts")
      == `{"compliant":0,"noncompliant":1,"pending":3,"failed":0,"given_up":0,"cancelled":0}`
    wait(2s)
    expect saved_rows() == before and listed(admin().get("/specs"), "id") == "2 1"
    expect Peers.orders.map(order => order.text_at("reference")) == ["a"]

    entered = enter_typo()
    expect entered.int_at("id") == 3 and entered.int_at("requeued") == 3
    expect counts_under(3) == previewed.json_at("verdicts")
  })
}

test "before there's a spec, a preview is all zeros" {
  with_server(() => {
    previewed = preview_spec("-23", "1")
    expect previewed.int_at(each("requeued", "new_measurements", "would_pass")) == 0
    expect previewed.json_at("verdicts")
      == `{"compliant":0,"noncompliant":0,"pending":0,"failed":0,"given_up":0,"cancelled":0}`
  })
}

test "a preview is for engineers, and refuses what entering a spec does" {
  with_server(() => {
    expect preview_spec("-23", "1", client: add_account("sam", "staff")).status() == 403
    expect preview_spec("-23", "1", client: add_account("eve", "engineer")).status() == 200
    for body in [
      spec_body("-23.005", "1"),
      spec_body("-23", "-1"),
      spec_body("-23", "1", name: ""),
    ] {
      refused = admin().post("/specs/preview", body)
      expect refused.status() == 400 and refused.body == admin().post("/specs", body).body
    }
  })
}

test "a preview that races a change sees the archive before it or after it" {
  with_server(() => {
    requeue_a()
    replies = simulate(only: [], () => tasks.map_index(2, at => {
      if at == 0 { enter_typo() } else { preview_spec("-32", "0.5") }
    }))

    expect (replies[1].int_at("requeued"), replies[1].int_at("new_measurements")) is (3, 2) | (0, 0)
    expect replies[1].json_at("verdicts") == counts_under(3)
  })
}
