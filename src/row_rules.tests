// These tests write to the tables directly, as a faulty route would.
import fake_net
import sql
import tasks
import server/db { Schema }
import server/test_db
import ./database

with fake_net.Network = test_db.network(),
  Net = fake_net.FakeNet {},
  test_db.TestDb = test_db.new(database.Migrations.steps)

fn commit(statements: [sql.Statement]) {
  db.transaction(tx => {
    for statement in statements { tx.execute(statement) }
  })
}

// Returns "saved", or why they weren't.
fn try_commit(statements: [sql.Statement]) -> Text {
  commit(statements) catch e { return "{e.status} {e.detail()}" }
  "saved"
}

// Spec 2 is in force. It has left item 1 alone, and requeued the others, which it would accept as
// they're stored. Item 2 is queued, 3 is between tries, and 4 was given up.
fn fill_archive() {
  commit([
    "insert into spec (name, target, tolerance, peak_ceiling) values ('Old', -23, 1, -1)",
    """
      insert into item (reference, title, measured_on, loudness, loudness_uncertainty, true_peak,
        peak_uncertainty)
      select n, n, '2021-06-01', case n when 1 then -23.5 else -24.5 end, 0.1, -6, 0.2
      from generate_series(1, 4) n
      """,
    "insert into ruling values (1, 1, 'compliant', false)",
    "insert into ruling select id, 1, 'noncompliant', false from item where id > 1",
  ])

  commit([
    "insert into spec (name, target, tolerance, peak_ceiling) values ('New', -24, 1, -1)",
    "update item set status = 'queued', due_at = now(), times_queued = 1 where id > 1",
    "insert into ruling values (1, 2, 'compliant', false)",
    "insert into ruling select id, 2, 'pending', true from item where id > 1",
  ])

  commit([
    "update item set status = 'retrying', failures = 1 where id = 3",
    "update ruling set verdict = 'failed' where item_id = 3 and spec_id = 2",
    "update item set status = 'given_up', failures = 6, due_at = null where id = 4",
    "update ruling set verdict = 'given_up' where item_id = 4 and spec_id = 2",
  ])
}

// Sends `statements` to that archive in one transaction, once `earlier` has been saved.
fn outcome(statements: [sql.Statement], earlier: [sql.Statement] = []) -> Text {
  test_db.connect(db.all_read_committed(), connection => {
    with db.Pool = db.new_pool(), db.Db = connection {
      fill_archive()
      commit(earlier)
      try_commit(statements)
    }
  })
}

fn broke(rule: Str) -> Text { "500 it broke the rule {rule}" }

// ## What may change

test "the first admin can't be given a stored token" {
  expect outcome(["update account set token_hash = 'hash' where id = 1"])
    .contains("first_admin_stores_no_token")
}

test "a settled verdict is never rewritten, and nor is what a change requeued" {
  expect outcome([
    each<sql.Statement>(
      "update ruling set verdict = 'compliant' where item_id = 2 and spec_id = 1",
      "update ruling set verdict = 'noncompliant' where item_id = 1 and spec_id = 1",
      "update ruling set verdict = 'pending' where item_id = 2 and spec_id = 1",
      "update ruling set was_requeued = false where item_id = 2 and spec_id = 2",
    ),
  ]) == broke("verdict_is_final")
}

test "a ruling is never removed" {
  expect outcome(["delete from ruling where spec_id = 1"]) == broke("ruling_is_kept")
}

test "a spec's limits are never edited" {
  expect outcome([
    each<sql.Statement>(
      "update spec set target = -22 where id = 1",
      "update spec set tolerance = 2 where id = 1",
      "update spec set peak_ceiling = 0 where id = 1",
    ),
  ]) == broke("limits_are_final")
}

test "only an item in the queue gets a new reading" {
  expect outcome([
    each<sql.Statement>(
      "update item set loudness = -23.6 where id = 1",
      "update item set loudness_uncertainty = 0 where id = 1",
      "update item set true_peak = -7 where id = 4",
      "update item set peak_uncertainty = 0 where id = 4",
    ),
  ]) == broke("measured_from_queue")
}

test "an item that was given up can't be passed off as measured" {
  expect outcome([
    "update item set status = 'measured' where id = 4",
    "update ruling set verdict = 'compliant' where item_id = 4 and spec_id = 2",
  ]) == broke("measured_from_queue")
}

type Changes {}

test "an item gets a new key exactly when it enters the queue, or a bad answer is counted" {
  (id, changes, verdict, fitting) = each<(Int, sql.Fragment<Changes>, Str, Int)>(
    (2, "status = 'queued'", "pending", 0),
    (2, "status = 'retrying', failures = 1, last_error = 'the meter answered 500'", "failed", 1),
    (2, "status = 'retrying', failures = 1, last_error = 'no answer from the meter'", "failed", 0),
    (3, "status = 'given_up', failures = 6, due_at = null, last_error = 'bad'", "given_up", 1),
    (4, "status = 'queued', failures = 0, due_at = now(), was_given_up = true", "pending", 1),
  )

  step = each(-1..=2)
  expect outcome([
    "update item set {changes}, times_queued = times_queued + {step} where id = {id}",
    "update ruling set verdict = {verdict} where item_id = {id} and spec_id = 2",
  ]) == if step == fitting { "saved" } else { broke("key_follows_tries") }
}

test "an item that was measured can't be queued with the key that measured it" {
  expect outcome(
    move_target() + [
      "update item set status = 'queued', due_at = now() where id = 1",
      "insert into ruling values (1, 3, 'pending', true)",
    ]
  ) == broke("key_follows_tries")
}

fn retry_given_up() -> List<sql.Statement> {
  [
    """
      update item set status = 'queued', due_at = now(), times_queued = 2, was_given_up = true
      where id = 4
      """,
    "update ruling set verdict = 'pending' where item_id = 4 and spec_id = 2",
  ]
}

test "an item that was given up is marked when it's queued again, and stays so" {
  unmarked = each<sql.Statement>(
    "update item set was_given_up = false where id = 4",
    "update item set status = 'queued' where id = 3",
  )

  expect outcome([unmarked], earlier: retry_given_up()) == broke("retry_is_marked")
}

test "a change can't record an item twice, and a queued item always has a next try" {
  (statement, constraint) = each<(sql.Statement, Str)>(
    ("insert into ruling values (2, 2, 'pending', true)", "ruling_pkey"),
    ("update item set due_at = null where id = 2", "due_while_queued"),
    ("update item set due_at = null where id = 3", "due_while_queued"),
  )

  expect outcome([statement]).contains(constraint)
}

test "a measurement is saved" {
  expect outcome([
    "update item set status = 'measured', loudness = -25, due_at = null where id = 3",
    "update ruling set verdict = 'compliant' where item_id = 3 and spec_id = 2",
  ]) == "saved"
}

// ## A verdict fits its item

test "an item that's pending, failed or given up can't be shown as anything else" {
  (id, fitting) = each((2, "pending"), (3, "failed"), (4, "given_up"))
  verdict = each("compliant", "noncompliant", "pending", "failed", "given_up")
  expect outcome(["update ruling set verdict = {verdict} where item_id = {id} and spec_id = 2"])
    == if verdict == fitting { "saved" } else { broke("verdict_fits_item") }
}

test "an item can't enter the queue, move in it or leave it without its verdict" {
  change = each<sql.Statement>(
    "update item set status = 'queued', due_at = now(), times_queued = 1 where id = 1",
    "update item set status = 'retrying' where id = 2",
    "update item set status = 'given_up', due_at = null where id = 3",
    "update item set status = 'measured', due_at = null where id = 3",
  )

  expect outcome([change]) == broke("verdict_fits_item")
}

fn new_item(loudness: Str, peak: Str) -> sql.Statement {
  """
    insert into item (reference, title, measured_on, loudness, loudness_uncertainty, true_peak,
      peak_uncertainty)
    values ('new', 'New', '2021-06-01', {loudness}::text::numeric, 0.1, {peak}::text::numeric, 0.2)
    """
}

test "a new item needs the verdict that its reading earns, to the hundredth" {
  (loudness, peak, fitting) = each(
    ("-25", "-1", "compliant"),
    ("-23", "-1", "compliant"),
    ("-25.01", "-1", "noncompliant"),
    ("-22.99", "-1", "noncompliant"),
    ("-24", "-0.99", "noncompliant"),
  )

  (spec, verdict) = (each(1, 2), each("compliant", "noncompliant"))
  ruling: sql.Statement = "insert into ruling values (5, {spec}, {verdict}, false)"
  expect outcome([new_item(loudness, peak), ruling])
    == if spec == 2 and verdict == fitting { "saved" } else { broke("verdict_fits_item") }
}

// Spec 3 is wider than spec 2, and takes over its verdicts as they are, except for one item's.
fn widen_except(id: Int?) -> List<sql.Statement> {
  [
    "insert into spec (name, target, tolerance, peak_ceiling) values ('Wide', -24, 2, -1)",
    """
      insert into ruling
      select item_id, 3, verdict, false from ruling
      where spec_id = 2 and item_id is distinct from {id}
      """,
  ]
}

test "a new spec has to give every item the verdict that fits it" {
  (id, fitting) = each((1, "compliant"), (2, "pending"), (3, "failed"), (4, "given_up"))
  verdict = each("compliant", "pending")
  expect outcome(widen_except(id) + ["insert into ruling values ({id}, 3, {verdict}, false)"])
    == if verdict == fitting { "saved" } else { broke("verdict_fits_item") }
}

test "a new spec can't skip an item" {
  expect outcome(widen_except(each(1..=4))) == broke("verdict_fits_item")
}

test "a new spec waits for an item that's being added, and can't skip that either" {
  test_db.connect(db.all_read_committed(), connection => {
    with db.Pool = db.new_pool(), db.Db = connection {
      fill_archive()
      outcomes = tasks.map_index(2, at => {
        if at == 0 {
          db.transaction_no_retry(tx => {
            tx.execute(new_item("-24", "-6"))
            tx.execute("insert into ruling values (5, 2, 'compliant', false)")
            _ = tasks.sleep(2s)
          })

          "saved"
        } else {
          _ = tasks.sleep(1s)
          try_commit(widen_except(none))
        }
      })

      expect outcomes == ["saved", broke("verdict_fits_item")]
    }
  })
}

test "an earlier spec that waits for a measurement has to get its outcome too" {
  verdict = each("pending", "compliant", "noncompliant")
  measure: List<sql.Statement> = [
    "update item set status = 'measured', loudness = -25.5, due_at = null where id = 2",
    "update ruling set verdict = 'compliant' where item_id = 2 and spec_id = 3",
    "update ruling set verdict = {verdict} where item_id = 2 and spec_id = 2",
  ]

  expect outcome(measure, earlier: widen_except(none))
    == if verdict == "noncompliant" { "saved" } else { broke("verdict_fits_item") }
}

// ## A change of spec

// Spec 3 rejects item 1, which spec 2 accepts. The other items' verdicts stay open.
fn move_target() -> List<sql.Statement> {
  [
    "insert into spec (name, target, tolerance, peak_ceiling) values ('Quiet', -25, 1, -1)",
    """
      insert into ruling
      select item_id, 3, verdict, false from ruling where spec_id = 2 and item_id > 1
      """,
  ]
}

test "a change can't flip a verdict without a measurement, whether or not it says it requeued" {
  flip: sql.Statement = "insert into ruling values (1, 3, 'noncompliant', {each(false, true)})"
  expect outcome(move_target() + [flip]) == broke("verdict_is_carried_over")
}

test "a change queues an item exactly if it says that it requeued it" {
  was_requeued = each(false, true)
  queue: List<sql.Statement> = [
    "update item set status = 'queued', due_at = now(), times_queued = 1 where id = 1",
    "insert into ruling values (1, 3, 'pending', {was_requeued})",
  ]

  expect outcome(move_target() + queue)
    == if was_requeued { "saved" } else { broke("verdict_is_carried_over") }
}

test "a change can't leave given up what it requeued" {
  expect outcome(widen_except(4) + ["insert into ruling values (4, 3, 'given_up', true)"])
    == broke("verdict_is_carried_over")
}

// ## A withdrawal

// Restores a spec, cancels these items' measurements, and gives every item the verdict that fits
// it.
fn withdrawal(cancelled: [Int], restores: Int = 1) -> List<sql.Statement> {
  [
    """
      insert into spec (name, target, tolerance, peak_ceiling, restores)
      select name, target, tolerance, peak_ceiling, id from spec where id = {restores}
      """,
    "update item set status = 'measured', due_at = null where id = any({cancelled})",
    """
      update ruling set verdict = 'cancelled', cancelled_by = (select max(id) from spec)
      where item_id = any({cancelled}) and verdict in ('pending', 'failed')
      """,
    judge_all(),
  ]
}

fn judge_all(was_requeued: Bool = false) -> sql.Statement {
  """
    insert into ruling select item_id, spec_id, verdict, {was_requeued} from fitting_verdict
    where spec_id = (select max(id) from spec)
    """
}

test "a withdrawal cancels exactly the measurements that haven't failed" {
  (cancelled, expected) = each<(List<Int>, Text)>(
    ([2], "saved"),
    ([], broke("the_rest_are_cancelled")),
    ([2, 3], broke("failed_is_not_cancelled")),
    ([2, 4], broke("failed_is_not_cancelled")),
  )

  expect outcome(withdrawal(cancelled), earlier: retry_given_up()) == expected
}

test "a withdrawal can't cancel what the restored spec is waiting for" {
  (cancelled, expected) =
    each<(List<Int>, Text)>(([], "saved"), ([2], broke("awaited_is_not_cancelled")))
  expect outcome(withdrawal(cancelled, restores: 2), earlier: widen_except(none)) == expected
}

test "a withdrawal restores the old limits, requeues nothing and settles nothing" {
  (at, faulty, rule) = each<(Int, sql.Statement, Str)>(
    (
      0,
      "insert into spec (name, target, tolerance, peak_ceiling, restores) values ('Old', -23, 2, -1, 1)",
      "withdrawal_restores_limits",
    ),
    (
      2,
      "update ruling set verdict = 'compliant' where item_id = 2 and spec_id = 2",
      "withdrawal_only_cancels",
    ),
    (3, judge_all(was_requeued: true), "withdrawal_requeues_nothing"),
  )

  var statements = withdrawal([2])
  statements[at] = faulty
  expect outcome(statements) == broke(rule)
}

test "only a withdrawal cancels" {
  change = widen_except(2) + ["insert into ruling values (2, 3, 'compliant', false)"]
  cancel: List<sql.Statement> = [
    "update item set status = 'measured', due_at = null where id = 2",
    "update ruling set verdict = 'cancelled', cancelled_by = 3 where item_id = 2 and spec_id = 2",
  ]

  (statements, rule) =
    each((cancel, "verdict_fits_item"), (change + cancel, "verdict_is_carried_over"))
  expect outcome(statements) == broke(rule)
}

test "what a withdrawal did is never undone" {
  (statement, rule) = each<(sql.Statement, Str)>(
    (
      "update ruling set verdict = 'compliant', cancelled_by = null where verdict = 'cancelled'",
      "cancelled_is_final",
    ),
    ("update spec set restores = null", "restores_is_final"),
  )

  expect outcome([statement], earlier: withdrawal([2])) == broke(rule)
}

// ## A write-off

fn write_off(id: Int) -> sql.Statement {
  "update item set write_off_reason = 'Tape lost' where id = {id}"
}

test "only an item that's given up can be written off" {
  id = each(1..=4)
  expect outcome([write_off(id)])
    .contains(if id == 4 { "saved" } else { "written_off_is_given_up" })
}

test "an item can't get another try unless its write-off ends" {
  end: List<sql.Statement> = ["update item set write_off_reason = null where id = 4"]
  (statements, expected) = each<(List<sql.Statement>, Str)>(
    (retry_given_up(), "written_off_is_given_up"),
    (["update item set due_at = now() where id = 4"], "due_while_queued"),
    (end + retry_given_up(), "saved"),
  )

  expect outcome(statements, earlier: [write_off(4)]).contains(expected)
}

test "a write-off can't change its item's reading or verdict" {
  (change, rule) = each<(sql.Statement, Str)>(
    ("update item set loudness = -24 where id = 4", "measured_from_queue"),
    (
      "update ruling set verdict = 'compliant' where item_id = 4 and spec_id = 2",
      "verdict_fits_item",
    ),
  )

  expect outcome([write_off(4), change]) == broke(rule)
}
