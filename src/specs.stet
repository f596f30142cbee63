// Engineers enter delivery specs, and withdraw them. The latest entry is in force. A withdrawal
// adds an entry that `restores` an earlier one, and that's what withdraws all those between the
// two.
import error
import format { Flat }
import json { Json }
import sql { Row }
import server/db { Page, Tx }
import server/http { Created }
import server/owned
import server/row
import server/row_ids { Id }
import server/verbs { Verbs }
import ./access { Engineer, Specs, Staff }
import ./changeover
import ./loudness { Limits }
import ./recheck { Spec, Verdict }
import ./unread_input { Takes, page_parameters }

pub fn add_routes(edit router: http.Router<Text>) {
  router.read("GET /specs", list_specs)
  router.read("GET /specs/:id", show_spec)

  // These read the whole archive.
  router.with(http.Options { time_limit: changeover.time_limit, cpu: 60s }, group => {
    group.change("POST /specs", enter_spec)
    group.change("POST /specs/:id/withdraw", withdraw_spec)
  })
}

pub const inputs: List<Takes> = [
  Takes { route: "GET /specs", parameters: page_parameters },
  Takes { route: "POST /specs", body: true },
]

pub fn in_force() -> sql.Statement<Spec> { "select * from {row_in_force()} in_force" }

// The same, for a statement to join with. It has no row until a spec is entered.
pub fn row_in_force() -> sql.Rows<Spec> {
  "select * from {access.specs()} order by id desc limit 1"
}

// The specs that had been neither withdrawn nor restored while `last_id` was in force.
pub fn standing_at(last_id: Int) -> sql.Rows<Spec> {
  """
    select * from {access.specs()}
    where id <= {last_id} and not exists (
      select from {access.specs()} later
      where later.restores <= spec.id and spec.id < later.id and later.id <= {last_id})
    """
}

type Name = Text where 1 <= it.char_count() <= 200

pub data NewSpec is Json { name: Name, limits: Limits }

data Entered is Row {
  id: Id<Specs>,
  name: Text,
  limits: Limits,
  entered_at: Moment,
  requeued: Int,
  withdrawn: Bool,
  restores: Int?,
}

Entered is Json { writes_null = true }

fn entries() -> sql.Rows<Entered> {
  """
    select *, exists (
      select from {access.specs()} later where later.restores < spec.id and spec.id < later.id
    ) as withdrawn
    from {access.specs()}
    """
}

fn enter_spec(_: Engineer, edit tx: Tx, new: NewSpec) -> Created<Entered> {
  // Otherwise two changes could both replace the same spec.
  claim before in_force() { changeover.lock_archive called }

  changeover.lock_archive(edit tx)
  replaced = tx.one<Spec>(in_force())
  spec = row.required(tx.execute_one<Spec>("""
    insert into {access.specs()} (name, target, tolerance, peak_ceiling)
    values ({new.name}, {new.limits.target}, {new.limits.tolerance}, {new.limits.peak_ceiling})
    returning *
    """))

  // The archive is empty until it has a spec.
  if replaced is some(before) {
    requeued = changeover.compare_archive(edit tx, before.limits, spec)
    tx.execute("update {access.specs()} set requeued = {requeued} where id = {spec.id}")
  }

  Created(row.required(tx.find<Entered>(entries(), spec.id)))
}

data Withdrawal is Json { entry: Flat<Entered>, cancelled: Int }

fn withdraw_spec(_: Engineer, edit tx: Tx, id: Int) -> Created<Withdrawal> {
  // Otherwise it could withdraw a spec that has just been replaced.
  claim before in_force() { changeover.lock_archive called }

  changeover.lock_archive(edit tx)
  _ = error.found(tx.find<Spec>(access.specs(), id))
  if tx.one<Spec>(in_force())?.id != some(id) {
    fail error.conflict("Only the spec in force can be withdrawn.", code: "not_in_force")
  }

  // If this entry restores another, that one no longer stands, so this goes a step further back.
  restored_id = tx.one<Int>(
    "select id from {standing_at(id)} standing where id < {id} order by id desc limit 1"
  ) else fail error.conflict("There's no spec to go back to.", code: "nothing_to_restore")

  // It takes the next id, even if a change that was rolled back has drawn that from the sequence.
  entry = row.required(tx.execute_one<Spec>("""
    insert into {access.specs()} (id, name, target, tolerance, peak_ceiling, restores)
    select setval('spec_id_seq', {id + 1}), name, target, tolerance, peak_ceiling, id
    from {access.specs()} where id = {restored_id}
    returning *
    """))

  cancelled = changeover.restore_archive(edit tx, restored_id, entry)
  Created(Withdrawal {
    entry: Flat(row.required(tx.find<Entered>(entries(), entry.id))),
    cancelled,
  })
}

fn list_specs(_: Staff, paging: owned.Wanted<200>) -> Page<Entered> {
  db.page<Entered>(entries(), "id desc", paging.page())
}

// `verdicts` says how many items have each verdict under this spec.
data Summary is Json { spec: Entered, verdicts: Map<Text, Int> }

data Tally is Row { verdict: Verdict, items: Int }

fn show_spec(_: Staff, id: Int) -> Summary {
  spec = error.found(db.find<Entered>(entries(), id))
  tallies = db.all<Tally>("""
    select verdict, count(*) as items from {access.rulings()} where spec_id = {id} group by verdict
    """)

  var verdicts = no_verdicts()
  for tally in tallies { verdicts[tally.verdict.name] = tally.items }
  Summary { spec, verdicts }
}

// A count of 0 for each verdict.
pub fn no_verdicts() -> Map<Text, Int> { Map.of(Verdict.all, verdict => (Text(verdict.name), 0)) }
