// Engineers enter delivery specs. The latest one is in force.
import error
import json { Json }
import sql { Row }
import server/db { Page, Tx }
import server/http { Created }
import server/owned
import server/row
import server/row_ids { Id }
import server/verbs { Verbs }
import ./access { Engineer, Specs, Staff }
import ./changeover
import ./loudness { Limits }
import ./recheck { Spec, Verdict }

pub fn add_routes(edit router: http.Router<Text>) {
  router.read("GET /specs", list_specs)
  router.read("GET /specs/:id", show_spec)

  // This reads the whole archive.
  router.with(http.Options { time_limit: changeover.time_limit, cpu: 60s }, group => {
    group.change("POST /specs", enter_spec)
  })
}

pub fn in_force() -> sql.Statement<Spec> {
  "select * from {access.specs()} order by id desc limit 1"
}

type Name = Text where 1 <= it.char_count() <= 200

pub data NewSpec is Json { name: Name, limits: Limits }

data Entered is Json, Row {
  id: Id<Specs>,
  name: Text,
  limits: Limits,
  entered_at: Moment,
  requeued: Int,
}

fn enter_spec(_: Engineer, edit tx: Tx, new: NewSpec) -> Created<Entered> {
  // Otherwise two changes could both replace the same spec.
  claim before in_force() { changeover.lock_archive called }

  changeover.lock_archive(edit tx)
  replaced = tx.one<Spec>(in_force())
  spec = row.required(tx.execute_one<Spec>("""
    insert into {access.specs()} (name, target, tolerance, peak_ceiling)
    values ({new.name}, {new.limits.target}, {new.limits.tolerance}, {new.limits.peak_ceiling})
    returning *
    """))

  // The archive is empty until it has a spec.
  if replaced is some(before) {
    requeued = changeover.compare_archive(edit tx, before.limits, spec)
    tx.execute("update {access.specs()} set requeued = {requeued} where id = {spec.id}")
  }

  Created(row.required(tx.find<Entered>(access.specs(), spec.id)))
}

fn list_specs(_: Staff, paging: owned.Wanted<200>) -> Page<Entered> {
  db.page<Entered>(access.specs(), "id desc", paging.page())
}

// `verdicts` says how many items have each verdict under this spec.
data Summary is Json { spec: Entered, verdicts: Map<Text, Int> }

data Tally is Row { verdict: Verdict, items: Int }

fn show_spec(_: Staff, id: Int) -> Summary {
  spec = error.found(db.find<Entered>(access.specs(), id))
  tallies = db.all<Tally>("""
    select verdict, count(*) as items from {access.rulings()} where spec_id = {id} group by verdict
    """)

  var verdicts = no_verdicts()
  for tally in tallies { verdicts[tally.verdict.name] = tally.items }
  Summary { spec, verdicts }
}

// A count of 0 for each verdict.
pub fn no_verdicts() -> Map<Text, Int> { Map.of(Verdict.all, verdict => (Text(verdict.name), 0)) }
