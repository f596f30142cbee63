// Engineers enter delivery specs. The latest one is in force.
import json { Json }
import sql { Row }
import server/db { Tx }
import server/http { Created }
import server/row
import server/row_ids { Id }
import server/verbs { Verbs }
import ./access { Engineer, Specs }
import ./loudness { Limits }

pub fn add_routes(edit router: http.Router<Text>) { router.change("POST /specs", enter_spec) }

pub data SpecLimits is Row { id: Int, limits: Limits }

pub fn in_force(edit tx: Tx) -> SpecLimits? {
  tx.one<SpecLimits>("select * from {access.specs()} order by id desc limit 1")
}

type Name = Text where 1 <= it.char_count() <= 200

data NewSpec is Json { name: Name, limits: Limits }
data Spec is Json, Row { id: Id<Specs>, name: Text, limits: Limits, entered_at: Moment }

fn enter_spec(_: Engineer, edit tx: Tx, new: NewSpec) -> Created<Spec> {
  Created(row.required(tx.execute_one<Spec>("""
    insert into {access.specs()} (name, target, tolerance, peak_ceiling)
    values ({new.name}, {new.limits.target}, {new.limits.tolerance}, {new.limits.peak_ceiling})
    returning *
    """)))
}
