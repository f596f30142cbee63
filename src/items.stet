// Engineers add programs to the archive, each with the reading that it already has.
import error
import json { Json }
import sql { Row }
import time { Date }
import server/db { Tx }
import server/http { Created }
import server/verbs { Verbs }
import ./access { Engineer }
import ./changeover
import ./loudness { Reading }
import ./recheck { Item, Ruling, Spec }
import ./specs
import ./unread_input { Takes }

pub fn add_routes(edit router: http.Router<Text>) {
  options = http.Options { time_limit: changeover.time_limit, max_body: 10 << 20, cpu: 2s }
  router.with(options, group => group.change("POST /items", add_items))
}

pub const inputs: List<Takes> = [Takes { route: "POST /items", body: true }]

type Reference = Text where 1 <= it.char_count() <= 200
type Title = Text where 1 <= it.char_count() <= 500

data NewItem is Json, Row {
  reference: Reference,
  title: Title,
  aired_on: Date?,
  measured_on: Date,
  reading: Reading,
}

type NewItems = List<NewItem> where 1 <= it.size <= 1000

data Batch is Json { items: NewItems }
data Added is Json { added: Int }

fn add_items(_: Engineer, edit tx: Tx, batch: Batch) -> Created<Added> {
  // The insert has to come first: it waits for a change of spec, and holds off the next.
  claim before specs.in_force() { Tx.insert_all_new called }

  taken = tx.insert_all_new(access.items(), "reference", batch.items)
  if taken.first() is some(at) {
    fail error.conflict("The reference of items[{at}] is already in use.", code: "reference_taken")
  }

  spec =
    tx.one<Spec>(specs.in_force()) else fail error.conflict("Enter a spec first.", code: "no_spec")
  references = batch.items.map(new => copy new.reference)
  added = tx.all<Item>("select * from {access.items()} where reference = any({references})")
  rulings = added.map(item => Ruling {
    item_id: item.id,
    spec_id: spec.id,
    verdict: item.verdict(spec.limits),
    was_requeued: false,
  })

  Created(Added { added: tx.insert_all(access.rulings(), rulings) })
}
