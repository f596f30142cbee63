// The report of measurements that were given up. Once the cause is mended, an engineer queues them
// again. One whose recording is lost can be written off, which moves it to a list of its own.
import error
import format { Flat }
import json { Json }
import sql { Row }
import server/db { Page, Tx }
import server/http
import server/owned
import server/verbs { Verbs }
import ./access { Engineer, Staff }
import ./changeover
import ./measuring
import ./unread_input { Takes, page_parameters }

pub fn add_routes(edit router: http.Router<Text>) {
  router.read("GET /given-up", report)
  router.read("GET /written-off", list_written_off)

  // After a long outage of the meter, a retry of all may be much of the archive.
  router.with(http.Options { time_limit: changeover.time_limit, cpu: 60s }, group => {
    group.change("POST /given-up/:id/retry", retry_one)
    group.change("POST /given-up/retry", retry_all)
    group.change("POST /given-up/:id/write-off", write_off)
  })
}

pub const inputs: List<Takes> = [
  Takes { route: "GET /given-up", parameters: page_parameters },
  Takes { route: "GET /written-off", parameters: page_parameters },
  Takes { route: "POST /given-up/:id/write-off", body: true },
]

fn given_up() -> sql.Writable<access.Items, sql.Everyone> {
  access.items().where("status = 'given_up'")
}

fn reported() -> sql.Writable<access.Items, sql.Everyone> {
  given_up().where("write_off_reason is null")
}

data GivenUp is Json, Row { id: Int, reference: Text, title: Text, last_error: Text? }

fn report(_: Staff, paging: owned.Wanted<200>) -> Page<GivenUp> {
  db.page<GivenUp>(reported(), "id", paging.page())
}

// ## Retries

data Retried is Json { retried: Int }

// It may be one that's written off, whose recording has turned up.
fn retry_one(_: Engineer, edit tx: Tx, id: Int) -> Retried {
  item = error.found(tx.find_for_update<GivenUp>(given_up(), id))
  retry(edit tx, [item.id])
}

fn retry_all(_: Engineer, edit tx: Tx) -> Retried {
  ids = tx.all<Int>("select id from {reported()} order by id for update")
  retry(edit tx, ids)
}

fn retry(edit tx: Tx, ids: [Int]) -> Retried {
  measuring.queue(edit tx, ids, spec_id: none)
  Retried { retried: ids.size }
}

// ## Write-offs

type Reason = Text where 1 <= it.char_count() <= 500

data WriteOff is Json { reason: Reason }
data WrittenOff is Json { written_off: Int }

fn write_off(_: Engineer, edit tx: Tx, id: Int, new: WriteOff) -> WrittenOff {
  item = error.found(tx.find_for_update<GivenUp>(reported(), id))
  tx.must_change("update {reported()} set write_off_reason = {new.reason} where id = {item.id}")
  WrittenOff { written_off: 1 }
}

data Lost is Json, Row { item: Flat<GivenUp>, reason: Text }

fn list_written_off(_: Staff, paging: owned.Wanted<200>) -> Page<Lost> {
  lost: sql.Rows<Lost> =
    "select *, write_off_reason as reason from {given_up()} where write_off_reason is not null"
  db.page<Lost>(lost, "id", paging.page())
}
