// The report of measurements that were given up. Once the cause is mended, an engineer queues them
// again.
import error
import json { Json }
import sql { Row }
import server/db { Page, Tx }
import server/http
import server/owned
import server/verbs { Verbs }
import ./access { Engineer, Staff }
import ./changeover
import ./measuring

pub fn add_routes(edit router: http.Router<Text>) {
  router.read("GET /given-up", report)

  // After a long outage of the meter, a retry of all may be much of the archive.
  router.with(http.Options { time_limit: changeover.time_limit, cpu: 60s }, group => {
    group.change("POST /given-up/:id/retry", retry_one)
    group.change("POST /given-up/retry", retry_all)
  })
}

fn given_up() -> sql.Writable<access.Items, sql.Everyone> {
  access.items().where("status = 'given_up'")
}

data GivenUp is Json, Row { id: Int, reference: Text, title: Text, last_error: Text? }

fn report(_: Staff, paging: owned.Wanted<200>) -> Page<GivenUp> {
  db.page<GivenUp>(given_up(), "id", paging.page())
}

data Retried is Json { retried: Int }

fn retry_one(_: Engineer, edit tx: Tx, id: Int) -> Retried {
  item = error.found(tx.find_for_update<GivenUp>(given_up(), id))
  retry(edit tx, [item.id])
}

fn retry_all(_: Engineer, edit tx: Tx) -> Retried {
  ids = tx.all<Int>("select id from {given_up()} order by id for update")
  retry(edit tx, ids)
}

fn retry(edit tx: Tx, ids: [Int]) -> Retried {
  measuring.queue(edit tx, ids)
  Retried { retried: ids.size }
}
