// Moves the whole archive from one spec to the next, in the transaction that enters or withdraws a
// spec. So nobody sees an archive that's half compared.
import server/db { Tx }
import ./access
import ./loudness { Limits }
import ./measuring
import ./recheck { Item, Spec, Standing }
import ./steady_order

const batch_size = 5000

// How long a change may take. Every route that writes needs this limit, since it may wait that long
// for the archive, or for a connection that a waiting write has.
pub const time_limit = 30m

// Keeps every other write to the archive waiting until the commit, and lets searches go on. Those
// writes have to lock or write an item before they read a spec or a ruling.
pub fn lock_archive(edit tx: Tx) { tx.execute("lock table item in exclusive mode") }

// Gives each item its ruling under `after`, and returns how many were requeued. Call it with the
// archive locked.
pub fn compare_archive(edit tx: Tx, before: Limits, after: Spec) -> Int {
  var last_id = 0, requeued = 0
  loop {
    items = tx.all<Item>(
      "select * from {access.items()} where id > {last_id} order by id limit {batch_size}"
    )

    last_id = items.last()?.id else break
    carried = items.map(item => item.carry_over(before, after.limits))
    _ = tx.insert_all(access.rulings(), carried.map(each => each.ruling_under(after.id)))
    to_queue = carried.filter(each => each.needs_queuing).map(each => each.item_id)
    steady_order.take_snapshots(edit tx, after.id, to_queue)
    measuring.queue(edit tx, to_queue, after.id)
    requeued += carried.count(each => each.was_requeued)
  }

  update_statistics(edit tx)
  requeued
}

// Gives each item its ruling under `entry`, which restores the spec `restored_id`, and returns how
// many measurements were cancelled. Call it with the archive locked.
pub fn restore_archive(edit tx: Tx, restored_id: Int, entry: Spec) -> Int {
  var last_id = 0, cancelled = 0
  loop {
    standings = tx.all<Standing>("""
      select item.*, (
        select verdict from {access.rulings()} where item_id = item.id and spec_id = {restored_id}
      ) as under_restored
      from {access.items()} where id > {last_id} order by id limit {batch_size}
      """)

    last_id = standings.last()?.item.id else break
    restored = standings.map(standing => standing.restore(entry))
    _ = tx.insert_all(access.rulings(), restored.map(each => each.ruling))
    to_cancel = restored.filter(each => each.is_cancelled).map(each => each.ruling.item_id)
    measuring.cancel(edit tx, to_cancel, entry)
    cancelled += to_cancel.size
  }

  update_statistics(edit tx)
  cancelled
}

// Otherwise Postgres takes the new spec to have no rulings, and each search sorts all of them.
fn update_statistics(edit tx: Tx) { tx.execute("analyze ruling") }
