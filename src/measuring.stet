// Has the meter measure each item that's due. The queue is the items themselves, so an item can't
// be in it twice.
import sql
import server/db { Tx }
import server/jobs
import server/jobs_sql
import ./access
import ./meter { Answer, Meter }
import ./meter_key
import ./recheck { Item, Progress, Spec }
import ./steady_order

// Gives each of these items a fresh set of tries, beginning now, and a new key at the meter. One
// that was written off no longer is. `spec_id` is the spec that requeues them, or none for a retry.
pub fn queue(edit tx: Tx, ids: [Int], spec_id: Int?) {
  tx.execute("""
    update {access.items()}
    set status = 'queued', due_at = now(), failures = 0, last_error = null, write_off_reason = null,
      was_given_up = (status = 'given_up'), {meter_key.set_next()}
    where id = any({ids})
    """)

  // Every spec that had given up on one of them waits for it again.
  tx.execute("""
    update {access.rulings()} set {steady_order.reopened_by(spec_id)}
    where item_id = any({ids}) and verdict = 'given_up'
    """)
}

// Takes these items out of the queue, with the readings that they have. `entry` is the
// withdrawal's.
pub fn cancel(edit tx: Tx, ids: [Int], entry: Spec) {
  tx.execute("update {access.items()} set status = 'measured', due_at = null where id = any({ids})")
  tx.execute("""
    update {access.rulings()} set {steady_order.cancelled_by(entry.id)}
    where item_id = any({ids}) and verdict = 'pending'
    """)
}

// A try has three steps: `begin`, `ask` and `save`. If this server crashes before the last, the try
// is made again, and isn't held against the item.
pub fn run(meter: Meter) {
  jobs_sql.run_due(
    "measurements",
    () => access.items().where("due_at is not null"),
    "due_at",
    once_per: meter_key.number_column,
    begin,
    job => ask(meter, job.value, job.idempotency_key),
    save,
    jobs.Options {
      max_concurrent: meter.slots,
      max_concurrent_per_owner: meter.slots,
      try_timeout: meter.timeout + 1m,
      // This has to outlast a change of spec. An answer that waits to be saved can't renew its
      // lease, and if that ends, the program is measured again.
      lease: 5m,
    },
  )
}

// Saves which key the try has before that's sent, so that a repeat of the try has the same one.
fn begin(edit tx: Tx, due: Progress, was_cut_short: Bool) -> Progress? {
  begun = Progress { ..due, key: due.key.for_try(due.last_error, was_cut_short) }
  if begun != due { tx.save(access.items(), due, begun) }
  begun
}

data Outcome { key_number: Int, answer: Answer }

fn ask(meter: Meter, begun: Progress, job_key: Str) -> Outcome {
  answer = meter.measure(begun.reference, begun.key.header(job_key, begun.reference))
  Outcome { key_number: begun.key.number, answer }
}

fn save(edit tx: Tx, found: Progress?, outcome: Outcome) {
  // The database can't tell whether the meter really answered, so that's proved here.
  claim before Tx.save<access.Items, sql.Everyone, Progress>(_, _, _, saved) {
    match outcome.answer {
      :measured(reading) => saved.item.status == :measured and saved.item.reading == reading
      :failed(_) => saved.item.status is :retrying | :given_up
    }
  }

  // It's saved unless the item has left the queue or has another key, and then nothing is written.
  claim if found is some(now)
      and now.item.status is :queued | :retrying
      and now.key.number == outcome.key_number {
    fails or Tx.save called
  } else {
    Tx.save never called and update_open_rulings never called
  }

  before = found else panic("items are never deleted")
  if not before.awaits(outcome.key_number) { return }
  after = match outcome.answer {
    :measured(reading) => before.after_reading(reading, Clock.now())
    :failed(failure) => before.after_failure(failure, Clock.now())
  }

  tx.save(access.items(), before, after)
  update_open_rulings(edit tx, after.item)
  if after.item.status == :given_up {
    tx.log_after_commit("gave up measuring item {after.item.id} after {after.failures} failures")
  }
}

// Every spec that has waited for this measurement gets its outcome. Earlier verdicts stand.
fn update_open_rulings(edit tx: Tx, item: Item) {
  waiting = tx.all<Spec>("""
    select spec.* from {access.rulings()} join {access.specs()} on spec.id = ruling.spec_id
    where ruling.item_id = {item.id} and ruling.verdict in ('pending', 'failed', 'given_up')
    """)

  for spec in waiting {
    tx.must_change("""
      update {access.rulings()} set {steady_order.new_verdict(item.verdict(spec.limits))}
      where item_id = {item.id} and spec_id = {spec.id}
      """)
  }
}
