// The Idempotency-Key that a try sends to the meter.
//
// The meter may repeat its answer to a key that it has seen, and may have finished work that it
// never answered. So each item numbers its keys, and moves on to the next at just two times: when
// it enters the queue (`measuring.queue`), and when a try gets a bad answer
// (`Progress.after_failure`). `row_rules.key_follows_tries` has Postgres check that.
import codec
import sha256
import sql { Row }
import ./access { Items }
import ./meter_failure

// `number` counts the item's keys. `old_number` is explained under "An older build's keys".
pub data Key { number: Int, old_number: Int? }

// The column's name is from when only queuing gave a new key. Outside the migrations, the program
// only uses that name here.
pub Key is Row {
  number as "times_queued"
  old_number as "old_key_number"
}

pub const number_column: sql.ColumnOf<Items> = "times_queued"

pub fn Key.next(self) -> Key { Key { ..self, number: @number + 1 } }

// The same, for an update of many items.
pub fn set_next() -> sql.Assign<Items, sql.Everyone> { "times_queued = times_queued + 1" }

// What the meter is sent. jobs_sql makes `job_key` from the item's id and the key's number. After a
// restore from a backup another program can have both, so the reference goes in too.
pub fn Key.header(self, job_key: Str, reference: Str) -> Text {
  if @is_old() { return job_key }
  codec.hex(sha256.sha256("{job_key} {reference}")[..16])
}

// ## An older build's keys
//
// Older builds sent `job_key` as it is, and a try that one of them left unanswered has to be made
// again with that key. So `repairs.add_old_key_number` noted the number of every key that was in
// the queue at the upgrade, whether or not it had been sent.

fn Key.is_old(self) -> Bool { @old_number == @number }

// The key for a try that's about to begin. An old one is only kept if the try is a repeat of one
// that got no answer.
pub fn Key.for_try(self, last_error: Text?, was_cut_short: Bool) -> Key {
  is_repeat = was_cut_short or last_error is some(reason) and meter_failure.means_no_answer(reason)
  Key { ..self, old_number: if is_repeat { @old_number } else { none } }
}
