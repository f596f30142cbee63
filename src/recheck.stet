// The rules for an item: its verdict, and what a change of spec, a withdrawal or a measurement does
// to it. Nothing here reaches the database.
import json { Json }
import sql { Row }
import time { Date }
import ./loudness { Limits, Reading }
import ./meter_failure { Failure }
import ./meter_key { Key }

// ## Verdicts

// How an item's latest measurement stands. Unless it's `measured`, its reading is in doubt.
pub type Status = measured | queued | retrying | given_up
pub Status is Row

// A spec that was waiting for a measurement which a withdrawal cancelled has `cancelled` for good.
pub type Verdict = compliant | noncompliant | pending | failed | given_up | cancelled
pub Verdict is Json
pub Verdict is Row

pub data Spec is Row { id: Int, limits: Limits }
pub data Item is Row { id: Int, reading: Reading, status: Status }

pub fn Item.verdict(self, limits: Limits) -> Verdict {
  claim if @status != :measured { result != :compliant and result != :noncompliant }
  claim (result == :pending) == (@status == :queued)
  claim (result == :failed) == (@status == :retrying)
  claim (result == :given_up) == (@status == :given_up)
  claim if @status == :measured {
    result == if limits.accepts(@reading) { Verdict.compliant } else { Verdict.noncompliant }
  }

  match @status {
    :measured => if limits.accepts(@reading) { :compliant } else { :noncompliant }
    :queued => :pending
    :retrying => :failed
    :given_up => :given_up
  }
}

// An item's verdict under one spec.
pub data Ruling is Row { item_id: Int, spec_id: Int, verdict: Verdict, was_requeued: Bool }

// ## A change of spec

// `needs_queuing` is false of a requeued item that's in the queue already. A reading doesn't depend
// on the spec, so one measurement serves both changes.
pub data Carried { item_id: Int, verdict: Verdict, was_requeued: Bool, needs_queuing: Bool }

pub fn Item.carry_over(self, before: Limits, after: Limits) -> Carried {
  claim result.item_id == @id
  claim result.was_requeued == loudness.could_differ(@reading, before, after)
  claim result.was_requeued or result.verdict == @verdict(before)
  claim if result.was_requeued { result.verdict is :pending | :failed }
  claim if @status != :measured { result.verdict != :compliant }

  // Whatever is requeued ends up in the queue, once, and nothing else is put there.
  claim result.needs_queuing
    == (result.was_requeued and @status != :queued and @status != :retrying)

  was_requeued = @reading.needs_recheck(before, after)
  needs_queuing = was_requeued and @status is :measured | :given_up
  next = Item { ..self, status: if needs_queuing { :queued } else { @status } }
  Carried { item_id: @id, verdict: next.verdict(after), was_requeued, needs_queuing }
}

// What's saved once the new limits have been entered as a spec.
pub fn Carried.ruling_under(self, spec_id: Int) -> Ruling {
  claim result.item_id == @item_id and result.spec_id == spec_id
  claim result.verdict == @verdict and result.was_requeued == @was_requeued

  Ruling { item_id: @item_id, spec_id, verdict: @verdict, was_requeued: @was_requeued }
}

// ## A withdrawal

// `was_given_up` is whether the item had been given up when it last entered the queue.
// `under_restored` is its verdict under the spec that's being restored, unless it was added later.
pub data Standing is Row { item: Item, was_given_up: Bool, under_restored: Verdict? }

pub data Restored { ruling: Ruling, is_cancelled: Bool }

// `entry` is the new entry, which has the restored spec's limits.
pub fn Standing.restore(self, entry: Spec) -> Restored {
  claim result.ruling.item_id == @item.id and result.ruling.spec_id == entry.id
  claim not result.ruling.was_requeued

  // Each measurement in the queue is cancelled, unless it has failed or is still wanted.
  claim result.is_cancelled
    == (@item.status is :queued | :retrying
      and not (@item.status == :retrying or @was_given_up)
      and @under_restored != some(Verdict.pending))

  claim if result.is_cancelled or @item.status == :measured {
    result.ruling.verdict
      == if entry.limits.accepts(@item.reading) { Verdict.compliant } else { Verdict.noncompliant }
  } else {
    result.ruling.verdict == @item.verdict(entry.limits)
  }

  // A recording that may be damaged is never passed, and nor is one that the restored spec doubted.
  claim if @item.status is :retrying | :given_up
      or @item.status == :queued and (@was_given_up or @under_restored == some(Verdict.pending)) {
    result.ruling.verdict is :pending | :failed | :given_up
  }

  is_cancelled =
    @item.status == :queued and not @was_given_up and @under_restored is not some(:pending)
  next = Item { ..@item, status: if is_cancelled { :measured } else { @item.status } }
  verdict = next.verdict(entry.limits)
  Restored {
    ruling: Ruling { item_id: @item.id, spec_id: entry.id, verdict, was_requeued: false },
    is_cancelled,
  }
}

// ## Measurements

// How long to wait after this many failures in a row, or none if it's time to give up.
table delay_after(failures: Int) -> Duration? {
  1    => 1m
  2    => 4m
  3    => 16m
  4    => 64m
  5    => 256m
  else => none
}

claim every failures: Int {
  if delay_after(failures) is some(delay) and delay_after(failures + 1) is some(next) {
    0s < delay < next
  }
}

// An item, with how its measurement is going. `due_at` is the time of its next try.
pub data Progress is Row {
  item: Item,
  reference: Text,
  measured_on: Date,
  failures: Size,
  last_error: Text?,
  due_at: Moment?,
  key: Key,
}

// Whether an answer to this key is still wanted. It isn't if a withdrawal has cancelled that
// measurement: the item has then left the queue, or come back with a new key.
pub fn Progress.awaits(self, key_number: Int) -> Bool {
  @item.status is :queued | :retrying and @key.number == key_number
}

pub fn Progress.after_reading(self, reading: Reading, now: Moment) -> Progress {
  claim result.item == Item { id: @item.id, reading, status: :measured } and result.due_at is none

  Progress {
    ..self,
    item: Item { ..@item, reading, status: :measured },
    measured_on: time.date(now),
    failures: 0,
    last_error: none,
    due_at: none,
  }
}

pub fn Progress.after_failure(self, failure: Failure, now: Moment) -> Progress {
  claim result.failures == @failures + 1 and result.item.reading == @item.reading
  claim result.item.id == @item.id and result.measured_on == @measured_on
  claim if result.failures < 6 {
    result.item.status == :retrying
      and delay_after(result.failures) is some(delay)
      and result.due_at == now + delay
  } else {
    result.item.status == :given_up and result.due_at is none
  }

  // It's never forgotten: it has a next try, or else it's given up, with the reason.
  claim result.due_at is not none or result.item.status == :given_up
  claim result.last_error is some(error) and error == failure.reason()

  // The meter may repeat its answer to a key, and may have finished work that it didn't answer.
  claim result.key.number == @key.number + if failure is :no_answer(_) { 0 } else { 1 }

  // No spec, however lenient, calls it compliant.
  claim every limits: Limits { result.item.verdict(limits) is :failed | :given_up }

  failures = @failures + 1
  due_at = delay_after(failures).map(delay => now + delay)
  item = Item { ..@item, status: if due_at is none { :given_up } else { :retrying } }
  key = if failure is :no_answer(_) { @key } else { @key.next() }
  Progress { ..self, item, failures, last_error: failure.reason(), due_at, key }
}

// A change can leave alone an item whose measurement is open. The two specs then agree until a
// reading comes, and on any that's within the stored one's uncertainty. One that's beyond it may
// pass just one of them, and is trusted over the stored one.
pub proof fn specs_agree_later(open: Progress, before: Limits, after: Limits, now: Moment) {
  require not open.item.carry_over(before, after).was_requeued

  claim every status: Status {
    if status != :measured {
      Item { ..open.item, status }.verdict(before) == Item { ..open.item, status }.verdict(after)
    }
  }

  claim every later: Reading {
    if loudness.could_be(open.item.reading, later.loudness.units, later.true_peak.units) {
      open.after_reading(later, now).item.verdict(before)
        == open.after_reading(later, now).item.verdict(after)
    }
  }
}
