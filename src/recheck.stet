// The rules for an item's verdict, and for what a change of spec does to it.
// Nothing here reaches the database.
import json { Json }
import sql { Row }
import ./loudness { Limits, Reading }

// How an item's latest measurement stands. Unless it's `measured`, its reading is in doubt.
pub type Status = measured | queued | retrying | given_up
pub Status is Row

pub type Verdict = compliant | noncompliant | pending | failed | given_up
pub Verdict is Json
pub Verdict is Row

pub data Spec is Row { id: Int, limits: Limits }
pub data Item is Row { id: Int, reading: Reading, status: Status }

pub fn Item.verdict(self, limits: Limits) -> Verdict {
  claim if @status != :measured { result != :compliant and result != :noncompliant }
  claim if @status == :measured {
    result == if limits.accepts(@reading) { Verdict.compliant } else { Verdict.noncompliant }
  }

  match @status {
    :measured => if limits.accepts(@reading) { :compliant } else { :noncompliant }
    :queued => :pending
    :retrying => :failed
    :given_up => :given_up
  }
}

// An item's verdict under one spec.
pub data Ruling is Row { item_id: Int, spec_id: Int, verdict: Verdict, was_requeued: Bool }

// `needs_queuing` is false of a requeued item that's in the queue already. A reading doesn't depend
// on the spec, so one measurement serves both changes.
pub data Carried { ruling: Ruling, needs_queuing: Bool }

pub fn Item.carry_over(self, before: Limits, after: Spec) -> Carried {
  claim result.ruling.item_id == @id and result.ruling.spec_id == after.id
  claim result.ruling.was_requeued == loudness.could_differ(@reading, before, after.limits)
  claim result.ruling.was_requeued or result.ruling.verdict == @verdict(before)
  claim if result.ruling.was_requeued { result.ruling.verdict is :pending | :failed }
  claim if @status != :measured { result.ruling.verdict != :compliant }

  // Whatever is requeued ends up in the queue, once, and nothing else is put there.
  claim result.needs_queuing
    == (result.ruling.was_requeued and @status != :queued and @status != :retrying)

  was_requeued = @reading.needs_recheck(before, after.limits)
  needs_queuing = was_requeued and @status is :measured | :given_up
  next = Item { ..self, status: if needs_queuing { :queued } else { @status } }
  verdict = next.verdict(after.limits)
  Carried {
    ruling: Ruling { item_id: @id, spec_id: after.id, verdict, was_requeued },
    needs_queuing,
  }
}
