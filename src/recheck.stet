// The rules for an item's verdict. Nothing here reaches the database.
import json { Json }
import sql { Row }
import ./loudness { Limits, Reading }

// How an item's latest measurement stands. Unless it's `measured`, its reading is in doubt.
pub type Status = measured | queued | retrying | given_up
pub Status is Row

pub type Verdict = compliant | noncompliant | pending | failed | given_up
pub Verdict is Json
pub Verdict is Row

pub data Item is Row { id: Int, reading: Reading, status: Status }

pub fn Item.verdict(self, limits: Limits) -> Verdict {
  claim if @status != :measured { result != :compliant and result != :noncompliant }
  claim if @status == :measured {
    result == if limits.accepts(@reading) { Verdict.compliant } else { Verdict.noncompliant }
  }

  match @status {
    :measured => if limits.accepts(@reading) { :compliant } else { :noncompliant }
    :queued => :pending
    :retrying => :failed
    :given_up => :given_up
  }
}

// An item's verdict under one spec.
pub data Ruling is Row { item_id: Int, spec_id: Int, verdict: Verdict, was_requeued: Bool }
