// Rules about the saved rows. Postgres checks them before each commit, whichever route, job or
// program wrote. No request should be able to break one, so that fails with 500.
//
// Each is a migration, listed in src/database.stet. To change one, add a step that replaces it.
import server/db_rules

// ## What may change

pub const verdict_is_final = db_rules.on_update(
  "verdict_is_final",
  "ruling",
  """
    (new.item_id, new.spec_id, new.was_requeued) = (old.item_id, old.spec_id, old.was_requeued)
    and (new.verdict = old.verdict or old.verdict not in ('compliant', 'noncompliant'))
    """,
)

// By its foreign keys, this keeps the ruling's item and spec too.
pub const ruling_is_kept = db_rules.on_delete("ruling_is_kept", "ruling", "false")

pub const limits_are_final = db_rules.on_update(
  "limits_are_final",
  "spec",
  "(new.target, new.tolerance, new.peak_ceiling) = (old.target, old.tolerance, old.peak_ceiling)",
)

// So an item that was given up can't be passed off as measured.
pub const measured_from_queue = db_rules.on_update(
  "measured_from_queue",
  "item",
  """
    old.status in ('queued', 'retrying')
    or new.status in (old.status, 'queued')
      and (new.loudness, new.loudness_uncertainty, new.true_peak, new.peak_uncertainty)
        = (old.loudness, old.loudness_uncertainty, old.true_peak, old.peak_uncertainty)
    """,
)

// The count is in the meter's idempotency key. If it moved early, the program would be measured
// twice, and if it didn't move, the meter could repeat its last answer.
pub const queued_once = db_rules.on_update(
  "queued_once",
  "item",
  """
    new.times_queued = old.times_queued
      + case when old.due_at is null and new.due_at is not null then 1 else 0 end
    """,
)
