// Migrations that bring an older build's rows up to date. Each runs once, at its place in
// src/database.stet, and leaves no rule behind.
import server/db

// A change of spec used to leave an item given up under earlier specs when it queued it again.
pub const reopen_requeued = db.step(
  "reopen_requeued",
  """
    update ruling set verdict = 'pending'
    where verdict = 'given_up' and item_id in (select id from item where status = 'queued')
    """,
)

// The rule `verdict_fits_item` only looks at new writes, so this checks what was there before it.
pub const check_stored_verdicts = db.step(
  "check_stored_verdicts",
  "select require_rule('verdict_fits_item', (select count(*) from misjudged) = 0)",
)

// An item used to keep its key after a bad answer. One that was too large, or a bad status that
// broke off, was recorded as "no answer from the meter: responded with …".
pub const end_answered_keys = db.step(
  "end_answered_keys",
  """
    update item set times_queued = times_queued + 1
    where last_error ~ '^the meter|responded with ([^2]|.* over the call)'
    """,
)

// A retry used to leave no mark. But until a try fails, an item is due at the very moment that the
// spec which queued it was entered, and that's the first of the specs that wait for it. So one
// that's pending and due at another time has been queued again.
pub const mark_retried = db.step(
  "mark_retried",
  """
    update item set was_given_up = true
    where status = 'queued' and due_at is distinct from (
      select entered_at from ruling join spec on spec.id = spec_id
      where item_id = item.id and verdict = 'pending' order by spec_id limit 1)
    """,
)

// Notes the keys that an older build may have sent (src/meter_key.stet). That build mustn't run
// afterwards, since it would send a try that got no answer again under another key.
pub const add_old_key_number = db.step(
  "add_old_key_number",
  """
    alter table item add old_key_number bigint;
    update item set old_key_number = times_queued where due_at is not null
    """,
).block_rollback()

// Adds two columns of the history in src/steady_order.stet. A snapshot's status used to say that a
// spec had reopened an item, but not under which specs: it's those since it was last measured.
pub const add_earlier_verdicts = db.step(
  "add_earlier_verdicts",
  """
    alter table ruling add first_verdict text, add reopened_by bigint;
    with queued as (
      select *, max(spec_id) filter (where status = 'measured')
        over (partition by item_id order by spec_id) as opened_by
      from snapshot),
    reopened as (
      select item_id, coalesce(opened_by, min(spec_id) - 1) as first_id, max(spec_id) as last_id
      from queued where status = 'given_up' group by item_id, opened_by)
    update ruling set reopened_by = last_id from reopened
    where ruling.item_id = reopened.item_id and first_id <= spec_id and spec_id < last_id;
    alter table snapshot drop status
    """,
).block_rollback()
