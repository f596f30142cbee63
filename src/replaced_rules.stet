// Rules that Postgres no longer checks. A later migration drops each of them, and they're only here
// because a migration that has run can't be removed. `row_rules.key_follows_tries` replaces both.
import server/db_rules

// This gave no new key after a bad answer.
pub const queued_once = db_rules.on_update(
  "queued_once",
  "item",
  """
    new.times_queued = old.times_queued
      + case when old.due_at is null and new.due_at is not null then 1 else 0 end
    """,
)

// This gave no new key to an item that was given up and then queued again.
pub const key_follows_answers = db_rules.on_update(
  "key_follows_answers",
  "item",
  """
    new.times_queued = old.times_queued + case
      when old.status = 'measured' and new.status <> 'measured' then 1
      when new.failures > old.failures and new.last_error not like 'no answer%' then 1
      else 0 end
    """,
)
