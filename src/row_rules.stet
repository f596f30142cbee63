// The rules about saved rows that are in force today. Postgres checks them before each commit,
// whichever route, job or program wrote. No request should be able to break one, so that fails with
// 500.
//
// Each is a migration, listed in src/database.stet, so its text never changes. To change a rule,
// add a step. If that drops the old one, move the old one to src/replaced_rules.stet. If it only
// alters a part, say so at both.
//
// The simplest rules are constraints of the tables in src/database.stet, and aren't repeated here.
// Those include `due_while_queued`, `cancelled_by_an_entry` and `written_off_is_given_up`.
import server/db
import server/db_rules

// ## What may change

pub const verdict_is_final = db_rules.on_update(
  "verdict_is_final",
  "ruling",
  """
    (new.item_id, new.spec_id, new.was_requeued) = (old.item_id, old.spec_id, old.was_requeued)
    and (new.verdict = old.verdict or old.verdict not in ('compliant', 'noncompliant'))
    """,
)

// By its foreign keys, this keeps the ruling's item and spec too.
pub const ruling_is_kept = db_rules.on_delete("ruling_is_kept", "ruling", "false")

pub const limits_are_final = db_rules.on_update(
  "limits_are_final",
  "spec",
  "(new.target, new.tolerance, new.peak_ceiling) = (old.target, old.tolerance, old.peak_ceiling)",
)

// So an item that was given up can't be passed off as measured.
pub const measured_from_queue = db_rules.on_update(
  "measured_from_queue",
  "item",
  """
    old.status in ('queued', 'retrying')
    or new.status in (old.status, 'queued')
      and (new.loudness, new.loudness_uncertainty, new.true_peak, new.peak_uncertainty)
        = (old.loudness, old.loudness_uncertainty, old.true_peak, old.peak_uncertainty)
    """,
)

// ## A verdict fits its item
//
// `db_rules.always` could say this, but it checks row by row, which nearly doubles the time of a
// change of spec. So these triggers check a change in one query, and other writes an item at a
// time.

// `fitting_verdict` says what `Item.verdict` does, in its own words, so that each checks the other.
// An item is `misjudged` unless it has that under the spec in force, and under any that's waiting.
// `require_rule` fails with db_rules' code, so that the log names the rule.
//
// `check_withdrawals` later replaces the view `misjudged`, so that a cancelled verdict doesn't
// count as waiting.
pub const define_misjudged = db.step(
  "define_misjudged",
  """
    create view fitting_verdict as
      select item.id as item_id, spec.id as spec_id,
        case
          when status = 'queued' then 'pending'
          when status = 'retrying' then 'failed'
          when status = 'given_up' then 'given_up'
          when abs(loudness - target) <= tolerance and true_peak <= peak_ceiling then 'compliant'
          else 'noncompliant'
        end as verdict
      from item, spec;

    create view misjudged as
      select item_id from fitting_verdict fitting left join ruling using (item_id, spec_id)
      where spec_id = (select max(id) from spec) and ruling.verdict is distinct from fitting.verdict
      union all
      select item_id from ruling join fitting_verdict fitting using (item_id, spec_id)
      where ruling.verdict not in ('compliant', 'noncompliant')
        and ruling.verdict <> fitting.verdict;

    create function require_rule(rule text, holds boolean) returns void language plpgsql as $$
    begin
      if holds is not true then
        raise 'the transaction would break the rule %', rule
          using errcode = '23R01', constraint = rule;
      end if;
    end $$
    """,
)

// A transaction that enters a spec has the whole archive checked at its commit. It says so in a
// setting, which spares each item that it requeues a check of its own.
pub const check_new_specs = db.step(
  "check_new_specs",
  """
    create function note_new_spec() returns trigger language plpgsql as $$
    begin
      perform set_config('archive.has_new_spec', 'yes', true);
      return new;
    end $$;

    create function check_archive() returns trigger language plpgsql as $$
    begin
      lock table item in exclusive mode;
      perform require_rule('verdict_fits_item', (select count(*) from misjudged) = 0);
      return null;
    end $$;

    create trigger note_new_spec before insert on spec
      for each row execute function note_new_spec();
    create constraint trigger verdict_fits_item after insert on spec initially deferred
      for each row execute function check_archive()
    """,
)

// A function keeps its plans, so one that scanned a small table would go on as the table grew.
pub const check_items = db.step(
  "check_items",
  """
    create function check_item() returns trigger language plpgsql set enable_seqscan = off as $$
    begin
      perform require_rule(
        'verdict_fits_item', not exists (select from misjudged where item_id = new.id));
      return null;
    end $$;

    create constraint trigger verdict_fits_item after insert or update on item initially deferred
      for each row when (current_setting('archive.has_new_spec', true) is distinct from 'yes')
      execute function check_item()
    """,
)

// A verdict that's rewritten has to fit, even under an old spec. It's checked with its item locked,
// as the item's own writes are, so that two transactions can't each miss what the other wrote.
//
// `check_withdrawals` later replaces the trigger, so that it skips what a withdrawal is cancelling.
pub const check_rulings = db.step(
  "check_rulings",
  """
    create function check_ruling() returns trigger language plpgsql set enable_seqscan = off as $$
    begin
      perform from item where id = new.item_id for no key update;
      perform require_rule('verdict_fits_item', (
        select ruling.verdict = fitting.verdict
        from ruling join fitting_verdict fitting using (item_id, spec_id)
        where item_id = new.item_id and spec_id = new.spec_id));
      return null;
    end $$;

    create constraint trigger verdict_fits_item after update on ruling initially deferred
      for each row when (new.verdict <> old.verdict) execute function check_ruling()
    """,
)

// ## A change of spec

// What it requeues is in the queue, and the rest have the verdicts that they had.
//
// `check_withdrawals` later replaces the trigger, so that it skips an entry that restores a spec.
pub const check_carry_over = db.step(
  "check_carry_over",
  """
    create function check_carry_over() returns trigger language plpgsql as $$
    declare
      replaced bigint = (select max(id) from spec where id < new.id);
    begin
      perform require_rule('verdict_is_carried_over', (
        select count(*) = 0 from ruling later join ruling earlier using (item_id)
        where later.spec_id = new.id and earlier.spec_id = replaced
          and case when later.was_requeued then later.verdict not in ('pending', 'failed')
            else later.verdict <> earlier.verdict end));
      return null;
    end $$;

    create constraint trigger verdict_is_carried_over after insert on spec initially deferred
      for each row execute function check_carry_over()
    """,
)

// ## The meter's keys

// `times_queued` is the key's number (src/meter_key.stet). If it moved early, the program would be
// measured twice. If it didn't move, the meter could repeat its last answer, or hang on it again.
pub const key_follows_tries = db_rules.on_update(
  "key_follows_tries",
  "item",
  """
    new.times_queued = old.times_queued + case
      when old.status = 'measured' and new.status <> 'measured' then 1
      when old.status = 'given_up' and new.status = 'queued' then 1
      when new.failures > old.failures and new.last_error not like 'no answer%' then 1
      else 0 end
    """,
)

// ## Measurements that have failed

// A retry clears an item's failures, so only this tells it from a measurement that has had none.
pub const retry_is_marked = db_rules.on_update(
  "retry_is_marked",
  "item",
  """
    new.was_given_up = case
      when new.status = 'queued' and old.status <> 'queued' then old.status <> 'measured'
      else old.was_given_up end
    """,
)

// ## A withdrawal

pub const restores_is_final =
  db_rules.on_update("restores_is_final", "spec", "new.restores is not distinct from old.restores")

pub const cancelled_is_final = db_rules.on_update(
  "cancelled_is_final",
  "ruling",
  "old.cancelled_by is null or new.cancelled_by is not distinct from old.cancelled_by",
)

// A withdrawal puts its new entry's id in a setting. What it cancels is then checked all together,
// and this check takes the place of `verdict_is_carried_over`. A verdict that's cancelled by
// anything else doesn't fit its item.
//
// This alters three earlier steps: `define_misjudged`, `check_rulings` and `check_carry_over`.
pub const check_withdrawals = db.step(
  "check_withdrawals",
  """
    create or replace view misjudged as
      select item_id from fitting_verdict fitting left join ruling using (item_id, spec_id)
      where spec_id = (select max(id) from spec) and ruling.verdict is distinct from fitting.verdict
      union all
      select item_id from ruling join fitting_verdict fitting using (item_id, spec_id)
      where ruling.verdict not in ('compliant', 'noncompliant', 'cancelled')
        and ruling.verdict <> fitting.verdict;

    create function note_withdrawal() returns trigger language plpgsql as $$
    begin
      perform set_config('archive.withdrawal', new.id::text, true);
      return new;
    end $$;

    create function check_withdrawal() returns trigger language plpgsql as $$
    begin
      perform require_rule('withdrawal_restores_limits', (
        select (target, tolerance, peak_ceiling) = (new.target, new.tolerance, new.peak_ceiling)
        from spec where id = new.restores));
      perform require_rule('withdrawal_requeues_nothing', (
        select count(*) = 0 from ruling where spec_id = new.id and was_requeued));
      perform require_rule('awaited_is_not_cancelled', (
        select count(*) = 0 from ruling join item on item.id = item_id
        where verdict = 'cancelled' and cancelled_by = new.id
          and (spec_id <= new.restores or status <> 'measured')));
      perform require_rule('the_rest_are_cancelled', (
        select count(*) = 0 from item
        where status = 'queued' and not was_given_up and not exists (
          select from ruling
          where item_id = item.id and spec_id = new.restores and verdict = 'pending')));
      return null;
    end $$;

    create trigger note_withdrawal before insert on spec
      for each row when (new.restores is not null) execute function note_withdrawal();
    create constraint trigger withdrawal_fits after insert on spec initially deferred
      for each row when (new.restores is not null) execute function check_withdrawal();

    drop trigger verdict_is_carried_over on spec;
    create constraint trigger verdict_is_carried_over after insert on spec initially deferred
      for each row when (new.restores is null) execute function check_carry_over();

    drop trigger verdict_fits_item on ruling;
    create constraint trigger verdict_fits_item after update on ruling initially deferred
      for each row when (new.verdict <> old.verdict
        and (new.cancelled_by::text = current_setting('archive.withdrawal', true)) is not true)
      execute function check_ruling()
    """,
)

// All that a withdrawal does to an item is to take it out of the queue, if no try has failed. And
// it can't settle a waiting spec's verdict by the reading that was in doubt.
pub const limit_withdrawals = db.step(
  "limit_withdrawals",
  """
    create function refuse() returns trigger language plpgsql as $$
    begin
      perform require_rule(tg_name, false);
      return null;
    end $$;

    create trigger failed_is_not_cancelled after update on item
      for each row when (current_setting('archive.withdrawal', true) <> '' and not (
        old.status = 'queued' and not old.was_given_up and new.status = 'measured'
        and (new.loudness, new.loudness_uncertainty, new.true_peak, new.peak_uncertainty)
          = (old.loudness, old.loudness_uncertainty, old.true_peak, old.peak_uncertainty)))
      execute function refuse();

    create trigger withdrawal_only_cancels after update on ruling
      for each row
      when (current_setting('archive.withdrawal', true) <> '' and new.verdict <> 'cancelled')
      execute function refuse()
    """,
)

// ## Accounts

// A stored token would be a second one, which changing ADMIN_TOKEN wouldn't end. This step also
// ends any that an older build stored.
pub const first_admin_stores_no_token = db.step(
  "first_admin_stores_no_token",
  """
    update account set token_hash = null where id = 1;
    alter table account
      add constraint first_admin_stores_no_token check (id <> 1 or token_hash is null)
    """,
).ignorable()
