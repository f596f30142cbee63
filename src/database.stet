// The tables, and the order of all the migrations. `stet test` checks every statement in the
// program against them.
import server/db
import server/db_rules
import server/idempotency_sql
import server/jobs_sql
import ./access
import ./repairs
import ./replaced_rules
import ./row_rules

pub type Migrations {}

// At startup the server runs any of these that it hasn't run before. To change a table, add a step
// at the end, and never edit one that has run.
pub Migrations is db.Schema {
  plain = access.plain_tables
  steps = [
    // Another app has another id, so neither starts on the other's database. Only change it if you
    // copy this project to begin a new app.
    db.app_id("82e529e1fbc2d5c8"),
    idempotency_sql.create_table,
    jobs_sql.create_calls_table,
    db.step(
      "create_account",
      """
        create table account (
          id bigserial primary key,
          name text not null,
          role text not null,
          token_hash bytea unique);
        insert into account (name, role) values ('admin', 'admin')
        """,
    ),
    db.step(
      "create_spec",
      """
        create table spec (
          id bigserial primary key,
          name text not null,
          target numeric(5, 2) not null,
          tolerance numeric(5, 2) not null check (tolerance >= 0),
          peak_ceiling numeric(5, 2) not null,
          entered_at timestamptz not null default now())
        """,
    ),
    db.step(
      "create_item",
      """
        create table item (
          id bigserial primary key,
          reference text not null unique,
          title text not null,
          aired_on date,
          measured_on date not null,
          loudness numeric(5, 2) not null,
          loudness_uncertainty numeric(5, 2) not null check (loudness_uncertainty >= 0),
          true_peak numeric(5, 2) not null,
          peak_uncertainty numeric(5, 2) not null check (peak_uncertainty >= 0),
          status text not null default 'measured'
            check (status in ('measured', 'queued', 'retrying', 'given_up')))
        """,
    ),
    db.step(
      "create_ruling",
      """
        create table ruling (
          item_id bigint not null references item,
          spec_id bigint not null references spec,
          verdict text not null
            check (verdict in ('compliant', 'noncompliant', 'pending', 'failed', 'given_up')),
          was_requeued boolean not null,
          primary key (item_id, spec_id));
        create index ruling_by_verdict on ruling (verdict, spec_id, item_id)
        """,
    ),
    db.step("count_requeued", "alter table spec add requeued bigint not null default 0"),
    db.step(
      "track_measurements",
      """
        alter table item
          add times_queued bigint not null default 0,
          add failures bigint not null default 0,
          add last_error text,
          add due_at timestamptz,
          add constraint due_while_queued
            check ((due_at is not null) = (status in ('queued', 'retrying')));
        create index item_by_due_at on item (due_at, id) where due_at is not null
        """,
    ),
    db.step("index_given_up", "create index item_given_up on item (id) where status = 'given_up'"),
    row_rules.verdict_is_final,
    row_rules.ruling_is_kept,
    row_rules.limits_are_final,
    row_rules.measured_from_queue,
    replaced_rules.queued_once,
    row_rules.define_misjudged,
    row_rules.check_new_specs,
    row_rules.check_items,
    row_rules.check_rulings,
    repairs.reopen_requeued,
    repairs.check_stored_verdicts,
    row_rules.check_carry_over,
    row_rules.first_admin_stores_no_token,
    db_rules.drop("queued_once"),
    repairs.end_answered_keys,
    replaced_rules.key_follows_answers,
    db.step(
      "create_snapshot",
      """
        create table snapshot (
          spec_id bigint not null,
          item_id bigint not null,
          status text not null,
          measured_on date not null,
          loudness numeric(5, 2) not null,
          loudness_uncertainty numeric(5, 2) not null,
          true_peak numeric(5, 2) not null,
          peak_uncertainty numeric(5, 2) not null,
          primary key (spec_id, item_id))
        """,
    ),
    db_rules.drop("key_follows_answers"),
    row_rules.key_follows_tries,
    // Whether the item had been given up when it last entered the queue.
    db.step("add_was_given_up", "alter table item add was_given_up boolean not null default false"),
    repairs.mark_retried,
    row_rules.retry_is_marked,
    db.step("add_restores", "alter table spec add restores bigint unique references spec"),
    // `cancelled_by` is the entry that the withdrawal made. An older build can't read this verdict.
    db.step(
      "add_cancelled",
      """
        alter table ruling
          add cancelled_by bigint,
          add constraint cancelled_by_an_entry
            check ((cancelled_by is not null) = (verdict = 'cancelled')),
          drop constraint ruling_verdict_check,
          add constraint ruling_verdict_check check (verdict in
            ('compliant', 'noncompliant', 'pending', 'failed', 'given_up', 'cancelled'))
        """,
    ).block_rollback(),
    row_rules.restores_is_final,
    row_rules.cancelled_is_final,
    row_rules.check_withdrawals,
    row_rules.limit_withdrawals,
    // An item is written off if it has a reason. An older build would report it, and couldn't queue
    // it again.
    db.step(
      "add_write_off_reason",
      """
        alter table item
          add write_off_reason text,
          add constraint written_off_is_given_up
            check (write_off_reason is null or status = 'given_up');
        create index item_written_off on item (id) where write_off_reason is not null
        """,
    ).block_rollback(),
    repairs.add_old_key_number,
    repairs.add_earlier_verdicts,
  ]
}
