// The server starts on rows that an older build saved.
import sql
import server/scenarios { Peers, wait }
import server/test_db
import /src/main { keys_for, restart_after, with_upgrade }
import ./helpers/requests { find, next_of, rulings_on, verdicts, with_token }

with main

test "an upgrade ends a token that an older build gave the first admin, and no other" {
  (first, second) = ("1".repeat(32), "2".repeat(32))
  stored: Sql = """
    update account set token_hash = sha256(repeat('1', 32)::bytea);
    insert into account (name, role, token_hash) values ('ann', 'admin', sha256(repeat('2', 32)::bytea))
    """

  with_upgrade(:before_row_rules, stored, () => {
    expect with_token("admin", first).get("/specs").status() == 401
    expect with_token("ann", second).get("/specs").status() == 200
  })
}

test "an upgrade reopens what an older build left given up, though it was queued again" {
  stale: Sql = """
    insert into spec (name, target, tolerance, peak_ceiling)
    values ('First', -24, 1, -1), ('Second', -16, 1, -1);
    insert into item (reference, title, measured_on, loudness, loudness_uncertainty, true_peak,
      peak_uncertainty, status, due_at)
    values ('poem', 'Poem', '2021-06-01', -24.5, 0.1, -6, 0.2, 'queued', now()),
      ('ode', 'Ode', '2021-06-01', -30, 0.1, -6, 0.2, 'given_up', null);
    insert into ruling values (1, 1, 'given_up', true), (1, 2, 'pending', true),
      (2, 1, 'given_up', true), (2, 2, 'given_up', false)
    """

  with_upgrade(:before_row_rules, stale, () => {
    expect verdicts("spec_id >= 1") == "pending pending given_up given_up"
  })
}

test "an upgrade ends the keys that an older build recorded as answered, and no others" {
  stored: Sql = """
    insert into spec (name, target, tolerance, peak_ceiling) values ('House', -24, 1, -1);
    with added as (
      insert into item (reference, title, measured_on, loudness, loudness_uncertainty, true_peak,
        peak_uncertainty, status, due_at, times_queued, last_error)
      select n, 'A program', '2021-06-01', -24, 0.1, -6, 0.2, status,
        case when status <> 'given_up' then now() + interval '1 day' end, 1, error
      from (values
        (1, 'retrying', 'the meter answered 500'),
        (2, 'given_up', 'the meter''s answer isn''t a valid reading'),
        (3, 'retrying', 'no answer from the meter: responded with 500, but the body stalled'),
        (4, 'retrying',
          'no answer from the meter: responded with 200, but its body is over the call''s max_body'),
        (5, 'retrying', 'no answer from the meter: responded with 200, but the body stalled'),
        (6, 'given_up', 'no answer from the meter: timed out'),
        (7, 'queued', null)) tries (n, status, error)
      returning id, status)
    insert into ruling
    select id, 1, replace(replace(status, 'queued', 'pending'), 'retrying', 'failed'), true
    from added
    """

  with_upgrade(:before_answers_ended_keys, stored, () => {
    expect test_db.rows("select id from item where times_queued = 2 and id <= 4").size == 4
    expect test_db.rows("select id from item where times_queued = 1 and id > 4").size == 3
  })
}

test "an upgrade marks what an older build gave up and queued again, and nothing else" {
  // Spec 2 queued the first three. A retry brought back the second, and spec 3 the third. Spec 3
  // was the first to queue the last.
  stored: Sql = """
    insert into spec (name, target, tolerance, peak_ceiling, entered_at)
    select 'House', -22 - n, 1, -1, make_date(2027, 1, n) from generate_series(1, 3) n;
    with added as (
      insert into item (reference, title, measured_on, loudness, loudness_uncertainty, true_peak,
        peak_uncertainty, status, due_at)
      select n, 'A program', '2021-06-01', -24.5, 0.1, -6, 0.2, 'queued', make_date(2027, 1, day)
      from (values (1, 2), (2, 9), (3, 3), (4, 3)) due (n, day) returning id)
    insert into ruling
    select added.id, spec.id, case when waits then 'pending' else 'noncompliant' end, waits
    from added, spec, lateral (select spec.id = 3 or spec.id = 2 and added.id < 4 as waits) queued
    """

  with_upgrade(:before_withdrawals, stored, () => {
    expect test_db.rows("select id from item where was_given_up order by id") == [["2"], ["3"]]
  })
}

test "an upgrade keeps an older build's key just for as long as a try with it is unanswered" {
  // That build got no answer for a, was killed while it waited for b's, and hadn't asked for c.
  stored: Sql = """
    update st_database set id = '00000000-0000-4000-8000-000000000000';
    insert into spec (name, target, tolerance, peak_ceiling) values ('Tighter', -23, 0.5, -1);
    with added as (
      insert into item (reference, title, measured_on, loudness, loudness_uncertainty, true_peak,
        peak_uncertainty, due_at, times_queued, status, failures, last_error)
      select name, 'A program', '2021-06-01', -22.45, 0.1, -3, 0.2, now(), 1, status, failed, error
      from (values
        ('a', 'retrying', 1, 'no answer from the meter: timed out'),
        ('b', 'queued', 0, null),
        ('c', 'queued', 0, null)) tries (name, status, failed, error)
      returning id)
    insert into ruling select id, 1, case id when 1 then 'failed' else 'pending' end, true from added;
    insert into st_call (queue, key, owner, body, added, next, tries, leased, holder)
    values ('measurements/rows', 'd6e65e967f9e5b6b981d2578a0424b61', 'd4735e3a265e16ee', '2/2',
      1799363980371, 1799364280394, 1, true, 1)
    """

  // These are what it sends on that database.
  (old_a, old_b, old_c) = (
    "a06e70b4f7a38a39cd327960b4ab54a5",
    "4d0bb3ad4a96a8434ae62dc0900d74c4",
    "51f5ce362b6f58ed6276bab268c9bc68",
  )

  with_upgrade(:before_keys_had_references, stored, () => {
    wait(2s)
    for name in ["a", "b", "c"] { Peers.answer(name, "", status: 500) }
    for _ in 0..2 {
      restart_after(1h)
      wait(2s)
    }

    for (name, old, is_kept) in [("a", old_a, true), ("b", old_b, true), ("c", old_c, false)] {
      expect keys_for(name) is [unanswered, answered, next]
        and (unanswered == old) == is_kept
        and answered == unanswered
        and next != answered
    }
  })
}

test "an upgrade works out which specs had given up on what an older build requeued" {
  // Spec 2 had it measured. Spec 3 queued it again, and specs 4 and 5 each found it given up.
  stored: Sql = """
    insert into spec (name, target, tolerance, peak_ceiling)
    select 'House', -23 - n % 2, 1, -1 from generate_series(1, 5) n;
    with added as (
      insert into item (reference, title, measured_on, loudness, loudness_uncertainty, true_peak,
        peak_uncertainty)
      values ('poem', 'Poem', '2021-06-01', -23.05, 0.1, -6, 0.2) returning id)
    insert into ruling select added.id, spec.id, 'compliant', spec.id > 1 from added, spec;
    insert into snapshot
    select n, 1, case when n < 4 then 'measured' else 'given_up' end, '2021-06-01', -23.05, 0.1, -6, 0.2
    from generate_series(2, 5) n
    """

  with_upgrade(:before_keys_had_references, stored, () => {
    expect test_db.rows("select coalesce(reopened_by, 0) from ruling order by spec_id")
      == [["0"], ["0"], ["5"], ["5"], ["0"]]
  })
}

test "an upgrade keeps the key of an unanswered try, and the place of a search that's under way" {
  // That build gave the first page of a search, which was a at -23.56. Then "Tighter" requeued a
  // and c. The meter answered -23.46 for a, and nothing for c.
  stored: Sql = """
    update st_database set id = '00000000-0000-4000-8000-000000000000';
    insert into spec (name, target, tolerance, peak_ceiling, requeued)
    values ('R 128', -23, 1, -1, 0), ('Tighter', -23, 0.5, -1, 2);
    with added as (
      insert into item (reference, title, measured_on, loudness, loudness_uncertainty, true_peak,
        peak_uncertainty, status, times_queued, failures, due_at, last_error)
      values ('a', 'The a', '2027-03-01', -23.46, 0.1, -3, 0.2, 'measured', 1, 0, null, null),
        ('c', 'The c', '2021-06-01', -23.52, 0.1, -3, 0.2, 'retrying', 1, 1, now(),
          'no answer from the meter: no response in time'),
        ('d', 'The d', '2021-06-01', -23, 0.1, -3, 0.2, 'measured', 0, 0, null, null))
    insert into ruling (item_id, spec_id, verdict, was_requeued, first_verdict)
    values (1, 1, 'compliant', false, null), (1, 2, 'compliant', true, 'pending'),
      (2, 1, 'compliant', false, null), (2, 2, 'failed', true, 'pending'),
      (3, 1, 'compliant', false, null), (3, 2, 'compliant', false, null);
    insert into snapshot
    values (2, 1, '2021-06-01', -23.56, 0.1, -3, 0.2), (2, 2, '2021-06-01', -23.52, 0.1, -3, 0.2)
    """

  // These are what it gave and sent on that database.
  next = "1.g3x4h6u87GPB2PNGLTIzLjU2wdjzQTHB2PNBMRu95m3lAA"
  first_key = "3eca427dd86188ed4d52aebbb14e8605"

  with_upgrade(:before_tidying, stored, () => {
    wait(2s)
    expect keys_for("c") is [second_key] and second_key == first_key
    rest = find("", "&sort=loudness&after={next}")
    expect rulings_on(rest) == ["c 1 compliant", "d 1 compliant"] and next_of(rest) is none
  })
}
