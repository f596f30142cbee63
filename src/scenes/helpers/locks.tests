// Three ways to hold up a change of spec, so that a scene can see what happens meanwhile.
import tasks
import server/db { Db }
import server/scenarios { wait }
import server/test_db
import /src/access
import /src/changeover
import /src/main
import /src/recheck
import /src/specs
import ./requests { enter_spec, withdraw }

with main

// Takes the lock that a change of spec does, for as long as `meanwhile` runs, and changes nothing.
// Searches go on.
pub fn while_writes_wait(meanwhile: fn()) {
  var connection = test_db.of_scene()
  connection.idle_transaction_timeout = 1h
  with db.Pool = db.new_pool(), Db = connection {
    db.transaction_no_retry(tx => {
      changeover.lock_archive(edit tx)
      _ = tx.one<Int>("select 1")  // The lock is only sent with the next read.
      meanwhile()
    })
  }
}

// Sends the server a change, or a withdrawal of spec 2. That takes one of the server's own
// connections and locks the archive, but can't end before `meanwhile` has. Searches go on.
pub fn while_real_change_is_stalled(is_withdrawal: Bool, meanwhile: concurrent fn()) {
  var connection = test_db.of_scene()
  connection.idle_transaction_timeout = 1h
  with db.Pool = db.new_pool(), Db = connection {
    _ = tasks.all(
      () => db.transaction_no_retry(tx => {
        tx.execute("lock table ruling in share mode")
        _ = tx.one<Int>("select 1")  // The lock is only sent with the next read.
        wait(1s)
        meanwhile()
      }),
      () => {
        wait(500ms)
        reply = if is_withdrawal { withdraw(2) } else { enter_spec("-24", "0.5") }
        expect reply.status() == 201
      },
    )
  }
}

// Takes two seconds to enter a spec that requeues all that `with_given_up` has. Unlike a real
// change, it holds up searches too, so that one can begin before the change and end after it.
pub fn enter_spec_while_searches_wait() {
  with db.Pool = db.new_pool(), Db = test_db.of_scene() {
    db.transaction_no_retry(tx => {
      changeover.lock_archive(edit tx)
      tx.execute("lock table ruling in access exclusive mode")
      before = tx.one<recheck.Spec>(specs.in_force()) else panic("there's a spec")
      wait(2s)
      after = tx.execute_one<recheck.Spec>("""
        insert into {access.specs()} (name, target, tolerance, peak_ceiling)
        values ('Quiet', -30, 1, -1) returning *
        """)
        else panic("it was inserted")

      expect changeover.compare_archive(edit tx, before.limits, after) == 3
    })
  }
}
