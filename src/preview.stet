// Engineers see what a spec would cost before they enter it.
import error
import json { Json }
import sql { Row }
import server/db
import server/http
import server/verbs { Verbs }
import ./access { Engineer }
import ./changeover
import ./loudness { Limits }
import ./recheck { Item }
import ./specs { NewSpec }
import ./unread_input { Takes }

pub fn add_routes(edit router: http.Router<Text>) {
  // This reads the whole archive, and may wait for a connection that another preview has.
  options = http.Options { time_limit: changeover.time_limit, cpu: 60s, cancel_on_disconnect: true }
  router.with(options, group => group.write("POST /specs/preview", preview))
}

pub const inputs: List<Takes> = [Takes { route: "POST /specs/preview", body: true }]

pub data Preview is Json {
  requeued: Int = 0,
  verdicts: Map<Text, Int>,
  new_measurements: Int = 0,
  would_pass: Int = 0,
}

fn preview(_: Engineer, new: NewSpec) -> Preview {
  match Previews.of(new.limits) {
    :ok(totals) => totals
    :failed(e) => fail e
    :timed_out | :canceled | :malformed => fail error.unavailable("the preview was cut short")
  }
}

// This is a port so that previews can have their own pool of connections. A provider uses the pool
// that's beside it in main's `with`, and not the one that its caller has.
pub port Previews {
  of(limits: Limits) within forever -> ok(Preview) | failed(error.Error)
}

pub data FromArchive {}

pub FromArchive is Previews {
  fn of(self, limits: Limits) -> Previews.of {
    totals = add_up(limits) catch e { return :failed(e) }
    :ok(totals)
  }
}

data Stored is Row { item: Item, in_force: Limits }

fn add_up(limits: Limits) -> Preview {
  // One statement sees the spec and the items at one moment, and needs no lock.
  archive: sql.Statement<Stored> = """
    select item.*, target, tolerance, peak_ceiling
    from {access.items()}, {specs.row_in_force()} in_force
    """

  var totals = Preview { verdicts: specs.no_verdicts() }
  db.each_batch(archive, batch => {
    for stored in batch {
      carried = stored.item.carry_over(stored.in_force, limits)
      totals.verdicts.increment(carried.verdict.name)
      if carried.was_requeued { totals.requeued += 1 }
      if carried.needs_queuing { totals.new_measurements += 1 }
      if limits.accepts(stored.item.reading) { totals.would_pass += 1 }
    }
  })

  totals
}
