// Keeps a search's results in one order from page to page, while specs are entered and withdrawn.
//
// A page begins after the sort values of the last result on the page before. But a later spec can
// have a program measured again, and a withdrawal can cancel that. Either may change its reading,
// its date or its verdict, and a sort by one of those would then repeat the program or skip it.
//
// So a search's `next` says which spec was in force for its first page. That's `since` below. Each
// field that can move has a twin, which has the value from before any later spec, and a search
// sorts by the twin. It still filters by, and shows, the field itself. The twins come from this
// history, which is kept as the archive is written:
//
//   What's kept           When                            A search from before then sorts by
//   a row of snapshot     a spec queues an item           the reading and date in that row
//   ruling.reopened_by    a spec queues a given-up item   given_up
//   ruling.cancelled_by   a withdrawal cancels an item    pending
//   ruling.first_verdict  a verdict first changes         that verdict, if the spec is a later one
//
// No spec is behind a retry, or a measurement that was waiting at the first page. So those can
// still move a result, as README.md warns.
import sql { Row }
import time { Date }
import server/db { Tx }
import server/db_query { FieldOf, column }
import ./access
import ./loudness { Level, Margin, Reading }
import ./recheck { Verdict }

// ## Keeping the history

// Call this before `spec_id` queues these items.
pub fn take_snapshots(edit tx: Tx, spec_id: Int, ids: [Int]) {
  tx.execute("""
    insert into {access.snapshots()} (spec_id, item_id, measured_on, loudness,
      loudness_uncertainty, true_peak, peak_uncertainty)
    select {spec_id}, id, measured_on, loudness, loudness_uncertainty, true_peak, peak_uncertainty
    from {access.items()} where id = any({ids})
    """)
}

// What an update of rulings sets. Every statement that changes a verdict uses one of these three.
pub type VerdictChange = sql.Assign<access.Rulings, sql.Everyone>

pub fn new_verdict(verdict: Verdict) -> VerdictChange {
  "verdict = {verdict}, first_verdict = coalesce(first_verdict, verdict)"
}

// From given up to pending. `spec_id` is the spec that requeues the item, or none for a retry.
pub fn reopened_by(spec_id: Int?) -> VerdictChange {
  var change: VerdictChange = "reopened_by = coalesce({spec_id}, reopened_by)"
  change.add(new_verdict(:pending))
  change
}

// From pending to cancelled. `entry_id` is that of the withdrawal's new entry.
pub fn cancelled_by(entry_id: Int) -> VerdictChange {
  var change: VerdictChange = "cancelled_by = {entry_id}"
  change.add(new_verdict(:cancelled))
  change
}

// ## Sorting by it

// `stet test` checks both `select_twins` and `twins` against this record.
pub data Twins is Row {
  steady_measured_on: Date,
  steady_loudness: Level,
  steady_loudness_uncertainty: Margin,
  steady_true_peak: Level,
  steady_peak_uncertainty: Margin,
  steady_verdict: Verdict,
}

pub data Snapshot is Row { item_id: Int, measured_on: Date, reading: Reading }

// Each item's first snapshot after that spec, if it has one.
pub fn snapshots_after(since: Int) -> sql.Rows<Snapshot> {
  """
    select distinct on (item_id) * from {access.snapshots()}
    where spec_id > {since} order by item_id, spec_id
    """
}

// Selects the twins from `item`, `ruling` and `was`, which is a left join of `snapshots_after`.
pub fn select_twins(since: Int) -> sql.Fragment<Twins> {
  """
    coalesce(was.measured_on, item.measured_on) as steady_measured_on,
    coalesce(was.loudness, item.loudness) as steady_loudness,
    coalesce(was.loudness_uncertainty, item.loudness_uncertainty) as steady_loudness_uncertainty,
    coalesce(was.true_peak, item.true_peak) as steady_true_peak,
    coalesce(was.peak_uncertainty, item.peak_uncertainty) as steady_peak_uncertainty,
    case
      when ruling.spec_id > {since} and ruling.first_verdict is not null then ruling.first_verdict
      when ruling.cancelled_by > {since} then 'pending'
      when ruling.reopened_by > {since} then 'given_up'
      else ruling.verdict
    end as steady_verdict
    """
}

// Each field that can move, with its twin. A `next` depends on the twins' names, so renaming one
// would stop the searches that are under way at an upgrade.
pub fn twins<T: sql.Named>(has_later_spec: Bool) -> Map<Text, FieldOf<T>> {
  // Until there's a later spec, a verdict is the same as its twin, and only the verdict has an
  // index to sort by.
  verdict: sql.ColumnOf<T> = if has_later_spec { "steady_verdict" } else { "verdict" }
  Map.of_pairs([
    ("measured_on", column("steady_measured_on", :date)),
    ("loudness", column("steady_loudness", :decimal)),
    ("loudness_uncertainty", column("steady_loudness_uncertainty", :decimal)),
    ("true_peak", column("steady_true_peak", :decimal)),
    ("peak_uncertainty", column("steady_peak_uncertainty", :decimal)),
    ("verdict", column(verdict, :text, named: "steady_verdict")),
  ])
}

// A client may not name a twin.
pub fn is_reserved(field: Str) -> Bool { field.starts_with("steady_") }
