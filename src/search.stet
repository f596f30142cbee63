// Staff search the archive. Each result is an item with its verdict under one spec.
import error
import filters { Filter }
import json { Json }
import sql { Row }
import time { Date }
import server/db { Page }
import server/db_query { column }
import server/http
import server/owned
import server/verbs { Verbs }
import ./access { Staff }
import ./loudness { Reading }
import ./recheck { Spec, Verdict }
import ./specs

// It opens no transaction, since writes that wait for a change of spec can use all of those up.
pub fn add_routes(edit router: http.Router<Text>) { router.read("GET /items", search) }

data Search is http.Query { filter: Text = "", sort: Text = "" }

data Found is Json, Row {
  id: Int,
  reference: Text,
  title: Text,
  aired_on: Date?,
  measured_on: Date,
  reading: Reading,
  spec_id: Int,
  spec_name: Text,
  verdict: Verdict,
  was_requeued: Bool,
}

fn search(_: Staff, wanted: Search, paging: owned.Wanted<200>) -> Page<Found> {
  var filter = filters.everything()
  if not wanted.filter.is_blank() { filter = filters.parse(wanted.filter) }
  sort = filters.parse_sort(wanted.sort)
  paths = filter.paths() else fail error.bad_request("The filter has a name that leads nowhere.")

  // Otherwise an old spec's verdict could be taken for today's.
  if not paths.any(path => path is ["spec_id"] | ["spec_name"])
      and db.one<Spec>(specs.in_force()) is some(current) {
    filter = :all_of([filter, filters.compare("spec_id", :equal, :int(current.id))])
  }

  query = db_query.build("items", filter, sort, _ => searchable())
  if has_unknown_verdict(filter) {
    fail error.bad_request("A verdict is compliant, noncompliant, pending, failed or given_up.")
  }

  query.page<Found>(paging.page())
}

// A misspelled verdict would match nothing, which reads as "no program is at fault".
fn has_unknown_verdict(filter: Filter) -> Bool {
  match filter {
    :all_of(parts) | :any_of(parts) | :none_of(parts) => parts.any(has_unknown_verdict)
    :compare(:field(name), :equal, :value(value)) | :compare(:value(value), :equal, :field(name)) =>
      is_unknown_verdict(name, value)
    :one_of(:field(name), values) => values.any(value => is_unknown_verdict(name, value))
    else => false
  }
}

fn is_unknown_verdict(field: filters.Name, value: filters.Value) -> Bool {
  field.text == "verdict" and value is :text(name) and Verdict.from_name(name) is none
}

fn searchable() -> db_query.Table {
  rows: sql.Rows<Found> = """
    select item.*, ruling.spec_id, spec.name as spec_name, ruling.verdict, ruling.was_requeued
    from {access.rulings()}
    join {access.items()} on item.id = ruling.item_id
    join {access.specs()} on spec.id = ruling.spec_id
    """

  db_query.table(
    rows,
    fields: [
      column("id", :int),
      column("reference", :text),
      column("title", :text),
      column("aired_on", :date),
      column("measured_on", :date),
      column("loudness", :decimal),
      column("loudness_uncertainty", :decimal),
      column("true_peak", :decimal),
      column("peak_uncertainty", :decimal),
      column("spec_id", :int),
      column("spec_name", :text),
      column("verdict", :text),
      column("was_requeued", :bool),
    ],
    rule: filters.everything(),
    key: ["id", "spec_id"],
  )
}
