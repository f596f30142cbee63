// Staff search the archive. Each result is an item with its verdict under one spec.
import error
import filters { Filter, Sort }
import json { Json }
import sql { Row }
import time { Date }
import server/db { Page }
import server/db_query { column }
import server/http
import server/owned
import server/verbs { Verbs }
import ./access { Staff }
import ./equalities { Equality }
import ./loudness { Level, Margin, Reading }
import ./recheck { Spec, Verdict }
import ./spec_mentions
import ./specs
import ./steady_order

// It opens no transaction, since writes that wait for a change of spec can use all of those up.
pub fn add_routes(edit router: http.Router<Text>) { router.read("GET /items", search) }

data Search is http.Query { filter: Text = "", sort: Text = "" }

data Found is Json, Row {
  id: Int,
  reference: Text,
  title: Text,
  aired_on: Date?,
  measured_on: Date,
  reading: Reading,
  spec_id: Int,
  spec_name: Text,
  verdict: Verdict,
  was_requeued: Bool,
}

fn search(_: Staff, wanted: Search, paging: owned.Wanted<200>) -> Page<Found> {
  var filter = filters.everything()
  if not wanted.filter.is_blank() { filter = filters.parse(wanted.filter) }
  sort = filters.parse_sort(wanted.sort)
  paths = filter.paths() else fail error.bad_request("The filter has a name that leads nowhere.")
  if (paths + sort.map(key => copy key.path)).any(path => path.any(steady_order.is_reserved)) {
    fail error.bad_request("No field's name begins with steady_.")
  }

  if equalities.of(filter).any(is_unknown_verdict) {
    fail error.bad_request(
      "A verdict is compliant, noncompliant, pending, failed, given_up or cancelled."
    )
  }

  place = place_of(paging.page())
  if paths.any(path => path is ["spec_id"] | ["spec_name"]) {
    if place.page.after is none { spec_mentions.require_clear(filter, place.spec_id) }
    filter = spec_mentions.without_namesakes(filter, place.spec_id)
  } else {
    // Otherwise an old spec's verdict could be taken for today's.
    filter = :all_of([filter, filters.compare("spec_id", :equal, :int(place.spec_id))])
  }

  if place.is_current() {
    page = read_page(filter, sort, place, has_later_spec: false)
    if place.is_current() { return page }  // Otherwise the spec changed as it was read.
  }

  read_page(filter, sort, place, has_later_spec: true)
}

fn read_page(filter: Filter, sort: [Sort], place: Place, has_later_spec: Bool) -> Page<Found> {
  twins = steady_order.twins<Searchable>(has_later_spec)
  by_twins =
    sort.map(key => Sort { ..key, path: key.path.map(name => twins.get(name)?.name else name) })
  query = db_query.build("items", filter, by_twins, _ => searchable(place.spec_id, twins.values()))
  page = query.page<Found>(place.page)
  Page { items: page.items, next: page.next.map(rest => "{place.spec_id}.{rest}") }
}

// A misspelled verdict would match nothing, which reads as "no program is at fault".
fn is_unknown_verdict(equality: Equality) -> Bool {
  equality.field == "verdict" and equality.value is :text(name) and Verdict.from_name(name) is none
}

// ## Pages

// A search's `next` is "SPEC.REST". SPEC was in force for its first page, and REST is db_query's.
data Place { spec_id: Int, page: db.PageRequest }

fn place_of(wanted: db.PageRequest) -> Place {
  after = wanted.after else return Place { spec_id: id_in_force(), page: wanted }
  if after.cut('.') is (first, some(rest))
      and first.to_int() is some(spec_id)
      and db.find<Spec>(access.specs(), spec_id) is not none {
    return Place { spec_id, page: db.PageRequest { after: copy rest, limit: wanted.limit } }
  }

  fail error.bad_request("after has to be the value of next from an earlier page")
}

// Whether no spec has been entered or withdrawn since the first page.
fn Place.is_current(self) -> Bool { @spec_id == id_in_force() }

// No spec has the id 0, and until there's a spec the archive is empty.
fn id_in_force() -> Int { db.one<Spec>(specs.in_force())?.id else 0 }

// ## The rows

data Searchable is Row { found: Found, twins: steady_order.Twins }

fn searchable(since: Int, twins: [db_query.FieldOf<Searchable>]) -> db_query.Table {
  rows: sql.Rows<Searchable> = """
    select item.*, ruling.spec_id, spec.name as spec_name, ruling.verdict, ruling.was_requeued,
      {steady_order.select_twins(since)}
    from {access.rulings()}
    join {access.items()} on item.id = ruling.item_id
    join {access.specs()} on spec.id = ruling.spec_id
    left join {steady_order.snapshots_after(since)} was on was.item_id = item.id
    """

  db_query.table(
    rows,
    fields: [
      column("id", :int),
      column("reference", :text),
      column("title", :text),
      column("aired_on", :date),
      column("measured_on", :date),
      column("loudness", :decimal),
      column("loudness_uncertainty", :decimal),
      column("true_peak", :decimal),
      column("peak_uncertainty", :decimal),
      column("spec_id", :int),
      column("spec_name", :text),
      column("verdict", :text),
      column("was_requeued", :bool),
    ] + twins,
    rule: filters.everything(),
    key: ["id", "spec_id"],
  )
}
