// Reads one page of a search. src/steady_order.stet says how the pages keep their order.
import error
import filters { Filter, Sort }
import json { Json }
import sql { Row }
import time { Date }
import server/db { Page }
import server/db_query { FieldOf, column }
import ./access
import ./loudness { Reading }
import ./recheck { Spec, Verdict }
import ./specs
import ./steady_order

// ## A search's place

// A search's `next` is "SPEC.REST". SPEC was in force for its first page, and REST is db_query's.
pub data Place { spec_id: Int, page: db.PageRequest }

pub fn place_of(wanted: db.PageRequest) -> Place {
  after = wanted.after else return Place { spec_id: id_in_force(), page: wanted }
  if after.cut('.') is (first, some(rest))
      and first.to_int() is some(spec_id)
      and db.find<Spec>(access.specs(), spec_id) is not none {
    return Place { spec_id, page: db.PageRequest { after: copy rest, limit: wanted.limit } }
  }

  fail error.bad_request("after has to be the value of next from an earlier page")
}

pub fn Place.is_first_page(self) -> Bool { @page.after is none }

// Whether a spec has been entered or withdrawn since the first page.
fn Place.has_later_spec(self) -> Bool { @spec_id != id_in_force() }

// No spec has the id 0, and until there's a spec the archive is empty.
fn id_in_force() -> Int { db.one<Spec>(specs.in_force())?.id else 0 }

// ## A page

pub data Found is Json, Row {
  id: Int,
  reference: Text,
  title: Text,
  aired_on: Date?,
  measured_on: Date,
  reading: Reading,
  spec_id: Int,
  spec_name: Text,
  verdict: Verdict,
  was_requeued: Bool,
}

pub fn page_at(place: Place, filter: Filter, sort: [Sort]) -> Page<Found> {
  // A sort by verdict is faster if there's no later spec. But one may be entered as the page is
  // read, and then the page has to be read again.
  if not place.has_later_spec() {
    page = read_page(place, filter, sort, has_later_spec: false)
    if not place.has_later_spec() { return page }
  }

  read_page(place, filter, sort, has_later_spec: true)
}

fn read_page(place: Place, filter: Filter, sort: [Sort], has_later_spec: Bool) -> Page<Found> {
  twins = steady_order.twins<Searchable>(has_later_spec)
  by_twins =
    sort.map(key => Sort { ..key, path: key.path.map(name => twins.get(name)?.name else name) })
  query = db_query.build("items", filter, by_twins, _ => searchable(place.spec_id, twins.values()))
  page = query.page<Found>(place.page)
  Page { items: page.items, next: page.next.map(rest => "{place.spec_id}.{rest}") }
}

data Searchable is Row { found: Found, twins: steady_order.Twins }

fn searchable(since: Int, twins: [FieldOf<Searchable>]) -> db_query.Table {
  rows: sql.Rows<Searchable> = """
    select item.*, ruling.spec_id, spec.name as spec_name, ruling.verdict, ruling.was_requeued,
      {steady_order.select_twins(since)}
    from {access.rulings()}
    join {access.items()} on item.id = ruling.item_id
    join {access.specs()} on spec.id = ruling.spec_id
    left join {steady_order.snapshots_after(since)} was on was.item_id = item.id
    """

  db_query.table(
    rows,
    fields: [
      column("id", :int),
      column("reference", :text),
      column("title", :text),
      column("aired_on", :date),
      column("measured_on", :date),
      column("loudness", :decimal),
      column("loudness_uncertainty", :decimal),
      column("true_peak", :decimal),
      column("peak_uncertainty", :decimal),
      column("spec_id", :int),
      column("spec_name", :text),
      column("verdict", :text),
      column("was_requeued", :bool),
    ] + twins,
    rule: filters.everything(),
    key: ["id", "spec_id"],
  )
}
