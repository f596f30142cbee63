// Staff search the archive. Each result is an item with its verdict under one spec.
import error
import filters { Filter, Sort }
import server/db { Page }
import server/http
import server/owned
import server/verbs { Verbs }
import ./access { Staff }
import ./equalities { Equality }
import ./recheck { Verdict }
import ./search_pages { Found, Place }
import ./spec_mentions
import ./steady_order
import ./unread_input { Takes, page_parameters }

// It opens no transaction, since writes that wait for a change of spec can use all of those up.
pub fn add_routes(edit router: http.Router<Text>) { router.read("GET /items", search) }

pub const inputs: List<Takes> = [
  Takes { route: "GET /items", parameters: page_parameters + ["filter", "sort"] },
]

data Search is http.Query { filter: Text = "", sort: Text = "" }

fn search(_: Staff, wanted: Search, paging: owned.Wanted<200>) -> Page<Found> {
  filter = if wanted.filter.is_blank() {
    filters.everything()
  } else {
    filters.parse(wanted.filter)
  }

  sort = filters.parse_sort(wanted.sort)
  check_search(filter, sort)
  place = search_pages.place_of(paging.page())
  search_pages.page_at(place, within_its_specs(filter, place), sort)
}

// Refuses what db_query would accept, but a client can't have meant.
fn check_search(filter: Filter, sort: [Sort]) {
  paths = paths_in(filter) + sort.map(key => copy key.path)
  if paths.any(path => path.any(steady_order.is_reserved)) {
    fail error.bad_request("No field's name begins with steady_.")
  }

  if equalities.of(filter).any(is_unknown_verdict) {
    fail error.bad_request(
      "A verdict is compliant, noncompliant, pending, failed, given_up or cancelled."
    )
  }
}

fn paths_in(filter: Filter) -> List<List<Text>> {
  filter.paths() else fail error.bad_request("The filter has a name that leads nowhere.")
}

// A misspelled verdict would match nothing, which reads as "no program is at fault".
fn is_unknown_verdict(equality: Equality) -> Bool {
  equality.field == "verdict" and equality.value is :text(name) and Verdict.from_name(name) is none
}

// Narrows a filter to the specs that it answers for.
fn within_its_specs(take filter: Filter, place: Place) -> Filter {
  // If it names none, that's the first page's, or an old spec's verdict could be taken for today's.
  if not paths_in(filter).any(path => path is ["spec_id"] | ["spec_name"]) {
    return :all_of([filter, filters.compare("spec_id", :equal, :int(place.spec_id))])
  }

  if place.is_first_page() { spec_mentions.require_clear(filter, place.spec_id) }
  spec_mentions.without_namesakes(filter, place.spec_id)
}
