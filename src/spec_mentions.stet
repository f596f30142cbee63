// A filter mentions a spec where it compares `spec_id` or `spec_name` with a value by `=`, `!=` or
// `in`. Each mention has to pick out one spec, of those that there were for the first page. A name
// doesn't pick out one that had been withdrawn or restored by then.
import filters { Filter, Value }
import sql { Row }
import server/db
import ./access
import ./equalities
import ./refusals
import ./specs

// `is_retired` is whether it had been withdrawn or restored.
data Named is Row { id: Int, name: Text, is_retired: Bool }

fn specs_up_to(last_id: Int) -> List<Named> {
  db.all<Named>("""
    select id, name, id not in (select id from {specs.standing_at(last_id)} standing) as is_retired
    from {access.specs()} where id <= {last_id} order by id
    """)
}

// Refuses a filter that mentions no spec, or several, of those up to `last_id`.
pub fn require_clear(filter: Filter, last_id: Int) {
  mentions = mentions_in(filter)
  if mentions.is_empty() { return }
  known = specs_up_to(last_id)
  for mention in mentions {
    matching = known.filter(spec => mention.matches(spec))
    if matching.is_empty() {
      message = "No spec has the {mention.field.name} {written(mention.value)}."
      fail refusals.quoting("the filter mentions an unknown spec", message)
    }

    picked = matching.filter(spec => mention.picks(spec))
    if picked.is_empty() {
      message = "{written(mention.value)} names only withdrawn specs: {ids_of(matching)}."
      fail refusals.quoting("the filter mentions a withdrawn name", message)
    }

    if picked.size > 1 {
      message = "{written(mention.value)} is the name of specs {ids_of(picked)}. Choose a spec_id."
      fail refusals.quoting("the filter mentions a shared name", message)
    }
  }
}

fn ids_of(named: [Named]) -> Text { named.map(spec => "{spec.id}").join(", ") }

// Leaves out any spec with a name that the filter mentions, if it came after `last_id`, or had been
// withdrawn or restored by then. But one whose id is mentioned too stays in.
pub fn without_namesakes(take filter: Filter, last_id: Int) -> Filter {
  mentions = mentions_in(filter)
  names = mentions.filter(each => each.field == :name)
  if names.is_empty() { return filter }
  named = specs_up_to(last_id).filter(spec => names.any(name => name.matches(spec)))
  meant = named.filter(spec => mentions.any(mention => mention.picks(spec)))
  is_namesake: Filter = :all_of([
    :one_of(:field(filters.Name { text: "spec_name" }), names.map(name => copy name.value)),
    :none_of([
      :one_of(:field(filters.Name { text: "spec_id" }), meant.map(spec => Value.int(spec.id))),
    ]),
  ])

  :all_of([filter, :none_of([is_namesake])])
}

type Field = id | name
data Mention { field: Field, value: Value }

fn Mention.picks(self, spec: Named) -> Bool {
  @matches(spec) and (@field == :id or not spec.is_retired)
}

// It compares as the filter does, so that 1.0 is spec 1.
fn Mention.matches(self, spec: Named) -> Bool {
  own: Value = if @field == :id { :int(spec.id) } else { :text(spec.name) }
  Filter.compare(:value(own), :equal, :value(@value)).matches(Map()) == some(true)
}

fn mentions_in(filter: Filter) -> List<Mention> {
  equalities.of(filter).filter_map(equality => match equality.field {
    "spec_id" => Mention { field: :id, value: equality.value }
    "spec_name" => Mention { field: :name, value: equality.value }
    else => none
  })
}

fn written(value: Value) -> Text {
  match value {
    :null => "null"
    :bool(flag) => "{flag}"
    :int(number) => "{number}"
    :float(number) => "{number}"
    :decimal(number) => "{number}"
    :text(text) => "\"{text}\""
    :date(date) => "{date}"
    :time(moment) => "{moment}"
  }
}
