// A filter mentions a spec where it compares `spec_id` or `spec_name` with a value by `=`, `!=` or
// `in`. Each mention has to pick out one spec, of those that there were for the first page.
import filters { Filter, Value }
import sql { Row }
import server/db
import ./access
import ./refusals

data Named is Row { id: Int, name: Text }

// Refuses a filter that mentions no spec, or several, of those up to `last_id`.
pub fn require_clear(filter: Filter, last_id: Int) {
  mentions = mentions_in(filter)
  if mentions.is_empty() { return }
  specs = db.all<Named>("select id, name from {access.specs()} where id <= {last_id} order by id")
  for mention in mentions {
    ids = specs.filter(spec => mention.picks(spec)).map(spec => "{spec.id}")
    if ids.is_empty() {
      message = "No spec has the {mention.field.name} {written(mention.value)}."
      fail refusals.quoting("the filter mentions an unknown spec", message)
    }

    if ids.size > 1 {
      message = "{written(mention.value)} is the name of specs {ids.join(", ")}. Choose a spec_id."
      fail refusals.quoting("the filter mentions a shared name", message)
    }
  }
}

// Leaves out any spec after `last_id` that has taken a name which the filter mentions.
pub fn without_namesakes(take filter: Filter, last_id: Int) -> Filter {
  names = mentions_in(filter).filter(each => each.field == :name).map(each => copy each.value)
  if names.is_empty() { return filter }
  is_namesake: Filter = :all_of([
    filters.compare("spec_id", :greater, :int(last_id)),
    :one_of(:field(filters.Name { text: "spec_name" }), names),
  ])

  :all_of([filter, :none_of([is_namesake])])
}

type Field = id | name
data Mention { field: Field, value: Value }

// It compares as the filter does, so that 1.0 is spec 1.
fn Mention.picks(self, spec: Named) -> Bool {
  own: Value = if @field == :id { :int(spec.id) } else { :text(spec.name) }
  Filter.compare(:value(own), :equal, :value(@value)).matches(Map()) == some(true)
}

// `a != b` is read as `not a = b`.
fn mentions_in(filter: Filter) -> List<Mention> {
  match filter {
    :all_of(parts) | :any_of(parts) | :none_of(parts) => parts.flat_map(mentions_in)
    :compare(:field(name), :equal, :value(value)) | :compare(:value(value), :equal, :field(name)) =>
      mentions_of(name, [value])
    :one_of(:field(name), values) => mentions_of(name, values)
    :is_null(:field(name)) => mentions_of(name, [:null])
    else => []
  }
}

fn mentions_of(name: filters.Name, values: [Value]) -> List<Mention> {
  match name.text {
    "spec_id" => values.map(value => Mention { field: :id, value })
    "spec_name" => values.map(value => Mention { field: :name, value })
    else => []
  }
}

fn written(value: Value) -> Text {
  match value {
    :null => "null"
    :bool(flag) => "{flag}"
    :int(number) => "{number}"
    :float(number) => "{number}"
    :decimal(number) => "{number}"
    :text(text) => "\"{text}\""
    :date(date) => "{date}"
    :time(moment) => "{moment}"
  }
}
