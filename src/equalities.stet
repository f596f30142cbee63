// The places where a filter compares a field with a value by `=`, `!=` or `in`.
import filters { Filter, Value }

pub data Equality { field: Text, value: Value }

// They're in the order that they were written. `a != b` is parsed as `not a = b`.
pub fn of(filter: Filter) -> List<Equality> {
  match filter {
    :all_of(parts) | :any_of(parts) | :none_of(parts) => parts.flat_map(of)
    :compare(:field(name), :equal, :value(value))
      | :compare(:value(value), :equal, :field(name)) => [Equality { field: name.text, value }]
    :one_of(:field(name), values) => values.map(value => Equality { field: name.text, value })
    :is_null(:field(name)) => [Equality { field: name.text, value: :null }]
    else => []
  }
}
