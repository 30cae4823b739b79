// Rewrites the `in` lists whose values have different types.
import filters { Filter, Record, Value }
import ./state_fields { stays_in_state, names }

// Turns `charge in (0, "empty")` into `charge = 0 or charge = "empty"`. `filters` gives up on a
// list at the first value that it can't compare, so the list's order would change a verdict.
internal fn expand(condition: Filter) -> Filter {
  claim every field: Text { names(result, field) == names(condition, field) }
  claim stays_in_state(result) == stays_in_state(condition)
  claim if not has_mixed_list(condition) { identical(result, condition) }

  match condition {
    :all_of(parts) => :all_of(parts.map(expand))
    :any_of(parts) => :any_of(parts.map(expand))
    :none_of(parts) => :none_of(parts.map(expand))
    :one_of(operand, values) if values.any(value => not can_compare(values[0], value)) =>
      :any_of(values.map(value => Filter.compare(operand, :equal, :value(value))))
    else => condition
  }
}

fn can_compare(left: Value, right: Value) -> Bool {
  Filter.compare(:value(left), :equal, :value(right)).matches(Record()) is not none
}

// The rest of this file is for claims. It shares none of the code above.

// Whether some `in` list has two values that `filters` can't compare.
internal spec fn has_mixed_list(condition: Filter) -> Bool {
  match condition {
    :all_of(parts) | :any_of(parts) | :none_of(parts) => any part in parts { has_mixed_list(part) }
    :one_of(_, values) => any left in values {
      any right in values {
        Filter.compare(:value(left), :equal, :value(right)).matches(Record()) is none
      }
    }
    else => false
  }
}
