// Prepares a condition that `filters` has parsed for use in a rule.
import filters { Filter, Record, Value }

// Turns `charge in (0, "empty")` into `charge = 0 or charge = "empty"`. `filters` gives up on a
// list at the first value that it can't compare, so the list's order would change a verdict.
internal fn expand_mixed_lists(condition: Filter) -> Filter {
  match condition {
    :all_of(parts) => :all_of(parts.map(expand_mixed_lists))
    :any_of(parts) => :any_of(parts.map(expand_mixed_lists))
    :none_of(parts) => :none_of(parts.map(expand_mixed_lists))
    :one_of(operand, values) if values.any(value => not can_compare(values[0], value)) =>
      :any_of(values.map(value => Filter.compare(operand, :equal, :value(value))))
    else => condition
  }
}

fn can_compare(left: Value, right: Value) -> Bool {
  Filter.compare(:value(left), :equal, :value(right)).matches(Record()) is not none
}

// Returns none if the condition reaches for a related row, which a wake's state never has.
internal fn named_fields(condition: Filter) -> Set<Text>? {
  paths = try condition.paths()
  if has_relation(condition) { return none }
  Set.of(paths.flat_map(path => path))
}

fn has_relation(condition: Filter) -> Bool {
  match condition {
    :all_of(parts) | :any_of(parts) | :none_of(parts) => parts.any(has_relation)
    :compare(_, _, _) | :one_of(_, _) | :is_null(_) => false
    :exists(_, _) => true
  }
}
