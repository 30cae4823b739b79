// Finds the state fields that a condition names.
import filters { Filter, Operand }

// Returns the fields in the order that they're first named. Returns none if the condition reaches
// for a related row, which a wake's state never has.
internal fn named_by(condition: Filter) -> Set<Text>? {
  claim (result is not none) == stays_in_state(condition)
  claim if result is some(fields) {
    every field: Text { fields.has(field) == names(condition, field) }
  }

  match condition {
    :all_of(parts) | :any_of(parts) | :none_of(parts) => {
      var fields = Set<Text>()
      for at, part in parts {
        invariant every done in 0..at { stays_in_state(parts[done]) }
        invariant every field: Text {
          fields.has(field) == any done in 0..at { names(parts[done], field) }
        }

        fields.add_all(try named_by(part))
      }

      fields
    }
    :compare(left, _, right) => (try fields_of(left)).union(try fields_of(right))
    :one_of(operand, _) | :is_null(operand) => fields_of(operand)
    :exists(_, _) => none
  }
}

fn fields_of(operand: Operand) -> Set<Text>? {
  var fields = Set<Text>()
  if operand is :field(name) {
    if name.levels_up > 0 { return none }
    fields.add(name.text)
  }

  fields
}

// The rest of this file is for claims. It shares none of the code above.

// Whether the condition names the field anywhere, even in a part that never affects its answer.
internal spec fn names(condition: Filter, field: Text) -> Bool {
  match condition {
    :all_of(parts) | :any_of(parts) | :none_of(parts) => any part in parts { names(part, field) }
    :compare(left, _, right) => is_field(left, field) or is_field(right, field)
    :one_of(operand, _) | :is_null(operand) => is_field(operand, field)
    :exists(relation, inner) => relation.text == field or names(inner, field)
  }
}

spec fn is_field(operand: Operand, field: Text) -> Bool {
  operand is :field(name) and name.text == field
}

// Whether the condition is only about the wake's own state, with no `.` or `^`.
internal spec fn stays_in_state(condition: Filter) -> Bool {
  match condition {
    :all_of(parts) | :any_of(parts) | :none_of(parts) => every part in parts {
      stays_in_state(part)
    }
    :compare(left, _, right) => not leaves_state(left) and not leaves_state(right)
    :one_of(operand, _) | :is_null(operand) => not leaves_state(operand)
    :exists(_, _) => false
  }
}

spec fn leaves_state(operand: Operand) -> Bool { operand is :field(name) and name.levels_up > 0 }
