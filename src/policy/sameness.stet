// Compares two conditions.
import filters { Filter, Operand, Record }
import ./conditions { meaning }
import ./state_fields { names }

// Whether the two are identical, except that `power contains "BAT"` is `power contains "bat"`, and
// likewise for the other comparisons that ignore case.
internal fn are_same(first: Filter, second: Filter) -> Bool {
  claim result == differs_only_in_case(first, second)

  match (first, second) {
    (:all_of(parts), :all_of(others))
        | (:any_of(parts), :any_of(others))
        | (:none_of(parts), :none_of(others)) => {
      if parts.size != others.size { return false }
      for at, part in parts {
        if not are_same(part, others[at]) { return false }
      }

      true
    }
    (:compare(left, comparison, right), :compare(other_left, other_comparison, other_right)) => {
      ignores_case = comparison is :contains | :starts_with | :like
      comparison == other_comparison
        and is_same_operand(left, other_left, ignores_case)
        and is_same_operand(right, other_right, ignores_case)
    }
    (:one_of(operand, values), :one_of(other, others)) => {
      if values.size != others.size { return false }
      for at, value in values {
        if not value.is_same_as(others[at]) { return false }
      }

      is_same_operand(operand, other)
    }
    (:is_null(operand), :is_null(other)) => is_same_operand(operand, other)
    (:exists(relation, inner), :exists(other, other_inner)) =>
      relation == other and are_same(inner, other_inner)
    else => false
  }
}

fn is_same_operand(first: Operand, second: Operand, ignores_case: Bool = false) -> Bool {
  match (first, second) {
    (:field(name), :field(other)) => name == other
    (:value(:text(text)), :value(:text(other))) if ignores_case => text.equals_no_case_ascii(other)
    (:value(value), :value(other)) => value.is_same_as(other)
    else => false
  }
}

// The rest of this file is for claims. It shares none of the code above.

// Whether the two are identical, except for the case of texts in comparisons that ignore it.
internal spec fn differs_only_in_case(first: Filter, second: Filter) -> Bool {
  match (first, second) {
    (:all_of(parts), :all_of(others))
      | (:any_of(parts), :any_of(others))
      | (:none_of(parts), :none_of(others)) => parts.size == others.size
        and every at, part in parts { differs_only_in_case(part, others[at]) }
    (:compare(left, comparison, right), :compare(other_left, other_comparison, other_right))
      if comparison is :contains | :starts_with | :like => comparison == other_comparison
        and is_recased(left, other_left)
        and is_recased(right, other_right)
    (:exists(relation, inner), :exists(other, other_inner)) =>
      relation == other and differs_only_in_case(inner, other_inner)
    else => identical(first, second)
  }
}

spec fn is_recased(first: Operand, second: Operand) -> Bool {
  match (first, second) {
    (:value(:text(text)), :value(:text(other))) => text.lower_ascii() == other.lower_ascii()
    else => identical(first, second)
  }
}

// The case of those texts never changes a condition's answer.
pub proof fn recasing_keeps_the_answer(first: Filter, second: Filter, state: Record) {
  require differs_only_in_case(first, second)
  claim meaning(first, state) == meaning(second, state)

  if (first, second) is (:all_of(parts), :all_of(others))
      | (:any_of(parts), :any_of(others))
      | (:none_of(parts), :none_of(others)) {
    prove every at in 0..parts.size { meaning(parts[at], state) == meaning(others[at], state) } by {
      recasing_keeps_the_answer(parts[at], others[at], state)
    }
  }
}

// Nor does it change which fields the condition names.
pub proof fn recasing_keeps_the_names(first: Filter, second: Filter, field: Text) {
  require differs_only_in_case(first, second)
  claim names(first, field) == names(second, field)

  match (first, second) {
    (:all_of(parts), :all_of(others))
        | (:any_of(parts), :any_of(others))
        | (:none_of(parts), :none_of(others)) => {
      prove every at in 0..parts.size { names(parts[at], field) == names(others[at], field) } by {
        recasing_keeps_the_names(parts[at], others[at], field)
      }
    }
    (:exists(_, inner), :exists(_, other_inner)) =>
      recasing_keeps_the_names(inner, other_inner, field)
    else => {}
  }
}
