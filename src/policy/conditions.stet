// Checks, compares and answers the conditions that `filters` has parsed.
import filters { Filter, Operand, Record, Value }
import syntax/numbers

// Turns `charge in (0, "empty")` into `charge = 0 or charge = "empty"`. `filters` gives up on a
// list at the first value that it can't compare, so the list's order would change a verdict.
internal fn expand_mixed_lists(condition: Filter) -> Filter {
  claim every field: Text { names(result, field) == names(condition, field) }
  claim is_plain(result) == is_plain(condition)
  claim if not has_mixed_list(condition) { identical(result, condition) }

  match condition {
    :all_of(parts) => :all_of(parts.map(expand_mixed_lists))
    :any_of(parts) => :any_of(parts.map(expand_mixed_lists))
    :none_of(parts) => :none_of(parts.map(expand_mixed_lists))
    :one_of(operand, values) if values.any(value => not can_compare(values[0], value)) =>
      :any_of(values.map(value => Filter.compare(operand, :equal, :value(value))))
    else => condition
  }
}

fn can_compare(left: Value, right: Value) -> Bool {
  Filter.compare(:value(left), :equal, :value(right)).matches(Record()) is not none
}

// Whether the two are identical, except that `power contains "BAT"` is `power contains "bat"`, and
// likewise for the other comparisons that ignore case.
internal fn are_same(first: Filter, second: Filter) -> Bool {
  claim result == differs_only_in_case(first, second)

  match (first, second) {
    (:all_of(parts), :all_of(others))
        | (:any_of(parts), :any_of(others))
        | (:none_of(parts), :none_of(others)) => {
      if parts.size != others.size { return false }
      for at, part in parts {
        if not are_same(part, others[at]) { return false }
      }

      true
    }
    (:compare(left, comparison, right), :compare(other_left, other_comparison, other_right)) => {
      ignores_case = comparison is :contains | :starts_with | :like
      comparison == other_comparison
        and is_same_operand(left, other_left, ignores_case)
        and is_same_operand(right, other_right, ignores_case)
    }
    (:one_of(operand, values), :one_of(other, others)) => {
      if values.size != others.size { return false }
      for at, value in values {
        if not value.is_same_as(others[at]) { return false }
      }

      is_same_operand(operand, other)
    }
    (:is_null(operand), :is_null(other)) => is_same_operand(operand, other)
    (:exists(relation, inner), :exists(other, other_inner)) =>
      relation == other and are_same(inner, other_inner)
    else => false
  }
}

fn is_same_operand(first: Operand, second: Operand, ignores_case: Bool = false) -> Bool {
  match (first, second) {
    (:field(name), :field(other)) => name == other
    (:value(:text(text)), :value(:text(other))) if ignores_case => text.equals_no_case_ascii(other)
    (:value(value), :value(other)) => value.is_same_as(other)
    else => false
  }
}

// Returns none if the answer depends on values that can't be compared. `filters` answers each
// comparison, but they're joined here, since a proof can't follow it through groups of any depth.
internal fn answer(condition: Filter, state: Record) -> Bool? {
  claim result == meaning(condition, state)

  // One part whose answer is `sought` settles the group as `if_found`.
  (parts, sought, if_found) = match condition {
    :all_of(parts) => (parts[..], false, false)
    :any_of(parts) => (parts[..], true, true)
    :none_of(parts) => (parts[..], true, false)
    else => return condition.matches(state)
  }

  var is_known = true
  for at, part in parts {
    invariant every done in 0..at { meaning(parts[done], state) != some(sought) }
    invariant is_known == every done in 0..at { meaning(parts[done], state) is not none }

    found = answer(part, state)
    if found == sought { return if_found }
    if found is none { is_known = false }
  }

  if is_known { not if_found } else { none }
}

// Returns the fields in the order that they're first named. Returns none if the condition reaches
// for a related row, which a wake's state never has.
internal fn named_fields(condition: Filter) -> Set<Text>? {
  claim (result is not none) == is_plain(condition)
  claim if result is some(fields) {
    every field: Text { fields.has(field) == names(condition, field) }
  }

  match condition {
    :all_of(parts) | :any_of(parts) | :none_of(parts) => {
      var fields = Set<Text>()
      for at, part in parts {
        invariant every done in 0..at { is_plain(parts[done]) }
        invariant every field: Text {
          fields.has(field) == any done in 0..at { names(parts[done], field) }
        }

        fields.add_all(try named_fields(part))
      }

      fields
    }
    :compare(left, _, right) => (try fields_of(left)).union(try fields_of(right))
    :one_of(operand, _) | :is_null(operand) => fields_of(operand)
    :exists(_, _) => none
  }
}

fn fields_of(operand: Operand) -> Set<Text>? {
  var fields = Set<Text>()
  if operand is :field(name) {
    if name.levels_up > 0 { return none }
    fields.add(name.text)
  }

  fields
}

// A value that would give wrong verdicts, with nothing in the report to show it.
internal type Flaw = ordered_text(Text) | number_past_limit

// Returns the first one, in the order that the condition is written.
internal fn first_flaw(condition: Filter) -> Flaw? {
  claim (result is none) == is_flawless(condition)

  match condition {
    :all_of(parts) | :any_of(parts) | :none_of(parts) => {
      for part in parts {
        if first_flaw(part) is some(flaw) { return flaw }
      }

      none
    }
    :compare(left, comparison, right) => {
      is_ordered = comparison is :less | :at_most | :greater | :at_least
      operand_flaw(left, is_ordered) else operand_flaw(right, is_ordered)
    }
    :one_of(operand, values) => {
      if operand_flaw(operand) is some(flaw) { return flaw }
      for value in values {
        if value_flaw(value) is some(flaw) { return flaw }
      }

      none
    }
    :is_null(operand) => operand_flaw(operand)
    :exists(_, inner) => first_flaw(inner)
  }
}

fn operand_flaw(operand: Operand, is_ordered: Bool = false) -> Flaw? {
  if operand is :value(value) { value_flaw(value, is_ordered) } else { none }
}

fn value_flaw(value: Value, is_ordered: Bool = false) -> Flaw? {
  match value {
    :text(text) if is_ordered and not is_clock_time(text) => :ordered_text(text)
    :decimal(number) if not numbers.is_within_limit(number) => :number_past_limit
    else => none
  }
}

// Whether it's two or three pairs of digits joined by colons, so that its bytes give its order.
fn is_clock_time(text: Str) -> Bool {
  if text.size is not 5 | 8 { return false }
  for at, byte in text.bytes {
    fits = if at % 3 == 2 { byte == ':' } else { byte.is_digit() }
    if not fits { return false }
  }

  true
}

// The rest of this file is for claims. It shares none of the code above, except for the test of a
// single value.

// The condition's answer. One part can settle a group even if the others have no answer.
internal spec fn meaning(condition: Filter, state: Record) -> Bool? {
  match condition {
    :all_of(parts) if (any part in parts { meaning(part, state) == some(false) }) => false
    :all_of(parts) if (every part in parts { meaning(part, state) == some(true) }) => true
    :any_of(parts) if (any part in parts { meaning(part, state) == some(true) }) => true
    :any_of(parts) if (every part in parts { meaning(part, state) == some(false) }) => false
    :none_of(parts) if (any part in parts { meaning(part, state) == some(true) }) => false
    :none_of(parts) if (every part in parts { meaning(part, state) == some(false) }) => true
    :all_of(_) | :any_of(_) | :none_of(_) => none
    else => filters.meaning(
      condition,
      name => if name.levels_up == 0 { state.get(name.text) } else { none },
      (_, _) => none,
    )
  }
}

// Whether the condition names the field anywhere, even in a part that never affects its answer.
internal spec fn names(condition: Filter, field: Text) -> Bool {
  match condition {
    :all_of(parts) | :any_of(parts) | :none_of(parts) => any part in parts { names(part, field) }
    :compare(left, _, right) => is_field(left, field) or is_field(right, field)
    :one_of(operand, _) | :is_null(operand) => is_field(operand, field)
    :exists(relation, inner) => relation.text == field or names(inner, field)
  }
}

// Whether the condition is only about the wake's own state, with no `.` or `^`.
internal spec fn is_plain(condition: Filter) -> Bool {
  match condition {
    :all_of(parts) | :any_of(parts) | :none_of(parts) => every part in parts { is_plain(part) }
    :compare(left, _, right) => not steps_out(left) and not steps_out(right)
    :one_of(operand, _) | :is_null(operand) => not steps_out(operand)
    :exists(_, _) => false
  }
}

// Whether each text that the condition orders is a clock time, and each number is within the limit.
internal spec fn is_flawless(condition: Filter) -> Bool {
  match condition {
    :all_of(parts) | :any_of(parts) | :none_of(parts) => every part in parts { is_flawless(part) }
    :compare(left, comparison, right) => is_exact_operand(left)
      and is_exact_operand(right)
      and if comparison is :less | :at_most | :greater | :at_least {
        has_order(left) and has_order(right)
      } else {
        true
      }
    :one_of(operand, values) => is_exact_operand(operand)
      and every value in values { numbers.is_exact(value) }
    :is_null(operand) => is_exact_operand(operand)
    :exists(_, inner) => is_flawless(inner)
  }
}

spec fn is_exact_operand(operand: Operand) -> Bool {
  if operand is :value(value) { numbers.is_exact(value) } else { true }
}

spec fn has_order(operand: Operand) -> Bool {
  if operand is :value(:text(text)) { is_clock_time(text) } else { true }
}

// Whether some `in` list has two values that `filters` can't compare.
internal spec fn has_mixed_list(condition: Filter) -> Bool {
  match condition {
    :all_of(parts) | :any_of(parts) | :none_of(parts) => any part in parts { has_mixed_list(part) }
    :one_of(_, values) => any left in values {
      any right in values {
        Filter.compare(:value(left), :equal, :value(right)).matches(Record()) is none
      }
    }
    else => false
  }
}

// Whether the two are identical, except for the case of texts in comparisons that ignore it.
internal spec fn differs_only_in_case(first: Filter, second: Filter) -> Bool {
  match (first, second) {
    (:all_of(parts), :all_of(others))
      | (:any_of(parts), :any_of(others))
      | (:none_of(parts), :none_of(others)) => parts.size == others.size
        and every at, part in parts { differs_only_in_case(part, others[at]) }
    (:compare(left, comparison, right), :compare(other_left, other_comparison, other_right))
      if comparison is :contains | :starts_with | :like => comparison == other_comparison
        and is_recased(left, other_left)
        and is_recased(right, other_right)
    (:exists(relation, inner), :exists(other, other_inner)) =>
      relation == other and differs_only_in_case(inner, other_inner)
    else => identical(first, second)
  }
}

spec fn is_recased(first: Operand, second: Operand) -> Bool {
  match (first, second) {
    (:value(:text(text)), :value(:text(other))) => text.lower_ascii() == other.lower_ascii()
    else => identical(first, second)
  }
}

// The case of those texts never changes a condition's answer.
pub proof fn recasing_keeps_the_answer(first: Filter, second: Filter, state: Record) {
  require differs_only_in_case(first, second)
  claim meaning(first, state) == meaning(second, state)

  if (first, second) is (:all_of(parts), :all_of(others))
      | (:any_of(parts), :any_of(others))
      | (:none_of(parts), :none_of(others)) {
    prove every at in 0..parts.size { meaning(parts[at], state) == meaning(others[at], state) } by {
      recasing_keeps_the_answer(parts[at], others[at], state)
    }
  }
}

// Nor does it change which fields the condition names.
pub proof fn recasing_keeps_the_names(first: Filter, second: Filter, field: Text) {
  require differs_only_in_case(first, second)
  claim names(first, field) == names(second, field)

  match (first, second) {
    (:all_of(parts), :all_of(others))
        | (:any_of(parts), :any_of(others))
        | (:none_of(parts), :none_of(others)) => {
      prove every at in 0..parts.size { names(parts[at], field) == names(others[at], field) } by {
        recasing_keeps_the_names(parts[at], others[at], field)
      }
    }
    (:exists(_, inner), :exists(_, other_inner)) =>
      recasing_keeps_the_names(inner, other_inner, field)
    else => {}
  }
}

spec fn is_field(operand: Operand, field: Text) -> Bool {
  operand is :field(name) and name.text == field
}

spec fn steps_out(operand: Operand) -> Bool { operand is :field(name) and name.levels_up > 0 }
