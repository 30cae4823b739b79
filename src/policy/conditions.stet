// Prepares a condition that `filters` has parsed for use in a rule.
import filters { Filter, Operand, Record, Value }
import syntax/numbers

internal fn prepare(written: Filter) -> Filter {
  claim if not has_mixed_list(written) { differs_only_in_case(result, written) }

  lower_caseless_texts(expand_mixed_lists(written))
}

// Turns `charge in (0, "empty")` into `charge = 0 or charge = "empty"`. `filters` gives up on a
// list at the first value that it can't compare, so the list's order would change a verdict.
fn expand_mixed_lists(condition: Filter) -> Filter {
  claim every field: Text { names(result, field) == names(condition, field) }
  claim is_plain(result) == is_plain(condition)
  claim if not has_mixed_list(condition) { identical(result, condition) }

  match condition {
    :all_of(parts) => :all_of(parts.map(expand_mixed_lists))
    :any_of(parts) => :any_of(parts.map(expand_mixed_lists))
    :none_of(parts) => :none_of(parts.map(expand_mixed_lists))
    :one_of(operand, values) if values.any(value => not can_compare(values[0], value)) =>
      :any_of(values.map(value => Filter.compare(operand, :equal, :value(value))))
    else => condition
  }
}

fn can_compare(left: Value, right: Value) -> Bool {
  Filter.compare(:value(left), :equal, :value(right)).matches(Record()) is not none
}

// Turns `power contains "BAT"` into `power contains "bat"`, and likewise for the other comparisons
// that ignore case. Conditions that differ only in that way are then identical.
fn lower_caseless_texts(condition: Filter) -> Filter {
  claim every field: Text { names(result, field) == names(condition, field) }
  claim is_plain(result) == is_plain(condition)
  claim differs_only_in_case(result, condition)

  match condition {
    :all_of(parts) => :all_of(parts.map(lower_caseless_texts))
    :any_of(parts) => :any_of(parts.map(lower_caseless_texts))
    :none_of(parts) => :none_of(parts.map(lower_caseless_texts))
    :compare(left, comparison, right) if comparison is :contains | :starts_with | :like =>
      :compare(lower_text(left), comparison, lower_text(right))
    else => condition
  }
}

fn lower_text(operand: Operand) -> Operand {
  if operand is :value(:text(text)) { :value(:text(text.lower_ascii())) } else { operand }
}

// Like `==`, which the prover can't follow on values that may hold a float.
internal fn are_identical(first: Filter, second: Filter) -> Bool {
  claim result == identical(first, second)

  match (first, second) {
    (:all_of(parts), :all_of(others))
        | (:any_of(parts), :any_of(others))
        | (:none_of(parts), :none_of(others)) => {
      if parts.size != others.size { return false }
      for at, part in parts {
        if not are_identical(part, others[at]) { return false }
      }

      true
    }
    (:compare(left, comparison, right), :compare(other_left, other_comparison, other_right)) =>
      comparison == other_comparison
        and is_same_operand(left, other_left)
        and is_same_operand(right, other_right)
    (:one_of(operand, values), :one_of(other, others)) => {
      if values.size != others.size { return false }
      for at, value in values {
        if not value.is_same_as(others[at]) { return false }
      }

      is_same_operand(operand, other)
    }
    (:is_null(operand), :is_null(other)) => is_same_operand(operand, other)
    (:exists(relation, inner), :exists(other, other_inner)) =>
      relation == other and are_identical(inner, other_inner)
    else => false
  }
}

fn is_same_operand(first: Operand, second: Operand) -> Bool {
  match (first, second) {
    (:field(name), :field(other)) => name == other
    (:value(value), :value(other)) => value.is_same_as(other)
    else => false
  }
}

// Returns the fields in the order that they're first named. Returns none if the condition reaches
// for a related row, which a wake's state never has.
internal fn named_fields(condition: Filter) -> Set<Text>? {
  claim (result is not none) == is_plain(condition)
  claim if result is some(fields) {
    every field: Text { fields.has(field) == names(condition, field) }
  }

  match condition {
    :all_of(parts) | :any_of(parts) | :none_of(parts) => {
      var fields = Set<Text>()
      for at, part in parts {
        invariant every done in 0..at { is_plain(parts[done]) }
        invariant every field: Text {
          fields.has(field) == any done in 0..at { names(parts[done], field) }
        }

        fields.add_all(try named_fields(part))
      }

      fields
    }
    :compare(left, _, right) => (try fields_of(left)).union(try fields_of(right))
    :one_of(operand, _) | :is_null(operand) => fields_of(operand)
    :exists(_, _) => none
  }
}

fn fields_of(operand: Operand) -> Set<Text>? {
  var fields = Set<Text>()
  if operand is :field(name) {
    if name.levels_up > 0 { return none }
    fields.add(name.text)
  }

  fields
}

// A value that would give wrong verdicts, with nothing in the report to show it.
internal type Flaw = ordered_text(Text) | number_past_limit

// Returns the first one, in the order that the condition is written.
internal fn first_flaw(condition: Filter) -> Flaw? {
  claim (result is none) == is_flawless(condition)

  match condition {
    :all_of(parts) | :any_of(parts) | :none_of(parts) => {
      for part in parts {
        if first_flaw(part) is some(flaw) { return flaw }
      }

      none
    }
    :compare(left, comparison, right) => {
      is_ordered = comparison is :less | :at_most | :greater | :at_least
      operand_flaw(left, is_ordered) else operand_flaw(right, is_ordered)
    }
    :one_of(operand, values) => {
      if operand_flaw(operand) is some(flaw) { return flaw }
      for value in values {
        if value_flaw(value) is some(flaw) { return flaw }
      }

      none
    }
    :is_null(operand) => operand_flaw(operand)
    :exists(_, inner) => first_flaw(inner)
  }
}

fn operand_flaw(operand: Operand, is_ordered: Bool = false) -> Flaw? {
  if operand is :value(value) { value_flaw(value, is_ordered) } else { none }
}

fn value_flaw(value: Value, is_ordered: Bool = false) -> Flaw? {
  match value {
    :text(text) if is_ordered and not is_clock_time(text) => :ordered_text(text)
    :decimal(number) if not numbers.is_within_limit(number) => :number_past_limit
    else => none
  }
}

// Whether it's two or three pairs of digits joined by colons, so that its bytes give its order.
fn is_clock_time(text: Str) -> Bool {
  if text.size is not 5 | 8 { return false }
  for at, byte in text.bytes {
    fits = if at % 3 == 2 { byte == ':' } else { byte.is_digit() }
    if not fits { return false }
  }

  true
}

// The rest of this file is for claims. It shares none of the code above, except for the test of a
// single value.

// Whether the condition names the field anywhere, even in a part that never affects its answer.
internal spec fn names(condition: Filter, field: Text) -> Bool {
  match condition {
    :all_of(parts) | :any_of(parts) | :none_of(parts) => any part in parts { names(part, field) }
    :compare(left, _, right) => is_field(left, field) or is_field(right, field)
    :one_of(operand, _) | :is_null(operand) => is_field(operand, field)
    :exists(relation, inner) => relation.text == field or names(inner, field)
  }
}

// Whether the condition is only about the wake's own state, with no `.` or `^`.
internal spec fn is_plain(condition: Filter) -> Bool {
  match condition {
    :all_of(parts) | :any_of(parts) | :none_of(parts) => every part in parts { is_plain(part) }
    :compare(left, _, right) => not steps_out(left) and not steps_out(right)
    :one_of(operand, _) | :is_null(operand) => not steps_out(operand)
    :exists(_, _) => false
  }
}

// Whether each text that the condition orders is a clock time, and each number is within the limit.
internal spec fn is_flawless(condition: Filter) -> Bool {
  match condition {
    :all_of(parts) | :any_of(parts) | :none_of(parts) => every part in parts { is_flawless(part) }
    :compare(left, comparison, right) => is_exact_operand(left)
      and is_exact_operand(right)
      and if comparison is :less | :at_most | :greater | :at_least {
        has_order(left) and has_order(right)
      } else {
        true
      }
    :one_of(operand, values) => is_exact_operand(operand)
      and every value in values { numbers.is_exact(value) }
    :is_null(operand) => is_exact_operand(operand)
    :exists(_, inner) => is_flawless(inner)
  }
}

spec fn is_exact_operand(operand: Operand) -> Bool {
  if operand is :value(value) { numbers.is_exact(value) } else { true }
}

spec fn has_order(operand: Operand) -> Bool {
  if operand is :value(:text(text)) { is_clock_time(text) } else { true }
}

// Whether some `in` list has two values that `filters` can't compare.
spec fn has_mixed_list(condition: Filter) -> Bool {
  match condition {
    :all_of(parts) | :any_of(parts) | :none_of(parts) => any part in parts { has_mixed_list(part) }
    :one_of(_, values) => any left in values {
      any right in values {
        Filter.compare(:value(left), :equal, :value(right)).matches(Record()) is none
      }
    }
    else => false
  }
}

// Whether the two are identical, except for the case of texts in comparisons that ignore it.
spec fn differs_only_in_case(first: Filter, second: Filter) -> Bool {
  match (first, second) {
    (:all_of(parts), :all_of(others))
      | (:any_of(parts), :any_of(others))
      | (:none_of(parts), :none_of(others)) => parts.size == others.size
        and every at, part in parts { differs_only_in_case(part, others[at]) }
    (:compare(left, comparison, right), :compare(other_left, other_comparison, other_right))
      if comparison is :contains | :starts_with | :like => comparison == other_comparison
        and is_recased(left, other_left)
        and is_recased(right, other_right)
    else => identical(first, second)
  }
}

spec fn is_recased(first: Operand, second: Operand) -> Bool {
  match (first, second) {
    (:value(:text(text)), :value(:text(other))) => text.lower_ascii() == other.lower_ascii()
    else => identical(first, second)
  }
}

// Loading a comparison in lower case never changes its answer.
pub proof fn recasing_keeps_the_answer(first: Filter, second: Filter, state: Record) {
  require first is :compare(_, _, _), differs_only_in_case(first, second)
  claim first.matches(state) == second.matches(state)
}

spec fn is_field(operand: Operand, field: Text) -> Bool {
  operand is :field(name) and name.text == field
}

spec fn steps_out(operand: Operand) -> Bool { operand is :field(name) and name.levels_up > 0 }
