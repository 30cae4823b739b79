// Finds the values that get a condition refused.
import filters { Filter, Operand, Value }
import syntax/numbers

// A value that would give wrong verdicts, with nothing in the report to show it.
internal type Flaw = ordered_text(Text) | number_past_limit

// Returns the first one, in the order that the condition is written.
internal fn first_flaw(condition: Filter) -> Flaw? {
  claim (result is none) == is_flawless(condition)

  match condition {
    :all_of(parts) | :any_of(parts) | :none_of(parts) => {
      for part in parts {
        if first_flaw(part) is some(flaw) { return flaw }
      }

      none
    }
    :compare(left, comparison, right) => {
      is_ordered = comparison is :less | :at_most | :greater | :at_least
      operand_flaw(left, is_ordered) else operand_flaw(right, is_ordered)
    }
    :one_of(operand, values) => {
      if operand_flaw(operand) is some(flaw) { return flaw }
      for value in values {
        if value_flaw(value) is some(flaw) { return flaw }
      }

      none
    }
    :is_null(operand) => operand_flaw(operand)
    :exists(_, inner) => first_flaw(inner)
  }
}

fn operand_flaw(operand: Operand, is_ordered: Bool = false) -> Flaw? {
  if operand is :value(value) { value_flaw(value, is_ordered) } else { none }
}

fn value_flaw(value: Value, is_ordered: Bool = false) -> Flaw? {
  match value {
    :text(text) if is_ordered and not is_clock_time(text) => :ordered_text(text)
    :decimal(number) if not numbers.is_within_limit(number) => :number_past_limit
    else => none
  }
}

// Whether it's two or three pairs of digits joined by colons, so that its bytes give its order.
fn is_clock_time(text: Str) -> Bool {
  if text.size is not 5 | 8 { return false }
  for at, byte in text.bytes {
    fits = if at % 3 == 2 { byte == ':' } else { byte.is_digit() }
    if not fits { return false }
  }

  true
}

// The rest of this file is for claims. It shares none of the code above, except for the tests of a
// clock time and of a number's size.

// Whether each text that the condition orders is a clock time, and each number is within the limit.
internal spec fn is_flawless(condition: Filter) -> Bool {
  match condition {
    :all_of(parts) | :any_of(parts) | :none_of(parts) => every part in parts { is_flawless(part) }
    :compare(left, comparison, right) => not is_number_past_limit(left)
      and not is_number_past_limit(right)
      and if comparison is :less | :at_most | :greater | :at_least {
        not is_unorderable_text(left) and not is_unorderable_text(right)
      } else {
        true
      }
    :one_of(operand, values) => not is_number_past_limit(operand)
      and every value in values { not numbers.is_past_limit(value) }
    :is_null(operand) => not is_number_past_limit(operand)
    :exists(_, inner) => is_flawless(inner)
  }
}

spec fn is_number_past_limit(operand: Operand) -> Bool {
  operand is :value(value) and numbers.is_past_limit(value)
}

spec fn is_unorderable_text(operand: Operand) -> Bool {
  operand is :value(:text(text)) and not is_clock_time(text)
}
