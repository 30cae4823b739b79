// The limit on a number's size, in rule files and traces alike. `decimal` doesn't keep an exponent
// of any size, so without a limit, different numbers could be equal.
pub module

import decimal { Unbounded }
import filters { Value }

pub const smallest = "1e-999999999"
pub const largest = "1e999999999"

const zero = Unbounded.of_int(0)
const positives = (number_of(smallest), number_of(largest))
const negatives = (number_of("-{largest}"), number_of("-{smallest}"))

pub fn is_within_limit(number: Unbounded) -> Bool {
  (low, high) = if number.is_negative { negatives } else { positives }
  number == zero or (low.compare(number) <= 0 and number.compare(high) <= 0)
}

fn number_of(text: Str) -> Unbounded { Unbounded.read(text) else panic("a limit is a number") }

// This is for claims. It's false of any value that isn't a number.
pub spec fn is_past_limit(value: Value) -> Bool {
  value is :decimal(number) and not is_within_limit(number)
}
