// A value has to mean the same in a rule as in a trace, however it's spelled.
import filters { Value }
import policy
import traces
import policy/decisions

fn wake_with(word: Str) -> traces.Wake {
  traces.parse("fields x\n1:00 usb x={word}\n".bytes).wakes[0]
}

fn in_trace(word: Str) -> Value { wake_with(word).state.get("x") else panic("x is recorded") }

// Returns none if the rule is refused.
fn rule_for(word: Str) -> policy.Rule? {
  policy.parse("x = {word} -> any".bytes, Set.of(["x"]))[0] catch _ { none }
}

// Returns none if the rule is refused.
fn in_rule(word: Str) -> Value? {
  :compare(_, _, :value(value)) = (try rule_for(word)).condition else panic("not a comparison")
  value
}

fn expect_equal_to_itself(word: Str) {
  rule = rule_for(word) else return
  expect decisions.fit(rule, wake_with(word)) == :matches
}

// Each of these lists has parts that are valid, and parts that aren't.
const days = [
  "2027-01-06",
  "2016-12-31",
  "0000-01-01",
  "9999-12-31",
  "-000001-12-31",
  "-016000-01-01",
  "-999999-01-01",
  "+002027-01-06",
  "+010000-01-01",
  "10000-01-01",
  "2027-02-29",
]

const minutes = ["T00:00", "t23:41", "T23:59", "T24:00", "T7:00", "_23:41", "T23:4é"]
const seconds = [":00", ":59", ":60", ":07.5", ":59.9999999", ":7", ":", ".5"]
const zones = ["Z", "z", "+01:00", "-05:00", "+23:59", "-0500", "+01", "+24:00", "é", ""]

test "a word with seconds is the same time in a trace as in a rule, or else a text" {
  (day, minute) = (each(days), each(minutes))
  for second in seconds {
    for zone in zones {
      word = "{day}{minute}{second}{zone}"
      expect in_trace(word) == (in_rule(word) else Value.text(word))
      expect_equal_to_itself(word)
    }
  }
}

test "a trace can leave out a time's seconds, and a rule can't" {
  (day, minute) = (each(days), each(each(minutes), "T23", "T"))
  for zone in zones {
    word = "{day}{minute}{zone}"
    expect in_trace(word) == (in_rule("{day}{minute}:00{zone}") else Value.text(word))
    expect in_rule(word) is none
  }
}

test "a date is the same in a trace as in a rule, and a quoted time is a text" {
  day = each(days)
  expect in_trace(day) == (in_rule(day) else Value.text(day))
  expect_equal_to_itself(day)

  word = each("{day}T23:41Z", "{day}T23:41:00Z")
  expect in_trace("'{word}'") == Value.text(word) and in_rule("'{word}'") == Value.text(word)
}

// A number's digits, and their value in hundredths.
table Digits | text: Str | hundredths: Int {
  zero       | "0.0"     | 0
  hundredth  | "0.01"    | 1
  nearly_one | "0.99"    | 99
  one        | "1"       | 100
  padded     | "001.000" | 100
  just_over  | "1.01"    | 101
  ten        | "10."     | 1000
}

const exponents: List<i128> = [
  0,
  999_999_998,
  999_999_999,
  1_000_000_000,
  1_000_000_001,
  1 << 56,
  1 << 64,
  1 << 100,
]

// A slow model of a number, which is `digits` times 10 to the `exponent`.
data Number { is_negative: Bool, digits: Digits, exponent: i128 }

fn Number.text(self) -> Text {
  "{if @is_negative { "-" } else { "" }}{@digits.text}e{@exponent}"
}

// Returns a pair that orders the numbers other than zero by their size, sign aside.
fn Number.size(self) -> (i128, Int) {
  var exponent = @exponent, hundredths = @digits.hundredths
  while hundredths < 100 {
    hundredths *= 10
    exponent -= 1
  }

  while hundredths >= 1000 {
    hundredths /= 10
    exponent += 1
  }

  (exponent, hundredths)
}

fn Number.is_within_limit(self) -> Bool {
  @digits is :zero or ((-999_999_999, 100) <= @size() and @size() <= (999_999_999, 100))
}

fn Number.equals(self, other: Number) -> Bool {
  if @digits is :zero or other.digits is :zero { return @digits == other.digits }
  @is_negative == other.is_negative and @size() == other.size()
}

fn all_numbers() -> List<Number> {
  var found = List<Number>()
  for digits in Digits.all {
    for exponent in exponents + exponents.map(exponent => -exponent) {
      for is_negative in [false, true] { found.push(Number { is_negative, digits, exponent }) }
    }
  }

  found
}

test "a number past the limit is refused wherever a rule has it, and is a text in a trace" {
  number = each(all_numbers())
  word = number.text()
  expect (in_trace(word) == Value.text(word)) == not number.is_within_limit()

  for condition in [
    "x != {word}",
    "{word} < x",
    "x contains {word}",
    "x in (1, {word})",
    "x not in ('a', {word})",
    "{word} in ()",
    "true or not (x and {word} = null)",
  ] {
    is_accepted = (policy.parse("{condition} -> any".bytes, Set.of(["x"])).size == 1) catch _ {
      false
    }

    expect is_accepted == number.is_within_limit()
  }
}

test "a number in a rule matches a recorded one exactly when the two are equal" {
  number = each(all_numbers())
  rule = rule_for(number.text()) else return
  for other in all_numbers() {
    expect (decisions.fit(rule, wake_with(other.text())) is :matches) == number.equals(other)
  }
}

test "a number that a rule accepts equals itself, however it's spelled" {
  sign = each("", "-", "+")
  digits = each("0", "007", "5.", ".5", "1.10", "9223372036854775808", "1{"0".repeat(400)}1")
  expect_equal_to_itself("{sign}{digits}{each("", "e3", "E+03", "e-400", "e{"0".repeat(30)}1")}")
}
