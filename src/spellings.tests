// A value has to mean the same in a rule as in a trace, however it's spelled.
import filters { Value }
import policy
import traces
import policy/decisions

fn wake_with(word: Str) -> traces.Wake {
  traces.parse("fields x\n1:00 usb x={word}\n".bytes).wakes[0]
}

fn in_trace(word: Str) -> Value { wake_with(word).state.get("x") else panic("x is recorded") }

// Returns none if the rule is refused.
fn rule_for(word: Str) -> policy.Rule? {
  policy.parse("x = {word} -> any".bytes, Set.of(["x"]))[0] catch _ { none }
}

// Returns none if the rule is refused.
fn in_rule(word: Str) -> Value? {
  :compare(_, _, :value(value)) = (try rule_for(word)).condition else panic("not a comparison")
  value
}

fn expect_equal_to_itself(word: Str) {
  rule = rule_for(word) else return
  expect decisions.fit(rule, wake_with(word)) == :matches
}

// Each of these lists has parts that are valid, and parts that aren't.
const days = [
  "2027-01-06",
  "2016-12-31",
  "0000-01-01",
  "9999-12-31",
  "-000001-12-31",
  "-016000-01-01",
  "-999999-01-01",
  "+002027-01-06",
  "+010000-01-01",
  "10000-01-01",
  "2027-02-29",
]

const minutes = ["T00:00", "t23:41", "T23:59", "T24:00", "T7:00", "_23:41", "T23:4é"]
const seconds = [":00", ":59", ":60", ":07.5", ":59.9999999", ":7", ":", ".5"]
const zones = ["Z", "z", "+01:00", "-05:00", "+23:59", "-0500", "+01", "+24:00", "é", ""]

test "a word with seconds is the same time in a trace as in a rule, or else a text" {
  (day, minute) = (each(days), each(minutes))
  for second in seconds {
    for zone in zones {
      word = "{day}{minute}{second}{zone}"
      expect in_trace(word) == (in_rule(word) else Value.text(word))
      expect_equal_to_itself(word)
    }
  }
}

test "a trace can leave out a time's seconds, and a rule can't" {
  (day, minute) = (each(days), each(each(minutes), "T23", "T"))
  for zone in zones {
    word = "{day}{minute}{zone}"
    expect in_trace(word) == (in_rule("{day}{minute}:00{zone}") else Value.text(word))
    expect in_rule(word) is none
  }
}

test "a date is the same in a trace as in a rule, and a quoted time is a text" {
  day = each(days)
  expect in_trace(day) == (in_rule(day) else Value.text(day))
  expect_equal_to_itself(day)

  word = each("{day}T23:41Z", "{day}T23:41:00Z")
  expect in_trace("'{word}'") == Value.text(word) and in_rule("'{word}'") == Value.text(word)
}
