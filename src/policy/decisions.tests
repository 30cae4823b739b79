import traces
import ./samples { rules_of, wakes_of }

// Decides a wake, given as its source and state, against rules that are given as lines.
fn decided(rule_lines: [Str], wake: Str) -> Decision {
  decide(rules_of(rule_lines), wakes_of(["1:00 {wake}"])[0])
}

fn outcome(rule_lines: [Str], wake: Str) -> (Verdict, List<Size>) {
  decision = decided(rule_lines, wake)
  (decision.verdict, decision.deciders)
}

const closed = `lid = "closed" -> usb, alarm`
const on_battery = `power = "battery" -> alarm`
const in_bag = `lid = "closed" and power = "battery" -> power_button, alarm`

test "the most specific matching rule decides, wherever it stands" {
  expect outcome([closed, in_bag], "usb lid=closed power=battery") == (:forbidden, [1])
  expect outcome([in_bag, closed], "usb lid=closed power=battery") == (:forbidden, [0])
  expect outcome([closed, in_bag], "power_button lid=closed power=battery") == (:allowed, [1])
  expect outcome([closed, in_bag], "usb lid=closed power=ac") == (:allowed, [0])
}

test "equally specific rules deny a wake that they disagree on" {
  expect outcome([closed, on_battery], "usb lid=closed power=battery") == (:conflict, [0, 1])
  expect outcome([closed, closed, on_battery], "usb lid=closed power=battery")
    == (:conflict, [0, 1, 2])
}

test "different lists are no conflict if they agree on the wake's source" {
  expect outcome([closed, on_battery], "alarm lid=closed power=battery") == (:allowed, [0, 1])
  expect outcome([closed, on_battery], "wifi lid=closed power=battery") == (:forbidden, [0, 1])
}

test "naming a field twice doesn't win a tie" {
  expect outcome(["charge > 5 and charge < 20 -> any", on_battery], "usb charge=9.5 power=battery")
    == (:conflict, [0, 1])
}

test "a wake that no rule matches is denied, unless there's a catch-all" {
  expect outcome([], "usb") == (:no_match, [])
  expect outcome([closed], "usb lid=open") == (:no_match, [])
  expect outcome([closed, "true -> any"], "usb lid=open") == (:allowed, [1])
}

test "a rule is undecided for a wake that lacks one of its fields" {
  condition = each(
    `power = "ac"`,
    `power != "ac"`,
    `power = null`,
    `lid = "closed" or power = "ac"`,
    `lid = "open" and power = "ac"`,
  )
  expect decided(
    ["{condition} -> none", "true -> any"],
    each("usb lid=closed", "usb lid=closed power=null"),
  ) == Decision { verdict: :allowed, fits: [:lacks_field, :matches], deciders: [1] }
}

test "a rule is undecided if it compares values of different types" {
  expect decided([each("charge < 20 -> any", "charge != 20 -> any")], "usb charge=low")
    == Decision { verdict: :no_match, fits: [:cannot_compare], deciders: [] }
}

test "the order of a list doesn't matter, even if its values have different types" {
  list = each(`(0, "empty")`, `("empty", 0)`, `(true, 0.0, 2027-01-06, "empty")`)
  (state, inside, outside) = each(
    ("charge=0", Fit.matches, Fit.does_not_match),
    ("charge=empty", Fit.matches, Fit.does_not_match),
    ("charge=50", Fit.cannot_compare, Fit.cannot_compare),
  )
  rules = ["charge in {list} -> none", "false or true and charge not in {list} -> none"]
  expect decided(rules.map(rule => rule[..]), "usb {state}").fits == [inside, outside]
}

test "the deepest condition that loads can be evaluated" {
  deepest = "(lid or power and ".repeat(100) + `lid or power and charge not in (0, "empty")`
  expect decided(
    ["{deepest}{")".repeat(100)} -> any"],
    "usb lid=false power=true charge=empty",
  ).fits == [:does_not_match]
}

// A line can't hold an LF or a control character that isn't a space, and they have no escapes.
type OneLine = Text
  where it.chars.all(next => Int(next) is 9 | 11..=13 | 0x20..=0x7e | 0x85 | 0xa0..=0x10ffff)

fn quoted(text: Str, quote: Str) -> Text {
  quote + text.replace(`\`, `\\`).replace(quote, `\` + quote) + quote
}

test "any field, value and source mean the same in a rule as in a trace" (
  name: OneLine,
  value: OneLine,
  source: OneLine,
) {
  quote = each(`"`, `'`)
  field = "f{name}"
  recorded = traces.parse(
    [
      "fields {quoted(field, quote)}",
      "1 {quoted(source, quote)} {quoted(field, quote)}={quoted(value, quote)}",
      "2 {quoted("{source} ", quote)} {quoted(field, quote)}={quoted(value, quote)}",
      "3 {quoted(source, quote)} {quoted(field, quote)}={quoted("{value} ", quote)}",
    ]
      .map(line => "{line}\n")
      .join("").bytes
  )
  rule = "{quoted(field, "`")} = {quoted(value, quote)} -> {quoted(source, quote)}"
  rules = policy.parse(rule.bytes, recorded.fields)
  expect recorded.wakes.map(wake => decide(rules, wake).verdict)
    == [:allowed, :forbidden, :no_match]
}
