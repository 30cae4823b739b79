import traces

// Decides a wake, given as its source and state, against rules that are given as lines.
fn decided(rule_lines: [Str], wake: Str) -> Decision {
  recorded = traces.parse("fields lid, power, charge\n1:00 {wake}".bytes)
  decide(policy.parse(rule_lines.join("\n").bytes, recorded.fields), recorded.wakes[0])
}

fn outcome(rule_lines: [Str], wake: Str) -> (Verdict, List<Size>) {
  decision = decided(rule_lines, wake)
  (decision.verdict, decision.deciders)
}

const closed = `lid = "closed" -> usb, alarm`
const on_battery = `power = "battery" -> alarm`
const in_bag = `lid = "closed" and power = "battery" -> power_button, alarm`

test "the most specific matching rule decides, wherever it stands" {
  expect outcome([closed, in_bag], "usb lid=closed power=battery") == (:forbidden, [1])
  expect outcome([in_bag, closed], "usb lid=closed power=battery") == (:forbidden, [0])
  expect outcome([closed, in_bag], "power_button lid=closed power=battery") == (:allowed, [1])
  expect outcome([closed, in_bag], "usb lid=closed power=ac") == (:allowed, [0])
}

test "equally specific rules deny a wake that they disagree on" {
  expect outcome([closed, on_battery], "usb lid=closed power=battery") == (:conflict, [0, 1])
  expect outcome([closed, closed, on_battery], "usb lid=closed power=battery")
    == (:conflict, [0, 1, 2])
}

test "different lists are no conflict if they agree on the wake's source" {
  expect outcome([closed, on_battery], "alarm lid=closed power=battery") == (:allowed, [0, 1])
  expect outcome([closed, on_battery], "wifi lid=closed power=battery") == (:forbidden, [0, 1])
}

test "naming a field twice doesn't win a tie" {
  expect outcome(["charge > 5 and charge < 20 -> any", on_battery], "usb charge=9.5 power=battery")
    == (:conflict, [0, 1])
}

test "a wake that no rule matches is denied, unless there's a catch-all" {
  expect outcome([], "usb") == (:no_match, [])
  expect outcome([closed], "usb lid=open") == (:no_match, [])
  expect outcome([closed, "true -> any"], "usb lid=open") == (:allowed, [1])
}

test "a rule is undecided for a wake that lacks one of its fields" {
  condition = each(
    `power = "ac"`,
    `power != "ac"`,
    `power = null`,
    `lid = "closed" or power = "ac"`,
    `lid = "open" and power = "ac"`,
  )
  expect decided(
    ["{condition} -> none", "true -> any"],
    each("usb lid=closed", "usb lid=closed power=null"),
  ) == Decision { verdict: :allowed, fits: [:lacks_field, :matches], deciders: [1] }
}

test "a rule is undecided if it compares values of different types" {
  expect decided([each("charge < 20 -> any", "charge != 20 -> any")], "usb charge=low")
    == Decision { verdict: :no_match, fits: [:cannot_compare], deciders: [] }
}
