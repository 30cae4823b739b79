import traces

// Returns the lines of the report on wakes that follow a declaration on line 1.
fn report_on(rule_lines: [Str], wake_lines: [Str]) -> List<Text> {
  recorded = traces.parse("fields lid, power, charge\n{wake_lines.join("\n")}\n".bytes)
  rules = policy.parse(rule_lines.join("\n").bytes, recorded.fields)
  var output = List<u8>()
  write(audits.replay(rules, recorded.wakes), bytes => output.extend(bytes))
  output.utf8_lossy().lines().map(line => copy line)
}

test "rules that agree are all shown" {
  expect report_on(["lid -> usb", "power -> any"], ["1:00 usb lid=true power=true"])[..4] == [
    "Verdicts: 1 wake",
    "  allowed  trace line 2: 1:00 usb lid=true power=true",
    "           by rule line 1: lid -> usb",
    "           by rule line 2: power -> any",
  ]
}

test "each undecided rule is shown with its reason" {
  rules = ["lid and charge and power -> any", "charge < 20 -> any"]
  expect report_on(rules, ["1:00 usb charge=low"])[1..5] == [
    "  denied   trace line 2: 1:00 usb charge=low",
    "           no rule matches",
    "           undecided for rule line 1: the wake lacks lid, power",
    "           undecided for rule line 2: it compares values of different types",
  ]
}

test "control characters in either file don't reach the terminal" {
  expect report_on(["true -> '\rallowed'"], ["1:00\t\"usb\u{c}\u{85}\u{202e}[2K\""])[1..3] == [
    "  denied   trace line 2: 1:00 \"usb\u{fffd}\u{fffd}\u{fffd}[2K\"",
    "           by rule line 1: true -> '\u{fffd}allowed'",
  ]
}

test "every kind of denial is listed as blocked, even twice over" {
  wakes = ["1 usb lid=true", "2 alarm lid=true", "3 usb lid=true power=true", "4 usb", "4 usb"]
  lines = report_on(["lid -> usb", "power -> none"], wakes)
  start = lines.find("Wakes that the policy would have blocked: 4") else panic("no heading")
  expect lines[start + 1..start + 5] == [
    "  trace line 3: 2 alarm lid=true",
    "  trace line 4: 3 usb lid=true power=true",
    "  trace line 5: 4 usb",
    "  trace line 6: 4 usb",
  ]
}

test "a rule that has only been in a conflict has still decided" {
  expect report_on(["lid -> usb", "power -> none"], ["1 usb lid=true power=true"]).last()
    == "Rules that never decided a wake: 0"
}

test "an idle rule's note counts its matches and its undecided wakes" {
  wakes = ["1 usb lid=true charge=5", "2 usb charge=low", "3 usb", "4 usb charge=50"]
  expect report_on(["charge < 9 -> any", "lid and charge < 9 -> any"], wakes).last_items(3) == [
    "Rules that never decided a wake: 1",
    "  rule line 1: charge < 9 -> any",
    "    matched 1 wake, but gave way to more specific rules; undecided for 2 wakes",
  ]
}

test "with no wakes, every rule is flagged" {
  expect report_on(["true -> any"], []) == [
    "Verdicts: 0 wakes",
    "",
    "Wakes that the policy would have blocked: 0",
    "",
    "Rules that never decided a wake: 1",
    "  rule line 1: true -> any",
    "    matched 0 wakes",
  ]
}
