import policy/samples { edit_of, rules_of, wakes_of }

fn lines_from(writer: fn(fn([u8]))) -> List<Text> {
  var output = List<u8>()
  writer(bytes => output.extend(bytes))
  output.utf8_lossy().lines().map(line => copy line)
}

fn report_on(rule_lines: [Str], wake_lines: [Str]) -> List<Text> {
  lines_from(add => write(audits.replay(rules_of(rule_lines), wakes_of(wake_lines)), add))
}

fn comparison_of(old_lines: [Str], new_lines: [Str], wake_lines: [Str]) -> List<Text> {
  lines_from(add => write_comparison(edit_of(old_lines, new_lines, wake_lines).compared(), add))
}

test "rules that agree are all shown" {
  expect report_on(["lid -> usb", "power -> any"], ["1:00 usb lid=true power=true"])[..4] == [
    "Verdicts: 1 wake",
    "  allowed  trace line 2: 1:00 usb lid=true power=true",
    "           by rule line 1: lid -> usb",
    "           by rule line 2: power -> any",
  ]
}

test "each undecided rule is shown with its reason" {
  rules = ["lid and charge and power -> any", "charge < 20 -> any"]
  expect report_on(rules, ["1:00 usb charge=low"])[1..5] == [
    "  denied   trace line 2: 1:00 usb charge=low",
    "           no rule matches",
    "           undecided for rule line 1: the wake lacks lid, power",
    "           undecided for rule line 2: it compares values of different types",
  ]
}

test "control characters in either file don't reach the terminal" {
  expect report_on(["true -> '\rallowed'"], ["1:00\t\"usb\u{c}\u{85}\u{202e}[2K\""])[1..3] == [
    "  denied   trace line 2: 1:00 \"usb\u{fffd}\u{fffd}\u{fffd}[2K\"",
    "           by rule line 1: true -> '\u{fffd}allowed'",
  ]
}

test "every kind of denial is listed as blocked, even twice over" {
  wakes = ["1 usb lid=true", "2 alarm lid=true", "3 usb lid=true power=true", "4 usb", "4 usb"]
  lines = report_on(["lid -> usb", "power -> none"], wakes)
  start = lines.find("Wakes that the policy would have blocked: 4") else panic("no heading")
  expect lines[start + 1..start + 5] == [
    "  trace line 3: 2 alarm lid=true",
    "  trace line 4: 3 usb lid=true power=true",
    "  trace line 5: 4 usb",
    "  trace line 6: 4 usb",
  ]
}

test "a rule that has only been in a conflict has still decided" {
  expect report_on(["lid -> usb", "power -> none"], ["1 usb lid=true power=true"]).last()
    == "Rules that never decided a wake: 0"
}

test "an idle rule's note counts its matches and its undecided wakes" {
  wakes = ["1 usb lid=true charge=5", "2 usb charge=low", "3 usb", "4 usb charge=50"]
  expect report_on(["charge < 9 -> any", "lid and charge < 9 -> any"], wakes).last_items(3) == [
    "Rules that never decided a wake: 1",
    "  rule line 1: charge < 9 -> any",
    "    matched 1 wake, but gave way to more specific rules; undecided for 2 wakes",
  ]
}

test "with no wakes, every rule is flagged" {
  expect report_on(["true -> any"], []) == [
    "Verdicts: 0 wakes",
    "",
    "Wakes that the policy would have blocked: 0",
    "",
    "Rules that never decided a wake: 1",
    "  rule line 1: true -> any",
    "    matched 0 wakes",
  ]
}

test "a comparison shows each rule with its own file's line number, text and counts" {
  old_lines = ["true -> any", "lid -> usb", "charge < 9 -> any"]
  new_lines = ["lid -> 'usb' # kept", "power -> none", "true -> any", "lid and charge -> any"]
  wakes = ["1 usb lid=true power=true", "2 alarm lid=true charge=true"]
  expect comparison_of(old_lines, new_lines, wakes) == [
    "Compared: 2 wakes, blocked 1 before and 1 after",
    "  usb: 1 wake, blocked 0 before and 1 after",
    "  alarm: 1 wake, blocked 1 before and 0 after",
    "",
    "Newly blocked: 1",
    "  trace line 2: 1 usb lid=true power=true",
    "    before:",
    "      by rule line 2: lid -> usb",
    "      undecided for rule line 3: the wake lacks charge",
    "    after:",
    "      equally specific rules disagree:",
    "        allowed by rule line 1: lid -> 'usb' # kept",
    "        denied by rule line 2: power -> none",
    "      undecided for rule line 4: the wake lacks charge",
    "",
    "Newly allowed: 1",
    "  trace line 3: 2 alarm lid=true charge=true",
    "    before:",
    "      by rule line 2: lid -> usb",
    "      undecided for rule line 3: it compares values of different types",
    "    after:",
    "      by rule line 4: lid and charge -> any",
    "      undecided for rule line 2: the wake lacks power",
    "",
    "Rules removed: 1",
    "  rule line 3: charge < 9 -> any",
    "    matched 0 wakes; undecided for 2 wakes",
    "",
    "Rules added: 2",
    "  rule line 2: power -> none",
    "    decided 1 wake, of which 1 changed verdict; undecided for 1 wake",
    "  rule line 4: lid and charge -> any",
    "    decided 1 wake, of which 1 changed verdict; undecided for 1 wake",
    "",
    "Kept rules that no longer decide a wake: 0",
  ]
}

test "a kept rule that no longer decides is shown as it's written now" {
  new_lines = ["lid -> any", "true -> 'usb' # kept"]
  expect comparison_of(["true -> usb"], new_lines, ["1 usb lid=true"]).last_items(3) == [
    "Kept rules that no longer decide a wake: 1",
    "  rule line 2: true -> 'usb' # kept",
    "    matched 1 wake, but gave way to more specific rules",
  ]
}

test "a source is named without its quotes, and its control characters don't reach the terminal" {
  expect comparison_of([], [], ["1 'it\\'s\ta\rb\u{202e}'"])[1]
    == "  it's a\u{fffd}b\u{fffd}: 1 wake, blocked 1 before and 1 after"
}
