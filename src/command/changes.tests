// What `--against` says of the verdicts that changed, and of the rules that were edited.
import server/scenarios { CommandResult }
import ./machine { expect_comparison }

test "an added rule is shown with the verdict that it changed" with scenarios {
  old_rules = "true -> any\n"
  new_rules = """
    lid = "closed" -> alarm
    true -> any

    """
  wakes = """
    fields lid
    23:41 alarm lid=closed
    01:17 usb lid=closed
    08:00 usb lid=open

    """
  stdout = """
    Compared: 3 wakes, blocked 0 before and 1 after
      usb: 2 wakes, blocked 0 before and 1 after
      alarm: 1 wake, blocked 0 before and 0 after

    Newly blocked: 1
      trace line 3: 01:17 usb lid=closed
        before:
          by rule line 1: true -> any
        after:
          by rule line 1: lid = "closed" -> alarm

    Newly allowed: 0

    Rules removed: 0

    Rules added: 1
      rule line 1: lid = "closed" -> alarm
        decided 2 wakes, of which 1 changed verdict

    Kept rules that no longer decide a wake: 0

    """
  expect_comparison(old_rules, new_rules, wakes, CommandResult { exit_code: 1, stdout })
}

test "changes in both directions are shown with their conflicts and undecided rules"
    with scenarios {
  old_rules = """
    lid = "closed" -> usb, alarm
    lid = "closed" and docked -> any

    """
  new_rules = """
    lid = "open" -> any
    lid = "closed" -> usb, alarm
    lid = "closed" and docked -> any
    lid = "closed" and charge < 10 -> "power button"

    """
  wakes = """
    fields lid, charge, docked
    18:02 keyboard lid=open charge=96 docked=false
    23:41 alarm lid=closed charge=7 docked=true
    01:17 usb lid=closed charge=low docked=false
    02:00 "power button" lid=closed charge=5
    03:30 "usb" lid=closed charge=4 docked=false
    08:00 usb lid=open charge=4 docked=false

    """
  stdout = """
    Compared: 6 wakes, blocked 3 before and 2 after
      usb: 3 wakes, blocked 1 before and 1 after
      keyboard: 1 wake, blocked 1 before and 0 after
      alarm: 1 wake, blocked 0 before and 1 after
      power button: 1 wake, blocked 1 before and 0 after

    Newly blocked: 2
      trace line 3: 23:41 alarm lid=closed charge=7 docked=true
        before:
          by rule line 2: lid = "closed" and docked -> any
        after:
          equally specific rules disagree:
            allowed by rule line 3: lid = "closed" and docked -> any
            denied by rule line 4: lid = "closed" and charge < 10 -> "power button"
      trace line 6: 03:30 "usb" lid=closed charge=4 docked=false
        before:
          by rule line 1: lid = "closed" -> usb, alarm
        after:
          by rule line 4: lid = "closed" and charge < 10 -> "power button"

    Newly allowed: 3
      trace line 2: 18:02 keyboard lid=open charge=96 docked=false
        before:
          no rule matches
        after:
          by rule line 1: lid = "open" -> any
      trace line 5: 02:00 "power button" lid=closed charge=5
        before:
          by rule line 1: lid = "closed" -> usb, alarm
          undecided for rule line 2: the wake lacks docked
        after:
          by rule line 4: lid = "closed" and charge < 10 -> "power button"
          undecided for rule line 3: the wake lacks docked
      trace line 7: 08:00 usb lid=open charge=4 docked=false
        before:
          no rule matches
        after:
          by rule line 1: lid = "open" -> any

    Rules removed: 0

    Rules added: 2
      rule line 1: lid = "open" -> any
        decided 2 wakes, of which 2 changed verdict
      rule line 4: lid = "closed" and charge < 10 -> "power button"
        decided 3 wakes, of which 3 changed verdict; undecided for 1 wake

    Kept rules that no longer decide a wake: 0

    """
  expect_comparison(old_rules, new_rules, wakes, CommandResult { exit_code: 1, stdout })
}

test "edits that went untried are shown, and so is a kept rule that gave way" with scenarios {
  old_rules = """
    lid = "closed" -> alarm, usb
    lid = "open" -> any
    docked -> any

    """
  new_rules = """
    lid = "open" -> any
    lid = "closed" -> alarm, usb
    lid = "closed" and power = "battery" -> alarm
    power = "battery" -> none
    lid = "closed" and docked -> any

    """
  wakes = """
    fields lid, power, docked
    23:41 alarm lid=closed power=battery
    01:17 usb lid=closed power=battery docked=false

    """
  stdout = """
    Compared: 2 wakes, blocked 0 before and 1 after
      usb: 1 wake, blocked 0 before and 1 after
      alarm: 1 wake, blocked 0 before and 0 after

    Newly blocked: 1
      trace line 3: 01:17 usb lid=closed power=battery docked=false
        before:
          by rule line 1: lid = "closed" -> alarm, usb
        after:
          by rule line 3: lid = "closed" and power = "battery" -> alarm

    Newly allowed: 0

    Rules removed: 1
      rule line 3: docked -> any
        matched 0 wakes; undecided for 1 wake

    Rules added: 3
      rule line 3: lid = "closed" and power = "battery" -> alarm
        decided 2 wakes, of which 1 changed verdict
      rule line 4: power = "battery" -> none
        matched 2 wakes, but gave way to more specific rules
      rule line 5: lid = "closed" and docked -> any
        matched 0 wakes; undecided for 1 wake

    Kept rules that no longer decide a wake: 1
      rule line 2: lid = "closed" -> alarm, usb
        matched 2 wakes, but gave way to more specific rules

    """
  expect_comparison(old_rules, new_rules, wakes, CommandResult { exit_code: 1, stdout })
}

test "a removed or added rule says how many wakes it couldn't judge" with scenarios {
  old_rules = """
    true -> any
    charge < 10 -> alarm

    """
  new_rules = """
    true -> any
    lid = "closed" and not docked -> alarm
    lid = "open" -> any

    """
  wakes = """
    fields lid, docked, charge
    23:41 alarm lid=closed docked=false charge=7
    01:17 usb lid=closed charge=low
    08:00 usb lid=open docked=true

    """
  stdout = """
    Compared: 3 wakes, blocked 0 before and 0 after
      alarm: 1 wake, blocked 0 before and 0 after
      usb: 2 wakes, blocked 0 before and 0 after

    Newly blocked: 0

    Newly allowed: 0

    Rules removed: 1
      rule line 2: charge < 10 -> alarm
        decided 1 wake, of which 0 changed verdict; undecided for 2 wakes

    Rules added: 2
      rule line 2: lid = "closed" and not docked -> alarm
        decided 1 wake, of which 0 changed verdict; undecided for 1 wake
      rule line 3: lid = "open" -> any
        decided 1 wake, of which 0 changed verdict

    Kept rules that no longer decide a wake: 0

    """
  expect_comparison(old_rules, new_rules, wakes, CommandResult { exit_code: 0, stdout })
}

test "an empty rule file can be compared, on a trace with no wakes" with scenarios {
  old_rules = ""
  new_rules = "true -> none\n"
  wakes = "fields lid\n"
  stdout = """
    Compared: 0 wakes, blocked 0 before and 0 after

    Newly blocked: 0

    Newly allowed: 0

    Rules removed: 0

    Rules added: 1
      rule line 1: true -> none
        matched 0 wakes

    Kept rules that no longer decide a wake: 0

    """
  expect_comparison(old_rules, new_rules, wakes, CommandResult { exit_code: 0, stdout })
}
