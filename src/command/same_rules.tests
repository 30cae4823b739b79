// Which rules `--against` takes to be the same, so that they're kept and not removed and added.
import server/scenarios { CommandResult }
import ./machine { expect_comparison }

test "tidying the rules changes nothing, and exits with 0 although a wake is blocked"
    with scenarios {
  old_rules = """
    lid = "open" -> any
    lid = "closed" -> usb, alarm
    lid = "closed" -> usb, alarm

    """
  new_rules = """
    # tidied
      lid = "closed"   -> alarm, "usb", alarm  # in a bag
    lid = "open"     -> ANY
    """
  wakes = """
    fields lid
    23:41 network lid=closed
    01:17 usb lid=closed
    08:00 network lid=open

    """
  stdout = """
    Compared: 3 wakes, blocked 1 before and 1 after
      network: 2 wakes, blocked 1 before and 1 after
      usb: 1 wake, blocked 0 before and 0 after

    Newly blocked: 0

    Newly allowed: 0

    Rules removed: 0

    Rules added: 0

    Kept rules that no longer decide a wake: 0

    """
  expect_comparison(old_rules, new_rules, wakes, CommandResult { exit_code: 0, stdout })
}

test "a tidied rule is neither removed nor added" with scenarios {
  old_rules = """
    lid in ("open", "ajar") and not docked -> any
    lid = "closed" and charge < 10 -> power_button
    true -> alarm

    """
  new_rules = """
    TRUE -> alarm
    lid IN("open","ajar")   AND NOT docked -> any
    lid="closed"\tAnd\tcharge<10 -> power_button

    """
  wakes = """
    fields lid, charge, docked
    18:02 keyboard lid=ajar charge=96 docked=false
    23:41 alarm lid=closed charge=41 docked=false
    05:30 alarm lid=closed charge=7 docked=false

    """
  stdout = """
    Compared: 3 wakes, blocked 1 before and 1 after
      keyboard: 1 wake, blocked 0 before and 0 after
      alarm: 2 wakes, blocked 1 before and 1 after

    Newly blocked: 0

    Newly allowed: 0

    Rules removed: 0

    Rules added: 0

    Kept rules that no longer decide a wake: 0

    """
  expect_comparison(old_rules, new_rules, wakes, CommandResult { exit_code: 0, stdout })
}

test "copies that were tidied differently are still copies" with scenarios {
  old_rules = """
    docked = true -> any
    docked=TRUE -> any
    power contains "bat" -> alarm
    power  CONTAINS"bat" -> alarm

    """
  new_rules = """
    docked  =  True -> any

    """
  wakes = """
    fields power, docked
    18:02 usb power=ac docked=true
    23:41 alarm power=battery docked=false

    """
  stdout = """
    Compared: 2 wakes, blocked 0 before and 1 after
      alarm: 1 wake, blocked 0 before and 1 after
      usb: 1 wake, blocked 0 before and 0 after

    Newly blocked: 1
      trace line 3: 23:41 alarm power=battery docked=false
        before:
          by rule line 3: power contains "bat" -> alarm
          by rule line 4: power  CONTAINS"bat" -> alarm
        after:
          no rule matches

    Newly allowed: 0

    Rules removed: 2
      rule line 3: power contains "bat" -> alarm
        decided 1 wake, of which 1 changed verdict
      rule line 4: power  CONTAINS"bat" -> alarm
        decided 1 wake, of which 1 changed verdict

    Rules added: 0

    Kept rules that no longer decide a wake: 0

    """
  expect_comparison(old_rules, new_rules, wakes, CommandResult { exit_code: 1, stdout })
}

test "a form feed or a vertical tab in a condition is spacing" with scenarios {
  old_rules = """
    true -> any
    lid = "open" and docked -> any

    """
  new_rules = """
    true\u{c}-> any
    lid\u{b}=\u{c}"open" and\u{b}docked -> any
    \u{c}lid = "closed" -> alarm

    """
  wakes = """
    fields lid, docked
    03:12 usb lid=closed docked=false
    08:00 usb lid=open docked=true
    09:00 usb lid=open docked=false

    """
  stdout = """
    Compared: 3 wakes, blocked 0 before and 1 after
      usb: 3 wakes, blocked 0 before and 1 after

    Newly blocked: 1
      trace line 2: 03:12 usb lid=closed docked=false
        before:
          by rule line 1: true -> any
        after:
          by rule line 3: lid = "closed" -> alarm

    Newly allowed: 0

    Rules removed: 0

    Rules added: 1
      rule line 3: lid = "closed" -> alarm
        decided 1 wake, of which 1 changed verdict

    Kept rules that no longer decide a wake: 0

    """
  expect_comparison(old_rules, new_rules, wakes, CommandResult { exit_code: 1, stdout })
}

test "a tidied rule that no longer decides a wake is shown as RULES has it" with scenarios {
  old_rules = """
    lid = "closed" or lid = "ajar" -> alarm, usb

    """
  new_rules = """
    lid="closed" AND power="battery" -> alarm, usb
    lid="closed" OR lid="ajar" -> usb, alarm

    """
  wakes = """
    fields lid, power
    23:41 alarm lid=closed power=battery
    01:17 usb lid=closed power=battery

    """
  stdout = """
    Compared: 2 wakes, blocked 0 before and 0 after
      alarm: 1 wake, blocked 0 before and 0 after
      usb: 1 wake, blocked 0 before and 0 after

    Newly blocked: 0

    Newly allowed: 0

    Rules removed: 0

    Rules added: 1
      rule line 1: lid="closed" AND power="battery" -> alarm, usb
        decided 2 wakes, of which 0 changed verdict

    Kept rules that no longer decide a wake: 1
      rule line 2: lid="closed" OR lid="ajar" -> usb, alarm
        matched 2 wakes, but gave way to more specific rules

    """
  expect_comparison(old_rules, new_rules, wakes, CommandResult { exit_code: 0, stdout })
}

test "the one real edit among tidied rules is the only one shown" with scenarios {
  old_rules = """
    lid = "open" -> any
    lid = "closed" and power = "battery" -> power_button, alarm
    lid = "closed" and charge < 10 -> power_button, alarm

    """
  new_rules = """
    # tidied
    lid="open"                       -> any
    lid="closed" AND power="battery" -> power_button, alarm
    lid="closed" AND charge<10       -> power_button

    """
  wakes = """
    fields lid, power, charge
    18:02 keyboard lid=open power=ac charge=96
    23:41 alarm lid=closed power=battery charge=41
    05:30 alarm lid=closed power=battery charge=7

    """
  stdout = """
    Compared: 3 wakes, blocked 0 before and 1 after
      alarm: 2 wakes, blocked 0 before and 1 after
      keyboard: 1 wake, blocked 0 before and 0 after

    Newly blocked: 1
      trace line 4: 05:30 alarm lid=closed power=battery charge=7
        before:
          by rule line 2: lid = "closed" and power = "battery" -> power_button, alarm
          by rule line 3: lid = "closed" and charge < 10 -> power_button, alarm
        after:
          equally specific rules disagree:
            allowed by rule line 3: lid="closed" AND power="battery" -> power_button, alarm
            denied by rule line 4: lid="closed" AND charge<10       -> power_button

    Newly allowed: 0

    Rules removed: 1
      rule line 3: lid = "closed" and charge < 10 -> power_button, alarm
        decided 1 wake, of which 1 changed verdict

    Rules added: 1
      rule line 4: lid="closed" AND charge<10       -> power_button
        decided 1 wake, of which 1 changed verdict

    Kept rules that no longer decide a wake: 0

    """
  expect_comparison(old_rules, new_rules, wakes, CommandResult { exit_code: 1, stdout })
}

test "a caseless text can change its case and be kept, but not its spacing" with scenarios {
  old_rules = """
    power contains "bat" -> alarm
    lid = "closed" -> alarm
    dock like "usb %" -> any

    """
  new_rules = """
    power CONTAINS "BAT" -> alarm
    lid = "Closed" -> alarm
    dock like "usb%" -> any

    """
  wakes = """
    fields lid, power, dock
    23:41 alarm lid=closed power=ac dock=no
    01:17 alarm lid=open power=Battery dock=no
    08:00 usb lid=open power=ac dock=usb-c
    09:00 usb lid=open power=ac

    """
  stdout = """
    Compared: 4 wakes, blocked 2 before and 2 after
      alarm: 2 wakes, blocked 0 before and 1 after
      usb: 2 wakes, blocked 2 before and 1 after

    Newly blocked: 1
      trace line 2: 23:41 alarm lid=closed power=ac dock=no
        before:
          by rule line 2: lid = "closed" -> alarm
        after:
          no rule matches

    Newly allowed: 1
      trace line 4: 08:00 usb lid=open power=ac dock=usb-c
        before:
          no rule matches
        after:
          by rule line 3: dock like "usb%" -> any

    Rules removed: 2
      rule line 2: lid = "closed" -> alarm
        decided 1 wake, of which 1 changed verdict
      rule line 3: dock like "usb %" -> any
        matched 0 wakes; undecided for 1 wake

    Rules added: 2
      rule line 2: lid = "Closed" -> alarm
        matched 0 wakes
      rule line 3: dock like "usb%" -> any
        decided 1 wake, of which 1 changed verdict; undecided for 1 wake

    Kept rules that no longer decide a wake: 0

    """
  expect_comparison(old_rules, new_rules, wakes, CommandResult { exit_code: 1, stdout })
}

test "a change of case or spacing that changes a verdict is shown as an edit" with scenarios {
  old_rules = """
    lid = "closed" -> alarm
    power contains "on ac" -> any
    dock contains "usb" -> any

    """
  new_rules = """
    lid = "Closed" -> alarm
    power contains "onac" -> any
    dock CONTAINS "USB" -> any

    """
  wakes = """
    fields lid, power, dock
    23:41 alarm lid=closed power=battery dock=no
    08:00 usb lid=open power="on ac" dock=no
    09:00 usb lid=open power=battery dock=usb-c

    """
  stdout = """
    Compared: 3 wakes, blocked 0 before and 2 after
      alarm: 1 wake, blocked 0 before and 1 after
      usb: 2 wakes, blocked 0 before and 1 after

    Newly blocked: 2
      trace line 2: 23:41 alarm lid=closed power=battery dock=no
        before:
          by rule line 1: lid = "closed" -> alarm
        after:
          no rule matches
      trace line 3: 08:00 usb lid=open power="on ac" dock=no
        before:
          by rule line 2: power contains "on ac" -> any
        after:
          no rule matches

    Newly allowed: 0

    Rules removed: 2
      rule line 1: lid = "closed" -> alarm
        decided 1 wake, of which 1 changed verdict
      rule line 2: power contains "on ac" -> any
        decided 1 wake, of which 1 changed verdict

    Rules added: 2
      rule line 1: lid = "Closed" -> alarm
        matched 0 wakes
      rule line 2: power contains "onac" -> any
        matched 0 wakes

    Kept rules that no longer decide a wake: 0

    """
  expect_comparison(old_rules, new_rules, wakes, CommandResult { exit_code: 1, stdout })
}

test "any other difference in a condition still makes a different rule" with scenarios {
  old_rules = """
    lid = "closed" and docked -> any
    not docked -> alarm
    lid = "open" -> any
    charge < 10 -> none

    """
  new_rules = """
    docked and lid = "closed" -> any
    not (docked) -> alarm
    lid = 'open' -> any
    charge < 10.0 -> none

    """
  wakes = """
    fields lid, charge, docked
    23:41 usb lid=closed charge=41 docked=true

    """
  stdout = """
    Compared: 1 wake, blocked 0 before and 0 after
      usb: 1 wake, blocked 0 before and 0 after

    Newly blocked: 0

    Newly allowed: 0

    Rules removed: 4
      rule line 1: lid = "closed" and docked -> any
        decided 1 wake, of which 0 changed verdict
      rule line 2: not docked -> alarm
        matched 0 wakes
      rule line 3: lid = "open" -> any
        matched 0 wakes
      rule line 4: charge < 10 -> none
        matched 0 wakes

    Rules added: 4
      rule line 1: docked and lid = "closed" -> any
        decided 1 wake, of which 0 changed verdict
      rule line 2: not (docked) -> alarm
        matched 0 wakes
      rule line 3: lid = 'open' -> any
        matched 0 wakes
      rule line 4: charge < 10.0 -> none
        matched 0 wakes

    Kept rules that no longer decide a wake: 0

    """
  expect_comparison(old_rules, new_rules, wakes, CommandResult { exit_code: 0, stdout })
}

test "a rule with other sources is removed and added, though no verdict changes" with scenarios {
  old_rules = """
    lid = "closed" -> alarm
    lid = "open" -> any
    lid = "open" -> any # again

    """
  new_rules = """
    lid="closed" -> alarm
    lid = "open" -> "any"

    """
  wakes = "fields lid\n23:41 alarm lid=closed\n01:17 usb lid=closed\n"
  stdout = """
    Compared: 2 wakes, blocked 1 before and 1 after
      alarm: 1 wake, blocked 0 before and 0 after
      usb: 1 wake, blocked 1 before and 1 after

    Newly blocked: 0

    Newly allowed: 0

    Rules removed: 2
      rule line 2: lid = "open" -> any
        matched 0 wakes
      rule line 3: lid = "open" -> any # again
        matched 0 wakes

    Rules added: 1
      rule line 2: lid = "open" -> "any"
        matched 0 wakes

    Kept rules that no longer decide a wake: 0

    """
  expect_comparison(old_rules, new_rules, wakes, CommandResult { exit_code: 0, stdout })
}
