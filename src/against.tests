// These tests run the real main with `--against`, on a simulated machine.
import server/scenarios { CommandResult, run_command }
import ./command/machine { expect_comparison, refused, with_files }

const command = "--against old.rules rules trace"

test "an added rule is shown with the verdict that it changed" with scenarios {
  old_rules = "true -> any\n"
  new_rules = """
    lid = "closed" -> alarm
    true -> any

    """
  wakes = """
    fields lid
    23:41 alarm lid=closed
    01:17 usb lid=closed
    08:00 usb lid=open

    """
  stdout = """
    Compared: 3 wakes, blocked 0 before and 1 after
      usb: 2 wakes, blocked 0 before and 1 after
      alarm: 1 wake, blocked 0 before and 0 after

    Newly blocked: 1
      trace line 3: 01:17 usb lid=closed
        before:
          by rule line 1: true -> any
        after:
          by rule line 1: lid = "closed" -> alarm

    Newly allowed: 0

    Rules removed: 0

    Rules added: 1
      rule line 1: lid = "closed" -> alarm
        decided 2 wakes, of which 1 changed verdict

    Kept rules that no longer decide a wake: 0

    """
  expect_comparison(old_rules, new_rules, wakes, CommandResult { exit_code: 1, stdout })
}

test "changes in both directions are shown with their conflicts and undecided rules"
    with scenarios {
  old_rules = """
    lid = "closed" -> usb, alarm
    lid = "closed" and docked -> any

    """
  new_rules = """
    lid = "open" -> any
    lid = "closed" -> usb, alarm
    lid = "closed" and docked -> any
    lid = "closed" and charge < 10 -> "power button"

    """
  wakes = """
    fields lid, charge, docked
    18:02 keyboard lid=open charge=96 docked=false
    23:41 alarm lid=closed charge=7 docked=true
    01:17 usb lid=closed charge=low docked=false
    02:00 "power button" lid=closed charge=5
    03:30 "usb" lid=closed charge=4 docked=false
    08:00 usb lid=open charge=4 docked=false

    """
  stdout = """
    Compared: 6 wakes, blocked 3 before and 2 after
      usb: 3 wakes, blocked 1 before and 1 after
      keyboard: 1 wake, blocked 1 before and 0 after
      alarm: 1 wake, blocked 0 before and 1 after
      power button: 1 wake, blocked 1 before and 0 after

    Newly blocked: 2
      trace line 3: 23:41 alarm lid=closed charge=7 docked=true
        before:
          by rule line 2: lid = "closed" and docked -> any
        after:
          equally specific rules disagree:
            allowed by rule line 3: lid = "closed" and docked -> any
            denied by rule line 4: lid = "closed" and charge < 10 -> "power button"
      trace line 6: 03:30 "usb" lid=closed charge=4 docked=false
        before:
          by rule line 1: lid = "closed" -> usb, alarm
        after:
          by rule line 4: lid = "closed" and charge < 10 -> "power button"

    Newly allowed: 3
      trace line 2: 18:02 keyboard lid=open charge=96 docked=false
        before:
          no rule matches
        after:
          by rule line 1: lid = "open" -> any
      trace line 5: 02:00 "power button" lid=closed charge=5
        before:
          by rule line 1: lid = "closed" -> usb, alarm
          undecided for rule line 2: the wake lacks docked
        after:
          by rule line 4: lid = "closed" and charge < 10 -> "power button"
          undecided for rule line 3: the wake lacks docked
      trace line 7: 08:00 usb lid=open charge=4 docked=false
        before:
          no rule matches
        after:
          by rule line 1: lid = "open" -> any

    Rules removed: 0

    Rules added: 2
      rule line 1: lid = "open" -> any
        decided 2 wakes, of which 2 changed verdict
      rule line 4: lid = "closed" and charge < 10 -> "power button"
        decided 3 wakes, of which 3 changed verdict; undecided for 1 wake

    Kept rules that no longer decide a wake: 0

    """
  expect_comparison(old_rules, new_rules, wakes, CommandResult { exit_code: 1, stdout })
}

test "tidying the rules changes nothing, and exits with 0 although a wake is blocked"
    with scenarios {
  old_rules = """
    lid = "open" -> any
    lid = "closed" -> usb, alarm
    lid = "closed" -> usb, alarm

    """
  new_rules = """
    # tidied
      lid = "closed"   -> alarm, "usb", alarm  # in a bag
    lid = "open"     -> ANY
    """
  wakes = """
    fields lid
    23:41 network lid=closed
    01:17 usb lid=closed
    08:00 network lid=open

    """
  stdout = """
    Compared: 3 wakes, blocked 1 before and 1 after
      network: 2 wakes, blocked 1 before and 1 after
      usb: 1 wake, blocked 0 before and 0 after

    Newly blocked: 0

    Newly allowed: 0

    Rules removed: 0

    Rules added: 0

    Kept rules that no longer decide a wake: 0

    """
  expect_comparison(old_rules, new_rules, wakes, CommandResult { exit_code: 0, stdout })
}

test "edits that went untried are shown, and so is a kept rule that gave way" with scenarios {
  old_rules = """
    lid = "closed" -> alarm, usb
    lid = "open" -> any
    docked -> any

    """
  new_rules = """
    lid = "open" -> any
    lid = "closed" -> alarm, usb
    lid = "closed" and power = "battery" -> alarm
    power = "battery" -> none
    lid = "closed" and docked -> any

    """
  wakes = """
    fields lid, power, docked
    23:41 alarm lid=closed power=battery
    01:17 usb lid=closed power=battery docked=false

    """
  stdout = """
    Compared: 2 wakes, blocked 0 before and 1 after
      usb: 1 wake, blocked 0 before and 1 after
      alarm: 1 wake, blocked 0 before and 0 after

    Newly blocked: 1
      trace line 3: 01:17 usb lid=closed power=battery docked=false
        before:
          by rule line 1: lid = "closed" -> alarm, usb
        after:
          by rule line 3: lid = "closed" and power = "battery" -> alarm

    Newly allowed: 0

    Rules removed: 1
      rule line 3: docked -> any
        matched 0 wakes; undecided for 1 wake

    Rules added: 3
      rule line 3: lid = "closed" and power = "battery" -> alarm
        decided 2 wakes, of which 1 changed verdict
      rule line 4: power = "battery" -> none
        matched 2 wakes, but gave way to more specific rules
      rule line 5: lid = "closed" and docked -> any
        matched 0 wakes; undecided for 1 wake

    Kept rules that no longer decide a wake: 1
      rule line 2: lid = "closed" -> alarm, usb
        matched 2 wakes, but gave way to more specific rules

    """
  expect_comparison(old_rules, new_rules, wakes, CommandResult { exit_code: 1, stdout })
}

test "a rule with other sources is removed and added, though no verdict changes" with scenarios {
  old_rules = """
    lid = "closed" -> alarm
    lid = "open" -> any
    lid = "open" -> any # again

    """
  new_rules = """
    lid="closed" -> alarm
    lid = "open" -> "any"

    """
  wakes = "fields lid\n23:41 alarm lid=closed\n01:17 usb lid=closed\n"
  stdout = """
    Compared: 2 wakes, blocked 1 before and 1 after
      alarm: 1 wake, blocked 0 before and 0 after
      usb: 1 wake, blocked 1 before and 1 after

    Newly blocked: 0

    Newly allowed: 0

    Rules removed: 2
      rule line 2: lid = "open" -> any
        matched 0 wakes
      rule line 3: lid = "open" -> any # again
        matched 0 wakes

    Rules added: 1
      rule line 2: lid = "open" -> "any"
        matched 0 wakes

    Kept rules that no longer decide a wake: 0

    """
  expect_comparison(old_rules, new_rules, wakes, CommandResult { exit_code: 0, stdout })
}

test "an empty rule file can be compared, on a trace with no wakes" with scenarios {
  old_rules = ""
  new_rules = "true -> none\n"
  wakes = "fields lid\n"
  stdout = """
    Compared: 0 wakes, blocked 0 before and 0 after

    Newly blocked: 0

    Newly allowed: 0

    Rules removed: 0

    Rules added: 1
      rule line 1: true -> none
        matched 0 wakes

    Kept rules that no longer decide a wake: 0

    """
  expect_comparison(old_rules, new_rules, wakes, CommandResult { exit_code: 0, stdout })
}

test "a tidied rule is neither removed nor added" with scenarios {
  old_rules = """
    lid in ("open", "ajar") and not docked -> any
    lid = "closed" and charge < 10 -> power_button
    true -> alarm

    """
  new_rules = """
    TRUE -> alarm
    lid IN("open","ajar")   AND NOT docked -> any
    lid="closed"\tAnd\tcharge<10 -> power_button

    """
  wakes = """
    fields lid, charge, docked
    18:02 keyboard lid=ajar charge=96 docked=false
    23:41 alarm lid=closed charge=41 docked=false
    05:30 alarm lid=closed charge=7 docked=false

    """
  stdout = """
    Compared: 3 wakes, blocked 1 before and 1 after
      keyboard: 1 wake, blocked 0 before and 0 after
      alarm: 2 wakes, blocked 1 before and 1 after

    Newly blocked: 0

    Newly allowed: 0

    Rules removed: 0

    Rules added: 0

    Kept rules that no longer decide a wake: 0

    """
  expect_comparison(old_rules, new_rules, wakes, CommandResult { exit_code: 0, stdout })
}

test "the one real edit among tidied rules is the only one shown" with scenarios {
  old_rules = """
    lid = "open" -> any
    lid = "closed" and power = "battery" -> power_button, alarm
    lid = "closed" and charge < 10 -> power_button, alarm

    """
  new_rules = """
    # tidied
    lid="open"                       -> any
    lid="closed" AND power="battery" -> power_button, alarm
    lid="closed" AND charge<10       -> power_button

    """
  wakes = """
    fields lid, power, charge
    18:02 keyboard lid=open power=ac charge=96
    23:41 alarm lid=closed power=battery charge=41
    05:30 alarm lid=closed power=battery charge=7

    """
  stdout = """
    Compared: 3 wakes, blocked 0 before and 1 after
      alarm: 2 wakes, blocked 0 before and 1 after
      keyboard: 1 wake, blocked 0 before and 0 after

    Newly blocked: 1
      trace line 4: 05:30 alarm lid=closed power=battery charge=7
        before:
          by rule line 2: lid = "closed" and power = "battery" -> power_button, alarm
          by rule line 3: lid = "closed" and charge < 10 -> power_button, alarm
        after:
          equally specific rules disagree:
            allowed by rule line 3: lid="closed" AND power="battery" -> power_button, alarm
            denied by rule line 4: lid="closed" AND charge<10       -> power_button

    Newly allowed: 0

    Rules removed: 1
      rule line 3: lid = "closed" and charge < 10 -> power_button, alarm
        decided 1 wake, of which 1 changed verdict

    Rules added: 1
      rule line 4: lid="closed" AND charge<10       -> power_button
        decided 1 wake, of which 1 changed verdict

    Kept rules that no longer decide a wake: 0

    """
  expect_comparison(old_rules, new_rules, wakes, CommandResult { exit_code: 1, stdout })
}

test "a tidied rule that no longer decides a wake is shown as RULES has it" with scenarios {
  old_rules = """
    lid = "closed" or lid = "ajar" -> alarm, usb

    """
  new_rules = """
    lid="closed" AND power="battery" -> alarm, usb
    lid="closed" OR lid="ajar" -> usb, alarm

    """
  wakes = """
    fields lid, power
    23:41 alarm lid=closed power=battery
    01:17 usb lid=closed power=battery

    """
  stdout = """
    Compared: 2 wakes, blocked 0 before and 0 after
      alarm: 1 wake, blocked 0 before and 0 after
      usb: 1 wake, blocked 0 before and 0 after

    Newly blocked: 0

    Newly allowed: 0

    Rules removed: 0

    Rules added: 1
      rule line 1: lid="closed" AND power="battery" -> alarm, usb
        decided 2 wakes, of which 0 changed verdict

    Kept rules that no longer decide a wake: 1
      rule line 2: lid="closed" OR lid="ajar" -> usb, alarm
        matched 2 wakes, but gave way to more specific rules

    """
  expect_comparison(old_rules, new_rules, wakes, CommandResult { exit_code: 0, stdout })
}

test "any other difference in a condition still makes a different rule" with scenarios {
  old_rules = """
    lid = "closed" and docked -> any
    not docked -> alarm
    lid = "open" -> any
    charge < 10 -> none

    """
  new_rules = """
    docked and lid = "closed" -> any
    not (docked) -> alarm
    lid = 'open' -> any
    charge < 10.0 -> none

    """
  wakes = """
    fields lid, charge, docked
    23:41 usb lid=closed charge=41 docked=true

    """
  stdout = """
    Compared: 1 wake, blocked 0 before and 0 after
      usb: 1 wake, blocked 0 before and 0 after

    Newly blocked: 0

    Newly allowed: 0

    Rules removed: 4
      rule line 1: lid = "closed" and docked -> any
        decided 1 wake, of which 0 changed verdict
      rule line 2: not docked -> alarm
        matched 0 wakes
      rule line 3: lid = "open" -> any
        matched 0 wakes
      rule line 4: charge < 10 -> none
        matched 0 wakes

    Rules added: 4
      rule line 1: docked and lid = "closed" -> any
        decided 1 wake, of which 0 changed verdict
      rule line 2: not (docked) -> alarm
        matched 0 wakes
      rule line 3: lid = 'open' -> any
        matched 0 wakes
      rule line 4: charge < 10.0 -> none
        matched 0 wakes

    Kept rules that no longer decide a wake: 0

    """
  expect_comparison(old_rules, new_rules, wakes, CommandResult { exit_code: 0, stdout })
}

test "copies that were tidied differently are still copies" with scenarios {
  old_rules = """
    docked = true -> any
    docked=TRUE -> any
    power contains "bat" -> alarm
    power  CONTAINS"bat" -> alarm

    """
  new_rules = """
    docked  =  True -> any

    """
  wakes = """
    fields power, docked
    18:02 usb power=ac docked=true
    23:41 alarm power=battery docked=false

    """
  stdout = """
    Compared: 2 wakes, blocked 0 before and 1 after
      alarm: 1 wake, blocked 0 before and 1 after
      usb: 1 wake, blocked 0 before and 0 after

    Newly blocked: 1
      trace line 3: 23:41 alarm power=battery docked=false
        before:
          by rule line 3: power contains "bat" -> alarm
          by rule line 4: power  CONTAINS"bat" -> alarm
        after:
          no rule matches

    Newly allowed: 0

    Rules removed: 2
      rule line 3: power contains "bat" -> alarm
        decided 1 wake, of which 1 changed verdict
      rule line 4: power  CONTAINS"bat" -> alarm
        decided 1 wake, of which 1 changed verdict

    Rules added: 0

    Kept rules that no longer decide a wake: 0

    """
  expect_comparison(old_rules, new_rules, wakes, CommandResult { exit_code: 1, stdout })
}

test "a change of case or spacing that changes a verdict is shown as an edit" with scenarios {
  old_rules = """
    lid = "closed" -> alarm
    power contains "on ac" -> any
    dock contains "usb" -> any

    """
  new_rules = """
    lid = "Closed" -> alarm
    power contains "onac" -> any
    dock CONTAINS "USB" -> any

    """
  wakes = """
    fields lid, power, dock
    23:41 alarm lid=closed power=battery dock=no
    08:00 usb lid=open power="on ac" dock=no
    09:00 usb lid=open power=battery dock=usb-c

    """
  stdout = """
    Compared: 3 wakes, blocked 0 before and 2 after
      alarm: 1 wake, blocked 0 before and 1 after
      usb: 2 wakes, blocked 0 before and 1 after

    Newly blocked: 2
      trace line 2: 23:41 alarm lid=closed power=battery dock=no
        before:
          by rule line 1: lid = "closed" -> alarm
        after:
          no rule matches
      trace line 3: 08:00 usb lid=open power="on ac" dock=no
        before:
          by rule line 2: power contains "on ac" -> any
        after:
          no rule matches

    Newly allowed: 0

    Rules removed: 2
      rule line 1: lid = "closed" -> alarm
        decided 1 wake, of which 1 changed verdict
      rule line 2: power contains "on ac" -> any
        decided 1 wake, of which 1 changed verdict

    Rules added: 2
      rule line 1: lid = "Closed" -> alarm
        matched 0 wakes
      rule line 2: power contains "onac" -> any
        matched 0 wakes

    Kept rules that no longer decide a wake: 0

    """
  expect_comparison(old_rules, new_rules, wakes, CommandResult { exit_code: 1, stdout })
}

test "a removed or added rule says how many wakes it couldn't judge" with scenarios {
  old_rules = """
    true -> any
    charge < 10 -> alarm

    """
  new_rules = """
    true -> any
    lid = "closed" and not docked -> alarm
    lid = "open" -> any

    """
  wakes = """
    fields lid, docked, charge
    23:41 alarm lid=closed docked=false charge=7
    01:17 usb lid=closed charge=low
    08:00 usb lid=open docked=true

    """
  stdout = """
    Compared: 3 wakes, blocked 0 before and 0 after
      alarm: 1 wake, blocked 0 before and 0 after
      usb: 2 wakes, blocked 0 before and 0 after

    Newly blocked: 0

    Newly allowed: 0

    Rules removed: 1
      rule line 2: charge < 10 -> alarm
        decided 1 wake, of which 0 changed verdict; undecided for 2 wakes

    Rules added: 2
      rule line 2: lid = "closed" and not docked -> alarm
        decided 1 wake, of which 0 changed verdict; undecided for 1 wake
      rule line 3: lid = "open" -> any
        decided 1 wake, of which 0 changed verdict

    Kept rules that no longer decide a wake: 0

    """
  expect_comparison(old_rules, new_rules, wakes, CommandResult { exit_code: 0, stdout })
}

test "a form feed or a vertical tab in a condition is spacing" with scenarios {
  old_rules = """
    true -> any
    lid = "open" and docked -> any

    """
  new_rules = """
    true\u{c}-> any
    lid\u{b}=\u{c}"open" and\u{b}docked -> any
    \u{c}lid = "closed" -> alarm

    """
  wakes = """
    fields lid, docked
    03:12 usb lid=closed docked=false
    08:00 usb lid=open docked=true
    09:00 usb lid=open docked=false

    """
  stdout = """
    Compared: 3 wakes, blocked 0 before and 1 after
      usb: 3 wakes, blocked 0 before and 1 after

    Newly blocked: 1
      trace line 2: 03:12 usb lid=closed docked=false
        before:
          by rule line 1: true -> any
        after:
          by rule line 3: lid = "closed" -> alarm

    Newly allowed: 0

    Rules removed: 0

    Rules added: 1
      rule line 3: lid = "closed" -> alarm
        decided 1 wake, of which 1 changed verdict

    Kept rules that no longer decide a wake: 0

    """
  expect_comparison(old_rules, new_rules, wakes, CommandResult { exit_code: 1, stdout })
}

const one_wake = "fields lid\n01:17 usb lid=closed\n"

test "OLD is checked just as RULES is" with scenarios {
  (bad_rules, message) = each(
    (
      "true -> any\ndocked -> any\n",
      "`docked` isn't one of the trace's fields (lid). If it's a value, put it in quotes",
    ),
    (
      "true -> any\nlid = -1e-1000000000 -> any\n",
      "a number, sign aside, has to be zero or from 1e-999999999 to 1e999999999",
    ),
    ("true -> any\n# in a bag\u{0}\n", "this line has the control character U+0000"),
  )
  expect_comparison(bad_rules, "true -> any\n", one_wake, refused("old.rules: line 2: {message}"))
  expect_comparison("true -> any\n", bad_rules, one_wake, refused("rules: line 2: {message}"))
}

test "a text that's ordered in OLD is refused too" with scenarios {
  old_rules = "clock < \"06:00\" -> alarm\n\nlid = \"closed\" and not ('7:00' <= clock) -> alarm\n"
  wakes = "fields lid, clock\n03:12 usb lid=closed clock=03:12\n"
  expected = refused(
    "old.rules: line 3: amounts have to be recorded as numbers. The text `7:00` can't be ordered, "
      + "since it isn't a clock time such as 22:00"
  )
  expect_comparison(old_rules, "clock < \"07:00\" -> alarm\n", wakes, expected)
}

test "the trace is read first, then RULES, and then OLD" with scenarios {
  (old_rules, new_rules) = ("docked -> any\n", "true -> any\n\nlid = \"closed\"\n")
  no_arrow =
    refused("rules: line 3: expected `condition -> sources`, with the arrow outside any quotes")
  with_files(new_rules, one_wake, old_rules: old_rules.bytes, () => {
    expect run_command(command) == no_arrow
    expect run_command("--against absent rules trace") == no_arrow
    expect run_command("--against old.rules rules -", input: "fields\n")
      == refused("standard input: line 1: expected a field's name")
  })
}

test "a missing OLD is refused by name" with scenarios {
  with_files("true -> any", one_wake, () => {
    expect run_command("--against absent rules trace") == refused("absent: no such file or folder")
  })
}

test "the option is refused if it's given twice, or without a file" with scenarios {
  arguments = each(
    "--against old.rules {command}",
    "{command} --against=rules",
    "rules trace --against",
    "--against= rules trace",
    "--against - rules trace",
    "--against rules trace",
  )
  with_files("true -> any", one_wake, old_rules: "true -> any".bytes, () => {
    result = run_command(arguments)
    expect result.exit_code == 2 and result.stdout == "" and result.stderr != ""
  })
}

test "a caseless text can change its case and be kept, but not its spacing" with scenarios {
  old_rules = """
    power contains "bat" -> alarm
    lid = "closed" -> alarm
    dock like "usb %" -> any

    """
  new_rules = """
    power CONTAINS "BAT" -> alarm
    lid = "Closed" -> alarm
    dock like "usb%" -> any

    """
  wakes = """
    fields lid, power, dock
    23:41 alarm lid=closed power=ac dock=no
    01:17 alarm lid=open power=Battery dock=no
    08:00 usb lid=open power=ac dock=usb-c
    09:00 usb lid=open power=ac

    """
  stdout = """
    Compared: 4 wakes, blocked 2 before and 2 after
      alarm: 2 wakes, blocked 0 before and 1 after
      usb: 2 wakes, blocked 2 before and 1 after

    Newly blocked: 1
      trace line 2: 23:41 alarm lid=closed power=ac dock=no
        before:
          by rule line 2: lid = "closed" -> alarm
        after:
          no rule matches

    Newly allowed: 1
      trace line 4: 08:00 usb lid=open power=ac dock=usb-c
        before:
          no rule matches
        after:
          by rule line 3: dock like "usb%" -> any

    Rules removed: 2
      rule line 2: lid = "closed" -> alarm
        decided 1 wake, of which 1 changed verdict
      rule line 3: dock like "usb %" -> any
        matched 0 wakes; undecided for 1 wake

    Rules added: 2
      rule line 2: lid = "Closed" -> alarm
        matched 0 wakes
      rule line 3: dock like "usb%" -> any
        decided 1 wake, of which 1 changed verdict; undecided for 1 wake

    Kept rules that no longer decide a wake: 0

    """
  expect_comparison(old_rules, new_rules, wakes, CommandResult { exit_code: 1, stdout })
}
