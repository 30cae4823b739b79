// Which rules decide a wake, and which are undecided for it.
import server/scenarios { CommandResult }
import ./machine { expect_audit }

test "naming a field twice doesn't win a tie, and a wake that no rule matches is denied"
    with scenarios {
  rules = """
    charge > 5 and charge < 20 -> any
    power = "battery" -> alarm

    """
  wakes = """
    fields power, charge
    23:41 alarm power=battery charge=9.5
    01:17 usb power=battery charge=9.5
    08:00 usb power=ac charge=20

    """
  stdout = """
    Verdicts: 3 wakes
      allowed  trace line 2: 23:41 alarm power=battery charge=9.5
               by rule line 1: charge > 5 and charge < 20 -> any
               by rule line 2: power = "battery" -> alarm
      denied   trace line 3: 01:17 usb power=battery charge=9.5
               equally specific rules disagree:
                 allowed by rule line 1: charge > 5 and charge < 20 -> any
                 denied by rule line 2: power = "battery" -> alarm
      denied   trace line 4: 08:00 usb power=ac charge=20
               no rule matches

    Wakes that the policy would have blocked: 2
      trace line 3: 01:17 usb power=battery charge=9.5
      trace line 4: 08:00 usb power=ac charge=20

    Rules that never decided a wake: 0

    """
  expect_audit(rules, wakes, CommandResult { exit_code: 1, stdout })
}

test "the exit code is 0 although a stricter rule lacks a field, or has a null for it"
    with scenarios {
  rules = """
    true -> any
    lid = "closed" or docked -> none
    lid = null -> none

    """
  wakes = """
    fields lid, docked
    01:17 usb lid=closed
    03:12 usb lid=null docked=null

    """
  stdout = """
    Verdicts: 2 wakes
      allowed  trace line 2: 01:17 usb lid=closed
               by rule line 1: true -> any
               undecided for rule line 2: the wake lacks docked
      allowed  trace line 3: 03:12 usb lid=null docked=null
               by rule line 1: true -> any
               undecided for rule line 2: the wake lacks lid, docked
               undecided for rule line 3: the wake lacks lid

    Wakes that the policy would have blocked: 0

    Rules that never decided a wake: 2
      rule line 2: lid = "closed" or docked -> none
        matched 0 wakes; undecided for 2 wakes
      rule line 3: lid = null -> none
        matched 0 wakes; undecided for 1 wake

    """
  expect_audit(rules, wakes, CommandResult { exit_code: 0, stdout })
}

test "different types only leave a rule undecided if its answer depends on them" with scenarios {
  rules = """
    charge in (0, "empty") -> power_button
    charge < 10 or lid = "open" -> any
    not (charge < 10 and lid = "open") -> alarm

    """
  wakes = """
    fields lid, charge
    a power_button charge=empty
    b usb lid=open charge=low
    c usb lid=closed charge=low

    """
  stdout = """
    Verdicts: 3 wakes
      allowed  trace line 2: a power_button charge=empty
               by rule line 1: charge in (0, "empty") -> power_button
               undecided for rule line 2: the wake lacks lid
               undecided for rule line 3: the wake lacks lid
      allowed  trace line 3: b usb lid=open charge=low
               by rule line 2: charge < 10 or lid = "open" -> any
               undecided for rule line 1: it compares values of different types
               undecided for rule line 3: it compares values of different types
      denied   trace line 4: c usb lid=closed charge=low
               by rule line 3: not (charge < 10 and lid = "open") -> alarm
               undecided for rule line 1: it compares values of different types
               undecided for rule line 2: it compares values of different types

    Wakes that the policy would have blocked: 1
      trace line 4: c usb lid=closed charge=low

    Rules that never decided a wake: 0

    """
  expect_audit(rules, wakes, CommandResult { exit_code: 1, stdout })
}
