// What a text, a time or a number means, and which of them a rule can't have.
import server/scenarios { CommandResult, run_command }
import ./machine { expect_audit, expect_comparison, refused, with_files }

test "a no-break space after a value doesn't get a wake past its rule" with scenarios {
  with_files(
    "true -> any\nlid = \"closed\" -> none",
    "fields lid\n1:00 usb lid=closed\u{a0}\n",
    () => {
      result = run_command("rules trace")
      expect result.exit_code == 1 and result.stdout.contains("by rule line 2:")
    },
  )
}

test "an amount in quotes is refused, and gives no verdict" with scenarios {
  rules = "true -> none\ncharge > \"20%\" -> any\ndocked -> any\n"
  expected = refused(
    "rules: line 2: amounts have to be recorded as numbers. The text `20%` can't be ordered, "
      + "since it isn't a clock time such as 22:00"
  )
  expect_audit(rules, "fields charge\n01:17 usb charge=7%\n03:12 usb charge=100%\n", expected)
}

test "a text that's ordered in OLD is refused too" with scenarios {
  old_rules = "clock < \"06:00\" -> alarm\n\nlid = \"closed\" and not ('7:00' <= clock) -> alarm\n"
  wakes = "fields lid, clock\n03:12 usb lid=closed clock=03:12\n"
  expected = refused(
    "old.rules: line 3: amounts have to be recorded as numbers. The text `7:00` can't be ordered, "
      + "since it isn't a clock time such as 22:00"
  )
  expect_comparison(old_rules, "clock < \"07:00\" -> alarm\n", wakes, expected)
}

test "clock times, and two fields that hold texts, are ordered by their bytes" with scenarios {
  rules = """
    true -> any
    clock >= "22:00" or "06:00:30" > clock -> alarm
    clock < quiet_until -> none

    """
  wakes = """
    fields clock, quiet_until
    a usb clock=23:41 quiet_until=05:00
    b alarm clock=06:00:29 quiet_until=05:00
    c usb clock=06:00:30 quiet_until=05:00
    d alarm clock=03:12 quiet_until=05:00

    """
  stdout = """
    Verdicts: 4 wakes
      denied   trace line 2: a usb clock=23:41 quiet_until=05:00
               by rule line 2: clock >= "22:00" or "06:00:30" > clock -> alarm
      allowed  trace line 3: b alarm clock=06:00:29 quiet_until=05:00
               by rule line 2: clock >= "22:00" or "06:00:30" > clock -> alarm
      allowed  trace line 4: c usb clock=06:00:30 quiet_until=05:00
               by rule line 1: true -> any
      denied   trace line 5: d alarm clock=03:12 quiet_until=05:00
               by rule line 3: clock < quiet_until -> none

    Wakes that the policy would have blocked: 2
      trace line 2: a usb clock=23:41 quiet_until=05:00
      trace line 5: d alarm clock=03:12 quiet_until=05:00

    Rules that never decided a wake: 0

    """
  expect_audit(rules, wakes, CommandResult { exit_code: 1, stdout })
}

test "a date means midnight in UTC, and not the whole day" with scenarios {
  rules = """
    true -> any
    at <= 2027-01-06 -> none

    """
  wakes = """
    fields at
    a usb at=2027-01-06T23:41:00Z
    b usb at=2027-01-06T01:00+01:00
    c usb at=2027-01-05T19:01-05:00
    d usb at=2027-01-06

    """
  stdout = """
    Verdicts: 4 wakes
      allowed  trace line 2: a usb at=2027-01-06T23:41:00Z
               by rule line 1: true -> any
      denied   trace line 3: b usb at=2027-01-06T01:00+01:00
               by rule line 2: at <= 2027-01-06 -> none
      allowed  trace line 4: c usb at=2027-01-05T19:01-05:00
               by rule line 1: true -> any
      denied   trace line 5: d usb at=2027-01-06
               by rule line 2: at <= 2027-01-06 -> none

    Wakes that the policy would have blocked: 2
      trace line 3: b usb at=2027-01-06T01:00+01:00
      trace line 5: d usb at=2027-01-06

    Rules that never decided a wake: 0

    """
  expect_audit(rules, wakes, CommandResult { exit_code: 1, stdout })
}

test "a time in a trace can lack its seconds, or be at either end of the calendar" with scenarios {
  rules = """
    true -> any
    at > 2027-01-06 -> none
    at = 2027-01-05T23:30:00Z or at = 0000-01-01T00:00:00+01:00 -> alarm

    """
  wakes = """
    fields at
    a usb at=2027-01-06T23:41Z
    b usb at=9999-12-31T23:59:59-05:00
    c usb at=2027-01-05T18:30-05:00
    d alarm at=0000-01-01T00:00:00+01:00
    e usb at=2027-01-06T00:00Z
    f usb at=2027-01-06T23:41
    g usb at="2027-01-06T23:41Z"

    """
  stdout = """
    Verdicts: 7 wakes
      denied   trace line 2: a usb at=2027-01-06T23:41Z
               by rule line 2: at > 2027-01-06 -> none
      denied   trace line 3: b usb at=9999-12-31T23:59:59-05:00
               by rule line 2: at > 2027-01-06 -> none
      denied   trace line 4: c usb at=2027-01-05T18:30-05:00
               by rule line 3: at = 2027-01-05T23:30:00Z or at = 0000-01-01T00:00:00+01:00 -> alarm
      allowed  trace line 5: d alarm at=0000-01-01T00:00:00+01:00
               by rule line 3: at = 2027-01-05T23:30:00Z or at = 0000-01-01T00:00:00+01:00 -> alarm
      allowed  trace line 6: e usb at=2027-01-06T00:00Z
               by rule line 1: true -> any
      allowed  trace line 7: f usb at=2027-01-06T23:41
               by rule line 1: true -> any
               undecided for rule line 2: it compares values of different types
               undecided for rule line 3: it compares values of different types
      allowed  trace line 8: g usb at="2027-01-06T23:41Z"
               by rule line 1: true -> any
               undecided for rule line 2: it compares values of different types
               undecided for rule line 3: it compares values of different types

    Wakes that the policy would have blocked: 3
      trace line 2: a usb at=2027-01-06T23:41Z
      trace line 3: b usb at=9999-12-31T23:59:59-05:00
      trace line 4: c usb at=2027-01-05T18:30-05:00

    Rules that never decided a wake: 0

    """
  expect_audit(rules, wakes, CommandResult { exit_code: 1, stdout })
}

test "a rule with a number past the limit is refused" with scenarios {
  rules = "x in (1e999999999, -1e-999999999, 0) -> alarm\nx = 1e99999999999999999998 -> any\n"
  expected = refused(
    "rules: line 2: a number, sign aside, has to be zero or from 1e-999999999 to 1e999999999"
  )
  expect_audit(rules, "fields x\n03:12 usb x=1e99999999999999999999\n", expected)
}

test "in a trace, a number past the limit is a text" with scenarios {
  rules = """
    x = 1e999999999 or x = -1e-999999999 or x = 0 -> alarm
    x in ("1e4567890123", "2e999999999", "1e-1000000000") -> usb

    """
  wakes = """
    fields x
    a alarm x=10e999999998
    b alarm x=-1e-999999999
    c usb x=1e4567890123
    d usb x=2e999999999
    e usb x=1e-1000000000
    f usb x=1e99999999999999999999

    """
  stdout = """
    Verdicts: 6 wakes
      allowed  trace line 2: a alarm x=10e999999998
               by rule line 1: x = 1e999999999 or x = -1e-999999999 or x = 0 -> alarm
               undecided for rule line 2: it compares values of different types
      allowed  trace line 3: b alarm x=-1e-999999999
               by rule line 1: x = 1e999999999 or x = -1e-999999999 or x = 0 -> alarm
               undecided for rule line 2: it compares values of different types
      allowed  trace line 4: c usb x=1e4567890123
               by rule line 2: x in ("1e4567890123", "2e999999999", "1e-1000000000") -> usb
               undecided for rule line 1: it compares values of different types
      allowed  trace line 5: d usb x=2e999999999
               by rule line 2: x in ("1e4567890123", "2e999999999", "1e-1000000000") -> usb
               undecided for rule line 1: it compares values of different types
      allowed  trace line 6: e usb x=1e-1000000000
               by rule line 2: x in ("1e4567890123", "2e999999999", "1e-1000000000") -> usb
               undecided for rule line 1: it compares values of different types
      denied   trace line 7: f usb x=1e99999999999999999999
               no rule matches
               undecided for rule line 1: it compares values of different types

    Wakes that the policy would have blocked: 1
      trace line 7: f usb x=1e99999999999999999999

    Rules that never decided a wake: 0

    """
  expect_audit(rules, wakes, CommandResult { exit_code: 1, stdout })
}
