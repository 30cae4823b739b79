// These tests run the real main on a simulated machine.
import server/scenarios { CommandResult, run_command, start_command, write_file }
import ./command/machine { expect_audit, refused, with_files }

const example_rules: Str = embed "../examples/laptop.rules"
const example_trace: Str = embed "../examples/night.trace"
const example_report: Str = embed "../examples/night.report"

test "the example gives its report, from a file or from standard input" with scenarios {
  with_files(example_rules, example_trace, () => {
    expected = CommandResult { exit_code: 1, stdout: example_report }
    expect run_command("rules trace") == expected
    expect run_command("rules -", input: example_trace) == expected
  })
}

test "the exit code is 0 if no wake is blocked" with scenarios {
  with_files("true -> any", each("fields lid\n", "fields lid\n1:00 usb\n"), () => {
    result = run_command("rules trace")
    expect result.exit_code == 0
    expect result.stdout.contains("would have blocked: 0\n")
  })
}

test "a reader that goes away ends the tool with 141" with scenarios {
  with_files(example_rules, example_trace, () => {
    process = start_command("rules trace")
    process.close_output()
    expect process.wait_for_exit(1m) == 141
  })
}

test "a bad or missing trace is refused by name" with scenarios {
  with_files("true -> any", "fields lid\n1:00 usb dock=true\n", () => {
    expect run_command("rules trace") == refused("trace: line 2: the field `dock` isn't declared")
    expect run_command("rules -", input: "fields\n")
      == refused("standard input: line 1: expected a field's name")
    expect run_command("rules absent") == refused("absent: no such file or folder")
  })
}

test "a rule with an undeclared field is refused, and nothing is audited" with scenarios {
  expected = refused(
    "rules: line 3: `closed` isn't one of the trace's fields (lid). If it's a value, put it in quotes"
  )
  expect_audit("true -> any\n\nlid = closed -> none", "fields lid\n1:00 usb lid=open\n", expected)
}

// Changes one byte of a file, or cuts the file off there.
fn damaged(file: Str, position: u16, new_byte: u8?) -> List<u8> {
  var bytes = copy file.bytes
  at = Int(position) % bytes.size
  if new_byte is some(byte) { bytes[at] = byte } else { bytes.truncate(at) }
  bytes
}

test "a damaged file is audited, or refused with a line number and no report" (
  is_in_rules: Bool,
  position: u16,
  new_byte: u8?,
) with scenarios {
  with_files(example_rules, example_trace, () => {
    (name, file) = if is_in_rules { ("rules", example_rules) } else { ("trace", example_trace) }
    write_file("{name}", damaged(file, position, new_byte))
    result = run_command("rules trace")
    if result.exit_code == 2 {
      expect result.stdout == "" and result.stderr.contains(": line ")
    } else {
      expect result.exit_code == if result.stdout.contains("\n  denied ") { 1 } else { 0 }
      expect result.stderr == "" and result.stdout.starts_with("Verdicts: ")
    }
  })
}

test "a wrong command line is refused, and isn't taken for a verdict" with scenarios {
  with_files(example_rules, example_trace, () => {
    result = run_command(each("", "rules", "rules trace trace", "trace rules"))
    expect result.exit_code == 2 and result.stdout == "" and result.stderr != ""
  })
}

test "a no-break space after a value doesn't get a wake past its rule" with scenarios {
  with_files(
    "true -> any\nlid = \"closed\" -> none",
    "fields lid\n1:00 usb lid=closed\u{a0}\n",
    () => {
      result = run_command("rules trace")
      expect result.exit_code == 1 and result.stdout.contains("by rule line 2:")
    },
  )
}

test "two joined traces are refused, even if each begins with a byte-order mark" with scenarios {
  expect_audit(
    "true -> any",
    "\u{feff}fields lid\n1:00 usb\n".repeat(2),
    refused("trace: line 3: a trace declares its fields only once"),
  )
}

const cut_short = "this line may be cut short. If it's whole, it needs a line ending"
const hidden_line = "this comment runs into another line. A line has to end with LF or CR LF"

test "a trace whose lines end in CR isn't passed as having no wakes" with scenarios {
  with_files("lid = \"closed\" -> none", "fields lid # night\r1:00 usb lid=closed\r", () => {
    expect run_command("rules trace") == refused("trace: line 1: {cut_short}")
    write_file("trace", "fields lid # night\r1:00 usb lid=closed\r\n")
    expect run_command("rules trace") == refused("trace: line 1: {hidden_line}")
  })
}

test "a rule isn't lost in the comment above it" with scenarios {
  rules = "true -> any\n# in a bag\rlid = \"closed\" -> none\n"
  expect_audit(rules, "fields lid\n1:00 usb lid=closed\n", refused("rules: line 2: {hidden_line}"))
}

const bag_rules = "true -> any\nlid = \"closed\" -> alarm\n"

test "a trace whose last line lacks its ending is refused, whatever that line is" with scenarios {
  (trace_text, line) = each(
    ("fields lid\n01:10 alarm lid=closed\n03:12 usb lid=clo", 3),
    ("fields lid\n01:10 alarm lid=closed\n\n# susp", 4),
    ("fields lid\r\n03:12 usb lid=closed\r", 2),
    ("fields lid", 1),
    (" ", 1),
    ("", 1),
  )
  expect_audit(bag_rules, trace_text, refused("trace: line {line}: {cut_short}"))
}

test "a trace that's cut short is refused on standard input too" with scenarios {
  with_files("charge < 10 -> any\n", "", () => {
    expect run_command("rules -", input: "fields charge\r\n03:12 usb charge=4")
      == refused("standard input: line 2: {cut_short}")
  })
}

test "spaces can follow a trace's last LF, and a rule file needs no last LF" with scenarios {
  with_files(bag_rules.trim(), "fields lid\r\n03:12\tusb\tlid=closed\r\n  ", () => {
    stdout = """
      Verdicts: 1 wake
        denied   trace line 2: 03:12 usb lid=closed
                 by rule line 2: lid = "closed" -> alarm

      Wakes that the policy would have blocked: 1
        trace line 2: 03:12 usb lid=closed

      Rules that never decided a wake: 1
        rule line 1: true -> any
          matched 1 wake, but gave way to more specific rules

      """
    expect run_command("rules trace") == CommandResult { exit_code: 1, stdout }
  })
}

fn control(number: Str) -> Text { "this line has the control character {number}" }

test "a control character doesn't hide a wake or get it past its rule" with scenarios {
  (line, number) = each(
    ("# suspend\u{0}\u{0}\u{0}\u{0}03:12 usb lid=closed\n", "U+0000"),
    ("03:12 usb lid=closed\u{0}\u{0}\n", "U+0000"),
    ("03:12 usb lid=closed\u{1b}\n", "U+001B"),
    ("03:12 usb lid=closed\u{9b}\u{0}\n", "U+009B"),
    ("\u{0}\u{0}\u{0}\u{0}", "U+0000"),
  )
  expect_audit(bag_rules, "fields lid\n{line}", refused("trace: line 2: {control(number)}"))
}

test "a rule isn't lost behind NULs in a comment" with scenarios {
  rules = "true -> any\n# in a bag\u{0}\u{0}lid = \"closed\" -> alarm\n"
  expect_audit(
    rules,
    "fields lid\n03:12 usb lid=closed\n",
    refused("rules: line 2: {control("U+0000")}"),
  )
}

test "the trace's earliest damaged line is blamed before any other mistake" with scenarios {
  trace_text = [
    "fields lid",
    "01:10 alarm colour=red",
    "03:12 usb lid=\"closed\u{1b}\"",
    "04:00 usb lid=closed\u{0}",
    "05:00 usb lid=clo",
  ].join("\n")
  expect_audit(each(bag_rules, "\u{0}"), trace_text, refused("trace: line 3: {control("U+001B")}"))
}

test "an amount in quotes is refused, and gives no verdict" with scenarios {
  rules = "true -> none\ncharge > \"20%\" -> any\ndocked -> any\n"
  expected = refused(
    "rules: line 2: amounts have to be recorded as numbers. The text `20%` can't be ordered, "
      + "since it isn't a clock time such as 22:00"
  )
  expect_audit(rules, "fields charge\n01:17 usb charge=7%\n03:12 usb charge=100%\n", expected)
}

test "clock times, and two fields that hold texts, are ordered by their bytes" with scenarios {
  rules = """
    true -> any
    clock >= "22:00" or "06:00:30" > clock -> alarm
    clock < quiet_until -> none

    """
  wakes = """
    fields clock, quiet_until
    a usb clock=23:41 quiet_until=05:00
    b alarm clock=06:00:29 quiet_until=05:00
    c usb clock=06:00:30 quiet_until=05:00
    d alarm clock=03:12 quiet_until=05:00

    """
  stdout = """
    Verdicts: 4 wakes
      denied   trace line 2: a usb clock=23:41 quiet_until=05:00
               by rule line 2: clock >= "22:00" or "06:00:30" > clock -> alarm
      allowed  trace line 3: b alarm clock=06:00:29 quiet_until=05:00
               by rule line 2: clock >= "22:00" or "06:00:30" > clock -> alarm
      allowed  trace line 4: c usb clock=06:00:30 quiet_until=05:00
               by rule line 1: true -> any
      denied   trace line 5: d alarm clock=03:12 quiet_until=05:00
               by rule line 3: clock < quiet_until -> none

    Wakes that the policy would have blocked: 2
      trace line 2: a usb clock=23:41 quiet_until=05:00
      trace line 5: d alarm clock=03:12 quiet_until=05:00

    Rules that never decided a wake: 0

    """
  expect_audit(rules, wakes, CommandResult { exit_code: 1, stdout })
}

test "a time in a trace can lack its seconds, or be at either end of the calendar" with scenarios {
  rules = """
    true -> any
    at > 2027-01-06 -> none
    at = 2027-01-05T23:30:00Z or at = 0000-01-01T00:00:00+01:00 -> alarm

    """
  wakes = """
    fields at
    a usb at=2027-01-06T23:41Z
    b usb at=9999-12-31T23:59:59-05:00
    c usb at=2027-01-05T18:30-05:00
    d alarm at=0000-01-01T00:00:00+01:00
    e usb at=2027-01-06T00:00Z
    f usb at=2027-01-06T23:41
    g usb at="2027-01-06T23:41Z"

    """
  stdout = """
    Verdicts: 7 wakes
      denied   trace line 2: a usb at=2027-01-06T23:41Z
               by rule line 2: at > 2027-01-06 -> none
      denied   trace line 3: b usb at=9999-12-31T23:59:59-05:00
               by rule line 2: at > 2027-01-06 -> none
      denied   trace line 4: c usb at=2027-01-05T18:30-05:00
               by rule line 3: at = 2027-01-05T23:30:00Z or at = 0000-01-01T00:00:00+01:00 -> alarm
      allowed  trace line 5: d alarm at=0000-01-01T00:00:00+01:00
               by rule line 3: at = 2027-01-05T23:30:00Z or at = 0000-01-01T00:00:00+01:00 -> alarm
      allowed  trace line 6: e usb at=2027-01-06T00:00Z
               by rule line 1: true -> any
      allowed  trace line 7: f usb at=2027-01-06T23:41
               by rule line 1: true -> any
               undecided for rule line 2: it compares values of different types
               undecided for rule line 3: it compares values of different types
      allowed  trace line 8: g usb at="2027-01-06T23:41Z"
               by rule line 1: true -> any
               undecided for rule line 2: it compares values of different types
               undecided for rule line 3: it compares values of different types

    Wakes that the policy would have blocked: 3
      trace line 2: a usb at=2027-01-06T23:41Z
      trace line 3: b usb at=9999-12-31T23:59:59-05:00
      trace line 4: c usb at=2027-01-05T18:30-05:00

    Rules that never decided a wake: 0

    """
  expect_audit(rules, wakes, CommandResult { exit_code: 1, stdout })
}

test "a rule with a number past the limit is refused" with scenarios {
  rules = "x in (1e999999999, -1e-999999999, 0) -> alarm\nx = 1e99999999999999999998 -> any\n"
  expected = refused(
    "rules: line 2: a number, sign aside, has to be zero or from 1e-999999999 to 1e999999999"
  )
  expect_audit(rules, "fields x\n03:12 usb x=1e99999999999999999999\n", expected)
}

test "in a trace, a number past the limit is a text" with scenarios {
  rules = """
    x = 1e999999999 or x = -1e-999999999 or x = 0 -> alarm
    x in ("1e4567890123", "2e999999999", "1e-1000000000") -> usb

    """
  wakes = """
    fields x
    a alarm x=10e999999998
    b alarm x=-1e-999999999
    c usb x=1e4567890123
    d usb x=2e999999999
    e usb x=1e-1000000000
    f usb x=1e99999999999999999999

    """
  stdout = """
    Verdicts: 6 wakes
      allowed  trace line 2: a alarm x=10e999999998
               by rule line 1: x = 1e999999999 or x = -1e-999999999 or x = 0 -> alarm
               undecided for rule line 2: it compares values of different types
      allowed  trace line 3: b alarm x=-1e-999999999
               by rule line 1: x = 1e999999999 or x = -1e-999999999 or x = 0 -> alarm
               undecided for rule line 2: it compares values of different types
      allowed  trace line 4: c usb x=1e4567890123
               by rule line 2: x in ("1e4567890123", "2e999999999", "1e-1000000000") -> usb
               undecided for rule line 1: it compares values of different types
      allowed  trace line 5: d usb x=2e999999999
               by rule line 2: x in ("1e4567890123", "2e999999999", "1e-1000000000") -> usb
               undecided for rule line 1: it compares values of different types
      allowed  trace line 6: e usb x=1e-1000000000
               by rule line 2: x in ("1e4567890123", "2e999999999", "1e-1000000000") -> usb
               undecided for rule line 1: it compares values of different types
      denied   trace line 7: f usb x=1e99999999999999999999
               no rule matches
               undecided for rule line 1: it compares values of different types

    Wakes that the policy would have blocked: 1
      trace line 7: f usb x=1e99999999999999999999

    Rules that never decided a wake: 0

    """
  expect_audit(rules, wakes, CommandResult { exit_code: 1, stdout })
}

test "naming a field twice doesn't win a tie, and a wake that no rule matches is denied"
    with scenarios {
  rules = """
    charge > 5 and charge < 20 -> any
    power = "battery" -> alarm

    """
  wakes = """
    fields power, charge
    23:41 alarm power=battery charge=9.5
    01:17 usb power=battery charge=9.5
    08:00 usb power=ac charge=20

    """
  stdout = """
    Verdicts: 3 wakes
      allowed  trace line 2: 23:41 alarm power=battery charge=9.5
               by rule line 1: charge > 5 and charge < 20 -> any
               by rule line 2: power = "battery" -> alarm
      denied   trace line 3: 01:17 usb power=battery charge=9.5
               equally specific rules disagree:
                 allowed by rule line 1: charge > 5 and charge < 20 -> any
                 denied by rule line 2: power = "battery" -> alarm
      denied   trace line 4: 08:00 usb power=ac charge=20
               no rule matches

    Wakes that the policy would have blocked: 2
      trace line 3: 01:17 usb power=battery charge=9.5
      trace line 4: 08:00 usb power=ac charge=20

    Rules that never decided a wake: 0

    """
  expect_audit(rules, wakes, CommandResult { exit_code: 1, stdout })
}

test "the exit code is 0 although a stricter rule lacks a field, or has a null for it"
    with scenarios {
  rules = """
    true -> any
    lid = "closed" or docked -> none
    lid = null -> none

    """
  wakes = """
    fields lid, docked
    01:17 usb lid=closed
    03:12 usb lid=null docked=null

    """
  stdout = """
    Verdicts: 2 wakes
      allowed  trace line 2: 01:17 usb lid=closed
               by rule line 1: true -> any
               undecided for rule line 2: the wake lacks docked
      allowed  trace line 3: 03:12 usb lid=null docked=null
               by rule line 1: true -> any
               undecided for rule line 2: the wake lacks lid, docked
               undecided for rule line 3: the wake lacks lid

    Wakes that the policy would have blocked: 0

    Rules that never decided a wake: 2
      rule line 2: lid = "closed" or docked -> none
        matched 0 wakes; undecided for 2 wakes
      rule line 3: lid = null -> none
        matched 0 wakes; undecided for 1 wake

    """
  expect_audit(rules, wakes, CommandResult { exit_code: 0, stdout })
}

test "a date means midnight in UTC, and not the whole day" with scenarios {
  rules = """
    true -> any
    at <= 2027-01-06 -> none

    """
  wakes = """
    fields at
    a usb at=2027-01-06T23:41:00Z
    b usb at=2027-01-06T01:00+01:00
    c usb at=2027-01-05T19:01-05:00
    d usb at=2027-01-06

    """
  stdout = """
    Verdicts: 4 wakes
      allowed  trace line 2: a usb at=2027-01-06T23:41:00Z
               by rule line 1: true -> any
      denied   trace line 3: b usb at=2027-01-06T01:00+01:00
               by rule line 2: at <= 2027-01-06 -> none
      allowed  trace line 4: c usb at=2027-01-05T19:01-05:00
               by rule line 1: true -> any
      denied   trace line 5: d usb at=2027-01-06
               by rule line 2: at <= 2027-01-06 -> none

    Wakes that the policy would have blocked: 2
      trace line 3: b usb at=2027-01-06T01:00+01:00
      trace line 5: d usb at=2027-01-06

    Rules that never decided a wake: 0

    """
  expect_audit(rules, wakes, CommandResult { exit_code: 1, stdout })
}

test "different types only leave a rule undecided if its answer depends on them" with scenarios {
  rules = """
    charge in (0, "empty") -> power_button
    charge < 10 or lid = "open" -> any
    not (charge < 10 and lid = "open") -> alarm

    """
  wakes = """
    fields lid, charge
    a power_button charge=empty
    b usb lid=open charge=low
    c usb lid=closed charge=low

    """
  stdout = """
    Verdicts: 3 wakes
      allowed  trace line 2: a power_button charge=empty
               by rule line 1: charge in (0, "empty") -> power_button
               undecided for rule line 2: the wake lacks lid
               undecided for rule line 3: the wake lacks lid
      allowed  trace line 3: b usb lid=open charge=low
               by rule line 2: charge < 10 or lid = "open" -> any
               undecided for rule line 1: it compares values of different types
               undecided for rule line 3: it compares values of different types
      denied   trace line 4: c usb lid=closed charge=low
               by rule line 3: not (charge < 10 and lid = "open") -> alarm
               undecided for rule line 1: it compares values of different types
               undecided for rule line 2: it compares values of different types

    Wakes that the policy would have blocked: 1
      trace line 4: c usb lid=closed charge=low

    Rules that never decided a wake: 0

    """
  expect_audit(rules, wakes, CommandResult { exit_code: 1, stdout })
}

test "a rule that's joined to a comment is lost, and quotes make a name or a text" with scenarios {
  rules = """
    true -> any  # defaultvendor = "046d" -> none
    `lid-state` = 'open->closed' -> "power button", alarm
    vendor in ("046d", "8087") -> none

    """
  wakes = """
    fields lid-state, vendor
    a "power button" lid-state=open->closed vendor=05ac
    b usb lid-state=open vendor=8087
    c usb lid-state=open vendor="8087"

    """
  stdout = """
    Verdicts: 3 wakes
      allowed  trace line 2: a "power button" lid-state=open->closed vendor=05ac
               by rule line 2: `lid-state` = 'open->closed' -> "power button", alarm
      allowed  trace line 3: b usb lid-state=open vendor=8087
               by rule line 1: true -> any  # defaultvendor = "046d" -> none
               undecided for rule line 3: it compares values of different types
      denied   trace line 4: c usb lid-state=open vendor="8087"
               by rule line 3: vendor in ("046d", "8087") -> none

    Wakes that the policy would have blocked: 1
      trace line 4: c usb lid-state=open vendor="8087"

    Rules that never decided a wake: 0

    """
  expect_audit(rules, wakes, CommandResult { exit_code: 1, stdout })
}

test "an undeclared field is blamed before an amount in quotes" with scenarios {
  rules = "true -> any\n\ncharge > \"20%\" and docked -> any\n"
  expected = refused(
    "rules: line 3: `docked` isn't one of the trace's fields (lid, charge). "
      + "If it's a value, put it in quotes"
  )
  expect_audit(rules, "fields lid, charge\n01:17 usb lid=closed charge=7\n", expected)
}

test "a second declaration is refused, even if it has the same fields" with scenarios {
  wakes = "fields lid\n01:17 usb lid=closed\nfields lid\n03:12 usb lid=closed\n"
  expect_audit(
    "true -> any\n",
    wakes,
    refused("trace: line 3: a trace declares its fields only once"),
  )
}
