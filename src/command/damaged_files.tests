// Files that are cut short, hold control characters, or have a comment that runs into a line.
import server/scenarios { CommandResult, run_command, write_file }
import ./machine { example_rules, example_trace, expect_audit, refused, with_files }

const bag_rules = "true -> any\nlid = \"closed\" -> alarm\n"

const cut_short = "this line may be cut short. If it's whole, it needs a line ending"
const hidden_line = "this comment runs into another line. A line has to end with LF or CR LF"

fn control(number: Str) -> Text { "this line has the control character {number}" }

test "a trace whose last line lacks its ending is refused, whatever that line is" with scenarios {
  (trace_text, line) = each(
    ("fields lid\n01:10 alarm lid=closed\n03:12 usb lid=clo", 3),
    ("fields lid\n01:10 alarm lid=closed\n\n# susp", 4),
    ("fields lid\r\n03:12 usb lid=closed\r", 2),
    ("fields lid", 1),
    (" ", 1),
    ("", 1),
  )
  expect_audit(bag_rules, trace_text, refused("trace: line {line}: {cut_short}"))
}

test "a trace that's cut short is refused on standard input too" with scenarios {
  with_files("charge < 10 -> any\n", "", () => {
    expect run_command("rules -", input: "fields charge\r\n03:12 usb charge=4")
      == refused("standard input: line 2: {cut_short}")
  })
}

test "spaces can follow a trace's last LF, and a rule file needs no last LF" with scenarios {
  with_files(bag_rules.trim(), "fields lid\r\n03:12\tusb\tlid=closed\r\n  ", () => {
    stdout = """
      Verdicts: 1 wake
        denied   trace line 2: 03:12 usb lid=closed
                 by rule line 2: lid = "closed" -> alarm

      Wakes that the policy would have blocked: 1
        trace line 2: 03:12 usb lid=closed

      Rules that never decided a wake: 1
        rule line 1: true -> any
          matched 1 wake, but gave way to more specific rules

      """
    expect run_command("rules trace") == CommandResult { exit_code: 1, stdout }
  })
}

test "a control character doesn't hide a wake or get it past its rule" with scenarios {
  (line, number) = each(
    ("# suspend\u{0}\u{0}\u{0}\u{0}03:12 usb lid=closed\n", "U+0000"),
    ("03:12 usb lid=closed\u{0}\u{0}\n", "U+0000"),
    ("03:12 usb lid=closed\u{1b}\n", "U+001B"),
    ("03:12 usb lid=closed\u{9b}\u{0}\n", "U+009B"),
    ("\u{0}\u{0}\u{0}\u{0}", "U+0000"),
  )
  expect_audit(bag_rules, "fields lid\n{line}", refused("trace: line 2: {control(number)}"))
}

test "a rule isn't lost behind NULs in a comment" with scenarios {
  rules = "true -> any\n# in a bag\u{0}\u{0}lid = \"closed\" -> alarm\n"
  expect_audit(
    rules,
    "fields lid\n03:12 usb lid=closed\n",
    refused("rules: line 2: {control("U+0000")}"),
  )
}

test "a trace whose lines end in CR isn't passed as having no wakes" with scenarios {
  with_files("lid = \"closed\" -> none", "fields lid # night\r1:00 usb lid=closed\r", () => {
    expect run_command("rules trace") == refused("trace: line 1: {cut_short}")
    write_file("trace", "fields lid # night\r1:00 usb lid=closed\r\n")
    expect run_command("rules trace") == refused("trace: line 1: {hidden_line}")
  })
}

test "a rule isn't lost in the comment above it" with scenarios {
  rules = "true -> any\n# in a bag\rlid = \"closed\" -> none\n"
  expect_audit(rules, "fields lid\n1:00 usb lid=closed\n", refused("rules: line 2: {hidden_line}"))
}

test "a rule that's joined to a comment is lost, and quotes make a name or a text" with scenarios {
  rules = """
    true -> any  # defaultvendor = "046d" -> none
    `lid-state` = 'open->closed' -> "power button", alarm
    vendor in ("046d", "8087") -> none

    """
  wakes = """
    fields lid-state, vendor
    a "power button" lid-state=open->closed vendor=05ac
    b usb lid-state=open vendor=8087
    c usb lid-state=open vendor="8087"

    """
  stdout = """
    Verdicts: 3 wakes
      allowed  trace line 2: a "power button" lid-state=open->closed vendor=05ac
               by rule line 2: `lid-state` = 'open->closed' -> "power button", alarm
      allowed  trace line 3: b usb lid-state=open vendor=8087
               by rule line 1: true -> any  # defaultvendor = "046d" -> none
               undecided for rule line 3: it compares values of different types
      denied   trace line 4: c usb lid-state=open vendor="8087"
               by rule line 3: vendor in ("046d", "8087") -> none

    Wakes that the policy would have blocked: 1
      trace line 4: c usb lid-state=open vendor="8087"

    Rules that never decided a wake: 0

    """
  expect_audit(rules, wakes, CommandResult { exit_code: 1, stdout })
}

// Changes one byte of a file, or cuts the file off there.
fn damaged(file: Str, position: u16, new_byte: u8?) -> List<u8> {
  var bytes = copy file.bytes
  at = Int(position) % bytes.size
  if new_byte is some(byte) { bytes[at] = byte } else { bytes.truncate(at) }
  bytes
}

test "a damaged file is audited, or refused with a line number and no report" (
  is_in_rules: Bool,
  position: u16,
  new_byte: u8?,
) with scenarios {
  with_files(example_rules, example_trace, () => {
    (name, file) = if is_in_rules { ("rules", example_rules) } else { ("trace", example_trace) }
    write_file("{name}", damaged(file, position, new_byte))
    result = run_command("rules trace")
    if result.exit_code == 2 {
      expect result.stdout == "" and result.stderr.contains(": line ")
    } else {
      expect result.exit_code == if result.stdout.contains("\n  denied ") { 1 } else { 0 }
      expect result.stderr == "" and result.stdout.starts_with("Verdicts: ")
    }
  })
}
