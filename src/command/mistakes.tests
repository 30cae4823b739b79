// Mistakes in a file's fields and rules, and which one is blamed if there are several.
import server/scenarios { run_command }
import ./machine { expect_audit, expect_comparison, refused, with_files }

const one_wake = "fields lid\n01:17 usb lid=closed\n"

test "a rule with an undeclared field is refused, and nothing is audited" with scenarios {
  expected = refused(
    "rules: line 3: `closed` isn't one of the trace's fields (lid). If it's a value, put it in quotes"
  )
  expect_audit("true -> any\n\nlid = closed -> none", "fields lid\n1:00 usb lid=open\n", expected)
}

test "a second declaration is refused, even if it has the same fields" with scenarios {
  wakes = "fields lid\n01:17 usb lid=closed\nfields lid\n03:12 usb lid=closed\n"
  expect_audit(
    "true -> any\n",
    wakes,
    refused("trace: line 3: a trace declares its fields only once"),
  )
}

test "two joined traces are refused, even if each begins with a byte-order mark" with scenarios {
  expect_audit(
    "true -> any",
    "\u{feff}fields lid\n1:00 usb\n".repeat(2),
    refused("trace: line 3: a trace declares its fields only once"),
  )
}

test "OLD is checked just as RULES is" with scenarios {
  (bad_rules, message) = each(
    (
      "true -> any\ndocked -> any\n",
      "`docked` isn't one of the trace's fields (lid). If it's a value, put it in quotes",
    ),
    (
      "true -> any\nlid = -1e-1000000000 -> any\n",
      "a number, sign aside, has to be zero or from 1e-999999999 to 1e999999999",
    ),
    ("true -> any\n# in a bag\u{0}\n", "this line has the control character U+0000"),
  )
  expect_comparison(bad_rules, "true -> any\n", one_wake, refused("old.rules: line 2: {message}"))
  expect_comparison("true -> any\n", bad_rules, one_wake, refused("rules: line 2: {message}"))
}

test "an undeclared field is blamed before an amount in quotes" with scenarios {
  rules = "true -> any\n\ncharge > \"20%\" and docked -> any\n"
  expected = refused(
    "rules: line 3: `docked` isn't one of the trace's fields (lid, charge). "
      + "If it's a value, put it in quotes"
  )
  expect_audit(rules, "fields lid, charge\n01:17 usb lid=closed charge=7\n", expected)
}

test "the trace's earliest damaged line is blamed before any other mistake" with scenarios {
  trace_text = [
    "fields lid",
    "01:10 alarm colour=red",
    "03:12 usb lid=\"closed\u{1b}\"",
    "04:00 usb lid=closed\u{0}",
    "05:00 usb lid=clo",
  ].join("\n")
  expect_audit(
    each("true -> any\nlid = \"closed\" -> alarm\n", "\u{0}"),
    trace_text,
    refused("trace: line 3: this line has the control character U+001B"),
  )
}

test "the trace is read first, then RULES, and then OLD" with scenarios {
  (old_rules, new_rules) = ("docked -> any\n", "true -> any\n\nlid = \"closed\"\n")
  no_arrow =
    refused("rules: line 3: expected `condition -> sources`, with the arrow outside any quotes")
  with_files(new_rules, one_wake, old_rules: old_rules.bytes, () => {
    expect run_command("--against old.rules rules trace") == no_arrow
    expect run_command("--against absent rules trace") == no_arrow
    expect run_command("--against old.rules rules -", input: "fields\n")
      == refused("standard input: line 1: expected a field's name")
  })
}
