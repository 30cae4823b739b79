// The command line, the files that it names and the exit code. The tests of each rule are in
// command/, and those against the slow models are in model/.
import server/scenarios { CommandResult, run_command, start_command }
import ./command/machine { example_rules, example_trace, expect_comparison, refused, with_files }

const example_report: Str = embed "../examples/night.report"
const edited_rules: Str = embed "../examples/edited.rules"
const edited_report: Str = embed "../examples/edited.report"
const readme: Str = embed "../README.md"

test "the example gives its report, from a file or from standard input" with scenarios {
  with_files(example_rules, example_trace, () => {
    expected = CommandResult { exit_code: 1, stdout: example_report }
    expect run_command("rules trace") == expected
    expect run_command("rules -", input: example_trace) == expected
  })
}

test "the example of --against gives its report" with scenarios {
  expected = CommandResult { exit_code: 1, stdout: edited_report }
  expect_comparison(example_rules, edited_rules, example_trace, expected)
}

test "README.md shows the examples' reports as they're printed" {
  report = each(example_report, edited_report)
  indented = report.lines().map(line => if line.is_empty() { "\n" } else { "    {line}\n" })
  expect readme.contains(indented.join(""))
}

test "the exit code is 0 if no wake is blocked" with scenarios {
  with_files("true -> any", each("fields lid\n", "fields lid\n1:00 usb\n"), () => {
    result = run_command("rules trace")
    expect result.exit_code == 0
    expect result.stdout.contains("would have blocked: 0\n")
  })
}

test "a reader that goes away ends the tool with 141" with scenarios {
  with_files(example_rules, example_trace, () => {
    process = start_command("rules trace")
    process.close_output()
    expect process.wait_for_exit(1m) == 141
  })
}

test "a wrong command line is refused, and isn't taken for a verdict" with scenarios {
  with_files(example_rules, example_trace, () => {
    result = run_command(each("", "rules", "rules trace trace", "trace rules"))
    expect result.exit_code == 2 and result.stdout == "" and result.stderr != ""
  })
}

test "--against is refused if it's given twice, or without a file" with scenarios {
  command = "--against old.rules rules trace"
  arguments = each(
    "--against old.rules {command}",
    "{command} --against=rules",
    "rules trace --against",
    "--against= rules trace",
    "--against - rules trace",
    "--against rules trace",
  )
  with_files(example_rules, example_trace, old_rules: example_rules.bytes, () => {
    result = run_command(arguments)
    expect result.exit_code == 2 and result.stdout == "" and result.stderr != ""
  })
}

test "a bad or missing trace is refused by name" with scenarios {
  with_files("true -> any", "fields lid\n1:00 usb dock=true\n", () => {
    expect run_command("rules trace") == refused("trace: line 2: the field `dock` isn't declared")
    expect run_command("rules -", input: "fields\n")
      == refused("standard input: line 1: expected a field's name")
    expect run_command("rules absent") == refused("absent: no such file or folder")
  })
}

test "a missing OLD is refused by name" with scenarios {
  with_files("true -> any", "fields lid\n01:17 usb lid=closed\n", () => {
    expect run_command("--against absent rules trace") == refused("absent: no such file or folder")
  })
}
