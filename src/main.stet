// The command. It alone touches files and the terminal.
import cli
import io
import policy
import report
import syntax
import system
import traces
import policy/audits
import policy/comparisons

// Replays a recorded trace of wakes against a file of wake-permission rules.
// Exits with 1 if the rules would have blocked a wake, and with 2 if a file is refused.
// With --against, it exits with 1 only if a verdict changed.
data Options {
  rule_file: cli.File,         // one `condition -> sources` on each line
  trace_file: cli.FileOrDash,  // the recorded wakes, or - for standard input
  old_file: cli.File?,         // show what changes from the rule file OLD to RULES
}

Options is cli.Cli {
  rule_file as "RULES", trace_file as "TRACE", old_file as "--against OLD"
}

// The ways that a run can fail. Each one holds the message for the user.
type Failure = bad_input(Text) | lost_output(Text)

// Reads a file, or standard input if there's no path, and names it in any mistake that `parse`
// finds.
fn load<T: Owned>(path: Path?, parse: fn([u8]) -> T fails syntax.Mistake) -> T {
  contents = io.reader_or_stdin(path).read_all() catch e { fail Failure.bad_input(e.unquoted()) }
  parse(contents) catch mistake {
    name = path?.display() else "standard input"
    fail Failure.bad_input("{name}: line {mistake.line}: {mistake.message}")
  }
}

fn run_audit(options: Options) -> u8 {
  // Each parser gets all that was read.
  claim before traces.parse(file) {
    last io.Reader.read_all returned contents and file == contents
  }

  claim before policy.parse(file, _) {
    last io.Reader.read_all returned contents and file == contents
  }

  // The rules are checked against this trace's fields, and all of them and all of its wakes are
  // replayed.
  claim before policy.parse(_, declared) {
    last traces.parse returned recorded and identical(declared, recorded.fields)
  }

  claim before audits.replay(rules, wakes) {
    (last policy.parse returned loaded and identical(rules, loaded[..]))
      and (last traces.parse returned recorded and identical(wakes, recorded.wakes[..]))
  }

  // Nothing is printed until both files have been accepted.
  claim before io.with_stdout { audits.replay returned _ }
  claim never uses Stdout except [io.with_stdout]
  claim before report.write(reported, _) {
    last audits.replay returned audit and identical(reported, audit)
  }

  // The exit code is 0 only if the whole report was written and every wake is allowed.
  claim if succeeds { report.write returned _ and io.with_stdout returned _ }
  claim if succeeds {
    last audits.replay returned audit
      and result == if audit.decisions.all(decision => decision.verdict.is_allowed) { 0 } else { 1 }
  }

  recorded = load(options.trace_file.path(), traces.parse)
  rules = load(options.rule_file.path(), file => policy.parse(file, recorded.fields))
  audit = audits.replay(rules, recorded.wakes)
  io.with_stdout(add => report.write(audit, add)) catch e { fail incomplete_report(e) }

  if audit.blocked().is_empty() { 0 } else { 1 }
}

fn run_comparison(options: Options, old_path: Path) -> u8 {
  // Each parser gets all that was read, and both rule files are checked against this trace's
  // fields.
  claim before traces.parse(file) {
    last io.Reader.read_all returned contents and file == contents
  }

  claim before policy.parse(file, declared) {
    (last io.Reader.read_all returned contents and file == contents)
      and (last traces.parse returned recorded and identical(declared, recorded.fields))
  }

  // All of the wakes are replayed, under the first rule file that was read as the new one, and the
  // second as the old.
  claim before comparisons.compare(old_rules, new_rules, wakes) {
    policy.parse.calls.size == 2
      and (last policy.parse returned loaded and identical(old_rules, loaded[..]))
      and (policy.parse.calls[0].result is some(first) and identical(new_rules, first[..]))
      and (last traces.parse returned recorded and identical(wakes, recorded.wakes[..]))
  }

  // Nothing is printed until all three files have been accepted.
  claim before io.with_stdout { comparisons.compare returned _ and policy.parse never failed }
  claim never uses Stdout except [io.with_stdout]
  claim before report.write_comparison(reported, _) {
    last comparisons.compare returned comparison and identical(reported, comparison)
  }

  // The exit code is 0 only if the whole report was written and no verdict changed.
  claim if succeeds {
    report.write_comparison returned _ and io.with_stdout returned _
  }

  claim if succeeds {
    last comparisons.compare returned comparison
      and result == if comparison.keeps_every_verdict() { 0 } else { 1 }
  }

  recorded = load(options.trace_file.path(), traces.parse)
  new_rules = load(options.rule_file.path(), file => policy.parse(file, recorded.fields))
  old_rules = load(old_path, file => policy.parse(file, recorded.fields))
  comparison = comparisons.compare(old_rules, new_rules, recorded.wakes)
  io.with_stdout(add => report.write_comparison(comparison, add)) catch e {
    fail incomplete_report(e)
  }

  if comparison.keeps_every_verdict() { 0 } else { 1 }
}

fn run(options: Options) -> u8 {
  if options.old_file is some(file) {
    run_comparison(options, file.path())
  } else {
    run_audit(options)
  }
}

fn incomplete_report(cause: io.Error) -> Failure {
  :lost_output("the report is incomplete: {cause.text()}")
}

// Prints the message on standard error, with any control characters escaped, and returns the code.
fn report_error(exit_code: u8, message: Str) -> u8 {
  io.report(exit_code, "wake-audit: {system.unquoted_line(message)}")
}

fn main() -> u8 {
  options = cli.read<Options>("wake-audit", reject_repeats: true) catch e { return cli.report(e) }
  run(options) catch failure {
    match failure {
      :bad_input(message) => report_error(2, message)
      :lost_output(message) => report_error(3, message)
    }
  }
}
