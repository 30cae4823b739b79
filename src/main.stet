// The command. It alone touches files and the terminal.
import cli
import io
import policy { Rule }
import report
import syntax
import system
import traces { Trace, Wake }
import policy/audits
import policy/comparisons

// Replays a recorded trace of wakes against a file of wake-permission rules.
// Exits with 1 if the rules would have blocked a wake, and with 2 if a file is refused.
// With --against, it exits with 1 only if a verdict changed.
data Options {
  rule_file: cli.File,         // one `condition -> sources` on each line
  trace_file: cli.FileOrDash,  // the recorded wakes, or - for standard input
  old_file: cli.File?,         // show what changes from the rule file OLD to RULES
}

Options is cli.Cli {
  rule_file as "RULES", trace_file as "TRACE", old_file as "--against OLD"
}

// The ways that a run can fail. Each one holds the message for the user.
type Failure = bad_input(Text) | lost_output(Text)

fn run(options: Options) -> u8 {
  // Each parser gets all that was read, and the rules are checked against this trace's fields.
  claim before traces.parse(file) { was_just_read(file) }
  claim before policy.parse(file, declared) {
    was_just_read(file)
      and (last traces.parse returned recorded and identical(declared, recorded.fields))
  }

  // All of the rules and wakes are replayed. A comparison takes the first rule file that was read
  // as the new one, and the second as the old.
  claim before print_audit(rules, wakes) {
    options.old_file is none and are_last_rules(rules) and are_all_wakes(wakes)
  }

  claim before print_comparison(old_rules, new_rules, wakes) {
    options.old_file is not none
      and policy.parse.calls.size == 2
      and (policy.parse.calls[0].result is some(first) and identical(new_rules, first[..]))
      and are_last_rules(old_rules)
      and are_all_wakes(wakes)
  }

  // Nothing is printed until every file has been accepted.
  claim never uses Stdout except [print_audit, print_comparison]
  claim before io.with_stdout { policy.parse never failed }

  // The exit code is the one that the report gave.
  claim if succeeds {
    if options.old_file is none {
      last print_audit returned exit_code and result == exit_code
    } else {
      last print_comparison returned exit_code and result == exit_code
    }
  }

  recorded = load(options.trace_file.path(), traces.parse)
  rules = load_rules(options.rule_file, recorded)
  old_file = options.old_file else return print_audit(rules, recorded.wakes)
  print_comparison(load_rules(old_file, recorded), rules, recorded.wakes)
}

fn load_rules(file: cli.File, recorded: Trace) -> List<Rule> {
  load(file.path(), contents => policy.parse(contents, recorded.fields))
}

// Reads a file, or standard input if there's no path, and names it in any mistake that `parse`
// finds.
fn load<T: Owned>(path: Path?, parse: fn([u8]) -> T fails syntax.Mistake) -> T {
  contents = io.reader_or_stdin(path).read_all() catch e { fail Failure.bad_input(e.unquoted()) }
  parse(contents) catch mistake {
    name = path?.display() else "standard input"
    fail Failure.bad_input("{name}: line {mistake.line}: {mistake.message}")
  }
}

// Returns the exit code.
fn print_audit(rules: [Rule], wakes: [Wake]) -> u8 {
  claim before audits.replay(replayed_rules, replayed_wakes) {
    identical(replayed_rules, rules) and identical(replayed_wakes, wakes)
  }

  claim before io.with_stdout { audits.replay returned _ }
  claim never uses Stdout except [io.with_stdout]
  claim before report.write(reported, _) {
    last audits.replay returned audit and identical(reported, audit)
  }

  // The exit code is 0 only if the whole report was written and every wake is allowed.
  claim if succeeds { report.write returned _ and io.with_stdout returned _ }
  claim if succeeds {
    last audits.replay returned audit
      and result == if audit.decisions.all(decision => decision.verdict.is_allowed) { 0 } else { 1 }
  }

  audit = audits.replay(rules, wakes)
  print_report(add => report.write(audit, add))
  if audit.blocked().is_empty() { 0 } else { 1 }
}

// Returns the exit code.
fn print_comparison(old_rules: [Rule], new_rules: [Rule], wakes: [Wake]) -> u8 {
  claim before comparisons.compare(compared_old, compared_new, compared_wakes) {
    identical(compared_old, old_rules)
      and identical(compared_new, new_rules)
      and identical(compared_wakes, wakes)
  }

  claim before io.with_stdout { comparisons.compare returned _ }
  claim never uses Stdout except [io.with_stdout]
  claim before report.write_comparison(reported, _) {
    last comparisons.compare returned comparison and identical(reported, comparison)
  }

  // The exit code is 0 only if the whole report was written and no verdict changed.
  claim if succeeds {
    report.write_comparison returned _ and io.with_stdout returned _
  }

  claim if succeeds {
    last comparisons.compare returned comparison
      and result == if comparison.keeps_every_verdict() { 0 } else { 1 }
  }

  comparison = comparisons.compare(old_rules, new_rules, wakes)
  print_report(add => report.write_comparison(comparison, add))
  if comparison.keeps_every_verdict() { 0 } else { 1 }
}

fn print_report(write: fn(fn([u8]) fails io.Error) fails io.Error) {
  io.with_stdout(write) catch e {
    fail Failure.lost_output("the report is incomplete: {e.text()}")
  }
}

// Prints the message on standard error, with any control characters escaped, and returns the code.
fn report_error(exit_code: u8, message: Str) -> u8 {
  io.report(exit_code, "wake-audit: {system.unquoted_line(message)}")
}

fn main() -> u8 {
  options = cli.read<Options>("wake-audit", reject_repeats: true) catch e { return cli.report(e) }
  run(options) catch failure {
    match failure {
      :bad_input(message) => report_error(2, message)
      :lost_output(message) => report_error(3, message)
    }
  }
}

// The rest of this file is for claims.

spec fn was_just_read(file: [u8]) -> Bool {
  last io.Reader.read_all returned contents and file == contents
}

spec fn are_last_rules(rules: [Rule]) -> Bool {
  last policy.parse returned loaded and identical(rules, loaded[..])
}

spec fn are_all_wakes(wakes: [Wake]) -> Bool {
  last traces.parse returned recorded and identical(wakes, recorded.wakes[..])
}
