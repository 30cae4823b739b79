// Runs the real main on a simulated machine, for the tests of the whole command.
import server/scenarios { CommandResult, run_command }
import ../main

pub const example_rules: Str = embed "../../examples/laptop.rules"
pub const example_trace: Str = embed "../../examples/night.trace"

// Runs `scene` on a machine that has the files `rules` and `trace`, and `old.rules` if it's given.
pub fn with_files(rules: [u8], wakes: [u8], old_rules: [u8]? = none, scene: fn()) {
  var files: List<(Str, [u8])> = [("rules", rules), ("trace", wakes)]
  if old_rules is some(contents) { files.push(("old.rules", contents)) }
  scenarios.run(main.main, autostart: false, files: files, scene)
}

pub fn refused(message: Str) -> CommandResult {
  CommandResult { exit_code: 2, stderr: "wake-audit: {message}\n" }
}

pub fn expect_audit(rules: [u8], wakes: [u8], expected: CommandResult) {
  with_files(rules, wakes, () => { expect run_command("rules trace") == expected })
}

// Tries the trace both as a file and on standard input.
pub fn expect_comparison(old_rules: Str, new_rules: Str, wakes: Str, expected: CommandResult) {
  with_files(new_rules, wakes, old_rules: old_rules.bytes, () => {
    expect run_command("--against old.rules rules trace") == expected
    expect run_command("rules - --against=old.rules", input: wakes) == expected
    expect run_command("--against old.rules rules -", input: wakes) == expected
  })
}
