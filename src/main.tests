// These tests run the real main on a simulated machine.
import server/scenarios { CommandResult, run_command }

fn with_files(trace_text: Str, scene: fn()) {
  scenarios.run(main, autostart: false, files: [("trace", trace_text.bytes)], scene)
}

fn refused(message: Str) -> CommandResult {
  CommandResult { exit_code: 2, stderr: "wake-audit: {message}\n" }
}

test "a trace's wakes are counted" with scenarios {
  with_files("fields lid\n1:00 usb lid=open\n", () => {
    expect run_command("trace") == CommandResult { stdout: "1 wake\n" }
  })
}

test "a bad or missing trace is refused by name" with scenarios {
  with_files("fields lid\n1:00 usb dock=true\n", () => {
    expect run_command("trace") == refused("trace: line 2: the field `dock` isn't declared")
    expect run_command("-", input: "fields")
      == refused("standard input: line 1: expected a field's name")
    expect run_command("absent") == refused("absent: no such file or folder")
  })
}
