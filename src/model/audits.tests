// A slow model of the usual report, from SPEC.md. It calls none of the program's code.
import server/scenarios { CommandResult }
import ../command/machine { refused }
import ./layouts { Fillers, Layout, line_number, printed }
import ./rules { ModelRule, is_allowed }
import ./wakes { Field, ModelWake }

// The two files. `header` is the layout of the trace's declaration, and `footer` ends both files.
pub data World {
  rules: List<ModelRule>,
  wakes: List<ModelWake>,
  undeclared: Field? = none,
  header: Layout = Layout {},
  footer: Fillers = [],
}

fn World.declared(self) -> Text {
  Field.all.filter(field => field != @undeclared).map(field => field.name).join(", ")
}

fn World.file(self, lines: [Text]) -> Text {
  lines.join("\n") + @footer.map(filler => "\n{filler.text}").join("")
}

pub fn World.rule_file(self) -> Text {
  @file(@rules.map(rule => rule.layout.written(rule.written())))
}

pub fn World.trace_file(self) -> Text {
  @file(
    [@header.written("fields {@declared()}")]
      + @wakes.map(wake => wake.layout.written(wake.written()))
  ) + "\n"
}

fn World.rule_line(self, at: Size) -> Int { line_number(@rules[..at + 1].map(rule => rule.layout)) }

fn World.wake_line(self, at: Size) -> Int {
  line_number([@header] + @wakes[..at + 1].map(wake => wake.layout))
}

pub fn World.rule_label(self, at: Size) -> Text {
  "rule line {@rule_line(at)}: {printed(@rules[at].layout.shown(@rules[at].written()))}"
}

pub fn World.explanation(self, wake: ModelWake) -> List<Text> {
  deciders = @rules.filter(rule => rule.decides(@rules, wake))
  is_conflict = deciders.any(a => deciders.any(b => a.allows(wake) != b.allows(wake)))
  var lines = List<Text>()
  if deciders.is_empty() { lines.push("no rule matches") }
  if is_conflict { lines.push("equally specific rules disagree:") }

  for at, rule in @rules {
    side = if not is_conflict { "" } else if rule.allows(wake) { "  allowed " } else { "  denied " }
    if rule.decides(@rules, wake) { lines.push("{side}by {@rule_label(at)}") }
  }

  for at, rule in @rules {
    if rule.why_undecided(wake) is some(why) {
      lines.push("undecided for rule line {@rule_line(at)}: {why}")
    }
  }

  lines
}

// Returns the first mistake in the trace, or else in the rules.
pub fn World.refusal(self) -> Text? { @trace_refusal() else @rule_refusal() }

pub fn World.trace_refusal(self) -> Text? {
  for at, wake in @wakes {
    if @undeclared is some(field) and (wake.has_nulls or wake.reading(field) is not none) {
      return "trace: line {@wake_line(at)}: the field `{field.name}` isn't declared"
    }
  }

  none
}

pub fn World.rule_refusal(self) -> Text? {
  for at, rule in @rules {
    place = "rules: line {@rule_line(at)}"
    if rule.condition.depth() > 100 {
      return "{place}: in the condition, the filter is nested more than 100 deep"
    }

    if @undeclared is some(field) and rule.condition.mentions().has(field) {
      return "{place}: `{field.name}` isn't one of the trace's fields ({@declared()}). "
        + "If it's a value, put it in quotes"
    }

    if rule.condition.flaw() is some(message) { return "{place}: {message}" }
  }

  none
}

pub fn wakes_counted(count: Int) -> Text {
  if count == 1 { "1 wake" } else { "{count} wakes" }
}

pub fn World.wake_label(self, at: Size) -> Text {
  "trace line {@wake_line(at)}: {@wakes[at].layout.shown(@wakes[at].written())}"
}

pub fn World.idle_entry(self, at: Size) -> Text {
  matched = @wakes.count(wake => @rules[at].matches(wake))
  var entry = "  {@rule_label(at)}\n    matched {wakes_counted(matched)}"
  if matched > 0 { entry.add(", but gave way to more specific rules") }
  "{entry}{@undecided_ending(at)}\n"
}

// Counts the notes that the usual audit has for the rule.
pub fn World.undecided_ending(self, at: Size) -> Text {
  undecided = @wakes.count(wake => @rules[at].why_undecided(wake) is not none)
  if undecided == 0 { "" } else { "; undecided for {wakes_counted(undecided)}" }
}

pub fn World.expected_result(self) -> CommandResult {
  if @refusal() is some(message) { return refused(message) }

  World { rules, wakes, .. } = self
  var verdicts = "", blocked = List<Text>(), idle = List<Text>()
  for at, wake in wakes {
    label = "{@wake_label(at)}\n"
    verdicts.add(if is_allowed(rules, wake) { "  allowed  {label}" } else { "  denied   {label}" })
    for line in @explanation(wake) { verdicts.add("           {line}\n") }
    if not is_allowed(rules, wake) { blocked.push("  {label}") }
  }

  for at, rule in rules {
    if wakes.any(wake => rule.decides(rules, wake)) { continue }
    idle.push(@idle_entry(at))
  }

  CommandResult {
    exit_code: if blocked.is_empty() { 0 } else { 1 },
    stdout: "Verdicts: {wakes_counted(wakes.size)}\n{verdicts}\n"
      + "Wakes that the policy would have blocked: {blocked.size}\n{blocked.join("")}\n"
      + "Rules that never decided a wake: {idle.size}\n{idle.join("")}",
  }
}

// Returns the result if the recorder died when it had only written `written`.
pub fn World.result_after_crash(self, written: Str) -> CommandResult {
  ended_lines = written.count("\n")
  (_, rest) = written.cut_last('\n')
  if rest is none or not (rest else "").is_blank() {
    return refused(
      "trace: line {ended_lines + 1}: this line may be cut short. If it's whole, it needs a line ending"
    )
  }

  if ended_lines < line_number([@header]) {
    return refused(
      "trace: line 1: expected the trace to begin with its fields, as in `fields lid, power`"
    )
  }

  var kept = @wakes.size
  while kept > 0 and @wake_line(kept - 1) > ended_lines { kept -= 1 }
  World { ..self, wakes: @wakes[..kept] }.expected_result()
}
