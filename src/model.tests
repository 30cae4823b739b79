// Compares the whole command with a slow model of SPEC.md, which calls none of the program's code.
// The world is small, so that rules often match and tie.
import server/scenarios { CommandResult, run_command }
import ./main

type Field = lid | power | dock
type Source = alarm | usb

type Condition =
  | always
  | equals(Field, Bool)
  | negated(Condition)
  | both(Condition, Condition)
  | either(Condition, Condition)

data ModelRule { condition: Condition, allows_alarm: Bool, allows_usb: Bool }
data ModelWake { source: Source, lid: Bool?, power: Bool?, dock: Bool? }

fn ModelWake.reading(self, field: Field) -> Bool? {
  match field {
    :lid => @lid
    :power => @power
    :dock => @dock
  }
}

fn ModelWake.written(self) -> Text {
  var line = "0:00 {@source.name}"
  for field in Field.all {
    if @reading(field) is some(value) { line.add(" {field.name}={value}") }
  }

  line
}

fn Condition.written(self) -> Text {
  match self {
    :always => "true"
    :equals(field, value) => "{field.name} = {value}"
    :negated(inner) => "not ({inner.written()})"
    :both(left, right) => "({left.written()}) and ({right.written()})"
    :either(left, right) => "({left.written()}) or ({right.written()})"
  }
}

fn Condition.mentions(self) -> List<Field> {
  match self {
    :always => []
    :equals(field, _) => [field]
    :negated(inner) => inner.mentions()
    :both(left, right) | :either(left, right) => left.mentions() + right.mentions()
  }
}

// Counts each `not` and each parenthesis around the deepest part, as `written` writes them.
fn Condition.depth(self) -> Int {
  match self {
    :always | :equals(_, _) => 0
    :negated(inner) => 2 + inner.depth()
    :both(left, right) | :either(left, right) => 1 + max(left.depth(), right.depth())
  }
}

fn Condition.holds(self, wake: ModelWake) -> Bool {
  match self {
    :always => true
    :equals(field, value) => wake.reading(field) == value
    :negated(inner) => not inner.holds(wake)
    :both(left, right) => left.holds(wake) and right.holds(wake)
    :either(left, right) => left.holds(wake) or right.holds(wake)
  }
}

table written_sources(allows_alarm: Bool, allows_usb: Bool) -> Str {
  true  | true  => "any"
  true  | false => "power_button, alarm"
  false | true  => "usb"
  false | false => "none"
}

fn ModelRule.written(self) -> Text {
  "{@condition.written()} -> {written_sources(@allows_alarm, @allows_usb)}"
}

fn ModelRule.specificity(self) -> Int { Field.all.count(field => @condition.mentions().has(field)) }

fn ModelRule.allows(self, wake: ModelWake) -> Bool {
  if wake.source is :alarm { @allows_alarm } else { @allows_usb }
}

fn ModelRule.lacking(self, wake: ModelWake) -> List<Str> {
  var names = List<Str>()
  for field in @condition.mentions() {
    if wake.reading(field) is none and not names.has(field.name) { names.push(field.name) }
  }

  names
}

fn ModelRule.matches(self, wake: ModelWake) -> Bool {
  @lacking(wake).is_empty() and @condition.holds(wake)
}

fn ModelRule.decides(self, rules: [ModelRule], wake: ModelWake) -> Bool {
  @matches(wake)
    and not rules.any(other => other.matches(wake) and other.specificity() > @specificity())
}

fn is_allowed(rules: [ModelRule], wake: ModelWake) -> Bool {
  deciders = rules.filter(rule => rule.decides(rules, wake))
  not deciders.is_empty() and deciders.all(rule => rule.allows(wake))
}

fn explanation(rules: [ModelRule], wake: ModelWake) -> List<Text> {
  deciders = rules.filter(rule => rule.decides(rules, wake))
  is_conflict = deciders.any(a => deciders.any(b => a.allows(wake) != b.allows(wake)))
  var lines = List<Text>()
  if deciders.is_empty() { lines.push("no rule matches") }
  if is_conflict { lines.push("equally specific rules disagree:") }

  for at, rule in rules {
    side = if not is_conflict { "" } else if rule.allows(wake) { "  allowed " } else { "  denied " }
    if rule.decides(rules, wake) { lines.push("{side}by rule line {at + 1}: {rule.written()}") }
  }

  for at, rule in rules {
    lacking = rule.lacking(wake).join(", ")
    if lacking != "" {
      lines.push("undecided for rule line {at + 1}: the wake lacks {lacking}")
    }
  }

  lines
}

fn wakes_counted(count: Int) -> Text {
  if count == 1 { "1 wake" } else { "{count} wakes" }
}

fn expected_result(rules: [ModelRule], wakes: [ModelWake]) -> CommandResult {
  if rules.find_where(rule => rule.condition.depth() > 100) is some(at) {
    message = "in the condition, the filter is nested more than 100 deep"
    return CommandResult { exit_code: 2, stderr: "wake-audit: rules: line {at + 1}: {message}\n" }
  }

  var verdicts = "", blocked = List<Text>(), idle = List<Text>()
  for at, wake in wakes {
    label = "trace line {at + 2}: {wake.written()}\n"
    verdicts.add(if is_allowed(rules, wake) { "  allowed  {label}" } else { "  denied   {label}" })
    for line in explanation(rules, wake) { verdicts.add("           {line}\n") }
    if not is_allowed(rules, wake) { blocked.push("  {label}") }
  }

  for at, rule in rules {
    if wakes.any(wake => rule.decides(rules, wake)) { continue }
    matched = wakes.count(wake => rule.matches(wake))
    undecided = wakes.count(wake => not rule.lacking(wake).is_empty())
    var entry = "  rule line {at + 1}: {rule.written()}\n    matched {wakes_counted(matched)}"
    if matched > 0 { entry.add(", but gave way to more specific rules") }
    if undecided > 0 { entry.add("; undecided for {wakes_counted(undecided)}") }
    idle.push("{entry}\n")
  }

  CommandResult {
    exit_code: if blocked.is_empty() { 0 } else { 1 },
    stdout: "Verdicts: {wakes_counted(wakes.size)}\n{verdicts}\n"
      + "Wakes that the policy would have blocked: {blocked.size}\n{blocked.join("")}\n"
      + "Rules that never decided a wake: {idle.size}\n{idle.join("")}",
  }
}

test "the report and the exit code are the model's" (rules: List<ModelRule>, wakes: List<ModelWake>)
    with scenarios {
  rule_text = rules.map(rule => rule.written()).join("\n")
  trace_text = "fields lid, power, dock\n" + wakes.map(wake => wake.written()).join("\n")
  files = [("rules", rule_text.bytes), ("trace", trace_text.bytes)]
  scenarios.run(main.main, autostart: false, files: files, () => {
    expect run_command("rules trace") == expected_result(rules, wakes)
  })
}
