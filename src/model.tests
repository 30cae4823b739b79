// Compares the whole command with a slow model of SPEC.md, which calls none of the program's code.
// The world is small, so that rules often match and tie.
import server/scenarios { CommandResult, run_command }
import ./command/machine { expect_audit, refused, with_files }
import ./model_layouts { Fillers, Layout, Spacing, Style, line_number, printed }
import ./model_values { Comparison, Value, compared }

// The first three are always true or false, and the last two can hold a value of any kind.
type Field = lid | power | dock | charge | mode
type Source = alarm | usb

type Operand = field(Field) | value(Value)
type Values = List<Value> where it.size <= 4

type Condition =
  | always
  | equals(Field, Bool)
  | alone(Field)
  | is_null(Field)
  | compares(Operand, Comparison, Operand)
  | listed(Field, Values)
  | negated(Condition)
  | both(Condition, Condition)
  | either(Condition, Condition)

// With `is_respelled`, the same sources are written another way.
data ModelRule {
  condition: Condition,
  allows_alarm: Bool,
  allows_usb: Bool,
  is_respelled: Bool = false,
  style: Style = Style {},
  layout: Layout = Layout {},
}

// With `has_nulls`, the fields that the wake lacks are written as nulls.
data ModelWake {
  source: Source,
  lid: Bool? = none,
  power: Bool? = none,
  dock: Bool? = none,
  charge: Value? = none,
  mode: Value? = none,
  has_nulls: Bool = false,
  layout: Layout = Layout {},
}

// The two files. `header` is the layout of the trace's declaration, and `footer` ends both files.
data World {
  rules: List<ModelRule>,
  wakes: List<ModelWake>,
  undeclared: Field? = none,
  header: Layout = Layout {},
  footer: Fillers = [],
}

fn truth(is_true: Bool) -> Value {
  if is_true { :yes } else { :no }
}

fn ModelWake.reading(self, field: Field) -> Value? {
  match field {
    :lid => @lid.map(truth)
    :power => @power.map(truth)
    :dock => @dock.map(truth)
    :charge => @charge
    :mode => @mode
  }
}

fn ModelWake.written(self) -> Text {
  var line = "0:00 {@source.name}"
  for field in Field.all {
    if @reading(field) is some(value) {
      line.add(" {field.name}={value.in_trace()}")
    } else if @has_nulls {
      line.add(" {field.name}=null")
    }
  }

  line
}

fn Operand.written(self, style: Style, ignores_case: Bool = false) -> Text {
  match self {
    :field(field) => field.name
    :value(value) if value.kind is :text and not ignores_case => value.in_rule()
    :value(value) => style.cased(value.in_rule())
  }
}

fn Operand.mentions(self) -> List<Field> {
  if self is :field(field) { [field] } else { [] }
}

fn Operand.value_in(self, wake: ModelWake) -> Value {
  match self {
    :field(field) => wake.reading(field) else panic("the model looks for lacking fields first")
    :value(value) => value
  }
}

fn Condition.written(self, style: Style) -> Text {
  (gap, space) = (style.spacing.gap, style.spacing.space)
  match self {
    :always => style.cased("true")
    :equals(field, value) => field.name + style.cased("{gap}={gap}{value}")
    :alone(field) => field.name
    :is_null(field) => field.name + style.cased("{gap}={gap}null")
    :compares(left, comparison, right) => {
      is_word = comparison is :contains | :starts_with | :like
      sides = [left, right].map(side => side.written(style, ignores_case: is_word))
      around = if is_word { space } else { gap }
      sides.join(style.cased("{around}{comparison.symbol}{around}"))
    }
    :listed(field, values) => {
      items = values.map(value => Operand.value(value).written(style)).join(",{gap}")
      field.name + style.cased("{space}in{gap}") + style.bracketed(items)
    }
    :negated(inner) => style.cased("not{gap}") + inner.bracketed(style)
    :both(left, right) =>
      left.bracketed(style) + style.cased("{gap}and{gap}") + right.bracketed(style)
    :either(left, right) =>
      left.bracketed(style) + style.cased("{gap}or{gap}") + right.bracketed(style)
  }
}

fn Condition.bracketed(self, style: Style) -> Text { style.bracketed(@written(style)) }

fn Condition.mentions(self) -> List<Field> {
  match self {
    :always => []
    :equals(field, _) | :alone(field) | :is_null(field) | :listed(field, _) => [field]
    :compares(left, _, right) => left.mentions() + right.mentions()
    :negated(inner) => inner.mentions()
    :both(left, right) | :either(left, right) => left.mentions() + right.mentions()
  }
}

// Counts each `not` and each parenthesis around the deepest part, as `written` writes them.
fn Condition.depth(self) -> Int {
  match self {
    :always | :equals(_, _) | :alone(_) | :is_null(_) | :compares(_, _, _) | :listed(_, _) => 0
    :negated(inner) => 2 + inner.depth()
    :both(left, right) | :either(left, right) => 1 + max(left.depth(), right.depth())
  }
}

// Returns why the first value that a rule can't have is refused.
fn Condition.flaw(self) -> Text? {
  match self {
    :always | :equals(_, _) | :alone(_) | :is_null(_) | :listed(_, _) => none
    :compares(left, comparison, right) => left.flaw(comparison) else right.flaw(comparison)
    :negated(inner) => inner.flaw()
    :both(left, right) | :either(left, right) => left.flaw() else right.flaw()
  }
}

fn Operand.flaw(self, comparison: Comparison) -> Text? {
  :value(value) = self else return none
  if comparison is :less | :at_most | :greater | :at_least and not value.can_be_ordered() {
    return "amounts have to be recorded as numbers. The text `{value.spelling}` can't be ordered, "
      + "since it isn't a clock time such as 22:00"
  }

  none
}

// Returns none if the answer depends on values that can't be compared.
fn Condition.holds(self, wake: ModelWake) -> Bool? {
  match self {
    :always => true
    :equals(field, value) => has_value(wake, field, truth(value))
    :alone(field) => has_value(wake, field, :yes)
    :is_null(_) => false
    :compares(left, comparison, right) =>
      compared(left.value_in(wake), comparison, right.value_in(wake))
    :listed(field, values) => settled_by(true, values.map(value => has_value(wake, field, value)))
    :negated(inner) => not (try inner.holds(wake))
    :both(left, right) => settled_by(false, [left.holds(wake), right.holds(wake)])
    :either(left, right) => settled_by(true, [left.holds(wake), right.holds(wake)])
  }
}

fn has_value(wake: ModelWake, field: Field, value: Value) -> Bool? {
  compared(Operand.field(field).value_in(wake), :equal, value)
}

// One true part settles an `or`, and one false part an `and`, whatever the others are.
fn settled_by(answer: Bool, parts: [Bool?]) -> Bool? {
  if parts.has(answer) { answer } else if parts.has(none) { none } else { not answer }
}

table written_sources(allows_alarm: Bool, allows_usb: Bool) -> Str {
  true  | true  => "any"
  true  | false => "power_button, alarm"
  false | true  => "usb"
  false | false => "none"
}

table respelled_sources(allows_alarm: Bool, allows_usb: Bool) -> Str {
  true  | true  => "ANY"
  true  | false => "alarm,'power_button', alarm"
  false | true  => "\"usb\", usb"
  false | false => "None"
}

fn ModelRule.written(self) -> Text {
  condition = @condition.written(@style)
  if @is_respelled {
    return "{condition}->{respelled_sources(@allows_alarm, @allows_usb)}"
  }

  "{condition} -> {written_sources(@allows_alarm, @allows_usb)}"
}

fn ModelRule.specificity(self) -> Int { Field.all.count(field => @condition.mentions().has(field)) }

fn ModelRule.allows(self, wake: ModelWake) -> Bool {
  if wake.source is :alarm { @allows_alarm } else { @allows_usb }
}

fn ModelRule.lacking(self, wake: ModelWake) -> List<Str> {
  var names = List<Str>()
  for field in @condition.mentions() {
    if wake.reading(field) is none and not names.has(field.name) { names.push(field.name) }
  }

  names
}

fn ModelRule.matches(self, wake: ModelWake) -> Bool {
  @lacking(wake).is_empty() and @condition.holds(wake) == true
}

fn ModelRule.why_undecided(self, wake: ModelWake) -> Text? {
  if not @lacking(wake).is_empty() { return "the wake lacks {@lacking(wake).join(", ")}" }
  if @condition.holds(wake) is none { return "it compares values of different types" }
  none
}

fn ModelRule.decides(self, rules: [ModelRule], wake: ModelWake) -> Bool {
  @matches(wake)
    and not rules.any(other => other.matches(wake) and other.specificity() > @specificity())
}

fn is_allowed(rules: [ModelRule], wake: ModelWake) -> Bool {
  deciders = rules.filter(rule => rule.decides(rules, wake))
  not deciders.is_empty() and deciders.all(rule => rule.allows(wake))
}

fn World.declared(self) -> Text {
  Field.all.filter(field => field != @undeclared).map(field => field.name).join(", ")
}

fn World.file(self, lines: [Text]) -> Text {
  lines.join("\n") + @footer.map(filler => "\n{filler.text}").join("")
}

fn World.rule_file(self) -> Text {
  @file(@rules.map(rule => rule.layout.written(rule.written())))
}

fn World.trace_file(self) -> Text {
  @file(
    [@header.written("fields {@declared()}")]
      + @wakes.map(wake => wake.layout.written(wake.written()))
  ) + "\n"
}

fn World.rule_line(self, at: Size) -> Int { line_number(@rules[..at + 1].map(rule => rule.layout)) }

fn World.wake_line(self, at: Size) -> Int {
  line_number([@header] + @wakes[..at + 1].map(wake => wake.layout))
}

fn World.rule_label(self, at: Size) -> Text {
  "rule line {@rule_line(at)}: {printed(@rules[at].layout.shown(@rules[at].written()))}"
}

fn World.explanation(self, wake: ModelWake) -> List<Text> {
  deciders = @rules.filter(rule => rule.decides(@rules, wake))
  is_conflict = deciders.any(a => deciders.any(b => a.allows(wake) != b.allows(wake)))
  var lines = List<Text>()
  if deciders.is_empty() { lines.push("no rule matches") }
  if is_conflict { lines.push("equally specific rules disagree:") }

  for at, rule in @rules {
    side = if not is_conflict { "" } else if rule.allows(wake) { "  allowed " } else { "  denied " }
    if rule.decides(@rules, wake) { lines.push("{side}by {@rule_label(at)}") }
  }

  for at, rule in @rules {
    if rule.why_undecided(wake) is some(why) {
      lines.push("undecided for rule line {@rule_line(at)}: {why}")
    }
  }

  lines
}

// Returns the first mistake in the trace, or else in the rules.
fn World.refusal(self) -> Text? { @trace_refusal() else @rule_refusal() }

fn World.trace_refusal(self) -> Text? {
  for at, wake in @wakes {
    if @undeclared is some(field) and (wake.has_nulls or wake.reading(field) is not none) {
      return "trace: line {@wake_line(at)}: the field `{field.name}` isn't declared"
    }
  }

  none
}

fn World.rule_refusal(self) -> Text? {
  for at, rule in @rules {
    place = "rules: line {@rule_line(at)}"
    if rule.condition.depth() > 100 {
      return "{place}: in the condition, the filter is nested more than 100 deep"
    }

    if @undeclared is some(field) and rule.condition.mentions().has(field) {
      return "{place}: `{field.name}` isn't one of the trace's fields ({@declared()}). "
        + "If it's a value, put it in quotes"
    }

    if rule.condition.flaw() is some(message) { return "{place}: {message}" }
  }

  none
}

fn wakes_counted(count: Int) -> Text {
  if count == 1 { "1 wake" } else { "{count} wakes" }
}

fn World.wake_label(self, at: Size) -> Text {
  "trace line {@wake_line(at)}: {@wakes[at].layout.shown(@wakes[at].written())}"
}

fn World.idle_entry(self, at: Size) -> Text {
  matched = @wakes.count(wake => @rules[at].matches(wake))
  var entry = "  {@rule_label(at)}\n    matched {wakes_counted(matched)}"
  if matched > 0 { entry.add(", but gave way to more specific rules") }
  "{entry}{@undecided_ending(at)}\n"
}

// Counts the notes that the usual audit has for the rule.
fn World.undecided_ending(self, at: Size) -> Text {
  undecided = @wakes.count(wake => @rules[at].why_undecided(wake) is not none)
  if undecided == 0 { "" } else { "; undecided for {wakes_counted(undecided)}" }
}

fn World.expected_result(self) -> CommandResult {
  if @refusal() is some(message) { return refused(message) }

  World { rules, wakes, .. } = self
  var verdicts = "", blocked = List<Text>(), idle = List<Text>()
  for at, wake in wakes {
    label = "{@wake_label(at)}\n"
    verdicts.add(if is_allowed(rules, wake) { "  allowed  {label}" } else { "  denied   {label}" })
    for line in @explanation(wake) { verdicts.add("           {line}\n") }
    if not is_allowed(rules, wake) { blocked.push("  {label}") }
  }

  for at, rule in rules {
    if wakes.any(wake => rule.decides(rules, wake)) { continue }
    idle.push(@idle_entry(at))
  }

  CommandResult {
    exit_code: if blocked.is_empty() { 0 } else { 1 },
    stdout: "Verdicts: {wakes_counted(wakes.size)}\n{verdicts}\n"
      + "Wakes that the policy would have blocked: {blocked.size}\n{blocked.join("")}\n"
      + "Rules that never decided a wake: {idle.size}\n{idle.join("")}",
  }
}

fn flawless(rules: [ModelRule]) -> List<ModelRule> {
  rules.filter(rule => rule.condition.flaw() is none)
}

// Most long lists of generated rules have one that's refused, so the rest are tried by themselves.
fn expect_as_model(world: World) {
  rules = flawless(world.rules)
  if rules.size < world.rules.size { expect_as_model(World { ..world, rules }) }

  expect_audit(world.rule_file(), world.trace_file(), world.expected_result())
}

test "the report and the exit code are the model's" (
  rules: List<ModelRule>,
  wakes: List<ModelWake>,
  header: Layout,
  footer: Fillers,
) with scenarios {
  set_time_limit(120s)
  expect_as_model(World { rules, wakes, header, footer })
}

test "the first rule that names an undeclared field is refused" (
  rules: List<ModelRule>,
  undeclared: Field,
) with scenarios {
  set_time_limit(120s)
  expect_as_model(World { rules, wakes: [ModelWake { source: :usb }], undeclared })
}

test "a wake with an undeclared field is refused before any rule is" (
  world: World,
  undeclared: Field,
) with scenarios {
  set_time_limit(120s)
  expect_as_model(World { ..world, undeclared })
}

// Returns the result if the recorder died when it had only written `written`.
fn World.result_after_crash(self, written: Str) -> CommandResult {
  ended_lines = written.count("\n")
  (_, rest) = written.cut_last('\n')
  if rest is none or not (rest else "").is_blank() {
    return refused(
      "trace: line {ended_lines + 1}: this line may be cut short. If it's whole, it needs a line ending"
    )
  }

  if ended_lines < line_number([@header]) {
    return refused(
      "trace: line 1: expected the trace to begin with its fields, as in `fields lid, power`"
    )
  }

  var kept = @wakes.size
  while kept > 0 and @wake_line(kept - 1) > ended_lines { kept -= 1 }
  World { ..self, wakes: @wakes[..kept] }.expected_result()
}

test "a trace that's cut is refused, or gives the report on the wakes that were whole" (
  rules: List<ModelRule>,
  wakes: List<ModelWake>,
  header: Layout,
  footer: Fillers,
  lost: u16,
) with scenarios {
  set_time_limit(120s)
  world = World { rules: flawless(rules), wakes, header, footer }
  (rule_file, trace_file) = (world.rule_file(), world.trace_file())

  // Few cuts would fall at a line's end by chance, so the one before this cut is tried too.
  cut = trace_file.size - Int(lost) % (trace_file.size + 1)
  line_start = trace_file[..cut].find_last('\n').map(at => at + 1) else 0
  for written in [trace_file[..cut], trace_file[..line_start]] {
    expect_audit(rule_file, written, world.result_after_crash(written))
  }
}

table Damage   | bytes: [u8]  | message: Str {
  nul          | [0]          | "this line has the control character U+0000"
  escape       | [0x1b]       | "this line has the control character U+001B"
  last_control | [0xc2, 0x9f] | "this line has the control character U+009F"
  not_utf8     | [0xff]       | "this line isn't UTF-8"
}

// Puts each damage, if there is one, at the end of the line that has the same position.
fn damaged(file: Str, damages: [Damage?]) -> List<u8> {
  var lines = file.split('\n').map(line => copy line.bytes)
  for at, damage in damages.first_items(lines.size - 1) {
    if damage is some(kind) { lines[at].extend(kind.bytes) }
  }

  lines.join("\n".bytes)
}

fn first_damage(name: Str, file: Str, damages: [Damage?]) -> Text? {
  for at, damage in damages.first_items(file.count("\n")) {
    if damage is some(kind) { return "{name}: line {at + 1}: {kind.message}" }
  }

  none
}

test "a file's earliest damage is blamed before its other mistakes, and the trace is read first" (
  world: World,
  in_rules: List<Damage?>,
  in_trace: List<Damage?>,
) with scenarios {
  set_time_limit(120s)
  (rule_file, trace_file) = (world.rule_file() + "\n", world.trace_file())
  for trace_damage in [in_trace, []] {
    blamed = first_damage("trace", trace_file, trace_damage)
      else world.trace_refusal()
      else first_damage("rules", rule_file, in_rules)
    expected = blamed.map(message => refused(message)) else world.expected_result()
    expect_audit(damaged(rule_file, in_rules), damaged(trace_file, trace_damage), expected)
  }
}

fn allowing(condition: Condition) -> ModelRule {
  ModelRule { condition, allows_alarm: true, allows_usb: true }
}

fn wake_for_each_value() -> List<ModelWake> {
  Value.all.map(value => ModelWake { source: :usb, charge: value })
}

// Generated values are seldom of one kind, so the next tests try all of the pairs.
test "every comparison of two values is the model's" with scenarios {
  comparison = each(Comparison.all)
  rules = Value.all.map(value => allowing(:compares(:field(:charge), comparison, :value(value))))
  expect_as_model(World { rules, wakes: wake_for_each_value() })
}

test "every comparison of two fields is the model's" with scenarios {
  mode = each(Value.all)
  rules = Comparison.all.map(
    comparison => allowing(:compares(:field(:charge), comparison, :field(:mode)))
  )
  wakes = wake_for_each_value().map(wake => ModelWake { ..wake, mode })
  expect_as_model(World { rules, wakes })
}

test "a value on either side of any comparison is refused just as in the model" with scenarios {
  (value, field) = (Operand.value(each(Value.all)), Operand.field(:charge))
  (left, right) = each((value, field), (field, value))
  for comparison in Comparison.all {
    expect_as_model(World { rules: [allowing(:compares(left, comparison, right))], wakes: [] })
  }
}

test "every list of two values is the model's" with scenarios {
  first = each(Value.all)
  rules = Value.all.map(second => allowing(:listed(:charge, [first, second])))
  expect_as_model(World { rules, wakes: wake_for_each_value() })
}

// The rest of this file models `--against`. Both worlds have the same trace.
data Change { before: World, after: World }

fn ModelRule.is_same_as(self, other: ModelRule) -> Bool {
  style = Style { is_upper: true }
  @condition.written(style) == other.condition.written(style)
    and @allows_alarm == other.allows_alarm
    and @allows_usb == other.allows_usb
}

fn World.has_same(self, rule: ModelRule) -> Bool { @rules.any(other => other.is_same_as(rule)) }

fn World.decided_by(self, rule: ModelRule) -> List<ModelWake> {
  @wakes.filter(wake => rule.decides(@rules, wake))
}

fn Change.alters(self, wake: ModelWake) -> Bool {
  is_allowed(@before.rules, wake) != is_allowed(@after.rules, wake)
}

fn Change.counts(self, wakes: [ModelWake]) -> Text {
  before = wakes.count(wake => not is_allowed(@before.rules, wake))
  after = wakes.count(wake => not is_allowed(@after.rules, wake))
  "{wakes_counted(wakes.size)}, blocked {before} before and {after} after\n"
}

fn Change.source_lines(self) -> Text {
  var sources = List<Source>(), lines = ""
  for wake in @after.wakes { sources.push_unique(wake.source) }
  for changes in reverse 0..=@after.wakes.size {
    for source in sources {
      own = @after.wakes.filter(wake => wake.source == source)
      if own.count(wake => @alters(wake)) == changes {
        lines.add("  {source.name}: {@counts(own)}")
      }
    }
  }

  lines
}

fn Change.wake_entries(self, is_allowed_after: Bool) -> List<Text> {
  var entries = List<Text>()
  for at, wake in @after.wakes {
    if not @alters(wake) or is_allowed(@after.rules, wake) != is_allowed_after { continue }
    before = @before.explanation(wake).map(line => "      {line}\n").join("")
    after = @after.explanation(wake).map(line => "      {line}\n").join("")
    entries.push("  {@after.wake_label(at)}\n    before:\n{before}    after:\n{after}")
  }

  entries
}

fn Change.rule_entries(self, own: World, other: World) -> List<Text> {
  var entries = List<Text>()
  for at, rule in own.rules {
    if other.has_same(rule) { continue }
    decided = own.decided_by(rule)
    changed = decided.count(wake => @alters(wake))
    counts = "decided {wakes_counted(decided.size)}, of which {changed} changed verdict"
      + own.undecided_ending(at)
    entries.push(
      if decided.is_empty() { own.idle_entry(at) } else { "  {own.rule_label(at)}\n    {counts}\n" }
    )
  }

  entries
}

fn Change.kept_entries(self) -> List<Text> {
  var entries = List<Text>()
  for at, rule in @after.rules {
    had_decided = @before.has_same(rule) and not @before.decided_by(rule).is_empty()
    if had_decided and @after.decided_by(rule).is_empty() { entries.push(@after.idle_entry(at)) }
  }

  entries
}

fn section(heading: Str, entries: [Text]) -> Text {
  "\n{heading}: {entries.size}\n{entries.join("")}"
}

fn Change.expected_result(self) -> CommandResult {
  if @after.refusal() is some(message) { return refused(message) }
  if @before.rule_refusal() is some(message) { return refused("old.{message}") }

  CommandResult {
    exit_code: if @after.wakes.any(wake => @alters(wake)) { 1 } else { 0 },
    stdout: "Compared: {@counts(@after.wakes)}{@source_lines()}"
      + section("Newly blocked", @wake_entries(false))
      + section("Newly allowed", @wake_entries(true))
      + section("Rules removed", @rule_entries(@before, @after))
      + section("Rules added", @rule_entries(@after, @before))
      + section("Kept rules that no longer decide a wake", @kept_entries()),
  }
}

fn expect_compared_as_model(before: World, new_rules: [ModelRule]) {
  if (before.rules + new_rules).any(rule => rule.condition.flaw() is not none) {
    expect_compared_as_model(World { ..before, rules: flawless(before.rules) }, flawless(new_rules))
  }

  after = World { ..before, rules: new_rules }
  with_files(after.rule_file(), after.trace_file(), old_rules: before.rule_file().bytes, () => {
    expect run_command("--against old.rules rules trace")
      == Change { before, after }.expected_result()
  })
}

// The model works each verdict out many times over, so it's only given short lists.
type FewRules = List<ModelRule> where it.size <= 12
type FewWakes = List<ModelWake> where it.size <= 20
type FewSteps = List<Step> where it.size <= 8
type SimpleRules = List<SimpleRule> where it.size <= 12
type SimpleWakes = List<SimpleWake> where it.size <= 20

// Two unrelated files would seldom share a rule, so the new one is made by editing the old.
type Step =
  | insert(place: u8, ModelRule)
  | remove(place: u8)
  | exchange(first: u8, second: u8)
  | duplicate(from: u8, to: u8)
  | respell(place: u8, Layout)
  | restyle(place: u8, Style)
  | toggle_usb(place: u8)

fn Step.apply(self, edit rules: List<ModelRule>) {
  size = rules.size
  match self {
    :insert(place, rule) => rules.insert(Int(place) % (size + 1), rule)
    _ if size == 0 => {}
    :remove(place) => _ = rules.remove(Int(place) % size)
    :exchange(first, second) => rules.swap(Int(first) % size, Int(second) % size)
    :duplicate(from, to) => rules.insert(Int(to) % (size + 1), rules[Int(from) % size])
    :respell(place, layout) => {
      edit rule = rules[Int(place) % size]
      rule.is_respelled = not rule.is_respelled
      rule.layout = layout
    }
    :restyle(place, style) => rules[Int(place) % size].style = style
    :toggle_usb(place) => {
      edit rule = rules[Int(place) % size]
      rule.allows_usb = not rule.allows_usb
    }
  }
}

test "the comparison of an edited file with the original is the model's" (
  rules: FewRules,
  wakes: FewWakes,
  steps: FewSteps,
) with scenarios {
  set_time_limit(120s)
  var edited: List<ModelRule> = copy rules
  for step in steps { step.apply(edit edited) }
  expect_compared_as_model(World { rules, wakes }, edited)
}

test "tidying every rule shows none as removed or added" (
  rules: FewRules,
  style: Style,
  layout: Layout,
) with scenarios {
  set_time_limit(120s)
  before = World { rules: flawless(rules), wakes: [] }
  after = World { ..before, rules: before.rules.map(rule => ModelRule { ..rule, style, layout }) }
  if before.refusal() is none {
    expect Change { before, after }.expected_result().stdout
      .contains("removed: 0\n\nRules added: 0")
  }

  expect_compared_as_model(before, after.rules)
}

// Generated rules seldom differ in just a text's spacing or case, so this tries all such pairs.
test "a comparison of rules that differ in one text is the model's" with scenarios {
  comparison = each(Comparison.all)
  style = Style { spacing: each(Spacing.all), is_upper: each(false, true) }
  texts: List<Value> = [:closed, :capitalized, :spaced]
  rules = texts.map(text => allowing(:compares(:field(:charge), comparison, :value(text))))
  wakes = texts.map(text => ModelWake { source: :usb, charge: text })
  for old_rule in rules {
    for new_rule in rules {
      expect_compared_as_model(World { rules: [old_rule], wakes }, [
        ModelRule { ..new_rule, style },
      ])
    }
  }
}

test "a comparison blames an undeclared field in RULES before one in OLD" (
  old_rules: List<ModelRule>,
  new_rules: List<ModelRule>,
  undeclared: Field,
) with scenarios {
  set_time_limit(120s)
  before = World { rules: old_rules, wakes: [ModelWake { source: :usb }], undeclared }
  expect_compared_as_model(before, new_rules)
}

// Generated conditions seldom match a generated wake, so the next test has just two fields. A rule
// wants each to be true, false or anything.
data SimpleRule { lid: Bool?, power: Bool?, allows_alarm: Bool, allows_usb: Bool, place: Place }
data SimpleWake { source: Source, lid: Bool, power: Bool? }
type Place = only_before | only_after | in_both | moved

fn SimpleRule.in_full(self) -> ModelRule {
  var condition = Condition.always
  if @lid is some(value) { condition = :both(condition, :equals(:lid, value)) }
  if @power is some(value) { condition = :both(condition, :equals(:power, value)) }
  ModelRule { condition, allows_alarm: @allows_alarm, allows_usb: @allows_usb }
}

fn change_of(rules: [SimpleRule], simple_wakes: [SimpleWake]) -> Change {
  style = Style { spacing: :tight, is_upper: true }
  var old_rules = List<ModelRule>(), new_rules = List<ModelRule>()
  for rule in rules {
    if rule.place is not :only_after { old_rules.push(rule.in_full()) }
    match rule.place {
      :only_before => {}
      :only_after | :in_both => new_rules.push(rule.in_full())
      :moved => new_rules.insert(0, ModelRule { ..rule.in_full(), is_respelled: true, style })
    }
  }

  wakes =
    simple_wakes.map(wake => ModelWake { source: wake.source, lid: wake.lid, power: wake.power })
  Change { before: World { rules: old_rules, wakes }, after: World { rules: new_rules, wakes } }
}

test "the comparison of rules that often match and tie is the model's" (
  rules: SimpleRules,
  wakes: SimpleWakes,
) with scenarios {
  set_time_limit(120s)
  change = change_of(rules, wakes)
  expect_compared_as_model(change.before, change.after.rules)
}
