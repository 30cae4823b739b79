// Checks the report of `--against`, or the refusal, against the model in comparisons.tests.
import server/scenarios { run_command }
import ../command/machine { with_files }
import ./audits { World }
import ./comparisons { Change }
import ./conditions { Condition }
import ./layouts { Layout, Spacing, Style }
import ./rules { ModelRule, allowing, flawless }
import ./values { Operator, Value }
import ./wakes { Field, ModelWake, Source }

fn expect_compared_as_model(before: World, new_rules: [ModelRule]) {
  if (before.rules + new_rules).any(rule => rule.condition.flaw() is not none) {
    expect_compared_as_model(World { ..before, rules: flawless(before.rules) }, flawless(new_rules))
  }

  after = World { ..before, rules: new_rules }
  with_files(after.rule_file(), after.trace_file(), old_rules: before.rule_file().bytes, () => {
    expect run_command("--against old.rules rules trace")
      == Change { before, after }.expected_result()
  })
}

// The model works each verdict out many times over, so it's only given short lists.
type FewRules = List<ModelRule> where it.size <= 12
type FewWakes = List<ModelWake> where it.size <= 20
type FewSteps = List<Step> where it.size <= 8
type SimpleRules = List<SimpleRule> where it.size <= 12
type SimpleWakes = List<SimpleWake> where it.size <= 20

// Two unrelated files would seldom share a rule, so the new one is made by editing the old.
type Step =
  | insert(place: u8, ModelRule)
  | remove(place: u8)
  | exchange(first: u8, second: u8)
  | duplicate(from: u8, to: u8)
  | respell(place: u8, Layout)
  | restyle(place: u8, Style)
  | toggle_usb(place: u8)

fn Step.apply(self, edit rules: List<ModelRule>) {
  size = rules.size
  match self {
    :insert(place, rule) => rules.insert(Int(place) % (size + 1), rule)
    _ if size == 0 => {}
    :remove(place) => _ = rules.remove(Int(place) % size)
    :exchange(first, second) => rules.swap(Int(first) % size, Int(second) % size)
    :duplicate(from, to) => rules.insert(Int(to) % (size + 1), rules[Int(from) % size])
    :respell(place, layout) => {
      edit rule = rules[Int(place) % size]
      rule.is_respelled = not rule.is_respelled
      rule.layout = layout
    }
    :restyle(place, style) => rules[Int(place) % size].style = style
    :toggle_usb(place) => {
      edit rule = rules[Int(place) % size]
      rule.allows_usb = not rule.allows_usb
    }
  }
}

test "the comparison of an edited file with the original is the model's" (
  rules: FewRules,
  wakes: FewWakes,
  steps: FewSteps,
) with scenarios {
  set_time_limit(120s)
  var edited: List<ModelRule> = copy rules
  for step in steps { step.apply(edit edited) }
  expect_compared_as_model(World { rules, wakes }, edited)
}

test "tidying every rule shows none as removed or added" (
  rules: FewRules,
  style: Style,
  layout: Layout,
) with scenarios {
  set_time_limit(120s)
  before = World { rules: flawless(rules), wakes: [] }
  after = World { ..before, rules: before.rules.map(rule => ModelRule { ..rule, style, layout }) }
  if before.refusal() is none {
    expect Change { before, after }.expected_result().stdout
      .contains("removed: 0\n\nRules added: 0")
  }

  expect_compared_as_model(before, after.rules)
}

// Generated rules seldom differ in just a text's spacing or case, so this tries all such pairs.
test "a comparison of rules that differ in one text is the model's" with scenarios {
  operator = each(Operator.all)
  style = Style { spacing: each(Spacing.all), is_upper: each(false, true) }
  texts: List<Value> = [:closed, :capitalized, :spaced]
  rules = texts.map(text => allowing(:compares(:field(:charge), operator, :value(text))))
  wakes = texts.map(text => ModelWake { source: :usb, charge: text })
  for old_rule in rules {
    for new_rule in rules {
      expect_compared_as_model(World { rules: [old_rule], wakes }, [
        ModelRule { ..new_rule, style },
      ])
    }
  }
}

test "a comparison blames an undeclared field in RULES before one in OLD" (
  old_rules: List<ModelRule>,
  new_rules: List<ModelRule>,
  undeclared: Field,
) with scenarios {
  set_time_limit(120s)
  before = World { rules: old_rules, wakes: [ModelWake { source: :usb }], undeclared }
  expect_compared_as_model(before, new_rules)
}

// Generated conditions seldom match a generated wake, so the next test has just two fields. A rule
// wants each to be true, false or anything.
data SimpleRule { lid: Bool?, power: Bool?, allows_alarm: Bool, allows_usb: Bool, place: Place }
data SimpleWake { source: Source, lid: Bool, power: Bool? }
type Place = only_before | only_after | in_both | moved

fn SimpleRule.in_full(self) -> ModelRule {
  var condition = Condition.always
  if @lid is some(value) { condition = :both(condition, :equals(:lid, value)) }
  if @power is some(value) { condition = :both(condition, :equals(:power, value)) }
  ModelRule { condition, allows_alarm: @allows_alarm, allows_usb: @allows_usb }
}

fn change_of(rules: [SimpleRule], simple_wakes: [SimpleWake]) -> Change {
  style = Style { spacing: :tight, is_upper: true }
  var old_rules = List<ModelRule>(), new_rules = List<ModelRule>()
  for rule in rules {
    if rule.place is not :only_after { old_rules.push(rule.in_full()) }
    match rule.place {
      :only_before => {}
      :only_after | :in_both => new_rules.push(rule.in_full())
      :moved => new_rules.insert(0, ModelRule { ..rule.in_full(), is_respelled: true, style })
    }
  }

  wakes =
    simple_wakes.map(wake => ModelWake { source: wake.source, lid: wake.lid, power: wake.power })
  Change { before: World { rules: old_rules, wakes }, after: World { rules: new_rules, wakes } }
}

test "the comparison of rules that often match and tie is the model's" (
  rules: SimpleRules,
  wakes: SimpleWakes,
) with scenarios {
  set_time_limit(120s)
  change = change_of(rules, wakes)
  expect_compared_as_model(change.before, change.after.rules)
}
