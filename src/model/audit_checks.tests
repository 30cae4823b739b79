// Checks the usual report, or the refusal, against the model in audits.tests.
import server/scenarios
import ../command/machine { expect_audit, refused }
import ./audits { World }
import ./conditions { Operand }
import ./layouts { Fillers, Layout }
import ./rules { ModelRule, allowing, flawless }
import ./values { Operator, Value }
import ./wakes { Field, ModelWake }

// Most long lists of generated rules have one that's refused, so the rest are tried by themselves.
fn expect_as_model(world: World) {
  rules = flawless(world.rules)
  if rules.size < world.rules.size { expect_as_model(World { ..world, rules }) }

  expect_audit(world.rule_file(), world.trace_file(), world.expected_result())
}

test "the report and the exit code are the model's" (
  rules: List<ModelRule>,
  wakes: List<ModelWake>,
  header: Layout,
  footer: Fillers,
) with scenarios {
  set_time_limit(120s)
  expect_as_model(World { rules, wakes, header, footer })
}

test "the first rule that names an undeclared field is refused" (
  rules: List<ModelRule>,
  undeclared: Field,
) with scenarios {
  set_time_limit(120s)
  expect_as_model(World { rules, wakes: [ModelWake { source: :usb }], undeclared })
}

test "a wake with an undeclared field is refused before any rule is" (
  world: World,
  undeclared: Field,
) with scenarios {
  set_time_limit(120s)
  expect_as_model(World { ..world, undeclared })
}

test "a trace that's cut is refused, or gives the report on the wakes that were whole" (
  rules: List<ModelRule>,
  wakes: List<ModelWake>,
  header: Layout,
  footer: Fillers,
  lost: u16,
) with scenarios {
  set_time_limit(120s)
  world = World { rules: flawless(rules), wakes, header, footer }
  (rule_file, trace_file) = (world.rule_file(), world.trace_file())

  // Few cuts would fall at a line's end by chance, so the one before this cut is tried too.
  cut = trace_file.size - Int(lost) % (trace_file.size + 1)
  line_start = trace_file[..cut].find_last('\n').map(at => at + 1) else 0
  for written in [trace_file[..cut], trace_file[..line_start]] {
    expect_audit(rule_file, written, world.result_after_crash(written))
  }
}

table Damage   | bytes: [u8]  | message: Str {
  nul          | [0]          | "this line has the control character U+0000"
  escape       | [0x1b]       | "this line has the control character U+001B"
  last_control | [0xc2, 0x9f] | "this line has the control character U+009F"
  not_utf8     | [0xff]       | "this line isn't UTF-8"
}

// Puts each damage, if there is one, at the end of the line that has the same position.
fn damaged(file: Str, damages: [Damage?]) -> List<u8> {
  var lines = file.split('\n').map(line => copy line.bytes)
  for at, damage in damages.first_items(lines.size - 1) {
    if damage is some(kind) { lines[at].extend(kind.bytes) }
  }

  lines.join("\n".bytes)
}

fn first_damage(name: Str, file: Str, damages: [Damage?]) -> Text? {
  for at, damage in damages.first_items(file.count("\n")) {
    if damage is some(kind) { return "{name}: line {at + 1}: {kind.message}" }
  }

  none
}

test "a file's earliest damage is blamed before its other mistakes, and the trace is read first" (
  world: World,
  in_rules: List<Damage?>,
  in_trace: List<Damage?>,
) with scenarios {
  set_time_limit(120s)
  (rule_file, trace_file) = (world.rule_file() + "\n", world.trace_file())
  for trace_damage in [in_trace, []] {
    blamed = first_damage("trace", trace_file, trace_damage)
      else world.trace_refusal()
      else first_damage("rules", rule_file, in_rules)
    expected = blamed.map(message => refused(message)) else world.expected_result()
    expect_audit(damaged(rule_file, in_rules), damaged(trace_file, trace_damage), expected)
  }
}

fn wake_for_each_value() -> List<ModelWake> {
  Value.all.map(value => ModelWake { source: :usb, charge: value })
}

// Generated values are seldom of one kind, so the next tests try all of the pairs.
test "every comparison of two values is the model's" with scenarios {
  operator = each(Operator.all)
  rules = Value.all.map(value => allowing(:compares(:field(:charge), operator, :value(value))))
  expect_as_model(World { rules, wakes: wake_for_each_value() })
}

test "every comparison of two fields is the model's" with scenarios {
  mode = each(Value.all)
  rules =
    Operator.all.map(operator => allowing(:compares(:field(:charge), operator, :field(:mode))))
  wakes = wake_for_each_value().map(wake => ModelWake { ..wake, mode })
  expect_as_model(World { rules, wakes })
}

test "a value on either side of any comparison is refused just as in the model" with scenarios {
  (value, field) = (Operand.value(each(Value.all)), Operand.field(:charge))
  (left, right) = each((value, field), (field, value))
  for operator in Operator.all {
    expect_as_model(World { rules: [allowing(:compares(left, operator, right))], wakes: [] })
  }
}

test "every list of two values is the model's" with scenarios {
  first = each(Value.all)
  rules = Value.all.map(second => allowing(:listed(:charge, [first, second])))
  expect_as_model(World { rules, wakes: wake_for_each_value() })
}
