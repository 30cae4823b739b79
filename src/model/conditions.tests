// The model's conditions: how they're written, which are refused, and what they say of a wake.
import ./layouts { Style }
import ./values { Operator, Value, compared }
import ./wakes { Field, ModelWake, truth }

pub type Operand = field(Field) | value(Value)
pub type Values = List<Value> where it.size <= 4

pub type Condition =
  | always
  | equals(Field, Bool)
  | alone(Field)
  | is_null(Field)
  | compares(Operand, Operator, Operand)
  | listed(Field, Values)
  | negated(Condition)
  | both(Condition, Condition)
  | either(Condition, Condition)

fn Operand.written(self, style: Style, ignores_case: Bool = false) -> Text {
  match self {
    :field(field) => field.name
    :value(value) if value.kind is :text and not ignores_case => value.in_rule()
    :value(value) => style.cased(value.in_rule())
  }
}

fn Operand.mentions(self) -> List<Field> {
  if self is :field(field) { [field] } else { [] }
}

fn Operand.value_in(self, wake: ModelWake) -> Value {
  match self {
    :field(field) => wake.reading(field) else panic("the model looks for lacking fields first")
    :value(value) => value
  }
}

pub fn Condition.written(self, style: Style) -> Text {
  (gap, space) = (style.spacing.gap, style.spacing.space)
  match self {
    :always => style.cased("true")
    :equals(field, value) => field.name + style.cased("{gap}={gap}{value}")
    :alone(field) => field.name
    :is_null(field) => field.name + style.cased("{gap}={gap}null")
    :compares(left, operator, right) => {
      is_word = operator is :contains | :starts_with | :like
      sides = [left, right].map(side => side.written(style, ignores_case: is_word))
      around = if is_word { space } else { gap }
      sides.join(style.cased("{around}{operator.symbol}{around}"))
    }
    :listed(field, values) => {
      items = values.map(value => Operand.value(value).written(style)).join(",{gap}")
      field.name + style.cased("{space}in{gap}") + style.bracketed(items)
    }
    :negated(inner) => style.cased("not{gap}") + inner.bracketed(style)
    :both(left, right) =>
      left.bracketed(style) + style.cased("{gap}and{gap}") + right.bracketed(style)
    :either(left, right) =>
      left.bracketed(style) + style.cased("{gap}or{gap}") + right.bracketed(style)
  }
}

fn Condition.bracketed(self, style: Style) -> Text { style.bracketed(@written(style)) }

pub fn Condition.mentions(self) -> List<Field> {
  match self {
    :always => []
    :equals(field, _) | :alone(field) | :is_null(field) | :listed(field, _) => [field]
    :compares(left, _, right) => left.mentions() + right.mentions()
    :negated(inner) => inner.mentions()
    :both(left, right) | :either(left, right) => left.mentions() + right.mentions()
  }
}

// Counts each `not` and each parenthesis around the deepest part, as `written` writes them.
pub fn Condition.depth(self) -> Int {
  match self {
    :always | :equals(_, _) | :alone(_) | :is_null(_) | :compares(_, _, _) | :listed(_, _) => 0
    :negated(inner) => 2 + inner.depth()
    :both(left, right) | :either(left, right) => 1 + max(left.depth(), right.depth())
  }
}

// Returns why the first value that a rule can't have is refused.
pub fn Condition.flaw(self) -> Text? {
  match self {
    :always | :equals(_, _) | :alone(_) | :is_null(_) | :listed(_, _) => none
    :compares(left, operator, right) => left.flaw(operator) else right.flaw(operator)
    :negated(inner) => inner.flaw()
    :both(left, right) | :either(left, right) => left.flaw() else right.flaw()
  }
}

fn Operand.flaw(self, operator: Operator) -> Text? {
  :value(value) = self else return none
  if operator is :less | :at_most | :greater | :at_least and not value.can_be_ordered() {
    return "amounts have to be recorded as numbers. The text `{value.spelling}` can't be ordered, "
      + "since it isn't a clock time such as 22:00"
  }

  none
}

// Returns none if the answer depends on values that can't be compared.
pub fn Condition.holds(self, wake: ModelWake) -> Bool? {
  match self {
    :always => true
    :equals(field, value) => has_value(wake, field, truth(value))
    :alone(field) => has_value(wake, field, :yes)
    :is_null(_) => false
    :compares(left, operator, right) =>
      compared(left.value_in(wake), operator, right.value_in(wake))
    :listed(field, values) => settled_by(true, values.map(value => has_value(wake, field, value)))
    :negated(inner) => not (try inner.holds(wake))
    :both(left, right) => settled_by(false, [left.holds(wake), right.holds(wake)])
    :either(left, right) => settled_by(true, [left.holds(wake), right.holds(wake)])
  }
}

fn has_value(wake: ModelWake, field: Field, value: Value) -> Bool? {
  compared(Operand.field(field).value_in(wake), :equal, value)
}

// One true part settles an `or`, and one false part an `and`, whatever the others are.
fn settled_by(answer: Bool, parts: [Bool?]) -> Bool? {
  if parts.has(answer) { answer } else if parts.has(none) { none } else { not answer }
}
