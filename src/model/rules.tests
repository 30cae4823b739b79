// The model's rules, and how they decide a wake.
import ./conditions { Condition }
import ./layouts { Layout, Style }
import ./wakes { Field, ModelWake }

// With `is_respelled`, the same sources are written another way.
pub data ModelRule {
  condition: Condition,
  allows_alarm: Bool,
  allows_usb: Bool,
  is_respelled: Bool = false,
  style: Style = Style {},
  layout: Layout = Layout {},
}

pub fn allowing(condition: Condition) -> ModelRule {
  ModelRule { condition, allows_alarm: true, allows_usb: true }
}

pub fn flawless(rules: [ModelRule]) -> List<ModelRule> {
  rules.filter(rule => rule.condition.flaw() is none)
}

table written_sources(allows_alarm: Bool, allows_usb: Bool) -> Str {
  true  | true  => "any"
  true  | false => "power_button, alarm"
  false | true  => "usb"
  false | false => "none"
}

table respelled_sources(allows_alarm: Bool, allows_usb: Bool) -> Str {
  true  | true  => "ANY"
  true  | false => "alarm,'power_button', alarm"
  false | true  => "\"usb\", usb"
  false | false => "None"
}

pub fn ModelRule.written(self) -> Text {
  condition = @condition.written(@style)
  if @is_respelled {
    return "{condition}->{respelled_sources(@allows_alarm, @allows_usb)}"
  }

  "{condition} -> {written_sources(@allows_alarm, @allows_usb)}"
}

fn ModelRule.specificity(self) -> Int { Field.all.count(field => @condition.mentions().has(field)) }

pub fn ModelRule.allows(self, wake: ModelWake) -> Bool {
  if wake.source is :alarm { @allows_alarm } else { @allows_usb }
}

fn ModelRule.lacking(self, wake: ModelWake) -> List<Str> {
  var names = List<Str>()
  for field in @condition.mentions() {
    if wake.reading(field) is none and not names.has(field.name) { names.push(field.name) }
  }

  names
}

pub fn ModelRule.matches(self, wake: ModelWake) -> Bool {
  @lacking(wake).is_empty() and @condition.holds(wake) == true
}

pub fn ModelRule.why_undecided(self, wake: ModelWake) -> Text? {
  if not @lacking(wake).is_empty() { return "the wake lacks {@lacking(wake).join(", ")}" }
  if @condition.holds(wake) is none { return "it compares values of different types" }
  none
}

pub fn ModelRule.decides(self, rules: [ModelRule], wake: ModelWake) -> Bool {
  @matches(wake)
    and not rules.any(other => other.matches(wake) and other.specificity() > @specificity())
}

pub fn is_allowed(rules: [ModelRule], wake: ModelWake) -> Bool {
  deciders = rules.filter(rule => rule.decides(rules, wake))
  not deciders.is_empty() and deciders.all(rule => rule.allows(wake))
}
