// A wake-permission rule, and the file that holds one on each line:
//
//   lid = "closed" and power = "battery" -> power_button, alarm
pub module

import filters { Filter }
import syntax { Line, Mistake }
import ./conditions

pub type Sources = any_source | only(List<Text>)

// `text` is the line as it was written, and `fields` are those that the condition names.
pub type Rule {
  pub readonly line: Int,
  pub readonly text: Text,
  pub readonly condition: Filter,
  pub readonly fields: Set<Text>,
  pub readonly sources: Sources,
}
  // Specificity, lacking fields and the refusal of an undeclared one all rest on this.
  claim every field: Text { @fields.has(field) == conditions.names(@condition, field) }
  claim conditions.is_plain(@condition)

const arrow = "->"

pub fn Rule.specificity(self) -> Size { @fields.size }

pub fn Rule.allows(self, source: Str) -> Bool {
  match @sources {
    :any_source => true
    :only(names) => names.has(source)
  }
}

// Reads a rule file for a trace that has the `declared` fields.
pub fn parse(file: [u8], declared: Set<Text>) -> List<Rule> fails Mistake {
  // No rule that names an undeclared field is ever loaded.
  claim if succeeds {
    every rule in result {
      every field in rule.fields { declared.has(field) }
    }
  }

  var rules = List<Rule>()
  for line in syntax.lines(file) {
    rule = parse_rule(line)
    for field in rule.fields {
      if not declared.has(field) { fail line.mistake(undeclared_message(field, declared)) }
    }

    rules.push(rule)
  }

  rules
}

fn undeclared_message(field: Str, declared: Set<Text>) -> Text {
  names = declared.keys().join(", ")
  "`{field}` isn't one of the trace's fields ({names}). If it's a value, put it in quotes"
}

fn parse_rule(line: Line) -> Rule {
  at = find_arrow(line.text) else fail line.mistake(
    "expected `condition {arrow} sources`, with the arrow outside any quotes"
  )
  written = filters.parse(line.text[..at]) catch e {
    fail line.mistake("in the condition, {e.public_message()}")
  }

  condition = conditions.expand_mixed_lists(written)
  fields = conditions.named_fields(condition)
    else fail line.mistake("a condition can only name plain state fields, with no `.` or `^`")
  sources = parse_sources(Line { ..line, text: line.text[at + arrow.size..] })
  Rule { line: line.number, text: line.text.trim(), condition, fields, sources }
}

// Finds the first arrow that's outside the condition's quoted texts and backticked names.
fn find_arrow(text: Str) -> Size? {
  var open_quote: u8? = none, is_escaped = false
  for at, byte in text.bytes {
    if open_quote is some(quote) {
      if byte == quote and not is_escaped { open_quote = none }
      is_escaped = byte == '\\' and not is_escaped
    } else if byte is '"' | '\'' | '`' {
      open_quote = byte
    } else if text.bytes[at..].starts_with(arrow) {
      return at
    }
  }

  none
}

fn parse_sources(after_arrow: Line) -> Sources {
  var reader = after_arrow.reader()
  words = reader.word_list("a wake source, `any` or `none`")
  if words is [word] and word.is_keyword("any") { return :any_source }
  if words is [word] and word.is_keyword("none") { return :only([]) }

  if words.any(word => word.is_keyword("any") or word.is_keyword("none")) {
    fail after_arrow.mistake("`any` and `none` can't be listed with other sources")
  }

  :only(words.map(word => word.text))
}
