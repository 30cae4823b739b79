// A wake-permission rule, and the file that holds one on each line:
//
//   lid = "closed" and power = "battery" -> power_button, alarm
pub module

import filters { Filter }
import syntax { Line, Mistake }
import syntax/numbers
import ./flaws
import ./mixed_lists
import ./quotes { arrow, find_arrow, with_vt_and_ff_as_spaces }
import ./sameness
import ./state_fields

pub type Sources = any_source | only(List<Text>)

// `text` is the line as it was written, and `fields` are those that the condition names. `wording`
// is only for telling whether two rules are the same, as sameness.stet explains.
pub type Rule {
  pub readonly line: Int,
  pub readonly text: Text,
  pub readonly wording: List<u8>,
  pub readonly condition: Filter,
  pub readonly fields: Set<Text>,
  pub readonly sources: Sources,
}
  // Specificity, lacking fields and the refusal of an undeclared one all rest on this.
  claim every field: Text { @fields.has(field) == state_fields.names(@condition, field) }
  claim state_fields.stays_in_state(@condition)

pub fn Rule.specificity(self) -> Size { @fields.size }

pub fn Rule.allows(self, source: Str) -> Bool {
  match @sources {
    :any_source => true
    :only(names) => names.has(source)
  }
}

// Reads a rule file for a trace that has the `declared` fields.
pub fn parse(file: [u8], declared: Set<Text>) -> List<Rule> fails Mistake {
  claim if succeeds { syntax.is_clean_utf8(file) }

  // No rule that names an undeclared field is ever loaded.
  claim if succeeds {
    every rule in result {
      every field in rule.fields { declared.has(field) }
    }
  }

  // Each line becomes one rule, in order, and nothing else does.
  claim if succeeds {
    syntax.lines(file, :optional) returns lines
      and result.size == lines.size
      and every at, line in lines {
        parse_rule(line, declared) returns rule and identical(result[at], rule)
      }
  }

  // A file is only refused for a line that's at fault, and the first one is named.
  claim if syntax.lines(file, :optional) fails mistake { fails problem and problem == mistake }
  claim if syntax.lines(file, :optional) returns lines and fails mistake {
    any at, line in lines {
      mistake.line == line.number
        and parse_rule(line, declared) fails _
        and every earlier in 0..at { parse_rule(lines[earlier], declared) succeeds }
    }
  }

  proof syntax.accepted_file_is_clean(file, :optional)
  syntax.lines(file, :optional).map(line => parse_rule(line, declared))
}

fn parse_rule(line: Line, declared: Set<Text>) -> Rule {
  claim if fails mistake { mistake.line == line.number }
  claim if succeeds {
    result.line == line.number and result.text == line.text.trim()
  }

  // A line is accepted exactly when both of its halves can be read, and it names only declared
  // fields, and has only values that it can compare rightly.
  claim succeeds
    == (read_to_arrow(line) returns written
      and state_fields.stays_in_state(written.condition)
      and flaws.is_flawless(written.condition)
      and (every field: Text {
        if state_fields.names(written.condition, field) { declared.has(field) }
      })
      and parse_sources(written.rest) succeeds)

  // The rule is made of those halves.
  claim if succeeds {
    read_to_arrow(line) returns written
      and result.wording == sameness.wording_of(written.text)
      and identical(result.condition, mixed_lists.expand(written.condition))
      and (every field: Text {
        result.fields.has(field) == state_fields.names(written.condition, field)
      })
      and result.sources == parse_sources(written.rest)
  }

  // A condition with no mixed `in` list is loaded just as it was read.
  claim if succeeds {
    read_to_arrow(line) returns written
      and (mixed_lists.has_mixed_list(written.condition)
        or identical(result.condition, written.condition))
  }

  // The order of these checks decides which of a line's mistakes is blamed. They all look at the
  // condition as it was written, which is what the user has to mend, so it's only rewritten after.
  written = read_to_arrow(line)
  fields = state_fields.named_by(written.condition)
    else fail line.mistake("a condition can only name plain state fields, with no `.` or `^`")
  sources = parse_sources(written.rest)
  for field in fields {
    if not declared.has(field) { fail line.mistake(undeclared_message(field, declared)) }
  }

  // This comes last, since a flaw is only blamed if its line has no other kind of mistake.
  if flaws.first_flaw(written.condition) is some(flaw) { fail line.mistake(flaw_message(flaw)) }

  Rule {
    line: line.number,
    text: line.text.trim(),
    wording: sameness.wording_of(written.text),
    condition: mixed_lists.expand(written.condition),
    fields,
    sources,
  }
}

// A rule's line, read as far as its arrow. `condition` was read from `text`, and `rest` follows the
// arrow.
data WrittenRule { text: Text, condition: Filter, rest: Line }

fn read_to_arrow(line: Line) -> WrittenRule {
  claim if fails mistake { mistake.line == line.number }
  claim if find_arrow(line.text) is some(at)
      and filters.parse(with_vt_and_ff_as_spaces(line.text[..at])) returns condition {
    succeeds
      and result.text == with_vt_and_ff_as_spaces(line.text[..at])
      and identical(result.condition, condition)
      and identical(result.rest, after_arrow(line, at))
  } else {
    fails
  }

  at = find_arrow(line.text) else fail line.mistake(
    "expected `condition {arrow} sources`, with the arrow outside any quotes"
  )

  text = with_vt_and_ff_as_spaces(line.text[..at])
  condition = filters.parse(text) catch e {
    fail line.mistake("in the condition, {e.public_message()}")
  }

  WrittenRule { text, condition, rest: after_arrow(line, at) }
}

fn after_arrow(line: Line, at: Size) -> Line { Line { ..line, text: line.text[at + arrow.size..] } }

fn undeclared_message(field: Str, declared: Set<Text>) -> Text {
  names = declared.keys().join(", ")
  "`{field}` isn't one of the trace's fields ({names}). If it's a value, put it in quotes"
}

fn flaw_message(flaw: flaws.Flaw) -> Text {
  match flaw {
    :ordered_text(text) => "amounts have to be recorded as numbers. "
      + "The text `{text}` can't be ordered, since it isn't a clock time such as 22:00"
    :number_past_limit =>
      "a number, sign aside, has to be zero or from {numbers.smallest} to {numbers.largest}"
  }
}

fn parse_sources(line: Line) -> Sources {
  var reader = line.reader()
  words = reader.word_list("a wake source, `any` or `none`")
  if words is [word] and word.is_keyword("any") { return :any_source }
  if words is [word] and word.is_keyword("none") { return :only([]) }

  if words.any(word => word.is_keyword("any") or word.is_keyword("none")) {
    fail line.mistake("`any` and `none` can't be listed with other sources")
  }

  :only(words.map(word => word.text))
}
