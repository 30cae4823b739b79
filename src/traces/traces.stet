// Reads a recorded trace, which declares its state fields and then has a line for each wake:
//
//   fields lid, power, charge
//   2027-01-06T23:41:07Z alarm lid=closed power=battery charge=81
pub module

import decimal
import filters { Record, Value }
import syntax { Line, Mistake, Word }
import time
import syntax/numbers

// `text` is the line as it was written. `state` has only the fields that were recorded.
pub data Wake { line: Int, text: Text, source: Text, state: Record }

pub data Trace { fields: Set<Text>, wakes: List<Wake> }

const expected_declaration =
  "expected the trace to begin with its fields, as in `fields lid, power`"

pub fn parse(file: [u8]) -> Trace fails Mistake {
  claim if succeeds { syntax.is_clean_utf8(file) }

  // No trace is accepted unless it has an LF, with only spaces after the last one.
  claim if succeeds {
    file.find_last('\n') is some(at) and file[at + 1..].utf8() is some(rest) and rest.is_blank()
  }

  // Each line after the declaration becomes one wake, in order, and nothing else does.
  claim if succeeds {
    syntax.lines(file, :required) returns lines
      and result.wakes.size == lines.size - 1
      and every at, wake in result.wakes {
        wake.line == lines[at + 1].number and wake.text == lines[at + 1].text.trim()
      }
  }

  // The fields are those of the declaration, and each wake is what was read from its own line. So a
  // line that can't be read is never let through.
  claim if succeeds {
    syntax.lines(file, :required) returns lines
      and parse_fields(lines[0]) returns fields
      and identical(result.fields, fields)
      and every at, line in lines[1..] {
        parse_wake(line, fields) returns wake and identical(result.wakes[at], wake)
      }
  }

  claim if succeeds {
    every wake in result.wakes { is_recorded_with(result.fields, wake) }
  }

  // A trace is only refused for a line that's at fault, and the first one is named.
  claim if syntax.lines(file, :required) fails mistake { fails problem and problem == mistake }
  claim if syntax.lines(file, :required) returns lines and fails mistake {
    if lines.is_empty() {
      mistake.line == 1
    } else if parse_fields(lines[0]) returns fields {
      wake_lines = lines[1..]
      any at, line in wake_lines {
        mistake.line == line.number
          and parse_wake(line, fields) fails _
          and every earlier in 0..at { parse_wake(wake_lines[earlier], fields) succeeds }
      }
    } else {
      mistake.line == lines[0].number
    }
  }

  proof syntax.accepted_file_is_clean(file, :required)
  proof syntax.accepted_file_is_ended(file)
  lines = syntax.lines(file, :required)
  declaration = lines.first() else fail Mistake { line: 1, message: expected_declaration }
  fields = parse_fields(declaration)
  wakes = lines[1..].map(line => parse_wake(line, fields))
  Trace { fields, wakes }
}

// Wherever a trace is cut, what's left is refused, or has the whole trace's fields and the first
// of its wakes. A verdict depends on nothing else in the trace.
pub proof fn a_cut_changes_no_wake(file: [u8], size: Size) {
  require size <= file.size
  claim if parse(file[..size]) returns cut and parse(file) returns whole {
    identical(cut.fields, whole.fields)
      and cut.wakes.size <= whole.wakes.size
      and every at, wake in cut.wakes { identical(wake, whole.wakes[at]) }
  }

  syntax.a_cut_changes_no_line(file, size)
}

fn parse_fields(line: Line) -> Set<Text> {
  claim if fails mistake { mistake.line == line.number }

  var reader = line.reader(), fields = Set<Text>()
  if not reader.word("`fields`").is_keyword("fields") { fail line.mistake(expected_declaration) }

  for name in reader.word_list("a field's name") {
    if fields.has(name.text) {
      fail line.mistake("the field `{name.text}` is declared twice")
    }

    fields.add(name.text)
  }

  fields
}

fn parse_wake(line: Line, fields: Set<Text>) -> Wake {
  claim if succeeds {
    result.line == line.number and result.text == line.text.trim()
  }

  claim if succeeds { is_recorded_with(fields, result) }
  claim if fails mistake { mistake.line == line.number }

  var reader = line.reader(), state = Record()
  if reader.word("the wake's time").is_keyword("fields") {
    fail line.mistake("a trace declares its fields only once")
  }

  source = reader.word("the wake's source after its time")
  if reader.eat("=") {
    fail line.mistake("expected a time and a source before the state")
  }

  while not reader.is_done() {
    invariant every name, value in state { fields.has(name) and not numbers.is_past_limit(value) }

    name = reader.word("field=value").text
    if not reader.eat("=") {
      fail line.mistake("expected field=value, but found `{name}`")
    }

    if not fields.has(name) { fail line.mistake("the field `{name}` isn't declared") }
    if state.has(name) { fail line.mistake("the field `{name}` is given twice") }
    state[name] = value_of(reader.adjacent_word("a value after `{name}=`"))
  }

  // A null is a reading that the recorder didn't get. If it were kept, `lid != "closed"` would
  // match.
  state.retain((_, value) => value is not :null)
  Wake { line: line.number, text: line.text.trim(), source: source.text, state }
}

// A bare word means what it would in a rule's condition, or else it's a text.
fn value_of(word: Word) -> Value {
  if word.is_quoted { return :text(word.text) }
  if word.is_keyword("null") { return :null }
  if word.is_keyword("true") { return :bool(true) }
  if word.is_keyword("false") { return :bool(false) }
  if word.text.to_int() is some(number) { return :int(number) }
  if decimal.Unbounded.read(word.text) is some(number) and numbers.is_within_limit(number) {
    return :decimal(number)
  }

  if time.Date.parse(word.text) is some(date) { return :date(date) }
  if moment_of(word.text) is some(moment) { return :time(moment) }
  :text(word.text)
}

// Reads a time as a condition does, except that it may leave out its seconds.
fn moment_of(word: Str) -> Moment? {
  // `parse_moment` takes a year such as +010000, but no value in a condition begins with a plus.
  if word.starts_with("+") { return none }

  minutes_end = (try word.find(':')) + ":00".size
  if word.get(minutes_end) is some('Z' | 'z' | '+' | '-') {
    return time.parse_moment("{word[..minutes_end]}:00{word[minutes_end..]}")
  }

  time.parse_moment(word)
}

// A wake's state has only declared fields and numbers within the limit, and a null never counts as
// a reading.
spec fn is_recorded_with(fields: Set<Text>, wake: Wake) -> Bool {
  every name, value in wake.state {
    fields.has(name) and value is not :null and not numbers.is_past_limit(value)
  }
}
