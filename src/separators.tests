// What separates the words and lines of a file can't be seen, so it mustn't change what's read.
import filters
import policy
import syntax
import traces
import policy/sameness

// Every character that a blank line may hold.
fn all_spaces() -> List<Char> {
  var found = List<Char>()
  for code in 0..=0xffff {
    if Char.of(u32(code)) is some(next) and next != '\n' and "{next}".is_blank() {
      found.push(next)
    }
  }

  found
}

const spaces: List<Char> = all_spaces()

test "any space separates words, and is part of one only inside quotes" {
  space = each(spaces)
  gap = each("{space}", " {space}", "{space} ")
  spaced = [
    "_fields_lid_,_dock_,_mode_",
    "_1:00_usb_lid=closed_dock=true_mode='a_b'_",
    "_2:00_'a_b'_lid=open_# dock=true",
  ].join("\n") + "\n"

  recorded = traces.parse(spaced.replace("_", gap).bytes)
  expect recorded.fields == Set.of(["lid", "dock", "mode"])
  expect recorded.wakes.map(wake => wake.source) == ["usb", "a{gap}b"]
  expect recorded.wakes.map(wake => wake.state.values())
    == [[:text("closed"), :bool(true), :text("a{gap}b")], [:text("open")]]

  listed = "true ->_any_\ntrue ->_none_# usb\ntrue ->_usb_,_'a_b'_,_alarm_"
  expect policy.parse(listed.replace("_", gap).bytes, recorded.fields).map(rule => rule.sources)
    == [:any_source, :only([]), :only(["usb", "a{gap}b", "alarm"])]
}

// `_` stands wherever a condition can have spacing, and `~` in its quoted texts and names.
const spaced_conditions = [
  "_true_",
  "_not_(_lid_!=_null_or_2027-01-06_<=_lid_)_and_lid_not_in_(_-1_,_1.5_)_",
  "_lid_=_\"~a~\"_or_lid_like_'~'_or_`a~b`_",
  "_lid_=_\"'~\"_or_lid_=_'\\'~\\\\'_or_`a\\`~`_=_\"\\\"~->\"_",
]

test "any ASCII space separates a condition's words, and is kept in quotes and backticks" {
  (pattern, space) = (each(spaced_conditions), each(spaces.filter(next => Int(next) < 0x80)))
  declared: Set<Text> = Set.of(["lid", "a{space}b", "a`{space}"])
  quoted = pattern.replace("~", "{space}")
  plain = quoted.replace("_", " ")
  spaced = quoted.replace("_", each("{space}", " {space}{space}"))

  rules = policy.parse("{plain}-> any\n{spaced}-> any".bytes, declared)
  expect rules[1].condition == filters.parse(plain)
  expect sameness.are_same(rules[1], rules[0]) == (space != '\r' or pattern == "_true_")
}

// All that Unicode counts as ending a line, and the doubled endings of a serial console's log.
table Ending          | text: Str {
  lf                  | "\n"
  cr_lf               | "\r\n"
  cr_cr_lf            | "\r\r\n"
  lf_cr               | "\n\r"
  cr                  | "\r"
  vertical_tab        | "\u{b}"
  form_feed           | "\u{c}"
  next_line           | "\u{85}"
  line_separator      | "\u{2028}"
  paragraph_separator | "\u{2029}"
}

data Row { has_entry: Bool, has_comment: Bool, ending: Ending }

fn file_of(rows: [Row], entry: Str) -> Text {
  var file = ""
  for row in rows {
    if row.has_entry { file.add(entry) }
    if row.has_comment { file.add(" # note") }
    file.add(row.ending.text)
  }

  file
}

// A file may only be refused if one of its lines doesn't end with an LF.
fn expect_all_or_refused(rows: [Row], count_entries: fn() -> Int fails syntax.Mistake) {
  count = count_entries() catch _ {
    expect rows.any(row => not row.ending.text.has('\n'))
    return
  }

  expect count == rows.count(row => row.has_entry)
}

test "however its lines end, a trace has all its wakes or is refused" (rows: List<Row>) {
  file = "fields lid\n" + file_of(rows, "1:00 usb lid=closed")
  expect_all_or_refused(rows, () => traces.parse(file.bytes).wakes.size)
}

test "however its lines end, a rule file has all its rules or is refused" (rows: List<Row>) {
  file = file_of(rows, "true -> usb")
  expect_all_or_refused(rows, () => policy.parse(file.bytes, Set()).size)
}

// Between them, these have every place that a character can stand.
const sample_trace = "fields lid, 'a b'\n\n# note\n1:00 usb lid=\"closed\" # note\n"
const sample_rules = "# note\n\nlid = \"closed\" and `a b` -> usb, 'a b' # note"

test "a control character that isn't a space is refused by its number, wherever it stands" {
  code = each(0..=0x9f)
  if code is 9..=13 | 0x20..=0x7e | 0x85 { return }

  is_trace = each(true, false)
  sample = if is_trace { sample_trace } else { sample_rules }
  for at in 0..=sample.size {
    file = "{sample[..at]}{Char(u8(code))}{sample[at..]}"
    expected = syntax.Mistake {
      line: sample[..at].count("\n") + 1,
      message: "this line has the control character U+{code.hex(4).upper_ascii()}",
    }

    if is_trace {
      expect traces.parse(file.bytes) fails mistake and mistake == expected
    } else {
      expect policy.parse(file.bytes, Set.of(["lid", "a b"])) fails mistake and mistake == expected
    }
  }
}
