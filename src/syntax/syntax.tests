// Returns the line and the message that `parse` refuses the file with, or "accepted".
pub fn refusal<T: Owned>(parse: fn([u8]) -> T fails Mistake, file: Str) -> Text {
  _ = parse(file.bytes) catch mistake { return "{mistake.line}: {mistake.message}" }
  "accepted"
}

fn list_in(text: Str) -> List<Text> {
  var reader = Line { number: 7, text }.reader()
  reader.word_list("a name").map(word => word.text)
}

test "blank lines and comments are skipped, but counted" {
  expect lines("# note\n\n  a\n \t\r\n  # note\nb".bytes, :optional)
    == [Line { number: 3, text: "  a" }, Line { number: 6, text: "b" }]
}

test "a comment can be indented by anything that a blank line may hold" {
  blank = each("\t", "\u{b}", "\u{c}", "\u{a0}", "\u{feff}")
  expect lines("a\n{blank}\n{blank}# note".bytes, :optional) == [Line { number: 1, text: "a" }]
}

test "a byte-order mark is dropped" {
  expect lines([0xef, 0xbb, 0xbf, 'a'], :optional) == [Line { number: 1, text: "a" }]
}

test "bytes that aren't UTF-8 are refused with their line" {
  expect lines(['a', '\n', 0xff], :optional) fails Mistake { line: 2, .. }
}

test "anything that a blank line may hold can follow the last line's ending" {
  rest = each("", " ", "\t", "\r", "\u{85}", "\u{a0}", "\u{feff}")
  expect lines("a\n{rest}".bytes, :required) == [Line { number: 1, text: "a" }]
}

test "a line that's cut inside a character is said to be cut short" {
  expect lines(['a', '\n', 0xc3], :required) fails Mistake { line: 2, message: cut_short }
  expect lines(['a', '\n', 0xc3, '\n'], :required) fails Mistake { line: 2, message: not_utf8 }
}

test "a comment line that runs into another ranks with damage, so the earlier is blamed" {
  damage = each("a\u{0}\n", "a")
  expect lines("# note\ra\n{damage}".bytes, :required) fails Mistake {
    line: 1,
    message: hidden_line,
  }

  expect lines("a\u{0}\n# note\ra\n".bytes, :required) fails Mistake { line: 1, .. }
}

test "a list has bare and quoted words" {
  expect list_in(`a,b , "c, d",'é'`) == ["a", "b", "c, d", "é"]
  expect list_in("0000:00:14.0\r") == ["0000:00:14.0"]
}

test "a word ends at any space that's skipped before one" {
  space = each(" ", "\t", "\r", "\u{c}")
  expect list_in("{space}a{space},{space}b{space}") == ["a", "b"]
}

test "a comment can't start inside a word" {
  expect list_in(`usb#1, "#2" # a note, with a comma`) == ["usb#1", "#2"]
}

test "a broken list is refused" {
  expect list_in(
    each("", "a,", ",a", "a,,b", "a b", "a=b", `"a`, `"a\`, `"\n"`, `a"b"`)
  ) fails Mistake { line: 7, .. }
}

test "any text can be quoted" (text: Text) {
  escaped = text.replace(`\`, `\\`).replace(`"`, `\"`)
  expect list_in("\"{escaped}\"") == [text]
}

type Piece = letter | accent | hash | backslash | arrow | backtick
type BareWord = List<Piece> where it.size <= 4
type Spacing = tight | loose

table spelled(piece: Piece) -> Str {
  :letter    => "b"
  :accent    => "é"
  :hash      => "#"
  :backslash => `\`
  :arrow     => "->"
  :backtick  => "`"
}

test "a list of bare words reads back whole and in order" (
  first: BareWord,
  more: List<(Spacing, BareWord)>,
) {
  var names: List<Text> = ["a" + first.map(spelled).join("")]
  var line = copy names[0]
  for (spacing, pieces) in more {
    name = "a" + pieces.map(spelled).join("")
    line.add(if spacing is :tight { ",{name}" } else { " \t, {name}" })
    names.push(name)
  }

  expect list_in(line + each("", " ", " # one, more")) == names
}
