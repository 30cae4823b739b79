import syntax { refusal }

fn recorded(value: Str) -> Value? {
  parse("fields x\n23:41 alarm x={value}\n".bytes).wakes[0].state.get("x")
}

test "a trace has its fields, and its wakes in the order that they're written" {
  night = parse(
    "# night\r\nfields lid, power\r\n3:00 \"power button\" lid=closed\r\n\r\n1:00 usb\n".bytes
  )
  expect night.fields == Set.of(["lid", "power"])
  expect night.wakes == [
    Wake {
      line: 3,
      text: `3:00 "power button" lid=closed`,
      source: "power button",
      state: Map.of_pairs([("lid", Value.text("closed"))]),
    },
    Wake { line: 5, text: "1:00 usb", source: "usb", state: Record() },
  ]
}

test "a bare value has the type that it would in a condition" {
  literal = each(
    "81",
    "-3",
    "36.5",
    "99999999999999999999",
    "true",
    "FALSE",
    "2027-01-06",
    "2027-01-06T23:41:07+01:00",
  )
  :compare(_, _, :value(expected)) = filters.parse("x = {literal}") else panic("not a comparison")
  expect recorded(literal) == expected
}

test "any other value is a text" {
  word = each("closed", "nan", "inf", "1.2.3", "80%", "#fff", "-", "0x1f", "2027-13-01")
  expect recorded(word) == Value.text(word)
}

test "a quoted value is always a text" {
  word = each("81", "true", "null", "", "two words")
  expect recorded("\"{word}\"") == Value.text(word)
}

test "a quoted value has the escapes of a condition" {
  literal = each(`"a\"b"`, `'a\'b'`, `"a\\b"`, "'a\\`b'")
  :compare(_, _, :value(expected)) = filters.parse("x = {literal}") else panic("not a comparison")
  expect recorded(literal) == expected
}

test "a null isn't recorded" { expect recorded("null") is none }

test "a bad declaration is refused" {
  expect refusal(parse, each("\n", "# empty\n", "1:00 usb lid=open\n"))
    == "1: {expected_declaration}"
  expect refusal(parse, "\nfields\n") == "2: expected a field's name"
  expect refusal(parse, "fields lid, lid\n") == "1: the field `lid` is declared twice"
}

test "a second declaration, as in two traces joined together, isn't read as a wake" {
  declaration = each("fields lid", "FIELDS lid, power")
  expect refusal(parse, "{declaration}\n1:00 usb\n{declaration}\n2:00 usb\n")
    == "3: a trace declares its fields only once"
}

test "a bad wake is refused with its line" {
  (wake, message) = each(
    ("1:00", "expected the wake's source after its time"),
    ("usb lid=open", "expected a time and a source before the state"),
    ("1:00 power button", "expected field=value, but found `button`"),
    ("1:00 usb dock=true", "the field `dock` isn't declared"),
    ("1:00 usb lid=null lid=open", "the field `lid` is given twice"),
    ("1:00 usb lid= power=ac", "expected a value after `lid=`"),
    ("1:00 usb lid=open,power=ac", "expected field=value"),
    ("1:00 usb lid=\"open", "expected a closing quote"),
  )
  expect refusal(parse, "fields lid, power\n0:00 usb\n{wake}\n") == "3: {message}"
}

test "a line that's cut short is blamed before a bad wake, but after an earlier unreadable line" {
  expect parse("fields lid\n1:00 usb dock=true\n2:00 us".bytes) fails Mistake { line: 3, .. }
  expect parse(concat(["fields lid\n", [0xff], "\n2:00 us"])) fails Mistake { line: 2, .. }
}
