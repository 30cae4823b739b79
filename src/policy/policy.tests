import syntax { refusal }

const declared: Set<Text> = Set.of(["lid", "power", "charge", "a->b"])

fn load(file: [u8]) -> List<Rule> { parse(file, declared) }

fn rule_of(text: Str) -> Rule { load(text.bytes)[0] }

test "a rule allows the sources that it lists, and no others" {
  rule = rule_of(`lid = "closed" and power = "battery" -> "power button", alarm  # in a bag`)
  expect rule.allows(each("power button", "alarm"))
  expect not rule.allows(each("usb", "Alarm", "power", "in a bag", ""))
}

test "any and none are keywords unless they're quoted" {
  expect rule_of(each("true -> any", "true->ANY")).allows("usb")
  expect not rule_of("true -> none").allows(each("usb", "none"))
  expect rule_of(`true -> "any", "none"`).sources == :only(["any", "none"])
}

test "specificity is the number of distinct fields that the condition names" {
  (condition, specificity) = each(
    ("true", 0),
    (`lid = "power"`, 1),
    ("charge > 5 and charge < 20", 1),
    ("lid = 1 or `lid` in (2, 3)", 1),
    ("lid = power", 2),
    ("lid = 1 or power != null", 2),
    ("not (lid and (power or 5 < charge))", 3),
  )
  expect rule_of("{condition} -> any").specificity() == specificity
}

test "an arrow inside quotes belongs to the condition" {
  condition = each(`lid = "->"`, `lid = '"->'`, `lid = "\"->"`, `lid = "\\"`, "`a->b`", "charge>-1")
  expect rule_of("{condition} -> a->b").sources == :only(["a->b"])
}

test "the texts of a comparison that ignores case are loaded as written, at any depth" {
  comparison = each("contains", "starts_with", "like", "not like")
  written = "not (lid or charge and power {comparison} 'BÄT' and 'AC' {comparison} power)"
  expect rule_of("{written} -> any").condition == filters.parse(written)
}

test "any other text keeps its case" {
  written = each("lid = 'A'", "lid != 'A'", "'A' = lid", "lid in ('A', 'B')")
  expect rule_of("{written} -> any").condition == filters.parse(written)
}

test "a rule keeps its line's number and text" {
  rules = parse("# policy\r\n\r\n  true -> any\r\nlid -> none".bytes, declared)
  expect rules.map(rule => (rule.line, rule.text)) == [(3, "true -> any"), (4, "lid -> none")]
}

test "an undeclared field is refused with its line, wherever the condition names it" {
  condition = each("dock", "lid = dock", "true or dock = 1", "not dock in ()", "dock = null")
  expect refusal(load, "# policy\ntrue -> any\n\n{condition} -> any")
    == "4: `dock` isn't one of the trace's fields (lid, power, charge, a->b). If it's a value, put it in quotes"
}

test "a condition about a related row is refused" {
  condition = each("lid.power = 1", "lid.any()", "true or not lid.any(^power)", "^lid", "dock.x")
  expect refusal(load, "{condition} -> any")
    == "1: a condition can only name plain state fields, with no `.` or `^`"
}

// Returns every text of `size` characters from the alphabet.
fn all_texts(alphabet: Str, size: Size) -> List<Text> {
  if size == 0 { return [""] }
  all_texts(alphabet, size - 1).flat_map(text => alphabet.chars.map(next => "{text}{next}"))
}

test "the only texts that can be ordered are two or three pairs of digits joined by colons" {
  for text in all_texts("7:%", each(0..=8)) + ["77:77:77:77", "77:77:77.7", "7٧:7", " 77:77"] {
    expect (refusal(load, "lid < '{text}' -> any") == "accepted") == (text is "77:77" | "77:77:77")
  }
}

test "a line's other mistakes are blamed before a text that it orders, or a number past the limit" {
  rule = each("lid < ? and dock -> any", "lid.x < ? -> any", "lid < ? ->")
  expect refusal(load, rule.replace("?", each("'a'", "2e999999999")))
    == refusal(load, rule.replace("?", "1"))
}

test "of a text that's ordered and a number past the limit, the first is blamed" {
  (first, second) = each(("'a'", "2e999999999"), ("2e999999999", "'a'"))
  expect refusal(load, each("{first} < {second} -> any", "lid < {first} or lid < {second} -> any"))
    == refusal(load, "lid < {first} -> any")
}

test "a bad rule is refused with its line" {
  (rule, message) = each(
    ("lid = 1: alarm", "expected `condition -> sources`, with the arrow outside any quotes"),
    ("lid = \"a -> any", "expected `condition -> sources`, with the arrow outside any quotes"),
    ("  lid == 1 -> any", "in the condition, expected one = and not two at byte 7"),
    ("\u{b}lid = 1\u{c}2 -> any", "in the condition, expected the end at byte 9"),
    ("-> any", "in the condition, the filter is blank. To let every row through, write true"),
    ("lid ->", "expected a wake source, `any` or `none`"),
    ("lid -> power button", "expected a comma after `power`. A name with spaces needs quotes"),
    ("lid -> alarm, none", "`any` and `none` can't be listed with other sources"),
    ("lid -> any, alarm", "`any` and `none` can't be listed with other sources"),
  )
  expect refusal(load, "true -> any\n{rule}") == "2: {message}"
}

fn nested(opening: Str, times: Size) -> Text {
  "{opening.repeat(times)}lid{")".repeat(times)} -> any"
}

test "a condition can nest 100 deep, and no deeper" {
  expect refusal(load, each(nested("(lid or power and ", 100), nested("(not ", 50))) == "accepted"
  too_deep = each(nested("(lid or power and ", 101), nested("(not ", 51), nested("(not ", 100_000))
  expect refusal(load, too_deep) == "1: in the condition, the filter is nested more than 100 deep"
}
