const declared: Set<Text> = Set.of(["lid", "power", "charge", "a->b"])

fn rule_of(text: Str) -> Rule { parse(text.bytes, declared)[0] }

fn refusal(file: Str) -> Text {
  _ = parse(file.bytes, declared) catch mistake { return "{mistake.line}: {mistake.message}" }
  "accepted"
}

test "a rule allows the sources that it lists, and no others" {
  rule = rule_of(`lid = "closed" and power = "battery" -> "power button", alarm  # in a bag`)
  expect rule.allows(each("power button", "alarm"))
  expect not rule.allows(each("usb", "Alarm", "power", "in a bag", ""))
}

test "any and none are keywords unless they're quoted" {
  expect rule_of(each("true -> any", "true->ANY")).allows("usb")
  expect not rule_of("true -> none").allows(each("usb", "none"))
  expect rule_of(`true -> "any", "none"`).sources == :only(["any", "none"])
}

test "specificity is the number of distinct fields that the condition names" {
  (condition, specificity) = each(
    ("true", 0),
    (`lid = "power"`, 1),
    ("charge > 5 and charge < 20", 1),
    ("lid = 1 or `lid` in (2, 3)", 1),
    ("lid = power", 2),
    ("lid = 1 or power != null", 2),
    ("not (lid and (power or 5 < charge))", 3),
  )
  expect rule_of("{condition} -> any").specificity() == specificity
}

test "an arrow inside quotes belongs to the condition" {
  condition = each(`lid = "->"`, `lid = '"->'`, `lid = "\"->"`, `lid = "\\"`, "`a->b`", "charge>-1")
  expect rule_of("{condition} -> a->b").sources == :only(["a->b"])
}

test "the texts of a comparison that ignores case are loaded as written, at any depth" {
  comparison = each("contains", "starts_with", "like", "not like")
  written = "not (lid or charge and power {comparison} 'BÄT' and 'AC' {comparison} power)"
  expect rule_of("{written} -> any").condition == filters.parse(written)
  expect are_same("{written} -> any", "{written.lower_ascii()} -> any")
}

test "any other text keeps its case" {
  written = each("lid = 'A'", "lid != 'A'", "'A' = lid", "lid in ('A', 'B')")
  expect rule_of("{written} -> any").condition == filters.parse(written)
}

test "a rule keeps its line's number and text" {
  rules = parse("# policy\r\n\r\n  true -> any\r\nlid -> none".bytes, declared)
  expect rules.map(rule => (rule.line, rule.text)) == [(3, "true -> any"), (4, "lid -> none")]
}

test "an undeclared field is refused with its line, wherever the condition names it" {
  condition = each("dock", "lid = dock", "true or dock = 1", "not dock in ()", "dock = null")
  expect refusal("# policy\ntrue -> any\n\n{condition} -> any")
    == "4: `dock` isn't one of the trace's fields (lid, power, charge, a->b). If it's a value, put it in quotes"
}

test "a condition about a related row is refused" {
  condition = each("lid.power = 1", "lid.any()", "true or not lid.any(^power)", "^lid", "dock.x")
  expect refusal("{condition} -> any")
    == "1: a condition can only name plain state fields, with no `.` or `^`"
}

// Returns every text of `size` characters from the alphabet.
fn all_texts(alphabet: Str, size: Size) -> List<Text> {
  if size == 0 { return [""] }
  all_texts(alphabet, size - 1).flat_map(text => alphabet.chars.map(next => "{text}{next}"))
}

test "the only texts that can be ordered are two or three pairs of digits joined by colons" {
  for text in all_texts("7:%", each(0..=8)) + ["77:77:77:77", "77:77:77.7", "7٧:7", " 77:77"] {
    expect (refusal("lid < '{text}' -> any") == "accepted") == (text is "77:77" | "77:77:77")
  }
}

test "a line's other mistakes are blamed before a text that it orders, or a number past the limit" {
  rule = each("lid < ? and dock -> any", "lid.x < ? -> any", "lid < ? ->")
  expect refusal(rule.replace("?", each("'a'", "2e999999999"))) == refusal(rule.replace("?", "1"))
}

test "of a text that's ordered and a number past the limit, the first is blamed" {
  (first, second) = each(("'a'", "2e999999999"), ("2e999999999", "'a'"))
  expect refusal(each("{first} < {second} -> any", "lid < {first} or lid < {second} -> any"))
    == refusal("lid < {first} -> any")
}

test "a bad rule is refused with its line" {
  (rule, message) = each(
    ("lid = 1: alarm", "expected `condition -> sources`, with the arrow outside any quotes"),
    ("lid = \"a -> any", "expected `condition -> sources`, with the arrow outside any quotes"),
    ("  lid == 1 -> any", "in the condition, expected one = and not two at byte 7"),
    ("\u{b}lid = 1\u{c}2 -> any", "in the condition, expected the end at byte 9"),
    ("-> any", "in the condition, the filter is blank. To let every row through, write true"),
    ("lid ->", "expected a wake source, `any` or `none`"),
    ("lid -> power button", "expected a comma after `power`. A name with spaces needs quotes"),
    ("lid -> alarm, none", "`any` and `none` can't be listed with other sources"),
    ("lid -> any, alarm", "`any` and `none` can't be listed with other sources"),
  )
  expect refusal("true -> any\n{rule}") == "2: {message}"
}

fn nested(opening: Str, times: Size) -> Text {
  "{opening.repeat(times)}lid{")".repeat(times)} -> any"
}

test "a condition can nest 100 deep, and no deeper" {
  expect refusal(each(nested("(lid or power and ", 100), nested("(not ", 50))) == "accepted"
  expect refusal(
    each(nested("(lid or power and ", 101), nested("(not ", 51), nested("(not ", 100_000))
  ) == "1: in the condition, the filter is nested more than 100 deep"
}

fn are_same(first: Str, second: Str) -> Bool {
  lookalikes: Set<Text> = Set.of(["lid\u{a0}", "Lid", "l id", "notlid", "lidorpower"])
  rules = parse("{first}\n{second}".bytes, declared.union(lookalikes))
  expect rules[0].is_same_as(rules[1]) == rules[1].is_same_as(rules[0])
  rules[0].is_same_as(rules[1])
}

test "a rule is the same whatever its comment, its outer spaces and the way it lists its sources" {
  (first, second) = each(
    (`lid = "closed" -> usb, alarm`, `  lid = "closed"   -> alarm, "usb", alarm  # in a bag`),
    ("lid->any", "\r\t lid \t\r-> ANY"),
    ("lid->any", "\u{b}\r\u{c}lid\r\u{b}-> any"),
    ("lid -> none", "lid -> None # usb"),
    (`lid = "->" -> 'a b'`, `lid = "->"->"a b"`),
  )
  expect are_same(first, second)
}

test "a rule is the same whatever its condition's spacing and letter case" {
  (first, second) = each(
    (`lid = "a"`, each(`lid="a"`, `lid  = "a"`, "lid\t=\t \"a\"")),
    ("true", "TRUE"),
    (`lid in ("open", "ajar") and not power`, `lid IN("open","ajar")   AND NOT power`),
    ("not (lid or `l id` != null)", "Not( lid OR`l id`!=NULL )"),
    ("lid not in (false, -3)", "lid NOT\tIn(False,-3)"),
    ("charge < 1e3", "charge<1E3"),
    ("charge >= 2027-01-06T06:00:00Z", "charge>=2027-01-06t06:00:00z"),
    (`lid contains "a b"`, `lid CONTAINS"A B"`),
    ("'ab' starts_with lid", "'AB'Starts_With lid"),
    ("power or lid not like 'a%'", "power OR lid NOT LIKE'A%'"),
  )
  expect are_same("{first} -> any", "{second} -> any")
}

test "a rule is different if spacing or letter case changes what its condition means" {
  (first, second) = each(
    (`lid = "a"`, each(`lid = "a "`, `lid = "A"`, `Lid = "a"`)),
    ("'a b' = lid", each("'ab' = lid", "'a  b' = lid", "'a\tb' = lid", "'A b' = lid")),
    ("lid like 'a b'", each("lid like 'a\u{b}b'", "lid like 'a\u{c}b'")),
    (`lid = "a\" or b"`, each(`lid = "a\" OR b"`, `lid = "a\"or b"`)),
    ("lid in ('a', 'b')", each("lid in ('a', 'B')", "Lid in ('a', 'b')")),
    ("lid in ('a', 1)", "lid in ('A', 1)"),
    ("lid contains 'a b'", each("lid contains 'ab'", "Lid contains 'a b'")),
    ("lid like 'ä'", "lid like 'Ä'"),
    ("power contains lid", "power contains Lid"),
    ("lid = null", "Lid = null"),
    ("lid and Lid = 1", "Lid and lid = 1"),
    ("`lid`", each("`Lid`", "`l id`")),
    ("not lid", "notlid"),
    ("lid or power", "lidorpower"),
    ("lid or power or charge", "lidorpower or charge"),
  )
  expect not are_same("{first} -> any", "{second} -> any")
}

test "a rule is different if its condition is written differently in any other way" {
  (first, second) = each(
    (`lid = "a"`, each(`lid = 'a'`, `(lid = "a")`, "`lid` = \"a\"", "lid\r= \"a\"")),
    ("lid", each("lid\u{a0}", "lid = true")),
    ("lid and power", "power and lid"),
    ("lid != 1", "not lid = 1"),
    ("charge < 10.0", each("charge < 10", "charge < 10.00", "charge < 1e1")),
  )
  expect not are_same("{first} -> any", "{second} -> any")
}

test "a rule is different if it allows other sources" {
  lists = ["any", `"any"`, "none", `"none"`, `""`, "usb", "USB", "usb, alarm", `"usb, alarm"`]
  (first, second) = (each(lists), each(lists))
  expect are_same("lid -> {first}", "lid -> {second}") == (first == second)
}
