// Some of these differ only in their spacing or case.
const declared: Set<Text> =
  Set.of(["lid", "power", "charge", "lid\u{a0}", "Lid", "l id", "notlid", "lidorpower"])

fn load_as_same(first: Str, second: Str) -> Bool {
  rules = policy.parse("{first}\n{second}".bytes, declared)
  expect are_same(rules[0], rules[1]) == are_same(rules[1], rules[0])
  are_same(rules[0], rules[1])
}

test "a rule is the same whatever its comment, its outer spaces and the way it lists its sources" {
  (first, second) = each(
    (`lid = "closed" -> usb, alarm`, `  lid = "closed"   -> alarm, "usb", alarm  # in a bag`),
    ("lid->any", "\r\t lid \t\r-> ANY"),
    ("lid->any", "\u{b}\r\u{c}lid\r\u{b}-> any"),
    ("lid -> none", "lid -> None # usb"),
    (`lid = "->" -> 'a b'`, `lid = "->"->"a b"`),
  )
  expect load_as_same(first, second)
}

test "a rule is the same whatever its condition's spacing and letter case" {
  (first, second) = each(
    (`lid = "a"`, each(`lid="a"`, `lid  = "a"`, "lid\t=\t \"a\"")),
    ("true", "TRUE"),
    (`lid in ("open", "ajar") and not power`, `lid IN("open","ajar")   AND NOT power`),
    ("not (lid or `l id` != null)", "Not( lid OR`l id`!=NULL )"),
    ("lid not in (false, -3)", "lid NOT\tIn(False,-3)"),
    ("charge < 1e3", "charge<1E3"),
    ("charge >= 2027-01-06T06:00:00Z", "charge>=2027-01-06t06:00:00z"),
    (`lid contains "a b"`, `lid CONTAINS"A B"`),
    ("'ab' starts_with lid", "'AB'Starts_With lid"),
    ("power or lid not like 'a%'", "power OR lid NOT LIKE'A%'"),
  )
  expect load_as_same("{first} -> any", "{second} -> any")
}

test "a rule is different if spacing or letter case changes what its condition means" {
  (first, second) = each(
    (`lid = "a"`, each(`lid = "a "`, `lid = "A"`, `Lid = "a"`)),
    ("'a b' = lid", each("'ab' = lid", "'a  b' = lid", "'a\tb' = lid", "'A b' = lid")),
    ("lid like 'a b'", each("lid like 'a\u{b}b'", "lid like 'a\u{c}b'")),
    (`lid = "a\" or b"`, each(`lid = "a\" OR b"`, `lid = "a\"or b"`)),
    ("lid in ('a', 'b')", each("lid in ('a', 'B')", "Lid in ('a', 'b')")),
    ("lid in ('a', 1)", "lid in ('A', 1)"),
    ("lid contains 'a b'", each("lid contains 'ab'", "Lid contains 'a b'")),
    ("lid like 'ä'", "lid like 'Ä'"),
    ("power contains lid", "power contains Lid"),
    ("lid = null", "Lid = null"),
    ("lid and Lid = 1", "Lid and lid = 1"),
    ("`lid`", each("`Lid`", "`l id`")),
    ("not lid", "notlid"),
    ("lid or power", "lidorpower"),
    ("lid or power or charge", "lidorpower or charge"),
  )
  expect not load_as_same("{first} -> any", "{second} -> any")
}

test "a rule is different if its condition is written differently in any other way" {
  (first, second) = each(
    (`lid = "a"`, each(`lid = 'a'`, `(lid = "a")`, "`lid` = \"a\"", "lid\r= \"a\"")),
    ("lid", each("lid\u{a0}", "lid = true")),
    ("lid and power", "power and lid"),
    ("lid != 1", "not lid = 1"),
    ("charge < 10.0", each("charge < 10", "charge < 10.00", "charge < 1e1")),
  )
  expect not load_as_same("{first} -> any", "{second} -> any")
}

test "a rule is different if it allows other sources" {
  lists = ["any", `"any"`, "none", `"none"`, `""`, "usb", "USB", "usb, alarm", `"usb, alarm"`]
  (first, second) = (each(lists), each(lists))
  expect load_as_same("lid -> {first}", "lid -> {second}") == (first == second)
}

test "a rule is the same whatever the case of a text that's compared without it, at any depth" {
  comparison = each("contains", "starts_with", "like", "not like")
  written = "not (lid or charge and power {comparison} 'BÄT' and 'AC' {comparison} power)"
  expect load_as_same("{written} -> any", "{written.lower_ascii()} -> any")
}
