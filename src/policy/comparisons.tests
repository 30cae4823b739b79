import ./samples { edit_of }

test "each changed verdict is listed under its direction, in the trace's order" {
  wakes = ["1 alarm", "2 usb", "3 wifi", "4 key", "5 usb", "6 alarm"]
  change = edit_of(["true -> usb, key"], ["true -> alarm, key"], wakes)
  expect change.compared().newly_blocked() == [1, 4]
  expect change.compared().newly_allowed() == [0, 5]
}

test "a wake that keeps its verdict for another reason isn't listed" {
  denials: List<List<Str>> = [[], ["true -> none"], ["lid -> usb", "power -> none"]]
  wakes = ["1 usb lid=true power=true"]
  change = each(
    edit_of(each(denials), each(denials), wakes),
    edit_of(["true -> any"], ["lid -> usb"], wakes),
  )
  expect change.compared().newly_blocked() == [] and change.compared().newly_allowed() == []
}

test "sources come in order of their changed verdicts, even if those cancel out" {
  wakes = [
    "1 wifi", "2 key lid=true", "3 alarm lid=true", "4 usb lid=true", "5 'usb' power=true", "6 usb",
  ]
  expect edit_of(["lid -> any"], ["power -> any"], wakes).compared().tallies() == [
    Tally { source: "usb", wakes: 3, blocked_before: 2, blocked_after: 2, changed: 2 },
    Tally { source: "key", wakes: 1, blocked_after: 1, changed: 1 },
    Tally { source: "alarm", wakes: 1, blocked_after: 1, changed: 1 },
    Tally { source: "wifi", wakes: 1, blocked_before: 1, blocked_after: 1 },
  ]
}

test "many sources that tie stay in the order that they first appear" {
  sources = List.filled_by(200, at => "s{at * 37 % 200}")
  wakes = (sources + sources.reversed()).map(source => "1 {source}")
  change = edit_of([], ["true -> s5"], wakes.map(wake => wake[..]))
  expect change.compared().tallies().map(tally => tally.source)
    == ["s5"] + sources.filter(source => source != "s5")
}

test "moving a rule, copying it or dropping a copy removes and adds nothing" {
  files: List<List<Str>> = [
    ["lid -> usb", "power -> any"],
    ["power -> any", "lid -> usb"],
    ["lid -> usb", "power -> any", "lid -> 'usb' # again"],
  ]
  change = edit_of(each(files), each(files), ["1 usb lid=true", "2 alarm power=true"])
  comparison = change.compared()
  expect comparison.removed_rules() == [] and comparison.added_rules() == []
  expect comparison.newly_idle_rules() == []
}

test "an edited rule is removed and added, with an entry for each copy" {
  change = edit_of(
    ["lid -> usb", "true -> any", "lid -> usb"],
    ["true -> any", "lid -> usb, alarm", "lid and power -> any"],
    ["1 usb lid=true", "2 alarm lid=true", "3 wifi lid=true", "4 wifi"],
  )
  expect change.compared().removed_rules() == [
    EditedRule { at: 0, decided: 3, changed: 1, undecided: 1 },
    EditedRule { at: 2, decided: 3, changed: 1, undecided: 1 },
  ]
  expect change.compared().added_rules() == [
    EditedRule { at: 1, decided: 3, changed: 1, undecided: 1 },
    EditedRule { at: 2, decided: 0, changed: 0, undecided: 4 },
  ]
}

test "an added rule that allows a wake in a conflict has still decided it" {
  change = edit_of(["true -> any"], ["lid -> usb", "power -> none"], ["1 usb lid=true power=true"])
  expect change.compared().added_rules() == [
    EditedRule { at: 0, decided: 1, changed: 1, undecided: 0 },
    EditedRule { at: 1, decided: 1, changed: 1, undecided: 0 },
  ]
}

test "a rule is newly idle only if it was kept, decided a wake before and decides none after" {
  change = edit_of(
    ["lid -> usb", "true -> any", "not lid -> any", "power -> any"],
    [
      "true -> any",
      "lid -> usb",
      "lid and power -> any",
      "not lid -> any",
      "lid -> usb",
      "power -> usb",
    ],
    ["1 usb lid=true power=true", "2 usb"],
  )
  expect change.compared().newly_idle_rules() == [1, 4]
}
