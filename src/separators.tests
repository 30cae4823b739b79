// What separates the words and lines of a file can't be seen, so it mustn't change what's read.
import policy
import traces

// Every character that a blank line may hold.
fn all_spaces() -> List<Char> {
  var found = List<Char>()
  for code in 0..=0xffff {
    if Char.of(u32(code)) is some(next) and next != '\n' and "{next}".is_blank() {
      found.push(next)
    }
  }

  found
}

const spaces: List<Char> = all_spaces()

test "any space separates words, and is part of one only inside quotes" {
  space = each(spaces)
  gap = each("{space}", " {space}", "{space} ")
  spaced = [
    "_fields_lid_,_dock_,_mode_",
    "_1:00_usb_lid=closed_dock=true_mode='a_b'_",
    "_2:00_'a_b'_lid=open_# dock=true",
  ].join("\n")

  recorded = traces.parse(spaced.replace("_", gap).bytes)
  expect recorded.fields == Set.of(["lid", "dock", "mode"])
  expect recorded.wakes.map(wake => wake.source) == ["usb", "a{gap}b"]
  expect recorded.wakes.map(wake => wake.state.values())
    == [[:text("closed"), :bool(true), :text("a{gap}b")], [:text("open")]]

  listed = "true ->_any_\ntrue ->_none_# usb\ntrue ->_usb_,_'a_b'_,_alarm_"
  expect policy.parse(listed.replace("_", gap).bytes, recorded.fields).map(rule => rule.sources)
    == [:any_source, :only([]), :only(["usb", "a{gap}b", "alarm"])]
}
