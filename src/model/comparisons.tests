// A slow model of the report that `--against` asks for. It calls none of the program's code.
import server/scenarios { CommandResult }
import ../command/machine { refused }
import ./audits { World, wakes_counted }
import ./layouts { Style }
import ./rules { ModelRule, is_allowed }
import ./wakes { ModelWake, Source }

// Both worlds have the same trace.
pub data Change { before: World, after: World }

fn ModelRule.is_same_as(self, other: ModelRule) -> Bool {
  style = Style { is_upper: true }
  @condition.written(style) == other.condition.written(style)
    and @allows_alarm == other.allows_alarm
    and @allows_usb == other.allows_usb
}

fn World.has_same(self, rule: ModelRule) -> Bool { @rules.any(other => other.is_same_as(rule)) }

fn World.decided_by(self, rule: ModelRule) -> List<ModelWake> {
  @wakes.filter(wake => rule.decides(@rules, wake))
}

fn Change.alters(self, wake: ModelWake) -> Bool {
  is_allowed(@before.rules, wake) != is_allowed(@after.rules, wake)
}

fn Change.counts(self, wakes: [ModelWake]) -> Text {
  before = wakes.count(wake => not is_allowed(@before.rules, wake))
  after = wakes.count(wake => not is_allowed(@after.rules, wake))
  "{wakes_counted(wakes.size)}, blocked {before} before and {after} after\n"
}

fn Change.source_lines(self) -> Text {
  var sources = List<Source>(), lines = ""
  for wake in @after.wakes { sources.push_unique(wake.source) }
  for changes in reverse 0..=@after.wakes.size {
    for source in sources {
      own = @after.wakes.filter(wake => wake.source == source)
      if own.count(wake => @alters(wake)) == changes {
        lines.add("  {source.name}: {@counts(own)}")
      }
    }
  }

  lines
}

fn Change.wake_entries(self, is_allowed_after: Bool) -> List<Text> {
  var entries = List<Text>()
  for at, wake in @after.wakes {
    if not @alters(wake) or is_allowed(@after.rules, wake) != is_allowed_after { continue }
    before = @before.explanation(wake).map(line => "      {line}\n").join("")
    after = @after.explanation(wake).map(line => "      {line}\n").join("")
    entries.push("  {@after.wake_label(at)}\n    before:\n{before}    after:\n{after}")
  }

  entries
}

fn Change.rule_entries(self, own: World, other: World) -> List<Text> {
  var entries = List<Text>()
  for at, rule in own.rules {
    if other.has_same(rule) { continue }
    decided = own.decided_by(rule)
    changed = decided.count(wake => @alters(wake))
    counts = "decided {wakes_counted(decided.size)}, of which {changed} changed verdict"
      + own.undecided_ending(at)
    entries.push(
      if decided.is_empty() { own.idle_entry(at) } else { "  {own.rule_label(at)}\n    {counts}\n" }
    )
  }

  entries
}

fn Change.kept_entries(self) -> List<Text> {
  var entries = List<Text>()
  for at, rule in @after.rules {
    had_decided = @before.has_same(rule) and not @before.decided_by(rule).is_empty()
    if had_decided and @after.decided_by(rule).is_empty() { entries.push(@after.idle_entry(at)) }
  }

  entries
}

fn section(heading: Str, entries: [Text]) -> Text {
  "\n{heading}: {entries.size}\n{entries.join("")}"
}

pub fn Change.expected_result(self) -> CommandResult {
  if @after.refusal() is some(message) { return refused(message) }
  if @before.rule_refusal() is some(message) { return refused("old.{message}") }

  CommandResult {
    exit_code: if @after.wakes.any(wake => @alters(wake)) { 1 } else { 0 },
    stdout: "Compared: {@counts(@after.wakes)}{@source_lines()}"
      + section("Newly blocked", @wake_entries(false))
      + section("Newly allowed", @wake_entries(true))
      + section("Rules removed", @rule_entries(@before, @after))
      + section("Rules added", @rule_entries(@after, @before))
      + section("Kept rules that no longer decide a wake", @kept_entries()),
  }
}
