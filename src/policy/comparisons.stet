// Compares the audits of one trace under two rule files.
pub module

import traces { Wake }
import ./audits { Audit }
import ./policy { Rule }

pub type Comparison { pub readonly before: Audit, pub readonly after: Audit }
  claim identical(@before.wakes, @after.wakes)

// The counts for one source. `changed` counts both directions.
pub data Tally {
  source: Text,
  wakes: Int = 0,
  blocked_before: Int = 0,
  blocked_after: Int = 0,
  changed: Int = 0,
}

pub fn compare(old_rules: [Rule], new_rules: [Rule], wakes: [Wake]) -> Comparison {
  Comparison { before: audits.replay(old_rules, wakes), after: audits.replay(new_rules, wakes) }
}

// Returns the positions of the wakes that were allowed before and are denied after, in order.
pub fn Comparison.newly_blocked(self) -> List<Size> {
  @after.blocked().filter(at => @has_changed(at))
}

// Returns the positions of the wakes that were denied before and are allowed after, in order.
pub fn Comparison.newly_allowed(self) -> List<Size> {
  @before.blocked().filter(at => @has_changed(at))
}

// Returns a tally for each source. Those with the most changed verdicts come first, and ties are in
// the order that they first appear.
pub fn Comparison.tallies(self) -> List<Tally> {
  var by_source = Map<Text, Tally>()
  for at, wake in @after.wakes {
    edit tally = by_source.get_or_insert_by(wake.source, () => Tally { source: wake.source })
    tally.wakes += 1
    if not @before.decisions[at].verdict.is_allowed { tally.blocked_before += 1 }
    if not @after.decisions[at].verdict.is_allowed { tally.blocked_after += 1 }
    if @has_changed(at) { tally.changed += 1 }
  }

  by_source.values().sorted_by(tally => -tally.changed)
}

// A wake that's denied for another reason has kept its verdict.
fn Comparison.has_changed(self, wake_at: Size) -> Bool {
  @before.decisions[wake_at].verdict.is_allowed != @after.decisions[wake_at].verdict.is_allowed
}
