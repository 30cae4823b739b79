// Compares the audits of one trace under two rule files.
pub module

import traces { Wake }
import ./audits { Audit }
import ./decisions { is_permitted }
import ./policy { Rule }

pub type Comparison { pub readonly before: Audit, pub readonly after: Audit }
  claim identical(@before.wakes, @after.wakes)

// The counts for one source. `changed` counts both directions.
pub data Tally {
  source: Text,
  wakes: Int = 0,
  blocked_before: Int = 0,
  blocked_after: Int = 0,
  changed: Int = 0,
}

// A rule that only one of the files has, by its position there. It decided `decided` wakes under
// that file, and `changed` of those have another verdict under the other.
pub data EditedRule { at: Size, decided: Int, changed: Int }

pub fn compare(old_rules: [Rule], new_rules: [Rule], wakes: [Wake]) -> Comparison {
  claim identical(result.before, audits.replay(old_rules, wakes))
  claim identical(result.after, audits.replay(new_rules, wakes))

  Comparison { before: audits.replay(old_rules, wakes), after: audits.replay(new_rules, wakes) }
}

// Returns the positions of the wakes that were allowed before and are denied after, in order.
pub fn Comparison.newly_blocked(self) -> List<Size> {
  claim every at in result { at < @after.wakes.size }
  claim every later in 1..result.size { result[later - 1] < result[later] }
  claim every at, wake in @after.wakes {
    result.has(at) == (is_permitted(@before.rules, wake) and not is_permitted(@after.rules, wake))
  }

  @after.blocked().filter(at => @has_changed(at))
}

// Returns the positions of the wakes that were denied before and are allowed after, in order.
pub fn Comparison.newly_allowed(self) -> List<Size> {
  claim every at in result { at < @after.wakes.size }
  claim every later in 1..result.size { result[later - 1] < result[later] }
  claim every at, wake in @after.wakes {
    result.has(at) == (not is_permitted(@before.rules, wake) and is_permitted(@after.rules, wake))
  }

  @before.blocked().filter(at => @has_changed(at))
}

// Returns a tally for each source. Those with the most changed verdicts come first, and ties are in
// the order that they first appear.
pub fn Comparison.tallies(self) -> List<Tally> {
  claim every tally in result {
    tally.wakes > 0 and is_tally_of(self, tally, @after.wakes.size)
  }

  claim every wake in @after.wakes {
    any tally in result { tally.source == wake.source }
  }

  claim result.all_distinct(tally => tally.source)
  claim every later in 1..result.size { result[later - 1].changed >= result[later].changed }

  @tallies_by_source().values().sorted_by(tally => -tally.changed)
}

fn Comparison.tallies_by_source(self) -> Map<Text, Tally> {
  claim every source, tally in result {
    tally.source == source and tally.wakes > 0 and is_tally_of(self, tally, @after.wakes.size)
  }

  claim every wake in @after.wakes { result.has(wake.source) }

  var by_source = Map<Text, Tally>()
  for at, wake in @after.wakes {
    invariant every source, tally in by_source { tally.source == source and tally.wakes > 0 }
    invariant every source: Text {
      if by_source.get(source) is some(tally) { is_tally_of(self, tally, at) }
    }

    invariant every done in 0..at { by_source.has(@after.wakes[done].source) }

    edit tally = by_source.get_or_insert_by(wake.source, () => Tally { source: wake.source })
    prove is_tally_of(self, tally, at)
    prove @before.decisions[at].verdict.is_allowed == is_permitted(@before.rules, wake)
    prove @after.decisions[at].verdict.is_allowed == is_permitted(@after.rules, wake)
    tally.wakes += 1
    if not @before.decisions[at].verdict.is_allowed { tally.blocked_before += 1 }
    if not @after.decisions[at].verdict.is_allowed { tally.blocked_after += 1 }
    if @has_changed(at) { tally.changed += 1 }
    prove is_tally_of(self, tally, at + 1)
    prove every other: Tally {
      if other.source != wake.source and is_tally_of(self, other, at) {
        is_tally_of(self, other, at + 1)
      }
    }
  }

  by_source
}

pub fn Comparison.removed_rules(self) -> List<EditedRule> { @rules_only_in(@before, @after.rules) }

pub fn Comparison.added_rules(self) -> List<EditedRule> { @rules_only_in(@after, @before.rules) }

// Returns the positions in the new file of the kept rules that decided a wake before, and decide
// none after.
pub fn Comparison.newly_idle_rules(self) -> List<Size> {
  deciding_before = positions_where(@before.rules.size, at => @before.has_decided(at))
  @after.idle_rules().filter(at => {
    deciding_before.any(old_at => @after.rules[at].is_same_as(@before.rules[old_at]))
  })
}

fn Comparison.rules_only_in(self, audit: Audit, other_rules: [Rule]) -> List<EditedRule> {
  unmatched = positions_where(audit.rules.size, at => {
    not other_rules.any(other => audit.rules[at].is_same_as(other))
  })

  unmatched.map(at => {
    decided =
      positions_where(audit.wakes.size, wake_at => audit.decisions[wake_at].deciders.has(at))
    EditedRule {
      at,
      decided: decided.size,
      changed: decided.count(wake_at => @has_changed(wake_at)),
    }
  })
}

// A wake that's denied for another reason has kept its verdict.
fn Comparison.has_changed(self, wake_at: Size) -> Bool {
  @before.decisions[wake_at].verdict.is_allowed != @after.decisions[wake_at].verdict.is_allowed
}

fn positions_where(size: Size, is_wanted: pure fn(Size) -> Bool) -> List<Size> {
  claim every at in result { at < size }
  claim every at in 0..size { result.has(at) == is_wanted(at) }
  claim every later in 1..result.size { result[later - 1] < result[later] }

  var found = List<Size>()
  for at in 0..size {
    if is_wanted(at) { found.push(at) }
  }

  found
}

// The rest of this file is for claims. It shares none of the code above.

// Whether the tally has its source's counts for the first `size` wakes.
spec fn is_tally_of(comparison: Comparison, tally: Tally, size: Int) -> Bool {
  require 0 <= size <= comparison.after.wakes.size

  (old_rules, new_rules) = (comparison.before.rules, comparison.after.rules)
  wakes = comparison.after.wakes[..size]
  tally.wakes == wakes.count(wake => wake.source == tally.source)
    and tally.blocked_before
      == wakes.count(wake => wake.source == tally.source and not is_permitted(old_rules, wake))
    and tally.blocked_after
      == wakes.count(wake => wake.source == tally.source and not is_permitted(new_rules, wake))
    and tally.changed == wakes.count(
      wake => wake.source == tally.source
        and is_permitted(old_rules, wake) != is_permitted(new_rules, wake)
    )
}
