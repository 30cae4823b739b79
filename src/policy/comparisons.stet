// Compares the audits of one trace under two rule files.
pub module

part edit_lemmas

import traces { Wake }
import ./audits { Audit, decides_any }
import ./decisions { decides, is_permitted, is_undecided }
import ./policy { Rule }
import ./sameness { find_same, has_same, has_same_decider, same_rule_decided }

pub type Comparison { pub readonly before: Audit, pub readonly after: Audit }
  claim identical(@before.wakes, @after.wakes)

// The counts for one source. `changed` counts both directions.
pub data Tally {
  source: Text,
  wakes: Int = 0,
  blocked_before: Int = 0,
  blocked_after: Int = 0,
  changed: Int = 0,
}

// A rule that only one of the files has, by its position there. It decided `decided` wakes under
// that file, and `changed` of those have another verdict under the other. It couldn't judge
// `undecided` wakes.
pub data EditedRule { at: Size, decided: Int, changed: Int, undecided: Int }

pub fn compare(old_rules: [Rule], new_rules: [Rule], wakes: [Wake]) -> Comparison {
  claim identical(result.before, audits.replay(old_rules, wakes))
  claim identical(result.after, audits.replay(new_rules, wakes))

  Comparison { before: audits.replay(old_rules, wakes), after: audits.replay(new_rules, wakes) }
}

// Returns the positions of the wakes that were allowed before and are denied after, in order.
pub fn Comparison.newly_blocked(self) -> List<Size> {
  claim every at in result { at < @after.wakes.size }
  claim every later in 1..result.size { result[later - 1] < result[later] }
  claim every at, wake in @after.wakes {
    result.has(at) == (is_permitted(@before.rules, wake) and not is_permitted(@after.rules, wake))
  }

  @after.blocked().filter(at => @has_changed(at))
}

// Returns the positions of the wakes that were denied before and are allowed after, in order.
pub fn Comparison.newly_allowed(self) -> List<Size> {
  claim every at in result { at < @after.wakes.size }
  claim every later in 1..result.size { result[later - 1] < result[later] }
  claim every at, wake in @after.wakes {
    result.has(at) == (not is_permitted(@before.rules, wake) and is_permitted(@after.rules, wake))
  }

  @before.blocked().filter(at => @has_changed(at))
}

pub fn Comparison.keeps_every_verdict(self) -> Bool {
  claim result == every at in 0..@after.wakes.size {
    @before.decisions[at].verdict.is_allowed == @after.decisions[at].verdict.is_allowed
  }

  for at in 0..@after.wakes.size {
    if @has_changed(at) { return false }
  }

  true
}

// Returns a tally for each source. Those with the most changed verdicts come first, and ties are in
// the order that they first appear.
pub fn Comparison.tallies(self) -> List<Tally> {
  claim every tally in result {
    tally.wakes > 0 and is_tally_of(self, tally, @after.wakes.size)
  }

  claim every wake in @after.wakes {
    any tally in result { tally.source == wake.source }
  }

  claim result.all_distinct(tally => tally.source)
  claim every later in 1..result.size { result[later - 1].changed >= result[later].changed }

  @tallies_by_source().values().sorted_by(tally => -tally.changed)
}

fn Comparison.tallies_by_source(self) -> Map<Text, Tally> {
  claim every source, tally in result {
    tally.source == source and tally.wakes > 0 and is_tally_of(self, tally, @after.wakes.size)
  }

  claim every wake in @after.wakes { result.has(wake.source) }

  var by_source = Map<Text, Tally>()
  for at, wake in @after.wakes {
    invariant every source, tally in by_source { tally.source == source and tally.wakes > 0 }
    invariant every source: Text {
      if by_source.get(source) is some(tally) { is_tally_of(self, tally, at) }
    }

    invariant every done in 0..at { by_source.has(@after.wakes[done].source) }

    edit tally = by_source.get_or_insert_by(wake.source, () => Tally { source: wake.source })
    prove is_tally_of(self, tally, at)
    prove @before.decisions[at].verdict.is_allowed == is_permitted(@before.rules, wake)
    prove @after.decisions[at].verdict.is_allowed == is_permitted(@after.rules, wake)
    tally.wakes += 1
    if not @before.decisions[at].verdict.is_allowed { tally.blocked_before += 1 }
    if not @after.decisions[at].verdict.is_allowed { tally.blocked_after += 1 }
    if @has_changed(at) { tally.changed += 1 }
    prove is_tally_of(self, tally, at + 1)
    prove every other: Tally {
      if other.source != wake.source and is_tally_of(self, other, at) {
        is_tally_of(self, other, at + 1)
      }
    }
  }

  by_source
}

pub fn Comparison.removed_rules(self) -> List<EditedRule> {
  claim lists_edits(self, result, @before.rules, @after.rules, @before.rules.size)

  @rules_only_in(@before, @after.rules)
}

pub fn Comparison.added_rules(self) -> List<EditedRule> {
  claim lists_edits(self, result, @after.rules, @before.rules, @after.rules.size)

  @rules_only_in(@after, @before.rules)
}

// Returns the positions in the new file of the kept rules that decided a wake before, and decide
// none after.
pub fn Comparison.newly_idle_rules(self) -> List<Size> {
  claim every at in result { at < @after.rules.size }
  claim every later in 1..result.size { result[later - 1] < result[later] }
  claim every at, rule in @after.rules {
    result.has(at) == (has_same_decider(@before, rule) and not decides_any(@after, at))
  }

  var found = List<Size>()
  for at, rule in @after.rules {
    invariant every listed in found { listed < at }
    invariant every done in 0..at {
      found.has(done)
        == (has_same_decider(@before, @after.rules[done]) and not decides_any(@after, done))
    }

    if same_rule_decided(@before, rule) and not @after.has_decided(at) { found.push(at) }
  }

  found
}

fn Comparison.rules_only_in(self, audit: Audit, other_rules: [Rule]) -> List<EditedRule> {
  proved require identical(audit.wakes, @after.wakes)
  claim lists_edits(self, result, audit.rules, other_rules, audit.rules.size)

  var found = List<EditedRule>()
  for at, rule in audit.rules {
    invariant every entry in found { entry.at < at }
    invariant lists_edits(self, found, audit.rules, other_rules, at)

    if find_same(other_rules, rule) is none { found.push(@edited_rule(audit, at)) }
  }

  found
}

fn Comparison.edited_rule(self, audit: Audit, at: Size) -> EditedRule {
  proved require identical(audit.wakes, @after.wakes) and at < audit.rules.size
  claim result.at == at and has_counts(self, result, audit.rules, @after.wakes.size)

  var rule = EditedRule { at, decided: 0, changed: 0, undecided: 0 }
  for wake_at, decision in audit.decisions {
    invariant rule.at == at and has_counts(self, rule, audit.rules, wake_at)

    spec wake = @after.wakes[wake_at]
    prove decision.deciders.has(at) == decides(audit.rules[at], audit.rules, wake)
    prove @has_changed(wake_at) == changes(self, wake)
    prove decision.fits[at].is_undecided == is_undecided(audit.rules[at], wake)
    if decision.fits[at].is_undecided { rule.undecided += 1 }
    if not decision.deciders.has(at) { continue }
    rule.decided += 1
    if @has_changed(wake_at) { rule.changed += 1 }
  }

  rule
}

// A wake that's denied for another reason has kept its verdict.
fn Comparison.has_changed(self, wake_at: Size) -> Bool {
  @before.decisions[wake_at].verdict.is_allowed != @after.decisions[wake_at].verdict.is_allowed
}

// The rest of this file is for claims. It shares none of the code above.

// Whether the tally has its source's counts for the first `size` wakes.
spec fn is_tally_of(comparison: Comparison, tally: Tally, size: Int) -> Bool {
  require 0 <= size <= comparison.after.wakes.size

  (old_rules, new_rules) = (comparison.before.rules, comparison.after.rules)
  wakes = comparison.after.wakes[..size]
  tally.wakes == wakes.count(wake => wake.source == tally.source)
    and tally.blocked_before
      == wakes.count(wake => wake.source == tally.source and not is_permitted(old_rules, wake))
    and tally.blocked_after
      == wakes.count(wake => wake.source == tally.source and not is_permitted(new_rules, wake))
    and tally.changed
      == wakes.count(wake => wake.source == tally.source and changes(comparison, wake))
}

spec fn changes(comparison: Comparison, wake: Wake) -> Bool {
  is_permitted(comparison.before.rules, wake) != is_permitted(comparison.after.rules, wake)
}

// Whether `listed` has those of the first `size` rules that `other_rules` lacks, each once, in
// order and with its counts.
spec fn lists_edits(
  comparison: Comparison,
  listed: [EditedRule],
  rules: [Rule],
  other_rules: [Rule],
  size: Int,
) -> Bool {
  require 0 <= size <= rules.size

  (every entry in listed {
    has_counts(comparison, entry, rules, comparison.after.wakes.size)
      and not has_same(other_rules, rules[entry.at])
  })
    and (every later in 1..listed.size { listed[later - 1].at < listed[later].at })
    and every at in 0..size {
      has_same(other_rules, rules[at]) or any entry in listed { entry.at == at }
    }
}

// Whether the entry is for one of the `rules`, and has its counts for the first `size` wakes.
spec fn has_counts(comparison: Comparison, entry: EditedRule, rules: [Rule], size: Int) -> Bool {
  require 0 <= size <= comparison.after.wakes.size

  wakes = comparison.after.wakes[..size]
  entry.at < rules.size
    and entry.decided == wakes.count(wake => decides(rules[entry.at], rules, wake))
    and entry.changed
      == wakes.count(wake => decides(rules[entry.at], rules, wake) and changes(comparison, wake))
    and entry.undecided == wakes.count(wake => is_undecided(rules[entry.at], wake))
}
