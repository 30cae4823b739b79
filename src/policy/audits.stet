// Replays a whole trace against the rules.
pub module

import traces { Wake }
import ./decisions { Decision, decide }
import ./policy { Rule }

// `decisions` has an entry for each wake.
pub type Audit {
  pub readonly rules: [Rule],
  pub readonly wakes: [Wake],
  pub readonly decisions: List<Decision>,
}
  // Every wake gets exactly one verdict, which is the one that the rules give it.
  claim @decisions.size == @wakes.size
  claim every at, wake in @wakes {
    @decisions[at].verdict.is_allowed == decisions.is_permitted(@rules, wake)
  }
  claim every at, wake in @wakes {
    every rule_at, rule in @rules {
      @decisions[at].deciders.has(rule_at) == decisions.decides(rule, @rules, wake)
    }
  }
  claim every at, wake in @wakes { decisions.shows_fits(@decisions[at], @rules, wake) }

pub fn replay(rules: [Rule], wakes: [Wake]) -> Audit {
  claim identical(result.rules, rules) and identical(result.wakes, wakes)
  claim every at, wake in wakes { result.decisions[at] == decide(rules, wake) }

  Audit { rules, wakes, decisions: wakes.map(wake => decide(rules, wake)) }
}

// Returns the positions of the wakes that the policy would have blocked, in order.
pub fn Audit.blocked(self) -> List<Size> {
  claim every at in result { at < @wakes.size }
  claim every at, wake in @wakes { result.has(at) == not decisions.is_permitted(@rules, wake) }
  claim every later in 1..result.size { result[later - 1] < result[later] }

  var found = List<Size>()
  for at, decision in @decisions {
    invariant every listed in found { listed < at and not @decisions[listed].verdict.is_allowed }
    invariant every done in 0..at { @decisions[done].verdict.is_allowed or found.has(done) }

    if not decision.verdict.is_allowed { found.push(at) }
  }

  found
}

// Returns the positions of the rules that never decided a wake, in order.
pub fn Audit.idle_rules(self) -> List<Size> {
  claim every at in result { at < @rules.size }
  claim every later in 1..result.size { result[later - 1] < result[later] }
  claim every at in 0..@rules.size {
    result.has(at) == every decision in @decisions { not decision.deciders.has(at) }
  }

  // Nobody is told to drop a rule that settles one of their wakes.
  claim every at in result {
    every wake in @wakes { not decisions.decides(@rules[at], @rules, wake) }
  }

  var found = List<Size>()
  for at in 0..@rules.size {
    invariant every listed in found { listed < at and not @has_decided(listed) }
    invariant every done in 0..at { @has_decided(done) or found.has(done) }

    if not @has_decided(at) { found.push(at) }
  }

  found
}

// Counts the wakes that the rule matched, whether or not it decided them.
pub fn Audit.matched_count(self, rule_at: Size) -> Int {
  require rule_at < @rules.size
  claim result == @wakes.count(wake => decisions.applies(@rules[rule_at], wake))

  @decisions.count(decision => decision.fits[rule_at] is :matches)
}

// Counts the wakes that the rule couldn't judge.
pub fn Audit.undecided_count(self, rule_at: Size) -> Int {
  require rule_at < @rules.size
  claim result == @wakes.count(wake => decisions.is_undecided(@rules[rule_at], wake))

  @decisions.count(decision => decision.fits[rule_at].is_undecided)
}

internal fn Audit.has_decided(self, rule_at: Size) -> Bool {
  @decisions.any(decision => decision.deciders.has(rule_at))
}

// The spec of `has_decided`.
internal spec fn decides_any(audit: Audit, rule_at: Size) -> Bool {
  any decision in audit.decisions { decision.deciders.has(rule_at) }
}
