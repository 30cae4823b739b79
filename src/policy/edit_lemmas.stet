// Proofs about what an edit of the rules can do to a wake. None of this runs.
part of comparisons

import ./decisions { applies, lists }
import ./sameness { agree_on, count_as_same, same_rules_agree }

// Every wake that's listed was decided by a removed rule before, or by an added rule after.
pub proof fn an_edit_explains_each_change(comparison: Comparison, at: Size) {
  claim if comparison.newly_blocked().has(at) or comparison.newly_allowed().has(at) {
    was_decided_by(comparison.removed_rules(), comparison.before, at)
      or was_decided_by(comparison.added_rules(), comparison.after, at)
  }

  spec before = comparison.before
  spec after = comparison.after
  if at < after.wakes.size {
    spec wake = after.wakes[at]
    prove if comparison.newly_blocked().has(at) or comparison.newly_allowed().has(at) {
      changes(comparison, wake)
    }

    prove was_decided_by(comparison.removed_rules(), before, at)
      or keeps_deciders(before.rules, after.rules, wake)
    prove was_decided_by(comparison.added_rules(), after, at)
      or keeps_deciders(after.rules, before.rules, wake)
    if keeps_deciders(before.rules, after.rules, wake)
        and keeps_deciders(after.rules, before.rules, wake) {
      kept_deciders_keep_the_verdict(before.rules, after.rules, wake)
    }
  }
}

spec fn was_decided_by(listed: [EditedRule], audit: Audit, wake_at: Size) -> Bool {
  wake_at < audit.decisions.size
    and any entry in listed { audit.decisions[wake_at].deciders.has(entry.at) }
}

// Whether each of the `rules` that decides the wake is also in `other_rules`.
spec fn keeps_deciders(rules: [Rule], other_rules: [Rule], wake: Wake) -> Bool {
  every rule in rules {
    if decides(rule, rules, wake) { has_same(other_rules, rule) }
  }
}

pub proof fn kept_deciders_keep_the_verdict(first: [Rule], second: [Rule], wake: Wake) {
  require keeps_deciders(first, second, wake), keeps_deciders(second, first, wake)
  claim is_permitted(first, wake) == is_permitted(second, wake)

  if is_permitted(first, wake) { still_permitted(first, second, wake) }
  if is_permitted(second, wake) { still_permitted(second, first, wake) }
}

proof fn still_permitted(first: [Rule], second: [Rule], wake: Wake) {
  require keeps_deciders(first, second, wake), keeps_deciders(second, first, wake)
  require is_permitted(first, wake)
  claim is_permitted(second, wake)

  spec best = most_specific(first, wake, first.size)
  still_decides(first[best], first, second, wake)
  prove every rule in second {
    if decides(rule, second, wake) { lists(rule, wake) }
  } by {
    still_decides(rule, second, first, wake)
  }
}

// A rule can only stop deciding if a more specific one takes over, and that one would be new.
proof fn still_decides(rule: Rule, rules: [Rule], other_rules: [Rule], wake: Wake) {
  require decides(rule, rules, wake), has_same(other_rules, rule)
  require keeps_deciders(other_rules, rules, wake)
  claim has_decider_siding_with(other_rules, rule, wake)

  prove every other in other_rules {
    if count_as_same(rule, other) { agree_on(rule, other, wake) }
  } by {
    same_rules_agree(rule, other, wake)
  }

  prove every other in other_rules {
    if decides(other, other_rules, wake) { other.fields.size <= rule.fields.size }
  } by {
    prove every kept in rules {
      if count_as_same(other, kept) { agree_on(other, kept, wake) }
    } by {
      same_rules_agree(other, kept, wake)
    }
  }

  spec best = most_specific(other_rules, wake, other_rules.size)
  prove best >= 0 and decides(other_rules[best], other_rules, wake)
}

// The position of a most specific match among the first `size` rules, or -1 if none matches.
spec fn most_specific(rules: [Rule], wake: Wake, size: Int) -> Int {
  require 0 <= size <= rules.size
  claim result == -1 or (0 <= result < size and applies(rules[result], wake))
  claim every at in 0..size {
    if applies(rules[at], wake) {
      result >= 0 and rules[at].fields.size <= rules[result].fields.size
    }
  }

  if size == 0 { return -1 }
  best = most_specific(rules, wake, size - 1)
  last = rules[size - 1]
  if applies(last, wake) and (best < 0 or last.fields.size > rules[best].fields.size) {
    size - 1
  } else {
    best
  }
}

spec fn has_decider_siding_with(rules: [Rule], rule: Rule, wake: Wake) -> Bool {
  any other in rules {
    decides(other, rules, wake) and lists(other, wake) == lists(rule, wake)
  }
}
