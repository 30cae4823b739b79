// Proofs about what an edit of the rules can do to a wake. None of this runs.
part of decisions

// Whether each of the `rules` that decides the wake is also in `other_rules`.
pub spec fn keeps_deciders(rules: [Rule], other_rules: [Rule], wake: Wake) -> Bool {
  every rule in rules {
    if decides(rule, rules, wake) { policy.has_alike(other_rules, rule) }
  }
}

pub proof fn kept_deciders_keep_the_verdict(first: [Rule], second: [Rule], wake: Wake) {
  require keeps_deciders(first, second, wake), keeps_deciders(second, first, wake)
  claim is_permitted(first, wake) == is_permitted(second, wake)

  if is_permitted(first, wake) { still_permitted(first, second, wake) }
  if is_permitted(second, wake) { still_permitted(second, first, wake) }
}

proof fn still_permitted(first: [Rule], second: [Rule], wake: Wake) {
  require keeps_deciders(first, second, wake), keeps_deciders(second, first, wake)
  require is_permitted(first, wake)
  claim is_permitted(second, wake)

  spec best = most_specific(first, wake, first.size)
  still_decides(first[best], first, second, wake)
  prove every rule in second {
    if decides(rule, second, wake) { lists(rule, wake) }
  } by {
    still_decides(rule, second, first, wake)
  }
}

// A rule can only stop deciding if a more specific one takes over, and that one would be new.
proof fn still_decides(rule: Rule, rules: [Rule], other_rules: [Rule], wake: Wake) {
  require decides(rule, rules, wake), policy.has_alike(other_rules, rule)
  require keeps_deciders(other_rules, rules, wake)
  claim has_decider_like(other_rules, rule, wake)

  prove every other in other_rules {
    if policy.are_alike(rule, other) { act_alike(rule, other, wake) }
  } by {
    alike_rules_act_alike(rule, other, wake)
  }

  prove every other in other_rules {
    if decides(other, other_rules, wake) { other.fields.size <= rule.fields.size }
  } by {
    prove every kept in rules {
      if policy.are_alike(other, kept) { act_alike(other, kept, wake) }
    } by {
      alike_rules_act_alike(other, kept, wake)
    }
  }

  spec best = most_specific(other_rules, wake, other_rules.size)
  prove best >= 0 and decides(other_rules[best], other_rules, wake)
}

// The position of a most specific match among the first `size` rules, or -1 if none matches.
spec fn most_specific(rules: [Rule], wake: Wake, size: Int) -> Int {
  require 0 <= size <= rules.size
  claim result == -1 or (0 <= result < size and applies(rules[result], wake))
  claim every at in 0..size {
    if applies(rules[at], wake) {
      result >= 0 and rules[at].fields.size <= rules[result].fields.size
    }
  }

  if size == 0 { return -1 }
  best = most_specific(rules, wake, size - 1)
  last = rules[size - 1]
  if applies(last, wake) and (best < 0 or last.fields.size > rules[best].fields.size) {
    size - 1
  } else {
    best
  }
}

pub proof fn alike_rules_act_alike(first: Rule, second: Rule, wake: Wake) {
  require policy.are_alike(first, second)
  claim act_alike(first, second, wake)

  sameness.recasing_keeps_the_answer(first.condition, second.condition, wake.state)
  prove every field: Text { first.fields.has(field) == second.fields.has(field) } by {
    sameness.recasing_keeps_the_names(first.condition, second.condition, field)
  }

  prove first.fields == second.fields
}

pub spec fn act_alike(first: Rule, second: Rule, wake: Wake) -> Bool {
  applies(first, wake) == applies(second, wake)
    and lists(first, wake) == lists(second, wake)
    and first.fields.size == second.fields.size
}

spec fn has_decider_like(rules: [Rule], rule: Rule, wake: Wake) -> Bool {
  any other in rules {
    decides(other, rules, wake) and lists(other, wake) == lists(rule, wake)
  }
}
