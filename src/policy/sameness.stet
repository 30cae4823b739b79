// When two rules are the same, so that `--against` shows neither as removed or added. There's only
// one such relation, and it needs all of these:
//
// - The conditions have the same wording, which leaves out all spacing and letter case.
// - The conditions were read the same, but for the case of a text whose comparison ignores it.
// - The rules allow the same sources.
//
// The wording alone would confuse "a b" with "AB", and what was read alone 10.0 with 10.00.
//
// The code comes first, then its specs, and then the proof that same rules agree on every wake.
pub module

import filters { Filter, Operand, Record }
import traces { Wake }
import ./audits { Audit, decides_any }
import ./conditions { meaning }
import ./decisions { applies, lists }
import ./policy { Rule, Sources }
import ./state_fields { names }

pub fn are_same(first: Rule, second: Rule) -> Bool {
  claim result == count_as_same(first, second)

  first.wording == second.wording
    and are_same_conditions(first.condition, second.condition)
    and are_same_sources(first.sources, second.sources)
}

internal fn find_same(rules: [Rule], rule: Rule) -> Size? {
  claim (result is not none) == has_same(rules, rule)
  claim if result is some(at) { at < rules.size and count_as_same(rule, rules[at]) }

  rules.find_where(other => are_same(rule, other))
}

// Whether the audit has a rule that's the same, and that decided a wake.
internal fn same_rule_decided(audit: Audit, rule: Rule) -> Bool {
  claim result == has_same_decider(audit, rule)

  // Same rules decide the same wakes, so the first one will do.
  first = find_same(audit.rules, rule) else return false
  prove every at in 0..audit.rules.size {
    every wake_at in 0..audit.wakes.size {
      if count_as_same(rule, audit.rules[at]) {
        audit.decisions[wake_at].deciders.has(at) == audit.decisions[wake_at].deciders.has(first)
      }
    }
  } by {
    same_rules_agree(rule, audit.rules[first], audit.wakes[wake_at])
    same_rules_agree(rule, audit.rules[at], audit.wakes[wake_at])
  }

  audit.has_decided(first)
}

// A Rule keeps this from when it's loaded, since it may be compared with every rule of a file.
internal fn wording_of(condition: Str) -> List<u8> {
  condition.trim().bytes.filter(byte => byte is not ' ' | '\t').map(byte => byte.lower_ascii())
}

// `power contains "BAT"` is the same as `power contains "bat"`, and likewise for the other
// comparisons that ignore case.
fn are_same_conditions(first: Filter, second: Filter) -> Bool {
  claim result == conditions_count_as_same(first, second)

  match (first, second) {
    (:all_of(parts), :all_of(others))
        | (:any_of(parts), :any_of(others))
        | (:none_of(parts), :none_of(others)) => {
      if parts.size != others.size { return false }
      for at, part in parts {
        if not are_same_conditions(part, others[at]) { return false }
      }

      true
    }
    (:compare(left, comparison, right), :compare(other_left, other_comparison, other_right)) => {
      ignores_case = comparison is :contains | :starts_with | :like
      comparison == other_comparison
        and are_same_operands(left, other_left, ignores_case)
        and are_same_operands(right, other_right, ignores_case)
    }
    (:one_of(operand, values), :one_of(other, others)) => {
      if values.size != others.size { return false }
      for at, value in values {
        if not value.is_same_as(others[at]) { return false }
      }

      are_same_operands(operand, other)
    }
    (:is_null(operand), :is_null(other)) => are_same_operands(operand, other)
    (:exists(relation, inner), :exists(other, other_inner)) =>
      relation == other and are_same_conditions(inner, other_inner)
    else => false
  }
}

fn are_same_operands(first: Operand, second: Operand, ignores_case: Bool = false) -> Bool {
  match (first, second) {
    (:field(name), :field(other)) => name == other
    (:value(:text(text)), :value(:text(other))) if ignores_case => text.equals_no_case_ascii(other)
    (:value(value), :value(other)) => value.is_same_as(other)
    else => false
  }
}

fn are_same_sources(first: Sources, second: Sources) -> Bool {
  match (first, second) {
    (:any_source, :any_source) => true
    (:only(listed), :only(others)) => Set.of(listed) == Set.of(others)
    else => false
  }
}

// The rest of this file is for claims. It shares none of the code above.

// The spec of `are_same`.
internal spec fn count_as_same(first: Rule, second: Rule) -> Bool {
  first.wording == second.wording
    and conditions_count_as_same(first.condition, second.condition)
    and (first.sources is :any_source) == (second.sources is :any_source)
    and every source: Text {
      is_named_in(first.sources, source) == is_named_in(second.sources, source)
    }
}

spec fn is_named_in(sources: Sources, source: Text) -> Bool {
  sources is :only(listed) and listed.has(source)
}

// The spec of whether `find_same` finds one.
internal spec fn has_same(rules: [Rule], rule: Rule) -> Bool {
  any other in rules { count_as_same(rule, other) }
}

// The spec of `same_rule_decided`.
internal spec fn has_same_decider(audit: Audit, rule: Rule) -> Bool {
  any at, other in audit.rules { count_as_same(rule, other) and decides_any(audit, at) }
}

// The spec of `are_same_conditions`. The two are identical, except for the case of texts in
// comparisons that ignore it.
spec fn conditions_count_as_same(first: Filter, second: Filter) -> Bool {
  match (first, second) {
    (:all_of(parts), :all_of(others))
      | (:any_of(parts), :any_of(others))
      | (:none_of(parts), :none_of(others)) => parts.size == others.size
        and every at, part in parts { conditions_count_as_same(part, others[at]) }
    (:compare(left, comparison, right), :compare(other_left, other_comparison, other_right))
      if comparison is :contains | :starts_with | :like => comparison == other_comparison
        and are_identical_but_for_case(left, other_left)
        and are_identical_but_for_case(right, other_right)
    (:exists(relation, inner), :exists(other, other_inner)) =>
      relation == other and conditions_count_as_same(inner, other_inner)
    else => identical(first, second)
  }
}

spec fn are_identical_but_for_case(first: Operand, second: Operand) -> Bool {
  match (first, second) {
    (:value(:text(text)), :value(:text(other))) => text.lower_ascii() == other.lower_ascii()
    else => identical(first, second)
  }
}

// Whether either rule could stand in for the other when this wake is decided. That follows from
// being the same, but different rules can agree on a wake too.
internal spec fn agree_on(first: Rule, second: Rule, wake: Wake) -> Bool {
  applies(first, wake) == applies(second, wake)
    and lists(first, wake) == lists(second, wake)
    and first.fields.size == second.fields.size
}

pub proof fn same_rules_agree(first: Rule, second: Rule, wake: Wake) {
  require count_as_same(first, second)
  claim agree_on(first, second, wake)

  same_conditions_share_answers(first.condition, second.condition, wake.state)
  prove every field: Text { first.fields.has(field) == second.fields.has(field) } by {
    same_conditions_share_fields(first.condition, second.condition, field)
  }

  prove first.fields == second.fields
}

pub proof fn same_conditions_share_answers(first: Filter, second: Filter, state: Record) {
  require conditions_count_as_same(first, second)
  claim meaning(first, state) == meaning(second, state)

  if (first, second) is (:all_of(parts), :all_of(others))
      | (:any_of(parts), :any_of(others))
      | (:none_of(parts), :none_of(others)) {
    prove every at in 0..parts.size { meaning(parts[at], state) == meaning(others[at], state) } by {
      same_conditions_share_answers(parts[at], others[at], state)
    }
  }
}

pub proof fn same_conditions_share_fields(first: Filter, second: Filter, field: Text) {
  require conditions_count_as_same(first, second)
  claim names(first, field) == names(second, field)

  match (first, second) {
    (:all_of(parts), :all_of(others))
        | (:any_of(parts), :any_of(others))
        | (:none_of(parts), :none_of(others)) => {
      prove every at in 0..parts.size { names(parts[at], field) == names(others[at], field) } by {
        same_conditions_share_fields(parts[at], others[at], field)
      }
    }
    (:exists(_, inner), :exists(_, other_inner)) =>
      same_conditions_share_fields(inner, other_inner, field)
    else => {}
  }
}
