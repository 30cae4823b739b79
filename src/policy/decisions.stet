// Decides one wake. Rules are referred to by their positions in the list.
pub module

import traces { Wake }
import ./conditions
import ./policy { Rule }
import ./state_fields

// How a rule's condition stands to a wake's state.
pub table Fit    | is_undecided: Bool {
  matches        | false
  does_not_match | false
  lacks_field    | true
  cannot_compare | true
}

pub table Verdict | is_allowed: Bool {
  allowed         | true
  forbidden       | false
  conflict        | false
  no_match        | false
}

// `fits` has an entry for each rule, and `deciders` are the most specific of those that match.
pub data Decision { verdict: Verdict, fits: List<Fit>, deciders: List<Size> }

pub fn fit(rule: Rule, wake: Wake) -> Fit {
  claim (result is :lacks_field) == any field in rule.fields { not wake.state.has(field) }
  claim (result is :matches) == applies(rule, wake)
  claim (result is :does_not_match)
    == (has_fields(rule, wake) and conditions.meaning(rule.condition, wake.state) == some(false))
  claim (result is :cannot_compare)
    == (has_fields(rule, wake) and conditions.meaning(rule.condition, wake.state) is none)

  // The condition alone would accept `a or b` without b, and then count b toward its specificity.
  if rule.fields.any(field => not wake.state.has(field)) { return :lacks_field }

  is_true = conditions.answer(rule.condition, wake.state) else return :cannot_compare
  if is_true { :matches } else { :does_not_match }
}

pub fn decide(rules: [Rule], wake: Wake) -> Decision {
  claim result.fits == rules.map(rule => fit(rule, wake))
  claim shows_fits(result, rules, wake)

  // The deciders are exactly the most specific matching rules.
  claim every at in result.deciders { at < rules.size }
  claim every at, rule in rules { result.deciders.has(at) == decides(rule, rules, wake) }
  claim every later in 1..result.deciders.size {
    result.deciders[later - 1] < result.deciders[later]
  }

  claim result.verdict.is_allowed == is_permitted(rules, wake)
  claim (result.verdict is :conflict) == is_disputed(rules, wake)
  claim (result.verdict is :forbidden) == is_forbidden(rules, wake)
  claim (result.verdict is :no_match) == every rule in rules { not applies(rule, wake) }

  // A matching rule that leaves the source out only ever gives way to a more specific one.
  claim every strict in rules {
    if result.verdict.is_allowed and applies(strict, wake) and not lists(strict, wake) {
      any other in rules {
        applies(other, wake) and lists(other, wake) and other.fields.size > strict.fields.size
      }
    }
  }

  // A reading that the recorder didn't get never decides a wake.
  claim every at in result.deciders {
    every field: Text {
      if state_fields.names(rules[at].condition, field) { wake.state.has(field) }
    }
  }

  fits = rules.map(rule => fit(rule, wake))
  deciders = most_specific_matches(rules, fits)
  is_allowed_by_one = deciders.any(at => rules[at].allows(wake.source))
  is_denied_by_one = deciders.any(at => not rules[at].allows(wake.source))
  Decision { verdict: verdict_of(is_allowed_by_one, is_denied_by_one), fits, deciders }
}

fn most_specific_matches(rules: [Rule], fits: [Fit]) -> List<Size> {
  require fits.size == rules.size
  claim every at in result { at < rules.size }
  claim every at, rule in rules {
    result.has(at)
      == (fits[at] is :matches and every other_at, other in rules {
        if fits[other_at] is :matches { other.fields.size <= rule.fields.size }
      })
  }

  claim every later in 1..result.size { result[later - 1] < result[later] }
  claim result.is_empty() == not fits.has(:matches)

  var matching = List<Size>()
  for at in 0..fits.size {
    invariant every found in matching { found < at and fits[found] is :matches }
    invariant every later in 0..matching.size {
      every earlier in 0..later { matching[earlier] < matching[later] }
    }

    invariant every done in 0..at {
      if fits[done] is :matches { matching.has(done) }
    }

    if fits[at] is :matches { matching.push(at) }
  }

  highest = matching.map(at => rules[at].specificity()).max() else return []
  matching.filter(at => rules[at].specificity() == highest)
}

table verdict_of(is_allowed_by_one: Bool, is_denied_by_one: Bool) -> Verdict {
  true  | false => :allowed
  false | true  => :forbidden
  true  | true  => :conflict
  false | false => :no_match
}

// The rest of this file is SPEC.md's wording, for claims. It shares none of the code above.

spec fn has_fields(rule: Rule, wake: Wake) -> Bool {
  every field in rule.fields { wake.state.has(field) }
}

internal spec fn applies(rule: Rule, wake: Wake) -> Bool {
  has_fields(rule, wake) and conditions.meaning(rule.condition, wake.state) == some(true)
}

pub spec fn is_undecided(rule: Rule, wake: Wake) -> Bool {
  not has_fields(rule, wake) or conditions.meaning(rule.condition, wake.state) is none
}

// Whether the decision shows which rules match the wake, and which are undecided for it.
pub spec fn shows_fits(decision: Decision, rules: [Rule], wake: Wake) -> Bool {
  decision.fits.size == rules.size and every at, rule in rules {
    (decision.fits[at] is :matches) == applies(rule, wake)
      and (decision.fits[at] is :lacks_field | :cannot_compare) == is_undecided(rule, wake)
  }
}

internal spec fn lists(rule: Rule, wake: Wake) -> Bool {
  rule.sources is :any_source or (rule.sources is :only(names) and names.has(wake.source))
}

pub spec fn decides(rule: Rule, rules: [Rule], wake: Wake) -> Bool {
  applies(rule, wake) and every other in rules {
    if applies(other, wake) { other.fields.size <= rule.fields.size }
  }
}

pub spec fn is_permitted(rules: [Rule], wake: Wake) -> Bool {
  (any rule in rules { decides(rule, rules, wake) }) and every rule in rules {
    if decides(rule, rules, wake) { lists(rule, wake) }
  }
}

spec fn is_disputed(rules: [Rule], wake: Wake) -> Bool {
  (any rule in rules { decides(rule, rules, wake) and lists(rule, wake) })
    and any rule in rules { decides(rule, rules, wake) and not lists(rule, wake) }
}

spec fn is_forbidden(rules: [Rule], wake: Wake) -> Bool {
  (any rule in rules { decides(rule, rules, wake) }) and every rule in rules {
    if decides(rule, rules, wake) { not lists(rule, wake) }
  }
}
