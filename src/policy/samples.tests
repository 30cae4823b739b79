// Builds the rules and wakes that the tests of deciding, comparing and reporting start from.
pub module

import syntax { Mistake }
import traces { Trace, Wake }
import ./comparisons { Comparison }
import ./policy { Rule }

// The rules and the wakes that a Comparison borrows.
pub data Edit { old_rules: List<Rule>, new_rules: List<Rule>, wakes: List<Wake> }

// The fields are declared on line 1, so the first wake is on line 2.
fn trace_of(wake_lines: [Str]) -> Trace {
  traces.parse("fields lid, power, charge\n{wake_lines.join("\n")}\n".bytes)
}

pub fn wakes_of(lines: [Str]) -> List<Wake> fails Mistake { trace_of(lines).wakes }

pub fn rules_of(lines: [Str]) -> List<Rule> fails Mistake {
  policy.parse(lines.join("\n").bytes, trace_of([]).fields)
}

pub fn edit_of(old_lines: [Str], new_lines: [Str], wake_lines: [Str]) -> Edit fails Mistake {
  Edit {
    old_rules: rules_of(old_lines),
    new_rules: rules_of(new_lines),
    wakes: wakes_of(wake_lines),
  }
}

pub fn Edit.compared(self) -> Comparison { comparisons.compare(@old_rules, @new_rules, @wakes) }
