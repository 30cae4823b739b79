// Replays a whole trace against the rules.
pub module

import traces { Wake }
import ./decisions { Decision, decide }
import ./policy { Rule }

// `decisions` has an entry for each wake.
pub type Audit {
  pub readonly rules: [Rule],
  pub readonly wakes: [Wake],
  pub readonly decisions: List<Decision>,
}
  // Every wake gets exactly one verdict, which is the one that the rules give it.
  claim @decisions.size == @wakes.size
  claim every at, wake in @wakes { @decisions[at] == decide(@rules, wake) }

pub fn replay(rules: [Rule], wakes: [Wake]) -> Audit {
  claim identical(result.rules, rules) and identical(result.wakes, wakes)

  Audit { rules, wakes, decisions: wakes.map(wake => decide(rules, wake)) }
}
