// Finds a short list of rules that decides every possible point as a long one does.

import ../cubes { Cube }
import ../encoding { Rule }
import ../gaps { is_covered }
import ./pruning { prune }
import ./widening { widen_first }

pub fn minimize_in_order(rules: [Rule], impossible: [Cube]) -> List<Rule> {
  prune(rebuild(rules, impossible), impossible)
}

// Builds a new list from the top. Each rule is widened as it's placed, and those that it then
// hides are dropped.
fn rebuild(take waiting: List<Rule>, impossible: [Cube]) -> List<Rule> {
  var placed = List<Rule>(), taken = copy impossible
  while not waiting.is_empty() {
    if is_covered(waiting[0].cube, taken) {
      waiting.remove(0)
      continue
    }

    wide = widen_first(waiting, taken)
    placed.push(Rule { cube: wide, outcome: waiting.remove(0).outcome })
    taken.push(wide)
    waiting.retain(rule => not wide.contains(rule.cube))
  }

  placed
}
