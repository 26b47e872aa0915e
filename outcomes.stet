// Shrinks the rows of each outcome apart from the others.

import ./cubes { Cube }
import ./encoding { Rule }
import ./pruning { Needed, prune }

pub data NewRule { needed: Needed, outcome: Text }

// The outcomes stay in the order in which they first appear.
pub fn shrink_each(rules: [Rule], impossible: [Cube]) -> List<NewRule> {
  var shrunk = List<NewRule>(), rest = copy rules
  while not rest.is_empty() {
    outcome = rest[0].outcome
    cubes = rest.filter(rule => rule.outcome == outcome).map(rule => rule.cube)
    shrunk.append(prune(cubes, impossible).map(needed => NewRule { needed, outcome }))
    rest.retain(rule => rule.outcome != outcome)
  }

  shrunk
}
