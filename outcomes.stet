// Shrinks the rows of each outcome apart from the others.

import ./cubes { Cube }
import ./encoding { Encoded, Rule }
import ./gaps { shared_point }
import ./minimizing { minimize }
import ./pruning { Needed }

pub data NewRule { needed: Needed, outcome: Text }

// The outcomes stay in the order in which they first appear.
pub fn shrink_each(rules: [Rule], impossible: [Cube]) -> List<NewRule> {
  var shrunk = List<NewRule>(), rest = copy rules
  while not rest.is_empty() {
    outcome = rest[0].outcome
    cubes = rest.filter(rule => rule.outcome == outcome).map(rule => rule.cube)
    shrunk.append(minimize(cubes, impossible).map(needed => NewRule { needed, outcome }))
    rest.retain(rule => rule.outcome != outcome)
  }

  shrunk
}

// Returns the positions of the original rows that share a possible point with the cube.
pub fn sources_of(cube: Cube, original: Encoded) -> List<Size> {
  var sources = List<Size>()
  for at, rule in original.rules {
    if shared_point(cube, rule.cube, original.impossible) is not none { sources.push(at) }
  }

  sources
}
