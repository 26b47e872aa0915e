// Discards the cubes that others cover.

import ./cubes { Cube, Point }
import ./gaps { find_gap, near }

// A cube that has to stay, and a possible point that no other cube has.
pub data Needed { cube: Cube, witness: Point }

// Keeps the cubes in their order. Where there's a choice, it's the earlier one that goes.
pub fn prune(cubes: [Cube], impossible: [Cube]) -> List<Needed> {
  var kept = List<Needed>(), settled = copy impossible
  for at, cube in cubes {
    if find_gap(cube, near(cube, settled) + near(cube, cubes[at + 1..])) is some(gap) {
      kept.push(Needed { cube, witness: gap.first_point() })
      settled.push(cube)
    }
  }

  kept
}
