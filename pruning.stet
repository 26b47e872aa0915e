// Discards the cubes that others cover.

import ./cubes { Cube, Point, agree, covers }
import ./gaps { find_gap, near }

// A cube that has to stay, and a possible point that no other cube has.
pub data Needed { cube: Cube, witness: Point }

// Keeps the cubes in their order. Where there's a choice, it's the earlier one that goes.
pub fn prune(cubes: [Cube], impossible: [Cube]) -> List<Needed> {
  claim result.size <= cubes.size
  claim agree(cubes_of(result), cubes, impossible)
  claim are_all_needed(result, impossible)
  claim every needed in result {
    any cube in cubes { identical(cube, needed.cube) }
  }

  var kept = List<Needed>(), settled = copy impossible
  for at, cube in cubes {
    invariant every point: Point {
      covers(settled, point) == (covers(impossible, point) or covers(cubes_of(kept), point))
    }

    invariant every point: Point {
      if covers(cubes_of(kept), point) { covers(cubes, point) }
    }

    invariant every point: Point {
      if covers(cubes, point) { covers(settled, point) or covers(cubes[at..], point) }
    }

    // A cube that's kept stays needed, since none of those still to come has its witness.
    invariant are_all_needed(kept, impossible)
    invariant every needed in kept { not covers(cubes[at..], needed.witness) }

    if find_gap(cube, near(cube, settled) + near(cube, cubes[at + 1..])) is some(gap) {
      kept.push(Needed { cube, witness: gap.first_point() })
      settled.push(cube)
    }
  }

  kept
}

pub spec fn cubes_of(kept: [Needed]) -> [Cube] { kept.map(needed => needed.cube) }

pub spec fn are_all_needed(kept: [Needed], impossible: [Cube]) -> Bool {
  every at, needed in kept {
    not covers(impossible, needed.witness)
      and every other_at, other in kept { other.cube.has(needed.witness) == (other_at == at) }
  }
}
