// Finds a short list of cubes that has the same possible points as a long one.

import ./cubes { Cube }
import ./gaps { is_covered }
import ./pruning { Needed, prune }
import ./widening { widen_all }

// The result is sorted by its choices, field by field.
pub fn minimize(cubes: [Cube], impossible: [Cube]) -> List<Needed> {
  // A cube with no possible point would only draw the others toward it.
  possible = cubes.filter(cube => not is_covered(cube, impossible))
  cover = widen_and_prune(possible.sorted_by(cube => -cube.count_choices()), impossible)
  prune(cover.sorted_by(cube => cube.choice_lists()), impossible)
}

fn widen_and_prune(cubes: [Cube], impossible: [Cube]) -> List<Cube> {
  smallest_first = widen_all(cubes, impossible).sorted_by(cube => cube.count_choices())
  prune(smallest_first, impossible).map(needed => needed.cube)
}
