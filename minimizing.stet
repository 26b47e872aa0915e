// Finds a short list of cubes that has the same possible points as a long one.

import random
import ./cubes { Cube, agree, are_widest, are_widest_either_way, keep_field_count, line_up }
import ./gaps { is_covered }
import ./narrowing { narrow_all }
import ./pruning { Needed, are_all_needed, cubes_of, prune }
import ./widening { widen_all }

// The search ends after this many rounds in a row that save nothing.
const patience = 8

// The result is sorted by its choices, field by field.
pub fn minimize(cubes: [Cube], impossible: [Cube]) -> List<Needed> {
  proved require line_up(cubes, impossible)
  claim result.size <= cubes.size
  claim agree(cubes_of(result), cubes, impossible)
  claim are_all_needed(result, impossible)
  claim are_widest(cubes_of(result), cubes, impossible)

  // A cube with no possible point would only draw the others toward it.
  possible = cubes.filter(cube => not is_covered(cube, impossible))
  largest_first = possible.sorted_by(cube => -cube.count_choices())
  var cover = widen_and_prune(largest_first, impossible)
  proof are_widest_either_way(cover, largest_first, cubes, impossible)

  // Each round takes the cubes in a new order. The seed is fixed, so that the result is too.
  var rng = random.new(0), rounds_left = patience
  while rounds_left > 0 {
    decreases (cover.size, rounds_left)
    invariant cover.size <= cubes.size and agree(cover, cubes, impossible)
    invariant keep_field_count(cover, cubes) and are_widest(cover, cubes, impossible)

    size_before = cover.size
    rng.shuffle(edit cover)
    narrowed = narrow_all(cover, impossible)

    // If no cube could give way, none could in another order either.
    if not has_given_way(narrowed, cover) { break }
    cover = widen_and_prune(narrowed, impossible)
    proof are_widest_either_way(cover, narrowed, cubes, impossible)
    rounds_left = if cover.size < size_before { patience } else { rounds_left - 1 }
  }

  prune(cover.sorted_by(cube => cube.choice_lists()), impossible)
}

fn widen_and_prune(cubes: [Cube], impossible: [Cube]) -> List<Cube> {
  proved require line_up(cubes, impossible) and every cube in cubes { cube.is_inhabited() }
  claim keep_field_count(result, cubes)
  claim result.size <= cubes.size
  claim agree(result, cubes, impossible)
  claim are_widest(result, cubes, impossible)

  smallest_first = widen_all(cubes, impossible).sorted_by(cube => cube.count_choices())
  prune(smallest_first, impossible).map(needed => needed.cube)
}

// Narrowing keeps the cubes in their order.
fn has_given_way(narrowed: [Cube], cover: [Cube]) -> Bool {
  narrowed.size != cover.size or any at in 0..cover.size { not narrowed[at].contains(cover[at]) }
}
