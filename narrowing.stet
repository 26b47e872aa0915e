// Makes cubes as small as they can be, so that they can be widened again in other directions.

import ./cubes { Cube }
import ./gaps { find_gap, near }

// Narrows each cube in turn to what the others don't cover.
pub fn narrow_all(cubes: [Cube], impossible: [Cube]) -> List<Cube> {
  var narrowed = List<Cube>()
  for at, cube in cubes {
    others = near(cube, narrowed) + near(cube, cubes[at + 1..]) + near(cube, impossible)
    if narrow(cube, others) is some(needed) { narrowed.push(needed) }
  }

  narrowed
}

// Returns the smallest cube around the points that the others miss, or none if they miss none.
fn narrow(cube: Cube, others: [Cube]) -> Cube? {
  var needed = try find_gap(cube, others)
  for field in 0..cube.width() {
    for choice in cube.choices(field).list() {
      if needed.allows(field, choice) { continue }
      if find_gap(cube.slice(field, choice), others) is some(gap) { needed = needed.hull(gap) }
    }
  }

  needed
}
