// Makes cubes as small as they can be, so that they can be widened again in other directions.

import bitset { BitSet }
import ./cubes { Cube }
import ./gaps { is_covered, near }

// Narrows each cube in turn to what the others don't cover.
pub fn narrow_all(cubes: [Cube], impossible: [Cube]) -> List<Cube> {
  var narrowed = List<Cube>()
  for at, cube in cubes {
    others = near(cube, narrowed) + near(cube, cubes[at + 1..]) + near(cube, impossible)
    narrowed.push(narrow(cube, others))
  }

  narrowed
}

// Drops each choice whose slice the others cover.
fn narrow(cube: Cube, others: [Cube]) -> Cube {
  var narrowed = cube
  for field in 0..cube.width() {
    var needed = BitSet.new()
    for choice in narrowed.choices(field).list() {
      if not is_covered(narrowed.slice(field, choice), others) { needed.add(choice) }
    }

    narrowed = narrowed.with_choices(field, needed)
  }

  narrowed
}
