// Makes cubes as small as they can be, so that they can be widened again in other directions.

import bitset { BitSet }
import ./cubes { Cube, Point, agree, covers, keep_field_count }
import ./gaps { covered_beside, find_gap, near }

// Narrows each cube in turn to what the others don't cover.
pub fn narrow_all(cubes: [Cube], impossible: [Cube]) -> List<Cube> {
  claim result.size <= cubes.size
  claim agree(result, cubes, impossible)
  claim keep_field_count(result, cubes)
  claim every cube in result { cube.is_inhabited() }

  var narrowed = List<Cube>()
  for at, cube in cubes {
    invariant every point: Point {
      if covers(narrowed, point) { covers(cubes, point) }
    }

    invariant every point: Point {
      if covers(cubes, point) {
        covers(narrowed, point) or covers(cubes[at..], point) or covers(impossible, point)
      }
    }

    others = near(cube, narrowed) + near(cube, cubes[at + 1..]) + near(cube, impossible)
    if narrow(cube, others) is some(needed) { narrowed.push(needed) }
  }

  narrowed
}

// Returns the smallest cube around the points that the others miss, or none if they miss none.
fn narrow(cube: Cube, others: [Cube]) -> Cube? {
  claim if result is some(needed) { cube.includes(needed) and needed.is_inhabited() }
  claim every point: Point {
    if cube.has(point) and not covers(others, point) {
      result is some(needed) and needed.has(point)
    }
  }

  var needed = try find_gap(cube, others)
  for field in 0..cube.field_count() {
    invariant every point: Point {
      if cube.has(point) and not covers(others, point) {
        every done in 0..field { needed.allows(done, point[done]) }
      }
    }

    spare = needed.lacking(field, cube.choices(field))
    if not spare.is_empty() { needed = stretch(needed, field, spare, cube, others) }
  }

  needed
}

// Adds all of the cube's choices for the field, but for the spare ones that turn out to have no
// gap. The gaps that it finds stretch the other fields too.
fn stretch(
  take needed: Cube,
  field: Size,
  take spare: List<Size>,
  cube: Cube,
  others: [Cube],
) -> Cube {
  require field < cube.field_count()
  proved require cube.includes(needed) and every choice in spare { cube.allows(field, choice) }
  claim cube.includes(result) and result.includes(old needed)
  claim every point: Point {
    if cube.has(point) and not covers(others, point) { result.allows(field, point[field]) }
  }

  while not spare.is_empty() {
    decreases spare.size
    invariant cube.includes(needed) and needed.includes(old needed)
    invariant every choice in spare { cube.allows(field, choice) }

    gap = find_gap(cube.with_choices(field, BitSet.of(spare)), others) else break
    found = gap.first_point()
    covered = covered_beside(found, field, others)
    prove spare.has(found[field]) and not covered.has(found[field])
    spare.retain(choice => covered.has(choice))
    needed = needed.hull(gap)
  }

  var choices = copy cube.choices(field)
  choices.remove_all(BitSet.of(spare))
  needed.hull(needed.with_choices(field, choices))
}
