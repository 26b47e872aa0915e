// Makes cubes as small as they can be, so that they can be widened again in other directions.

import ./cubes { Cube, Point, agree, covers, keep_field_count }
import ./gaps { near }
import ./rooms { PlainRoom }
import ./stretching { stretch }

// Narrows each cube in turn to what the others don't cover.
pub fn narrow_all(cubes: [Cube], impossible: [Cube]) -> List<Cube> {
  claim result.size <= cubes.size
  claim agree(result, cubes, impossible)
  claim keep_field_count(result, cubes)
  claim every cube in result { cube.is_inhabited() }

  var narrowed = List<Cube>()
  for at, cube in cubes {
    invariant every point: Point {
      if covers(narrowed, point) { covers(cubes, point) }
    }

    invariant every point: Point {
      if covers(cubes, point) {
        covers(narrowed, point) or covers(cubes[at..], point) or covers(impossible, point)
      }
    }

    others = near(cube, narrowed) + near(cube, cubes[at + 1..]) + near(cube, impossible)
    if narrow(cube, PlainRoom { cubes: others }) is some(needed) { narrowed.push(needed) }
  }

  narrowed
}

// Returns the smallest cube around the points that the others miss, or none if they miss none.
fn narrow(cube: Cube, others: PlainRoom) -> Cube? {
  claim if result is some(needed) { cube.includes(needed) and needed.is_inhabited() }
  claim every point: Point {
    if cube.has(point) and not others.has(point) { result is some(needed) and needed.has(point) }
  }

  var needed = try others.gap_in(cube)
  for field in 0..cube.field_count() {
    invariant every point: Point {
      if cube.has(point) and not others.has(point) {
        every done in 0..field { needed.allows(done, point[done]) }
      }
    }

    spare = needed.lacking(field, cube.choices(field))
    if not spare.is_empty() { needed = stretch(needed, field, spare, cube, others) }
  }

  needed
}
