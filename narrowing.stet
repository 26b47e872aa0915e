// Makes cubes as small as they can be, so that they can be widened again in other directions.

import ./cubes { Cube, Point, agree, covers, keep_width }
import ./gaps { find_gap, near }

// Narrows each cube in turn to what the others don't cover.
pub fn narrow_all(cubes: [Cube], impossible: [Cube]) -> List<Cube> {
  claim result.size <= cubes.size
  claim agree(result, cubes, impossible)
  claim keep_width(result, cubes)
  claim every cube in result { cube.is_inhabited() }

  var narrowed = List<Cube>()
  for at, cube in cubes {
    invariant every point: Point {
      if covers(narrowed, point) { covers(cubes, point) }
    }

    invariant every point: Point {
      if covers(cubes, point) {
        covers(narrowed, point) or covers(cubes[at..], point) or covers(impossible, point)
      }
    }

    others = near(cube, narrowed) + near(cube, cubes[at + 1..]) + near(cube, impossible)
    if narrow(cube, others) is some(needed) { narrowed.push(needed) }
  }

  narrowed
}

// Returns the smallest cube around the points that the others miss, or none if they miss none.
fn narrow(cube: Cube, others: [Cube]) -> Cube? {
  claim if result is some(needed) { cube.includes(needed) and needed.is_inhabited() }
  claim every point: Point {
    if cube.has(point) and not covers(others, point) {
      result is some(needed) and needed.has(point)
    }
  }

  var needed = try find_gap(cube, others)
  for field in 0..cube.width() {
    invariant every point: Point {
      if cube.has(point) and not covers(others, point) {
        every done in 0..field { needed.allows(done, point[done]) }
      }
    }

    choices = cube.choices(field).list()
    for at, choice in choices {
      invariant cube.includes(needed) and needed.is_inhabited()
      invariant every point: Point {
        if cube.has(point) and not covers(others, point) {
          (every done in 0..field { needed.allows(done, point[done]) })
            and if choices[..at].has(point[field]) { needed.allows(field, point[field]) }
        }
      }

      if needed.allows(field, choice) { continue }
      if find_gap(cube.slice(field, choice), others) is some(gap) { needed = needed.hull(gap) }
    }
  }

  needed
}
