// Makes cubes as large as they can be, merging in their neighbors where that's possible.

import bitset { BitSet }
import ./cubes { Cube, Point, agree, covers, have_width, keep_width, line_up }
import ./gaps { find_gap, is_covered, is_within, near }

// Widens each cube in turn, and leaves out those that a wider one has swallowed.
pub fn widen_all(cubes: [Cube], impossible: [Cube]) -> List<Cube> {
  proved require line_up(cubes, impossible)
  claim result.size <= cubes.size
  claim agree(result, cubes, impossible)
  claim keep_width(result, cubes)

  allowed = cubes + impossible
  var widened = List<Cube>(), waiting = cubes.reversed()
  while waiting.pop() is some(cube) {
    invariant widened.size + waiting.size <= cubes.size
    invariant keep_width(widened, cubes) and keep_width(waiting, cubes)
    invariant every point: Point {
      if covers(widened, point) or covers(waiting, point) { covers(allowed, point) }
    }

    invariant every point: Point {
      if covers(cubes, point) { covers(widened, point) or covers(waiting, point) }
    }

    wide = widen(cube, allowed, waiting)
    waiting.retain(other => not wide.contains(other))
    widened.push(wide)
  }

  widened
}

// Grows the cube within `allowed`, first toward the others, and then wherever there's still room.
fn widen(cube: Cube, allowed: [Cube], others: [Cube]) -> Cube {
  proved require is_within(cube, allowed) and have_width(allowed, cube.width())
  claim result.includes(cube) and is_within(result, allowed)

  reach = reach_of(cube, allowed)
  var wide = cube, room = near(reach, allowed), gaps = List<Cube>()
  var targets = others.filter(other => reach.contains(other))
  targets.sort_by(other => other.count_fields_outside(cube))
  for target in targets {
    if not wide.contains(target) { grow(edit wide, edit room, edit gaps, wide.hull(target)) }
  }

  for field in 0..reach.width() {
    invariant wide.includes(cube) and is_within(wide, allowed)

    for choice in reach.choices(field).list() {
      invariant every point: Point {
        if covers(room, point) { covers(allowed, point) }
      }

      if not wide.allows(field, choice) {
        grow(edit wide, edit room, edit gaps, wide.hull(wide.slice(field, choice)))
      }
    }
  }

  wide
}

// Replaces the cube with the wider one if there's room for it. The wider one then stands in for the
// parts of the room that it contains, so that later searches needn't go through those again.
// Most tries fail, and at the same few gaps, so those are kept to save searching for them again.
fn grow(edit cube: Cube, edit room: List<Cube>, edit gaps: List<Cube>, take wider: Cube) {
  claim identical(cube, old cube) or identical(cube, old wider) and is_within(cube, old room)
  claim every point: Point {
    if covers(room, point) { covers(old room, point) }
  }

  if gaps.any(gap => gap.meets(wider)) { return }
  if find_gap(wider, room) is some(gap) {
    gaps.push(gap)
    return
  }

  room.retain(part => not wider.contains(part))
  room.push(wider)
  cube = wider
}

// Adds every choice that the cube could take on if it took no other. It can't grow beyond that.
fn reach_of(cube: Cube, allowed: [Cube]) -> Cube {
  proved require have_width(allowed, cube.width())
  claim result.width() == cube.width()

  var reach = cube
  touching = allowed.filter(other => cube.touches(other))
  for field in 0..cube.width() {
    var offered = BitSet.new(), choices = copy cube.choices(field)
    for other in touching { offered.add_all(other.choices(field)) }
    offered.remove_all(choices)
    for choice in offered.list() {
      if is_covered(cube.slice(field, choice), touching) { choices.add(choice) }
    }

    reach = reach.with_choices(field, choices)
  }

  reach
}
