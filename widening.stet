// Makes cubes as large as they can be, merging in their neighbors where that's possible.

import bitset { BitSet }
import ./cubes { Cube, Point, agree, covers, have_width, keep_width, line_up }
import ./gaps { find_gap, is_covered, is_within, near }

// Widens each cube in turn, and leaves out those that a wider one has swallowed.
pub fn widen_all(cubes: [Cube], impossible: [Cube]) -> List<Cube> {
  proved require line_up(cubes, impossible)
  claim result.size <= cubes.size
  claim agree(result, cubes, impossible)
  claim keep_width(result, cubes)

  allowed = cubes + impossible
  var widened = List<Cube>(), waiting = cubes.reversed()
  while waiting.pop() is some(cube) {
    invariant widened.size + waiting.size <= cubes.size
    invariant keep_width(widened, cubes) and keep_width(waiting, cubes)
    invariant every point: Point {
      if covers(widened, point) or covers(waiting, point) { covers(allowed, point) }
    }

    invariant every point: Point {
      if covers(cubes, point) { covers(widened, point) or covers(waiting, point) }
    }

    wide = widen(cube, allowed, waiting)
    waiting.retain(other => not wide.contains(other))
    widened.push(wide)
  }

  widened
}

// Grows the cube within `allowed`, first toward the others, and then wherever there's still room.
fn widen(cube: Cube, allowed: [Cube], others: [Cube]) -> Cube {
  proved require is_within(cube, allowed) and have_width(allowed, cube.width())
  claim result.includes(cube) and is_within(result, allowed)

  reach = reach_of(cube, allowed)
  var wide = cube, room = near(reach, allowed), gaps = List<Cube>()
  var targets = others.filter(other => reach.contains(other))
  targets.sort_by(other => other.count_fields_outside(cube))
  for target in targets {
    invariant wide.includes(cube) and is_within(wide, allowed)
    invariant every point: Point {
      if covers(room, point) { covers(allowed, point) }
    }

    if wide.contains(target) { continue }
    wider = wide.hull(target)
    if not has_room(wider, room, edit gaps) { continue }

    // It stands in for the parts that it contains, so later searches needn't go through those.
    room.retain(part => not wider.contains(part))
    room.push(wider)
    wide = wider
  }

  for field in 0..reach.width() {
    invariant wide.includes(cube) and is_within(wide, allowed)

    for choice in reach.choices(field).list() {
      invariant wide.includes(cube) and is_within(wide, allowed)

      if wide.allows(field, choice) { continue }
      extra = wide.slice(field, choice)
      if has_room(extra, room, edit gaps) { wide = wide.consensus(extra, field) }
    }
  }

  wide
}

// Most tries fail, and at the same few gaps, so those are kept to save searching for them again.
fn has_room(cube: Cube, room: [Cube], edit gaps: List<Cube>) -> Bool {
  claim if result { is_within(cube, room) }

  if gaps.any(gap => gap.meets(cube)) { return false }
  gap = find_gap(cube, room) else return true
  gaps.push(gap)
  false
}

// Adds every choice that the cube could take on if it took no other. It can't grow beyond that.
fn reach_of(cube: Cube, allowed: [Cube]) -> Cube {
  proved require have_width(allowed, cube.width())
  claim result.width() == cube.width()

  var reach = cube
  touching = allowed.filter(other => cube.touches(other))
  for field in 0..cube.width() {
    var offered = BitSet.new(), choices = copy cube.choices(field)
    for other in touching { offered.add_all(other.choices(field)) }
    offered.remove_all(choices)
    for choice in offered.list() {
      if is_covered(cube.slice(field, choice), touching) { choices.add(choice) }
    }

    reach = reach.with_choices(field, choices)
  }

  reach
}
