// Makes cubes as large as they can be, merging in their neighbors where that's possible.

part proofs/widening

import bitset { BitSet }
import ./cubes {
  Cube, Point, agree, are_widest, covers, has_a_point, have_a_common_point, have_width, keep_width,
  line_up, moved,
}
import ./gaps { covered_beside, find_gap, is_within, near }

// Widens each cube in turn, and leaves out those that a wider one has swallowed.
pub fn widen_all(cubes: [Cube], impossible: [Cube]) -> List<Cube> {
  proved require line_up(cubes, impossible) and every cube in cubes { cube.is_inhabited() }
  claim result.size <= cubes.size
  claim agree(result, cubes, impossible)
  claim keep_width(result, cubes)
  claim are_widest(result, cubes, impossible)

  allowed = cubes + impossible
  var widened = List<Cube>(), waiting = cubes.reversed()
  while waiting.pop() is some(cube) {
    invariant every left in waiting { left.is_inhabited() }
    invariant every done in widened { done.is_widest(allowed) }
    invariant keep_width(widened, cubes) and keep_width(waiting, cubes)
    invariant every point: Point {
      if covers(widened, point) or covers(waiting, point) { covers(allowed, point) }
    }

    invariant every point: Point {
      if covers(cubes, point) { covers(widened, point) or covers(waiting, point) }
    }

    wide = widen(cube, allowed, waiting)
    waiting.retain(other => not wide.contains(other))
    widened.push(wide)
  }

  widened
}

// Grows the cube within `allowed`, first toward the others, and then wherever there's still room.
fn widen(cube: Cube, allowed: [Cube], others: [Cube]) -> Cube {
  proved require is_within(cube, allowed) and have_width(allowed, cube.width())
  proved require cube.is_inhabited()
  claim result.includes(cube) and is_within(result, allowed)
  claim result.is_widest(allowed)

  reach = reach_of(cube, allowed)
  var wide = cube, room = near(reach, allowed), gaps = List<Cube>()
  var targets = others.filter(other => reach.contains(other))
  targets.sort_by(other => other.count_fields_outside(cube))
  for target in targets {
    invariant every point: Point {
      if reach.has(point) { covers(room, point) == covers(allowed, point) }
    }

    if wide.contains(target) { continue }
    wider = wide.hull(target)
    if not has_room(wider, room, edit gaps) { continue }

    // It stands in for the parts that it contains, so later searches needn't go through those.
    spec before = room
    room.retain(part => not wider.contains(part))
    room.push(wider)
    prove every point: Point { covers(room, point) == covers(before, point) }
    wide = wider
  }

  filled = fill(wide, reach, room, edit gaps)
  proof stays_widest(cube, filled, reach, room, allowed)
  filled
}

// Adds each choice of the reach for which there's room.
fn fill(cube: Cube, reach: Cube, room: [Cube], edit gaps: List<Cube>) -> Cube {
  proved require reach.includes(cube) and is_within(cube, room) and are_outside(gaps, room)
  claim result.includes(cube) and reach.includes(result) and is_within(result, room)
  claim every field in 0..reach.width() {
    every choice: Size {
      if reach.allows(field, choice) and result.could_take(field, choice, room) {
        result.allows(field, choice)
      }
    }
  }

  var wide = cube
  for field in 0..reach.width() {
    invariant wide.includes(cube) and reach.includes(wide) and is_within(wide, room)

    // One pass is enough, since a choice that had no room has none once the cube is wider.
    invariant every done in 0..field {
      every n: Size {
        if reach.allows(done, n) and wide.could_take(done, n, room) { wide.allows(done, n) }
      }
    }

    choices = reach.choices(field).list()
    for at, choice in choices {
      invariant wide.includes(cube) and reach.includes(wide) and is_within(wide, room)

      invariant every n in choices[..at] {
        if wide.could_take(field, n, room) { wide.allows(field, n) }
      }

      if wide.allows(field, choice) { continue }
      extra = wide.slice(field, choice)
      if has_room(extra, room, edit gaps) {
        wider = wide.consensus(extra, field)
        proof narrower_could_take_more(wider, wide, room)
        wide = wider
      }
    }
  }

  wide
}

// Most tries fail, and at the same few gaps, so those are kept to save searching for them again.
fn has_room(cube: Cube, room: [Cube], edit gaps: List<Cube>) -> Bool {
  proved require are_outside(gaps, room)
  claim result == is_within(cube, room)
  claim are_outside(gaps, room)

  if gaps.first_where(gap => gap.meets(cube)) is some(known) {
    proof have_a_common_point(known, cube)
    return false
  }

  gap = find_gap(cube, room) else return true
  proof has_a_point(gap)
  gaps.push(gap)
  false
}

// Adds every choice that the cube could take on if it took no other. It can't grow beyond that.
pub fn reach_of(cube: Cube, allowed: [Cube]) -> Cube {
  proved require have_width(allowed, cube.width()) and cube.is_inhabited()
  claim result.includes(cube)
  claim every field in 0..cube.width() {
    every choice: Size {
      if cube.could_take(field, choice, allowed) { result.allows(field, choice) }
    }
  }

  touching = allowed.filter(other => cube.touches(other))
  prove every field in 0..cube.width() {
    every choice: Size {
      if cube.could_take(field, choice, allowed) { cube.could_take(field, choice, touching) }
    }
  }

  Cube(List.filled_by(cube.width(), field => choices_in_reach(cube, field, touching)))
}

fn choices_in_reach(cube: Cube, field: Size, touching: [Cube]) -> BitSet {
  require field < cube.width()
  proved require have_width(touching, cube.width()) and cube.is_inhabited()
  claim every choice: Size {
    if cube.allows(field, choice) or cube.could_take(field, choice, touching) { result.has(choice) }
  }

  var offered = BitSet.new()
  for at, other in touching {
    invariant every seen in touching[..at] {
      every choice: Size {
        if seen.allows(field, choice) { offered.has(choice) }
      }
    }

    offered.add_all(other.choices(field))
  }

  prove every choice: Size {
    if cube.could_take(field, choice, touching) { offered.has(choice) }
  } by {
    some_cube_offers(cube, field, choice, touching)
  }

  choices_with_room(cube, field, offered, touching)
}

// Returns the cube's choices for the field, and each offered one that it could take. It tries them
// all at once, and each gap rules some out.
fn choices_with_room(cube: Cube, field: Size, offered: BitSet, room: [Cube]) -> BitSet {
  require field < cube.width()
  claim every choice: Size {
    result.has(choice)
      == (cube.allows(field, choice)
        or offered.has(choice) and cube.could_take(field, choice, room))
  }

  var extras = cube.lacking(field, offered)
  while not extras.is_empty() {
    decreases extras.size
    invariant every choice in extras { offered.has(choice) }
    invariant every choice: Size {
      if offered.has(choice) and cube.could_take(field, choice, room) {
        cube.allows(field, choice) or extras.has(choice)
      }
    }

    gap = find_gap(cube.with_choices(field, BitSet.of(extras)), room) else break
    point = gap.first_point()
    covered = covered_beside(point, field, room)
    prove extras.has(point[field]) and not covered.has(point[field])
    extras.retain(choice => covered.has(choice))
  }

  var choices = BitSet.of(extras)
  choices.add_all(cube.choices(field))
  choices
}

spec fn are_outside(gaps: [Cube], room: [Cube]) -> Bool {
  every point: Point { not (covers(gaps, point) and covers(room, point)) }
}
