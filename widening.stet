// Makes cubes as large as they can be, merging in their neighbors where that's possible.

part proofs/widening

import bitset { BitSet }
import ./cubes {
  Cube, Point, agree, are_widest, covers, has_a_point, have_a_common_point, have_field_count,
  keep_field_count, line_up, moved,
}
import ./gaps { covered_beside, find_gap, is_within, near }

// Widens each cube in turn, and leaves out those that a wider one has swallowed.
pub fn widen_all(cubes: [Cube], impossible: [Cube]) -> List<Cube> {
  proved require line_up(cubes, impossible) and every cube in cubes { cube.is_inhabited() }
  claim result.size <= cubes.size
  claim agree(result, cubes, impossible)
  claim keep_field_count(result, cubes)
  claim are_widest(result, cubes, impossible)

  spec allowed = cubes + impossible
  var room = cubes + impossible, widened = List<Cube>(), waiting = cubes.reversed()
  while waiting.pop() is some(cube) {
    invariant every left in waiting { left.is_inhabited() }
    invariant every done in widened { done.is_widest(allowed) }
    invariant keep_field_count(widened, cubes) and keep_field_count(waiting, cubes)
    invariant every point: Point {
      if covers(widened, point) or covers(waiting, point) { covers(allowed, point) }
    }

    invariant every point: Point {
      if covers(cubes, point) { covers(widened, point) or covers(waiting, point) }
    }

    invariant keep_field_count(room, allowed)
    invariant every point: Point { covers(room, point) == covers(allowed, point) }

    wide = widen(cube, room, waiting)
    size_before = waiting.size
    waiting.retain(other => not wide.contains(other))
    if waiting.size < size_before { stand_in(wide, edit room) }
    widened.push(wide)
  }

  widened
}

// Grows the cube within `allowed`, first toward the others, and then wherever there's still room.
fn widen(cube: Cube, allowed: [Cube], others: [Cube]) -> Cube {
  proved require is_within(cube, allowed) and have_field_count(allowed, cube.field_count())
  proved require cube.is_inhabited()
  claim result.includes(cube) and is_within(result, allowed)
  claim result.is_widest(allowed)

  reach = reach_of(cube, allowed)
  var wide = cube, room = near(reach, allowed), gaps = List<Cube>()
  var targets = others.filter(other => reach.contains(other))
  targets.sort_by(other => other.count_fields_outside(cube))
  for target in targets {
    if wide.contains(target) { continue }
    wider = wide.hull(target)
    if not has_room(wider, room, edit gaps) { continue }
    stand_in(wider, edit room)
    wide = wider
  }

  filled = fill(wide, reach, room, gaps)
  proof stays_widest(cube, filled, reach, room, allowed)
  filled
}

// Puts the cube in place of the parts that it contains, so later searches needn't go through those.
fn stand_in(cube: Cube, edit room: List<Cube>) {
  proved require is_within(cube, room)
  claim every point: Point { covers(room, point) == covers(old room, point) }
  claim keep_field_count(room, old room + [cube])

  room.retain(part => not cube.contains(part))
  room.push(cube)
}

// Adds each choice of the reach for which there's room.
fn fill(cube: Cube, reach: Cube, room: [Cube], gaps: [Cube]) -> Cube {
  proved require reach.includes(cube) and is_within(cube, room) and are_outside(gaps, room)
  claim result.includes(cube) and reach.includes(result) and is_within(result, room)
  claim every field in 0..reach.field_count() {
    every choice: Size {
      if reach.allows(field, choice) and result.could_take(field, choice, room) {
        result.allows(field, choice)
      }
    }
  }

  var wide = cube
  for field in 0..reach.field_count() {
    invariant wide.includes(cube) and reach.includes(wide) and is_within(wide, room)

    // One pass is enough, since a choice that had no room has none once the cube is wider.
    invariant every done in 0..field {
      every n: Size {
        if reach.allows(done, n) and wide.could_take(done, n, room) { wide.allows(done, n) }
      }
    }

    if wide.choices(field).has_all(reach.choices(field)) { continue }
    offered = clear_of_gaps(wide.with_choices(field, reach.choices(field)), field, gaps)
    wider = wide.with_choices(field, choices_with_room(wide, field, offered, room))
    proof narrower_could_take_more(wider, wide, room)
    wide = wider
  }

  wide
}

// Returns the cube's choices for the field, but for those with which it meets one of the gaps.
fn clear_of_gaps(cube: Cube, field: Size, gaps: [Cube]) -> BitSet {
  require field < cube.field_count()
  claim every choice: Size {
    if result.has(choice) {
      cube.allows(field, choice)
    } else {
      not cube.allows(field, choice) or meets_at(cube, field, choice, gaps)
    }
  }

  var choices = copy cube.choices(field)
  for gap in gaps {
    if not gap.meets(cube) { continue }
    proof meets_at_each_choice(cube, field, gap, gaps)
    choices.remove_all(gap.choices(field))
  }

  choices
}

// Most tries fail, and at the same few gaps, so those are kept to save searching for them again.
fn has_room(cube: Cube, room: [Cube], edit gaps: List<Cube>) -> Bool {
  proved require are_outside(gaps, room)
  claim result == is_within(cube, room)
  claim are_outside(gaps, room)

  if gaps.first_where(gap => gap.meets(cube)) is some(known) {
    proof have_a_common_point(known, cube)
    return false
  }

  gap = find_gap(cube, room) else return true
  proof has_a_point(gap)
  gaps.push(gap)
  false
}

// Adds every choice that the cube could take on if it took no other. It can't grow beyond that.
pub fn reach_of(cube: Cube, allowed: [Cube]) -> Cube {
  proved require have_field_count(allowed, cube.field_count()) and cube.is_inhabited()
  claim result.includes(cube)
  claim every field in 0..cube.field_count() {
    every choice: Size {
      if cube.could_take(field, choice, allowed) { result.allows(field, choice) }
    }
  }

  touching = allowed.filter(other => cube.touches(other))
  prove every field in 0..cube.field_count() {
    every choice: Size {
      if cube.could_take(field, choice, allowed) { cube.could_take(field, choice, touching) }
    }
  }

  Cube(List.filled_by(cube.field_count(), field => choices_in_reach(cube, field, touching)))
}

fn choices_in_reach(cube: Cube, field: Size, touching: [Cube]) -> BitSet {
  require field < cube.field_count()
  proved require have_field_count(touching, cube.field_count()) and cube.is_inhabited()
  claim every choice: Size {
    if cube.allows(field, choice) or cube.could_take(field, choice, touching) { result.has(choice) }
  }

  var offered = BitSet.new()
  for at, other in touching {
    invariant every seen in touching[..at] {
      every choice: Size {
        if seen.allows(field, choice) { offered.has(choice) }
      }
    }

    offered.add_all(other.choices(field))
  }

  prove every choice: Size {
    if cube.could_take(field, choice, touching) { offered.has(choice) }
  } by {
    some_cube_offers(cube, field, choice, touching)
  }

  choices_with_room(cube, field, offered, touching)
}

// Returns the cube's choices for the field, and each offered one that it could take. It tries more
// of them at a time for as long as they fit, and each gap rules out all that it can.
fn choices_with_room(cube: Cube, field: Size, offered: BitSet, room: [Cube]) -> BitSet {
  require field < cube.field_count()
  claim every choice: Size {
    result.has(choice)
      == (cube.allows(field, choice)
        or offered.has(choice) and cube.could_take(field, choice, room))
  }

  var choices = copy cube.choices(field), untried = cube.lacking(field, offered), batch_size = 1
  while not untried.is_empty() {
    decreases untried.size
    invariant batch_size > 0 and every choice in untried { offered.has(choice) }
    invariant every choice: Size {
      (choices.has(choice) or untried.has(choice) and cube.could_take(field, choice, room))
        == (cube.allows(field, choice)
          or offered.has(choice) and cube.could_take(field, choice, room))
    }

    count = min(batch_size, untried.size)
    batch = cube.with_choices(field, BitSet.of(untried[..count]))
    if find_gap(batch, room) is some(gap) {
      point = gap.first_point()
      covered = covered_beside(point, field, room)
      prove untried.has(point[field]) and not covered.has(point[field])
      untried.retain(choice => covered.has(choice))
      batch_size = 1
    } else {
      choices.add_all(batch.choices(field))
      untried.remove_range(0, count)
      batch_size = 2 * count
    }
  }

  choices
}

spec fn are_outside(gaps: [Cube], room: [Cube]) -> Bool {
  every point: Point { not (covers(gaps, point) and covers(room, point)) }
}
