// Makes cubes as large as they can be, merging in their neighbors where that's possible.

import bitset { BitSet }
import ./cubes {
  Cube, Point, agree, are_widest, covers, have_field_count, keep_field_count, line_up,
}
import ./gaps { is_within, near }
import ./growing { choices_with_room, grow }
import ./rooms { PlainRoom, Room }

// Widens each cube in turn, and leaves out those that a wider one has swallowed.
pub fn widen_all(cubes: [Cube], impossible: [Cube]) -> List<Cube> {
  proved require line_up(cubes, impossible) and every cube in cubes { cube.is_inhabited() }
  claim result.size <= cubes.size
  claim agree(result, cubes, impossible)
  claim keep_field_count(result, cubes)
  claim are_widest(result, cubes, impossible)

  spec allowed = cubes + impossible
  var room = PlainRoom { cubes: cubes + impossible }
  var widened = List<Cube>(), waiting = cubes.reversed()
  while waiting.pop() is some(cube) {
    invariant every left in waiting { left.is_inhabited() }
    invariant every done in widened { done.is_widest(allowed) }
    invariant keep_field_count(widened, cubes) and keep_field_count(waiting, cubes)
    invariant every point: Point {
      if covers(widened, point) or covers(waiting, point) { covers(allowed, point) }
    }

    invariant every point: Point {
      if covers(cubes, point) { covers(widened, point) or covers(waiting, point) }
    }

    invariant keep_field_count(room.cubes, allowed)
    invariant every point: Point { room.has(point) == covers(allowed, point) }

    wide = widen(cube, room.cubes, waiting)
    size_before = waiting.size
    waiting.retain(other => not wide.contains(other))

    // If it swallowed nothing, standing in would only shuffle the cubes, which can slow the
    // searches.
    if waiting.size < size_before { room.stand_in(wide) }
    widened.push(wide)
  }

  widened
}

fn widen(cube: Cube, allowed: [Cube], others: [Cube]) -> Cube {
  proved require is_within(cube, allowed) and have_field_count(allowed, cube.field_count())
  proved require cube.is_inhabited()
  claim result.includes(cube) and is_within(result, allowed)
  claim result.is_widest(allowed)

  reach = reach_of(cube, allowed)
  room = PlainRoom { cubes: near(reach, allowed) }
  spec before = room
  wide = grow(cube, reach, others, room)
  prove every field in 0..wide.field_count() {
    every choice: Size {
      if wide.could_take(field, choice, allowed) { wide.allows(field, choice) }
    }
  } by {
    prove cube.could_take(field, choice, allowed)
    prove before.could_take(wide, field, choice)
  }

  wide
}

// Adds every choice that the cube could take on if it took no other. It can't grow beyond that.
pub fn reach_of(cube: Cube, allowed: [Cube]) -> Cube {
  proved require have_field_count(allowed, cube.field_count()) and cube.is_inhabited()
  claim result.includes(cube)
  claim every field in 0..cube.field_count() {
    every choice: Size {
      if cube.could_take(field, choice, allowed) { result.allows(field, choice) }
    }
  }

  touching = PlainRoom { cubes: allowed.filter(other => cube.touches(other)) }
  prove every field in 0..cube.field_count() {
    every choice: Size {
      if cube.could_take(field, choice, allowed) { touching.could_take(cube, field, choice) }
    }
  }

  Cube(List.filled_by(cube.field_count(), field => choices_in_reach(cube, field, touching)))
}

fn choices_in_reach(cube: Cube, field: Size, touching: PlainRoom) -> BitSet {
  require field < cube.field_count()
  proved require have_field_count(touching.cubes, cube.field_count()) and cube.is_inhabited()
  claim every choice: Size {
    if cube.allows(field, choice) or touching.could_take(cube, field, choice) { result.has(choice) }
  }

  var offered = BitSet.new()
  for at, other in touching.cubes {
    invariant every seen in touching.cubes[..at] {
      every choice: Size {
        if seen.allows(field, choice) { offered.has(choice) }
      }
    }

    offered.add_all(other.choices(field))
  }

  prove every choice: Size {
    if touching.could_take(cube, field, choice) { offered.has(choice) }
  } by {
    some_cube_offers(cube, field, choice, touching.cubes)
  }

  choices_with_room(cube, field, offered, touching)
}

proof fn some_cube_offers(cube: Cube, field: Size, choice: Size, allowed: [Cube]) {
  require cube.is_inhabited(),
    cube.could_take(field, choice, allowed),
    have_field_count(allowed, cube.field_count())
  claim any other in allowed { other.allows(field, choice) }

  first = cube.first_point()
  point = range_list(0, cube.field_count()).map(at => if at == field { choice } else { first[at] })
  prove cube.has_apart_from(field, point) and point[field] == choice
  prove covers(allowed, point)
}
