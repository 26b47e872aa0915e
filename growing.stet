// The steps that plain and ordered widening share.

part proofs/growing

import bitset { BitSet }
import ./cubes { Cube, Point, covers, has_a_point, have_a_common_point, moved }
import ./gaps { is_within }
import ./rooms { Room }

// Grows the cube within its reach, first toward the others, and then wherever there's still room.
internal fn grow(cube: Cube, reach: Cube, others: [Cube], take room: any Room) -> Cube {
  proved require reach.includes(cube) and room.holds(cube)
  claim is_grown(result, cube, reach, old room)

  var wide = cube, gaps = List<Cube>()
  var targets = others.filter(other => reach.contains(other))
  targets.sort_by(other => other.count_fields_outside(cube))
  for target in targets {
    // Standing in never changes which points the room has, so the known gaps stay gaps.
    invariant room.holds(wide) and room.lacks_all(gaps)
    invariant wide.includes(cube) and reach.includes(wide)
    invariant every point: Point { room.has(point) == (old room).has(point) }

    if wide.contains(target) { continue }
    wider = wide.hull(target)
    if not has_room(wider, room, edit gaps) { continue }
    room.stand_in(wider)
    wide = wider
  }

  fill(wide, reach, room, gaps)
}

// Most tries fail, and at the same few gaps, so those are kept to save searching for them again.
fn has_room(cube: Cube, room: any Room, edit gaps: List<Cube>) -> Bool {
  proved require room.lacks_all(gaps)
  claim result == room.holds(cube)
  claim room.lacks_all(gaps)

  if gaps.first_where(gap => gap.meets(cube)) is some(known) {
    proof have_a_common_point(known, cube)
    return false
  }

  gap = room.gap_in(cube) else return true
  proof has_a_point(gap)
  gaps.push(gap)
  false
}

// Adds each choice of the reach for which there's room.
fn fill(cube: Cube, reach: Cube, room: any Room, gaps: [Cube]) -> Cube {
  proved require reach.includes(cube) and room.holds(cube) and room.lacks_all(gaps)
  claim is_grown(result, cube, reach, room)

  var wide = cube
  for field in 0..reach.field_count() {
    invariant wide.includes(cube) and reach.includes(wide) and room.holds(wide)

    // One pass is enough, since a choice that had no room has none once the cube is wider.
    invariant every done in 0..field {
      every n: Size {
        if reach.allows(done, n) and room.could_take(wide, done, n) { wide.allows(done, n) }
      }
    }

    if wide.choices(field).has_all(reach.choices(field)) { continue }
    offered = clear_of_gaps(wide.with_choices(field, reach.choices(field)), field, gaps)
    wider = wide.with_choices(field, choices_with_room(wide, field, offered, room))
    proof narrower_could_take_more(wider, wide, room)
    wide = wider
  }

  wide
}

// Returns the cube's choices for the field, but for those with which it meets one of the gaps.
fn clear_of_gaps(cube: Cube, field: Size, gaps: [Cube]) -> BitSet {
  require field < cube.field_count()
  claim every choice: Size {
    if result.has(choice) {
      cube.allows(field, choice)
    } else {
      not cube.allows(field, choice) or meets_at(cube, field, choice, gaps)
    }
  }

  var choices = copy cube.choices(field)
  for gap in gaps {
    if not gap.meets(cube) { continue }
    proof meets_at_each_choice(cube, field, gap, gaps)
    choices.remove_all(gap.choices(field))
  }

  choices
}

// Returns the cube's choices for the field, and each offered one that it could take. It tries more
// of them at a time for as long as they fit, and each gap rules out all that it can.
internal fn choices_with_room(cube: Cube, field: Size, offered: BitSet, room: any Room) -> BitSet {
  require field < cube.field_count()
  claim every choice: Size {
    result.has(choice)
      == (cube.allows(field, choice)
        or offered.has(choice) and room.could_take(cube, field, choice))
  }

  var choices = copy cube.choices(field), untried = cube.lacking(field, offered)
  var batch_size = room.first_batch()
  while not untried.is_empty() {
    decreases untried.size
    invariant batch_size > 0 and every choice in untried { offered.has(choice) }
    invariant every choice: Size {
      (choices.has(choice) or untried.has(choice) and room.could_take(cube, field, choice))
        == (cube.allows(field, choice)
          or offered.has(choice) and room.could_take(cube, field, choice))
    }

    count = min(batch_size, untried.size)
    batch = cube.with_choices(field, BitSet.of(untried[..count]))
    if room.gap_in(batch) is some(gap) {
      point = gap.first_point()
      fitting = room.choices_beside(point, field)
      prove untried.has(point[field]) and not fitting.has(point[field])
      untried.retain(choice => fitting.has(choice))
      batch_size = room.first_batch()
    } else {
      choices.add_all(batch.choices(field))
      untried.remove_range(0, count)
      batch_size = 2 * count
    }
  }

  choices
}

// Whether the wide cube lies between the other two, is in the room, and has each choice of the
// reach that it could take.
pub spec fn is_grown(wide: Cube, cube: Cube, reach: Cube, room: any Room) -> Bool {
  wide.includes(cube)
    and reach.includes(wide)
    and room.holds(wide)
    and every field in 0..reach.field_count() {
      every choice: Size {
        if reach.allows(field, choice) and room.could_take(wide, field, choice) {
          wide.allows(field, choice)
        }
      }
    }
}
