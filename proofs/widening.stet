// Why a widened cube can't take another choice.

part of widening

proof fn narrower_could_take_more(wide: Cube, narrow: Cube, allowed: [Cube]) {
  require wide.includes(narrow)
  claim every field in 0..wide.field_count() {
    every choice: Size {
      if wide.could_take(field, choice, allowed) { narrow.could_take(field, choice, allowed) }
    }
  }
}

proof fn stays_widest(cube: Cube, wide: Cube, reach: Cube, room: [Cube], allowed: [Cube]) {
  require wide.includes(cube), reach.includes(wide)
  require every point: Point {
    if reach.has(point) { covers(room, point) == covers(allowed, point) }
  }

  require every field in 0..cube.field_count() {
    every choice: Size {
      if cube.could_take(field, choice, allowed) { reach.allows(field, choice) }
    }
  }

  require every field in 0..reach.field_count() {
    every choice: Size {
      if reach.allows(field, choice) and wide.could_take(field, choice, room) {
        wide.allows(field, choice)
      }
    }
  }

  claim wide.is_widest(allowed)
}

proof fn some_cube_offers(cube: Cube, field: Size, choice: Size, allowed: [Cube]) {
  require cube.is_inhabited(),
    cube.could_take(field, choice, allowed),
    have_field_count(allowed, cube.field_count())
  claim any other in allowed { other.allows(field, choice) }

  first = cube.first_point()
  point = range_list(0, cube.field_count()).map(at => if at == field { choice } else { first[at] })
  prove cube.has_apart_from(field, point) and point[field] == choice
  prove covers(allowed, point)
}

// Whether the cube would meet one of the gaps if it had this choice for this field.
spec fn meets_at(cube: Cube, field: Size, choice: Size, gaps: [Cube]) -> Bool {
  field < cube.field_count() and any point: Point {
    cube.has_apart_from(field, point) and point[field] == choice and covers(gaps, point)
  }
}

proof fn meets_at_each_choice(cube: Cube, field: Size, gap: Cube, gaps: [Cube]) {
  require field < cube.field_count(), gap.overlaps(cube), is_within(gap, gaps)
  claim every choice: Size {
    if gap.allows(field, choice) { meets_at(cube, field, choice, gaps) }
  } by {
    point = moved(gap.intersection(cube).first_point(), field, choice)
    prove gap.has(point) and cube.has_apart_from(field, point)
  }
}
