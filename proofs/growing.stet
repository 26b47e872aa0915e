// Why a grown cube can't take another choice.

part of growing

proof fn narrower_could_take_more(wide: Cube, narrow: Cube, room: any Room) {
  require wide.includes(narrow)
  claim every field in 0..wide.field_count() {
    every choice: Size {
      if room.could_take(wide, field, choice) { room.could_take(narrow, field, choice) }
    }
  }
}

// Whether the cube would meet one of the gaps if it had this choice for this field.
spec fn meets_at(cube: Cube, field: Size, choice: Size, gaps: [Cube]) -> Bool {
  field < cube.field_count() and any point: Point {
    cube.has_apart_from(field, point) and point[field] == choice and covers(gaps, point)
  }
}

proof fn meets_at_each_choice(cube: Cube, field: Size, gap: Cube, gaps: [Cube]) {
  require field < cube.field_count(), gap.overlaps(cube), is_within(gap, gaps)
  claim every choice: Size {
    if gap.allows(field, choice) { meets_at(cube, field, choice, gaps) }
  } by {
    point = moved(gap.intersection(cube).first_point(), field, choice)
    prove gap.has(point) and cube.has_apart_from(field, point)
  }
}
