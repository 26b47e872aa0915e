// Merges cubes that differ in just one long field. Impossible combinations are often written once
// for each of its choices, and every search would have to go through them all.

import ./cubes { Cube, Point, covers, have_field_count, keep_field_count }
import ./tables { Field }

// A field with no more choices than this can't multiply the cubes by much.
const many_choices = 32

pub fn merge_long_fields(fields: [Field], take cubes: List<Cube>) -> List<Cube> {
  proved require have_field_count(cubes, fields.size)
  claim have_field_count(result, fields.size)
  claim every point: Point { covers(result, point) == covers(old cubes, point) }

  for at, field in fields {
    if field.choices.size > many_choices { cubes = merge_along(at, cubes) }
  }

  cubes
}

fn merge_along(field: Size, cubes: [Cube]) -> List<Cube> {
  proved require every cube in cubes { field < cube.field_count() }
  claim keep_field_count(result, cubes)
  claim every point: Point { covers(result, point) == covers(cubes, point) }

  // This puts cubes side by side if their other fields are the same.
  sorted = cubes.sorted_by(cube => cube.slice(field, 0).key())
  var merged = List<Cube>()
  for at, cube in sorted {
    invariant every point: Point { covers(merged, point) == covers(sorted[..at], point) }

    if merged.last() is some(last) and last.spans(cube, field) and cube.spans(last, field) {
      merged[merged.size - 1] = cube.consensus(last, field)
    } else {
      merged.push(cube)
    }
  }

  merged
}
