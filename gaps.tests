import bitset { BitSet }
import ./sketches { Sketch, all_points, cube }

test "a region can be covered by cubes that each have only part of it" {
  parts = [cube("0 012"), cube("12 01"), cube("012 2")]
  expect is_covered(cube("012 012"), parts)
  expect find_gap(cube("012 012"), [parts[0], parts[1], cube("1 2")])?.first_point() == [2, 2]
}

test "a cube with no fields has one point" {
  expect find_gap(cube(""), [])?.first_point() == []
  expect is_covered(cube(""), [cube("")])
}

test "a gap is found exactly when there is one" (region: Sketch, sketches: List<Sketch>) {
  gaps = all_points().filter(point => region.has(point) and not sketches.any(s => s.has(point)))
  match find_gap(region.cube(), sketches.map(sketch => sketch.cube())) {
    some(gap) => {
      expect gaps.has(gap.first_point())
      for point in all_points() {
        if every field in 0..3 { gap.allows(field, point[field]) } { expect gaps.has(point) }
      }
    }
    none => expect gaps.is_empty()
  }
}

// A cube of 83 fields with two choices each, which fixes only the fields that are given.
fn fixing(choices: [(Size, Size)]) -> Cube {
  var sets = List.filled(83, BitSet.of([0, 1]))
  for (field, choice) in choices { sets[field] = BitSet.of([choice]) }
  Cube(sets)
}

test "fields that don't bear on the answer don't multiply the work" {
  var parts = List<Cube>()
  for pair in 0..40 {
    for choice in 0..2 {
      parts.push(fixing([(2 * pair, choice), (2 * pair + 1, choice)]))
    }
  }

  for n in 0..8 {
    parts.push(fixing([(80, n / 4), (81, n / 2 % 2), (82, n % 2)]))
  }

  expect is_covered(fixing([]), parts)
  expect not is_covered(fixing([]), parts[..parts.size - 1])
}
