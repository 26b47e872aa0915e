// Gives each point a number, so that any set of points is a bit set, and can be counted. It's only
// for fields that have few points between them.

import bitset { BitSet }
import ../cubes { Cube, have_field_count }

// For each choice of each field, `holders` has the points with that choice.
pub data Grid { holders: List<List<BitSet>>, possible: BitSet }

// Returns the product of the fields' sizes, or none if that's too large for a Size.
pub fn count_points(sizes: [Size]) -> Size? {
  claim if result is some(count) {
    count == 0 or every size in sizes { size > 0 }
  }

  var count = Size(1)
  for size in sizes { count = try Size.of(try count.checked_mul(size)) }
  count
}

// `count` comes from `count_points`.
pub fn Grid.new(sizes: [Size], count: Size, impossible: [Cube]) -> Grid {
  proved require have_field_count(impossible, sizes.size)
    and (count == 0 or every size in sizes { size > 0 })
  claim result.holders.size == sizes.size

  var grid = Grid { holders: [], possible: BitSet.new().complement(count) }

  // Each field takes one digit of a point's number for its choice.
  var numbers = List.filled_by(count, point => Size(point))
  for size in sizes {
    var holders = List.filled(size, BitSet.new())
    for point in 0..count {
      holders[numbers[point] % size].add(point)
      numbers[point] /= size
    }

    grid.holders.push(holders)
  }

  for cube in impossible { grid.possible.remove_all(grid.points_of(cube)) }
  grid
}

// Returns the cube's possible points.
pub fn Grid.points_of(self, cube: Cube) -> BitSet {
  require cube.field_count() == @holders.size

  var points = copy @possible
  for field, holders in @holders {
    for choice, held in holders {
      if not cube.allows(field, choice) { points.remove_all(held) }
    }
  }

  points
}

// Returns the smallest cube that has the points.
pub fn Grid.cube_around(self, points: BitSet) -> Cube {
  Cube(@holders.map(holders => {
    var choices = BitSet.new()
    for choice, held in holders {
      if held.has_any(points) { choices.add(choice) }
    }

    choices
  }))
}

pub fn in_both(take a: BitSet, b: BitSet) -> BitSet {
  a.retain_all(b)
  a
}

pub fn without(take a: BitSet, b: BitSet) -> BitSet {
  a.remove_all(b)
  a
}
