// A room is a set of points that can be searched for gaps. Plain and ordered rules are widened and
// narrowed by the same steps, in growing.stet and stretching.stet, and differ in their rooms.

import bitset { BitSet }
import ./cubes { Cube, Point, covers, keep_field_count, moved }
import ./encoding { Rule }
import ./gaps { covered_beside, find_gap, near }
import ./ordered/meaning { is_mismatch }
import ./ordered/mismatches { find_mismatch, fitting_beside, rules_near }

// A function that takes `any Room` can be `internal`, but not `pub`. The prover would then have to
// allow for other rooms than these two, and couldn't prove its guards.
pub trait Room {
  spec has(self, point: [Size]) -> Bool

  // Returns a part of the region that's all outside the room, if there is one.
  gap_in(self, region: Cube) -> Cube? uses nothing
    claim if result is some(gap) {
      gap.is_inhabited() and region.includes(gap) and every point: Point {
        if gap.has(point) { not @has(point) }
      }
    } else {
      @holds(region)
    }

  // Returns the choices that the point could have for this field, and be in the room.
  choices_beside(self, point: Point, field: Size) -> BitSet uses nothing
    require field < point.size
    claim every choice: Size { result.has(choice) == @has(moved(point, field, choice)) }

  // Puts a cube that it holds in place of all that the cube contains, so that later searches
  // needn't go through those.
  stand_in(edit self, cube: Cube) uses nothing
    claim if (old self).holds(cube) {
      every point: Point { @has(point) == (old self).has(point) }
    }

  // How many of a field's choices to try together, at first and after each gap.
  first_batch(self) -> Int uses nothing
    claim result > 0
}

// The room of a plain rule, which has the points of these cubes.
pub data PlainRoom { cubes: List<Cube> }

pub PlainRoom is Room {
  spec fn has(self, point: [Size]) -> Bool { covers(@cubes, point) }

  fn gap_in(self, region: Cube) -> Cube? { find_gap(region, @cubes) }

  fn choices_beside(self, point: Point, field: Size) -> BitSet {
    covered_beside(point, field, @cubes)
  }

  fn stand_in(edit self, cube: Cube) {
    claim keep_field_count(@cubes, old @cubes + [cube])

    @cubes.retain(part => not cube.contains(part))
    @cubes.push(cube)
  }

  // A search costs more for each cube that the batch meets. In an export with many exceptions, a
  // large batch nearly always has a gap, and trying all the choices at once would double the work.
  fn first_batch(self) -> Int { 1 }
}

// The room of an ordered rule, which has the points that are taken, and those to which the rules
// give this outcome. Its gaps are the mismatches.
pub data OrderedRoom { outcome: Str, rules: List<Rule>, taken: List<Cube> }

// Returns the room as far as it bears on the region.
pub fn room_near(region: Cube, outcome: Str, rules: [Rule], taken: [Cube]) -> OrderedRoom {
  claim every point: Point {
    if region.has(point) {
      result.has(point) == not is_mismatch(point, outcome, rules, taken)
    }
  }

  OrderedRoom { outcome, rules: rules_near(region, rules), taken: near(region, taken) }
}

pub OrderedRoom is Room {
  spec fn has(self, point: [Size]) -> Bool { not is_mismatch(point, @outcome, @rules, @taken) }

  fn gap_in(self, region: Cube) -> Cube? { find_mismatch(region, @outcome, @rules, @taken)?.part }

  fn choices_beside(self, point: Point, field: Size) -> BitSet {
    fitting_beside(point, field, @outcome, @rules, @taken)
  }

  fn stand_in(edit self, cube: Cube) {
    @rules.retain(rule => not cube.contains(rule.cube))
    @taken.retain(part => not cube.contains(part))
    @taken.push(cube)
  }

  // A search goes through the rules however small the batch is, so it's quicker to make few, and
  // try all the choices at once.
  fn first_batch(self) -> Int { Int.max_value() }
}

// The claims are written in these terms.

pub spec fn Room.holds(self, cube: Cube) -> Bool {
  every point: Point {
    if cube.has(point) { @has(point) }
  }
}

pub spec fn Room.lacks_all(self, gaps: [Cube]) -> Bool {
  every point: Point {
    if covers(gaps, point) { not @has(point) }
  }
}

// Whether the cube would gain only points of the room if it took this choice for this field.
pub spec fn Room.could_take(self, cube: Cube, field: Size, choice: Size) -> Bool {
  field < cube.field_count() and every point: Point {
    if cube.has_apart_from(field, point) and point[field] == choice { @has(point) }
  }
}
