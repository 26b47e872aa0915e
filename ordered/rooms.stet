// The room of an ordered rule. Its gaps are the mismatches.

import bitset { BitSet }
import ../cubes { Cube, Point }
import ../encoding { Rule }
import ../gaps { near }
import ../rooms { Room }
import ./meaning { is_mismatch }
import ./mismatches { find_mismatch, fitting_beside, rules_near }

// It has the points that are taken, and those to which the rules give this outcome.
pub data OrderedRoom { outcome: Str, rules: List<Rule>, taken: List<Cube> }

// Returns the room as far as it bears on the region.
pub fn room_near(region: Cube, outcome: Str, rules: [Rule], taken: [Cube]) -> OrderedRoom {
  claim every point: Point {
    if region.has(point) {
      result.has(point) == not is_mismatch(point, outcome, rules, taken)
    }
  }

  OrderedRoom { outcome, rules: rules_near(region, rules), taken: near(region, taken) }
}

pub OrderedRoom is Room {
  spec fn has(self, point: [Size]) -> Bool { not is_mismatch(point, @outcome, @rules, @taken) }

  fn gap_in(self, region: Cube) -> Cube? { find_mismatch(region, @outcome, @rules, @taken)?.part }

  fn choices_beside(self, point: Point, field: Size) -> BitSet {
    fitting_beside(point, field, @outcome, @rules, @taken)
  }

  fn stand_in(edit self, cube: Cube) {
    @rules.retain(rule => not cube.contains(rule.cube))
    @taken.retain(part => not cube.contains(part))
    @taken.push(cube)
  }

  // A search goes through all the rules, however small the batch is. And most choices fit, since
  // earlier rules have taken their points. So they're all tried at once.
  fn first_batch(self) -> Int { Int.max_value() }
}
