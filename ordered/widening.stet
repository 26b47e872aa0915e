// Makes a rule as large as it can be, merging in later ones where that's possible.

import ../cubes { Cube, Point, covers }
import ../encoding { Rule }
import ../growing { grow }
import ../outcomes { rules_line_up }
import ../rooms { Room, room_near }
import ../widening { reach_of }
import ./meaning { fits, is_mismatch }

// Grows the first rule's cube, first toward the others that have its outcome, and then wherever
// there's still room. It only gains points that are taken, or that get its outcome anyway.
pub fn widen_first(rules: [Rule], taken: [Cube]) -> Cube {
  require rules.size > 0
  proved require rules_line_up(rules, taken) and rules[0].cube.is_inhabited()
  claim result.includes(rules[0].cube) and fits(result, rules[0].outcome, rules, taken)
  claim every field in 0..result.field_count() {
    every choice: Size {
      if could_take(result, field, choice, rules[0].outcome, rules, taken) {
        result.allows(field, choice)
      }
    }
  }

  Rule { cube, outcome } = rules[0]
  alike = rules.filter_map(rule => if rule.outcome == outcome { rule.cube } else { none })
  reach = reach_of(cube, taken + alike)
  prove every point: Point {
    if not is_mismatch(point, outcome, rules, taken) { covers(taken + alike, point) }
  }

  room = room_near(reach, outcome, rules, taken)

  // In a lookup by one field, this saves merging thousands of rules one by one. Plain widening does
  // without it, since there it speeds up some tables and slows down others.
  if room.gap_in(reach) is none { return reach }

  spec before = room
  wide = grow(cube, reach, alike, room)
  prove every field in 0..wide.field_count() {
    every choice: Size {
      if could_take(wide, field, choice, outcome, rules, taken) { wide.allows(field, choice) }
    }
  } by {
    prove cube.could_take(field, choice, taken + alike)
    prove reach.allows(field, choice)
    prove before.could_take(wide, field, choice)
  }

  wide
}

// Whether the cube would gain no mismatch if it took this choice for this field.
pub spec fn could_take(
  cube: Cube,
  field: Size,
  choice: Size,
  outcome: Str,
  rules: [Rule],
  taken: [Cube],
) -> Bool {
  field < cube.field_count() and every point: Point {
    if cube.has_apart_from(field, point) and point[field] == choice {
      not is_mismatch(point, outcome, rules, taken)
    }
  }
}
