// Makes rules as small as they can be, which frees them to move and to widen in other directions.

import ../cubes { Cube, Point }
import ../encoding { Rule }
import ../rooms { room_near }
import ../stretching { stretch }
import ./meaning { agree_in_order, is_mismatch, keep_outcomes, rules_keep_field_count }
import ./mismatches { taken_before }

// Narrows each rule to where it makes a difference, and drops those that make none.
pub fn narrow_all(take rules: List<Rule>, impossible: [Cube]) -> List<Rule> {
  claim result.size <= old rules.size and rules_keep_field_count(result, old rules)
  claim agree_in_order(result, old rules, impossible) and keep_outcomes(result, old rules)

  for at in reverse 0..rules.size {
    taken = taken_before(at, rules, impossible)
    match hull_of_mismatches(rules[at].cube, rules[at].outcome, rules[at + 1..], taken) {
      some(needed) => rules[at].cube = needed
      none => rules.remove(at)
    }
  }

  rules
}

// Returns the smallest cube around all of the region's mismatches, or none if it has none.
pub fn hull_of_mismatches(region: Cube, outcome: Str, rules: [Rule], taken: [Cube]) -> Cube? {
  claim if result is some(hull) { region.includes(hull) and hull.is_inhabited() }
  claim every point: Point {
    if region.has(point) and is_mismatch(point, outcome, rules, taken) {
      result is some(hull) and hull.has(point)
    }
  }

  room = room_near(region, outcome, rules, taken)
  var hull = try room.gap_in(region)
  known = hull.first_point()
  for field in 0..region.field_count() {
    invariant every point: Point {
      if region.has(point) and not room.has(point) {
        every done in 0..field { hull.allows(done, point[done]) }
      }
    }

    if hull.choices(field).has_all(region.choices(field)) { continue }

    // Mismatches often lie right beside a known one, where they take no search to find. Plain
    // narrowing can do without this, but a search here may look for a gap in each of the rules.
    fitting = room.choices_beside(known, field)
    spare = hull.lacking(field, region.choices(field)).filter(choice => fitting.has(choice))
    hull = stretch(hull, field, spare, region, room)
  }

  hull
}
