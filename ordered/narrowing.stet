// Makes rules as small as they can be, which frees them to move and to widen in other directions.

import bitset { BitSet }
import ../cubes { Cube, Point }
import ../encoding { Rule }
import ../gaps { near }
import ./meaning { agree_in_order, is_mismatch, rules_keep_width }
import ./mismatches { find_mismatch, rules_near, taken_before }

// Narrows each rule to where it makes a difference, and drops those that make none.
pub fn narrow_all(take rules: List<Rule>, impossible: [Cube]) -> List<Rule> {
  claim result.size <= old rules.size and rules_keep_width(result, old rules)
  claim agree_in_order(result, old rules, impossible)

  for at in reverse 0..rules.size {
    taken = taken_before(at, rules, impossible)
    match hull_of_mismatches(rules[at].cube, rules[at].outcome, rules[at + 1..], taken) {
      some(needed) => rules[at].cube = needed
      none => rules.remove(at)
    }
  }

  rules
}

// Returns the smallest cube around all of the region's mismatches, or none if it has none.
pub fn hull_of_mismatches(region: Cube, outcome: Str, rules: [Rule], taken: [Cube]) -> Cube? {
  claim if result is some(hull) { region.includes(hull) and hull.is_inhabited() }
  claim every point: Point {
    if region.has(point) and is_mismatch(point, outcome, rules, taken) {
      result is some(hull) and hull.has(point)
    }
  }

  near_rules = rules_near(region, rules)
  near_taken = near(region, taken)
  var hull = (try find_mismatch(region, outcome, near_rules, near_taken)).part
  known = Cube(hull.first_point().map(choice => BitSet.of([choice])))
  prove region.includes(known)
  for field in 0..region.width() {
    invariant region.includes(hull) and hull.is_inhabited()

    choices = region.choices(field).list()
    for at, choice in choices {
      invariant region.includes(hull) and hull.is_inhabited()
      invariant every point: Point {
        if region.has(point) and is_mismatch(point, outcome, near_rules, near_taken) {
          (every done in 0..field { hull.allows(done, point[done]) })
            and if choices[..at].has(point[field]) { hull.allows(field, point[field]) }
        }
      }

      if hull.allows(field, choice) { continue }

      // A mismatch often lies right beside a known one, where it takes no search to find.
      found = find_mismatch(known.slice(field, choice), outcome, near_rules, near_taken)
        else find_mismatch(region.slice(field, choice), outcome, near_rules, near_taken)
        else continue
      prove found.part.allows(field, choice)
      hull = hull.hull(found.part)
    }
  }

  hull
}
