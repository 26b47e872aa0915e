// Makes rules as small as they can be, which frees them to move and to widen in other directions.

import ../cubes { Cube }
import ../encoding { Rule }
import ../gaps { near }
import ./mismatches { find_mismatch, taken_before }

// Narrows each rule to where it makes a difference, and drops those that make none.
pub fn narrow_all(take rules: List<Rule>, impossible: [Cube]) -> List<Rule> {
  for at in reverse 0..rules.size {
    taken = taken_before(at, rules, impossible)
    match hull_of_mismatches(rules[at].cube, rules[at].outcome, rules[at + 1..], taken) {
      some(needed) => rules[at].cube = needed
      none => rules.remove(at)
    }
  }

  rules
}

// Returns the smallest cube around all of the region's mismatches, or none if it has none.
pub fn hull_of_mismatches(region: Cube, outcome: Str, rules: [Rule], taken: [Cube]) -> Cube? {
  near_rules = rules.filter(rule => rule.cube.meets(region))
  near_taken = near(region, taken)
  var hull = (try find_mismatch(region, outcome, near_rules, near_taken)).part
  for field in 0..region.width() {
    for choice in region.choices(field).list() {
      if hull.allows(field, choice) { continue }
      found =
        find_mismatch(region.slice(field, choice), outcome, near_rules, near_taken) else continue
      hull = hull.hull(found.part)
    }
  }

  hull
}
