// Makes rules as small as they can be, which frees them to move and to widen in other directions.

import bitset { BitSet }
import ../cubes { Cube, Point }
import ../encoding { Rule }
import ../gaps { near }
import ./meaning { agree_in_order, is_mismatch, keep_outcomes, rules_keep_field_count }
import ./mismatches { find_mismatch, fitting_beside, rules_near, taken_before }

// Narrows each rule to where it makes a difference, and drops those that make none.
pub fn narrow_all(take rules: List<Rule>, impossible: [Cube]) -> List<Rule> {
  claim result.size <= old rules.size and rules_keep_field_count(result, old rules)
  claim agree_in_order(result, old rules, impossible) and keep_outcomes(result, old rules)

  for at in reverse 0..rules.size {
    taken = taken_before(at, rules, impossible)
    match hull_of_mismatches(rules[at].cube, rules[at].outcome, rules[at + 1..], taken) {
      some(needed) => rules[at].cube = needed
      none => rules.remove(at)
    }
  }

  rules
}

// Returns the smallest cube around all of the region's mismatches, or none if it has none.
pub fn hull_of_mismatches(region: Cube, outcome: Str, rules: [Rule], taken: [Cube]) -> Cube? {
  claim if result is some(hull) { region.includes(hull) and hull.is_inhabited() }
  claim every point: Point {
    if region.has(point) and is_mismatch(point, outcome, rules, taken) {
      result is some(hull) and hull.has(point)
    }
  }

  near_rules = rules_near(region, rules)
  near_taken = near(region, taken)
  var hull = (try find_mismatch(region, outcome, near_rules, near_taken)).part
  known = hull.first_point()
  for field in 0..region.field_count() {
    invariant every point: Point {
      if region.has(point) and is_mismatch(point, outcome, near_rules, near_taken) {
        every done in 0..field { hull.allows(done, point[done]) }
      }
    }

    if hull.choices(field).has_all(region.choices(field)) { continue }

    // Mismatches often lie right beside a known one, where they take no search to find.
    fitting = fitting_beside(known, field, outcome, near_rules, near_taken)
    spare = hull.lacking(field, region.choices(field)).filter(choice => fitting.has(choice))
    hull = stretch(hull, field, spare, region, outcome, near_rules, near_taken)
  }

  hull
}

// Gives the hull all of the region's choices for the field, but for the spare ones that turn out to
// have no mismatch. The mismatches that it finds stretch the other fields too.
fn stretch(
  take hull: Cube,
  field: Size,
  take spare: List<Size>,
  region: Cube,
  outcome: Str,
  rules: [Rule],
  taken: [Cube],
) -> Cube {
  require field < region.field_count()
  proved require region.includes(hull) and every choice in spare { region.allows(field, choice) }
  claim region.includes(result) and result.includes(old hull)
  claim every point: Point {
    if region.has(point) and is_mismatch(point, outcome, rules, taken) {
      result.allows(field, point[field])
    }
  }

  while not spare.is_empty() {
    decreases spare.size
    invariant region.includes(hull) and hull.includes(old hull)
    invariant every choice in spare { region.allows(field, choice) }

    rest = region.with_choices(field, BitSet.of(spare))
    part = find_mismatch(rest, outcome, rules, taken)?.part else break
    found = part.first_point()
    fitting = fitting_beside(found, field, outcome, rules, taken)
    prove spare.has(found[field]) and not fitting.has(found[field])
    spare.retain(choice => fitting.has(choice))
    hull = hull.hull(part)
  }

  var needed = copy region.choices(field)
  needed.remove_all(BitSet.of(spare))
  hull.hull(hull.with_choices(field, needed))
}
