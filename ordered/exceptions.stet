// Turns two rules into one general rule and an exception to it. That saves nothing by itself, but
// it can recover a rule that was cut into pieces, whose other pieces then merge in.

import ../cubes { Cube, Point }
import ../encoding { Rule }
import ../outcomes { rules_line_up }
import ./meaning {
  agree_in_order, fits, is_mismatch, putting_in_front, removing_one, rules_keep_field_count,
}
import ./mismatches { find_mismatch }
import ./narrowing { hull_of_mismatches }

// Merges the first rule with the nearest one that has its outcome, if a single new rule in front of
// them can decide all that they would then get wrong.
pub fn merge_behind_exception(edit rules: List<Rule>, taken: [Cube]) {
  require rules.size > 0
  proved require rules_line_up(rules, taken) and rules[0].cube.is_inhabited()
  claim rules.size == old rules.size and rules_keep_field_count(rules, old rules)
  claim rules[0].cube.is_inhabited()
  claim agree_in_order(rules, old rules, taken)

  partner = nearest_to_first(rules) else return
  merged = Rule { cube: rules[0].cube.hull(rules[partner].cube), outcome: rules[0].outcome }
  exception = exception_to(merged, rules, taken) else return
  proof merging_changes_nothing(rules, partner, exception, merged, taken)
  rules.remove(partner)
  rules[0] = merged
  rules.insert(0, exception)
}

fn nearest_to_first(rules: [Rule]) -> Size? {
  require rules.size > 0
  proved require rules_line_up(rules, [])
  claim if result is some(at) {
    0 < at < rules.size and rules[at].outcome == rules[0].outcome
  }

  positions = List.filled_by(rules.size, at => Size(at))
  positions
    .filter(at => at > 0 and rules[at].outcome == rules[0].outcome)
    .min_by(at => rules[at].cube.count_fields_outside(rules[0].cube))
}

// Returns a rule that agrees with the others, and has all of the general one's mismatches. There's
// none if those have several outcomes or lack one, or if there aren't any.
fn exception_to(general: Rule, rules: [Rule], taken: [Cube]) -> Rule? {
  claim if result is some(exception) {
    exception.cube.is_inhabited()
      and general.cube.includes(exception.cube)
      and excuses(exception, general, rules, taken)
  }

  decider = try (try find_mismatch(general.cube, general.outcome, rules, taken)).decider
  outcome = rules[decider].outcome
  cube = try hull_of_mismatches(general.cube, general.outcome, rules, taken)
  if find_mismatch(cube, outcome, rules, taken) is none { Rule { cube, outcome } } else { none }
}

// Whether the two could go in front of the rules, and change nothing.
spec fn excuses(exception: Rule, general: Rule, rules: [Rule], taken: [Cube]) -> Bool {
  fits(exception.cube, exception.outcome, rules, taken) and every point: Point {
    if general.cube.has(point) and is_mismatch(point, general.outcome, rules, taken) {
      exception.cube.has(point)
    }
  }
}

proof fn merging_changes_nothing(
  rules: [Rule],
  partner: Size,
  exception: Rule,
  merged: Rule,
  taken: [Cube],
) {
  require 0 < partner < rules.size, excuses(exception, merged, rules, taken)
  require merged.cube.includes(rules[0].cube), merged.cube.includes(rules[partner].cube)
  claim agree_in_order([exception] + ([merged] + rules.without(partner).without(0)), rules, taken)

  removing_one(rules, partner)
  removing_one(rules.without(partner), 0)
  putting_in_front(merged, rules.without(partner).without(0))
  putting_in_front(exception, [merged] + rules.without(partner).without(0))
}
