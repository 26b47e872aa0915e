// Turns two rules into one general rule and an exception to it. That saves nothing by itself, but
// it can recover a rule that was cut into pieces, whose other pieces then merge in.

import ../cubes { Cube }
import ../encoding { Rule }
import ./mismatches { find_mismatch }
import ./narrowing { hull_of_mismatches }

// Merges the first rule with the nearest one that has its outcome, if a single new rule in front of
// them can decide all that they would then get wrong.
pub fn merge_behind_exception(edit rules: List<Rule>, taken: [Cube]) {
  require rules.size > 0

  partner = nearest_to_first(rules) else return
  merged = Rule { cube: rules[0].cube.hull(rules[partner].cube), outcome: rules[0].outcome }
  exception = exception_to(merged, rules, taken) else return
  rules.remove(partner)
  rules[0] = merged
  rules.insert(0, exception)
}

fn nearest_to_first(rules: [Rule]) -> Size? {
  require rules.size > 0

  List
    .filled_by(rules.size, at => Size(at))
    .filter(at => at > 0 and rules[at].outcome == rules[0].outcome)
    .min_by(at => rules[at].cube.count_fields_outside(rules[0].cube))
}

// Returns a rule that agrees with the others, and has all of the general one's mismatches. There's
// none if those have several outcomes or lack one, or if there aren't any.
fn exception_to(general: Rule, rules: [Rule], taken: [Cube]) -> Rule? {
  decider = try (try find_mismatch(general.cube, general.outcome, rules, taken)).decider
  outcome = rules[decider].outcome
  cube = try hull_of_mismatches(general.cube, general.outcome, rules, taken)
  if find_mismatch(cube, outcome, rules, taken) is none { Rule { cube, outcome } } else { none }
}
