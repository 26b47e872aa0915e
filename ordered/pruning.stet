// Discards the rules that make no difference.

import ../cubes { Cube, Point }
import ../encoding { Rule }
import ./mismatches { find_mismatch, taken_before }

// It starts from the end, since a rule may only be needed to keep points from a later one.
pub fn prune(take rules: List<Rule>, impossible: [Cube]) -> List<Rule> {
  for at in reverse 0..rules.size {
    if find_witness(at, rules, impossible) is none { rules.remove(at) }
  }

  rules
}

// Returns a possible point that the rule at this position decides, and that the later ones
// wouldn't give its outcome.
pub fn find_witness(at: Size, rules: [Rule], impossible: [Cube]) -> Point? {
  require at < rules.size

  taken = taken_before(at, rules, impossible)
  find_mismatch(rules[at].cube, rules[at].outcome, rules[at + 1..], taken)?.part.first_point()
}
