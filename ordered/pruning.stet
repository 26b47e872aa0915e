// Discards the rules that make no difference.

import ../cubes { Cube, Point }
import ../encoding { Rule }
import ./meaning {
  agree_in_order, are_widest_in_order, is_needed, is_witness, rules_keep_field_count,
}
import ./mismatches { find_mismatch, taken_before }

// It starts from the end, since a rule may only be needed to keep points from a later one.
pub fn prune(take rules: List<Rule>, impossible: [Cube]) -> List<Rule> {
  claim result.size <= old rules.size
  claim agree_in_order(result, old rules, impossible)
  claim every at in 0..result.size { is_needed(at, result, impossible) }
  claim if are_widest_in_order(old rules, old rules, impossible) {
    are_widest_in_order(result, old rules, impossible)
  }

  claim rules_keep_field_count(result, old rules)
  claim if result.size == old rules.size { identical(result, old rules) }
  claim if is_needed(old rules.size - 1, old rules, impossible) {
    identical(result.last(), (old rules).last())
  }

  for at in reverse 0..rules.size {
    // Removing a rule only lets more points reach the later ones, so those stay needed.
    invariant every later in at..rules.size { is_needed(later, rules, impossible) }
    invariant at <= rules.size and if at == old rules.size { identical(rules, old rules) }
    invariant if at < old rules.size and is_needed(old rules.size - 1, old rules, impossible) {
      at < rules.size and identical(rules[rules.size - 1], (old rules)[old rules.size - 1])
    }

    if find_witness(at, rules, impossible) is none {
      proof later_ones_stay_needed(rules, at, impossible)
      proof others_stay_widest(rules, at, old rules, impossible)
      rules.remove(at)
    }
  }

  rules
}

// Returns a possible point that the rule at this position decides, and that the later ones
// wouldn't give its outcome.
pub fn find_witness(at: Size, rules: [Rule], impossible: [Cube]) -> Point? {
  require at < rules.size
  claim if result is some(point) {
    is_witness(point, at, rules, impossible)
  } else {
    not is_needed(at, rules, impossible)
  }

  taken = taken_before(at, rules, impossible)
  find_mismatch(rules[at].cube, rules[at].outcome, rules[at + 1..], taken)?.part.first_point()
}

proof fn later_ones_stay_needed(rules: [Rule], at: Size, impossible: [Cube]) {
  require at < rules.size
  require every later in at + 1..rules.size { is_needed(later, rules, impossible) }
  claim every later in at..rules.size - 1 { is_needed(later, rules.without(at), impossible) }
}

proof fn others_stay_widest(rules: [Rule], at: Size, original: [Rule], impossible: [Cube]) {
  require at < rules.size
  claim if are_widest_in_order(rules, original, impossible) {
    are_widest_in_order(rules.without(at), original, impossible)
  }
}
