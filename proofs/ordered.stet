// Carries what's proved of ordered rules over to the tables that users see.

part of shrinker

import ../encoding { Rule }
import ../ordered/meaning { agree_in_order, first_match, outcome_at, rules_keep_width }

proof fn order_is_immaterial(encoded: Encoded, plain: [NewRule], rules: [Rule]) {
  require not encoded.is_ordered, encoded.is_consistent(), have_witnesses(plain, encoded.impossible)
  require every point: Point {
    every outcome: Text {
      covers(encoded.impossible, point)
        or new_rules_give(plain, point, outcome) == rules_give(encoded.rules, point, outcome)
    }
  }

  require rules.size == plain.size
  require every at, rule in rules {
    identical(rule.cube, plain[at].needed.cube) and rule.outcome == plain[at].outcome
  }

  claim agree_in_order(rules, encoded.rules, encoded.impossible)
  claim rules_keep_width(rules, encoded.rules)

  prove every rule in plain { rules_give(encoded.rules, rule.needed.witness, rule.outcome) } by {
    prove new_rules_give(plain, rule.needed.witness, rule.outcome)
  }

  prove every point: Point {
    if not covers(encoded.impossible, point) {
      outcome_at(rules, point) == outcome_at(encoded.rules, point)
    }
  } by {
    if outcome_at(rules, point) is some(outcome) {
      prove new_rules_give(plain, point, outcome)
      prove rules_give(encoded.rules, point, outcome)
    }

    if outcome_at(encoded.rules, point) is some(outcome) {
      prove rules_give(encoded.rules, point, outcome)
      prove new_rules_give(plain, point, outcome)
    }
  }
}
