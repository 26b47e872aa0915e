// What rules mean when they're read in order. This folder's claims are written in these terms.

import ../cubes { Cube, Point, covers, have_field_count }
import ../encoding { Rule, is_in_range }
import ../tables { Field }

// The position of the first rule that has the point, or the number of rules if none has it.
pub spec fn first_match(rules: [Rule], point: [Size]) -> Int {
  opaque

  claim 0 <= result <= rules.size
  claim every at in 0..result { not rules[at].cube.has(point) }
  claim result == rules.size or rules[result].cube.has(point)

  rules.find_where(rule => rule.cube.has(point)) else rules.size
}

pub spec fn outcome_at(rules: [Rule], point: [Size]) -> Text? {
  at = first_match(rules, point)
  if at < rules.size { rules[at].outcome } else { none }
}

// Whether the two lists decide each point in the same way, leaving aside those that are taken.
pub spec fn agree_in_order(a: [Rule], b: [Rule], taken: [Cube]) -> Bool {
  every point: Point {
    covers(taken, point) or outcome_at(a, point) == outcome_at(b, point)
  }
}

pub spec fn is_mismatch(point: [Size], outcome: Str, rules: [Rule], taken: [Cube]) -> Bool {
  not covers(taken, point) and outcome_at(rules, point) != outcome
}

// Whether a rule with this cube and outcome could go in front of the others, and change nothing.
pub spec fn fits(cube: Cube, outcome: Str, rules: [Rule], taken: [Cube]) -> Bool {
  every point: Point {
    if cube.has(point) { not is_mismatch(point, outcome, rules, taken) }
  }
}

// Whether the rule at this position decides the point, which would lose its outcome without it.
pub spec fn is_witness(point: [Size], at: Int, rules: [Rule], impossible: [Cube]) -> Bool {
  0 <= at < rules.size
    and first_match(rules, point) == at
    and is_mismatch(point, rules[at].outcome, rules[at + 1..], impossible)
}

pub spec fn is_needed(at: Int, rules: [Rule], impossible: [Cube]) -> Bool {
  any point: Point { is_witness(point, at, rules, impossible) }
}

// Whether each choice that this rule lacks would make it decide a possible point to which the
// original rules don't give its outcome. With `spares_last`, it may also lack a choice that would
// leave nothing for the last rule. `Table.is_widest_in_order` says the same of a row.
pub spec fn is_widest_at(
  at: Int,
  rules: [Rule],
  original: [Rule],
  impossible: [Cube],
  spares_last: Bool,
) -> Bool {
  0 <= at < rules.size and every field in 0..rules[at].cube.field_count() {
    every choice: Size {
      rules[at].cube.allows(field, choice)
        or spares_last and takes_what_is_left(rules[at].cube, field, choice, rules, impossible)
        or any point: Point {
          rules[at].cube.has_apart_from(field, point)
            and point[field] == choice
            and first_match(rules, point) >= at
            and is_mismatch(point, rules[at].outcome, original, impossible)
        }
    }
  }
}

pub spec fn are_widest_in_order(rules: [Rule], original: [Rule], impossible: [Cube]) -> Bool {
  every at in 0..rules.size {
    is_widest_at(at, rules, original, impossible, spares_last: false)
  }
}

// Whether the point is left for the last rule to decide.
pub spec fn is_left(point: [Size], rules: [Rule], taken: [Cube]) -> Bool {
  not covers(taken, point) and first_match(rules, point) == rules.size - 1
}

// Whether this choice for this field would give the cube every point that's left for the last rule.
pub spec fn takes_what_is_left(
  cube: Cube,
  field: Size,
  choice: Size,
  rules: [Rule],
  impossible: [Cube],
) -> Bool {
  field < cube.field_count() and every point: Point {
    if is_left(point, rules, impossible) {
      cube.has_apart_from(field, point) and point[field] == choice
    }
  }
}

pub spec fn are_in_range(fields: [Field], rules: [Rule]) -> Bool {
  every rule in rules {
    every point: Point {
      if rule.cube.has(point) { is_in_range(fields, point) }
    }
  }
}

// Whether each new rule has as many fields as one of those that it was made from.
pub spec fn rules_keep_field_count(made: [Rule], sources: [Rule]) -> Bool {
  every rule in made {
    any source in sources { source.cube.field_count() == rule.cube.field_count() }
  }
}

// Whether each new rule has the outcome of one of those that it was made from.
pub spec fn keep_outcomes(made: [Rule], sources: [Rule]) -> Bool {
  every rule in made {
    any source in sources { source.outcome == rule.outcome }
  }
}

// Whether `otherwise` has just the points that are impossible or have an outcome, and some possible
// point has its outcome.
pub spec fn can_end_in(otherwise: Rule, rules: [Rule], impossible: [Cube]) -> Bool {
  have_field_count(impossible, otherwise.cube.field_count())
    and (every rule in rules { rule.cube.field_count() == otherwise.cube.field_count() })
    and (every point: Point {
      otherwise.cube.has(point)
        == (covers(impossible, point) or outcome_at(rules, point) is not none)
    })
    and is_given(otherwise.outcome, rules, impossible)
}

pub spec fn is_given(outcome: Str, rules: [Rule], impossible: [Cube]) -> Bool {
  any point: Point {
    not covers(impossible, point) and outcome_at(rules, point) == outcome
  }
}

// Whether every rule is needed, and those before the last are as wide as that allows.
pub spec fn are_finished(rules: [Rule], impossible: [Cube]) -> Bool {
  (every at in 0..rules.size - 1 {
    is_widest_at(at, rules, rules, impossible, spares_last: true)
  }) and every at in 0..rules.size { is_needed(at, rules, impossible) }
}

// Whether some possible point gets the outcome from a rule that no other outcome follows.
pub spec fn comes_last(outcome: Str, rules: [Rule], impossible: [Cube]) -> Bool {
  any point: Point {
    not covers(impossible, point)
      and first_match(rules, point) < rules.size
      and every at, rule in rules { at < first_match(rules, point) or rule.outcome == outcome }
  }
}

pub proof fn removing_one(rules: [Rule], at: Size) {
  require at < rules.size
  claim every point: Point {
    if first_match(rules, point) == at {
      outcome_at(rules.without(at), point) == outcome_at(rules[at + 1..], point)
    } else {
      outcome_at(rules.without(at), point) == outcome_at(rules, point)
        and first_match(rules.without(at), point)
          == first_match(rules, point) - Int(first_match(rules, point) > at)
    }
  }
}

pub proof fn putting_in_front(first: Rule, rules: [Rule]) {
  claim every point: Point {
    outcome_at([first] + rules, point)
      == if first.cube.has(point) { first.outcome } else { outcome_at(rules, point) }
  }
}

pub proof fn are_widest_either_way(made: [Rule], a: [Rule], b: [Rule], impossible: [Cube]) {
  require agree_in_order(a, b, impossible), are_widest_in_order(made, a, impossible)
  claim are_widest_in_order(made, b, impossible)
}
