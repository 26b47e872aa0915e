// Shrinks the rows of each outcome apart from the others.

import ./cubes { Cube, Point, covers, have_field_count }
import ./encoding { Encoded, Rule }
import ./gaps { near, shared_point, trim }
import ./minimizing { minimize }
import ./pruning { Needed, cubes_of }

pub data NewRule { needed: Needed, outcome: Text }

// The outcomes stay in the order in which they first appear.
pub fn shrink_each(rules: [Rule], impossible: [Cube]) -> List<NewRule> {
  proved require rules_line_up(rules, impossible)
  claim result.size <= rules.size
  claim every point: Point {
    every outcome: Text {
      covers(impossible, point)
        or new_rules_give(result, point, outcome) == rules_give(rules, point, outcome)
    }
  }

  claim have_witnesses(result, impossible)
  claim are_grouped(result, rules)
  claim every made in result { is_widest(made.needed.cube, made.outcome, rules, impossible) }

  var shrunk = List<NewRule>(), rest = copy rules
  while not rest.is_empty() {
    decreases rest.size
    invariant every rule in rest {
      any original in rules { identical(original, rule) }
    }

    invariant every point: Point {
      every given: Text {
        covers(impossible, point)
          or rules_give(rules, point, given)
            == (new_rules_give(shrunk, point, given) or rules_give(rest, point, given))
      }
    }

    invariant every left in rest {
      every point: Point {
        rules_give(rest, point, left.outcome) == rules_give(rules, point, left.outcome)
      }
    }

    invariant every done in shrunk {
      every rule in rest { comes_first(rules, done.outcome, rule.outcome) }
    }

    // The groups so far are in order, and `rest` has its outcomes in their original order.
    invariant are_grouped(shrunk, rules)
    invariant every a in rest {
      every b in rest {
        if comes_first(rest, a.outcome, b.outcome) { comes_first(rules, a.outcome, b.outcome) }
      }
    }

    outcome = rest[0].outcome
    taken = take_outcome(edit rest, outcome)
    kept = minimize(taken, impossible)
    prove every needed in kept { is_widest(needed.cube, outcome, rules, impossible) } by {
      is_widest_for_its_outcome(needed.cube, taken, outcome, rules, impossible)
    }

    add_outcome(edit shrunk, kept, outcome)
  }

  shrunk
}

// Removes the rules that have this outcome, and returns their cubes.
fn take_outcome(edit rules: List<Rule>, outcome: Str) -> List<Cube> {
  claim result.size + rules.size == old rules.size
  claim every cube in result {
    any before in old rules { identical(before.cube, cube) }
  }

  claim if any rule in old rules { rule.outcome == outcome } { result.size > 0 }
  claim every rule in rules {
    rule.outcome != outcome and any before in old rules { identical(before, rule) }
  }

  claim every point: Point {
    covers(result, point) == rules_give(old rules, point, outcome)
  }

  claim every point: Point {
    every other: Text {
      rules_give(rules, point, other) == (other != outcome and rules_give(old rules, point, other))
    }
  }

  claim every a: Text {
    every b: Text {
      if b != outcome and comes_first(rules, a, b) { comes_first(old rules, a, b) }
    }
  }

  var taken = List<Cube>(), left = List<Rule>()
  for at, rule in rules {
    invariant every seen in rules[..at] {
      seen.outcome == outcome or any kept in left { kept.outcome == seen.outcome }
    }

    if rule.outcome == outcome { taken.push(rule.cube) } else { left.push(rule) }
  }

  rules = left
  taken
}

fn add_outcome(edit rules: List<NewRule>, kept: [Needed], outcome: Str) {
  claim rules.size == old rules.size + kept.size
  claim every at, rule in rules {
    if at < old rules.size {
      identical(rule, (old rules)[at])
    } else {
      rule.outcome == outcome and identical(rule.needed, kept[at - old rules.size])
    }
  }

  claim every point: Point {
    every given: Text {
      new_rules_give(rules, point, given)
        == (new_rules_give(old rules, point, given)
          or given == outcome and covers(cubes_of(kept), point))
    }
  }

  for needed in kept { rules.push(NewRule { needed, outcome }) }
}

// Returns the positions of the original rows that decide a point of the cube that isn't taken.
pub fn sources_of(cube: Cube, taken: [Cube], original: Encoded) -> List<Size> {
  claim every at in result { at < original.rules.size }
  claim every at in 0..original.rules.size {
    result.has(at) == is_behind(at, cube, taken, original)
  }

  claim every at in 1..result.size { result[at - 1] < result[at] }

  var sources = List<Size>(), settled = near(cube, taken)
  open = trim(cube, settled)
  for at, rule in original.rules {
    invariant every source in sources { source < at }
    invariant every point: Point {
      if open.has(point) {
        covers(settled, point)
          == (covers(taken, point)
            or original.is_ordered and any done in 0..at { original.rules[done].cube.has(point) })
      }
    }

    if shared_point(open, rule.cube, settled) is none { continue }
    sources.push(at)
    if original.is_ordered { settled.push(rule.cube) }
  }

  sources
}

// The claims are written in these terms.

// Whether the rules have as many fields as each other, and as the impossible cubes.
pub spec fn rules_line_up(rules: [Rule], impossible: [Cube]) -> Bool {
  every rule in rules {
    have_field_count(impossible, rule.cube.field_count())
      and every other in rules { other.cube.field_count() == rule.cube.field_count() }
  }
}

// Whether some rule has the outcome `a` before any has `b`.
pub spec fn comes_first(rules: [Rule], a: Str, b: Str) -> Bool {
  any at in 0..rules.size {
    rules[at].outcome == a and every earlier in 0..at + 1 { rules[earlier].outcome != b }
  }
}

// Whether the new rules are grouped by outcome, in the order of the original ones.
pub spec fn are_grouped(made: [NewRule], original: [Rule]) -> Bool {
  every at, later in made {
    every earlier in 0..at {
      made[earlier].outcome == later.outcome
        or comes_first(original, made[earlier].outcome, later.outcome)
    }
  }
}

// Whether each choice that the cube lacks would add a possible point that lacks this outcome.
pub spec fn is_widest(cube: Cube, outcome: Str, rules: [Rule], impossible: [Cube]) -> Bool {
  every field in 0..cube.field_count() {
    every choice: Size {
      cube.allows(field, choice) or any point: Point {
        cube.has_apart_from(field, point)
          and point[field] == choice
          and not covers(impossible, point)
          and not rules_give(rules, point, outcome)
      }
    }
  }
}

proof fn is_widest_for_its_outcome(
  cube: Cube,
  taken: [Cube],
  outcome: Str,
  rules: [Rule],
  impossible: [Cube],
) {
  require cube.is_widest(taken + impossible)
  require every point: Point { covers(taken, point) == rules_give(rules, point, outcome) }
  claim is_widest(cube, outcome, rules, impossible)
}

pub spec fn rules_give(rules: [Rule], point: [Size], outcome: Str) -> Bool {
  any rule in rules { rule.outcome == outcome and rule.cube.has(point) }
}

pub spec fn new_rules_give(rules: [NewRule], point: [Size], outcome: Str) -> Bool {
  any rule in rules { rule.outcome == outcome and rule.needed.cube.has(point) }
}

// Whether each rule's witness is possible, and is in no other rule that has its outcome.
pub spec fn have_witnesses(rules: [NewRule], impossible: [Cube]) -> Bool {
  every at, rule in rules {
    not covers(impossible, rule.needed.witness) and every other_at, other in rules {
      if other.outcome == rule.outcome {
        other.needed.cube.has(rule.needed.witness) == (other_at == at)
      }
    }
  }
}

pub spec fn is_behind(at: Int, cube: Cube, taken: [Cube], original: Encoded) -> Bool {
  any point: Point {
    cube.has(point) and not covers(taken, point) and original.decides(at, point)
  }
}
