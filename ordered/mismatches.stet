// Answers the question that ordered tables are built on: where in a region do some rules, read in
// order, not give an outcome? It never works out all that a rule decides, which could take a vast
// number of cubes.
//
// Throughout this folder, `taken` holds the points that don't matter, since they're impossible or
// an earlier rule has decided them.

import bitset { BitSet }
import ../cubes { Cube, Point, covers, moved }
import ../encoding { Rule }
import ../gaps { covered_beside, find_gap, near, trim }
import ./meaning { first_match, fits, is_mismatch, outcome_at }

// `decider` is the position of the rule that decides all of the part, or none if no rule does.
pub data Mismatch { part: Cube, decider: Size? }

// Returns a part of the region that isn't taken, and that gets another outcome or none.
pub fn find_mismatch(region: Cube, outcome: Str, rules: [Rule], taken: [Cube]) -> Mismatch? {
  claim if result is some(found) {
    found.part.is_inhabited() and region.includes(found.part) and every point: Point {
      if found.part.has(point) {
        is_mismatch(point, outcome, rules, taken)
          and first_match(rules, point) == (found.decider else rules.size)
      }
    }
  } else {
    fits(region, outcome, rules, taken)
  }

  claim if result?.decider is some(at) { at < rules.size }

  var settled = near(region, taken)
  open = trim(region, settled)
  for at, rule in rules {
    invariant every point: Point {
      if open.has(point) {
        covers(settled, point) == (covers(taken, point) or first_match(rules, point) < at)
          and if covers(settled, point) { not is_mismatch(point, outcome, rules, taken) }
      }
    }

    if not rule.cube.meets(open) { continue }
    if rule.outcome == outcome {
      if rule.cube.contains(open) { return none }
      settled.push(rule.cube)
    } else if find_gap(open.intersection(rule.cube), settled) is some(part) {
      return Mismatch { part, decider: at }
    }
  }

  Mismatch { part: try find_gap(open, settled), decider: none }
}

// Returns the choices that the point could have for this field, and not be a mismatch.
pub fn fitting_beside(
  point: Point,
  field: Size,
  outcome: Str,
  rules: [Rule],
  taken: [Cube],
) -> BitSet {
  proved require field < point.size
  claim every choice: Size {
    result.has(choice) == not is_mismatch(moved(point, field, choice), outcome, rules, taken)
  }

  var choices = BitSet.new()
  for at, rule in reverse rules {
    invariant every choice: Size {
      if first_match(rules, moved(point, field, choice)) >= at {
        choices.has(choice) == (outcome_at(rules, moved(point, field, choice)) == outcome)
      }
    }

    if not rule.cube.is_beside(point, field) { continue }
    if rule.outcome == outcome {
      choices.add_all(rule.cube.choices(field))
    } else {
      choices.remove_all(rule.cube.choices(field))
    }
  }

  choices.add_all(covered_beside(point, field, taken))
  choices
}

// Returns what's impossible or decided before the rule at this position, as far as it meets that.
pub fn taken_before(at: Size, rules: [Rule], impossible: [Cube]) -> List<Cube> {
  require at < rules.size
  claim every point: Point {
    if rules[at].cube.has(point) {
      covers(result, point) == (covers(impossible, point) or first_match(rules, point) < at)
    }
  }

  var taken = near(rules[at].cube, impossible)
  for done, earlier in rules[..at] {
    invariant every point: Point {
      if rules[at].cube.has(point) {
        covers(taken, point) == (covers(impossible, point) or first_match(rules, point) < done)
      }
    }

    if earlier.cube.meets(rules[at].cube) { taken.push(earlier.cube) }
  }

  taken
}

// Returns the rules that have a point in the region.
pub fn rules_near(region: Cube, rules: [Rule]) -> List<Rule> {
  claim every point: Point {
    if region.has(point) { outcome_at(result, point) == outcome_at(rules, point) }
  }

  rules.filter(rule => rule.cube.meets(region))
}
