// Builds a new list of rules from the top. Each one is widened as it's placed, and those that it
// then hides are dropped.

import random { Rng }
import ../cubes { Cube, Point, covers, has_a_point }
import ../encoding { Rule }
import ../gaps { is_covered }
import ../outcomes { rules_line_up }
import ./exceptions { merge_behind_exception }
import ./meaning {
  agree_in_order, are_widest_in_order, first_match, fits, outcome_at, removing_one,
  rules_keep_field_count,
}
import ./mismatches { find_mismatch }
import ./widening { could_take, widen_first }

// `taken` has the impossible cubes, and those of the placed rules.
data Progress { placed: List<Rule> = [], waiting: List<Rule>, taken: List<Cube> }

// Places the rules in a new order, and puts some behind exceptions.
pub fn rebuild(take rules: List<Rule>, impossible: [Cube], edit rng: Rng) -> List<Rule> {
  proved require rules_line_up(rules, impossible)
  claim result.size <= old rules.size and rules_keep_field_count(result, old rules)
  claim agree_in_order(result, old rules, impossible)
  claim are_widest_in_order(result, old rules, impossible)

  var progress = Progress { waiting: rules, taken: impossible }
  while not progress.waiting.is_empty() {
    decreases progress.waiting.size
    invariant progress.is_on_track(old rules, impossible)

    bring_forward(edit progress.waiting, rng.below(progress.waiting.size), progress.taken)
    if progress.drop_first_if_hidden() { continue }
    merge_behind_exception(edit progress.waiting, progress.taken)
    progress.place_first()
  }

  progress.placed
}

// Places the rules in the order that they have.
pub fn widen_in_order(rules: [Rule], impossible: [Cube]) -> List<Rule> {
  proved require rules_line_up(rules, impossible)
  claim result.size <= rules.size and rules_keep_field_count(result, rules)
  claim agree_in_order(result, rules, impossible)
  claim are_widest_in_order(result, rules, impossible)

  var progress = Progress { waiting: rules, taken: impossible }
  while not progress.waiting.is_empty() {
    decreases progress.waiting.size
    invariant progress.is_on_track(rules, impossible)

    if not progress.drop_first_if_hidden() { progress.place_first() }
  }

  progress.placed
}

fn Progress.drop_first_if_hidden(edit self) -> Bool {
  require @waiting.size > 0
  claim if result {
    @waiting.size < old @waiting.size
  } else {
    identical(self, old self) and @waiting[0].cube.is_inhabited()
  }

  claim @carries_on_from(old self)

  if not is_covered(@waiting[0].cube, @taken) { return false }
  @waiting.remove(0)
  true
}

fn Progress.place_first(edit self) {
  require @waiting.size > 0
  proved require rules_line_up(@waiting, @taken) and @waiting[0].cube.is_inhabited()
  claim @waiting.size < old @waiting.size
  claim @carries_on_from(old self)

  wide = widen_first(@waiting, @taken)
  @placed.push(Rule { cube: wide, outcome: @waiting[0].outcome })
  @taken.push(wide)
  proof removing_one(@waiting, 0)
  @waiting.remove(0)
  spec before = @waiting
  @waiting.retain(rule => not wide.contains(rule.cube))
  prove every point: Point {
    wide.has(point) or outcome_at(@waiting, point) == outcome_at(before, point)
  }

  prove every original: List<Rule> {
    every impossible: List<Cube> {
      if (old self).is_on_track(original, impossible) { @is_on_track(original, impossible) }
    }
  } by {
    next = @placed[@placed.size - 1]
    placing_one(old @placed, next, old @waiting, old @taken, original, impossible)
  }
}

// Moves the wanted rule to the front, or else an earlier one that has to stay ahead of it. So the
// general rules, which wait for many others, tend to be placed last.
fn bring_forward(edit rules: List<Rule>, wanted: Size, taken: [Cube]) {
  require wanted < rules.size
  claim rules.size == old rules.size and rules_keep_field_count(rules, old rules)
  claim agree_in_order(rules, old rules, taken)

  var at = wanted
  while find_mismatch(rules[at].cube, rules[at].outcome, rules, taken) is some(found) {
    decreases at

    proof has_a_point(found.part)
    at = found.decider else never
  }

  rules.insert(0, rules.remove(at))
}

// The claims are written in these terms.

// Whether placing the waiting rules would give a list that's fit to replace the original one.
spec fn Progress.is_on_track(self, original: [Rule], impossible: [Cube]) -> Bool {
  @placed.size + @waiting.size <= original.size
    and rules_keep_field_count(@placed, original)
    and rules_keep_field_count(@waiting, original)
    and rules_line_up(@waiting, @taken)
    and is_started(@placed, @taken, original, impossible)
    and agree_in_order(@waiting, original, @taken)
    and are_widest_in_order(@placed, original, impossible)
}

// Whether this is on track for whatever the earlier progress was.
spec fn Progress.carries_on_from(self, earlier: Progress) -> Bool {
  every original: List<Rule> {
    every impossible: List<Cube> {
      if earlier.is_on_track(original, impossible) { @is_on_track(original, impossible) }
    }
  }
}

// Whether the placed rules decide their points as the original ones do, and `taken` has just those
// points and the impossible ones.
spec fn is_started(placed: [Rule], taken: [Cube], original: [Rule], impossible: [Cube]) -> Bool {
  every point: Point {
    if first_match(placed, point) < placed.size {
      covers(taken, point)
        and (covers(impossible, point) or outcome_at(placed, point) == outcome_at(original, point))
    } else {
      covers(taken, point) == covers(impossible, point)
    }
  }
}

proof fn placing_one(
  placed: [Rule],
  next: Rule,
  waiting: [Rule],
  taken: [Cube],
  original: [Rule],
  impossible: [Cube],
) {
  require is_started(placed, taken, original, impossible), agree_in_order(waiting, original, taken)
  require are_widest_in_order(placed, original, impossible)
  require fits(next.cube, next.outcome, waiting, taken)
  require every field in 0..next.cube.field_count() {
    every choice: Size {
      if could_take(next.cube, field, choice, next.outcome, waiting, taken) {
        next.cube.allows(field, choice)
      }
    }
  }

  claim is_started(placed + [next], taken + [next.cube], original, impossible)
  claim are_widest_in_order(placed + [next], original, impossible)
}
