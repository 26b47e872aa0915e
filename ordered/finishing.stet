// Widens and discards rules without moving any, and always leaves the last one something to decide.

part proofs/finishing

import ../cubes { Cube, Point, covers }
import ../encoding { Rule }
import ../gaps { find_gap }
import ../outcomes { rules_line_up }
import ./meaning {
  agree_in_order, are_finished, first_match, fits, is_left, is_mismatch, is_needed, is_widest_at,
  rules_keep_field_count,
}
import ./pruning { find_witness, prune }
import ./widening { could_take, widen_first }

// Discarding a rule can leave more for the last, and so let the others widen again.
pub fn finish(rules: [Rule], impossible: [Cube]) -> List<Rule> {
  proved require rules_line_up(rules, impossible) and is_needed(rules.size - 1, rules, impossible)
  claim result.size <= rules.size and identical(result.last(), rules.last())
  claim agree_in_order(result, rules, impossible) and are_finished(result, impossible)

  var pruned = prune(rules, impossible)
  loop {
    decreases pruned.size

    widened = widen_each(pruned, impossible)
    pruned = prune(widened, impossible)
    if pruned.size == widened.size { return widened }
  }
}

fn widen_each(take rules: List<Rule>, impossible: [Cube]) -> List<Rule> {
  proved require rules.size > 0 and rules_line_up(rules, impossible)
  proved require every at in 0..rules.size { is_needed(at, rules, impossible) }
  claim result.size == old rules.size and identical(result.last(), (old rules).last())
  claim rules_keep_field_count(result, old rules) and agree_in_order(result, old rules, impossible)
  claim is_needed(result.size - 1, result, impossible)
  claim every at in 0..result.size - 1 {
    is_widest_at(at, result, result, impossible, spares_last: true)
  }

  last = Size(rules.size - 1)
  var spared = find_witness(last, rules, impossible) else never
  var taken = copy impossible
  for at in 0..last {
    // The rules above this one are done, the others are untouched, and `spared` reaches the last.
    invariant rules.size == last + 1
      and rules_line_up(rules, taken)
      and rules_keep_field_count(rules, old rules)
    invariant every later in at..rules.size { identical(rules[later], (old rules)[later]) }
    invariant agree_in_order(rules, old rules, impossible) and is_left(spared, rules, impossible)
    invariant is_taken_before(at, taken, rules, impossible)
    invariant every done in 0..at {
      is_widest_at(done, rules, rules, impossible, spares_last: true)
    }

    spec before = rules
    proof skipping(at, taken, rules, impossible)
    wide = widen_sparing(rules[at..], taken, edit spared)
    rules[at].cube = wide
    proof widening_one(at, before, rules, spared, taken, impossible)
    taken.push(wide)
  }

  rules
}

// Widens the first rule. `spared` is a point that's left for the last one, before and after.
fn widen_sparing(rules: [Rule], taken: [Cube], edit spared: Point) -> Cube {
  proved require rules.size > 1 and rules_line_up(rules, taken) and rules[0].cube.is_inhabited()
  proved require is_left(spared, rules, taken)
  claim is_widened(result, spared, rules, taken)

  wide = widen_first(rules, taken)
  if wide.first_field_without(spared) is not none { return wide }

  earlier = rules[..rules.size - 1]
  others = taken + earlier.map(rule => rule.cube) + [wide]
  if find_gap(rules[rules.size - 1].cube, others) is some(gap) {
    spared = gap.first_point()
    return wide
  }

  // It took all that was left, so it gives one choice back, which may make room for others. Without
  // the last rule, what's left has no outcome, so it can't be taken again.
  field = rules[0].cube.first_field_without(spared) else never
  var choices = copy wide.choices(field)
  choices.remove(spared[field])
  held_back = Rule { cube: wide.with_choices(field, choices), outcome: rules[0].outcome }
  again = widen_first([copy held_back] + earlier, taken)
  proof holding_back(wide, field, held_back, again, spared, rules, taken)
  again
}

// The claims are written in these terms.

spec fn is_taken_before(at: Int, taken: [Cube], rules: [Rule], impossible: [Cube]) -> Bool {
  every point: Point {
    covers(taken, point) == (covers(impossible, point) or first_match(rules, point) < at)
  }
}

// Whether the cube could be the first rule's, leaves the point for the last, and only lacks a
// choice that it could take if that would leave nothing.
spec fn is_widened(wide: Cube, spared: Point, rules: [Rule], taken: [Cube]) -> Bool {
  rules.size > 0
    and wide.includes(rules[0].cube)
    and fits(wide, rules[0].outcome, rules, taken)
    and is_left(spared, rules, taken)
    and not wide.has(spared)
    and every field in 0..wide.field_count() {
      every choice: Size {
        if could_take(wide, field, choice, rules[0].outcome, rules, taken) {
          wide.allows(field, choice) or every point: Point {
            if is_left(point, rules, taken) and not wide.has(point) {
              wide.has_apart_from(field, point) and point[field] == choice
            }
          }
        }
      }
    }
}
