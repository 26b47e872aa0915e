// Finds a short list of rules that decides every possible point as a long one does.

import random { Rng }
import ../cubes { Cube, Point, covers, has_a_point, have_width }
import ../encoding { Rule }
import ../gaps { is_covered }
import ../outcomes { rules_line_up }
import ../tables { Field }
import ./exceptions { merge_behind_exception }
import ./grouping { expanding_keeps_the_outcomes, group_choices }
import ./meaning {
  agree_in_order, are_in_range, are_widest_either_way, are_widest_in_order, first_match, fits,
  is_needed, outcome_at, removing_one, rules_keep_width,
}
import ./mismatches { find_mismatch }
import ./narrowing { narrow_all }
import ./pruning { prune }
import ./recovering { Extent, recover }
import ./widening { could_take, widen_first }

// An attempt ends after this many rounds in a row that save next to nothing.
pub const patience = 8

pub const max_attempts = 4

// In a list that's shorter than this, every rule that's saved is worth some more work. A long one
// with no pattern to it would go on losing a few for hundreds of rounds.
pub const short = 50

// `row_count` is that of the table that the rules came from.
pub fn minimize_in_order(
  fields: [Field],
  row_count: Size,
  rules: [Rule],
  impossible: [Cube],
) -> List<Rule> {
  proved require every rule in rules { rule.cube.width() == fields.size }
  proved require have_width(impossible, fields.size) and are_in_range(fields, rules)
  claim result.size <= rules.size and rules_keep_width(result, rules)
  claim agree_in_order(result, rules, impossible)
  claim every at in 0..result.size { is_needed(at, result, impossible) }
  claim are_widest_in_order(result, rules, impossible)

  // The seed is fixed, so that the result is too.
  var rng = random.new(0)
  grouping = group_choices(fields, rules.map(rule => rule.cube) + impossible)
  condensed = grouping.condense.rules(rules)
  condensed_impossible = impossible.map(cube => grouping.condense.cube(cube))
  extent = Extent { sizes: grouping.condense.sizes(), row_count }
  best = search(extent, condensed, condensed_impossible, edit rng)
  expanded = grouping.expand.rules(best)
  proof expanding_keeps_the_outcomes(
    fields, grouping, rules, impossible, condensed, condensed_impossible, best, expanded,
  )

  spec narrow = expanded
  widened = rebuild(expanded, impossible, edit rng)
  proof are_widest_either_way(widened, narrow, widened, impossible)
  prune(widened, impossible)
}

fn search(extent: Extent, rules: [Rule], impossible: [Cube], edit rng: Rng) -> List<Rule> {
  proved require have_width(impossible, extent.sizes.size)
  proved require every rule in rules { rule.cube.width() == extent.sizes.size }
  claim result.size <= rules.size and rules_keep_width(result, rules)
  claim agree_in_order(result, rules, impossible)

  merged = best_attempt(rules, impossible, edit rng)
  found = recover(extent, merged, impossible, none, edit rng) else return merged
  other = attempt(found, impossible, edit rng)
  if other.size < merged.size { other } else { merged }
}

fn best_attempt(rules: [Rule], impossible: [Cube], edit rng: Rng) -> List<Rule> {
  proved require rules_line_up(rules, impossible)
  claim result.size <= rules.size and rules_keep_width(result, rules)
  claim agree_in_order(result, rules, impossible)

  var best = attempt(rules, impossible, edit rng)

  // An early merge can lock in a poor order, and starting again escapes that more often than going
  // on does. But if less than a quarter was saved, the rules were hardly cut up to begin with.
  if best.size >= short or 4 * best.size > 3 * rules.size { return best }
  for _ in 1..max_attempts {
    other = attempt(rules, impossible, edit rng)
    if other.size < best.size { best = other }
  }

  best
}

fn attempt(take rules: List<Rule>, impossible: [Cube], edit rng: Rng) -> List<Rule> {
  proved require rules_line_up(rules, impossible)
  claim result.size <= old rules.size and rules_keep_width(result, old rules)
  claim agree_in_order(result, old rules, impossible)

  var rounds_left = patience
  while rounds_left > 0 and repeats_an_outcome(rules) {
    decreases (rules.size, rounds_left)

    size_before = rules.size
    rules = narrow_all(rebuild(rules, impossible, edit rng), impossible)
    saved = size_before - rules.size
    rounds_left = if saved > size_before / short { patience } else { rounds_left - 1 }
  }

  rules
}

// If each outcome has just one rule, there's nothing to merge.
pub fn repeats_an_outcome(rules: [Rule]) -> Bool {
  Set.of(rules.map(rule => rule.outcome)).size < rules.size
}

// Builds a new list from the top, in a new order. Each rule is widened as it's placed, and those
// that it then hides are dropped. With `keeps_order`, none is moved or put behind an exception.
pub fn rebuild(
  take waiting: List<Rule>,
  impossible: [Cube],
  edit rng: Rng,
  keeps_order: Bool = false,
) -> List<Rule> {
  proved require rules_line_up(waiting, impossible)
  claim result.size <= old waiting.size and rules_keep_width(result, old waiting)
  claim agree_in_order(result, old waiting, impossible)
  claim are_widest_in_order(result, old waiting, impossible)

  var placed = List<Rule>(), taken = copy impossible
  while not waiting.is_empty() {
    decreases waiting.size
    invariant placed.size + waiting.size <= old waiting.size
    invariant rules_keep_width(placed, old waiting) and rules_keep_width(waiting, old waiting)
    invariant rules_line_up(waiting, taken)
    invariant is_started(placed, taken, old waiting, impossible)
    invariant agree_in_order(waiting, old waiting, taken)
    invariant are_widest_in_order(placed, old waiting, impossible)

    if not keeps_order { bring_forward(edit waiting, rng.below(waiting.size), taken) }
    if is_covered(waiting[0].cube, taken) {
      proof removing_one(waiting, 0)
      waiting.remove(0)
      continue
    }

    if not keeps_order { merge_behind_exception(edit waiting, taken) }
    wide = widen_first(waiting, taken)
    next = Rule { cube: wide, outcome: waiting[0].outcome }
    proof placing_one(placed, next, waiting, taken, old waiting, impossible)
    placed.push(next)
    taken.push(wide)
    proof removing_one(waiting, 0)
    waiting.remove(0)
    spec before = waiting
    waiting.retain(rule => not wide.contains(rule.cube))
    prove every point: Point {
      wide.has(point) or outcome_at(waiting, point) == outcome_at(before, point)
    }
  }

  placed
}

// Moves the wanted rule to the front, or else an earlier one that has to stay ahead of it. So the
// general rules, which wait for many others, tend to be placed last.
fn bring_forward(edit rules: List<Rule>, wanted: Size, taken: [Cube]) {
  require wanted < rules.size
  claim rules.size == old rules.size and rules_keep_width(rules, old rules)
  claim agree_in_order(rules, old rules, taken)

  var at = wanted
  while find_mismatch(rules[at].cube, rules[at].outcome, rules, taken) is some(found) {
    decreases at

    proof has_a_point(found.part)
    at = found.decider else never
  }

  rules.insert(0, rules.remove(at))
}

// Whether the placed rules decide their points as the original ones do, and `taken` has just those
// points and the impossible ones.
spec fn is_started(placed: [Rule], taken: [Cube], original: [Rule], impossible: [Cube]) -> Bool {
  every point: Point {
    if first_match(placed, point) < placed.size {
      covers(taken, point)
        and (covers(impossible, point) or outcome_at(placed, point) == outcome_at(original, point))
    } else {
      covers(taken, point) == covers(impossible, point)
    }
  }
}

proof fn placing_one(
  placed: [Rule],
  next: Rule,
  waiting: [Rule],
  taken: [Cube],
  original: [Rule],
  impossible: [Cube],
) {
  require is_started(placed, taken, original, impossible), agree_in_order(waiting, original, taken)
  require are_widest_in_order(placed, original, impossible)
  require fits(next.cube, next.outcome, waiting, taken)
  require every field in 0..next.cube.width() {
    every choice: Size {
      if could_take(next.cube, field, choice, next.outcome, waiting, taken) {
        next.cube.allows(field, choice)
      }
    }
  }

  claim is_started(placed + [next], taken + [next.cube], original, impossible)
  claim are_widest_in_order(placed + [next], original, impossible)
}
