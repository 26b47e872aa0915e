// Rewrites rules to end in a given one, `otherwise`, whose cube has every point. Each possible
// point has to have an outcome, and some have to have that one's.

part proofs/otherwise

import random { Rng }
import ../cubes { Cube, Point, covers }
import ../encoding { Rule, is_whole }
import ../tables { Field }
import ./grouping { expanding_keeps_the_outcomes, group_choices }
import ./meaning {
  agree_in_order, are_finished, are_in_range, are_widest_in_order, can_end_in, comes_last,
  first_match, keep_outcomes, outcome_at, rules_keep_width,
}
import ./minimizing { max_attempts, patience, rebuild, repeats_an_outcome, short }
import ./narrowing { narrow_all }
import ./pruning { prune }

// The result may be longer than the rules, unless those that have the outcome all come last.
pub fn minimize_with_otherwise(
  fields: [Field],
  otherwise: Rule,
  rules: [Rule],
  impossible: [Cube],
) -> List<Rule> {
  proved require can_end_in(otherwise, rules, impossible) and is_whole(otherwise.cube, fields)
  claim agree_in_order(result, rules, impossible) and are_finished(result, impossible)
  claim result.last() is some(last)
    and last.outcome == otherwise.outcome
    and last.cube.includes(otherwise.cube)
  claim if comes_last(otherwise.outcome, rules) { result.size <= rules.size }

  // The seed is fixed, so that the result is too.
  var rng = random.new(0)
  grouping = group_choices(fields, rules.map(rule => rule.cube) + impossible)
  last = Rule { cube: grouping.condense.cube(otherwise.cube), outcome: otherwise.outcome }
  condensed = grouping.condense.rules(rules)
  condensed_impossible = impossible.map(cube => grouping.condense.cube(cube))
  proof condensing_keeps_the_ending(
    fields, grouping, otherwise, rules, impossible, last, condensed, condensed_impossible,
  )
  best = best_attempt(last, condensed, condensed_impossible, edit rng)
  expanded = grouping.expand.rules(best)
  proof expanding_keeps_the_outcomes(
    fields, grouping, rules, impossible, condensed, condensed_impossible, best, expanded,
  )
  proof expanding_keeps_them_finished(
    fields, grouping, impossible, condensed_impossible, best, expanded,
  )
  expanded
}

fn best_attempt(otherwise: Rule, rules: [Rule], impossible: [Cube], edit rng: Rng) -> List<Rule> {
  proved require can_end_in(otherwise, rules, impossible)
  claim is_arranged(result, otherwise, rules, impossible)
  claim if comes_last(otherwise.outcome, rules) { result.size <= rules.size }

  start = first_arrangement(otherwise, rules, impossible, edit rng)

  // Cutting a rule out of the later ones can make very many, and the rounds only save a few.
  if start.size > 2 * rules.size { return start }
  var best = attempt(otherwise, start, impossible, edit rng)

  // It starts again when the search with no name would, and also if it has just one rule too many.
  is_promising = 4 * best.size <= 3 * rules.size or best.size == rules.size + 1
  if best.size >= short or not is_promising { return best }
  for _ in 1..max_attempts {
    restart = end_in(otherwise, rebuild(rules, impossible, edit rng), impossible, edit rng)
    other = attempt(otherwise, restart, impossible, edit rng)
    if other.size < best.size { best = other }
  }

  best
}

// Each round is free to end the rules in any outcome. It's undone if they're longer than before
// once they end in `otherwise` again.
fn attempt(
  otherwise: Rule,
  take rules: List<Rule>,
  impossible: [Cube],
  edit rng: Rng,
) -> List<Rule> {
  proved require can_end_in(otherwise, rules, impossible)
    and is_arranged(rules, otherwise, rules, impossible)
  claim is_arranged(result, otherwise, old rules, impossible) and result.size <= old rules.size

  var rounds_left = patience
  while rounds_left > 0 and repeats_an_outcome(rules) {
    decreases (rules.size, rounds_left)
    invariant is_arranged(rules, otherwise, old rules, impossible) and rules.size <= old rules.size

    size_before = rules.size
    rebuilt = rebuild(narrow_all(rules, impossible), impossible, edit rng)
    next = end_in(otherwise, rebuilt, impossible, edit rng)
    if next.size <= size_before { rules = next }
    saved = size_before - rules.size
    rounds_left = if saved > size_before / short { patience } else { rounds_left - 1 }
  }

  rules
}

// It keeps the rules' order at first, so as not to lose an "otherwise" that they already end in.
fn first_arrangement(
  otherwise: Rule,
  rules: [Rule],
  impossible: [Cube],
  edit rng: Rng,
) -> List<Rule> {
  proved require can_end_in(otherwise, rules, impossible)
  claim is_arranged(result, otherwise, rules, impossible)
  claim if comes_last(otherwise.outcome, rules) { result.size <= rules.size }

  first = rules.find_where(rule => rule.outcome == otherwise.outcome) else never
  if rules[first..].all(rule => rule.outcome == otherwise.outcome) {
    return join([], rules[..first], otherwise, impossible, edit rng)
  }

  end_in(otherwise, rebuild(rules, impossible, edit rng, keeps_order: true), impossible, edit rng)
}

// Replaces the last rule that has the outcome. Its cube is cut out of the later rules, so that what
// it decided falls through to the end.
fn end_in(otherwise: Rule, widened: [Rule], impossible: [Cube], edit rng: Rng) -> List<Rule> {
  proved require can_end_in(otherwise, widened, impossible)
  proved require are_widest_in_order(widened, widened, impossible)
  claim is_arranged(result, otherwise, widened, impossible)

  rules = prune(widened, impossible)
  last = rules.find_last_where(rule => rule.outcome == otherwise.outcome) else never
  tail = cut_out(rules[last].cube, rules[last + 1..])
  proof cutting_changes_nothing(otherwise, rules, last, tail, impossible)
  join(rules[..last], tail, otherwise, impossible, edit rng)
}

fn cut_out(hole: Cube, rules: [Rule]) -> List<Rule> {
  claim rules_keep_width(result, rules) and keep_outcomes(result, rules)
  claim every point: Point {
    outcome_at(result, point) == if hole.has(point) { none } else { outcome_at(rules, point) }
  }

  var pieces = List<Rule>()
  for done, rule in rules {
    invariant every point: Point {
      outcome_at(pieces, point)
        == if hole.has(point) or first_match(rules, point) >= done {
          none
        } else {
          outcome_at(rules, point)
        }
    }

    more = rule.cube.minus(hole).map(cube => Rule { cube, outcome: rule.outcome })
    pieces.append(more)
  }

  pieces
}

// The head is already as wide as it can be. The tail has no rule with the outcome of `otherwise`,
// so widening it can't take what's left for that one.
fn join(
  head: [Rule],
  tail: [Rule],
  otherwise: Rule,
  impossible: [Cube],
  edit rng: Rng,
) -> List<Rule> {
  proved require can_join(head, tail, otherwise, impossible)
  claim is_arranged(result, otherwise, head + tail + [otherwise], impossible)
  claim result.size <= head.size + tail.size + 1

  taken = impossible + head.map(rule => rule.cube)
  widened = rebuild(tail, taken, edit rng)
  proof joining(head, tail, widened, otherwise, impossible, taken)
  prune(head + widened + [otherwise], impossible)
}

// The claims are written in these terms.

// Whether the new rules could be returned for the original ones.
spec fn is_arranged(made: [Rule], otherwise: Rule, original: [Rule], impossible: [Cube]) -> Bool {
  agree_in_order(made, original, impossible)
    and (every rule in made { rule.cube.width() == otherwise.cube.width() })
    and are_finished(made, impossible)
    and made.last() is some(last)
    and identical(last, otherwise)
}

spec fn can_join(head: [Rule], tail: [Rule], otherwise: Rule, impossible: [Cube]) -> Bool {
  can_end_in(otherwise, head + tail + [otherwise], impossible)
    and are_widest_in_order(head, head + tail + [otherwise], impossible)
    and (every rule in tail { rule.outcome != otherwise.outcome })
    and any point: Point {
      otherwise.cube.has(point)
        and not covers(impossible, point)
        and outcome_at(head, point) is none
        and outcome_at(tail, point) is none
    }
}
