// Rewrites rules to end in a given one, `otherwise`, whose cube has every point. Each possible
// point has to have an outcome, and some have to have that one's.

part proofs/otherwise

import random { Rng }
import ../cubes { Cube, Point, covers }
import ../encoding { Rule, is_whole }
import ../gaps { is_covered, is_within }
import ../tables { Field }
import ./finishing { finish }
import ./grouping { expanding_keeps_the_outcomes, group_choices }
import ./holes { has_hole, with_hole }
import ./meaning {
  agree_in_order, are_finished, are_in_range, can_end_in, comes_last, first_match, is_needed,
  outcome_at,
}
import ./minimizing { max_attempts, patience, repeats_an_outcome, short }
import ./narrowing { narrow_all }
import ./pruning { prune }
import ./rebuilding { rebuild, widen_in_order }
import ./recovering { Extent, recover }

// Returns none if it finds no way without adding rules. `row_count` is that of the original table.
pub fn minimize_with_otherwise(
  fields: [Field],
  row_count: Size,
  otherwise: Rule,
  rules: [Rule],
  impossible: [Cube],
) -> List<Rule>? {
  proved require can_end_in(otherwise, rules, impossible) and is_whole(otherwise.cube, fields)
  claim if result is some(made) { is_ending_of(made, otherwise, rules, impossible) }
  claim if comes_last(otherwise.outcome, rules, impossible) { result is not none }

  // The seed is fixed, so that the result is too.
  var rng = random.new(0)
  grouping = group_choices(fields, rules.map(rule => rule.cube) + impossible)
  last = Rule { cube: grouping.condense.cube(otherwise.cube), outcome: otherwise.outcome }
  condensed = grouping.condense.rules(rules)
  condensed_impossible = impossible.map(cube => grouping.condense.cube(cube))
  proof condensing_keeps_the_ending(
    fields, grouping, otherwise, rules, impossible, last, condensed, condensed_impossible,
  )
  extent = Extent { sizes: grouping.condense.sizes(), row_count }
  best = search(extent, last, condensed, condensed_impossible, edit rng)
  if best.size > rules.size { return none }
  expanded = grouping.expand.rules(best)
  proof expanding_keeps_the_outcomes(
    fields, grouping, rules, impossible, condensed, condensed_impossible, best, expanded,
  )
  proof expanding_keeps_the_ending(grouping, impossible, condensed_impossible, best, expanded)

  // This comes last, since a rule that can't take a whole group may take all but one of its
  // choices.
  prove expanded[expanded.size - 1].cube.includes(otherwise.cube)
  finish(expanded, impossible)
}

fn search(
  extent: Extent,
  otherwise: Rule,
  rules: [Rule],
  impossible: [Cube],
  edit rng: Rng,
) -> List<Rule> {
  proved require can_end_in(otherwise, rules, impossible)
    and otherwise.cube.width() == extent.sizes.size
  claim is_arranged(result, otherwise, rules, impossible)
  claim if comes_last(otherwise.outcome, rules, impossible) { result.size <= rules.size }

  merged = best_attempt(otherwise, rules, impossible, edit rng)
  found = recover(extent, merged, impossible, otherwise.outcome, edit rng) else return merged
  other = best_attempt(otherwise, found, impossible, edit rng)
  if other.size < merged.size { other } else { merged }
}

fn best_attempt(otherwise: Rule, rules: [Rule], impossible: [Cube], edit rng: Rng) -> List<Rule> {
  proved require can_end_in(otherwise, rules, impossible)
  claim is_arranged(result, otherwise, rules, impossible)
  claim if comes_last(otherwise.outcome, rules, impossible) { result.size <= rules.size }

  start = first_arrangement(otherwise, rules, impossible, edit rng)

  // Cutting a rule out of the later ones can make very many, and the rounds only save a few.
  if start.size > 2 * rules.size { return start }
  var best = attempt(otherwise, start, impossible, edit rng)

  // It starts again when the search with no name would, and also if it has just one rule too many.
  is_promising = 4 * best.size <= 3 * rules.size or best.size == rules.size + 1
  if best.size >= short or not is_promising { return best }
  for _ in 1..max_attempts {
    restart = end_in(otherwise, rebuild(rules, impossible, edit rng), impossible, edit rng)
    other = attempt(otherwise, restart, impossible, edit rng)
    if other.size < best.size { best = other }
  }

  best
}

// Each round is free to end the rules in any outcome. It's undone if they're longer than before
// once they end in `otherwise` again.
fn attempt(
  otherwise: Rule,
  take rules: List<Rule>,
  impossible: [Cube],
  edit rng: Rng,
) -> List<Rule> {
  proved require can_end_in(otherwise, rules, impossible)
    and is_arranged(rules, otherwise, rules, impossible)
  claim is_arranged(result, otherwise, old rules, impossible) and result.size <= old rules.size

  var rounds_left = patience
  while rounds_left > 0 and repeats_an_outcome(rules) {
    decreases (rules.size, rounds_left)
    invariant is_arranged(rules, otherwise, old rules, impossible) and rules.size <= old rules.size

    size_before = rules.size
    rebuilt = rebuild(narrow_all(rules, impossible), impossible, edit rng)
    next = end_in(otherwise, rebuilt, impossible, edit rng)
    if next.size <= size_before { rules = next }
    saved = size_before - rules.size
    rounds_left = if saved > size_before / short { patience } else { rounds_left - 1 }
  }

  rules
}

// If the last rules have the outcome and decide something, `otherwise` takes their place, which
// adds no rule. That's why a table can always keep its own. Any other needs a hole, and is widened
// first, so that there are fewer rules to cut.
fn first_arrangement(
  otherwise: Rule,
  rules: [Rule],
  impossible: [Cube],
  edit rng: Rng,
) -> List<Rule> {
  proved require can_end_in(otherwise, rules, impossible)
  claim is_arranged(result, otherwise, rules, impossible)
  claim if comes_last(otherwise.outcome, rules, impossible) { result.size <= rules.size }

  end = (rules.find_last_where(rule => rule.outcome != otherwise.outcome) else -1) + 1
  proof dropping_the_last_ones(otherwise, rules, end, impossible)
  if not is_covered(otherwise.cube, impossible + rules[..end].map(rule => rule.cube)) {
    return join([], rules[..end], otherwise, impossible, edit rng)
  }

  end_in(otherwise, widen_in_order(rules, impossible), impossible, edit rng)
}

// Cuts a hole out of the last rule that has the outcome, and out of the later ones, so that its
// points fall through to the end.
fn end_in(otherwise: Rule, unpruned: [Rule], impossible: [Cube], edit rng: Rng) -> List<Rule> {
  proved require can_end_in(otherwise, unpruned, impossible)
  claim is_arranged(result, otherwise, unpruned, impossible)

  rules = prune(unpruned, impossible)
  at = rules.find_last_where(rule => rule.outcome == otherwise.outcome) else never
  proof splitting_at(at, rules, impossible)
  tail = with_hole(rules[at], rules[at + 1..], impossible + rules[..at].map(rule => rule.cube))
  proof cutting_changes_nothing(otherwise, rules, at, tail, impossible)
  join(rules[..at], tail, otherwise, impossible, edit rng)
}

// What's left for `otherwise` has no outcome in the tail, so widening the tail can't take it.
fn join(
  head: [Rule],
  tail: [Rule],
  otherwise: Rule,
  impossible: [Cube],
  edit rng: Rng,
) -> List<Rule> {
  proved require can_join(head, tail, otherwise, impossible)
  claim is_arranged(result, otherwise, head + tail + [otherwise], impossible)
  claim result.size <= head.size + tail.size + 1

  taken = impossible + head.map(rule => rule.cube)
  widened = rebuild(tail, taken, edit rng)
  proof joining(head, tail, widened, otherwise, impossible, taken)
  prune(head + widened + [otherwise], impossible)
}

// The claims are written in these terms.

// Whether the new rules could be returned for the original ones.
pub spec fn is_ending_of(
  made: [Rule],
  otherwise: Rule,
  original: [Rule],
  impossible: [Cube],
) -> Bool {
  made.size <= original.size
    and agree_in_order(made, original, impossible)
    and are_finished(made, impossible)
    and made.last() is some(last)
    and last.outcome == otherwise.outcome
    and last.cube.includes(otherwise.cube)
}

// Whether the new rules decide as the original ones do, and leave something for `otherwise`.
spec fn is_arranged(made: [Rule], otherwise: Rule, original: [Rule], impossible: [Cube]) -> Bool {
  agree_in_order(made, original, impossible)
    and (every rule in made { rule.cube.width() == otherwise.cube.width() })
    and is_needed(made.size - 1, made, impossible)
    and made.last() is some(last)
    and identical(last, otherwise)
}

spec fn can_join(head: [Rule], tail: [Rule], otherwise: Rule, impossible: [Cube]) -> Bool {
  can_end_in(otherwise, head + tail + [otherwise], impossible) and any point: Point {
    otherwise.cube.has(point)
      and not covers(impossible, point)
      and outcome_at(head, point) is none
      and outcome_at(tail, point) is none
  }
}
