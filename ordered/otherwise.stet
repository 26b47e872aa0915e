// Rewrites rules to end in a given one, `otherwise`, whose cube has every point. Each possible
// point has to have an outcome, and some have to have that one's.

import random { Rng }
import ../cubes { Cube }
import ../encoding { Rule }
import ../tables { Field }
import ./grouping { group_choices }
import ./minimizing { max_attempts, patience, rebuild, repeats_an_outcome, short }
import ./narrowing { narrow_all }
import ./pruning { prune }

// The result may be longer than the rules, unless those that have the outcome all come last.
pub fn minimize_with_otherwise(
  fields: [Field],
  otherwise: Rule,
  rules: [Rule],
  impossible: [Cube],
) -> List<Rule> {
  // The seed is fixed, so that the result is too.
  var rng = random.new(0)
  grouping = group_choices(fields, rules.map(rule => rule.cube) + impossible)
  best = best_attempt(
    Rule { cube: grouping.condense.cube(otherwise.cube), outcome: otherwise.outcome },
    grouping.condense.rules(rules),
    impossible.map(cube => grouping.condense.cube(cube)),
    edit rng,
  )

  grouping.expand.rules(best)
}

fn best_attempt(otherwise: Rule, rules: [Rule], impossible: [Cube], edit rng: Rng) -> List<Rule> {
  start = first_arrangement(otherwise, rules, impossible, edit rng)

  // Cutting a rule out of the later ones can make very many, and the rounds only save a few.
  if start.size > 2 * rules.size { return start }
  var best = attempt(otherwise, start, impossible, edit rng)

  // It starts again when the search with no name would, and also if it has just one rule too many.
  is_promising = 4 * best.size <= 3 * rules.size or best.size == rules.size + 1
  if best.size >= short or not is_promising { return best }
  for _ in 1..max_attempts {
    restart = end_in(otherwise, rebuild(rules, impossible, edit rng), impossible, edit rng)
    other = attempt(otherwise, restart, impossible, edit rng)
    if other.size < best.size { best = other }
  }

  best
}

// Each round is free to end the rules in any outcome. It's undone if they're longer than before
// once they end in `otherwise` again.
fn attempt(
  otherwise: Rule,
  take rules: List<Rule>,
  impossible: [Cube],
  edit rng: Rng,
) -> List<Rule> {
  var rounds_left = patience
  while rounds_left > 0 and repeats_an_outcome(rules) {
    decreases (rules.size, rounds_left)

    size_before = rules.size
    rebuilt = rebuild(narrow_all(rules, impossible), impossible, edit rng)
    next = end_in(otherwise, rebuilt, impossible, edit rng)
    if next.size <= size_before { rules = next }
    saved = size_before - rules.size
    rounds_left = if saved > size_before / short { patience } else { rounds_left - 1 }
  }

  rules
}

// It keeps the rules' order at first, so as not to lose an "otherwise" that they already end in.
fn first_arrangement(
  otherwise: Rule,
  rules: [Rule],
  impossible: [Cube],
  edit rng: Rng,
) -> List<Rule> {
  first = rules.find_where(rule => rule.outcome == otherwise.outcome) else never
  if rules[first..].all(rule => rule.outcome == otherwise.outcome) {
    return join([], rules[..first], otherwise, impossible, edit rng)
  }

  end_in(otherwise, rebuild(rules, impossible, edit rng, keeps_order: true), impossible, edit rng)
}

// Replaces the last rule that has the outcome. Its cube is cut out of the later rules, so that what
// it decided falls through to the end.
fn end_in(otherwise: Rule, widened: [Rule], impossible: [Cube], edit rng: Rng) -> List<Rule> {
  rules = prune(widened, impossible)
  last = rules.find_last_where(rule => rule.outcome == otherwise.outcome) else never
  join(rules[..last], cut_out(rules[last].cube, rules[last + 1..]), otherwise, impossible, edit rng)
}

fn cut_out(hole: Cube, rules: [Rule]) -> List<Rule> {
  var pieces = List<Rule>()
  for rule in rules {
    for cube in rule.cube.minus(hole) { pieces.push(Rule { cube, outcome: rule.outcome }) }
  }

  pieces
}

// The head is already as wide as it can be. The tail has no rule with the outcome of `otherwise`,
// so widening it can't take what's left for that one.
fn join(
  head: [Rule],
  tail: [Rule],
  otherwise: Rule,
  impossible: [Cube],
  edit rng: Rng,
) -> List<Rule> {
  widened = rebuild(tail, impossible + head.map(rule => rule.cube), edit rng)
  prune(head + widened + [otherwise], impossible)
}
