// Rewrites rules to end in a given one, `otherwise`, whose cube has every point. Each possible
// point has to have an outcome, and some have to have that one's.

import random { Rng }
import ../cubes { Cube }
import ../encoding { Rule }
import ./minimizing { rebuild }
import ./pruning { prune }

// The result may be longer than the rules, unless only the last of those has the outcome.
pub fn minimize_with_otherwise(otherwise: Rule, rules: [Rule], impossible: [Cube]) -> List<Rule> {
  // The seed is fixed, so that the result is too.
  var rng = random.new(0)
  first_arrangement(otherwise, rules, impossible, edit rng)
}

// It keeps the rules' order at first, so as not to lose an "otherwise" that they already end in.
fn first_arrangement(
  otherwise: Rule,
  rules: [Rule],
  impossible: [Cube],
  edit rng: Rng,
) -> List<Rule> {
  body = rules[..rules.size - 1]
  if body.all(rule => rule.outcome != otherwise.outcome) {
    return join([], body, otherwise, impossible, edit rng)
  }

  end_in(otherwise, rebuild(rules, impossible, edit rng, keeps_order: true), impossible, edit rng)
}

// Replaces the last rule that has the outcome. Its cube is cut out of the later rules, so that what
// it decided falls through to the end.
fn end_in(otherwise: Rule, widened: [Rule], impossible: [Cube], edit rng: Rng) -> List<Rule> {
  rules = prune(widened, impossible)
  last = rules.find_last_where(rule => rule.outcome == otherwise.outcome) else never
  join(rules[..last], cut_out(rules[last].cube, rules[last + 1..]), otherwise, impossible, edit rng)
}

fn cut_out(hole: Cube, rules: [Rule]) -> List<Rule> {
  var pieces = List<Rule>()
  for rule in rules {
    for cube in rule.cube.minus(hole) { pieces.push(Rule { cube, outcome: rule.outcome }) }
  }

  pieces
}

// The head is already as wide as it can be. The tail has no rule with the outcome of `otherwise`,
// so widening it can't take what's left for that one.
fn join(
  head: [Rule],
  tail: [Rule],
  otherwise: Rule,
  impossible: [Cube],
  edit rng: Rng,
) -> List<Rule> {
  widened = rebuild(tail, impossible + head.map(rule => rule.cube), edit rng)
  prune(head + widened + [otherwise], impossible)
}
