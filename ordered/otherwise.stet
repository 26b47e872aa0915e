// Rewrites rules to end in a given one, `otherwise`, whose cube has every point. Each possible
// point has to have an outcome, and some have to have that one's.

part proofs/otherwise

import random { Rng }
import ../cubes { Cube, Point, covers }
import ../encoding { Rule }
import ../gaps { is_covered, is_within }
import ./holes { has_hole, with_hole }
import ./meaning { agree_in_order, can_end_in, comes_last, first_match, is_needed, outcome_at }
import ./pruning { prune }
import ./rebuilding { rebuild, widen_in_order }

// If the last rules have the outcome and decide something, `otherwise` takes their place. That adds
// no rule, which is why a table can always keep its own ending. Rules that end in another way need
// a hole. They're widened first, so that there are fewer to cut, and only later attempts start from
// another order.
pub fn first_arrangement(
  otherwise: Rule,
  rules: [Rule],
  impossible: [Cube],
  edit rng: Rng,
) -> List<Rule> {
  proved require can_end_in(otherwise, rules, impossible)
  claim is_arranged(result, otherwise, rules, impossible)
  claim if comes_last(otherwise.outcome, rules, impossible) { result.size <= rules.size }

  end = (rules.find_last_where(rule => rule.outcome != otherwise.outcome) else -1) + 1
  proof dropping_the_last_ones(otherwise, rules, end, impossible)
  if not is_covered(otherwise.cube, impossible + rules[..end].map(rule => rule.cube)) {
    return join([], rules[..end], otherwise, impossible, edit rng)
  }

  end_in(otherwise, widen_in_order(rules, impossible), impossible, edit rng)
}

// Cuts a hole out of the last rule that has the outcome, and out of the later ones, so that its
// points fall through to the end.
pub fn end_in(otherwise: Rule, unpruned: [Rule], impossible: [Cube], edit rng: Rng) -> List<Rule> {
  proved require can_end_in(otherwise, unpruned, impossible)
  claim is_arranged(result, otherwise, unpruned, impossible)

  rules = prune(unpruned, impossible)
  at = rules.find_last_where(rule => rule.outcome == otherwise.outcome) else never
  proof splitting_at(at, rules, impossible)
  tail = with_hole(rules[at], rules[at + 1..], impossible + rules[..at].map(rule => rule.cube))
  proof cutting_changes_nothing(otherwise, rules, at, tail, impossible)
  join(rules[..at], tail, otherwise, impossible, edit rng)
}

// What's left for `otherwise` has no outcome in the tail, so widening the tail can't take it.
fn join(
  head: [Rule],
  tail: [Rule],
  otherwise: Rule,
  impossible: [Cube],
  edit rng: Rng,
) -> List<Rule> {
  proved require can_join(head, tail, otherwise, impossible)
  claim is_arranged(result, otherwise, head + tail + [otherwise], impossible)
  claim result.size <= head.size + tail.size + 1

  taken = impossible + head.map(rule => rule.cube)
  widened = rebuild(tail, taken, edit rng)
  proof joining(head, tail, widened, otherwise, impossible, taken)
  prune(head + widened + [otherwise], impossible)
}

// The claims are written in these terms.

// Whether the new rules decide as the original ones do, and leave something for `otherwise`.
pub spec fn is_arranged(
  made: [Rule],
  otherwise: Rule,
  original: [Rule],
  impossible: [Cube],
) -> Bool {
  agree_in_order(made, original, impossible)
    and (every rule in made { rule.cube.field_count() == otherwise.cube.field_count() })
    and is_needed(made.size - 1, made, impossible)
    and made.last() is some(last)
    and identical(last, otherwise)
}

spec fn can_join(head: [Rule], tail: [Rule], otherwise: Rule, impossible: [Cube]) -> Bool {
  can_end_in(otherwise, head + tail + [otherwise], impossible) and any point: Point {
    otherwise.cube.has(point)
      and not covers(impossible, point)
      and outcome_at(head, point) is none
      and outcome_at(tail, point) is none
  }
}
