// Finds a short list of rules that decides every possible point as a long one does.

import random { Rng }
import ../cubes { Cube }
import ../encoding { Rule }
import ../gaps { is_covered }
import ./exceptions { merge_behind_exception }
import ./mismatches { find_mismatch }
import ./narrowing { narrow_all }
import ./pruning { prune }
import ./widening { widen_first }

// An attempt ends after this many rounds in a row that save next to nothing.
const patience = 8

const max_attempts = 4

// In a list that's shorter than this, every rule that's saved is worth some more work. A long one
// with no pattern to it would go on losing a few for hundreds of rounds.
const short = 50

pub fn minimize_in_order(rules: [Rule], impossible: [Cube]) -> List<Rule> {
  // The seed is fixed, so that the result is too.
  var rng = random.new(0)
  var best = attempt(rules, impossible, edit rng)

  // An early merge can lock in a poor order, and starting again escapes that more often than going
  // on does. But if less than a quarter was saved, the rules were hardly cut up to begin with.
  if best.size < short and 4 * best.size <= 3 * rules.size {
    for _ in 1..max_attempts {
      other = attempt(rules, impossible, edit rng)
      if other.size < best.size { best = other }
    }
  }

  prune(rebuild(best, impossible, edit rng), impossible)
}

fn attempt(take rules: List<Rule>, impossible: [Cube], edit rng: Rng) -> List<Rule> {
  var rounds_left = patience
  while rounds_left > 0 and repeats_an_outcome(rules) {
    size_before = rules.size
    rules = narrow_all(rebuild(rules, impossible, edit rng), impossible)
    saved = size_before - rules.size
    rounds_left = if saved > size_before / short { patience } else { rounds_left - 1 }
  }

  rules
}

// If each outcome has just one rule, there's nothing to merge.
fn repeats_an_outcome(rules: [Rule]) -> Bool {
  Set.of(rules.map(rule => rule.outcome)).size < rules.size
}

// Builds a new list from the top, in a new order. Each rule is widened as it's placed, and those
// that it then hides are dropped.
fn rebuild(take waiting: List<Rule>, impossible: [Cube], edit rng: Rng) -> List<Rule> {
  var placed = List<Rule>(), taken = copy impossible
  while not waiting.is_empty() {
    bring_forward(edit waiting, rng.below(waiting.size), taken)
    if is_covered(waiting[0].cube, taken) {
      waiting.remove(0)
      continue
    }

    merge_behind_exception(edit waiting, taken)
    wide = widen_first(waiting, taken)
    placed.push(Rule { cube: wide, outcome: waiting.remove(0).outcome })
    taken.push(wide)
    waiting.retain(rule => not wide.contains(rule.cube))
  }

  placed
}

// Moves the wanted rule to the front, or else an earlier one that has to stay ahead of it. So the
// general rules, which wait for many others, tend to be placed last.
fn bring_forward(edit rules: List<Rule>, wanted: Size, taken: [Cube]) {
  var at = wanted
  while find_mismatch(rules[at].cube, rules[at].outcome, rules, taken) is some(found) {
    at = found.decider else never
  }

  rules.insert(0, rules.remove(at))
}
