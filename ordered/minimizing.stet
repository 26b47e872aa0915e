// Finds a short list of rules that decides every possible point as a long one does.

import random { Rng }
import ../cubes { Cube, have_width }
import ../encoding { Rule }
import ../outcomes { rules_line_up }
import ../tables { Field }
import ./grouping { expanding_keeps_the_outcomes, group_choices }
import ./meaning {
  agree_in_order, are_in_range, are_widest_either_way, are_widest_in_order, is_needed,
  rules_keep_width,
}
import ./narrowing { narrow_all }
import ./pruning { prune }
import ./rebuilding { rebuild }
import ./recovering { Extent, recover }

// An attempt ends after this many rounds in a row that save next to nothing.
pub const patience = 8

pub const max_attempts = 4

// In a list that's shorter than this, every rule that's saved is worth some more work. A long one
// with no pattern to it would go on losing a few for hundreds of rounds.
pub const short = 50

// `row_count` is that of the table that the rules came from.
pub fn minimize_in_order(
  fields: [Field],
  row_count: Size,
  rules: [Rule],
  impossible: [Cube],
) -> List<Rule> {
  proved require every rule in rules { rule.cube.width() == fields.size }
  proved require have_width(impossible, fields.size) and are_in_range(fields, rules)
  claim result.size <= rules.size and rules_keep_width(result, rules)
  claim agree_in_order(result, rules, impossible)
  claim every at in 0..result.size { is_needed(at, result, impossible) }
  claim are_widest_in_order(result, rules, impossible)

  // The seed is fixed, so that the result is too.
  var rng = random.new(0)
  grouping = group_choices(fields, rules.map(rule => rule.cube) + impossible)
  condensed = grouping.condense.rules(rules)
  condensed_impossible = impossible.map(cube => grouping.condense.cube(cube))
  extent = Extent { sizes: grouping.condense.sizes(), row_count }
  best = search(extent, condensed, condensed_impossible, edit rng)
  expanded = grouping.expand.rules(best)
  proof expanding_keeps_the_outcomes(
    fields, grouping, rules, impossible, condensed, condensed_impossible, best, expanded,
  )

  spec narrow = expanded
  widened = rebuild(expanded, impossible, edit rng)
  proof are_widest_either_way(widened, narrow, widened, impossible)
  prune(widened, impossible)
}

fn search(extent: Extent, rules: [Rule], impossible: [Cube], edit rng: Rng) -> List<Rule> {
  proved require have_width(impossible, extent.sizes.size)
  proved require every rule in rules { rule.cube.width() == extent.sizes.size }
  claim result.size <= rules.size and rules_keep_width(result, rules)
  claim agree_in_order(result, rules, impossible)

  merged = best_attempt(rules, impossible, edit rng)
  found = recover(extent, merged, impossible, none, edit rng) else return merged
  other = attempt(found, impossible, edit rng)
  if other.size < merged.size { other } else { merged }
}

fn best_attempt(rules: [Rule], impossible: [Cube], edit rng: Rng) -> List<Rule> {
  proved require rules_line_up(rules, impossible)
  claim result.size <= rules.size and rules_keep_width(result, rules)
  claim agree_in_order(result, rules, impossible)

  var best = attempt(rules, impossible, edit rng)

  // An early merge can lock in a poor order, and starting again escapes that more often than going
  // on does. But if less than a quarter was saved, the rules were hardly cut up to begin with.
  if best.size >= short or 4 * best.size > 3 * rules.size { return best }
  for _ in 1..max_attempts {
    other = attempt(rules, impossible, edit rng)
    if other.size < best.size { best = other }
  }

  best
}

fn attempt(take rules: List<Rule>, impossible: [Cube], edit rng: Rng) -> List<Rule> {
  proved require rules_line_up(rules, impossible)
  claim result.size <= old rules.size and rules_keep_width(result, old rules)
  claim agree_in_order(result, old rules, impossible)

  var rounds_left = patience
  while rounds_left > 0 and repeats_an_outcome(rules) {
    decreases (rules.size, rounds_left)

    size_before = rules.size
    rules = narrow_all(rebuild(rules, impossible, edit rng), impossible)
    saved = size_before - rules.size
    rounds_left = if saved > size_before / short { patience } else { rounds_left - 1 }
  }

  rules
}

// If each outcome has just one rule, there's nothing to merge.
pub fn repeats_an_outcome(rules: [Rule]) -> Bool {
  Set.of(rules.map(rule => rule.outcome)).size < rules.size
}
