// Finds a short list of rules that decides every possible point as a long one does.
//
// If an outcome is named, the search is given `otherwise`, which is the rule for anything that the
// list has to end in. Making room for that can add rules. With no name, no step ever adds one.

part proofs/minimizing

import random { Rng }
import ../cubes { Cube, have_field_count }
import ../encoding { Rule, is_whole }
import ../outcomes { rules_line_up }
import ../tables { Field, Table }
import ./finishing { finish }
import ./grouping { group_choices }
import ./meaning {
  agree_in_order, are_finished, are_in_range, are_widest_either_way, are_widest_in_order,
  can_end_in, comes_last, is_needed, rules_keep_field_count,
}
import ./narrowing { narrow_all }
import ./otherwise { end_in, first_arrangement, is_arranged }
import ./pruning { prune }
import ./rebuilding { rebuild }
import ./recovering { is_worth_guessing, recover }

// An attempt ends after this many rounds in a row that save next to nothing.
const patience = 8

const max_attempts = 4

// In a list that's shorter than this, every rule that's saved is worth some more work. A long one
// with no pattern to it would go on losing a few for hundreds of rounds.
const many_rules = 50

// `table` is the one that the rules came from.
pub fn minimize_in_order(table: Table, rules: [Rule], impossible: [Cube]) -> List<Rule> {
  proved require every rule in rules { rule.cube.field_count() == table.fields.size }
  proved require have_field_count(impossible, table.fields.size)
    and are_in_range(table.fields, rules)
  claim result.size <= rules.size and rules_keep_field_count(result, rules)
  claim agree_in_order(result, rules, impossible)
  claim every at in 0..result.size { is_needed(at, result, impossible) }
  claim are_widest_in_order(result, rules, impossible)

  var rng = fixed_rng()
  best = search_by_groups(table, none, rules, impossible, edit rng) else never
  spec narrow = best
  widened = rebuild(best, impossible, edit rng)
  proof are_widest_either_way(widened, narrow, widened, impossible)
  prune(widened, impossible)
}

// Returns none if it finds no way to end in `otherwise` without adding rules.
pub fn minimize_with_otherwise(
  table: Table,
  otherwise: Rule,
  rules: [Rule],
  impossible: [Cube],
) -> List<Rule>? {
  proved require can_end_in(otherwise, rules, impossible) and is_whole(otherwise.cube, table.fields)
  claim if result is some(made) { is_ending_of(made, otherwise, rules, impossible) }
  claim if comes_last(otherwise.outcome, rules, impossible) { result is not none }

  var rng = fixed_rng()
  best = try search_by_groups(table, otherwise, rules, impossible, edit rng)

  // This comes last, since a rule that can't take a whole group may take all but one of its
  // choices.
  finish(best, impossible)
}

// The seed is fixed, so that the result is too.
fn fixed_rng() -> Rng { random.new(0) }

// Searches with one choice for each group of like ones, and then gives the rules the others back.
// Returns none if they've become more.
fn search_by_groups(
  table: Table,
  otherwise: Rule?,
  rules: [Rule],
  impossible: [Cube],
  edit rng: Rng,
) -> List<Rule>? {
  proved require every rule in rules { rule.cube.field_count() == table.fields.size }
  proved require have_field_count(impossible, table.fields.size)
    and are_in_range(table.fields, rules)
  proved require if otherwise is some(last) {
    can_end_in(last, rules, impossible) and is_whole(last.cube, table.fields)
  }

  claim if result is some(made) {
    made.size <= rules.size
      and rules_keep_field_count(made, rules)
      and agree_in_order(made, rules, impossible)
      and if otherwise is some(last) {
        ends_like(made, last) and is_needed(made.size - 1, made, impossible)
      }
  }

  claim if needs_no_hole(otherwise, rules, impossible) { result is not none }

  grouping = group_choices(table.fields, rules.map(rule => rule.cube) + impossible)
  condensed = grouping.condense.rules(rules)
  condensed_impossible = impossible.map(cube => grouping.condense.cube(cube))
  condensed_otherwise = otherwise.map(last => grouping.condense.rule(last))
  proof if otherwise is some(whole) and condensed_otherwise is some(last) {
    condensing_keeps_the_ending(
      table.fields, grouping, whole, rules, impossible, last, condensed, condensed_impossible,
    )
  }

  sizes = grouping.condense.sizes()
  var best = best_attempt(condensed_otherwise, condensed, condensed_impossible, edit rng)
  if is_worth_guessing(table, sizes, best) {
    best = try_guessing(sizes, condensed_otherwise, best, condensed_impossible, edit rng)
  }

  if best.size > rules.size { return none }

  expanded = grouping.expand.rules(best)
  proof expanding_keeps_the_outcomes(
    table.fields, grouping, rules, impossible, condensed, condensed_impossible, best, expanded,
  )
  proof if otherwise is some(whole) and condensed_otherwise is some(last) {
    expanding_keeps_the_ending(grouping, impossible, condensed_impossible, best, expanded)
    whole_cube_comes_back(
      table.fields,
      grouping,
      whole.cube,
      last.cube,
      expanded[best.size - 1].cube,
    )
  }

  expanded
}

// Returns the merged rules, unless starting again from guessed ones gives fewer.
fn try_guessing(
  sizes: [Size],
  otherwise: Rule?,
  take merged: List<Rule>,
  impossible: [Cube],
  edit rng: Rng,
) -> List<Rule> {
  proved require can_rewrite(otherwise, merged, impossible)
    and is_rewriting(merged, otherwise, merged, impossible)
  proved require have_field_count(impossible, sizes.size)
  proved require every rule in merged { rule.cube.field_count() == sizes.size }
  claim is_rewriting(result, otherwise, old merged, impossible) and result.size <= old merged.size

  guessed = recover(sizes, merged, impossible, otherwise?.outcome, edit rng) else return merged

  // Guessed rules are whole already, so one attempt is enough, unless they need an ending.
  other = if otherwise is none {
    attempt(none, guessed, impossible, edit rng)
  } else {
    best_attempt(otherwise, guessed, impossible, edit rng)
  }

  if other.size < merged.size { other } else { merged }
}

fn best_attempt(otherwise: Rule?, rules: [Rule], impossible: [Cube], edit rng: Rng) -> List<Rule> {
  proved require can_rewrite(otherwise, rules, impossible)
  claim is_rewriting(result, otherwise, rules, impossible)
  claim if needs_no_hole(otherwise, rules, impossible) { result.size <= rules.size }

  start = first_start(otherwise, rules, impossible, edit rng)

  // Cutting a hole for `otherwise` can make very many rules, and the rounds only save a few.
  if start.size > 2 * rules.size { return start }
  var best = attempt(otherwise, start, impossible, edit rng)
  if not is_worth_restarting(best.size, rules.size) { return best }
  for _ in 1..max_attempts {
    restart = later_start(otherwise, rules, impossible, edit rng)
    other = attempt(otherwise, restart, impossible, edit rng)
    if other.size < best.size { best = other }
  }

  best
}

// An early merge can lock in a poor order, and starting again escapes that more often than going on
// does. But if less than a quarter was saved, the rules were hardly cut up to begin with. Then it's
// only worth it if their ending has left them just one rule too many.
fn is_worth_restarting(size: Size, size_before: Size) -> Bool {
  size < many_rules and (4 * size <= 3 * size_before or size == size_before + 1)
}

fn attempt(
  otherwise: Rule?,
  take rules: List<Rule>,
  impossible: [Cube],
  edit rng: Rng,
) -> List<Rule> {
  proved require can_rewrite(otherwise, rules, impossible)
    and is_rewriting(rules, otherwise, rules, impossible)
  claim is_rewriting(result, otherwise, old rules, impossible) and result.size <= old rules.size

  var rounds_left = patience
  while rounds_left > 0 and repeats_an_outcome(rules) {
    decreases (rules.size, rounds_left)

    size_before = rules.size
    rules = round(otherwise, rules, impossible, edit rng)
    saved = size_before - rules.size
    rounds_left = if saved > size_before / many_rules { patience } else { rounds_left - 1 }
  }

  rules
}

// If each outcome has just one rule, there's nothing to merge.
fn repeats_an_outcome(rules: [Rule]) -> Bool {
  Set.of(rules.map(rule => rule.outcome)).size < rules.size
}

// A name changes these three steps of the attempts.

fn first_start(otherwise: Rule?, rules: [Rule], impossible: [Cube], edit rng: Rng) -> List<Rule> {
  proved require can_rewrite(otherwise, rules, impossible)
  claim is_rewriting(result, otherwise, rules, impossible)
  claim if needs_no_hole(otherwise, rules, impossible) { result.size <= rules.size }

  last = otherwise else return rules
  first_arrangement(last, rules, impossible, edit rng)
}

// With a name, the rules are put in a new order first, so that the hole is cut somewhere else.
fn later_start(otherwise: Rule?, rules: [Rule], impossible: [Cube], edit rng: Rng) -> List<Rule> {
  proved require can_rewrite(otherwise, rules, impossible)
  claim is_rewriting(result, otherwise, rules, impossible)

  last = otherwise else return rules
  end_in(last, rebuild(rules, impossible, edit rng), impossible, edit rng)
}

// Rebuilding may end the rules in any outcome. So with a name, they're given their ending again,
// and the round is undone if they're then longer than before.
fn round(
  otherwise: Rule?,
  take rules: List<Rule>,
  impossible: [Cube],
  edit rng: Rng,
) -> List<Rule> {
  proved require can_rewrite(otherwise, rules, impossible)
    and is_rewriting(rules, otherwise, rules, impossible)
  claim is_rewriting(result, otherwise, old rules, impossible) and result.size <= old rules.size

  last = otherwise else return narrow_all(rebuild(rules, impossible, edit rng), impossible)
  rebuilt = rebuild(narrow_all(rules, impossible), impossible, edit rng)
  ended = end_in(last, rebuilt, impossible, edit rng)
  if ended.size <= rules.size { ended } else { rules }
}

// The claims are written in these terms.

// Whether the new rules could be returned for the original ones.
pub spec fn is_ending_of(
  made: [Rule],
  otherwise: Rule,
  original: [Rule],
  impossible: [Cube],
) -> Bool {
  made.size <= original.size
    and agree_in_order(made, original, impossible)
    and are_finished(made, impossible)
    and ends_like(made, otherwise)
}

spec fn ends_like(rules: [Rule], otherwise: Rule) -> Bool {
  rules.last() is some(last)
    and last.outcome == otherwise.outcome
    and last.cube.includes(otherwise.cube)
}

spec fn can_rewrite(otherwise: Rule?, rules: [Rule], impossible: [Cube]) -> Bool {
  rules_line_up(rules, impossible)
    and if otherwise is some(last) { can_end_in(last, rules, impossible) }
}

// Whether the new rules decide as the original ones do, and end in `otherwise` if there is one.
spec fn is_rewriting(made: [Rule], otherwise: Rule?, original: [Rule], impossible: [Cube]) -> Bool {
  rules_keep_field_count(made, original)
    and agree_in_order(made, original, impossible)
    and if otherwise is some(last) { is_arranged(made, last, original, impossible) }
}

// Whether there's no name, or the rules already give it last, so that no rule has to be added.
spec fn needs_no_hole(otherwise: Rule?, rules: [Rule], impossible: [Cube]) -> Bool {
  if otherwise is some(last) { comes_last(last.outcome, rules, impossible) }
}
