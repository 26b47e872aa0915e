// Looks for the rules that a table was spelled out from. Nothing is proved of the guessing, so what
// it finds is checked.

import bitset { BitSet }
import random { Rng }
import ../cubes { Cube, Point, covers, have_field_count }
import ../encoding { Rule }
import ../gaps { is_covered }
import ../tables { Table }
import ./drafts { Goal, find_draft }
import ./grids { Grid, count_points, in_both }
import ./meaning { agree_in_order, first_match, outcome_at }
import ./mismatches { find_mismatch, taken_before }

// Merging finds the rules by itself, unless two fields have more choices than this.
const few_choices = 5

// The work grows with the square of the guesses, and a table that needs more has little pattern.
const max_guesses = 100

// How many of the commonest outcomes are tried for "otherwise", if none is named.
const max_endings = 8

// The points are only listed if the table has a row for each this many, as one that's spelled out
// does. Rules that are given whole have nothing to gain, and may have a vast number of points.
const points_per_row = 32

// The grid has a bit for each point and choice, and may have this many for each pair of guesses.
// That keeps its work in step with that of the merging.
const bits_per_pair = 2000

// Whether guessing has a fair chance of beating the table's merged rules, at a fair cost. `sizes`
// has the number of choices that those tell apart in each field.
pub fn is_worth_guessing(table: Table, sizes: [Size], merged: [Rule]) -> Bool {
  sizes.count(size => size > few_choices) >= 2
    and has_few_outcomes(merged)
    and count_points(sizes) is some(point_count)
    and point_count <= points_per_row * table.rows.size
    and is_grid_affordable(sizes, point_count, guess_limit(merged))
}

// Each outcome needs a rule of its own. So nothing can be saved if there are as many outcomes as
// rules, and no guess is left to spare if there are as many as guesses.
fn has_few_outcomes(merged: [Rule]) -> Bool {
  Set.of(merged.map(rule => rule.outcome)).size < min(merged.size, max_guesses)
}

fn is_grid_affordable(sizes: [Size], point_count: Size, limit: Size) -> Bool {
  require limit <= max_guesses

  var choice_count = Size(0)
  for size in sizes {
    choice_count = Size.of(choice_count + size) else return false
  }

  point_count.checked_mul(choice_count) is some(bits) and bits <= bits_per_pair * limit * limit
}

// A draft is thinned out and merged only once it's complete. So it may at first be twice as long as
// the rules that it has to beat.
fn guess_limit(merged: [Rule]) -> Size { Size(min(2 * merged.size, max_guesses)) }

// Returns other rules that decide as the merged ones do, and that may or may not be fewer. They're
// meant to end in `name`, if there is one.
pub fn recover(
  sizes: [Size],
  merged: [Rule],
  impossible: [Cube],
  name: Str?,
  edit rng: Rng,
) -> List<Rule>? {
  proved require have_field_count(impossible, sizes.size)
  proved require every rule in merged { rule.cube.field_count() == sizes.size }
  claim if result is some(found) {
    agree_in_order(found, merged, impossible)
      and every rule in found { rule.cube.field_count() == sizes.size }
  }

  grid = Grid(sizes, try count_points(sizes), impossible)
  found = try guess(grid, merged, name, guess_limit(merged), edit rng)
  if decide_alike(found, merged, impossible) { found } else { none }
}

fn guess(grid: Grid, rules: [Rule], name: Str?, limit: Size, edit rng: Rng) -> List<Rule>? {
  proved require every rule in rules { rule.cube.field_count() == grid.holders.size }
  claim if result is some(found) {
    every rule in found { rule.cube.field_count() == grid.holders.size }
  }

  var undecided = copy grid.possible, given = Map<Text, BitSet>()
  for rule in rules {
    decided = in_both(grid.points_of(rule.cube), undecided)
    given.get_or_insert(rule.outcome, BitSet.new()).add_all(decided)
    undecided.remove_all(decided)
  }

  // What the guesses leave goes to "otherwise", unless some points have to be left undecided.
  goals = given.map((outcome, points) => Goal { outcome, points })
  var rests = goals.filter(goal => name is none or name == goal.outcome).map(goal => goal.points)
  rests.sort_by(points => -points.count())
  if not undecided.is_empty() { rests = [undecided] }

  draft = try find_draft(grid, goals, rests.first_items(max_endings), limit, edit rng)
  var found = draft.guesses.map(each => Rule {
    cube: grid.cube_around(each.points),
    outcome: each.goal.outcome,
  })

  if goals.first_where(goal => goal.points.has_any(draft.rest)) is some(last) {
    found.push(Rule { cube: grid.cube_around(grid.possible), outcome: last.outcome })
  }

  found
}

fn decide_alike(found: [Rule], rules: [Rule], impossible: [Cube]) -> Bool {
  claim if result { agree_in_order(found, rules, impossible) }

  for at, rule in found {
    invariant every point: Point {
      if first_match(found, point) < at and not covers(impossible, point) {
        outcome_at(found, point) == outcome_at(rules, point)
      }
    }

    taken = taken_before(at, found, impossible)
    if find_mismatch(rule.cube, rule.outcome, rules, taken) is not none { return false }
  }

  settled = impossible + found.map(rule => rule.cube)
  rules.all(rule => is_covered(rule.cube, settled))
}
