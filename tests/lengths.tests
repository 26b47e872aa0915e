// How close a result comes to the fewest rows, or to the rules that it was spelled out from.

import random
import shrinker { Cell, Row, Table, shrink, shrink_ordered, shrink_with_otherwise }
import ./support/builders { ending_in, numbered_fields, spelled_out, spelled_out_from }
import ./support/checks { expect_same_outcomes }
import ./support/drawn { noisy_table, random_lists, random_pattern, random_policy }
import ./support/model { first_outcome, fits, outcomes, possible_inputs }

// Every pattern that can be written for the table's fields.
fn all_patterns(table: Table) -> List<List<Cell>> {
  var patterns: List<List<Cell>> = [[]]
  for field in table.fields {
    var subsets: List<List<Text>> = [[]]
    for choice in field.choices { subsets.append(subsets.map(subset => subset + [choice])) }
    patterns = patterns.flat_map(start => subsets[1..].map(subset => start + [Cell.one_of(subset)]))
  }

  patterns
}

// A bit for each of at most 64 inputs.
fn mask_of(inputs: [List<Text>], is_in: fn([Text]) -> Bool) -> u64 {
  var mask: u64 = 0
  for at, input in inputs {
    if is_in(input) { mask |= u64(1) << at }
  }

  mask
}

fn can_cover(wanted: u64, masks: [u64], count: Int) -> Bool {
  if wanted == 0 { return true }
  if count == 0 { return false }
  first = u64(1) << wanted.trailing_zeros()
  masks.any(mask => (mask & first) != 0 and can_cover(wanted & ~mask, masks, count - 1))
}

fn fewest_rows(table: Table) -> Int {
  inputs = possible_inputs(table)
  patterns = all_patterns(table)
  masks = Set.of(patterns.map(cells => mask_of(inputs, input => fits(cells, input)))).keys()
  var total = 0
  for outcome in Set.of(table.rows.map(row => row.outcome)) {
    wanted = mask_of(inputs, input => outcomes(table.rows, input).has(outcome))
    usable = masks.filter(mask => (mask & ~wanted) == 0)
    largest = usable.filter(mask => not usable.any(other => other != mask and (mask & ~other) == 0))
    var count = 0
    while not can_cover(wanted, largest, count) { count += 1 }
    total += count
  }

  total
}

test "small tables come within 2% of their fewest rows, all told" {
  var found = 0, fewest = 0
  for seed in 0..100 {
    table = noisy_table(seed, [3, 4, 2, 2])
    found += shrink(table).table.rows.size
    fewest += fewest_rows(table)
  }

  expect fewest <= found and found * 100 <= fewest * 102
}

// The search doesn't promise the fewest rows, so this has fixed seeds.
test "a dozen rows that were spelled out in hundreds come back as no more" {
  var rng = random.new(each(0..50))
  sizes: List<Size> = [4, 4, 3, 4, 5]
  hidden = List.filled_by(12, _ => random_pattern(edit rng, numbered_fields(sizes), 0.7))
  table =
    spelled_out(sizes, input => if hidden.any(cells => fits(cells, input)) { "yes" } else { none })
  expect shrink(table).table.rows.size <= 12
}

// Some drawn rules make no difference, so they don't count.
fn count_needed(policy: Table) -> Size {
  inputs = possible_inputs(policy)
  var rows = copy policy.rows
  for at in reverse 0..rows.size {
    others = rows[..at] + rows[at + 1..]
    if inputs.all(input => first_outcome(others, input) == first_outcome(rows, input)) {
      rows = others
    }
  }

  rows.size
}

test "ten or twenty ordered rules that were spelled out come back as about that many" {
  policy = random_policy(each(0..6), [4, 3, 4, 4, 3], each(10, 20), each(2, 5))
  export = Table { ..spelled_out_from(policy), is_ordered: each(false, true) }
  expect shrink_ordered(export).table.rows.size <= count_needed(policy) + 1
}

test "they do so too when their own last outcome is named" {
  policy = random_policy(each(0..6), [4, 3, 4, 4, 3], each(10, 20), each(2, 5))
  export = Table { ..spelled_out_from(policy), is_ordered: each(false, true) }
  last = policy.rows[policy.rows.size - 1]
  rows = shrink_with_otherwise(export, last.outcome).table.rows
  expect rows.size <= count_needed(policy) + 1 and rows.last() == last
}

test "drawn rules keep their own last row when its outcome is named" {
  policy = random_policy(each(0..40), [4, 3, 4, 4, 3, 3], each(10, 20), each(2, 5))
  last = policy.rows[policy.rows.size - 1]
  expect shrink_with_otherwise(policy, last.outcome).table.rows.last() == last
}

// Whether a table that has no gaps could end in the name within its own number of rows. It tries
// every list of rows that are as wide as they can be, while sparing one input for the last.
fn could_end_in(table: Table, name: Str) -> Bool {
  inputs = possible_inputs(table)
  masks = all_patterns(table).map(cells => mask_of(inputs, input => fits(cells, input)))
  named = mask_of(inputs, input => first_outcome(table.rows, input) == name)
  by_outcome = table.rows.map(row => {
    mask_of(inputs, input => first_outcome(table.rows, input) == row.outcome)
  })

  all = mask_of(inputs, _ => true)
  any at in 0..inputs.size {
    ((named >> at) & 1) == 1
      and remainders(all, masks.filter(mask => ((mask >> at) & 1) == 0), by_outcome)
        .any(left => (left & ~named) == 0)
  }
}

// Returns what could be left undecided by fewer rows than `by_outcome` has.
fn remainders(all: u64, masks: [u64], by_outcome: [u64]) -> Set<u64> {
  var found = Set.of([all])
  for _ in 1..by_outcome.size {
    for left in found.keys() {
      for alike in Set.of(by_outcome) {
        usable = masks.filter(mask => (mask & left & ~alike) == 0)
        for mask in usable {
          is_widest = not usable.any(other => other != mask and (mask & ~other) == 0)
          if is_widest { found.add(left & ~mask) }
        }
      }
    }
  }

  found
}

// These have no row to spare, so the search has to find the fewest.
test "a name is set aside as too long only where no short enough table ends in it" {
  table = shrink(random_policy(each(0..100), [3, 2, 2, 2], 6, 3)).table
  for name in Set.of(table.rows.map(row => row.outcome)) {
    expect (shrink_with_otherwise(table, name).why_no_otherwise is none)
      == could_end_in(table, name)
  }
}

// The rest are policies whose rules list many choices, and so cut each other into many pieces.

// Rules over origins and destinations, which each list this many of the places for both.
fn routes(places: Size, count: Size, listed: Size, outcome_count: Int) -> Table {
  positions = List.filled_by(places, n => n)
  rows = List.filled_by(count, rule => Row {
    cells: List.filled_by(2, field => {
      accepted = positions.filter(n => (n * (rule + 1) + field * rule) % places < listed)
      Cell.one_of(accepted.map(n => "{n}"))
    }),
    outcome: "z{rule % outcome_count}",
  })

  ending_in("std", Table { fields: numbered_fields([places, places]), rows, is_ordered: true })
}

// Spells the policy out, checks its ordered result, and returns how many rows that has.
fn rows_returned(policy: Table, names_std: Bool, is_ordered: Bool = false) -> Size {
  export = Table { ..spelled_out_from(policy), is_ordered }
  shrunk = if names_std { shrink_with_otherwise(export, "std") } else { shrink_ordered(export) }
  rows = shrunk.table.rows
  expect not names_std or rows.last() == policy.rows.last()
  expect_same_outcomes(shrunk.table, policy)

  rows.size
}

test "an ordered export of ten rules over 23 places comes back as 13, or as 11 with a name" {
  expect rows_returned(routes(23, 9, 11, 2), names_std: false, is_ordered: true) == 13
  expect rows_returned(routes(23, 9, 11, 2), names_std: true, is_ordered: true) == 11
}

test "twenty rules over 47 origins and destinations come back as at most 30" {
  expect rows_returned(routes(47, 19, 14, 3), names_std: each(false, true)) <= 30
}

test "so do twenty drawn ones, on average" {
  set_time_limit(480s)
  names_std = each(false, true)
  var total = 0
  for seed in 0..12 {
    var rng = random.new(seed)
    policy = ending_in("std", random_lists(edit rng, [50, 50], 19, 15, 3))
    total += rows_returned(policy, names_std)
  }

  expect total <= 12 * 30
}

type Kind =
  | ten_rules
  | two_outcomes
  | five_outcomes
  | uneven_fields
  | three_fields
  | gaps
  | impossible

fn drawn_policy(seed: Int, kind: Kind) -> Table {
  var rng = random.new(seed)
  match kind {
    :ten_rules => ending_in("std", random_lists(edit rng, [30, 30], 9, 11, 2))
    :two_outcomes => ending_in("std", random_lists(edit rng, [40, 40], 15, 12, 2))
    :five_outcomes => ending_in("std", random_lists(edit rng, [40, 40], 19, 10, 5))
    :uneven_fields => ending_in("std", random_lists(edit rng, [25, 80], 15, 12, 3))
    :three_fields => ending_in("std", random_lists(edit rng, [14, 14, 14], 15, 6, 2))
    :gaps => random_lists(edit rng, [40, 40], 12, 12, 1)
    :impossible => {
      var policy = ending_in("std", random_lists(edit rng, [40, 40], 17, 12, 3))
      for _ in 0..2 { policy.impossible.push(policy.rows.remove(0).cells) }
      policy
    }
  }
}

// The search doesn't promise the fewest rows, so this has fixed seeds.
test "each kind of such a policy comes back at most a quarter longer, on average" {
  set_time_limit(120s)
  kind = each(Kind.all)
  names_std = kind is not :gaps and each(false, true)
  var drawn = 0, returned = 0
  for seed in 0..3 {
    policy = drawn_policy(seed, kind)
    drawn += policy.rows.size
    returned += rows_returned(policy, names_std)
  }

  expect 4 * returned <= 5 * drawn
}
