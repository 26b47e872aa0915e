// How close the result comes to the shortest table that there is.

import random
import shrinker { Cell, Table, shrink, shrink_ordered, shrink_with_otherwise }
import ./support/builders { numbered_fields, spelled_out, spelled_out_from }
import ./support/drawn { noisy_table, random_pattern, random_policy }
import ./support/model { first_outcome, fits, outcomes, possible_inputs }

// Every pattern that can be written for the table's fields.
fn all_patterns(table: Table) -> List<List<Cell>> {
  var patterns: List<List<Cell>> = [[]]
  for field in table.fields {
    var subsets: List<List<Text>> = [[]]
    for choice in field.choices { subsets.append(subsets.map(subset => subset + [choice])) }
    patterns = patterns.flat_map(start => subsets[1..].map(subset => start + [Cell.one_of(subset)]))
  }

  patterns
}

// A bit for each of at most 64 inputs.
fn mask_of(inputs: [List<Text>], is_in: fn([Text]) -> Bool) -> u64 {
  var mask: u64 = 0
  for at, input in inputs {
    if is_in(input) { mask |= u64(1) << at }
  }

  mask
}

fn can_cover(wanted: u64, masks: [u64], count: Int) -> Bool {
  if wanted == 0 { return true }
  if count == 0 { return false }
  first = u64(1) << wanted.trailing_zeros()
  masks.any(mask => (mask & first) != 0 and can_cover(wanted & ~mask, masks, count - 1))
}

fn fewest_rows(table: Table) -> Int {
  inputs = possible_inputs(table)
  patterns = all_patterns(table)
  masks = Set.of(patterns.map(cells => mask_of(inputs, input => fits(cells, input)))).keys()
  var total = 0
  for outcome in Set.of(table.rows.map(row => row.outcome)) {
    wanted = mask_of(inputs, input => outcomes(table.rows, input).has(outcome))
    usable = masks.filter(mask => (mask & ~wanted) == 0)
    largest = usable.filter(mask => not usable.any(other => other != mask and (mask & ~other) == 0))
    var count = 0
    while not can_cover(wanted, largest, count) { count += 1 }
    total += count
  }

  total
}

test "small tables come within 2% of their fewest rows, all told" {
  var found = 0, fewest = 0
  for seed in 0..100 {
    table = noisy_table(seed, [3, 4, 2, 2])
    found += shrink(table).table.rows.size
    fewest += fewest_rows(table)
  }

  expect fewest <= found and found * 100 <= fewest * 102
}

// The search doesn't promise the fewest rows, so this has fixed seeds.
test "a dozen rows that were spelled out in hundreds come back as no more" {
  var rng = random.new(each(0..50))
  sizes: List<Size> = [4, 4, 3, 4, 5]
  hidden = List.filled_by(12, _ => random_pattern(edit rng, numbered_fields(sizes), 0.7))
  table =
    spelled_out(sizes, input => if hidden.any(cells => fits(cells, input)) { "yes" } else { none })
  expect shrink(table).table.rows.size <= 12
}

// Some drawn rules make no difference, so they don't count.
fn count_needed(policy: Table) -> Size {
  inputs = possible_inputs(policy)
  var rows = copy policy.rows
  for at in reverse 0..rows.size {
    others = rows[..at] + rows[at + 1..]
    if inputs.all(input => first_outcome(others, input) == first_outcome(rows, input)) {
      rows = others
    }
  }

  rows.size
}

test "ten or twenty ordered rules that were spelled out come back as about that many" {
  policy = random_policy(each(0..6), [4, 3, 4, 4, 3], each(10, 20), each(2, 5))
  export = Table { ..spelled_out_from(policy), is_ordered: each(false, true) }
  expect shrink_ordered(export).table.rows.size <= count_needed(policy) + 1
}

test "they do so too when their own last outcome is named" {
  policy = random_policy(each(0..6), [4, 3, 4, 4, 3], each(10, 20), each(2, 5))
  export = Table { ..spelled_out_from(policy), is_ordered: each(false, true) }
  last = policy.rows[policy.rows.size - 1]
  rows = shrink_with_otherwise(export, last.outcome).table.rows
  expect rows.size <= count_needed(policy) + 1 and rows.last() == last
}

test "drawn rules keep their own last row when its outcome is named" {
  policy = random_policy(each(0..40), [4, 3, 4, 4, 3, 3], each(10, 20), each(2, 5))
  last = policy.rows[policy.rows.size - 1]
  expect shrink_with_otherwise(policy, last.outcome).table.rows.last() == last
}

// Whether a table that has no gaps could end in the name within its own number of rows. It tries
// every list of rows that are as wide as they can be, while sparing one input for the last.
fn could_end_in(table: Table, name: Str) -> Bool {
  inputs = possible_inputs(table)
  masks = all_patterns(table).map(cells => mask_of(inputs, input => fits(cells, input)))
  named = mask_of(inputs, input => first_outcome(table.rows, input) == name)
  by_outcome = table.rows.map(row => {
    mask_of(inputs, input => first_outcome(table.rows, input) == row.outcome)
  })

  all = mask_of(inputs, _ => true)
  any at in 0..inputs.size {
    ((named >> at) & 1) == 1
      and remainders(all, masks.filter(mask => ((mask >> at) & 1) == 0), by_outcome)
        .any(left => (left & ~named) == 0)
  }
}

// Returns what could be left undecided by fewer rows than `by_outcome` has.
fn remainders(all: u64, masks: [u64], by_outcome: [u64]) -> Set<u64> {
  var found = Set.of([all])
  for _ in 1..by_outcome.size {
    for left in found.keys() {
      for alike in Set.of(by_outcome) {
        usable = masks.filter(mask => (mask & left & ~alike) == 0)
        for mask in usable {
          is_widest = not usable.any(other => other != mask and (mask & ~other) == 0)
          if is_widest { found.add(left & ~mask) }
        }
      }
    }
  }

  found
}

// These have no row to spare, so the search has to find the fewest.
test "a name is set aside as too long only where no short enough table ends in it" {
  table = shrink(random_policy(each(0..100), [3, 2, 2, 2], 6, 3)).table
  for name in Set.of(table.rows.map(row => row.outcome)) {
    expect (shrink_with_otherwise(table, name).why_no_otherwise is none)
      == could_end_in(table, name)
  }
}
