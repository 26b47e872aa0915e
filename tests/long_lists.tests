// Policies whose rules list many choices, and so cut each other into many pieces.

import random
import shrinker { Cell, Row, Table, shrink_ordered, shrink_with_otherwise }
import ./support/builders { ending_in, numbered_fields, spelled_out_from }
import ./support/checks { expect_name_is_honored, expect_ordered_rules_hold, expect_same_outcomes }
import ./support/drawn { random_lists, random_pattern }

// Rules over origins and destinations, which each list this many of the places for both.
fn routes(places: Size, count: Size, listed: Size, outcome_count: Int) -> Table {
  positions = List.filled_by(places, n => n)
  rows = List.filled_by(count, rule => Row {
    cells: List.filled_by(2, field => {
      accepted = positions.filter(n => (n * (rule + 1) + field * rule) % places < listed)
      Cell.one_of(accepted.map(n => "{n}"))
    }),
    outcome: "z{rule % outcome_count}",
  })

  ending_in("std", Table { fields: numbered_fields([places, places]), rows, is_ordered: true })
}

// Spells the policy out, checks its ordered result, and returns how many rows that has.
fn rows_returned(policy: Table, names_std: Bool, is_ordered: Bool = false) -> Size {
  export = Table { ..spelled_out_from(policy), is_ordered }
  shrunk = if names_std { shrink_with_otherwise(export, "std") } else { shrink_ordered(export) }
  rows = shrunk.table.rows
  expect not names_std or rows.last() == policy.rows.last()
  expect_same_outcomes(shrunk.table, policy)

  rows.size
}

test "an ordered export of ten rules over 23 places comes back as 13, or as 11 with a name" {
  expect rows_returned(routes(23, 9, 11, 2), names_std: false, is_ordered: true) == 13
  expect rows_returned(routes(23, 9, 11, 2), names_std: true, is_ordered: true) == 11
}

test "twenty rules over 47 origins and destinations come back as at most 30" {
  expect rows_returned(routes(47, 19, 14, 3), names_std: each(false, true)) <= 30
}

test "so do twenty drawn ones, on average" {
  set_time_limit(480s)
  names_std = each(false, true)
  var total = 0
  for seed in 0..12 {
    var rng = random.new(seed)
    policy = ending_in("std", random_lists(edit rng, [50, 50], 19, 15, 3))
    total += rows_returned(policy, names_std)
  }

  expect total <= 12 * 30
}

type Kind =
  | ten_rules
  | two_outcomes
  | five_outcomes
  | uneven_fields
  | three_fields
  | gaps
  | impossible

fn drawn_policy(seed: Int, kind: Kind) -> Table {
  var rng = random.new(seed)
  match kind {
    :ten_rules => ending_in("std", random_lists(edit rng, [30, 30], 9, 11, 2))
    :two_outcomes => ending_in("std", random_lists(edit rng, [40, 40], 15, 12, 2))
    :five_outcomes => ending_in("std", random_lists(edit rng, [40, 40], 19, 10, 5))
    :uneven_fields => ending_in("std", random_lists(edit rng, [25, 80], 15, 12, 3))
    :three_fields => ending_in("std", random_lists(edit rng, [14, 14, 14], 15, 6, 2))
    :gaps => random_lists(edit rng, [40, 40], 12, 12, 1)
    :impossible => {
      var policy = ending_in("std", random_lists(edit rng, [40, 40], 17, 12, 3))
      for _ in 0..2 { policy.impossible.push(policy.rows.remove(0).cells) }
      policy
    }
  }
}

// The search doesn't promise the fewest rows, so this has fixed seeds.
test "each kind of such a policy comes back at most a quarter longer, on average" {
  set_time_limit(120s)
  kind = each(Kind.all)
  names_std = kind is not :gaps and each(false, true)
  var drawn = 0, returned = 0
  for seed in 0..3 {
    policy = drawn_policy(seed, kind)
    drawn += policy.rows.size
    returned += rows_returned(policy, names_std)
  }

  expect 4 * returned <= 5 * drawn
}

test "the rules hold for small policies of that sort" (seed: Int) {
  var rng = random.new(seed)
  outcome_count = rng.between(1, 3)
  var policy = random_lists(edit rng, [9, 10], 8, 4, outcome_count)
  if rng.chance(0.7) { policy = ending_in("std", policy) }
  if rng.chance(0.5) {
    policy.impossible.push(random_pattern(edit rng, policy.fields, 0.5))
  }

  table = if rng.chance(0.7) { spelled_out_from(policy) } else { policy }
  expect_ordered_rules_hold(table, shrink_ordered(table))
  if rng.choice(table.rows) is some(row) { expect_name_is_honored(table, row.outcome) }
}
