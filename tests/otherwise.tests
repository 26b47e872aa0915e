// Results that end in the outcome that the caller names.

import random
import shrinker { Cell, Obstacle, Row, Table, shrink_ordered, shrink_with_otherwise }
import ./support/builders {
  as_ordered, ending_in, numbered_fields, row_for_anything, spell, spelled_out_from, table_of,
  with_sources,
}
import ./support/checks {
  expect_name_is_honored, expect_name_is_set_aside, expect_ordered_rules_hold, expect_same_outcomes,
}
import ./support/drawn { Shape, consistent_table, random_lists, random_pattern, random_table }
import ./support/samples {
  exported, free_is_charged, motor_insurance, nested_exceptions, overlapping, pairs, shipping,
}

test "either outcome can be the last" {
  expect with_sources(shrink_with_otherwise(free_is_charged(), "charge"))
    == ["plus|pro * = waive from [2, 3, 4, 5]", "* * = charge from [0, 1]"]
  expect with_sources(shrink_with_otherwise(free_is_charged(), "waive"))
    == ["free * = charge from [0, 1]", "* * = waive from [2, 3, 4, 5]"]
}

test "naming the rare outcome can cost a row" {
  shrunk = shrink_with_otherwise(shipping(exported), "charge")
  expect spell(shrunk.table.rows[..2]).sorted() == ["* normal = waive", "plus|pro * = waive"]
  expect with_sources(shrunk)[2..] == ["* * = charge from [1]"]
  expect shrunk.examples[2] == ["free", "express"]
  expect shrink_ordered(shipping(exported)).table.rows.size == 2
}

test "an ordered table keeps its own last outcome" {
  shrunk = shrink_with_otherwise(as_ordered(shipping(overlapping)), "charge")
  expect with_sources(shrunk) == ["plus|pro * = waive from [0, 2]", "* * = charge from [3]"]
  expect shrunk.never_applying == [1]
}

test "an impossible input needs no outcome" {
  rows: List<Text> = [
    "free normal = charge",
    "plus normal = waive",
    "plus express = waive",
    "pro * = waive",
  ]
  shrunk = shrink_with_otherwise(shipping(rows, ["free express"]), "charge")
  expect with_sources(shrunk) == ["plus|pro * = waive from [1, 2, 3]", "* * = charge from [0]"]
  expect shrunk.examples[1] == ["free", "normal"]
}

test "the empty text can be named" {
  shrunk = shrink_with_otherwise(table_of([3], ["0 =", "1|2 = yes"]), "")
  expect spell(shrunk.table.rows) == ["1|2 = yes", "* = "]
}

test "a table with no fields is all otherwise" {
  table = as_ordered(table_of([], ["= yes", "= no"]))
  expect with_sources(shrink_with_otherwise(table, "yes")) == [" = yes from [0]"]
  expect shrink_with_otherwise(table, "no").why_no_otherwise == Obstacle.never_given
}

test "the named outcome can be an earlier row's too" {
  expect spell(shrink_with_otherwise(nested_exceptions(), "a").table.rows)
    == ["1|3 1|3 1|3 = a", "1|2 1|2 1|2 = b", "* * * = a"]
}

test "nine motor rules end in standard, even after they're spelled out" {
  policy = motor_insurance()
  (table, most) = each((policy, 9), (spelled_out_from(policy), 10))
  short = shrink_with_otherwise(table, "standard").table
  expect short.rows.size <= most and short.rows.last() == row_for_anything(policy, "standard")
  expect_same_outcomes(short, policy)
}

test "thirty pairs keep their last outcome" {
  rows = shrink_with_otherwise(pairs(30), "accept").table.rows
  expect rows.size <= 31 and rows.last() == row_for_anything(pairs(30), "accept")
}

test "an input that had no outcome doesn't get the named one" {
  expect expect_name_is_set_aside(shipping(exported[..5]), "waive")
    == `(pro, express) has no outcome, and "otherwise" would give it one`
}

test "no last row is added that would decide nothing" {
  hidden = as_ordered(shipping(["free * = charge", "plus|pro * = waive", "* * = refer"]))
  impossible = shipping(["free * = refer", "plus|pro * = waive"], ["free *"])
  expect expect_name_is_set_aside(each(hidden, impossible), "refer")
    == `no possible input gets the outcome that's named for "otherwise"`
}

test "where both of those reasons apply, the input with no outcome is given" {
  rows: List<Text> = ["free|plus * = waive", "free express = refer", "pro normal = waive"]
  shrunk = shrink_with_otherwise(as_ordered(shipping(rows)), "refer")
  expect shrunk.why_no_otherwise == Obstacle.undecided(["pro", "express"])
  expect shrunk.table.rows.map(row => row.outcome) == ["waive", "waive"]
  expect shrunk.never_applying == [1]
}

test "a name isn't refused if no input is possible" {
  table = shipping(["free * = charge", "* * = waive"], ["* normal", "* express"])
  shrunk = shrink_with_otherwise(each(table, as_ordered(table)), "waive")
  expect shrunk.table.rows.is_empty() and shrunk.never_applying == [0, 1]
  expect shrunk.why_no_otherwise == Obstacle.never_given
}

test "an ordered table doesn't grow to end in the name" {
  rows: List<Text> = ["free express = charge", "* * = waive"]
  expect expect_name_is_set_aside(as_ordered(shipping(rows)), "charge")
    == `no way was found to end in that "otherwise" without adding rows`

  // With a row to spare, there's room.
  roomy = shrink_with_otherwise(as_ordered(shipping(rows + ["pro * = waive"])), "charge")
  expect roomy.table.rows.size == 3 and roomy.why_no_otherwise is none
}

test "a row is left narrow to spare something for the last" {
  // The first row could take the one input that reaches the last. Without it, "b" needs three rows.
  table = as_ordered(
    table_of(
      [2, 2, 2, 2],
      ["0 0 0 0 = a", "* * * 0 = b", "* * * * = a"],
      ["1 * * 1", "* 1 * 1", "* * 1 1"],
    )
  )
  expect spell(shrink_with_otherwise(table, "a").table.rows) == spell(table.rows)
}

test "it lacks just one of several choices that are all alike" {
  table = as_ordered(
    table_of(
      [2, 2, 2, 4],
      ["0 0 0 0 = a", "* * * 0 = b", "* * * * = a"],
      ["1 * * 1|2|3", "* 1 * 1|2|3", "* * 1 1|2|3"],
    )
  )
  expect shrink_with_otherwise(table, "a").table.rows[0].cells[3] is :one_of(listed)
    and listed.size == 3
  expect_name_is_honored(table, "a")
}

fn expect_each_name_is_honored(table: Table) {
  for name in Set.of(table.rows.map(row => row.outcome)) { expect_name_is_honored(table, name) }
}

test "the rules hold for drawn tables, whichever outcome is named" (seed: Int) {
  shape = each(Shape.all)
  expect_each_name_is_honored(as_ordered(random_table(seed, 12, shape)))
  expect_each_name_is_honored(consistent_table(seed, 12, shape))
}

// Most drawn tables leave some input undecided.
fn drawn_without_gaps(seed: Int, shape: Shape) -> Table {
  table = as_ordered(random_table(seed, 12, shape))
  ending_in(table.rows.first()?.outcome else "only", table)
}

test "the rules hold for ordered tables that decide every input" (seed: Int) {
  expect_each_name_is_honored(drawn_without_gaps(seed, each(Shape.all)))
}

test "the rules hold when those are spelled out" (seed: Int) {
  expect_each_name_is_honored(
    spelled_out_from(drawn_without_gaps(seed, each(Shape.small, Shape.odd)))
  )
}

test "the rules hold for policies that list many choices, with a name or without" (seed: Int) {
  var rng = random.new(seed)
  outcome_count = rng.between(1, 3)
  var policy = random_lists(edit rng, [9, 10], 8, 4, outcome_count)
  if rng.chance(0.7) { policy = ending_in("std", policy) }
  if rng.chance(0.5) {
    policy.impossible.push(random_pattern(edit rng, policy.fields, 0.5))
  }

  table = if rng.chance(0.7) { spelled_out_from(policy) } else { policy }
  expect_ordered_rules_hold(table, shrink_ordered(table))
  if rng.choice(table.rows) is some(row) { expect_name_is_honored(table, row.outcome) }
}

// The rest are policies that open with the outcome of their own "otherwise", which could take all
// of its inputs.

// It accepts the clean cases of all tiers but the last, refers their others, declines any case with
// a flag set, and otherwise accepts. A clean case may have the last few flags set, if they're
// minor.
fn clean_cases_first(tiers: Size, flags: Size, minor: Size = 0) -> Table {
  most_tiers = List.filled_by(tiers - 1, tier => "{tier}")
  clean = " 0".repeat(flags - minor) + " *".repeat(minor)
  var rows: List<Text> = ["{most_tiers.join("|")}{clean} = accept"]
  for tier in most_tiers { rows.push("{tier}{" *".repeat(flags)} = refer{tier}") }
  for flag in 0..flags {
    rows.push("*{" *".repeat(flag)} 1{" *".repeat(flags - flag - 1)} = decline")
  }

  rows.push("*{" *".repeat(flags)} = accept")
  as_ordered(table_of([tiers] + List.filled(flags, Size(2)), rows))
}

// The table is the policy, in some spelling.
fn expect_own_ending(policy: Table, table: Table, most: Size) {
  shrunk = shrink_with_otherwise(table, "accept")
  expect shrunk.why_no_otherwise is none and shrunk.table.rows.last() == policy.rows.last()
  expect shrunk.table.rows.size <= most
  expect_same_outcomes(shrunk.table, policy)
}

test "six rules keep their own otherwise" {
  policy = clean_cases_first(2, 3)
  expect_own_ending(policy, policy, 6)
  shrunk = shrink_with_otherwise(policy, "accept")
  expect shrunk.table.rows.size == 6
  expect shrunk.sources[5] == [5] and shrunk.examples[5] == ["1", "0", "0", "0"]
    or shrunk.sources[5] == [0] and shrunk.examples[5] == ["0", "0", "0", "0"]
}

test "ten rules keep it, even after they're spelled out" {
  policy = clean_cases_first(5, 4)
  (table, most) = each((policy, Size(10)), (spelled_out_from(policy), 12))
  expect_own_ending(policy, table, most)
}

test "so do twenty, whether or not the last flag is minor" {
  set_time_limit(120s)
  policy = clean_cases_first(10, 9, each(0, 1))
  (table, most) = each((policy, Size(20)), (spelled_out_from(policy), 24))
  expect_own_ending(policy, table, most)
}

test "an otherwise that lists every choice is kept too" {
  rows: List<Text> = [
    "0 0 0 0 = accept",
    "0 * * * = refer0",
    "* 1 * * = decline",
    "* * 1 * = decline",
    "* * * 1 = decline",
    "1|0 1|0 1|0 1|0 = accept",
  ]
  shrunk = shrink_with_otherwise(as_ordered(table_of([2, 2, 2, 2], rows)), "accept")
  expect shrunk.why_no_otherwise is none
  expect spell(shrunk.table.rows)[5..] == ["* * * * = accept"]
}

// Rules that leave just one input for "otherwise". The first accepts its neighbors along one field,
// and each of the others, in any order, takes one choice that it lacks.
fn drawn_with_one_left(seed: Int) -> Table {
  var rng = random.new(seed), rows = List<Row>()
  fields = numbered_fields(List.filled_by(rng.between(1, 5), _ => Size(rng.between(2, 4))))
  anything = fields.map(_ => Cell.anything)
  left = fields.map(field => rng.sample(field.choices, 1)[0])
  var clean = left.map(choice => Cell.one_of([choice]))
  varied = rng.below(fields.size)
  for at, field in fields {
    others = field.choices.filter(choice => choice != left[at])
    if at == varied { clean[at] = :one_of(others) }
    for choice in others {
      var cells = copy anything
      cells[at] = :one_of([choice])
      rows.push(Row { cells, outcome: if at == varied { "refer{choice}" } else { "decline" } })
    }
  }

  rng.shuffle(edit rows)
  rows.insert(0, Row { cells: clean, outcome: "accept" })
  rows.push(Row { cells: anything, outcome: "accept" })
  Table { fields, rows, is_ordered: true }
}

test "any policy keeps its own otherwise, however little that decides" (seed: Int) {
  policy = drawn_with_one_left(seed)
  expect_own_ending(policy, policy, policy.rows.size)
  expect_name_is_honored(policy, "accept")
}

// The search doesn't promise the fewest rows, so this has fixed seeds.
test "spelled out, such a policy comes back about as long" {
  policy = drawn_with_one_left(each(0..100))
  expect_own_ending(policy, spelled_out_from(policy), policy.rows.size + 1)
}
