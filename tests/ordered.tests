// Ordered results: worked examples, and then drawn tables that are compared with the model.

import shrinker { Table, check, shrink, shrink_ordered }
import ./support/builders { as_ordered, spell, spelled_out_from, table_of, with_sources }
import ./support/checks { expect_ordered_rules_hold, expect_same_outcomes }
import ./support/drawn { Shape, consistent_table, noisy_table, random_table }
import ./support/model { fits }
import ./support/samples {
  exported, motor_insurance, nested_exceptions, overlapping, pairs, shipping,
}

test "an export comes back as its exception, and then everything else" {
  plain = shrink(shipping(exported))
  expect plain.table.rows.size == 3 and not plain.table.is_ordered
  shrunk = shrink_ordered(shipping(exported))
  expect shrunk.table.is_ordered
  expect with_sources(shrunk)
    == ["free express = charge from [1]", "* * = waive from [0, 2, 3, 4, 5]"]
  expect plain.never_applying.is_empty() and shrunk.never_applying.is_empty()
}

test "an exception takes in an impossible input, whose own row never applies" {
  table = shipping(exported, ["pro express"])
  shrunk = shrink_ordered(table)
  expect with_sources(shrunk)
    == ["free|pro express = charge from [1]", "* * = waive from [0, 2, 3, 4]"]
  expect shrunk.table.outcome_of(["pro", "express"]) is none
  expect shrunk.never_applying == [5] and shrink(table).never_applying == [5]
}

test "no row matches an input that had no outcome, not even the last" {
  rows = shrink_ordered(shipping(exported[..5])).table.rows
  expect rows.size == 3
  expect not rows.any(row => fits(row.cells, ["pro", "express"]))
}

test "the first row that matches decides an input of an ordered table" {
  table = as_ordered(shipping(overlapping))
  expect check(table) succeeds
  expect table.outcome_of(["pro", "express"]) == "waive"
}

test "rows are merged past one that never applies" {
  shrunk = shrink(as_ordered(shipping(overlapping)))
  expect shrunk.never_applying == [1]
  described = with_sources(shrunk)
  expect described == ["plus|pro * = waive from [0, 2]", "* * = charge from [3]"]
    or described == ["free * = charge from [3]", "* * = waive from [0, 2]"]
}

test "rows go if they only kept inputs from a row that never applies" {
  rows: List<Text> = ["free normal = waive", "* express = waive", "free * = charge", "* * = waive"]
  shrunk = shrink(as_ordered(shipping(rows)))
  expect spell(shrunk.table.rows) == ["* * = waive"]
  expect shrunk.sources == [[0, 1, 3]] and shrunk.never_applying == [2]
}

test "an ordered table with no rows shrinks to one with no rows" {
  expect shrink(as_ordered(shipping([]))).table == as_ordered(shipping([]))
}

test "a row that several earlier ones hide between them never applies" {
  table = as_ordered(table_of([3, 2], ["0 * = a", "1 0 = b", "0|1 * = c", "* * = d"], ["1 1"]))
  expect shrink(table).never_applying == [2]
}

test "an ordered table with no fields has one input, which its first row decides" {
  shrunk = shrink(as_ordered(table_of([], ["= yes", "= no", "= yes"])))
  expect spell(shrunk.table.rows) == [" = yes"]
  expect shrunk.sources == [[0]] and shrunk.never_applying == [1, 2]
}

test "no row applies if no input is possible" {
  shrunk = shrink(as_ordered(table_of([2], ["0 = yes", "* = no"], ["*"])))
  expect shrunk.table.rows.is_empty() and shrunk.never_applying == [0, 1]
}

test "an exception can have an exception of its own" {
  expect spell(shrink_ordered(nested_exceptions()).table.rows)
    == ["1|3 1|3 1|3 = a", "1|2 1|2 1|2 = b", "* * * = a"]
}

test "nine motor rules come back as no more, even after they're spelled out" {
  policy = motor_insurance()
  export = spelled_out_from(policy)
  expect export.rows.size == 1092
  short = shrink_ordered(each(policy, export, as_ordered(export))).table
  expect short.rows.size <= 9
  expect_same_outcomes(short, policy)
}

fn answers(is_yes: fn(Int) -> Bool) -> List<Text> { List.filled_by(60, at => "{Int(is_yes(at))}") }

test "a short ordered table is shrunk even if a plain one would be vast" {
  shrunk = shrink(pairs(30))
  expect shrunk.table.rows.size <= 31 and shrunk.never_applying.is_empty()
  expect shrunk.table.outcome_of(answers(_ => false)) == "accept"
  expect shrunk.table.outcome_of(answers(at => at % 2 == 0)) == "accept"
  expect shrunk.table.outcome_of(answers(at => at >= 58)) == "review"
}

test "the rules hold for ordered tables whose rows overlap" (seed: Int) {
  table = as_ordered(random_table(seed, 16, each(Shape.all)))
  expect_ordered_rules_hold(table, shrink(table))
}

test "the rules hold for ordered tables that spell out each input" (seed: Int) {
  table = as_ordered(noisy_table(seed, [2, 3, 4, 2]))
  expect_ordered_rules_hold(table, shrink(table))
}

fn expect_plain_table_can_be_ordered(table: Table) {
  shrunk = shrink_ordered(table)
  expect_ordered_rules_hold(table, shrunk)
  expect shrunk.table.rows.size <= shrink(table).table.rows.size
}

test "the rules hold for the ordered results of plain tables whose rows overlap" (seed: Int) {
  expect_plain_table_can_be_ordered(consistent_table(seed, 16, each(Shape.all)))
}

test "the rules hold for the ordered results of plain tables that are spelled out" (seed: Int) {
  expect_plain_table_can_be_ordered(noisy_table(seed, [2, 3, 4, 2]))
}

test "both calls give an ordered table the same result" (seed: Int) {
  table = as_ordered(random_table(seed, 16, :small))
  expect shrink_ordered(table) == shrink(table)
}

test "an ordered result can be shrunk again" (seed: Int) {
  once = shrink(as_ordered(random_table(seed, 16, :small))).table
  expect_ordered_rules_hold(once, shrink(once))
  expect shrink(once).never_applying.is_empty()
}
