// Ordered results, compared with the model on drawn tables.

import shrinker { Table, shrink, shrink_ordered }
import ./support/builders { as_ordered, spell, table_of }
import ./support/checks { expect_ordered_rules_hold }
import ./support/drawn { Shape, consistent_table, noisy_table, random_table }

test "the rules hold for ordered tables whose rows overlap" (seed: Int) {
  table = as_ordered(random_table(seed, 16, each(Shape.all)))
  expect_ordered_rules_hold(table, shrink(table))
}

test "the rules hold for ordered tables that spell out each input" (seed: Int) {
  table = as_ordered(noisy_table(seed, [2, 3, 4, 2]))
  expect_ordered_rules_hold(table, shrink(table))
}

fn expect_plain_table_can_be_ordered(table: Table) {
  shrunk = shrink_ordered(table)
  expect_ordered_rules_hold(table, shrunk)
  expect shrunk.table.rows.size <= shrink(table).table.rows.size
}

test "the rules hold for the ordered results of plain tables whose rows overlap" (seed: Int) {
  expect_plain_table_can_be_ordered(consistent_table(seed, 16, each(Shape.all)))
}

test "the rules hold for the ordered results of plain tables that are spelled out" (seed: Int) {
  expect_plain_table_can_be_ordered(noisy_table(seed, [2, 3, 4, 2]))
}

test "both calls give an ordered table the same result" (seed: Int) {
  table = as_ordered(random_table(seed, 16, :small))
  expect shrink_ordered(table) == shrink(table)
}

test "an ordered result can be shrunk again" (seed: Int) {
  once = shrink(as_ordered(random_table(seed, 16, :small))).table
  expect_ordered_rules_hold(once, shrink(once))
  expect shrink(once).never_applying.is_empty()
}

test "a row that several earlier ones hide between them never applies" {
  table = as_ordered(table_of([3, 2], ["0 * = a", "1 0 = b", "0|1 * = c", "* * = d"], ["1 1"]))
  expect shrink(table).never_applying == [2]
}

test "an ordered table with no fields has one input, which its first row decides" {
  shrunk = shrink(as_ordered(table_of([], ["= yes", "= no", "= yes"])))
  expect spell(shrunk.table.rows) == [" = yes"]
  expect shrunk.sources == [[0]] and shrunk.never_applying == [1, 2]
}

test "no row applies if no input is possible" {
  shrunk = shrink(as_ordered(table_of([2], ["0 = yes", "* = no"], ["*"])))
  expect shrunk.table.rows.is_empty() and shrunk.never_applying == [0, 1]
}
