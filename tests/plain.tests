// Plain results.

import shrinker { shrink }
import ./support/builders { spell, spelled_out, table_of }
import ./support/checks { expect_plain_cells_are_widest, expect_plain_rules_hold }
import ./support/drawn { Shape, consistent_table, noisy_table }

test "the rules hold for tables whose rows overlap" (seed: Int) {
  expect_plain_rules_hold(consistent_table(seed, 16, each(Shape.all)))
}

test "the rules hold for tables that spell out each input" (seed: Int) {
  expect_plain_rules_hold(noisy_table(seed, [2, 3, 4, 2]))
}

test "no cell of the result could take another choice" (seed: Int) {
  expect_plain_cells_are_widest(consistent_table(seed, 16, each(Shape.all)))
}

test "nor could one that comes from a spelled-out table" (seed: Int) {
  expect_plain_cells_are_widest(noisy_table(seed, [2, 3, 4]))
}

test "a row that others cover is discarded" {
  table = table_of([2, 2], ["0 0 = yes", "1 * = no", "0 * = yes", "1 0|1 = no"])
  expect spell(shrink(table).table.rows) == ["0 * = yes", "1 * = no"]
}

test "a table with no rows or no possible input shrinks to nothing" {
  expect shrink(table_of([2], [])).table.rows.is_empty()
  expect shrink(table_of([2], ["0 = yes", "0 = no"], ["*"])).table.rows.is_empty()
}

test "a table with no fields has one input" {
  expect spell(shrink(table_of([], ["= yes", "= yes"])).table.rows) == [" = yes"]
}

test "an original row is behind each new row that it shares a possible input with" {
  rows: List<Text> = ["0 * = yes", "* 0 = yes", "1 0 = yes", "1 1 = no", "2 0 = yes"]
  shrunk = shrink(table_of([3, 2], rows, ["2 0"]))
  expect spell(shrunk.table.rows) == ["0 * = yes", "* 0 = yes", "1 1 = no"]
  expect shrunk.sources == [[0, 1], [0, 1, 2], [3]]
}

test "a row never applies if all that it matches is impossible, but a repeated row does apply" {
  rows: List<Text> = ["2 0 = no", "0 * = yes", "0 * = yes", "1|2 0 = no", "2 * = yes"]
  expect shrink(table_of([3, 2], rows, ["2 *"])).never_applying == [0, 4]
}

test "specific cases merge into general rows" {
  table =
    spelled_out([3, 4, 2], input => if input[0] == "1" and input[1] != "2" { "yes" } else { "no" })
  expect spell(shrink(table).table.rows) == ["* 2 * = no", "0|2 * * = no", "1 0|1|3 * = yes"]
}

test "an impossible input is used to merge rows, but one with no outcome isn't" {
  rows: List<Text> = ["0 0 = yes", "0 1 = yes", "1 0 = yes"]
  expect spell(shrink(table_of([2, 2], rows)).table.rows) == ["0 * = yes", "* 0 = yes"]
  expect spell(shrink(table_of([2, 2], rows, ["1 1"])).table.rows) == ["* * = yes"]
}

test "a field may have more choices than a word has bits" {
  table = spelled_out([200, 2], input => if input[0] is "3" | "64" | "199" { "yes" } else { none })
  expect spell(shrink(table).table.rows) == ["3|64|199 * = yes"]
}

test "impossible choices in other words are used to merge rows" {
  rows: List<Text> = ["3|64 0 = yes", "3|199 1 = yes", "128 0 = no"]
  table = table_of([200, 2], rows, ["199 0", "63|64 1"])
  expect spell(shrink(table).table.rows) == ["3|64|199 * = yes", "128|199 0 = no"]
  expect_plain_rules_hold(table)
}

test "narrowing escapes an arrangement in which no row can be widened or discarded" {
  table = table_of([2, 2, 2], ["0 0 * = yes", "0 * 0 = yes", "1 1 * = yes", "1 * 1 = yes"])
  expect shrink(table).table.rows.size == 3
  expect_plain_rules_hold(table)
}

test "a table may have far more inputs than could be listed" {
  sizes = List.filled(500, Size(2))
  zeros = "0 ".repeat(499)
  table = table_of(sizes, ["{zeros}0 = yes", "{zeros}1 = yes", "1 {"* ".repeat(499)}= no"])
  shrunk = shrink(table)
  expect spell(shrunk.table.rows) == ["{zeros}* = yes", "1 {"* ".repeat(499)}= no"]
  expect shrunk.sources == [[0, 1], [2]]
}

test "outcomes are compared exactly, and the empty text is one" {
  table = table_of([4], ["0 = yes", "1 = Yes", "2 =", "3 = yes"])
  expect spell(shrink(table).table.rows) == ["0|3 = yes", "1 = Yes", "2 = "]
}

test "a cell lists each choice once, in the field's order" {
  var table = table_of([4], ["1|0|1 = yes", "3 = yes", "2|2 = no"])
  table.fields[0].choices = ["3", "0", "2", "1"]
  expect spell(shrink(table).table.rows) == ["3|0|1 = yes", "2 = no"]
}

test "an outcome's place is that of its first row, even if that row is dropped" {
  table = table_of([4], ["3 = z", "2 = a", "1 = m", "0 = z"], ["3"])
  expect spell(shrink(table).table.rows) == ["0|3 = z", "2|3 = a", "1|3 = m"]
}

test "rows are sorted by the positions of their choices, and not by their names" {
  table = table_of([11, 3], ["10 0 = yes", "9 1 = yes", "2 2 = yes"])
  expect spell(shrink(table).table.rows) == ["2 2 = yes", "9 1 = yes", "10 0 = yes"]
}

test "a result can be shrunk again" (seed: Int) {
  expect_plain_rules_hold(shrink(noisy_table(seed, [2, 3, 4])).table)
}
