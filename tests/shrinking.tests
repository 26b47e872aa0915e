import shrinker { Contradiction, Flaw, Table, shrink }
import ./model { fits, outcomes, possible_inputs }
import ./samples { consistent_table, spell, table_of }

fn expect_rules_hold(table: Table) {
  shrunk = shrink(table)
  rows = shrunk.table.rows
  inputs = possible_inputs(table)
  expect shrunk.table.fields == table.fields and shrunk.table.impossible == table.impossible
  expect rows.size <= table.rows.size
  for input in inputs { expect outcomes(rows, input) == outcomes(table.rows, input) }

  expect shrunk.examples.size == rows.size
  for at, example in shrunk.examples {
    expect inputs.has(example) and fits(rows[at].cells, example)
    expect rows.count(row => fits(row.cells, example)) == 1
  }

  shrinker.check(shrunk.table)
}

test "the rules hold for tables whose rows overlap" (seed: Int) {
  expect_rules_hold(consistent_table(seed, 16))
}

test "a table that check refuses isn't shrunk" {
  expect shrink(table_of([2], ["0 0 = yes"])) fails Flaw.wrong_cell_count(:row(0), 1, 2)
  expect shrink(table_of([2], ["* = yes", "1 = no"])) fails Contradiction { .. }
}

test "a row that others cover is discarded" {
  table = table_of([2, 2], ["0 0 = yes", "1 * = no", "0 * = yes", "1 0|1 = no"])
  expect spell(shrink(table).table.rows) == ["0 * = yes", "1 * = no"]
}

test "a table with no rows or no possible input shrinks to nothing" {
  expect shrink(table_of([2], [])).table.rows.is_empty()
  expect shrink(table_of([2], ["0 = yes", "0 = no"], ["*"])).table.rows.is_empty()
}

test "a table with no fields has one input" {
  expect spell(shrink(table_of([], ["= yes", "= yes"])).table.rows) == [" = yes"]
}
