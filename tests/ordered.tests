// Ordered results, compared with the model on drawn tables.

import shrinker { Shrunk, Table, check, shrink, shrink_ordered }
import ./model { deciders, expect_tidy, first_outcome, fits, possible_inputs }
import ./samples { Shape, as_ordered, consistent_table, noisy_table, random_table, spell, table_of }

pub fn expect_rules_hold(table: Table, shrunk: Shrunk, ends_in_name: Bool = false) {
  rows = shrunk.table.rows
  inputs = possible_inputs(table)
  expect shrunk.table == Table { ..table, rows, is_ordered: true }
  expect rows.size <= table.rows.size
  check(shrunk.table)
  for row in rows { expect_tidy(row, table.fields) }
  for input in inputs {
    expect first_outcome(rows, input) == first_outcome(table.rows, input)
    expect shrunk.table.outcome_of(input) == first_outcome(table.rows, input)
  }

  expect shrunk.examples.size == rows.size
  for at, example in shrunk.examples {
    expect inputs.has(example) and deciders(shrunk.table, example) == [at]
    expect first_outcome(rows[..at] + rows[at + 1..], example) != rows[at].outcome
  }

  expect_sources(table, shrunk, inputs)
  expect_no_cell_could_grow(shrunk.table, inputs, ends_in_name)
}

fn expect_no_cell_could_grow(table: Table, inputs: [List<Text>], ends_in_name: Bool) {
  left = inputs.filter(input => deciders(table, input).any(at => at == table.rows.size - 1))
  for at, row in table.rows {
    // These are the inputs that would change their outcome if the row matched them.
    at_risk = inputs.filter(input => {
      first_outcome(table.rows[..at], input) is none
        and first_outcome(table.rows, input) != row.outcome
    })

    for field, cell in row.cells {
      :one_of(listed) = cell else continue
      for extra in table.fields[field].choices.filter(choice => not listed.has(choice)) {
        var wider = copy row.cells
        wider[field] = :one_of(listed + [extra])
        expect at_risk.any(input => fits(wider, input))
          or ends_in_name and left.all(input => fits(wider, input))
      }
    }
  }
}

fn expect_sources(table: Table, shrunk: Shrunk, inputs: [List<Text>]) {
  var behind = shrunk.table.rows.map(_ => Set<Size>())
  var idle = List.filled_by(table.rows.size, at => Size(at))
  for input in inputs {
    originals = deciders(table, input)
    for at in deciders(shrunk.table, input) { behind[at].extend(originals) }
    idle.retain(at => not originals.has(at))
  }

  expect shrunk.sources == behind.map(positions => positions.keys().sorted())
  expect shrunk.never_applying == idle
}

test "the rules hold for ordered tables whose rows overlap" (seed: Int) {
  table = as_ordered(random_table(seed, 16, each(Shape.all)))
  expect_rules_hold(table, shrink(table))
}

test "the rules hold for ordered tables that spell out each input" (seed: Int) {
  table = as_ordered(noisy_table(seed, [2, 3, 4, 2]))
  expect_rules_hold(table, shrink(table))
}

fn expect_rules_hold_for_plain(table: Table) {
  shrunk = shrink_ordered(table)
  expect_rules_hold(table, shrunk)
  expect shrunk.table.rows.size <= shrink(table).table.rows.size
}

test "the rules hold for the ordered results of plain tables whose rows overlap" (seed: Int) {
  expect_rules_hold_for_plain(consistent_table(seed, 16, each(Shape.all)))
}

test "the rules hold for the ordered results of plain tables that are spelled out" (seed: Int) {
  expect_rules_hold_for_plain(noisy_table(seed, [2, 3, 4, 2]))
}

test "both calls give an ordered table the same result" (seed: Int) {
  table = as_ordered(random_table(seed, 16, :small))
  expect shrink_ordered(table) == shrink(table)
}

test "an ordered result can be shrunk again" (seed: Int) {
  once = shrink(as_ordered(random_table(seed, 16, :small))).table
  expect_rules_hold(once, shrink(once))
  expect shrink(once).never_applying.is_empty()
}

test "a row that several earlier ones hide between them never applies" {
  table = as_ordered(table_of([3, 2], ["0 * = a", "1 0 = b", "0|1 * = c", "* * = d"], ["1 1"]))
  expect shrink(table).never_applying == [2]
}

test "an ordered table with no fields has one input, which its first row decides" {
  shrunk = shrink(as_ordered(table_of([], ["= yes", "= no", "= yes"])))
  expect spell(shrunk.table.rows) == [" = yes"]
  expect shrunk.sources == [[0]] and shrunk.never_applying == [1, 2]
}

test "no row applies if no input is possible" {
  shrunk = shrink(as_ordered(table_of([2], ["0 = yes", "* = no"], ["*"])))
  expect shrunk.table.rows.is_empty() and shrunk.never_applying == [0, 1]
}
