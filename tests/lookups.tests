// The claims on `shrink` lean on `outcome_of` and `is_possible`, so these check the two by
// themselves.

import shrinker { Table }
import ./support/builders { ending_in, pattern, table_of }
import ./support/drawn { Shape, random_table }
import ./support/model { all_inputs, fits, possible_inputs }

fn expect_refused(table: Table, input: [Text]) {
  expect not table.is_possible(input)
  expect table.outcome_of(input) is none
}

// The rows may contradict each other, and then the first one that matches decides.
test "each input is looked up as the model says" (seed: Int) {
  table = Table { ..random_table(seed, 8, each(Shape.all)), is_ordered: each(false, true) }
  possible = Set.of(possible_inputs(table))
  for input in all_inputs(table.fields) {
    if not possible.has(input) {
      expect_refused(table, input)
      continue
    }

    expect table.is_possible(input)
    matching = table.rows.filter(row => fits(row.cells, input))
    expect table.outcome_of(input) == matching.first()?.outcome
  }
}

test "an input that's nearly a possible one has no outcome, even from a row of stars" (seed: Int) {
  table = ending_in("yes", random_table(seed, 0, each(Shape.all)))
  for input in possible_inputs(table).last_items(3) {
    expect table.outcome_of(input) == "yes"
    expect_refused(table, input + ["0"])
    for at, choice in input {
      expect_refused(table, input[..at])
      near_misses: List<Text> = ["", "*", "{choice} ", "0{choice}", choice.upper_ascii()]
      for wrong in near_misses.filter(wrong => not table.fields[at].choices.has(wrong)) {
        expect_refused(table, input[..at] + [wrong] + input[at + 1..])
      }
    }
  }
}

test "in a table that wasn't checked, a pattern with the wrong number of cells matches nothing" {
  var table = table_of([2, 2], ["* = short", "* * * = long", "0 * = right"])
  table.impossible = [pattern("*"), pattern("* * *")]
  expect table.outcome_of(["0", "1"]) == "right"
  expect table.is_possible(["1", "1"]) and table.outcome_of(["1", "1"]) is none
}
