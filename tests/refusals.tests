import shrinker { Contradiction, Flaw, check }
import ./model { fits, is_contradictory, possible_inputs }
import ./samples { Shape, random_table, table_of }

test "a flaw is reported before any contradiction" {
  table = table_of([2], ["0 = yes", "0 = no", "7 = no"])
  expect check(table) fails Flaw.unknown_choice(:row(2), "f0", "7")
}

test "contradictory rows are refused with a possible input that they both match" {
  table = table_of([3, 2], ["0 0 = no", "1|2 * = yes", "* 1 = no"], ["1 1"])
  message = {
    check(table)
    "accepted"
  } catch problem {
    "{problem}"
  }

  expect message == `rows[1] gives "yes" but rows[2] gives "no" for (f0=2, f1=1)`
}

test "rows may overlap where they agree, or where no input is possible" {
  check(table_of([2, 2], ["0 * = yes", "* 0 = yes", "0 * = yes"]))
  check(table_of([3, 2], ["1|2 * = yes", "* 1 = no"], ["1 1", "2 1"]))
}

test "a table is refused exactly when it's contradictory" (seed: Int) {
  table = random_table(seed, 8, each(Shape.all))
  check(table) catch Contradiction(found) {
    (first, second) = (table.rows[found.first_row], table.rows[found.second_row])
    expect possible_inputs(table).has(found.input)
    expect fits(first.cells, found.input) and fits(second.cells, found.input)
    expect first.outcome == found.first_outcome and second.outcome == found.second_outcome
    expect first.outcome != second.outcome
    return
  }

  expect not is_contradictory(table)
}
