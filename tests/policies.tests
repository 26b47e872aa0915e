// Worked examples of policies that put their exceptions first.

import shrinker { Contradiction, Field, Flaw, Table, check, shrink }
import ./samples { as_ordered, spell, table_of }

fn shipping(rows: [Text], impossible: [Text] = []) -> Table {
  fields: List<Field> = [
    Field { name: "plan", choices: ["free", "plus", "pro"] },
    Field { name: "speed", choices: ["normal", "express"] },
  ]
  Table { ..table_of([], rows, impossible), fields }
}

const overlapping: List<Text> = [
  "pro * = waive",
  "pro express = charge",
  "plus * = waive",
  "* * = charge",
]

test "the first row that matches decides an input of an ordered table" {
  table = as_ordered(shipping(overlapping))
  expect check(table) succeeds
  expect table.outcome_of(["pro", "express"]) == "waive"
  expect shrink(table).never_applying == [1]
}

test "the same rows contradict each other in a plain table" {
  expect shrink(shipping(overlapping)) fails Contradiction(found)
    and (found.first_row, found.second_row) == (0, 1)
    and found.input == ["pro", "express"]
}

test "a flaw is refused even in a row that's hidden" {
  var rows = copy overlapping
  rows[1] = "por express = charge"
  expect check(as_ordered(shipping(rows))) fails Flaw.unknown_choice(:row(1), "plan", "por")
  expect shrink(as_ordered(shipping(rows))) fails Flaw.unknown_choice(:row(1), "plan", "por")
}

test "rows go if they only kept inputs from a row that never applies" {
  rows: List<Text> = ["free normal = waive", "* express = waive", "free * = charge", "* * = waive"]
  shrunk = shrink(as_ordered(shipping(rows)))
  expect spell(shrunk.table.rows) == ["* * = waive"]
  expect shrunk.sources == [[0, 1, 3]] and shrunk.never_applying == [2]
}

test "an ordered table with no rows shrinks to one with no rows" {
  expect shrink(as_ordered(shipping([]))).table == as_ordered(shipping([]))
}
