// Worked examples of policies that put their exceptions first.

import shrinker {
  Cell, Contradiction, Field, Flaw, Row, Shrunk, Table, cells, check, shrink, shrink_ordered,
}
import ./model { all_inputs, first_outcome, fits, possible_inputs }
import ./samples { as_ordered, spell, spelled_out_from, table_of }

pub fn shipping(rows: [Text], impossible: [Text] = []) -> Table {
  fields: List<Field> = [
    Field { name: "plan", choices: ["free", "plus", "pro"] },
    Field { name: "speed", choices: ["normal", "express"] },
  ]
  Table { ..table_of([], rows, impossible), fields }
}

pub fn with_sources(shrunk: Shrunk) -> List<Text> {
  rows = spell(shrunk.table.rows)
  List.filled_by(rows.size, at => "{rows[at]} from {shrunk.sources[at]}")
}

pub const exported: List<Text> = [
  "free normal = waive",
  "free express = charge",
  "plus normal = waive",
  "plus express = waive",
  "pro normal = waive",
  "pro express = waive",
]

test "an export comes back as its exception, and then everything else" {
  plain = shrink(shipping(exported))
  expect plain.table.rows.size == 3 and not plain.table.is_ordered
  shrunk = shrink_ordered(shipping(exported))
  expect shrunk.table.is_ordered
  expect with_sources(shrunk)
    == ["free express = charge from [1]", "* * = waive from [0, 2, 3, 4, 5]"]
  expect plain.never_applying.is_empty() and shrunk.never_applying.is_empty()
}

test "an exception takes in an impossible input, whose own row never applies" {
  table = shipping(exported, ["pro express"])
  shrunk = shrink_ordered(table)
  expect with_sources(shrunk)
    == ["free|pro express = charge from [1]", "* * = waive from [0, 2, 3, 4]"]
  expect shrunk.table.outcome_of(["pro", "express"]) is none
  expect shrunk.never_applying == [5] and shrink(table).never_applying == [5]
}

test "no row matches an input that had no outcome, not even the last" {
  rows = shrink_ordered(shipping(exported[..5])).table.rows
  expect rows.size == 3
  expect not rows.any(row => fits(row.cells, ["pro", "express"]))
}

pub const overlapping: List<Text> = [
  "pro * = waive",
  "pro express = charge",
  "plus * = waive",
  "* * = charge",
]

test "the first row that matches decides an input of an ordered table" {
  table = as_ordered(shipping(overlapping))
  expect check(table) succeeds
  expect table.outcome_of(["pro", "express"]) == "waive"
}

test "rows are merged past one that never applies" {
  shrunk = shrink(as_ordered(shipping(overlapping)))
  expect shrunk.never_applying == [1]
  described = with_sources(shrunk)
  expect described == ["plus|pro * = waive from [0, 2]", "* * = charge from [3]"]
    or described == ["free * = charge from [3]", "* * = waive from [0, 2]"]
}

test "the same rows contradict each other in a plain table" {
  expect shrink(shipping(overlapping)) fails Contradiction(found)
    and (found.first_row, found.second_row) == (0, 1)
    and found.input == ["pro", "express"]
  expect shrink_ordered(shipping(overlapping)) fails Contradiction(again)
    and (again.first_row, again.second_row) == (0, 1)
    and again.input == ["pro", "express"]
}

test "a flaw is refused even in a row that's hidden" {
  var rows = copy overlapping
  rows[1] = "por express = charge"
  expect check(as_ordered(shipping(rows))) fails Flaw.unknown_choice(:row(1), "plan", "por")
  expect shrink(as_ordered(shipping(rows))) fails Flaw.unknown_choice(:row(1), "plan", "por")
}

test "rows go if they only kept inputs from a row that never applies" {
  rows: List<Text> = ["free normal = waive", "* express = waive", "free * = charge", "* * = waive"]
  shrunk = shrink(as_ordered(shipping(rows)))
  expect spell(shrunk.table.rows) == ["* * = waive"]
  expect shrunk.sources == [[0, 1, 3]] and shrunk.never_applying == [2]
}

test "an ordered table with no rows shrinks to one with no rows" {
  expect shrink(as_ordered(shipping([]))).table == as_ordered(shipping([]))
}

// Of the 27 inputs, the seven that have no 3 and aren't all ones give "b".
pub fn nested_exceptions() -> Table {
  fields = List.filled_by(3, at => Field { name: "f{at}", choices: ["1", "2", "3"] })
  rows = all_inputs(fields).map(input => Row {
    cells: cells(input),
    outcome: if input.has("2") and not input.has("3") { "b" } else { "a" },
  })

  Table { fields, rows }
}

test "an exception can have an exception of its own" {
  expect spell(shrink_ordered(nested_exceptions()).table.rows)
    == ["1|3 1|3 1|3 = a", "1|2 1|2 1|2 = b", "* * * = a"]
}

pub fn motor_insurance() -> Table {
  fields: List<Field> = [
    Field { name: "age", choices: ["u18", "18-24", "25-64", "65+"] },
    Field { name: "licence", choices: ["none", "learner", "full"] },
    Field { name: "claims", choices: ["0", "1", "2", "3+"] },
    Field { name: "car", choices: ["small", "family", "sport", "van"] },
    Field { name: "use", choices: ["private", "commute", "business"] },
    Field { name: "area", choices: ["rural", "town", "city"] },
  ]
  rows: List<Text> = [
    "* none * * * * = decline",
    "* * 3+ * * * = decline",
    "u18|18-24 * * sport * * = decline",
    "* * 2 * * * = refer",
    "* * * van business * = refer",
    "* learner * * * * = high",
    "* * * sport * city = high",
    "25-64 * 0 * * * = low",
    "* * * * * * = standard",
  ]
  impossible: List<Text> = ["u18 full * * * *", "* none 1|2|3+ * * *", "u18 * * * business *"]
  Table { ..table_of([], rows, impossible), fields, is_ordered: true }
}

test "nine motor rules come back as no more, even after they're spelled out" {
  policy = motor_insurance()
  export = spelled_out_from(policy)
  expect export.rows.size == 1092
  short = shrink_ordered(each(policy, export, as_ordered(export))).table
  expect short.rows.size <= 9
  for input in possible_inputs(policy) {
    expect short.outcome_of(input) == first_outcome(policy.rows, input)
  }
}

// In a plain table, "accept" would need 2^30 rows.
pub fn thirty_pairs() -> Table {
  fields = List.filled_by(60, at => Field { name: "f{at}", choices: ["no", "yes"] })
  var rows = List.filled_by(30, pair => Row {
    cells: List.filled_by(60, at => if at / 2 == pair {
      Cell.one_of(["yes"])
    } else {
      Cell.anything
    }),
    outcome: "review",
  })

  rows.push(Row { cells: List.filled(60, Cell.anything), outcome: "accept" })
  Table { fields, rows, is_ordered: true }
}

fn answers(is_yes: fn(Int) -> Bool) -> List<Text> {
  List.filled_by(60, at => if is_yes(at) { "yes" } else { "no" })
}

test "a short ordered table is shrunk even if a plain one would be vast" {
  shrunk = shrink(thirty_pairs())
  expect shrunk.table.rows.size <= 31 and shrunk.never_applying.is_empty()
  expect shrunk.table.outcome_of(answers(_ => false)) == "accept"
  expect shrunk.table.outcome_of(answers(at => at % 2 == 0)) == "accept"
  expect shrunk.table.outcome_of(answers(at => at >= 58)) == "review"
}
