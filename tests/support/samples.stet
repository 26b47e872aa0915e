// Fixed tables that several tests, or the benchmark, work on.

import shrinker { Cell, Field, Row, Table, cells }
import ./builders { table_of }
import ./model { all_inputs }

pub fn shipping(rows: [Text], impossible: [Text] = []) -> Table {
  fields: List<Field> = [
    Field { name: "plan", choices: ["free", "plus", "pro"] },
    Field { name: "speed", choices: ["normal", "express"] },
  ]
  Table { ..table_of([], rows, impossible), fields }
}

pub const exported: List<Text> = [
  "free normal = waive",
  "free express = charge",
  "plus normal = waive",
  "plus express = waive",
  "pro normal = waive",
  "pro express = waive",
]

pub const overlapping: List<Text> = [
  "pro * = waive",
  "pro express = charge",
  "plus * = waive",
  "* * = charge",
]

// Of the 27 inputs, the seven that have no 3 and aren't all ones give "b".
pub fn nested_exceptions() -> Table {
  fields = List.filled_by(3, at => Field { name: "f{at}", choices: ["1", "2", "3"] })
  rows = all_inputs(fields).map(input => Row {
    cells: cells(input),
    outcome: if input.has("2") and not input.has("3") { "b" } else { "a" },
  })

  Table { fields, rows }
}

pub fn motor_insurance() -> Table {
  fields: List<Field> = [
    Field { name: "age", choices: ["u18", "18-24", "25-64", "65+"] },
    Field { name: "licence", choices: ["none", "learner", "full"] },
    Field { name: "claims", choices: ["0", "1", "2", "3+"] },
    Field { name: "car", choices: ["small", "family", "sport", "van"] },
    Field { name: "use", choices: ["private", "commute", "business"] },
    Field { name: "area", choices: ["rural", "town", "city"] },
  ]
  rows: List<Text> = [
    "* none * * * * = decline",
    "* * 3+ * * * = decline",
    "u18|18-24 * * sport * * = decline",
    "* * 2 * * * = refer",
    "* * * van business * = refer",
    "* learner * * * * = high",
    "* * * sport * city = high",
    "25-64 * 0 * * * = low",
    "* * * * * * = standard",
  ]
  impossible: List<Text> = ["u18 full * * * *", "* none 1|2|3+ * * *", "u18 * * * business *"]
  Table { ..table_of([], rows, impossible), fields, is_ordered: true }
}

// In a plain table, "accept" would need 2^30 rows.
pub fn thirty_pairs() -> Table {
  fields = List.filled_by(60, at => Field { name: "f{at}", choices: ["no", "yes"] })
  var rows = List.filled_by(30, pair => Row {
    cells: List.filled_by(60, at => if at / 2 == pair {
      Cell.one_of(["yes"])
    } else {
      Cell.anything
    }),
    outcome: "review",
  })

  rows.push(Row { cells: List.filled(60, Cell.anything), outcome: "accept" })
  Table { fields, rows, is_ordered: true }
}
