import ./tables { Row, cells }

const plan = Field { name: "plan", choices: ["free", "pro"] }

fn complaint(table: Table) -> Text {
  check(table) catch flaw { return "{flaw}" }
  "none"
}

// The pattern is the second row of one table, and the only impossible combination of another.
fn complaints(pattern: List<Cell>) -> List<Text> {
  first = Row { cells: [:anything], outcome: "yes" }
  [
    complaint(Table { fields: [plan], rows: [first, Row { cells: pattern, outcome: "yes" }] }),
    complaint(Table { fields: [plan], rows: [first], impossible: [pattern] }),
  ]
}

test "a well-formed table has no flaw" {
  expect complaints(cells([each("*", "pro", "pro|free", "pro|pro")])) == ["none", "none"]
  expect complaint(Table { fields: [], rows: [] }) == "none"
}

test "a field needs choices, and they have to differ" {
  empty = Field { name: "size", choices: [] }
  expect complaint(Table { fields: [plan, empty], rows: [] }) == "size has no choices"
  repeated = Field { name: "size", choices: ["s", "m", "s"] }
  expect complaint(Table { fields: [repeated], rows: [] }) == `size lists the choice "s" twice`
}

test "there has to be one cell for each field" {
  expect complaints([])
    == ["rows[1] has 0 cells, but needs 1", "impossible[0] has 0 cells, but needs 1"]
  expect complaints(cells(["*", "*"]))[0] == "rows[1] has 2 cells, but needs 1"
}

test "a cell has to list some of its field's choices" {
  expect complaints([:one_of([])])
    == ["rows[1] lists no choice for plan", "impossible[0] lists no choice for plan"]
  expect complaints(cells(["free|Pro"])) == [
    `rows[1] has "Pro", which isn't a choice of plan`,
    `impossible[0] has "Pro", which isn't a choice of plan`,
  ]
}
