fn shipping() -> Table {
  Table {
    fields: [
      Field { name: "plan", choices: ["free", "pro"] },
      Field { name: "region", choices: ["eu", "uk", "us"] },
    ],
    rows: [
      Row { cells: cells(["pro", "*"]), outcome: "express" },
      Row { cells: cells(["free", "eu|uk"]), outcome: "standard" },
    ],
    impossible: [cells(["pro", "uk"])],
  }
}

test "a cell is read and shown as a spreadsheet spells it" {
  expect cells(["*", "eu", "eu|uk"]) == [:anything, :one_of(["eu"]), :one_of(["eu", "uk"])]
  text = each("*", "eu", "eu|uk", " eu", "")
  expect "{Cell.parse(text)}" == text
}

test "only a lone star is anything, and nothing is trimmed or dropped" {
  expect cells([" *", "*|eu", "eu | uk", "eu|", "|", ""]) == [
    :one_of([" *"]),
    :one_of(["*", "eu"]),
    :one_of(["eu ", " uk"]),
    :one_of(["eu", ""]),
    :one_of(["", ""]),
    :one_of([""]),
  ]
}

test "a choice that has a bar in it is shown in quotes" {
  expect "{Cell.one_of(["eu|uk", "us"])}" == "'eu|uk'|us"
}

test "any text is read as a cell that's shown the same way" (text: Text) {
  cell = Cell.parse(text)
  expect "{cell}" == text
  expect (cell is :anything) == (text == "*")
  if cell is :one_of(choices) { expect choices.size == text.count("|") + 1 }
}

test "an input gets the outcome of the row that matches it" {
  expect shipping().outcome_of(["pro", "us"]) == "express"
  expect shipping().outcome_of(["free", "uk"]) == "standard"
  expect shipping().outcome_of(["free", "us"]) is none
}

test "an input that isn't possible has no outcome, even if a row matches it" {
  expect shipping().outcome_of(["pro", "uk"]) is none
  expect shipping().outcome_of(["pro", "mars"]) is none
  expect shipping().outcome_of(["pro"]) is none
  expect shipping().outcome_of(["pro", "us", "us"]) is none
}
