// What's printed for a cell mustn't be taken for another cell, by a person or by `cells`.

import shrinker { Cell, Field, Flaw, Row, Table, cells, check, shrink }
import ./support/builders { spell }
import ./support/drawn { odd_names }

// Every cell that `shrink` could return for a field with the odd names as its choices.
fn odd_cells() -> List<Cell> {
  var subsets: List<List<Text>> = [[]]
  for name in odd_names { subsets.append(subsets.map(subset => subset + [name])) }
  subsets[1..].map(subset => if subset == odd_names { Cell.anything } else { Cell.one_of(subset) })
}

test "different cells are printed differently" {
  all = odd_cells()
  expect Set.of(all.map(cell => "{cell}")).size == all.size
}

test "a printed cell is read back as itself, or else refused" {
  for cell in odd_cells() {
    row = Row { cells: cells(["{cell}"]), outcome: "yes" }
    if row.cells == [cell] { continue }
    table = Table { fields: [Field { name: "odd", choices: odd_names }], rows: [row] }
    expect check(table) fails Flaw.unknown_choice(..)
  }
}

test "a row for the choice * isn't printed like a row for any choice" {
  table = Table {
    fields: [Field { name: "rating", choices: ["*", "**", "***"] }],
    rows: [Row { cells: [:one_of(["*"])], outcome: "refund" }],
  }

  expect spell(shrink(table).table.rows) == ["'*' = refund"]
}
