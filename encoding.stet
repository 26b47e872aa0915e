// Converts between a table's names and a cube's positions.

import bitset { BitSet }
import ./cubes { Cube, Point }
import ./tables { Cell, Field, Table }

pub data Rule { cube: Cube, outcome: Text }

// A table's rows and impossible combinations as cubes, in the same order.
pub data Encoded { rules: List<Rule>, impossible: List<Cube> }

// The table mustn't have a flaw.
pub fn encode(table: Table) -> Encoded {
  Encoded {
    rules: table.rows.map(row => Rule {
      cube: cube_of(table.fields, row.cells),
      outcome: row.outcome,
    }),
    impossible: table.impossible.map(pattern => cube_of(table.fields, pattern)),
  }
}

fn cube_of(fields: [Field], pattern: [Cell]) -> Cube {
  require pattern.size == fields.size

  Cube(List.filled_by(fields.size, at => positions_of(fields[at], pattern[at])))
}

fn positions_of(field: Field, cell: Cell) -> BitSet {
  var positions = BitSet.new()
  for at, choice in field.choices {
    if cell.accepts(choice) { positions.add(at) }
  }

  positions
}

// A cell lists its choices in the field's order, or is `:anything` if it has them all.
pub fn pattern_of(fields: [Field], cube: Cube) -> List<Cell> {
  require cube.width() == fields.size

  List.filled_by(fields.size, at => cell_of(fields[at], cube.choices(at)))
}

fn cell_of(field: Field, positions: BitSet) -> Cell {
  var choices = List<Text>()
  for at, choice in field.choices {
    if positions.has(at) { choices.push(choice) }
  }

  if choices.size == field.choices.size { :anything } else { :one_of(choices) }
}

pub fn input_of(fields: [Field], point: Point) -> List<Text> {
  require point.size == fields.size

  List.filled_by(fields.size, at => fields[at].choices[point[at]])
}
