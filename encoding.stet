// Converts between a table's names and a cube's positions.

import bitset { BitSet }
import ./cubes { Cube, Point }
import ./tables { Cell, Field, Table }

// A table's rows and impossible combinations as cubes, in the same order.
pub data Encoded { rows: List<Cube>, impossible: List<Cube> }

// The table mustn't have a flaw.
pub fn encode(table: Table) -> Encoded {
  Encoded {
    rows: table.rows.map(row => cube_of(table.fields, row.cells)),
    impossible: table.impossible.map(pattern => cube_of(table.fields, pattern)),
  }
}

fn cube_of(fields: [Field], pattern: [Cell]) -> Cube {
  require pattern.size == fields.size

  Cube(List.filled_by(fields.size, at => positions_of(fields[at], pattern[at])))
}

fn positions_of(field: Field, cell: Cell) -> BitSet {
  var positions = BitSet.new()
  for at, choice in field.choices {
    if cell.accepts(choice) { positions.add(at) }
  }

  positions
}

pub fn input_of(fields: [Field], point: Point) -> List<Text> {
  require point.size == fields.size

  List.filled_by(fields.size, at => fields[at].choices[point[at]])
}
