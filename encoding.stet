// Converts between a table's names and a cube's positions.

import bitset { BitSet }
import ./cubes { Cube, Point, covers, have_field_count }
import ./merging { merge_long_fields }
import ./tables { Cell, Field, Table, is_tidy, matches, suits }

pub data Rule { cube: Cube, outcome: Text }

// A table's rows as cubes, in the same order, and cubes that have its impossible inputs.
pub data Encoded { rules: List<Rule>, impossible: List<Cube>, is_ordered: Bool }

// The position of each of a field's choices, of which there may be too many to search the list.
type Index = Map<Text, Size>

pub fn encode(table: Table) -> Encoded {
  proved require table.is_well_formed()
  claim encodes(result, table)

  indexes = table.fields.map(field => index_of(field))
  impossible = table.impossible.map(pattern => cube_of(table.fields, indexes, pattern))
  Encoded {
    rules: table.rows.map(row => Rule {
      cube: cube_of(table.fields, indexes, row.cells),
      outcome: row.outcome,
    }),
    impossible: merge_long_fields(table.fields, impossible),
    is_ordered: table.is_ordered,
  }
}

// Returns the cube of a row that accepts anything.
pub fn whole_cube(fields: [Field]) -> Cube {
  claim is_whole(result, fields)

  Cube(fields.map(field => BitSet.new().complement(field.choices.size)))
}

fn index_of(field: Field) -> Index {
  proved require field.is_well_formed()
  claim is_index_of(result, field)

  var index = Map<Text, Size>()
  for at, choice in field.choices { index[choice] = at }
  index
}

fn cube_of(fields: [Field], indexes: [Index], pattern: [Cell]) -> Cube {
  proved require suits(pattern, fields) and indexes.size == fields.size
  proved require every at, field in fields { is_index_of(indexes[at], field) }
  claim result.field_count() == fields.size
  claim mirrors(fields, result, pattern)
  claim every point: Point {
    if result.has(point) { is_in_range(fields, point) }
  }

  Cube(List.filled_by(fields.size, at => positions_of(fields[at], indexes[at], pattern[at])))
}

fn positions_of(field: Field, index: Index, cell: Cell) -> BitSet {
  proved require is_index_of(index, field)
  proved require if cell is :one_of(listed) {
    every choice in listed { field.choices.has(choice) }
  }

  claim every at: Size {
    result.has(at) == (at < field.choices.size and cell.accepts(field.choices[at]))
  }

  var positions = BitSet.new()
  match cell {
    :anything => for at in 0..field.choices.size { positions.add(at) }
    :one_of(listed) => for done, choice in listed {
      invariant every at: Size {
        positions.has(at) == (at < field.choices.size and listed[..done].has(field.choices[at]))
      }

      positions.add(index.get(choice) else never)
    }
  }

  positions
}

// A cell lists its choices in the field's order, or is `:anything` if it has them all.
pub fn pattern_of(fields: [Field], cube: Cube) -> List<Cell> {
  require cube.field_count() == fields.size
  proved require every field in fields { field.is_well_formed() }
  claim mirrors(fields, cube, result)
  claim lists_the_same(fields, cube, result)
  claim is_tidy(result, fields)
  claim every point: Point {
    if cube.has(point) and is_in_range(fields, point) { suits(result, fields) }
  }

  List.filled_by(fields.size, at => cell_of(fields[at], cube.choices(at)))
}

fn cell_of(field: Field, positions: BitSet) -> Cell {
  proved require field.is_well_formed()
  claim every at, choice in field.choices { result.accepts(choice) == positions.has(at) }
  claim result.is_tidy(field)
  claim if result is :one_of(listed) {
    every choice in listed { field.choices.has(choice) }
  }

  var choices = List<Text>()
  for at, choice in field.choices {
    invariant choices == field.choices[..at].filter(one => is_picked(field, positions, one))

    if positions.has(at) { choices.push(choice) }
  }

  if choices.size == field.choices.size { :anything } else { :one_of(choices) }
}

spec fn is_picked(field: Field, positions: BitSet, choice: Str) -> Bool {
  any at in 0..field.choices.size { positions.has(at) and field.choices[at] == choice }
}

pub fn input_of(fields: [Field], point: Point) -> List<Text> {
  require point.size == fields.size
  proved require is_in_range(fields, point)
  claim spells(fields, point, result)

  List.filled_by(fields.size, at => fields[at].choices[point[at]])
}

// The claims are written in these terms.

spec fn is_index_of(index: Index, field: Field) -> Bool {
  every at, choice in field.choices { index.get(choice) == at }
}

pub spec fn is_in_range(fields: [Field], point: [Size]) -> Bool {
  point.size == fields.size and every at, field in fields { point[at] < field.choices.size }
}

pub spec fn is_whole(cube: Cube, fields: [Field]) -> Bool {
  cube.field_count() == fields.size and every at, field in fields {
    every n: Size { cube.allows(at, n) == (n < field.choices.size) }
  }
}

// Whether the input has the names of the point's choices.
pub spec fn spells(fields: [Field], point: [Size], input: [Text]) -> Bool {
  is_in_range(fields, point)
    and input.size == fields.size
    and every at, field in fields { field.choices[point[at]] == input[at] }
}

// Whether the cube has just the points whose inputs the pattern matches.
pub spec fn mirrors(fields: [Field], cube: Cube, pattern: [Cell]) -> Bool {
  every point: Point {
    every input: List<Text> {
      if spells(fields, point, input) { cube.has(point) == matches(pattern, input) }
    }
  }
}

// Whether the cube and the pattern have the same choices for each field.
pub spec fn lists_the_same(fields: [Field], cube: Cube, pattern: [Cell]) -> Bool {
  pattern.size == fields.size == cube.field_count() and every at, field in fields {
    every n, choice in field.choices { pattern[at].accepts(choice) == cube.allows(at, n) }
  }
}

pub spec fn encodes(encoded: Encoded, table: Table) -> Bool {
  encoded.rules.size == table.rows.size
    and encoded.is_ordered == table.is_ordered
    and have_field_count(encoded.impossible, table.fields.size)
    and (every point: Point {
      if covers(encoded.impossible, point) { is_in_range(table.fields, point) }
    })
    and (every at, rule in encoded.rules {
      rule.outcome == table.rows[at].outcome
        and rule.cube.field_count() == table.fields.size
        and mirrors(table.fields, rule.cube, table.rows[at].cells)
        and every point: Point {
          if rule.cube.has(point) { is_in_range(table.fields, point) }
        }
    })
    and every point: Point {
      every input: List<Text> {
        if spells(table.fields, point, input) {
          table.is_possible(input) == not covers(encoded.impossible, point)
        }
      }
    }
}

pub spec fn Encoded.decides(self, at: Int, point: [Size]) -> Bool {
  0 <= at < @rules.size
    and @rules[at].cube.has(point)
    and (not @is_ordered or every earlier in 0..at { not @rules[earlier].cube.has(point) })
}

pub spec fn Encoded.is_consistent(self) -> Bool {
  @is_ordered or every second, later in @rules {
    every first in 0..second {
      @rules[first].outcome == later.outcome or every point: Point {
        if @rules[first].cube.has(point) and later.cube.has(point) { covers(@impossible, point) }
      }
    }
  }
}

// Every possible input has a point, so what holds of all points holds of all such inputs.
pub proof fn has_point(table: Table, input: List<Text>) {
  require table.is_possible(input)
  claim any point: Point { spells(table.fields, point, input) }

  prove spells(table.fields, point_of(table.fields, input), input)
}

spec fn point_of(fields: [Field], input: [Text]) -> [Size] {
  require input.size == fields.size

  range_list(0, fields.size).map(at => fields[at].choices.find(input[at]) else 0)
}

pub proof fn has_input(fields: [Field], point: Point) {
  require is_in_range(fields, point)
  claim any input: List<Text> { spells(fields, point, input) }

  prove spells(fields, point, range_list(0, fields.size).map(at => fields[at].choices[point[at]]))
}
