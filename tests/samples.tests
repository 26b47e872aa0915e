// Tables for the tests to work on.

import random { Rng }
import shrinker { Cell, Field, Row, Table, cells }
import ./model { all_inputs, is_contradictory }

// Fields named f0, f1 and so on, whose choices are "0", "1" and so on.
pub fn numbered_fields(sizes: [Size]) -> List<Field> {
  List.filled_by(sizes.size, at => {
    Field { name: "f{at}", choices: List.filled_by(sizes[at], n => "{n}") }
  })
}

// Reads cells such as "0 * 1|2".
pub fn pattern(text: Str) -> List<Cell> { cells(text.words().map(word => copy word)) }

// Reads rows such as "0 * 1|2 = yes".
pub fn table_of(sizes: [Size], rows: [Text], impossible: [Text] = []) -> Table {
  Table {
    fields: numbered_fields(sizes),
    rows: rows.map(text => {
      (before, after) = text.cut('=')
      Row { cells: pattern(before), outcome: (after else panic("no outcome")).trim() }
    }),
    impossible: impossible.map(text => pattern(text)),
  }
}

// `wideness` is the chance that a cell isn't just one choice.
pub fn random_pattern(edit rng: Rng, fields: [Field], wideness: F64) -> List<Cell> {
  fields.map(field => {
    if not rng.chance(wideness) { return Cell.one_of(rng.sample(field.choices, 1)) }
    if rng.chance(0.5) { return Cell.anything }
    Cell.one_of(rng.sample(field.choices, Size(rng.between(1, field.choices.size))))
  })
}

// A table of up to five fields, whose rows may overlap and may contradict each other.
pub fn random_table(seed: Int, max_rows: Size) -> Table {
  var rng = random.new(seed)
  fields = numbered_fields(List.filled_by(rng.between(0, 5), _ => Size(rng.between(1, 4))))
  wideness = rng.float() * 0.7
  outcome_count = rng.between(1, 3)
  rows = List.filled_by(rng.between(0, max_rows), _ => {
    Row {
      cells: random_pattern(edit rng, fields, wideness),
      outcome: "o{rng.below(outcome_count)}",
    }
  })

  impossible = List.filled_by(rng.between(0, 4), _ => random_pattern(edit rng, fields, 0.5))
  Table { fields, rows, impossible }
}

// The same, without the rows that contradict earlier ones.
pub fn consistent_table(seed: Int, max_rows: Size) -> Table {
  var table = random_table(seed, max_rows)
  for row in replace(edit table.rows, []) {
    table.rows.push(row)
    if is_contradictory(table) { _ = table.rows.pop() }
  }

  table
}

// Spells rows as `table_of` reads them.
pub fn spell(rows: [Row]) -> List<Text> {
  rows.map(row => "{row.cells.map(cell => "{cell}").join(" ")} = {row.outcome}")
}

// A table that has a row for each input that `decide` gives an outcome, as a spreadsheet would.
pub fn spelled_out(sizes: [Size], decide: fn([Text]) -> Text?) -> Table {
  fields = numbered_fields(sizes)
  rows =
    all_inputs(fields).filter_map(input => Row { cells: cells(input), outcome: try decide(input) })
  Table { fields, rows }
}

// A spelled-out table with no pattern to its outcomes, and with some inputs missing or impossible.
pub fn noisy_table(seed: Int, sizes: [Size]) -> Table {
  var rng = random.new(seed)
  var table = spelled_out(sizes, _ => match rng.below(10) {
    0 => none
    1..=3 => "rare"
    else => "common"
  })

  table.impossible =
    List.filled_by(rng.between(0, 3), _ => random_pattern(edit rng, table.fields, 0.5))
  table
}
