// Short ways to write a table down, and to read a result back.

import shrinker { Cell, Field, Row, Shrunk, Table, cells }
import ./model { all_inputs, first_outcome, possible_inputs }

// Fields named f0, f1 and so on, whose choices are "0", "1" and so on.
pub fn numbered_fields(sizes: [Size]) -> List<Field> {
  List.filled_by(sizes.size, at => {
    Field { name: "f{at}", choices: List.filled_by(sizes[at], n => "{n}") }
  })
}

pub fn only(choice: Int) -> Cell { :one_of(["{choice}"]) }

pub fn all_but(size: Size, is_left_out: fn(Int) -> Bool) -> Cell {
  :one_of(List.filled_by(size, n => n).filter(n => not is_left_out(n)).map(n => "{n}"))
}

// Reads cells such as "0 * 1|2".
pub fn pattern(text: Str) -> List<Cell> { cells(text.words().map(word => copy word)) }

// Reads rows such as "0 * 1|2 = yes".
pub fn table_of(sizes: [Size], rows: [Text], impossible: [Text] = []) -> Table {
  Table {
    fields: numbered_fields(sizes),
    rows: rows.map(text => {
      (before, after) = text.cut('=')
      Row { cells: pattern(before), outcome: (after else panic("no outcome")).trim() }
    }),
    impossible: impossible.map(text => pattern(text)),
  }
}

pub fn as_ordered(table: Table) -> Table { Table { ..table, is_ordered: true } }

pub fn row_for_anything(table: Table, outcome: Str) -> Row {
  Row { cells: table.fields.map(_ => Cell.anything), outcome }
}

pub fn ending_in(outcome: Str, take table: Table) -> Table {
  table.rows.push(row_for_anything(table, outcome))
  table
}

// A table that has a row for each input that `decide` gives an outcome, as a spreadsheet would.
pub fn spelled_out(sizes: [Size], decide: fn([Text]) -> Text?) -> Table {
  fields = numbered_fields(sizes)
  rows =
    all_inputs(fields).filter_map(input => Row { cells: cells(input), outcome: try decide(input) })
  Table { fields, rows }
}

// A plain table with a row for each possible input that an ordered one gives an outcome.
pub fn spelled_out_from(policy: Table) -> Table {
  rows = possible_inputs(policy).filter_map(input => Row {
    cells: input.map(choice => Cell.one_of([choice])),
    outcome: try first_outcome(policy.rows, input),
  })

  Table { fields: policy.fields, rows, impossible: policy.impossible }
}

// Spells rows as `table_of` reads them.
pub fn spell(rows: [Row]) -> List<Text> {
  rows.map(row => "{row.cells.map(cell => "{cell}").join(" ")} = {row.outcome}")
}

pub fn with_sources(shrunk: Shrunk) -> List<Text> {
  rows = spell(shrunk.table.rows)
  List.filled_by(rows.size, at => "{rows[at]} from {shrunk.sources[at]}")
}
