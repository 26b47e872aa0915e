// Condenses a long decision table into a few general rows.

pub module

import ./contradictions
import ./encoding
import ./flaws
import ./outcomes
import ./tables

pub type Field = tables.Field
pub type Cell = tables.Cell
pub type Row = tables.Row
pub type Table = tables.Table
pub type Flaw = flaws.Flaw
pub type Place = flaws.Place
pub type Contradiction = contradictions.Contradiction

// Reads a row's cells as a spreadsheet would spell them: "*" is anything, and "eu|uk" is either.
pub fn cells(texts: [Text]) -> List<Cell> { tables.cells(texts) }

// Fails if the table is written wrongly, or gives some possible input two outcomes.
pub fn check(table: Table) fails Flaw | Contradiction {
  flaws.check(table)
  contradictions.check(table.fields, encoding.encode(table))
}

// The shorter table has the same fields and impossible combinations as the original. For each of
// its rows, `examples` has a possible input that no other row matches.
pub data Shrunk { table: Table, examples: List<List<Text>> }

// Returns a table that treats every possible input the same, and has no row to spare.
pub fn shrink(table: Table) -> Shrunk fails Flaw | Contradiction {
  flaws.check(table)
  encoded = encoding.encode(table)
  contradictions.check(table.fields, encoded)

  rules = outcomes.shrink_each(encoded.rules, encoded.impossible)
  rows = rules.map(rule => Row {
    cells: encoding.pattern_of(table.fields, rule.needed.cube),
    outcome: rule.outcome,
  })

  Shrunk {
    table: Table { fields: table.fields, rows, impossible: table.impossible },
    examples: rules.map(rule => encoding.input_of(table.fields, rule.needed.witness)),
  }
}
