// Condenses a long decision table into a few general rows.

pub module

import ./contradictions
import ./encoding
import ./flaws
import ./tables

pub type Field = tables.Field
pub type Cell = tables.Cell
pub type Row = tables.Row
pub type Table = tables.Table
pub type Flaw = flaws.Flaw
pub type Place = flaws.Place
pub type Contradiction = contradictions.Contradiction

// Reads a row's cells as a spreadsheet would spell them: "*" is anything, and "eu|uk" is either.
pub fn cells(texts: [Text]) -> List<Cell> { tables.cells(texts) }

// Fails if the table is written wrongly, or gives some possible input two outcomes.
pub fn check(table: Table) fails Flaw | Contradiction {
  flaws.check(table)
  contradictions.check(table, encoding.encode(table))
}
