// Condenses a long decision table into a few general rows.

pub module

import ./tables

pub type Field = tables.Field
pub type Cell = tables.Cell
pub type Row = tables.Row
pub type Table = tables.Table

// Reads a row's cells as a spreadsheet would spell them: "*" is anything, and "eu|uk" is either.
pub fn cells(texts: [Text]) -> List<Cell> { tables.cells(texts) }
