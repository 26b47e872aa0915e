// What a table means, worked out by trying every input. It calls none of the package's code.

import shrinker { Cell, Field, Row, Table }

pub fn all_inputs(fields: [Field]) -> List<List<Text>> {
  var inputs: List<List<Text>> = [[]]
  for field in fields {
    inputs = inputs.flat_map(start => field.choices.map(choice => start + [choice]))
  }

  inputs
}

pub fn fits(pattern: [Cell], input: [Text]) -> Bool {
  for at, cell in pattern {
    if cell is :one_of(choices) and not choices.has(input[at]) { return false }
  }

  true
}

pub fn possible_inputs(table: Table) -> List<List<Text>> {
  all_inputs(table.fields).filter(input => not table.impossible.any(cells => fits(cells, input)))
}

// The outcomes of all the rows that match.
pub fn outcomes(rows: [Row], input: [Text]) -> Set<Text> {
  Set.of(rows.filter(row => fits(row.cells, input)).map(row => row.outcome))
}

// The positions of the rows that match one of the inputs.
pub fn rows_matching(rows: [Row], inputs: [List<Text>]) -> List<Size> {
  positions = List.filled_by(rows.size, at => Size(at))
  positions.filter(at => inputs.any(input => fits(rows[at].cells, input)))
}

// Whether the two rows give different outcomes to one of the inputs.
pub fn disagree(a: Row, b: Row, inputs: [List<Text>]) -> Bool {
  a.outcome != b.outcome and inputs.any(input => fits(a.cells, input) and fits(b.cells, input))
}

// Each pair of rows that contradict each other, as the later one's position and the earlier one's.
pub fn contradicting_pairs(table: Table) -> List<(Size, Size)> {
  inputs = possible_inputs(table)
  var pairs = List<(Size, Size)>()
  for later, a in table.rows {
    for earlier, b in table.rows {
      if earlier < later and disagree(a, b, inputs) { pairs.push((later, earlier)) }
    }
  }

  pairs
}

pub fn is_contradictory(table: Table) -> Bool {
  possible_inputs(table).any(input => outcomes(table.rows, input).size > 1)
}

// What new rows are sorted by: the first row with their outcome, and their choices' positions.
pub fn place_in_order(table: Table, row: Row) -> (Size, List<List<Size>>) {
  first = table.rows.find_where(other => other.outcome == row.outcome) else panic("a new outcome")
  var lists = List<List<Size>>()
  for at, field in table.fields {
    positions = List.filled_by(field.choices.size, n => Size(n))
    lists.push(positions.filter(n => fits([row.cells[at]], [field.choices[n]])))
  }

  (first, lists)
}

// The positions of the rows that decide a possible input.
pub fn deciders(table: Table, input: [Text]) -> List<Size> {
  matching = rows_matching(table.rows, [copy input])
  if table.is_ordered { copy matching.first_items(1) } else { matching }
}

// What a possible input gets from rows that are read in order.
pub fn first_outcome(rows: [Row], input: [Text]) -> Text? {
  rows.first_where(row => fits(row.cells, input))?.outcome
}
