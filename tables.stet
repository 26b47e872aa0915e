// Decision tables as their users write them, and what they mean.

// One column of a table, and every value that it can have.
pub data Field { name: Text, choices: List<Text> }

// What a row asks of one field.
pub type Cell = anything | one_of(List<Text>)

// A row has one cell for each field, and matches an input if all of its cells accept it.
pub data Row { cells: List<Cell>, outcome: Text }

pub data Table {
  fields: List<Field>,
  rows: List<Row>,
  // Each of these has one cell for each field, and matches inputs that can never occur.
  impossible: List<List<Cell>> = [],
  // In an ordered table, the first row that matches a possible input decides it. In a plain one,
  // every row that matches does, so they have to agree and their order means nothing.
  is_ordered: Bool = false,
}

// Reads a cell as a spreadsheet would spell it: "*" is anything, and "eu|uk" is either choice.
// Nothing is trimmed. For a choice that is "*" or has a "|" in it, write `:one_of` yourself.
pub fn Cell.parse(text: Str) -> Cell {
  if text == "*" { :anything } else { :one_of(text.split('|').map(choice => copy choice)) }
}

// Reads each text with `Cell.parse`.
pub fn cells(texts: [Text]) -> List<Cell> { texts.map(text => Cell.parse(text)) }

// A choice that would be read as anything, or as several choices, is put in quotes. They're single
// ones, since a CSV reader would take double ones off again.
Cell is Shown {
  fn text(self) -> Text {
    match self {
      :anything => "*"
      :one_of(choices) if choices == ["*"] => "'*'"
      :one_of(choices) =>
        choices.map(choice => if choice.has('|') { "'{choice}'" } else { copy choice }).join("|")
    }
  }
}

pub fn Cell.accepts(self, choice: Str) -> Bool {
  claim result
    == (self is :anything or self is :one_of(listed) and any one in listed { one == choice })

  match self {
    :anything => true
    :one_of(choices) => choices.has(choice)
  }
}

// Whether each cell accepts the input's choice for its field.
pub fn matches(pattern: [Cell], input: [Text]) -> Bool {
  claim result == not rules_out(pattern, input)

  pattern.size == input.size and every at in 0..input.size { pattern[at].accepts(input[at]) }
}

// Whether the input has one of each field's choices, and isn't declared impossible.
pub fn Table.is_possible(self, input: [Text]) -> Bool {
  claim result == @can_occur(input)
  claim never panics

  input.size == @fields.size
    and every at in 0..input.size { @fields[at].choices.has(input[at]) }
    and not @impossible.any(pattern => matches(pattern, input))
}

// Returns the outcome of the first row that matches, or none if there's no such row or the input
// isn't possible.
pub fn Table.outcome_of(self, input: [Text]) -> Text? {
  claim (result is none)
    == (not @can_occur(input) or every row in @rows { rules_out(row.cells, input) })
  claim every at, row in @rows {
    if @can_occur(input)
        and not rules_out(row.cells, input)
        and every earlier in 0..at { rules_out(@rows[earlier].cells, input) } {
      result == row.outcome
    }
  }

  claim never panics

  if not @is_possible(input) { return none }
  @rows.first_where(row => matches(row.cells, input))?.outcome
}

// The claims are written in these terms.

// This and `can_occur` say what the lookups mean without calling them, so that a slip in a lookup
// can't also change the claims that are stated by it.
pub spec fn rules_out(pattern: [Cell], input: [Text]) -> Bool {
  pattern.size != input.size or any at in 0..input.size {
    pattern[at] is :one_of(listed) and every one in listed { one != input[at] }
  }
}

pub spec fn Table.can_occur(self, input: [Text]) -> Bool {
  input.size == @fields.size
    and (every at, field in @fields {
      any choice in field.choices { choice == input[at] }
    })
    and every pattern in @impossible { rules_out(pattern, input) }
}

pub spec fn Table.is_well_formed(self) -> Bool {
  (every field in @fields { field.is_well_formed() })
    and (every row in @rows { suits(row.cells, @fields) })
    and every pattern in @impossible { suits(pattern, @fields) }
}

pub spec fn Field.is_well_formed(self) -> Bool {
  @choices.size > 0 and every at, choice in @choices {
    every earlier in 0..at { @choices[earlier] != choice }
  }
}

pub spec fn suits(pattern: [Cell], fields: [Field]) -> Bool {
  pattern.size == fields.size and every at, cell in pattern {
    if cell is :one_of(choices) {
      choices.size > 0 and every choice in choices { fields[at].choices.has(choice) }
    }
  }
}

// Whether each cell is `:anything` if it has all of its field's choices, and otherwise lists them
// once each, in the field's order.
pub spec fn is_tidy(pattern: [Cell], fields: [Field]) -> Bool {
  pattern.size == fields.size and every at, cell in pattern { cell.is_tidy(fields[at]) }
}

pub spec fn Cell.is_tidy(self, field: Field) -> Bool {
  if self is :one_of(listed) {
    listed.size < field.choices.size and listed == field.choices.filter(one => listed.has(one))
  }
}

// Whether the input is possible, and the row at this position is one that decides it.
pub spec fn Table.decides(self, at: Int, input: [Text]) -> Bool {
  0 <= at < @rows.size
    and @is_possible(input)
    and matches(@rows[at].cells, input)
    and (not @is_ordered or @passes_rows_before(at, input))
}

pub spec fn Table.passes_rows_before(self, end: Int, input: [Text]) -> Bool {
  every at, row in @rows { at >= end or not matches(row.cells, input) }
}

// Whether both rows match the input, and it's possible.
pub spec fn Table.overlap_at(self, a: Row, b: Row, input: [Text]) -> Bool {
  @is_possible(input) and matches(a.cells, input) and matches(b.cells, input)
}

// Whether the rows have the same outcome, or no possible input in common.
pub spec fn Table.are_compatible(self, a: Row, b: Row) -> Bool {
  a.outcome == b.outcome or every input: List<Text> { not @overlap_at(a, b, input) }
}

// Whether no possible input has two outcomes.
pub spec fn Table.is_consistent(self) -> Bool {
  @is_ordered or every input: List<Text> {
    every a in @rows {
      every b in @rows {
        if @overlap_at(a, b, input) { a.outcome == b.outcome }
      }
    }
  }
}

// Whether each choice that a cell lacks would make its row match a possible input that has another
// outcome, or none.
pub spec fn Table.is_widest(self, row: Row) -> Bool {
  every at, field in @fields {
    every choice in field.choices {
      row.cells.get(at) is some(cell) and cell.accepts(choice) or any input: List<Text> {
        @is_possible(input)
          and input[at] == choice
          and matches_apart_from(at, row.cells, input)
          and @outcome_of(input) != row.outcome
      }
    }
  }
}

// The same for a row of an ordered table, where an input only counts if no earlier row takes it.
// With `spares_last`, a cell may also lack a choice that would leave the last row nothing to
// decide.
pub spec fn Table.is_widest_in_order(self, position: Int, spares_last: Bool) -> Bool {
  @rows.get(position) is some(row) and every at, field in @fields {
    every choice in field.choices {
      row.cells.get(at) is some(cell) and cell.accepts(choice)
        or spares_last and @would_hide_last_row(row, at, choice)
        or any input: List<Text> {
          @is_possible(input)
            and input[at] == choice
            and matches_apart_from(at, row.cells, input)
            and @passes_rows_before(position, input)
            and @outcome_of(input) != row.outcome
        }
    }
  }
}

pub spec fn Table.is_ordered_and_widest(self, spares_last: Bool) -> Bool {
  @is_ordered and every at in 0..@rows.size { @is_widest_in_order(at, spares_last) }
}

// Whether this choice for this field would make the row match every input that the last decides.
pub spec fn Table.would_hide_last_row(self, row: Row, at: Size, choice: Str) -> Bool {
  at < @fields.size and every input: List<Text> {
    if @decides(@rows.size - 1, input) {
      input[at] == choice and matches_apart_from(at, row.cells, input)
    }
  }
}

// Whether the row at this position decides the input, which would get another outcome or none
// without it. In a plain table, that means that no other row matches.
pub spec fn Table.needs_row(self, at: Int, input: [Text]) -> Bool {
  @decides(at, input) and every other, row in @rows {
    if other != at and matches(row.cells, input) {
      @is_ordered
        and (row.outcome != @rows[at].outcome
          or any between in at + 1..other { matches(@rows[between].cells, input) })
    }
  }
}

pub spec fn Table.decides_everything(self) -> Bool {
  every input: List<Text> { not @is_possible(input) or @outcome_of(input) is not none }
}

pub spec fn Table.ever_gives(self, outcome: Str) -> Bool {
  any input: List<Text> { @outcome_of(input) == outcome }
}

pub spec fn Table.has_row_for(self, outcome: Str) -> Bool {
  any row in @rows { row.outcome == outcome }
}

// Whether the last row accepts anything, and gives this outcome.
pub spec fn Table.has_otherwise(self, outcome: Str) -> Bool {
  @rows.size > 0
    and @rows[@rows.size - 1].outcome == outcome
    and every cell in @rows[@rows.size - 1].cells { cell is :anything }
}

pub spec fn Table.last_row_applies(self) -> Bool {
  any input: List<Text> { @decides(@rows.size - 1, input) }
}

// Whether the table is ordered, and ends in an "otherwise" with this outcome that decides
// something.
pub spec fn Table.has_own_otherwise(self, outcome: Str) -> Bool {
  @is_ordered and @has_otherwise(outcome) and @last_row_applies()
}

pub spec fn matches_apart_from(free: Size, pattern: [Cell], input: [Text]) -> Bool {
  pattern.size == input.size
    and every at in 0..input.size { at == free or pattern[at].accepts(input[at]) }
}

// Whether the rows are grouped by outcome, in the order that the original first has those.
pub spec fn Table.is_grouped_like(self, original: Table) -> Bool {
  every at, later in @rows {
    every earlier in 0..at {
      @rows[earlier].outcome == later.outcome
        or original.lists_first(@rows[earlier].outcome, later.outcome)
    }
  }
}

// Whether some row has the outcome `a` before any has `b`.
pub spec fn Table.lists_first(self, a: Str, b: Str) -> Bool {
  any at in 0..@rows.size {
    @rows[at].outcome == a and every earlier in 0..at + 1 { @rows[earlier].outcome != b }
  }
}
