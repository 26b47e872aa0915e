// Condenses a long decision table into a few general rows.

pub module

must only panic explicitly

part steps, results, proofs/shrinker, proofs/ordered

import ./contradictions
import ./encoding
import ./flaws
import ./obstacles
import ./tables

pub type Field = tables.Field
pub type Cell = tables.Cell
pub type Row = tables.Row
pub type Table = tables.Table
pub type Flaw = flaws.Flaw
pub type Place = flaws.Place
pub type Contradiction = contradictions.Contradiction
pub type UnknownOutcome = obstacles.UnknownOutcome
pub type Obstacle = obstacles.Obstacle

// Reads a row's cells as a spreadsheet would spell them: "*" is anything, and "eu|uk" is either.
pub fn cells(texts: [Text]) -> List<Cell> {
  claim never panics

  tables.cells(texts)
}

// Fails if the table is written wrongly, or gives some possible input two outcomes.
pub fn check(table: Table) fails Flaw | Contradiction {
  claim succeeds == (table.is_well_formed() and table.is_consistent())
  claim (fails Flaw(_)) == not table.is_well_formed()
  claim if fails Flaw(found) { found.is_real(table) }
  claim if fails Contradiction(found) { found.is_real(table) and found.is_first(table) }
  claim terminates
  claim never panics except ["deep recursion"]

  _ = encode_checked(table)
}

pub data Shrunk {
  // The shorter table, with the same fields and impossible combinations as the original.
  table: Table,
  // For each new row, the positions of the original rows that decide an input that it decides.
  sources: List<List<Size>>,
  // For each new row, a possible input that it decides, and that would get another outcome or none
  // without it.
  examples: List<List<Text>>,
  // The positions of the original rows that decide no possible input, in ascending order.
  never_applying: List<Size> = [],
  // If an outcome was named for "otherwise", and the table doesn't end in it, this says why.
  why_no_otherwise: Obstacle? = none,
}

// What every call that shrinks promises of its result.
pub spec fn Shrunk.is_shrunk_from(self, original: Table) -> Bool {
  // Every input keeps its outcome or its lack of one.
  (every input: List<Text> { @table.outcome_of(input) == original.outcome_of(input) })
    and @table.fields == original.fields
    and @table.impossible == original.impossible
    // It has no more rows, and needs them all.
    and @table.rows.size <= original.rows.size
    and @has_no_spare_row()
    // It accounts for each original row.
    and @has_sources_in(original)
    and @lists_never_applying(original)
    // It can be checked or shrunk again.
    and @table.is_well_formed()
    and @table.is_consistent()
    and every row in @table.rows { tables.is_tidy(row.cells, original.fields) }
}

// The three calls open with the claims that they share, and then give their own. None of them can
// reach the clock or a source of chance, so the same table always gives the same result.

// Returns a table that treats every possible input the same, and has no row to spare. It's
// ordered if the original is.
pub fn shrink(table: Table) -> Shrunk fails Flaw | Contradiction uses nothing {
  claim succeeds == (table.is_well_formed() and table.is_consistent())
  claim (fails Flaw(_)) == not table.is_well_formed()
  claim if fails Flaw(found) { found.is_real(table) }
  claim if fails Contradiction(found) { found.is_real(table) and found.is_first(table) }
  claim if succeeds { result.is_shrunk_from(table) }
  claim terminates
  claim never panics except ["deep recursion"]

  // The result is of the same kind as the original, and none of its cells can be widened.
  claim if succeeds and table.is_ordered { result.table.is_ordered_and_widest(spares_last: false) }
  claim if succeeds and not table.is_ordered {
    not result.table.is_ordered
      and result.table.rows.size == shrink_plainly(encoding.encode(table)).size
      and result.table.is_grouped_like(table)
      and every row in result.table.rows { table.is_widest(row) }
  }

  if table.is_ordered { shrink_ordered(table) } else { plain_result(table, encode_checked(table)) }
}

// Does the same, but returns an ordered table even for a plain one, which is still refused if it
// has a contradiction.
pub fn shrink_ordered(table: Table) -> Shrunk fails Flaw | Contradiction uses nothing {
  claim succeeds == (table.is_well_formed() and table.is_consistent())
  claim (fails Flaw(_)) == not table.is_well_formed()
  claim if fails Flaw(found) { found.is_real(table) }
  claim if fails Contradiction(found) { found.is_real(table) and found.is_first(table) }
  claim if succeeds { result.is_shrunk_from(table) }
  claim terminates
  claim never panics except ["deep recursion"]

  // The result is ordered, and no longer than the plain one that `shrink` gives.
  claim if succeeds { result.table.is_ordered_and_widest(spares_last: false) }
  claim if succeeds and not table.is_ordered {
    result.table.rows.size <= shrink_plainly(encoding.encode(table)).size
  }

  encoded = encode_checked(table)
  start = starting_rules(encoded)
  ordered_result(table, encoded, shortest_rules(table, encoded, start))
}

// Does the same, and ends the result with a row that accepts anything and gives this outcome. Where
// that row would break another rule, it returns what `shrink_ordered` does, with the reason in
// `why_no_otherwise`.
// It's a call of its own so that programs that name no outcome have no new failure to handle.
pub fn shrink_with_otherwise(table: Table, outcome: Str) -> Shrunk
    fails Flaw | Contradiction | UnknownOutcome uses nothing {
  claim succeeds
    == (table.is_well_formed() and table.is_consistent() and table.has_row_for(outcome))
  claim (fails Flaw(_)) == not table.is_well_formed()
  claim if fails Flaw(found) { found.is_real(table) }
  claim if fails Contradiction(found) { found.is_real(table) and found.is_first(table) }
  claim if succeeds { result.is_shrunk_from(table) }
  claim terminates
  claim never panics except ["deep recursion"]

  // These are as in `shrink_ordered`, but a cell may stay narrow to spare the last row.
  claim if succeeds {
    result.table.is_ordered_and_widest(spares_last: result.why_no_otherwise is none)
  }

  claim if succeeds and not table.is_ordered {
    result.table.rows.size <= shrink_plainly(encoding.encode(table)).size
  }

  // A name that no row gives is only reported if nothing else is wrong.
  claim (fails Contradiction(_)) == (table.is_well_formed() and not table.is_consistent())
  claim if fails UnknownOutcome(found) { found.outcome == outcome }

  // The result ends in the name or has a true reason, and a table can always keep its own ending.
  claim if succeeds {
    (result.why_no_otherwise is none) == result.table.has_otherwise(outcome)
  }

  claim if succeeds and result.why_no_otherwise is some(why) { why.is_real(table, outcome) }
  claim if succeeds and table.has_own_otherwise(outcome) { result.why_no_otherwise is none }

  encoded = encode_checked(table)
  if not table.rows.any(row => row.outcome == outcome) { fail UnknownOutcome { outcome } }
  named_result(table, encoded, outcome)
}

// The claims are written in these terms, and in those of tables.stet.

// Whether each row decides its example, which would lose its outcome without it.
pub spec fn Shrunk.has_no_spare_row(self) -> Bool {
  @examples.size == @table.rows.size
    and every at, example in @examples { @table.needs_row(at, example) }
}

// Whether each row's sources are, in order, the original rows that decide an input that it decides.
pub spec fn Shrunk.has_sources_in(self, original: Table) -> Bool {
  @sources.size == @table.rows.size
    and every at, sources in @sources { are_sources_of(at, @table, sources, original) }
}

pub spec fn are_sources_of(at: Int, short: Table, sources: [Size], original: Table) -> Bool {
  are_positions(sources, original.rows.size) and every source in 0..original.rows.size {
    sources.has(source)
      == any input: List<Text> { short.decides(at, input) and original.decides(source, input) }
  }
}

// Whether `never_applying` has, in order, the original rows that decide no possible input.
pub spec fn Shrunk.lists_never_applying(self, original: Table) -> Bool {
  are_positions(@never_applying, original.rows.size) and every at in 0..original.rows.size {
    @never_applying.has(at) == every input: List<Text> { not original.decides(at, input) }
  }
}

// Whether the numbers ascend, and are positions in a list of this size.
pub spec fn are_positions(numbers: [Size], size: Int) -> Bool {
  (every number in numbers { number < size })
    and every next in 1..numbers.size { numbers[next - 1] < numbers[next] }
}
