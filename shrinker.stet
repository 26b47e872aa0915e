// Condenses a long decision table into a few general rows.

pub module

must only panic explicitly

part ordered/steps, proofs/shrinker, proofs/ordered

import bitset { BitSet }
import ./contradictions
import ./encoding
import ./flaws
import ./obstacles
import ./ordered/meaning
import ./ordered/minimizing { is_ending_of, minimize_in_order, minimize_with_otherwise }
import ./ordered/mismatches { taken_before }
import ./ordered/pruning { find_witness }
import ./outcomes
import ./tables

pub type Field = tables.Field
pub type Cell = tables.Cell
pub type Row = tables.Row
pub type Table = tables.Table
pub type Flaw = flaws.Flaw
pub type Place = flaws.Place
pub type Contradiction = contradictions.Contradiction
pub type UnknownOutcome = obstacles.UnknownOutcome
pub type Obstacle = obstacles.Obstacle

// Reads a row's cells as a spreadsheet would spell them: "*" is anything, and "eu|uk" is either.
pub fn cells(texts: [Text]) -> List<Cell> {
  claim never panics

  tables.cells(texts)
}

// Fails if the table is written wrongly, or gives some possible input two outcomes.
pub fn check(table: Table) fails Flaw | Contradiction {
  claim succeeds == (table.is_well_formed() and table.is_consistent())
  claim (fails Flaw(_)) == not table.is_well_formed()
  claim if fails Flaw(found) { found.is_real(table) }
  claim if fails Contradiction(found) { found.is_real(table) and found.is_first(table) }
  claim terminates
  claim never panics except ["deep recursion"]

  _ = encode_checked(table)
}

fn encode_checked(table: Table) -> Encoded {
  claim succeeds == (table.is_well_formed() and table.is_consistent())
  claim (fails Flaw(_)) == not table.is_well_formed()
  claim if fails Flaw(found) { found.is_real(table) }
  claim if fails Contradiction(found) { found.is_real(table) and found.is_first(table) }
  claim if succeeds { encoding.encodes(result, table) and result.is_consistent() }
  claim if succeeds { identical(result, encoding.encode(table)) }

  flaws.check(table)
  encoded = encoding.encode(table)
  if not table.is_ordered { contradictions.check(table, encoded) }
  prove every input: List<Text> {
    if table.is_possible(input) {
      any point: List<Size> { encoding.spells(table.fields, point, input) }
    }
  } by {
    encoding.has_point(table, input)
  }

  encoded
}

pub data Shrunk {
  // The shorter table, with the same fields and impossible combinations as the original.
  table: Table,
  // For each new row, the positions of the original rows that decide an input that it decides.
  sources: List<List<Size>>,
  // For each new row, a possible input that it decides, and that would get another outcome or none
  // without it.
  examples: List<List<Text>>,
  // The positions of the original rows that decide no possible input, in ascending order.
  never_applying: List<Size> = [],
  // If an outcome was named for "otherwise", and the table doesn't end in it, this says why.
  why_no_otherwise: Obstacle? = none,
}

// Returns a table that treats every possible input the same, and has no row to spare. It's
// ordered if the original is.
// It can't reach the clock or a source of chance, so the same table always gives the same result.
pub fn shrink(table: Table) -> Shrunk fails Flaw | Contradiction uses nothing {
  claim succeeds == (table.is_well_formed() and table.is_consistent())
  claim (fails Flaw(_)) == not table.is_well_formed()
  claim if fails Flaw(found) { found.is_real(table) }
  claim if fails Contradiction(found) { found.is_real(table) and found.is_first(table) }

  // Every input keeps its outcome or its lack of one. In a plain result, that's so whichever of the
  // new rows is read first.
  claim if succeeds {
    result.table.is_consistent()
      and every input: List<Text> { result.table.outcome_of(input) == table.outcome_of(input) }
  }

  claim if succeeds {
    result.table.fields == table.fields and result.table.impossible == table.impossible
  }

  claim if succeeds { result.table.is_ordered == table.is_ordered }

  // With its consistency, this means that the result can be checked or shrunk again.
  claim if succeeds { result.table.is_well_formed() }
  claim if succeeds {
    every row in result.table.rows { tables.is_tidy(row.cells, table.fields) }
  }

  claim if succeeds { result.table.rows.size <= table.rows.size }
  claim if succeeds and not table.is_ordered {
    result.table.rows.size == shrink_plainly(encoding.encode(table)).size
  }

  claim if succeeds { result.has_no_spare_row() }
  claim if succeeds and not table.is_ordered {
    every row in result.table.rows { table.is_widest(row) }
  }

  claim if succeeds and table.is_ordered {
    every at in 0..result.table.rows.size {
      result.table.is_widest_in_order(at, spares_last: false)
    }
  }

  claim if succeeds {
    result.has_sources_in(table) and result.lists_never_applying(table)
  }

  claim if succeeds and not table.is_ordered { result.table.is_grouped_like(table) }
  claim terminates
  claim never panics except ["deep recursion"]

  if table.is_ordered { return shrink_ordered(table) }

  encoded = encode_checked(table)
  rules = shrink_plainly(encoded)
  proof witnesses_are_in_range(table, encoded, rules)
  rows = rules.map(rule => Row {
    cells: encoding.pattern_of(table.fields, rule.needed.cube),
    outcome: rule.outcome,
  })

  sources = rules.map(rule => outcomes.sources_of(rule.needed.cube, encoded.impossible, encoded))
  shrunk = Shrunk {
    table: Table { fields: table.fields, rows, impossible: table.impossible },
    sources,
    examples: rules.map(rule => encoding.input_of(table.fields, rule.needed.witness)),
    never_applying: rows_behind_none(sources, table.rows.size),
  }

  proof decoding_keeps_the_rules(table, encoded, rules, shrunk)
  proof unlisted_rows_never_apply(table, shrunk)
  proof decoding_keeps_the_groups(table, encoded, rules, shrunk.table)
  prove every at, row in shrunk.table.rows { table.is_widest(row) } by {
    decoding_keeps_it_widest(table, encoded, rules[at], row)
  }

  shrunk
}

// Does the same, but returns an ordered table even for a plain one, which is still refused if it
// has a contradiction.
pub fn shrink_ordered(table: Table) -> Shrunk fails Flaw | Contradiction uses nothing {
  claim succeeds == (table.is_well_formed() and table.is_consistent())
  claim (fails Flaw(_)) == not table.is_well_formed()
  claim if fails Flaw(found) { found.is_real(table) }
  claim if fails Contradiction(found) { found.is_real(table) and found.is_first(table) }
  claim if succeeds {
    result.table.is_ordered
      and every input: List<Text> { result.table.outcome_of(input) == table.outcome_of(input) }
  }

  claim if succeeds {
    result.table.fields == table.fields and result.table.impossible == table.impossible
  }

  claim if succeeds { result.table.is_well_formed() }
  claim if succeeds {
    every row in result.table.rows { tables.is_tidy(row.cells, table.fields) }
  }

  claim if succeeds { result.table.rows.size <= table.rows.size }

  // `shrink` claims that this is the size of the plain result.
  claim if succeeds and not table.is_ordered {
    result.table.rows.size <= shrink_plainly(encoding.encode(table)).size
  }

  claim if succeeds { result.has_no_spare_row() }
  claim if succeeds {
    every at in 0..result.table.rows.size {
      result.table.is_widest_in_order(at, spares_last: false)
    }
  }

  claim if succeeds {
    result.has_sources_in(table) and result.lists_never_applying(table)
  }

  claim terminates
  claim never panics except ["deep recursion"]

  encoded = encode_checked(table)
  start = starting_rules(encoded)
  ordered_result(table, encoded, shortest_rules(table, encoded, start))
}

// Does the same, and ends the result with a row that accepts anything and gives this outcome. Where
// that row would break another rule, it returns what `shrink_ordered` does, with the reason in
// `why_no_otherwise`.
// It's a call of its own so that programs that name no outcome have no new failure to handle.
pub fn shrink_with_otherwise(table: Table, outcome: Str) -> Shrunk
    fails Flaw | Contradiction | UnknownOutcome uses nothing {
  claim succeeds
    == (table.is_well_formed() and table.is_consistent() and table.has_row_for(outcome))
  claim (fails Flaw(_)) == not table.is_well_formed()
  claim (fails Contradiction(_)) == (table.is_well_formed() and not table.is_consistent())
  claim if fails Flaw(found) { found.is_real(table) }
  claim if fails Contradiction(found) { found.is_real(table) and found.is_first(table) }
  claim if fails UnknownOutcome(found) { found.outcome == outcome }
  claim if succeeds {
    (result.why_no_otherwise is none) == result.table.has_otherwise(outcome)
  }

  claim if succeeds and result.why_no_otherwise is some(why) { why.is_real(table, outcome) }

  // An ordered table can always keep its own "otherwise", if that decides something.
  claim if succeeds
      and table.is_ordered
      and table.has_otherwise(outcome)
      and table.last_row_applies() {
    result.why_no_otherwise is none
  }

  claim if succeeds {
    every at in 0..result.table.rows.size {
      result.table.is_widest_in_order(at, spares_last: result.why_no_otherwise is none)
    }
  }

  // The rest are the claims of `shrink_ordered`.
  claim if succeeds {
    result.table.is_ordered
      and every input: List<Text> { result.table.outcome_of(input) == table.outcome_of(input) }
  }

  claim if succeeds {
    result.table.fields == table.fields and result.table.impossible == table.impossible
  }

  claim if succeeds { result.table.is_well_formed() }
  claim if succeeds {
    every row in result.table.rows { tables.is_tidy(row.cells, table.fields) }
  }

  claim if succeeds { result.table.rows.size <= table.rows.size }

  // `shrink` claims that this is the size of the plain result.
  claim if succeeds and not table.is_ordered {
    result.table.rows.size <= shrink_plainly(encoding.encode(table)).size
  }

  claim if succeeds { result.has_no_spare_row() }
  claim if succeeds {
    result.has_sources_in(table) and result.lists_never_applying(table)
  }

  claim terminates
  claim never panics except ["deep recursion"]

  encoded = encode_checked(table)
  if not table.rows.any(row => row.outcome == outcome) { fail UnknownOutcome { outcome } }

  start = starting_rules(encoded)
  otherwise = Rule { cube: encoding.whole_cube(table.fields), outcome }
  obstacle = obstacles.find_obstacle(table.fields, otherwise, start, encoded.impossible)
  proof decoding_keeps_the_obstacle(table, encoded, otherwise, start)
  proof own_otherwise_comes_last(table, encoded, outcome)
  if obstacle is none and rules_ending_in(table, otherwise, start, encoded) is some(rules) {
    ending = ordered_result(table, encoded, rules)
    proof decoding_keeps_the_ending(table, encoded, rules, ending.table, otherwise)
    return ending
  }

  // The search with no name may come upon an ending that the other one missed.
  var shrunk = ordered_result(table, encoded, shortest_rules(table, encoded, start))
  if not ends_in(shrunk.table, outcome) { shrunk.why_no_otherwise = obstacle else :too_long }
  shrunk
}

// An input that an original row decides is decided by some new row too, so the rows that never
// apply are those that are behind none.
fn rows_behind_none(sources: [List<Size>], row_count: Size) -> List<Size> {
  claim are_positions(result, row_count)
  claim every at in 0..row_count {
    result.has(at) == not any positions in sources { positions.has(at) }
  }

  var behind = BitSet.new(), left = List<Size>()
  for done, positions in sources {
    invariant every at: Size {
      behind.has(at) == any seen in sources[..done] { seen.has(at) }
    }

    behind.add_all(BitSet.of(positions))
  }

  for at in 0..row_count {
    invariant are_positions(left, at)
    invariant every done in 0..at { left.has(done) == not behind.has(done) }

    if not behind.has(at) { left.push(at) }
  }

  left
}

// Whether each row decides its example, which would lose its outcome without it.
pub spec fn Shrunk.has_no_spare_row(self) -> Bool {
  @examples.size == @table.rows.size
    and every at, example in @examples { @table.needs_row(at, example) }
}

// Whether each row's sources are, in order, the original rows that decide an input that it decides.
pub spec fn Shrunk.has_sources_in(self, original: Table) -> Bool {
  @sources.size == @table.rows.size
    and every at, sources in @sources { are_sources_of(at, @table, sources, original) }
}

pub spec fn are_sources_of(at: Int, short: Table, sources: [Size], original: Table) -> Bool {
  are_positions(sources, original.rows.size) and every source in 0..original.rows.size {
    sources.has(source)
      == any input: List<Text> { short.decides(at, input) and original.decides(source, input) }
  }
}

// Whether `never_applying` has, in order, the original rows that decide no possible input.
pub spec fn Shrunk.lists_never_applying(self, original: Table) -> Bool {
  are_positions(@never_applying, original.rows.size) and every at in 0..original.rows.size {
    @never_applying.has(at) == every input: List<Text> { not original.decides(at, input) }
  }
}

// Whether the numbers ascend, and are positions in a list of this size.
pub spec fn are_positions(numbers: [Size], size: Int) -> Bool {
  (every number in numbers { number < size })
    and every next in 1..numbers.size { numbers[next - 1] < numbers[next] }
}
