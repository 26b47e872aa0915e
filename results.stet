// Builds each kind of result: its rows, and their sources and examples.

part of shrinker

import bitset { BitSet }
import ./ordered/mismatches { taken_before }
import ./ordered/pruning { find_witness }

fn plain_result(table: Table, encoded: Encoded) -> Shrunk {
  proved require is_checked(table, encoded) and not table.is_ordered
  claim result.is_shrunk_from(table) and not result.table.is_ordered
  claim result.table.rows.size == shrink_plainly(encoded).size
  claim every row in result.table.rows { table.is_widest(row) }
  claim result.table.is_grouped_like(table)

  rules = shrink_plainly(encoded)
  proof witnesses_are_in_range(table, encoded, rules)
  rows = rules.map(rule => Row {
    cells: encoding.pattern_of(table.fields, rule.needed.cube),
    outcome: rule.outcome,
  })

  sources = rules.map(rule => outcomes.sources_of(rule.needed.cube, encoded.impossible, encoded))
  shrunk = Shrunk {
    table: Table { fields: table.fields, rows, impossible: table.impossible },
    sources,
    examples: rules.map(rule => encoding.input_of(table.fields, rule.needed.witness)),
    never_applying: rows_behind_none(sources, table.rows.size),
  }

  proof decoding_keeps_the_rules(table, encoded, rules, shrunk)
  proof unlisted_rows_never_apply(table, shrunk)
  proof decoding_keeps_the_groups(table, encoded, rules, shrunk.table)
  prove every at, row in shrunk.table.rows { table.is_widest(row) } by {
    decoding_keeps_it_widest(table, encoded, rules[at], row)
  }

  shrunk
}

fn named_result(table: Table, encoded: Encoded, outcome: Str) -> Shrunk {
  proved require is_checked(table, encoded)
  claim result.is_shrunk_from(table)
  claim result.table.is_ordered_and_widest(spares_last: result.why_no_otherwise is none)
  claim table.is_ordered or result.table.rows.size <= shrink_plainly(encoded).size
  claim (result.why_no_otherwise is none) == result.table.has_otherwise(outcome)
  claim if result.why_no_otherwise is some(why) { why.is_real(table, outcome) }
  claim if table.has_own_otherwise(outcome) { result.why_no_otherwise is none }

  start = starting_rules(encoded)
  otherwise = Rule { cube: encoding.whole_cube(table.fields), outcome }
  obstacle = obstacles.find_obstacle(table.fields, otherwise, start, encoded.impossible)
  proof decoding_keeps_the_obstacle(table, encoded, otherwise, start)
  proof own_otherwise_comes_last(table, encoded, outcome)
  if obstacle is none and rules_ending_in(table, otherwise, start, encoded) is some(rules) {
    ending = ordered_result(table, encoded, rules)
    proof decoding_keeps_the_ending(table, encoded, rules, ending.table, otherwise)
    return ending
  }

  // The search with no name may come upon an ending that the other one missed.
  var shrunk = ordered_result(table, encoded, shortest_rules(table, encoded, start))
  if not ends_in(shrunk.table, outcome) { shrunk.why_no_otherwise = obstacle else :too_long }
  shrunk
}

fn ends_in(table: Table, outcome: Str) -> Bool {
  claim result == table.has_otherwise(outcome)

  table.rows.last() is some(row)
    and row.outcome == outcome
    and row.cells.all(cell => cell is :anything)
}

fn ordered_result(table: Table, encoded: Encoded, rules: [Rule]) -> Shrunk {
  proved require is_checked(table, encoded) and rules.size <= table.rows.size
  proved require agree_in_order(rules, encoded.rules, encoded.impossible)
  proved require every at in 0..rules.size { is_needed(at, rules, encoded.impossible) }
  claim is_decoded_in_order(table, encoded, rules, result.table)
  claim result.is_shrunk_from(table) and result.why_no_otherwise is none
  claim every at in 0..rules.size {
    every spares_last: Bool {
      if is_widest_at(at, rules, rules, encoded.impossible, spares_last) {
        result.table.is_widest_in_order(at, spares_last)
      }
    }
  } by {
    decoding_keeps_it_widest_in_order(table, encoded, rules, result.table, at, spares_last)
  }

  short = ordered_table(table, encoded, rules)
  sources = ordered_sources(table, encoded, rules, short)
  shrunk = Shrunk {
    table: short,
    sources,
    examples: List.filled_by(rules.size, at => ordered_example(at, table, encoded, rules, short)),
    never_applying: rows_behind_none(sources, table.rows.size),
  }

  proof unlisted_rows_never_apply(table, shrunk)
  shrunk
}

fn ordered_table(table: Table, encoded: Encoded, rules: [Rule]) -> Table {
  proved require table.is_well_formed() and encoding.encodes(encoded, table)
  proved require agree_in_order(rules, encoded.rules, encoded.impossible)
  proved require every at in 0..rules.size { is_needed(at, rules, encoded.impossible) }
  claim is_decoded_in_order(table, encoded, rules, result) and result.is_well_formed()
  claim every row in result.rows { tables.is_tidy(row.cells, table.fields) }
  claim every input: List<Text> { result.outcome_of(input) == table.outcome_of(input) }

  proof points_are_in_range(table, encoded, rules)
  rows = rules.map(rule => Row {
    cells: encoding.pattern_of(table.fields, rule.cube),
    outcome: rule.outcome,
  })

  short = Table { fields: table.fields, rows, impossible: table.impossible, is_ordered: true }
  proof decoding_keeps_the_outcomes(table, encoded, rules, short)
  short
}

fn ordered_sources(
  table: Table,
  encoded: Encoded,
  rules: [Rule],
  short: Table,
) -> List<List<Size>> {
  proved require is_decoded_in_order(table, encoded, rules, short)
  claim result.size == rules.size
  claim every at, sources in result { are_sources_of(at, short, sources, table) }

  List.filled_by(rules.size, at => {
    taken = taken_before(at, rules, encoded.impossible)
    proof decoding_keeps_the_sources(table, encoded, rules, short, at, taken)
    outcomes.sources_of(rules[at].cube, taken, encoded)
  })
}

fn ordered_example(
  at: Size,
  table: Table,
  encoded: Encoded,
  rules: [Rule],
  short: Table,
) -> List<Text> {
  proved require is_decoded_in_order(table, encoded, rules, short)
  proved require is_needed(at, rules, encoded.impossible)
  claim short.needs_row(at, result)

  witness = find_witness(at, rules, encoded.impossible) else never
  example = encoding.input_of(table.fields, witness)
  proof decoding_keeps_the_witness(table, encoded, rules, short, at, witness, example)
  example
}

// An input that an original row decides is decided by some new row too, so the rows that never
// apply are those that are behind none.
fn rows_behind_none(sources: [List<Size>], row_count: Size) -> List<Size> {
  claim are_positions(result, row_count)
  claim every at in 0..row_count {
    result.has(at) == not any positions in sources { positions.has(at) }
  }

  var behind = BitSet.new(), left = List<Size>()
  for done, positions in sources {
    invariant every at: Size {
      behind.has(at) == any seen in sources[..done] { seen.has(at) }
    }

    behind.add_all(BitSet.of(positions))
  }

  for at in 0..row_count {
    invariant are_positions(left, at)
    invariant every done in 0..at { left.has(done) == not behind.has(done) }

    if not behind.has(at) { left.push(at) }
  }

  left
}
