// The steps that come before and after the search for an ordered result.

part of shrinker

fn shrink_plainly(encoded: Encoded) -> List<outcomes.NewRule> {
  proved require outcomes.rules_line_up(encoded.rules, encoded.impossible)

  outcomes.shrink_each(encoded.rules, encoded.impossible)
}

// A plain result means the same when it's read in order, and a search that starts from it can't end
// up with more rows.
fn starting_rules(encoded: Encoded) -> List<Rule> {
  proved require outcomes.rules_line_up(encoded.rules, encoded.impossible)
    and encoded.is_consistent()
  claim result.size <= encoded.rules.size and meaning.rules_keep_field_count(result, encoded.rules)
  claim meaning.agree_in_order(result, encoded.rules, encoded.impossible)
  claim encoded.is_ordered or result.size == shrink_plainly(encoded).size
  claim if encoded.is_ordered { identical(result, encoded.rules) }
  claim encoded.is_ordered or agree_with_each_other(result, encoded.impossible)

  if encoded.is_ordered { return encoded.rules }
  plain = shrink_plainly(encoded)
  rules = plain.map(rule => Rule { cube: rule.needed.cube, outcome: rule.outcome })
  proof order_is_immaterial(encoded, plain, rules)
  rules
}

fn shortest_rules(table: Table, encoded: Encoded, start: [Rule]) -> List<Rule> {
  proved require encoding.encodes(encoded, table) and rules_keep_field_count(start, encoded.rules)
  proved require agree_in_order(start, encoded.rules, encoded.impossible)
  claim result.size <= start.size and agree_in_order(result, encoded.rules, encoded.impossible)
  claim meaning.are_widest_in_order(result, result, encoded.impossible)
  claim every at in 0..result.size { is_needed(at, result, encoded.impossible) }

  minimize_in_order(table, start, encoded.impossible)
}

// The order of plain rules means nothing, so those that have the outcome can simply go last.
fn rules_ending_in(table: Table, otherwise: Rule, start: [Rule], encoded: Encoded) -> List<Rule>? {
  proved require meaning.can_end_in(otherwise, start, encoded.impossible)
  proved require encoding.is_whole(otherwise.cube, table.fields)
  proved require encoded.is_ordered or agree_with_each_other(start, encoded.impossible)
  claim if result is some(made) { is_ending_of(made, otherwise, start, encoded.impossible) }
  claim if not encoded.is_ordered
      or meaning.comes_last(otherwise.outcome, start, encoded.impossible) {
    result is not none
  }

  rules = if encoded.is_ordered {
    copy start
  } else {
    start.sorted_by(rule => rule.outcome == otherwise.outcome)
  }

  minimize_with_otherwise(table, otherwise, rules, encoded.impossible)
}

fn ends_in(table: Table, outcome: Str) -> Bool {
  claim result == table.has_otherwise(outcome)

  table.rows.last() is some(row)
    and row.outcome == outcome
    and row.cells.all(cell => cell is :anything)
}

fn ordered_result(table: Table, encoded: Encoded, rules: [Rule]) -> Shrunk {
  proved require table.is_well_formed() and encoding.encodes(encoded, table)
  proved require agree_in_order(rules, encoded.rules, encoded.impossible)
  proved require every at in 0..rules.size { is_needed(at, rules, encoded.impossible) }
  claim is_decoded_in_order(table, encoded, rules, result.table) and result.table.is_well_formed()
  claim every row in result.table.rows { tables.is_tidy(row.cells, table.fields) }
  claim every input: List<Text> { result.table.outcome_of(input) == table.outcome_of(input) }
  claim result.has_no_spare_row() and result.why_no_otherwise is none
  claim result.has_sources_in(table) and result.lists_never_applying(table)
  claim every at in 0..rules.size {
    every spares_last: Bool {
      if is_widest_at(at, rules, rules, encoded.impossible, spares_last) {
        result.table.is_widest_in_order(at, spares_last)
      }
    }
  } by {
    decoding_keeps_it_widest_in_order(table, encoded, rules, result.table, at, spares_last)
  }

  short = ordered_table(table, encoded, rules)
  sources = ordered_sources(table, encoded, rules, short)
  shrunk = Shrunk {
    table: short,
    sources,
    examples: List.filled_by(rules.size, at => ordered_example(at, table, encoded, rules, short)),
    never_applying: rows_behind_none(sources, table.rows.size),
  }

  proof unlisted_rows_never_apply(table, shrunk)
  shrunk
}

fn ordered_table(table: Table, encoded: Encoded, rules: [Rule]) -> Table {
  proved require table.is_well_formed() and encoding.encodes(encoded, table)
  proved require agree_in_order(rules, encoded.rules, encoded.impossible)
  proved require every at in 0..rules.size { is_needed(at, rules, encoded.impossible) }
  claim is_decoded_in_order(table, encoded, rules, result) and result.is_well_formed()
  claim every row in result.rows { tables.is_tidy(row.cells, table.fields) }
  claim every input: List<Text> { result.outcome_of(input) == table.outcome_of(input) }

  proof points_are_in_range(table, encoded, rules)
  rows = rules.map(rule => Row {
    cells: encoding.pattern_of(table.fields, rule.cube),
    outcome: rule.outcome,
  })

  short = Table { fields: table.fields, rows, impossible: table.impossible, is_ordered: true }
  proof decoding_keeps_the_outcomes(table, encoded, rules, short)
  short
}

fn ordered_sources(
  table: Table,
  encoded: Encoded,
  rules: [Rule],
  short: Table,
) -> List<List<Size>> {
  proved require is_decoded_in_order(table, encoded, rules, short)
  claim result.size == rules.size
  claim every at, sources in result { are_sources_of(at, short, sources, table) }

  List.filled_by(rules.size, at => {
    taken = taken_before(at, rules, encoded.impossible)
    proof decoding_keeps_the_sources(table, encoded, rules, short, at, taken)
    outcomes.sources_of(rules[at].cube, taken, encoded)
  })
}

fn ordered_example(
  at: Size,
  table: Table,
  encoded: Encoded,
  rules: [Rule],
  short: Table,
) -> List<Text> {
  proved require is_decoded_in_order(table, encoded, rules, short)
  proved require is_needed(at, rules, encoded.impossible)
  claim short.needs_row(at, result)

  witness = find_witness(at, rules, encoded.impossible) else never
  example = encoding.input_of(table.fields, witness)
  proof decoding_keeps_the_witness(table, encoded, rules, short, at, witness, example)
  example
}
