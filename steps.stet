// The steps from a table to the rules of its result.

part of shrinker

import ./ordered/minimizing { is_ending_of, minimize_in_order, minimize_with_otherwise }

fn encode_checked(table: Table) -> Encoded {
  claim succeeds == (table.is_well_formed() and table.is_consistent())
  claim (fails Flaw(_)) == not table.is_well_formed()
  claim if fails Flaw(found) { found.is_real(table) }
  claim if fails Contradiction(found) { found.is_real(table) and found.is_first(table) }
  claim if succeeds { is_checked(table, result) }
  claim if succeeds { identical(result, encoding.encode(table)) }

  flaws.check(table)
  encoded = encoding.encode(table)
  if not table.is_ordered { contradictions.check(table, encoded) }
  prove every input: List<Text> {
    if table.is_possible(input) {
      any point: List<Size> { encoding.spells(table.fields, point, input) }
    }
  } by {
    encoding.has_point(table, input)
  }

  encoded
}

fn shrink_plainly(encoded: Encoded) -> List<outcomes.NewRule> {
  proved require outcomes.rules_line_up(encoded.rules, encoded.impossible)

  outcomes.shrink_each(encoded.rules, encoded.impossible)
}

// A plain result means the same when it's read in order, and a search that starts from it can't end
// up with more rows.
fn starting_rules(encoded: Encoded) -> List<Rule> {
  proved require outcomes.rules_line_up(encoded.rules, encoded.impossible)
    and encoded.is_consistent()
  claim result.size <= encoded.rules.size and meaning.rules_keep_field_count(result, encoded.rules)
  claim meaning.agree_in_order(result, encoded.rules, encoded.impossible)
  claim encoded.is_ordered or result.size == shrink_plainly(encoded).size
  claim if encoded.is_ordered { identical(result, encoded.rules) }
  claim encoded.is_ordered or agree_with_each_other(result, encoded.impossible)

  if encoded.is_ordered { return encoded.rules }
  plain = shrink_plainly(encoded)
  rules = plain.map(rule => Rule { cube: rule.needed.cube, outcome: rule.outcome })
  proof order_is_immaterial(encoded, plain, rules)
  rules
}

fn shortest_rules(table: Table, encoded: Encoded, start: [Rule]) -> List<Rule> {
  proved require encoding.encodes(encoded, table) and rules_keep_field_count(start, encoded.rules)
  proved require agree_in_order(start, encoded.rules, encoded.impossible)
  claim result.size <= start.size and agree_in_order(result, encoded.rules, encoded.impossible)
  claim meaning.are_widest_in_order(result, result, encoded.impossible)
  claim every at in 0..result.size { is_needed(at, result, encoded.impossible) }

  minimize_in_order(table, start, encoded.impossible)
}

// The order of plain rules means nothing, so those that have the outcome can simply go last.
fn rules_ending_in(table: Table, otherwise: Rule, start: [Rule], encoded: Encoded) -> List<Rule>? {
  proved require meaning.can_end_in(otherwise, start, encoded.impossible)
  proved require encoding.is_whole(otherwise.cube, table.fields)
  proved require encoded.is_ordered or agree_with_each_other(start, encoded.impossible)
  claim if result is some(made) { is_ending_of(made, otherwise, start, encoded.impossible) }
  claim if not encoded.is_ordered
      or meaning.comes_last(otherwise.outcome, start, encoded.impossible) {
    result is not none
  }

  rules = if encoded.is_ordered {
    copy start
  } else {
    start.sorted_by(rule => rule.outcome == otherwise.outcome)
  }

  minimize_with_otherwise(table, otherwise, rules, encoded.impossible)
}

// Whether the table passes `check`, and this is its encoding.
spec fn is_checked(table: Table, encoded: Encoded) -> Bool {
  table.is_well_formed()
    and table.is_consistent()
    and encoding.encodes(encoded, table)
    and encoded.is_consistent()
}
