// Carries what's proved of cubes over to the tables that users see.

part of shrinker

import ../cubes { Point, covers }
import ../encoding { Encoded, mirrors, spells }
import ../outcomes { NewRule, have_witnesses, is_behind, new_rules_give, rules_give }

// What `plain_result` knows about the new rows, from the claims of the functions that it calls.
spec fn is_decoded(table: Table, encoded: Encoded, rules: [NewRule], rows: [Row]) -> Bool {
  encoding.encodes(encoded, table)
    and not encoded.is_ordered
    and encoded.is_consistent()
    and rows.size == rules.size
    and (every at, rule in rules {
      rows[at].outcome == rule.outcome and mirrors(table.fields, rule.needed.cube, rows[at].cells)
    })
    and every point: Point {
      every outcome: Text {
        covers(encoded.impossible, point)
          or new_rules_give(rules, point, outcome) == rules_give(encoded.rules, point, outcome)
      }
    }
}

// A witness is possible, so some original row has it too.
proof fn witnesses_are_in_range(table: Table, encoded: Encoded, rules: [NewRule]) {
  require encoding.encodes(encoded, table), have_witnesses(rules, encoded.impossible)
  require every point: Point {
    every outcome: Text {
      covers(encoded.impossible, point)
        or new_rules_give(rules, point, outcome) == rules_give(encoded.rules, point, outcome)
    }
  }

  claim every rule in rules {
    rule.needed.cube.has(rule.needed.witness)
      and encoding.is_in_range(table.fields, rule.needed.witness)
  } by {
    prove new_rules_give(rules, rule.needed.witness, rule.outcome)
  }
}

// Whether each row of the first list that matches has one in the second with the same outcome.
spec fn is_echoed(rows: [Row], others: [Row], input: [Text]) -> Bool {
  every row in rows {
    if tables.matches(row.cells, input) {
      any other in others {
        tables.matches(other.cells, input) and other.outcome == row.outcome
      }
    }
  }
}

proof fn rows_echo(
  table: Table,
  encoded: Encoded,
  rules: [NewRule],
  rows: [Row],
  input: List<Text>,
) {
  require is_decoded(table, encoded, rules, rows), table.is_possible(input)
  claim is_echoed(rows, table.rows, input) and is_echoed(table.rows, rows, input)

  encoding.has_point(table, input)
  prove every point: Point {
    if spells(table.fields, point, input) {
      is_echoed(rows, table.rows, input) and is_echoed(table.rows, rows, input)
    }
  } by {
    prove every rule in rules {
      if rule.needed.cube.has(point) {
        new_rules_give(rules, point, rule.outcome)
          and rules_give(encoded.rules, point, rule.outcome)
      }
    }

    prove every rule in encoded.rules {
      if rule.cube.has(point) {
        rules_give(encoded.rules, point, rule.outcome)
          and new_rules_give(rules, point, rule.outcome)
      }
    }
  }
}

// Whether the row at this position decides just the inputs of the cube's points that aren't taken.
spec fn decides_just(table: Table, at: Int, cube: cubes.Cube, taken: [cubes.Cube]) -> Bool {
  every point: Point {
    every input: List<Text> {
      if spells(table.fields, point, input) {
        table.decides(at, input) == (cube.has(point) and not covers(taken, point))
      }
    }
  }
}

proof fn sources_mirror(
  table: Table,
  encoded: Encoded,
  short: Table,
  at: Size,
  cube: cubes.Cube,
  taken: [cubes.Cube],
  source: Size,
) {
  require encoding.encodes(encoded, table),
    short.fields == table.fields,
    short.impossible == table.impossible
  require decides_just(short, at, cube, taken)
  claim is_behind(source, cube, taken, encoded)
    == any input: List<Text> { short.decides(at, input) and table.decides(source, input) }

  prove every input: List<Text> {
    if short.decides(at, input) and table.decides(source, input) {
      is_behind(source, cube, taken, encoded)
    }
  } by {
    encoding.has_point(table, input)
  }

  prove every point: Point {
    if cube.has(point) and not covers(taken, point) and encoded.decides(source, point) {
      any input: List<Text> { short.decides(at, input) and table.decides(source, input) }
    }
  } by {
    encoding.has_input(table.fields, point)
  }
}

proof fn has_a_decider(table: Table, input: List<Text>) {
  claim (table.outcome_of(input) is not none)
    == any at in 0..table.rows.size { table.decides(at, input) }
}

proof fn unlisted_rows_never_apply(table: Table, shrunk: Shrunk) {
  require shrunk.has_sources_in(table), are_positions(shrunk.never_applying, table.rows.size)
  require every input: List<Text> { shrunk.table.outcome_of(input) == table.outcome_of(input) }
  require every at in 0..table.rows.size {
    shrunk.never_applying.has(at) == not any positions in shrunk.sources { positions.has(at) }
  }

  claim shrunk.lists_never_applying(table)

  prove every at in 0..table.rows.size {
    every input: List<Text> {
      if table.decides(at, input) {
        any positions in shrunk.sources { positions.has(at) }
      }
    }
  } by {
    has_a_decider(shrunk.table, input)
  }
}

proof fn decoding_keeps_the_rules(
  table: Table,
  encoded: Encoded,
  rules: [NewRule],
  shrunk: Shrunk,
) {
  require not table.is_ordered, not shrunk.table.is_ordered
  require table.is_consistent(), is_decoded(table, encoded, rules, shrunk.table.rows)
  require shrunk.table.fields == table.fields, shrunk.table.impossible == table.impossible
  claim shrunk.table.is_consistent()
  claim every input: List<Text> { shrunk.table.outcome_of(input) == table.outcome_of(input) }
  claim every at, rule in rules {
    every source in 0..table.rows.size {
      is_behind(source, rule.needed.cube, encoded.impossible, encoded) == any input: List<Text> {
        shrunk.table.decides(at, input) and table.decides(source, input)
      }
    }
  } by {
    sources_mirror(table, encoded, shrunk.table, at, rule.needed.cube, encoded.impossible, source)
  }

  prove every input: List<Text> {
    shrunk.table.outcome_of(input) == table.outcome_of(input) and every a in shrunk.table.rows {
      every b in shrunk.table.rows {
        if shrunk.table.overlap_at(a, b, input) { a.outcome == b.outcome }
      }
    }
  } by {
    if table.is_possible(input) { rows_echo(table, encoded, rules, shrunk.table.rows, input) }
  }
}

proof fn decoding_keeps_the_groups(table: Table, encoded: Encoded, rules: [NewRule], short: Table) {
  require encoding.encodes(encoded, table), outcomes.are_grouped(rules, encoded.rules)
  require short.rows.size == rules.size
  require every at, rule in rules { short.rows[at].outcome == rule.outcome }
  claim short.is_grouped_like(table)
}

// A cube's points are all in range, so with its witness, each of its choices is too.
proof fn choices_are_in_range(fields: [Field], cube: cubes.Cube, witness: Point) {
  require cube.has(witness)
  require every point: Point {
    if cube.has(point) { encoding.is_in_range(fields, point) }
  }

  claim cube.field_count() == fields.size and every at, field in fields {
    every choice: Size {
      if cube.allows(at, choice) { choice < field.choices.size }
    }
  }

  prove every at, field in fields {
    every choice: Size {
      if cube.allows(at, choice) { choice < field.choices.size }
    }
  } by {
    point =
      range_list(0, witness.size).map(other => if other == at { choice } else { witness[other] })
    prove cube.has(point)
    prove point[at] == choice
  }
}

proof fn decoding_keeps_it_widest(table: Table, encoded: Encoded, rule: NewRule, row: Row) {
  require encoding.encodes(encoded, table), row.outcome == rule.outcome
  require encoding.lists_the_same(table.fields, rule.needed.cube, row.cells)
  require outcomes.is_widest(rule.needed.cube, rule.outcome, encoded.rules, encoded.impossible)
  require rule.needed.cube.has(rule.needed.witness)
  require every point: Point {
    if rule.needed.cube.has(point) {
      covers(encoded.impossible, point) or rules_give(encoded.rules, point, rule.outcome)
    }
  }

  claim table.is_widest(row)

  choices_are_in_range(table.fields, rule.needed.cube, rule.needed.witness)
  prove every at, field in table.fields {
    every point: Point {
      if rule.needed.cube.has_apart_from(at, point)
          and point[at] < field.choices.size
          and not covers(encoded.impossible, point)
          and not rules_give(encoded.rules, point, rule.outcome) {
        any input: List<Text> {
          table.is_possible(input)
            and input[at] == field.choices[point[at]]
            and tables.matches_apart_from(at, row.cells, input)
            and table.outcome_of(input) != row.outcome
        }
      }
    }
  } by {
    prove encoding.is_in_range(table.fields, point)
    encoding.has_input(table.fields, point)
    prove every input: List<Text> {
      if spells(table.fields, point, input) {
        table.is_possible(input)
          and tables.matches_apart_from(at, row.cells, input)
          and table.outcome_of(input) != row.outcome
      }
    }
  }
}
