// Carries what's proved of ordered rules over to the tables that users see.

part of shrinker

import ../encoding { Rule }
import ../ordered/meaning {
  agree_in_order, are_in_range, first_match, is_mismatch, is_needed, is_widest_at, is_witness,
  outcome_at, rules_keep_field_count, takes_what_is_left,
}

// Whether all the rules that have a possible point give it the same outcome.
spec fn agree_with_each_other(rules: [Rule], impossible: [cubes.Cube]) -> Bool {
  every point: Point {
    every rule in rules {
      if rule.cube.has(point) and not covers(impossible, point) {
        outcome_at(rules, point) == rule.outcome
      }
    }
  }
}

proof fn order_is_immaterial(encoded: Encoded, plain: [NewRule], rules: [Rule]) {
  require not encoded.is_ordered, encoded.is_consistent(), have_witnesses(plain, encoded.impossible)
  require every point: Point {
    every outcome: Text {
      covers(encoded.impossible, point)
        or new_rules_give(plain, point, outcome) == rules_give(encoded.rules, point, outcome)
    }
  }

  require rules.size == plain.size
  require every at, rule in rules {
    identical(rule.cube, plain[at].needed.cube) and rule.outcome == plain[at].outcome
  }

  claim agree_in_order(rules, encoded.rules, encoded.impossible)
  claim rules_keep_field_count(rules, encoded.rules)
  claim agree_with_each_other(rules, encoded.impossible) by {
    prove every point: Point {
      every rule in rules {
        if rule.cube.has(point) and not covers(encoded.impossible, point) {
          new_rules_give(plain, point, rule.outcome)
            and rules_give(encoded.rules, point, rule.outcome)
        }
      }
    }
  }

  prove every point: Point {
    if not covers(encoded.impossible, point) {
      outcome_at(rules, point) == outcome_at(encoded.rules, point)
    }
  } by {
    if outcome_at(rules, point) is some(outcome) { prove new_rules_give(plain, point, outcome) }

    if outcome_at(encoded.rules, point) is some(outcome) {
      prove rules_give(encoded.rules, point, outcome)
    }
  }
}

// Whether each rule has the outcome and the inputs of the row at its position.
spec fn stand_for(rules: [Rule], table: Table) -> Bool {
  rules.size == table.rows.size and every at, rule in rules {
    rule.outcome == table.rows[at].outcome
      and mirrors(table.fields, rule.cube, table.rows[at].cells)
  }
}

// What `ordered_result` knows about the new rows, from the claims of the functions that it calls.
spec fn is_decoded_in_order(table: Table, encoded: Encoded, rules: [Rule], short: Table) -> Bool {
  encoding.encodes(encoded, table)
    and agree_in_order(rules, encoded.rules, encoded.impossible)
    and short.is_ordered
    and short.fields == table.fields
    and short.impossible == table.impossible
    and stand_for(rules, short)
    and are_in_range(table.fields, rules)
    and every at, rule in rules {
      encoding.lists_the_same(table.fields, rule.cube, short.rows[at].cells)
    }
}

// A new rule's point is impossible, or else some original rule has it too.
proof fn points_are_in_range(table: Table, encoded: Encoded, rules: [Rule]) {
  require encoding.encodes(encoded, table), agree_in_order(rules, encoded.rules, encoded.impossible)
  claim are_in_range(table.fields, rules)
}

proof fn lookups_mirror(table: Table, rules: [Rule], point: Point, input: List<Text>) {
  require stand_for(rules, table), spells(table.fields, point, input)
  claim every at, rule in rules {
    tables.matches(table.rows[at].cells, input) == rule.cube.has(point)
  }

  claim every end in 0..rules.size {
    table.passes_rows_before(end, input) == (first_match(rules, point) >= end)
  }

  claim if table.is_possible(input) { table.outcome_of(input) == outcome_at(rules, point) }
}

proof fn decoding_keeps_the_outcomes(table: Table, encoded: Encoded, rules: [Rule], short: Table) {
  require is_decoded_in_order(table, encoded, rules, short)
  claim every input: List<Text> { short.outcome_of(input) == table.outcome_of(input) } by {
    if table.is_possible(input) {
      encoding.has_point(table, input)
      prove every point: Point {
        if spells(table.fields, point, input) { short.outcome_of(input) == table.outcome_of(input) }
      } by {
        lookups_mirror(table, encoded.rules, point, input)
        lookups_mirror(short, rules, point, input)
      }
    }
  }
}

proof fn decoding_keeps_the_sources(
  table: Table,
  encoded: Encoded,
  rules: [Rule],
  short: Table,
  at: Size,
  taken: [cubes.Cube],
) {
  require is_decoded_in_order(table, encoded, rules, short), at < rules.size
  require every point: Point {
    if rules[at].cube.has(point) {
      covers(taken, point) == (covers(encoded.impossible, point) or first_match(rules, point) < at)
    }
  }

  claim every source in 0..table.rows.size {
    is_behind(source, rules[at].cube, taken, encoded)
      == any input: List<Text> { short.decides(at, input) and table.decides(source, input) }
  }

  prove every point: Point {
    every input: List<Text> {
      if spells(short.fields, point, input) {
        short.decides(at, input) == (rules[at].cube.has(point) and not covers(taken, point))
      }
    }
  }

  prove every source in 0..table.rows.size {
    is_behind(source, rules[at].cube, taken, encoded)
      == any input: List<Text> { short.decides(at, input) and table.decides(source, input) }
  } by {
    sources_mirror(table, encoded, short, at, rules[at].cube, taken, source)
  }
}

proof fn decoding_keeps_the_witness(
  table: Table,
  encoded: Encoded,
  rules: [Rule],
  short: Table,
  at: Size,
  witness: Point,
  example: List<Text>,
) {
  require is_decoded_in_order(table, encoded, rules, short)
  require is_witness(witness, at, rules, encoded.impossible), spells(table.fields, witness, example)
  claim short.needs_row(at, example)
}

proof fn decoding_keeps_what_is_left(
  table: Table,
  encoded: Encoded,
  rules: [Rule],
  short: Table,
  position: Size,
  at: Size,
  choice: Size,
) {
  require is_decoded_in_order(table, encoded, rules, short)
  require position < rules.size, at < table.fields.size, choice < table.fields[at].choices.size
  require takes_what_is_left(rules[position].cube, at, choice, rules, encoded.impossible)
  claim short.would_hide_last_row(short.rows[position], at, table.fields[at].choices[choice])

  prove every input: List<Text> {
    if short.decides(rules.size - 1, input) {
      any point: Point {
        spells(table.fields, point, input) and meaning.is_left(point, rules, encoded.impossible)
      }
    }
  } by {
    encoding.has_point(table, input)
  }
}

proof fn decoding_keeps_it_widest_in_order(
  table: Table,
  encoded: Encoded,
  rules: [Rule],
  short: Table,
  position: Size,
  spares_last: Bool,
) {
  require is_decoded_in_order(table, encoded, rules, short)
  require is_needed(position, rules, encoded.impossible)
  require is_widest_at(position, rules, rules, encoded.impossible, spares_last)
  claim short.is_widest_in_order(position, spares_last)

  cube = rules[position].cube
  row = short.rows[position]
  prove every witness: Point {
    if is_witness(witness, position, rules, encoded.impossible) {
      cube.field_count() == table.fields.size and every at, field in table.fields {
        every choice: Size {
          if cube.allows(at, choice) { choice < field.choices.size }
        }
      }
    }
  } by {
    choices_are_in_range(table.fields, cube, witness)
  }

  prove every at, field in table.fields {
    every point: Point {
      if cube.has_apart_from(at, point)
          and point[at] < field.choices.size
          and first_match(rules, point) >= position
          and is_mismatch(point, row.outcome, rules, encoded.impossible) {
        any input: List<Text> {
          short.is_possible(input)
            and input[at] == field.choices[point[at]]
            and tables.matches_apart_from(at, row.cells, input)
            and short.passes_rows_before(position, input)
            and short.outcome_of(input) != row.outcome
        }
      }
    }
  } by {
    prove encoding.is_in_range(table.fields, point)
    encoding.has_input(table.fields, point)
    prove every input: List<Text> {
      if spells(table.fields, point, input) {
        short.is_possible(input)
          and tables.matches_apart_from(at, row.cells, input)
          and short.passes_rows_before(position, input)
          and short.outcome_of(input) != row.outcome
      }
    } by {
      lookups_mirror(short, rules, point, input)
      prove short.is_possible(input) == table.is_possible(input)
    }
  }

  prove every at, field in table.fields {
    every n, choice in field.choices {
      if takes_what_is_left(cube, at, n, rules, encoded.impossible) {
        short.would_hide_last_row(row, at, choice)
      }
    }
  } by {
    decoding_keeps_what_is_left(table, encoded, rules, short, position, at, n)
  }
}

proof fn decoding_keeps_the_obstacle(
  table: Table,
  encoded: Encoded,
  otherwise: Rule,
  rules: [Rule],
) {
  require encoding.encodes(encoded, table), agree_in_order(rules, encoded.rules, encoded.impossible)
  claim every point: Point {
    every input: List<Text> {
      if spells(table.fields, point, input) {
        obstacles.is_undecided(point, table.fields, rules, encoded.impossible)
          == (table.is_possible(input) and table.outcome_of(input) is none)
      }
    }
  }

  claim table.decides_everything() == not any point: Point {
    obstacles.is_undecided(point, table.fields, rules, encoded.impossible)
  }

  claim table.ever_gives(otherwise.outcome)
    == meaning.is_given(otherwise.outcome, rules, encoded.impossible)

  prove every point: Point {
    every input: List<Text> {
      if spells(table.fields, point, input) {
        table.outcome_of(input)
          == if covers(encoded.impossible, point) { none } else { outcome_at(rules, point) }
      }
    }
  }

  prove every input: List<Text> {
    if table.is_possible(input) {
      any point: Point { spells(table.fields, point, input) }
    }
  } by {
    encoding.has_point(table, input)
  }

  prove every point: Point {
    if encoding.is_in_range(table.fields, point) {
      any input: List<Text> { spells(table.fields, point, input) }
    }
  } by {
    encoding.has_input(table.fields, point)
  }
}

proof fn own_otherwise_comes_last(table: Table, encoded: Encoded, outcome: Str) {
  require encoding.encodes(encoded, table), table.is_well_formed()
  claim if table.has_otherwise(outcome) { table.decides_everything() }
  claim if table.is_ordered and table.has_otherwise(outcome) and table.last_row_applies() {
    meaning.comes_last(outcome, encoded.rules, encoded.impossible)
  }

  prove every input: List<Text> {
    if table.is_ordered and table.decides(table.rows.size - 1, input) {
      any point: Point { meaning.is_left(point, encoded.rules, encoded.impossible) }
    }
  } by {
    encoding.has_point(table, input)
  }
}

proof fn decoding_keeps_the_ending(
  table: Table,
  encoded: Encoded,
  rules: [Rule],
  short: Table,
  otherwise: Rule,
) {
  require is_decoded_in_order(table, encoded, rules, short),
    encoding.is_whole(otherwise.cube, table.fields)
  require every row in short.rows { tables.is_tidy(row.cells, table.fields) }
  require rules.last() is some(last)
    and last.outcome == otherwise.outcome
    and last.cube.includes(otherwise.cube)
  claim short.has_otherwise(otherwise.outcome)
}
