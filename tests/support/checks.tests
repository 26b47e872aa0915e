// Compares results with the model.

import shrinker { Field, Row, Shrunk, Table, check, shrink, shrink_ordered, shrink_with_otherwise }
import ./builders { row_for_anything }
import ./model {
  deciders, first_outcome, fits, outcomes, place_in_order, possible_inputs, rows_matching,
}

// Both tables are read in order.
pub fn expect_same_outcomes(short: Table, original: Table) {
  for input in possible_inputs(original) {
    wanted = first_outcome(original.rows, input)
    expect first_outcome(short.rows, input) == wanted
    expect short.outcome_of(input) == wanted
  }
}

pub fn expect_plain_rules_hold(table: Table) {
  shrunk = shrink(table)
  rows = shrunk.table.rows
  inputs = possible_inputs(table)
  expect shrunk.table.fields == table.fields and shrunk.table.impossible == table.impossible
  expect not shrunk.table.is_ordered
  expect rows.size <= table.rows.size
  for input in inputs {
    wanted = outcomes(table.rows, input)
    expect outcomes(rows, input) == wanted
    expect shrunk.table.outcome_of(input) == wanted.keys().first()
  }

  expect shrunk.examples.size == rows.size
  for at, example in shrunk.examples {
    expect inputs.has(example) and fits(rows[at].cells, example)
    expect rows.count(row => fits(row.cells, example)) == 1
  }

  expect shrunk.sources
    == rows.map(row => rows_matching(table.rows, inputs.filter(input => fits(row.cells, input))))

  applying = rows_matching(table.rows, inputs)
  expect shrunk.never_applying
    == List.filled_by(table.rows.size, at => Size(at)).filter(at => not applying.has(at))

  check(shrunk.table)
  for row in rows { expect_tidy(row, table.fields) }
  expect rows.map(row => place_in_order(table, row)).is_sorted()
}

pub fn expect_plain_cells_are_widest(table: Table) {
  inputs = possible_inputs(table)
  for row in shrink(table).table.rows {
    for at, cell in row.cells {
      :one_of(choices) = cell else continue
      expect choices.size < table.fields[at].choices.size
      for extra in table.fields[at].choices.filter(choice => not choices.has(choice)) {
        var wider = copy row.cells
        wider[at] = :one_of(choices + [extra])
        expect inputs.any(
          input => fits(wider, input) and not outcomes(table.rows, input).has(row.outcome)
        )
      }
    }
  }
}

pub fn expect_ordered_rules_hold(table: Table, shrunk: Shrunk, ends_in_name: Bool = false) {
  rows = shrunk.table.rows
  inputs = possible_inputs(table)
  expect shrunk.table == Table { ..table, rows, is_ordered: true }
  expect rows.size <= table.rows.size
  check(shrunk.table)
  for row in rows { expect_tidy(row, table.fields) }
  expect_same_outcomes(shrunk.table, table)

  expect shrunk.examples.size == rows.size
  for at, example in shrunk.examples {
    expect inputs.has(example) and deciders(shrunk.table, example) == [at]
    expect first_outcome(rows[..at] + rows[at + 1..], example) != rows[at].outcome
  }

  expect_sources(table, shrunk, inputs)
  expect_ordered_cells_are_widest(shrunk.table, inputs, ends_in_name)
}

fn expect_ordered_cells_are_widest(table: Table, inputs: [List<Text>], ends_in_name: Bool) {
  left = inputs.filter(input => deciders(table, input).any(at => at == table.rows.size - 1))
  for at, row in table.rows {
    // These are the inputs that would change their outcome if the row matched them.
    at_risk = inputs.filter(input => {
      first_outcome(table.rows[..at], input) is none
        and first_outcome(table.rows, input) != row.outcome
    })

    for field, cell in row.cells {
      :one_of(listed) = cell else continue
      for extra in table.fields[field].choices.filter(choice => not listed.has(choice)) {
        var wider = copy row.cells
        wider[field] = :one_of(listed + [extra])
        expect at_risk.any(input => fits(wider, input))
          or ends_in_name and left.all(input => fits(wider, input))
      }
    }
  }
}

fn expect_sources(table: Table, shrunk: Shrunk, inputs: [List<Text>]) {
  var behind = shrunk.table.rows.map(_ => Set<Size>())
  var idle = List.filled_by(table.rows.size, at => Size(at))
  for input in inputs {
    originals = deciders(table, input)
    for at in deciders(shrunk.table, input) { behind[at].extend(originals) }
    idle.retain(at => not originals.has(at))
  }

  expect shrunk.sources == behind.map(positions => positions.keys().sorted())
  expect shrunk.never_applying == idle
}

pub fn expect_name_is_honored(table: Table, name: Str) {
  shrunk = shrink_with_otherwise(table, name)
  expect_ordered_rules_hold(table, shrunk, ends_in_name: shrunk.why_no_otherwise is none)
  expect shrunk == shrink_with_otherwise(table, name)
  expect table.is_ordered or shrunk.table.rows.size <= shrink(table).table.rows.size
  expect (shrunk.why_no_otherwise is none)
    == (shrunk.table.rows.last() == row_for_anything(table, name))

  inputs = possible_inputs(table)
  undecided = inputs.filter(input => first_outcome(table.rows, input) is none)
  is_given = inputs.any(input => first_outcome(table.rows, input) == name)
  match shrunk.why_no_otherwise {
    none => expect shrink_with_otherwise(shrunk.table, name).why_no_otherwise is none
    some(:undecided(input)) => expect undecided.has(input)
    some(:never_given) => expect undecided.is_empty() and not is_given
    some(:too_long) => expect undecided.is_empty() and is_given and table.is_ordered
  }

  if shrunk.why_no_otherwise is not none { _ = expect_name_is_set_aside(table, name) }
}

// Returns the sentence that says why.
pub fn expect_name_is_set_aside(table: Table, name: Str) -> Text {
  shrunk = shrink_with_otherwise(table, name)
  expect Shrunk { ..shrunk, why_no_otherwise: none } == shrink_ordered(table)
  "{shrunk.why_no_otherwise else panic("no reason")}"
}

fn expect_tidy(row: Row, fields: [Field]) {
  for at, cell in row.cells {
    :one_of(listed) = cell else continue
    positions = listed.map(choice => fields[at].choices.find(choice) else panic("unknown choice"))
    expect 0 < positions.size < fields[at].choices.size
    expect every next in 1..positions.size { positions[next - 1] < positions[next] }
  }
}
