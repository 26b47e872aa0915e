// Finds mistakes in how a table is written.

import ./tables { Cell, Field, Table, suits }

// A position in the table's `rows` or in its `impossible`, counted from 0.
pub type Place = row(Size) | impossible(Size)

// An unknown or repeated choice is most likely a typo, which would silently cost some inputs their
// outcome. An empty cell could be meant as anything or as nothing.
pub type Flaw =
  | no_choices(field: Text)
  | repeated_choice(field: Text, choice: Text)
  | wrong_cell_count(place: Place, expected: Size, found: Size)
  | empty_cell(place: Place, field: Text)
  | unknown_choice(place: Place, field: Text, choice: Text)

Place is Shown {
  fn text(self) -> Text {
    match self {
      :row(at) => "rows[{at}]"
      :impossible(at) => "impossible[{at}]"
    }
  }
}

Flaw is Shown {
  fn text(self) -> Text {
    match self {
      :no_choices(field) => "{field} has no choices"
      :repeated_choice(field, choice) => "{field} lists the choice \"{choice}\" twice"
      :wrong_cell_count(place, expected, found) =>
        "{place} has {found.with_noun("cell", "cells")}, but needs {expected}"
      :empty_cell(place, field) => "{place} lists no choice for {field}"
      :unknown_choice(place, field, choice) =>
        "{place} has \"{choice}\", which isn't a choice of {field}"
    }
  }
}

// Fails with the first flaw, looking at the fields, the rows and then the impossible combinations.
pub fn check(table: Table) {
  claim succeeds == table.is_well_formed()
  claim if fails Flaw(found) { found.is_real(table) }

  for field in table.fields { check_field(field) }

  known = table.fields.map(field => Set.of(field.choices))
  for at, row in table.rows { check_pattern(table.fields, known, row.cells, :row(at)) }
  for at, pattern in table.impossible {
    check_pattern(table.fields, known, pattern, :impossible(at))
  }
}

fn check_field(field: Field) {
  claim succeeds == field.is_well_formed()
  claim if fails Flaw(found) { found.is_in_field(field) }

  if field.choices.is_empty() { fail Flaw.no_choices(field.name) }
  var seen = Set<Text>()
  for at, choice in field.choices {
    invariant every one: Text { seen.has(one) == field.choices[..at].has(one) }

    if not seen.add(choice) { fail Flaw.repeated_choice(field.name, choice) }
  }
}

// `known` has each field's choices, of which there may be too many to search the list.
fn check_pattern(fields: [Field], known: [Set<Text>], pattern: [Cell], place: Place) {
  proved require known.size == fields.size and every at, field in fields {
    every choice: Text { known[at].has(choice) == field.choices.has(choice) }
  }

  claim succeeds == suits(pattern, fields)
  claim if fails Flaw(found) { found.is_in_pattern(fields, pattern, place) }

  if pattern.size != fields.size { fail Flaw.wrong_cell_count(place, fields.size, pattern.size) }

  for at, cell in pattern { check_cell(fields[at], known[at], cell, place) }
}

fn check_cell(field: Field, known: Set<Text>, cell: Cell, place: Place) {
  :one_of(choices) = cell else return
  if choices.is_empty() { fail Flaw.empty_cell(place, field.name) }
  for choice in choices {
    if not known.has(choice) { fail Flaw.unknown_choice(place, field.name, choice) }
  }
}

// Whether the table has this flaw, in the place and the field that it names.
pub spec fn Flaw.is_real(self, table: Table) -> Bool {
  (any field in table.fields { @is_in_field(field) })
    or (any at, row in table.rows { @is_in_pattern(table.fields, row.cells, :row(at)) })
    or any at, pattern in table.impossible {
      @is_in_pattern(table.fields, pattern, :impossible(at))
    }
}

spec fn Flaw.is_in_field(self, field: Field) -> Bool {
  match self {
    :no_choices(name) => name == field.name and field.choices.size == 0
    :repeated_choice(name, choice) => name == field.name
      and any at, one in field.choices { one == choice and field.choices[..at].has(choice) }
    else => false
  }
}

spec fn Flaw.is_in_pattern(self, fields: [Field], pattern: [Cell], place: Place) -> Bool {
  if pattern.size != fields.size {
    self is :wrong_cell_count(named, expected, found)
      and named == place
      and expected == fields.size
      and found == pattern.size
  } else {
    any at, cell in pattern {
      cell is :one_of(listed) and @is_in_list(fields[at], listed, place)
    }
  }
}

spec fn Flaw.is_in_list(self, field: Field, listed: [Text], place: Place) -> Bool {
  match self {
    :empty_cell(named, name) => named == place and name == field.name and listed.size == 0
    :unknown_choice(named, name, choice) =>
      named == place and name == field.name and listed.has(choice) and not field.choices.has(choice)
    else => false
  }
}
