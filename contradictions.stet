// Finds rows that give one possible input two outcomes.

import ./cubes { Point, covers }
import ./encoding { Encoded, encodes, has_point, input_of }
import ./gaps { shared_point }
import ./tables { Table }

// Two rows, by their positions in the table, that give different outcomes to one possible input.
// The input has a choice for each field.
pub data Contradiction {
  first_row: Size,
  first_outcome: Text,
  second_row: Size,
  second_outcome: Text,
  field_names: List<Text>,
  input: List<Text>,
} where field_names.size == input.size

Contradiction is Shown {
  fn text(self) -> Text {
    choices = List.filled_by(@input.size, at => "{@field_names[at]}={@input[at]}")
    "rows[{@first_row}] gives \"{@first_outcome}\" but rows[{@second_row}] gives "
      + "\"{@second_outcome}\" for ({choices.join(", ")})"
  }
}

// Fails at the first row that contradicts an earlier one.
pub fn check(table: Table, encoded: Encoded) {
  proved require encodes(encoded, table)
  claim if succeeds { encoded.is_consistent() }
  claim if fails Contradiction(found) { found.is_real(table) and found.is_first(table) }

  for second, later in encoded.rules {
    for first, earlier in encoded.rules[..second] {
      if earlier.outcome == later.outcome { continue }
      point = shared_point(earlier.cube, later.cube, encoded.impossible) else {
        proof apart_as_rows(table, encoded, first, second)
        continue
      }

      fail Contradiction {
        first_row: first,
        first_outcome: earlier.outcome,
        second_row: second,
        second_outcome: later.outcome,
        field_names: table.fields.map(field => field.name),
        input: input_of(table.fields, point),
      }
    }
  }
}

pub spec fn Contradiction.is_real(self, table: Table) -> Bool {
  @first_row < @second_row < table.rows.size
    and table.overlap_at(table.rows[@first_row], table.rows[@second_row], @input)
    and @first_outcome == table.rows[@first_row].outcome
    and @second_outcome == table.rows[@second_row].outcome
    and @first_outcome != @second_outcome
    and @field_names == table.fields.map(field => field.name)
}

// Whether no row above the second contradicts an earlier one, and no row above the first
// contradicts the second.
pub spec fn Contradiction.is_first(self, table: Table) -> Bool {
  every second, later in table.rows {
    every first in 0..second {
      if second < @second_row or second == @second_row and first < @first_row {
        table.are_compatible(table.rows[first], later)
      }
    }
  }
}

proof fn apart_as_rows(table: Table, encoded: Encoded, first: Size, second: Size) {
  require encodes(encoded, table), first < second < table.rows.size
  require every point: Point {
    if encoded.rules[first].cube.has(point) and encoded.rules[second].cube.has(point) {
      covers(encoded.impossible, point)
    }
  }

  claim every input: List<Text> {
    not table.overlap_at(table.rows[first], table.rows[second], input)
  } by {
    if table.is_possible(input) { has_point(table, input) }
  }
}
