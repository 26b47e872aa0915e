// Finds rows that give one possible input two outcomes.

import ./encoding { Encoded, input_of }
import ./gaps { shared_point }
import ./tables { Table }

// Two rows, by their positions in the table, that give different outcomes to one possible input.
// The input has a choice for each field.
pub data Contradiction {
  first_row: Size,
  first_outcome: Text,
  second_row: Size,
  second_outcome: Text,
  field_names: List<Text>,
  input: List<Text>,
} where field_names.size == input.size

Contradiction is Shown {
  fn text(self) -> Text {
    choices = List.filled_by(@input.size, at => "{@field_names[at]}={@input[at]}")
    "rows[{@first_row}] gives \"{@first_outcome}\" but rows[{@second_row}] gives "
      + "\"{@second_outcome}\" for ({choices.join(", ")})"
  }
}

// Fails at the first row that contradicts an earlier one.
pub fn check(table: Table, encoded: Encoded) {
  for second, row in table.rows {
    for first, earlier in table.rows[..second] {
      if earlier.outcome == row.outcome { continue }
      point =
        shared_point(encoded.rows[first], encoded.rows[second], encoded.impossible) else continue
      fail Contradiction {
        first_row: first,
        first_outcome: earlier.outcome,
        second_row: second,
        second_outcome: row.outcome,
        field_names: table.fields.map(field => field.name),
        input: input_of(table.fields, point),
      }
    }
  }
}
