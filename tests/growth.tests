// Tables that come in several sizes, for test/growth.sh to measure.

import random
import shrinker { Table, shrink }
import ./samples { spelled_out }

// Whether a trip starts and ends in the same place, spelled out for every pair of places.
fn round_trips(places: Size) -> Table {
  spelled_out([places, places], input => "{input[0] == input[1]}")
}

// An export in which about this many inputs in a hundred, drawn at random, are exceptions.
fn with_exceptions(sizes: [Size], percent: Int) -> Table {
  var rng = random.new(percent)
  spelled_out(sizes, _ => if rng.below(100) < percent { "exception" } else { "usual" })
}

fn rows_left(table: Table) -> Size { shrink(table).table.rows.size }

test "round trips need two rows for each place" { expect rows_left(round_trips(8)) <= 16 }

test "an export without exceptions needs one row" {
  expect rows_left(with_exceptions([4, 3, 2], 0)) == 1
}
