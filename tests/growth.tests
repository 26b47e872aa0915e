// Tables that come in several sizes, for test/growth.sh to measure.

import shrinker { Table, shrink }
import ./samples { spelled_out }

// Whether a trip starts and ends in the same place, spelled out for every pair of places.
fn round_trips(places: Size) -> Table {
  spelled_out([places, places], input => "{input[0] == input[1]}")
}

fn rows_left(table: Table) -> Size { shrink(table).table.rows.size }

test "round trips need two rows for each place" { expect rows_left(round_trips(8)) <= 16 }
