#!/bin/sh
# Checks how fast the work grows with the table. It's counted and not timed, so the result is the
# same on any machine. The tables are in tests/growth.tests.
set -eu

status=0

# Fails unless the second case of the expression takes at most this many times the first's work.
expect_growth() {
  stet eval tests/growth.tests --cost --for 2m "$2" | awk -v most="$1" -v line="$2" '
    $1 == "cost" { for (at = 2; at <= NF; at++) if ($at == "units") work[++cases] = $(at - 1) }
    /PANIC|TOO LONG|=> fails/ { print; is_broken = 1 }
    END {
      if (is_broken || cases != 2) { print line ": not measured"; exit 1 }
      printf "%s: %.1f times the work, and the limit is %d\n", line, work[2] / work[1], most
      exit work[2] > most * work[1]
    }' || status=1
}

# Four times the rows may take 16 times the work, and a little more for their extra choices.
expect_growth 20 'rows_left(round_trips(each(20, 40)))'
for percent in 0 2 5 15 50; do
  expect_growth 20 "rows_left(with_exceptions(List.filled(2, Size(each(30, 60))), $percent))"
  expect_growth 20 "rows_left(with_exceptions([Size(each(4, 16)), 5, 5, 4], $percent))"
  expect_growth 20 "rows_left(with_exceptions(List.filled(each(9, 11), Size(2)), $percent))"
done

# With the same rows, four times the choices should take about four times the work. Copying a bit
# set for each choice adds a square, but that only shows in a field of many thousands.
expect_growth 6 'rows_left(postal_zones(each(500, 2000)))'
expect_growth 6 'shrink_long_fields(each(100, 400))'
expect_growth 6 'shrink_long_ordered_fields(each(100, 400))'

# Choices that are all alike are searched as one, so a hundred of each add just one pass over them.
expect_growth 2 'shrink_long_ordered_fields(each(1, 100))'

# Where no rows overlap, marking them as ordered changes no outcome, so it should add little work.
for seed in 0 1 2 3 4 5; do
  expect_growth 4 "shrink_lookup($seed, 500, each(false, true))"
done

# How the impossible inputs are written should hardly matter. An ordered result starts from the
# plain one, so this limits both.
for spelling in by_city by_city_and_speed by_city_and_country; do
  for seed in 0 1; do
    expect_growth 2 "ordered_rows_left(drawn_cities($seed, 500, each(:by_country, :$spelling)))"
  done
done

# Each new row of a price list takes in the earlier rows' choices, so the result itself grows with
# the square of the rows. The work shouldn't grow much faster.
for kind in unmarked marked bands; do
  for seed in 0 1 2 3; do
    expect_growth 20 "ordered_rows_left(drawn_prices($seed, each(80, 320), :$kind))"
  done
done

exit $status
