// Tables that come in several sizes, for test/growth.sh to measure.

import random
import shrinker { Cell, Row, Table, shrink, shrink_ordered }
import ./support/builders { all_but, numbered_fields, spelled_out }
import ./support/drawn { consistent_table, random_policy }
import ./support/samples { Spelling, cities_in }

// Whether a trip starts and ends in the same place, spelled out for every pair of places.
fn round_trips(places: Size) -> Table {
  spelled_out([places, places], input => "{input[0] == input[1]}")
}

// An export in which about this many inputs in a hundred, drawn at random, are exceptions.
fn with_exceptions(sizes: [Size], percent: Int) -> Table {
  var rng = random.new(percent)
  spelled_out(sizes, _ => if rng.below(100) < percent { "exception" } else { "usual" })
}

// Ten rows, which each list a tenth of the postcodes.
fn postal_zones(postcodes: Size) -> Table {
  fields = numbered_fields([postcodes])
  var rows = List<Row>()
  for zone in fields[0].choices.chunks(postcodes / 10) {
    rows.push(Row { cells: [:one_of(copy zone)], outcome: "rate {rows.size % 3}" })
  }

  Table { fields, rows }
}

fn copies_of(choices: [Text], count: Size) -> List<Text> {
  choices.flat_map(choice => List.filled_by(count, n => "{choice}.{n}"))
}

fn stretch_cells(pattern: [Cell], long: Size, count: Size) -> List<Cell> {
  var stretched = copy pattern
  if pattern[long] is :one_of(listed) { stretched[long] = :one_of(copies_of(listed, count)) }
  stretched
}

// Picks a field by the seed, and turns each of its choices into this many that are all alike.
fn with_long_field(take table: Table, seed: Int, count: Size) -> Table {
  if table.fields.is_empty() { return table }
  long = Size(seed % table.fields.size)
  table.fields[long].choices = copies_of(table.fields[long].choices, count)
  for edit row in table.rows { row.cells = stretch_cells(row.cells, long, count) }
  for edit pattern in table.impossible { pattern = stretch_cells(pattern, long, count) }
  table
}

fn shrink_long_fields(count: Size) -> Int {
  List
    .filled_by(
      40,
      seed => rows_left(with_long_field(consistent_table(seed, 8, :small), seed, count)),
    )
    .sum()
}

fn shrink_long_ordered_fields(count: Size) -> Int {
  List
    .filled_by(5, seed => {
      rows_left(with_long_field(random_policy(seed, [4, 3, 4, 4, 3], 20, 3), seed, count))
    })
    .sum()
}

// A row for most codes, or for most codes and speeds, in any order. No two overlap.
fn drawn_lookup(seed: Int, codes: Size) -> Table {
  var rng = random.new(seed), sizes = [codes] + List.filled(seed % 2, Size(2))
  rng.shuffle(edit sizes)
  zone_count = rng.between(1, 4)
  missing = rng.below(2)
  var table =
    spelled_out(sizes, _ => if rng.below(5) < missing { none } else { "z{rng.below(zone_count)}" })
  if rng.chance(0.5) { rng.shuffle(edit table.rows) }
  table
}

fn shrink_lookup(seed: Int, codes: Size, is_ordered: Bool) -> Size {
  ordered_rows_left(Table { ..drawn_lookup(seed, codes), is_ordered })
}

// Cities in ten countries, with a row for each city and speed, which gives its country's zone.
fn drawn_cities(seed: Int, count: Size, spelling: Spelling) -> Table {
  var rng = random.new(seed)
  homes = List.filled_by(count, _ => rng.below(10))
  var table = cities_in(homes, List.filled_by(20, _ => "z{rng.below(4)}"), spelling)
  rng.shuffle(edit table.impossible)
  table
}

type PriceList = unmarked | marked | bands

// A price for each product, or for each product and speed. Half of the seeds repeat a few prices.
fn drawn_prices(seed: Int, products: Size, kind: PriceList) -> Table {
  var rng = random.new(seed)
  var table = spelled_out([products, Size(1 + seed % 2)], input => "p{input}")
  if seed % 4 >= 2 {
    for at in 10..table.rows.size by 10 {
      table.rows[at].outcome = table.rows[rng.below(at)].outcome
    }
  }

  table.is_ordered = kind is not :unmarked
  if kind is :bands {
    for at, edit row in table.rows {
      row.cells[0] = all_but(products, product => product > at / (1 + seed % 2))
    }
  }

  table
}

fn ordered_rows_left(table: Table) -> Size { shrink_ordered(table).table.rows.size }

fn rows_left(table: Table) -> Size { shrink(table).table.rows.size }

test "round trips need two rows for each place" { expect rows_left(round_trips(8)) <= 16 }

test "an export without exceptions needs one row" {
  expect rows_left(with_exceptions([4, 3, 2], 0)) == 1
}

test "zones with the same rate are merged" { expect rows_left(postal_zones(100)) == 3 }

test "choices that are all alike cost no more rows" {
  expect shrink_long_fields(3) == shrink_long_fields(1)
  expect shrink_long_ordered_fields(3) == shrink_long_ordered_fields(1)
}

test "a lookup by one field needs a row for each zone, whether or not it's marked" {
  expect shrink_lookup(each(0, 2, 4), 30, each(false, true)) <= 4
}

test "cities need a row for each zone and speed, however their countries are given" {
  expect rows_left(drawn_cities(each(0..3), 40, each(Spelling.all))) <= 8
}

test "prices that all differ keep a row each" {
  expect ordered_rows_left(drawn_prices(0, 30, each(PriceList.all))) == 30
}
