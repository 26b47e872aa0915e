// Runs tables that are too large for an ordinary test through the built package.

import shrinker {
  Cell, Contradiction, Row, Shrunk, Table, cells, check, shrink, shrink_ordered,
  shrink_with_otherwise,
}
import ../tests/support/builders { as_ordered, numbered_fields, only, row_for_anything }
import ../tests/support/samples { cities, pairs, postcodes, price_bands, price_list }

type Wrong { what: Text }

Wrong is Shown {
  fn text(self) -> Text { @what }
}

fn within_ten_seconds<E>(what: Str, call: fn() -> Shrunk fails E) -> Shrunk {
  start = Clock.monotonic()
  shrunk = call()
  elapsed = Clock.monotonic() - start
  if elapsed > 10s { fail Wrong { what: "{what} took {elapsed}" } }
  shrunk
}

fn expect_ending(table: Table, otherwise: Text?) {
  outcome = otherwise else return
  if table.rows.last() != row_for_anything(table, outcome) {
    fail Wrong { what: "the table doesn't end in {outcome}" }
  }
}

// An export of 12,000 rows, with a field of 250 choices and some impossible combinations.
fn check_long_export(is_ordered: Bool, wants_order: Bool, otherwise: Text? = none) {
  inputs: List<List<Text>> =
    List.filled_by(12_000, n => ["{n / 48}", "{n / 12 % 4}", "{n / 4 % 3}", "{n % 4}"])
  rows = List.filled_by(inputs.size, n => Row {
    cells: cells(inputs[n]),
    outcome: if n / 48 % 3 == 0 { "third" } else if n % 4 == n / 12 % 4 { "same" } else { "other" },
  })

  impossible: List<List<Cell>> = [cells(["63|64|249", "*", "*", "*"]), cells(["*", "3", "*", "0"])]
  table = Table { fields: numbered_fields([250, 4, 3, 4]), rows, impossible, is_ordered }
  short = if otherwise is some(name) {
    shrink_with_otherwise(table, name).table
  } else if wants_order {
    shrink_ordered(table).table
  } else {
    shrink(table).table
  }

  // In order, it takes one rule for the thirds, four for the same choices and one for the rest.
  if short.rows.size > if short.is_ordered { 6 } else { 9 } {
    fail Wrong { what: "the export still has {short.rows.size} rows" }
  }

  expect_ending(short, otherwise)
  for n, input in inputs {
    is_impossible = input[0] is "63" | "64" | "249" or input[1] == "3" and input[3] == "0"
    wanted: Text? = if is_impossible { none } else { rows[n].outcome }
    if short.outcome_of(input) != wanted { fail Wrong { what: "{input} changed its outcome" } }
  }
}

// The search recurses once for each field here, since each impossible combination rules out the
// inputs whose first 1 is in that field. That leaves one possible input, which is all zeros.
fn staircase(depth: Size, outcomes: [Text]) -> Table {
  Table {
    fields: numbered_fields(List.filled(depth, Size(2))),
    rows: outcomes.map(outcome => Row { cells: List.filled(depth, Cell.anything), outcome }),
    impossible: List.filled_by(depth, first => List.filled_by(depth, at => {
      if at > first { Cell.anything } else { Cell.one_of(["{Int(at == first)}"]) }
    })),
  }
}

fn check_deep_refusal() {
  check(staircase(1000, ["yes", "no"])) catch Contradiction(found) {
    if found.input == List.filled(1000, Text("0")) { return }
  }

  fail Wrong { what: "the deep search missed the one possible input" }
}

// Shrinking this takes time that grows with the cube of the depth, so it's shallower.
fn check_deep_shrinking() {
  table = staircase(100, ["yes", "yes"])
  shrunk = shrink(table)
  if shrunk.table.rows != table.rows[..1] or shrunk.examples != [List.filled(100, Text("0"))] {
    fail Wrong { what: "the staircase didn't shrink to one row of stars" }
  }
}

fn check_many_pairs(otherwise: Text?) {
  table = pairs(30)
  shrunk = if otherwise is some(name) {
    within_ten_seconds("the named pairs", () => shrink_with_otherwise(table, name))
  } else {
    within_ten_seconds("the pairs", () => shrink(table))
  }

  expect_ending(shrunk.table, otherwise)
  if shrunk.table.rows.size > 31 or not shrunk.never_applying.is_empty() {
    fail Wrong { what: "the pairs came back as {shrunk.table.rows.size} rows" }
  }
}

// Fails unless each outcome has one row, which comes from exactly the original rows that give it.
fn expect_a_row_for_each_outcome(table: Table, shrunk: Shrunk) {
  var wanted = Map<Text, List<Size>>()
  for at, row in table.rows { wanted.get_or_insert(row.outcome, []).push(at) }
  if shrunk.table.rows.size != wanted.size or not shrunk.never_applying.is_empty() {
    fail Wrong { what: "{wanted.size} outcomes came back as {shrunk.table.rows.size} rows" }
  }

  for at, row in shrunk.table.rows {
    if wanted.get(row.outcome) != shrunk.sources[at] {
      fail Wrong { what: "{row.outcome} has the wrong sources" }
    }
  }
}

fn check_postcodes() {
  table = postcodes(8000)
  shrunk = within_ten_seconds("the postcodes", () => shrink(table))
  expect_a_row_for_each_outcome(table, shrunk)
}

fn check_blocked_codes() {
  var rows = List.filled_by(2000, n => Row { cells: [only(2 * n)], outcome: "block" })
  rows.push(Row { cells: [:anything], outcome: "allow" })
  table = Table { fields: numbered_fields([4000]), rows, is_ordered: true }
  shrunk = within_ten_seconds("the blocked codes", () => shrink(table))
  expect_a_row_for_each_outcome(table, shrunk)
}

fn check_cities() {
  table = cities(3000)
  plain = within_ten_seconds("the cities", () => shrink(table)).table
  ordered = within_ten_seconds("the cities in order", () => shrink_ordered(table)).table
  if plain.rows.size != 8 or ordered.rows.size > 6 {
    fail Wrong { what: "the cities came back as {plain.rows.size} and {ordered.rows.size} rows" }
  }

  // A lookup goes through all of the impossible combinations, so this tries a sample.
  for n in 0..table.rows.size by 37 {
    input = table.rows[n].cells.map(cell => "{cell}")
    wanted = table.rows[n].outcome
    if plain.outcome_of(input) != wanted or ordered.outcome_of(input) != wanted {
      fail Wrong { what: "{input} changed its outcome" }
    }
  }
}

// A lookup goes through up to two million listed choices here, so this tries a sample.
fn expect_own_prices(table: Table, shrunk: Shrunk) {
  expect_a_row_for_each_outcome(table, shrunk)
  for n in 0..table.rows.size by 37 {
    input = List.filled_by(table.fields.size, at => "{n % table.fields[at].choices.size}")
    if shrunk.table.outcome_of(input) != "p{n}" { fail Wrong { what: "{input} changed its price" } }
  }
}

fn check_price_list() {
  table = price_list(2000)
  expect_own_prices(table, within_ten_seconds("the prices", () => shrink_ordered(table)))
  named = within_ten_seconds("naming a price", () => shrink_with_otherwise(table, "p0"))
  expect_own_prices(table, named)
  expect_ending(named.table, "p0")
}

fn check_naming_the_first_ordered_price() {
  table = as_ordered(price_list(2000))
  named = within_ten_seconds("the first price", () => shrink_with_otherwise(table, "p0"))
  expect_own_prices(table, named)
  expect_ending(named.table, "p0")
  if named.why_no_otherwise is some(why) { fail Wrong { what: "p0 was set aside: {why}" } }
}

fn check_price_bands() {
  table = price_bands(2000)
  expect_own_prices(table, within_ten_seconds("the bands", () => shrink(table)))
}

fn main() {
  check_long_export(is_ordered: false, wants_order: false)
  check_long_export(is_ordered: false, wants_order: true)
  check_long_export(is_ordered: true, wants_order: true)
  check_long_export(is_ordered: false, wants_order: true, otherwise: "other")
  check_long_export(is_ordered: true, wants_order: true, otherwise: "other")
  check_many_pairs(otherwise: none)
  check_many_pairs(otherwise: "accept")
  check_deep_refusal()
  check_deep_shrinking()
  check_postcodes()
  check_blocked_codes()
  check_cities()
  check_price_list()
  check_naming_the_first_ordered_price()
  check_price_bands()
}
