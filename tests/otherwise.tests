// Results that end in the outcome that the caller names.

import shrinker {
  Contradiction, Flaw, Obstacle, Table, UnknownOutcome, shrink_ordered, shrink_with_otherwise,
}
import ./support/builders {
  as_ordered, ending_in, row_for_anything, spell, spelled_out_from, table_of, with_sources,
}
import ./support/checks { expect_name_is_honored, expect_name_is_set_aside, expect_same_outcomes }
import ./support/drawn { Shape, consistent_table, random_table }
import ./support/samples {
  exported, motor_insurance, nested_exceptions, overlapping, pairs, shipping,
}

fn free_is_charged() -> Table {
  spelled_out_from(as_ordered(shipping(["free * = charge", "* * = waive"])))
}

test "either outcome can be the last" {
  expect with_sources(shrink_with_otherwise(free_is_charged(), "charge"))
    == ["plus|pro * = waive from [2, 3, 4, 5]", "* * = charge from [0, 1]"]
  expect with_sources(shrink_with_otherwise(free_is_charged(), "waive"))
    == ["free * = charge from [0, 1]", "* * = waive from [2, 3, 4, 5]"]
}

test "naming the rare outcome can cost a row" {
  shrunk = shrink_with_otherwise(shipping(exported), "charge")
  expect spell(shrunk.table.rows[..2]).sorted() == ["* normal = waive", "plus|pro * = waive"]
  expect with_sources(shrunk)[2..] == ["* * = charge from [1]"]
  expect shrunk.examples[2] == ["free", "express"]
  expect shrink_ordered(shipping(exported)).table.rows.size == 2
}

test "an ordered table keeps its own last outcome" {
  shrunk = shrink_with_otherwise(as_ordered(shipping(overlapping)), "charge")
  expect with_sources(shrunk) == ["plus|pro * = waive from [0, 2]", "* * = charge from [3]"]
  expect shrunk.never_applying == [1]
}

test "an impossible input needs no outcome" {
  rows: List<Text> = [
    "free normal = charge",
    "plus normal = waive",
    "plus express = waive",
    "pro * = waive",
  ]
  shrunk = shrink_with_otherwise(shipping(rows, ["free express"]), "charge")
  expect with_sources(shrunk) == ["plus|pro * = waive from [1, 2, 3]", "* * = charge from [0]"]
  expect shrunk.examples[1] == ["free", "normal"]
}

test "a name that no row gives is refused" {
  name = each("Charge", "charge ", "")
  expect shrink_with_otherwise(free_is_charged(), name) fails UnknownOutcome(found)
    and "{found}" == "no row gives \"{name}\", which is named for \"otherwise\""
  expect shrink_with_otherwise(shipping([]), name) fails UnknownOutcome(_)
}

test "a flaw or a contradiction is reported before the name" {
  expect shrink_with_otherwise(shipping(overlapping), "Charge") fails Contradiction {
    first_row: 0,
    second_row: 1,
    ..,
  }

  expect shrink_with_otherwise(
    shipping(overlapping + ["por * = waive"]),
    "Charge",
  ) fails Flaw.unknown_choice(:row(4), "plan", "por")
}

test "the empty text can be named" {
  shrunk = shrink_with_otherwise(table_of([3], ["0 =", "1|2 = yes"]), "")
  expect spell(shrunk.table.rows) == ["1|2 = yes", "* = "]
}

test "a table with no fields is all otherwise" {
  table = as_ordered(table_of([], ["= yes", "= no"]))
  expect with_sources(shrink_with_otherwise(table, "yes")) == [" = yes from [0]"]
  expect shrink_with_otherwise(table, "no").why_no_otherwise == Obstacle.never_given
}

test "the named outcome can be an earlier row's too" {
  expect spell(shrink_with_otherwise(nested_exceptions(), "a").table.rows)
    == ["1|3 1|3 1|3 = a", "1|2 1|2 1|2 = b", "* * * = a"]
}

test "nine motor rules end in standard, even after they're spelled out" {
  policy = motor_insurance()
  (table, most) = each((policy, 9), (spelled_out_from(policy), 10))
  short = shrink_with_otherwise(table, "standard").table
  expect short.rows.size <= most and short.rows.last() == row_for_anything(policy, "standard")
  expect_same_outcomes(short, policy)
}

test "thirty pairs keep their last outcome" {
  rows = shrink_with_otherwise(pairs(30), "accept").table.rows
  expect rows.size <= 31 and rows.last() == row_for_anything(pairs(30), "accept")
}

test "an input that had no outcome doesn't get the named one" {
  expect expect_name_is_set_aside(shipping(exported[..5]), "waive")
    == `(pro, express) has no outcome, and "otherwise" would give it one`
}

test "no last row is added that would decide nothing" {
  hidden = as_ordered(shipping(["free * = charge", "plus|pro * = waive", "* * = refer"]))
  impossible = shipping(["free * = refer", "plus|pro * = waive"], ["free *"])
  expect expect_name_is_set_aside(each(hidden, impossible), "refer")
    == `no possible input gets the outcome that's named for "otherwise"`
}

test "where both of those reasons apply, the input with no outcome is given" {
  rows: List<Text> = ["free|plus * = waive", "free express = refer", "pro normal = waive"]
  shrunk = shrink_with_otherwise(as_ordered(shipping(rows)), "refer")
  expect shrunk.why_no_otherwise == Obstacle.undecided(["pro", "express"])
  expect shrunk.table.rows.map(row => row.outcome) == ["waive", "waive"]
  expect shrunk.never_applying == [1]
}

test "a name isn't refused if no input is possible" {
  table = shipping(["free * = charge", "* * = waive"], ["* normal", "* express"])
  shrunk = shrink_with_otherwise(each(table, as_ordered(table)), "waive")
  expect shrunk.table.rows.is_empty() and shrunk.never_applying == [0, 1]
  expect shrunk.why_no_otherwise == Obstacle.never_given
}

test "an ordered table doesn't grow to end in the name" {
  rows: List<Text> = ["free express = charge", "* * = waive"]
  expect expect_name_is_set_aside(as_ordered(shipping(rows)), "charge")
    == `no way was found to end in that "otherwise" without adding rows`

  // With a row to spare, there's room.
  roomy = shrink_with_otherwise(as_ordered(shipping(rows + ["pro * = waive"])), "charge")
  expect roomy.table.rows.size == 3 and roomy.why_no_otherwise is none
}

test "a row is left narrow to spare something for the last" {
  // The first row could take the one input that reaches the last. Without it, "b" needs three rows.
  table = as_ordered(
    table_of(
      [2, 2, 2, 2],
      ["0 0 0 0 = a", "* * * 0 = b", "* * * * = a"],
      ["1 * * 1", "* 1 * 1", "* * 1 1"],
    )
  )
  expect spell(shrink_with_otherwise(table, "a").table.rows) == spell(table.rows)
}

test "it lacks just one of several choices that are all alike" {
  table = as_ordered(
    table_of(
      [2, 2, 2, 4],
      ["0 0 0 0 = a", "* * * 0 = b", "* * * * = a"],
      ["1 * * 1|2|3", "* 1 * 1|2|3", "* * 1 1|2|3"],
    )
  )
  expect shrink_with_otherwise(table, "a").table.rows[0].cells[3] is :one_of(listed)
    and listed.size == 3
  expect_name_is_honored(table, "a")
}

fn expect_each_name_is_honored(table: Table) {
  for name in Set.of(table.rows.map(row => row.outcome)) { expect_name_is_honored(table, name) }
}

test "the rules hold for drawn tables, whichever outcome is named" (seed: Int) {
  shape = each(Shape.all)
  expect_each_name_is_honored(as_ordered(random_table(seed, 12, shape)))
  expect_each_name_is_honored(consistent_table(seed, 12, shape))
}

// Most drawn tables leave some input undecided.
fn drawn_without_gaps(seed: Int, shape: Shape) -> Table {
  table = as_ordered(random_table(seed, 12, shape))
  ending_in(table.rows.first()?.outcome else "only", table)
}

test "the rules hold for ordered tables that decide every input" (seed: Int) {
  expect_each_name_is_honored(drawn_without_gaps(seed, each(Shape.all)))
}

test "the rules hold when those are spelled out" (seed: Int) {
  expect_each_name_is_honored(
    spelled_out_from(drawn_without_gaps(seed, each(Shape.small, Shape.odd)))
  )
}
