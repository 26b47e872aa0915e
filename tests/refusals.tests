// Which tables and names are refused, and what the failures say.

import shrinker {
  Contradiction, Field, Flaw, Shrunk, Table, UnknownOutcome, check, shrink, shrink_ordered,
  shrink_with_otherwise,
}
import ./support/builders { as_ordered, table_of, with_sources }
import ./support/drawn { Shape, random_table }
import ./support/model { contradicting_pairs, fits, is_contradictory, possible_inputs }
import ./support/samples { free_is_charged, overlapping, shipping }

fn refusal<E: Shown>(call: fn() -> Shrunk fails E) -> Text {
  _ = call() catch problem { return "{problem}" }
  "accepted"
}

test "each call refuses an impossible combination that lacks a cell" {
  table = shipping(["* * = waive"], ["free"])
  message = "impossible[0] has 1 cell, but needs 2"
  expect refusal(() => shrink(table)) == message
  expect refusal(() => shrink_ordered(table)) == message
  expect refusal(() => shrink_with_otherwise(table, "waive")) == message
}

test "a table that check refuses isn't shrunk" {
  expect shrink(table_of([2], ["0 0 = yes"])) fails Flaw.wrong_cell_count(:row(0), 1, 2)
  expect shrink(table_of([2], ["* = yes", "1 = no"])) fails Contradiction { .. }
}

test "a flaw is refused even in a row that's hidden" {
  var rows = copy overlapping
  rows[1] = "por express = charge"
  expect check(as_ordered(shipping(rows))) fails Flaw.unknown_choice(:row(1), "plan", "por")
  expect shrink(as_ordered(shipping(rows))) fails Flaw.unknown_choice(:row(1), "plan", "por")
}

test "a flaw is reported before any contradiction" {
  table = table_of([2], ["0 = yes", "0 = no", "7 = no"])
  expect check(table) fails Flaw.unknown_choice(:row(2), "f0", "7")
}

test "flaws are reported from the fields, the rows and the impossible combinations, in that order" {
  var table = table_of([0, 2], ["* 0", "7 8|9", "*"].map(text => "{text} = yes"), ["* 5", "*"])
  table.fields[1].choices.push("0")
  expect check(table) fails Flaw.no_choices("f0")
  table.fields[0].choices.push("0")
  expect check(table) fails Flaw.repeated_choice("f1", "0")
  table.fields[1].choices.truncate(2)
  expect check(table) fails Flaw.unknown_choice(:row(1), "f0", "7")
  table.fields[0].choices.push("7")
  expect check(table) fails Flaw.unknown_choice(:row(1), "f1", "8")
  table.fields[1].choices.append(["8", "9"])
  expect check(table) fails Flaw.wrong_cell_count(:row(2), 2, 1)
  table.rows.truncate(2)
  expect check(table) fails Flaw.unknown_choice(:impossible(0), "f1", "5")
  table.fields[1].choices.push("5")
  expect check(table) fails Flaw.wrong_cell_count(:impossible(1), 2, 1)
  table.impossible.truncate(1)
  expect check(table) succeeds
}

test "contradictory rows are refused with a possible input that they both match" {
  table = table_of([3, 2], ["0 0 = no", "1|2 * = yes", "* 1 = no"], ["1 1"])
  message = {
    check(table)
    "accepted"
  } catch problem {
    "{problem}"
  }

  expect message == `rows[1] gives "yes" but rows[2] gives "no" for (f0=2, f1=1)`
}

test "the first row to contradict an earlier one is reported, with the first that it contradicts" {
  table = table_of([3], ["0 = yes", "1 = yes", "2 = maybe", "1|2 = no", "0 = no"])
  expect check(table) fails Contradiction { first_row: 1, second_row: 3, .. }
}

test "a contradiction is refused even if an ordered result is asked for" {
  expect shrink(shipping(overlapping)) fails Contradiction(found)
    and (found.first_row, found.second_row) == (0, 1)
    and found.input == ["pro", "express"]
  expect shrink_ordered(shipping(overlapping)) fails Contradiction(again)
    and (again.first_row, again.second_row) == (0, 1)
    and again.input == ["pro", "express"]
}

test "rows may overlap where they agree, or where no input is possible" {
  check(table_of([2, 2], ["0 * = yes", "* 0 = yes", "0 * = yes"]))
  check(table_of([3, 2], ["1|2 * = yes", "* 1 = no"], ["1 1", "2 1"]))
}

// The rows disagree on express, which the first few of the 40 depots don't offer.
fn depots(without_express: Size) -> Table {
  impossible = List.filled_by(without_express, depot => "{depot} express")
  var table = table_of([40], ["* express = charge", "* * = waive"], impossible)
  table.fields[0].name = "depot"
  table.fields.push(Field { name: "speed", choices: ["normal", "express"] })
  table
}

test "rows contradict each other until the last of a long field's choices is ruled out" {
  expect refusal(() => shrink(depots(without_express: 39)))
    == `rows[0] gives "charge" but rows[1] gives "waive" for (depot=39, speed=express)`
  shrunk = shrink(depots(without_express: 40))
  expect with_sources(shrunk) == ["* * = waive from [1]"] and shrunk.never_applying == [0]
}

test "a table is refused exactly when it's contradictory" (seed: Int) {
  table = random_table(seed, 8, each(Shape.all))
  check(table) catch Contradiction(found) {
    (first, second) = (table.rows[found.first_row], table.rows[found.second_row])
    expect possible_inputs(table).has(found.input)
    expect fits(first.cells, found.input) and fits(second.cells, found.input)
    expect first.outcome == found.first_outcome and second.outcome == found.second_outcome
    expect first.outcome != second.outcome
    expect contradicting_pairs(table).min() == (found.second_row, found.first_row)
    expect found.field_names == table.fields.map(field => field.name)
    expect shrink(table) fails Contradiction(again) and again == found
    expect shrink_ordered(table) fails Contradiction(in_order) and in_order == found
    return
  }

  expect not is_contradictory(table)
}

test "a name that no row gives is refused" {
  name = each("Charge", "charge ", "")
  expect shrink_with_otherwise(free_is_charged(), name) fails UnknownOutcome(found)
    and "{found}" == "no row gives \"{name}\", which is named for \"otherwise\""
  expect shrink_with_otherwise(shipping([]), name) fails UnknownOutcome(_)
}

test "a flaw or a contradiction is reported before the name" {
  expect shrink_with_otherwise(shipping(overlapping), "Charge") fails Contradiction {
    first_row: 0,
    second_row: 1,
    ..,
  }

  expect shrink_with_otherwise(
    shipping(overlapping + ["por * = waive"]),
    "Charge",
  ) fails Flaw.unknown_choice(:row(4), "plan", "por")
}
