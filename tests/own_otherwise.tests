// Policies that open with the outcome of their own "otherwise", which could take all of its inputs.

import random
import shrinker { Cell, Row, Table, shrink_with_otherwise }
import ./support/builders { as_ordered, numbered_fields, spell, spelled_out_from, table_of }
import ./support/checks { expect_name_is_honored, expect_same_outcomes }

// It accepts the clean cases of all tiers but the last, refers their others, declines any case with
// a flag set, and otherwise accepts. A clean case may have the last few flags set, if they're
// minor.
fn clean_cases_first(tiers: Size, flags: Size, minor: Size = 0) -> Table {
  most_tiers = List.filled_by(tiers - 1, tier => "{tier}")
  clean = " 0".repeat(flags - minor) + " *".repeat(minor)
  var rows: List<Text> = ["{most_tiers.join("|")}{clean} = accept"]
  for tier in most_tiers { rows.push("{tier}{" *".repeat(flags)} = refer{tier}") }
  for flag in 0..flags {
    rows.push("*{" *".repeat(flag)} 1{" *".repeat(flags - flag - 1)} = decline")
  }

  rows.push("*{" *".repeat(flags)} = accept")
  as_ordered(table_of([tiers] + List.filled(flags, Size(2)), rows))
}

// The table is the policy, in some spelling.
fn expect_own_ending(policy: Table, table: Table, most: Size) {
  shrunk = shrink_with_otherwise(table, "accept")
  expect shrunk.why_no_otherwise is none and shrunk.table.rows.last() == policy.rows.last()
  expect shrunk.table.rows.size <= most
  expect_same_outcomes(shrunk.table, policy)
}

test "six rules keep their own otherwise" {
  policy = clean_cases_first(2, 3)
  expect_own_ending(policy, policy, 6)
  shrunk = shrink_with_otherwise(policy, "accept")
  expect shrunk.table.rows.size == 6
  expect shrunk.sources[5] == [5] and shrunk.examples[5] == ["1", "0", "0", "0"]
    or shrunk.sources[5] == [0] and shrunk.examples[5] == ["0", "0", "0", "0"]
}

test "ten rules keep it, even after they're spelled out" {
  policy = clean_cases_first(5, 4)
  (table, most) = each((policy, Size(10)), (spelled_out_from(policy), 12))
  expect_own_ending(policy, table, most)
}

test "so do twenty, whether or not the last flag is minor" {
  set_time_limit(120s)
  policy = clean_cases_first(10, 9, each(0, 1))
  (table, most) = each((policy, Size(20)), (spelled_out_from(policy), 24))
  expect_own_ending(policy, table, most)
}

test "an otherwise that lists every choice is kept too" {
  rows: List<Text> = [
    "0 0 0 0 = accept",
    "0 * * * = refer0",
    "* 1 * * = decline",
    "* * 1 * = decline",
    "* * * 1 = decline",
    "1|0 1|0 1|0 1|0 = accept",
  ]
  shrunk = shrink_with_otherwise(as_ordered(table_of([2, 2, 2, 2], rows)), "accept")
  expect shrunk.why_no_otherwise is none
  expect spell(shrunk.table.rows)[5..] == ["* * * * = accept"]
}

// Rules that leave just one input for "otherwise". The first accepts its neighbors along one field,
// and each of the others, in any order, takes one choice that it lacks.
fn drawn_with_one_left(seed: Int) -> Table {
  var rng = random.new(seed), rows = List<Row>()
  fields = numbered_fields(List.filled_by(rng.between(1, 5), _ => Size(rng.between(2, 4))))
  anything = fields.map(_ => Cell.anything)
  left = fields.map(field => rng.sample(field.choices, 1)[0])
  var clean = left.map(choice => Cell.one_of([choice]))
  varied = rng.below(fields.size)
  for at, field in fields {
    others = field.choices.filter(choice => choice != left[at])
    if at == varied { clean[at] = :one_of(others) }
    for choice in others {
      var cells = copy anything
      cells[at] = :one_of([choice])
      rows.push(Row { cells, outcome: if at == varied { "refer{choice}" } else { "decline" } })
    }
  }

  rng.shuffle(edit rows)
  rows.insert(0, Row { cells: clean, outcome: "accept" })
  rows.push(Row { cells: anything, outcome: "accept" })
  Table { fields, rows, is_ordered: true }
}

test "any policy keeps its own otherwise, however little that decides" (seed: Int) {
  policy = drawn_with_one_left(seed)
  expect_own_ending(policy, policy, policy.rows.size)
  expect_name_is_honored(policy, "accept")
}

// The search doesn't promise the fewest rows, so this has fixed seeds.
test "spelled out, such a policy comes back about as long" {
  policy = drawn_with_one_left(each(0..100))
  expect_own_ending(policy, spelled_out_from(policy), policy.rows.size + 1)
}
