// Times the package on tables of several shapes, and prints how far each one shrinks.

import random { Rng }
import shrinker { Cell, Row, Table, shrink, shrink_ordered, shrink_with_otherwise }
import ../tests/support/builders {
  as_ordered, ending_in, numbered_fields, only, spelled_out, spelled_out_from,
}
import ../tests/support/drawn { next_policy, random_lists }
import ../tests/support/samples { cities, pairs, postcodes, price_bands, price_list }

// A table with a row for every input, which `decide` is given as numbers.
fn export_of(sizes: [Size], decide: fn([Int]) -> Int) -> Table {
  spelled_out(sizes, input => {
    numbers = input.map(choice => choice.to_int() else panic("the choices are numbered"))
    "{decide(numbers)}"
  })
}

// A few rules on the first four fields.
fn policy(input: [Int]) -> Int {
  if input[0] % 3 == 0 and input[1] > 0 { return 0 }
  if input[2] == 1 or input[3] == input[1] { return 1 }
  2 + input[0] % 2
}

// Cells for fields of three choices, of which only a few ask anything.
fn sparse_pattern(edit rng: Rng, field_count: Size, conditions: Size) -> List<Cell> {
  var pattern = List.filled(field_count, Cell.anything)
  for field in rng.sample(List.filled_by(field_count, n => n), conditions) {
    pattern[field] = :one_of(["{rng.below(3)}"])
  }

  pattern
}

fn sparse(edit rng: Rng, field_count: Size, row_count: Size, conditions: Size) -> Table {
  Table {
    fields: numbered_fields(List.filled(field_count, Size(3))),
    rows: List.filled_by(row_count, _ => Row {
      cells: sparse_pattern(edit rng, field_count, conditions),
      outcome: "yes",
    }),
    impossible: List.filled_by(20, _ => sparse_pattern(edit rng, field_count, 2)),
  }
}

// A row for each yes-or-no field, which gives the outcome if that one is set.
fn any_flag(field_count: Size) -> Table {
  rows = List.filled_by(field_count, flag => Row {
    cells: List.filled_by(field_count, at => if at == flag {
      Cell.one_of(["1"])
    } else {
      Cell.anything
    }),
    outcome: "review",
  })

  Table { fields: numbered_fields(List.filled(field_count, Size(2))), rows }
}

// It's impossible for a field to be less than the one before it. One row is for a first field
// that's high, and one for a last field that's low.
fn rising(field_count: Size) -> Table {
  fields = numbered_fields(List.filled(field_count, Size(2 * field_count)))
  choices = fields[0].choices
  var impossible = List<List<Cell>>()
  for at in 1..field_count {
    for n in 1..choices.size {
      var pattern = List.filled(field_count, Cell.anything)
      pattern[at - 1] = :one_of([choices[n]])
      pattern[at] = :one_of(copy choices[..n])
      impossible.push(pattern)
    }
  }

  others = List.filled(field_count - 1, Cell.anything)
  rows: List<Row> = [
    Row { cells: [Cell.one_of(copy choices[field_count..])] + others, outcome: "high" },
    Row { cells: others + [Cell.one_of(copy choices[..field_count])], outcome: "low" },
  ]
  Table { fields, rows, impossible }
}

// Cuts each cell down to fifty choices.
fn with_short_lists(take table: Table) -> Table {
  for edit row in table.rows {
    for edit cell in row.cells {
      if edit cell is :one_of(listed) { listed.truncate(50) }
    }
  }

  table
}

fn time(label: Str, table: Table, wants_order: Bool = false) {
  start = Clock.monotonic()
  shrunk = if wants_order { shrink_ordered(table) } else { shrink(table) }
  elapsed = Clock.monotonic() - start
  Console.print("{label}: {table.rows.size} rows to {shrunk.table.rows.size} in {elapsed.ms()} ms")
}

fn time_drawn_rules(sizes: [Size], count: Size, outcome_count: Int) {
  var rng = random.new(1)
  time_policies(
    "{count} rules over {sizes} with {outcome_count} outcomes",
    List.filled_by(100, _ => next_policy(edit rng, sizes, count, outcome_count)),
  )
}

// Rules that each list this many of every field's choices, and then `last` for anything.
fn time_long_lists(sizes: [Size], count: Size, listed: Size, outcome_count: Int, last: Int) {
  var rng = random.new(1)
  policies = List.filled_by(20, _ => {
    ending_in("z{last}", random_lists(edit rng, sizes, count - 1, listed, outcome_count))
  })

  time_policies(
    "{count} rules that list {listed} of {sizes}, with {outcome_count} outcomes and then {last}",
    policies,
  )
}

// Spells the policies out, and prints the means of what comes back.
fn time_policies(label: Str, policies: [Table]) {
  var applying = List<Int>(), plain = List<Int>(), ordered = List<Int>()
  var times = List<Int>(), named = List<Int>(), named_times = List<Int>()
  for rules in policies {
    count = rules.rows.size
    export = spelled_out_from(rules)
    applying.push(count - shrink(rules).never_applying.size)
    plain.push(shrink(export).table.rows.size)
    start = Clock.monotonic()
    ordered.push(shrink_ordered(export).table.rows.size)
    times.push((Clock.monotonic() - start).ms())
    restart = Clock.monotonic()
    named.push(shrink_with_otherwise(export, rules.rows[count - 1].outcome).table.rows.size)
    named_times.push((Clock.monotonic() - restart).ms())
  }

  Console.print(
    "{label}: {mean(applying)} apply, "
      + "{mean(plain)} plain rows, {mean(ordered)} ordered (at most {ordered.max() else 0}) "
      + "in {mean(times)} ms, {mean(named)} with their own last outcome named "
      + "(at most {named.max() else 0}) in {mean(named_times)} ms"
  )
}

fn mean(numbers: [Int]) -> Text { (F64(numbers.sum()) / F64(numbers.size)).to_fixed(1) }

fn time_ordered() {
  for count in [Size(10), 20] {
    time_drawn_rules([4, 3, 4, 4, 3, 3], count, 2)
    time_drawn_rules([4, 3, 4, 4, 3, 3], count, 5)
    time_drawn_rules(List.filled(12, Size(2)), count, 3)
    time_drawn_rules([4, 4, 3, 4, 5, 5, 2], count, 5)
  }

  var rng = random.new(1)
  time("30 pairs", pairs(30))
  time("60 pairs", pairs(60))
  time("20 rules over 40 fields", next_policy(edit rng, List.filled(40, Size(4)), 20, 4))
  time("100 rules over 40 fields", next_policy(edit rng, List.filled(40, Size(4)), 100, 4))
  time("20 rules and 4 long fields", next_policy(edit rng, List.filled(4, Size(1000)), 20, 4))
  time(
    "20 rules and 40,000 choices",
    with_short_lists(next_policy(edit rng, [40_000, 5, 5, 4], 20, 4)),
  )
  time("ordered noise", export_of([4, 4, 3, 4, 5], _ => rng.below(3)), wants_order: true)
  time("ordered noise", export_of([4, 4, 3, 4, 5, 5, 2], _ => rng.below(3)), wants_order: true)
}

fn time_name(label: Str, table: Table, outcome: Str) {
  start = Clock.monotonic()
  shrunk = shrink_with_otherwise(table, outcome)
  elapsed = Clock.monotonic() - start
  ending = if shrunk.why_no_otherwise is some(why) { "{why}" } else { "it ends in {outcome}" }
  Console.print(
    "{label}: {table.rows.size} rows to {shrunk.table.rows.size} in {elapsed.ms()} ms, and {ending}"
  )
}

fn time_named() {
  var rng = random.new(1), table = pairs(30)
  time_name("30 pairs", table, "accept")
  time_name("30 pairs", table, "review")
  table.rows.insert(0, Row { cells: List.filled(60, only(1)), outcome: "rare" })
  time_name("30 pairs and one exception", table, "rare")
  time_name("named noise", export_of([4, 4, 3, 4, 5, 5, 2], _ => rng.below(3)), "0")
}

fn time_many_choices() {
  time_long_lists([30, 30], 10, 11, 2, last: 2)
  time_long_lists([50, 50], 20, 15, 3, last: 3)
  time_long_lists([50, 50], 20, 25, 3, last: 3)
  time_long_lists([16, 16, 16], 20, 7, 3, last: 3)
  time_long_lists([50, 50], 20, 15, 3, last: 0)
  time_long_lists([50, 50], 20, 15, 2, last: 0)
  time(
    "20 nested tiers",
    export_of([20, 20, 20], input => max(input[0], max(input[1], input[2])) % 3),
    wants_order: true,
  )
}

fn time_lookups() {
  time("ordered postcodes", postcodes(8000))
  time("cities", cities(3000))
  time("cities in order", cities(3000), wants_order: true)
  prices = price_list(2000)
  time("prices in order", prices, wants_order: true)
  time_name("ordered prices", as_ordered(prices), "p0")
  time(
    "shared prices in order",
    export_of([1000, 2], input => input[0] + 5 * input[1]),
    wants_order: true,
  )
  time("bands", price_bands(2000))
}

fn time_plain() {
  var rng = random.new(1)
  time("policy", export_of([4, 4, 3, 4, 5], policy))
  time("noise", export_of([4, 4, 3, 4, 5], _ => rng.below(3)))
  time("policy", export_of([4, 4, 3, 4, 5, 5, 2], policy))
  time("noise", export_of([4, 4, 3, 4, 5, 5, 2], _ => rng.below(3)))
  time("250 choices", export_of([250, 4, 3, 4], policy))
  time("one field", export_of([3000], input => input[0] % 3))
  time("parity", export_of(List.filled(12, Size(2)), input => input.sum() % 2))
  time(
    "three to six of nine",
    export_of(List.filled(9, Size(2)), input => Int(3 <= input.sum() <= 6)),
  )
  time("40 fields", sparse(edit rng, 40, 300, 5))
  time("40 fields", sparse(edit rng, 40, 300, 3))
  time("exceptions", export_of([100, 100], _ => Int(rng.below(20) == 0)))
  time("100 flags", any_flag(100))
  time("12 rising fields", rising(12))
  time("24 rising fields", rising(24))
}

fn main() {
  time_plain()
  time_ordered()
  time_named()
  time_many_choices()
  time_lookups()
}
