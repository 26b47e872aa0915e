// Tables for the tests to work on.

import random { Rng }
import shrinker { Cell, Field, Row, Table, cells }
import ./model { all_inputs, disagree, first_outcome, possible_inputs }

// Fields named f0, f1 and so on, whose choices are "0", "1" and so on.
pub fn numbered_fields(sizes: [Size]) -> List<Field> {
  List.filled_by(sizes.size, at => {
    Field { name: "f{at}", choices: List.filled_by(sizes[at], n => "{n}") }
  })
}

// Reads cells such as "0 * 1|2".
pub fn pattern(text: Str) -> List<Cell> { cells(text.words().map(word => copy word)) }

// Reads rows such as "0 * 1|2 = yes".
pub fn table_of(sizes: [Size], rows: [Text], impossible: [Text] = []) -> Table {
  Table {
    fields: numbered_fields(sizes),
    rows: rows.map(text => {
      (before, after) = text.cut('=')
      Row { cells: pattern(before), outcome: (after else panic("no outcome")).trim() }
    }),
    impossible: impossible.map(text => pattern(text)),
  }
}

pub fn as_ordered(table: Table) -> Table { Table { ..table, is_ordered: true } }

// `wideness` is the chance that a cell isn't just one choice.
pub fn random_pattern(edit rng: Rng, fields: [Field], wideness: F64) -> List<Cell> {
  fields.map(field => {
    if not rng.chance(wideness) { return Cell.one_of(rng.sample(field.choices, 1)) }
    if rng.chance(0.5) { return Cell.anything }
    Cell.one_of(rng.sample(field.choices, Size(rng.between(1, field.choices.size))))
  })
}

// The kinds of table that are drawn. Each has few enough inputs for the model to try them all.
pub type Shape =
  | small  // Up to five fields of up to four choices.
  | long   // Six to nine fields.
  | wide   // One field has more choices than a word has bits, and some inputs are impossible.
  | odd    // Names are easy to confuse, fields share theirs, and cells repeat their choices.

pub const odd_names: List<Text> = ["", " ", "*", "a", "A", "a ", "a|A", "\u{e9}", "e\u{301}"]

fn random_fields(edit rng: Rng, shape: Shape) -> List<Field> {
  match shape {
    :small => numbered_fields(List.filled_by(rng.between(0, 5), _ => Size(rng.between(1, 4))))
    :long => numbered_fields(List.filled(rng.between(6, 9), Size(2)))
    :wide => {
      var sizes = List.filled_by(rng.between(0, 2), _ => Size(rng.between(2, 3)))
      sizes.push(Size(64 * rng.between(1, 2) + rng.between(1, 8)))
      rng.shuffle(edit sizes)
      numbered_fields(sizes)
    }
    :odd => List.filled_by(rng.between(1, 3), _ => {
      Field { name: "same", choices: rng.sample(odd_names, Size(rng.between(2, 6))) }
    })
  }
}

// A position that's often at the edge of a word.
fn random_position(edit rng: Rng, size: Size) -> Int {
  edges: List<Int> = [0, 63, 64, 127, 128, size - 1]
  if rng.chance(0.5) { rng.below(size) } else { rng.sample(edges.filter(at => at < size), 1)[0] }
}

fn random_cells(edit rng: Rng, fields: [Field], wideness: F64, shape: Shape) -> List<Cell> {
  var drawn = random_pattern(edit rng, fields, wideness)
  for at, field in fields {
    // Runs of choices overlap often, and end in different words, which random subsets don't.
    if field.choices.size > 64 and rng.chance(0.7) {
      a = random_position(edit rng, field.choices.size)
      b = random_position(edit rng, field.choices.size)
      drawn[at] = :one_of(copy field.choices[min(a, b)..max(a, b) + 1])
    }

    if shape is :odd and drawn[at] is :one_of(choices) and rng.chance(0.5) {
      drawn[at] = :one_of(choices + rng.sample(choices, Size(rng.between(1, choices.size))))
    }
  }

  drawn
}

// A table whose rows may overlap and may contradict each other.
pub fn random_table(seed: Int, max_rows: Size, shape: Shape) -> Table {
  var rng = random.new(seed)
  fields = random_fields(edit rng, shape)
  wideness = rng.float() * 0.7 + if shape is :long { 0.3 } else { 0.0 }
  outcome_count = rng.between(1, 3)
  rows = List.filled_by(rng.between(0, max_rows), _ => {
    drawn = random_cells(edit rng, fields, wideness, shape)
    outcome = rng.below(outcome_count)
    Row { cells: drawn, outcome: if shape is :odd { odd_names[outcome] } else { "o{outcome}" } }
  })

  impossible = List.filled_by(rng.between(Int(shape is :wide), 4), _ => {
    random_cells(edit rng, fields, if shape is :long { 0.8 } else { 0.5 }, shape)
  })

  Table { fields, rows, impossible }
}

// The same, without the rows that contradict earlier ones.
pub fn consistent_table(seed: Int, max_rows: Size, shape: Shape) -> Table {
  var table = random_table(seed, max_rows, shape)
  inputs = possible_inputs(table)
  for row in replace(edit table.rows, []) {
    if not table.rows.any(earlier => disagree(earlier, row, inputs)) { table.rows.push(row) }
  }

  table
}

// Spells rows as `table_of` reads them.
pub fn spell(rows: [Row]) -> List<Text> {
  rows.map(row => "{row.cells.map(cell => "{cell}").join(" ")} = {row.outcome}")
}

// A table that has a row for each input that `decide` gives an outcome, as a spreadsheet would.
pub fn spelled_out(sizes: [Size], decide: fn([Text]) -> Text?) -> Table {
  fields = numbered_fields(sizes)
  rows =
    all_inputs(fields).filter_map(input => Row { cells: cells(input), outcome: try decide(input) })
  Table { fields, rows }
}

// A spelled-out table with no pattern to its outcomes, and with some inputs missing or impossible.
pub fn noisy_table(seed: Int, sizes: [Size]) -> Table {
  var rng = random.new(seed)
  var table = spelled_out(sizes, _ => match rng.below(10) {
    0 => none
    1..=3 => "rare"
    else => "common"
  })

  table.impossible =
    List.filled_by(rng.between(0, 3), _ => random_pattern(edit rng, table.fields, 0.5))
  table
}

// A plain table with a row for each possible input that an ordered one gives an outcome.
pub fn spelled_out_from(policy: Table) -> Table {
  rows = possible_inputs(policy).filter_map(input => Row {
    cells: input.map(choice => Cell.one_of([choice])),
    outcome: try first_outcome(policy.rows, input),
  })

  Table { fields: policy.fields, rows, impossible: policy.impossible }
}

// Ordered rules that each ask something of two to four fields. The last is for anything.
pub fn random_policy(seed: Int, sizes: [Size], count: Size, outcome_count: Int) -> Table {
  var rng = random.new(seed)
  fields = numbered_fields(sizes)
  rows = List.filled_by(count, at => {
    var drawn = List.filled(fields.size, Cell.anything)
    conditions = if at == count - 1 { 0 } else { rng.between(2, 4) }
    for field in rng.sample(List.filled_by(fields.size, n => n), Size(conditions)) {
      choices = fields[field].choices
      drawn[field] = :one_of(rng.sample(choices, Size(rng.between(1, choices.size - 1))))
    }

    Row { cells: drawn, outcome: "o{rng.below(outcome_count)}" }
  })

  Table { fields, rows, is_ordered: true }
}
