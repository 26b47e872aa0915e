// Tables that are drawn at random.

import random { Rng }
import shrinker { Cell, Field, Row, Table }
import ./builders { numbered_fields, spelled_out }
import ./model { disagree, possible_inputs }

// `wideness` is the chance that a cell isn't just one choice.
pub fn random_pattern(edit rng: Rng, fields: [Field], wideness: F64) -> List<Cell> {
  fields.map(field => {
    if not rng.chance(wideness) { return Cell.one_of(rng.sample(field.choices, 1)) }
    if rng.chance(0.5) { return Cell.anything }
    Cell.one_of(rng.sample(field.choices, Size(rng.between(1, field.choices.size))))
  })
}

// The kinds of table that are drawn. Each has few enough inputs for the model to try them all.
pub type Shape =
  | small  // Up to five fields of up to four choices.
  | long   // Six to nine fields.
  | wide   // One field has more choices than a word has bits, and some inputs are impossible.
  | odd    // Names are easy to confuse, fields share theirs, and cells repeat their choices.

pub const odd_names: List<Text> = ["", " ", "*", "a", "A", "a ", "a|A", "\u{e9}", "e\u{301}"]

fn random_fields(edit rng: Rng, shape: Shape) -> List<Field> {
  match shape {
    :small => numbered_fields(List.filled_by(rng.between(0, 5), _ => Size(rng.between(1, 4))))
    :long => numbered_fields(List.filled(rng.between(6, 9), Size(2)))
    :wide => {
      var sizes = List.filled_by(rng.between(0, 2), _ => Size(rng.between(2, 3)))
      sizes.push(Size(64 * rng.between(1, 2) + rng.between(1, 8)))
      rng.shuffle(edit sizes)
      numbered_fields(sizes)
    }
    :odd => List.filled_by(rng.between(1, 3), _ => {
      Field { name: "same", choices: rng.sample(odd_names, Size(rng.between(2, 6))) }
    })
  }
}

// A position that's often at the edge of a word.
fn random_position(edit rng: Rng, size: Size) -> Int {
  edges: List<Int> = [0, 63, 64, 127, 128, size - 1]
  if rng.chance(0.5) { rng.below(size) } else { rng.sample(edges.filter(at => at < size), 1)[0] }
}

fn random_cells(edit rng: Rng, fields: [Field], wideness: F64, shape: Shape) -> List<Cell> {
  var drawn = random_pattern(edit rng, fields, wideness)
  for at, field in fields {
    // Runs of choices overlap often, and end in different words, which random subsets don't.
    if field.choices.size > 64 and rng.chance(0.7) {
      a = random_position(edit rng, field.choices.size)
      b = random_position(edit rng, field.choices.size)
      drawn[at] = :one_of(copy field.choices[min(a, b)..max(a, b) + 1])
    }

    if shape is :odd and drawn[at] is :one_of(choices) and rng.chance(0.5) {
      repeats = rng.sample(choices, Size(rng.between(1, choices.size)))
      drawn[at] = :one_of(copy choices + repeats)
    }
  }

  drawn
}

// A table whose rows may overlap and may contradict each other.
pub fn random_table(seed: Int, max_rows: Size, shape: Shape) -> Table {
  var rng = random.new(seed)
  fields = random_fields(edit rng, shape)
  wideness = rng.float() * 0.7 + if shape is :long { 0.3 } else { 0.0 }
  outcome_count = rng.between(1, 3)
  rows = List.filled_by(rng.between(0, max_rows), _ => {
    drawn = random_cells(edit rng, fields, wideness, shape)
    outcome = rng.below(outcome_count)
    Row { cells: drawn, outcome: if shape is :odd { odd_names[outcome] } else { "o{outcome}" } }
  })

  impossible = List.filled_by(rng.between(Int(shape is :wide), 4), _ => {
    random_cells(edit rng, fields, if shape is :long { 0.8 } else { 0.5 }, shape)
  })

  Table { fields, rows, impossible }
}

// The same, without the rows that contradict earlier ones.
pub fn consistent_table(seed: Int, max_rows: Size, shape: Shape) -> Table {
  var table = random_table(seed, max_rows, shape)
  inputs = possible_inputs(table)
  for row in replace(edit table.rows, []) {
    if not table.rows.any(earlier => disagree(earlier, row, inputs)) { table.rows.push(row) }
  }

  table
}

// A spelled-out table with no pattern to its outcomes, and with some inputs missing or impossible.
pub fn noisy_table(seed: Int, sizes: [Size]) -> Table {
  var rng = random.new(seed)
  var table = spelled_out(sizes, _ => match rng.below(10) {
    0 => none
    1..=3 => "rare"
    else => "common"
  })

  table.impossible =
    List.filled_by(rng.between(0, 3), _ => random_pattern(edit rng, table.fields, 0.5))
  table
}

// Ordered rules that each ask something of two to four fields. The last is for anything.
pub fn next_policy(edit rng: Rng, sizes: [Size], count: Size, outcome_count: Int) -> Table {
  fields = numbered_fields(sizes)
  rows = List.filled_by(count, at => {
    var drawn = List.filled(fields.size, Cell.anything)
    conditions = if at == count - 1 { 0 } else { min(rng.between(2, 4), fields.size) }
    for field in rng.sample(List.filled_by(fields.size, n => n), Size(conditions)) {
      choices = fields[field].choices
      drawn[field] = :one_of(rng.sample(choices, Size(rng.between(1, choices.size - 1))))
    }

    Row { cells: drawn, outcome: "o{rng.below(outcome_count)}" }
  })

  Table { fields, rows, is_ordered: true }
}

pub fn random_policy(seed: Int, sizes: [Size], count: Size, outcome_count: Int) -> Table {
  var rng = random.new(seed)
  next_policy(edit rng, sizes, count, outcome_count)
}

// Ordered rules that each list this many of every field's choices.
pub fn random_lists(
  edit rng: Rng,
  sizes: [Size],
  count: Size,
  listed: Size,
  outcome_count: Int,
) -> Table {
  fields = numbered_fields(sizes)
  rows = List.filled_by(count, _ => Row {
    cells: fields.map(field => Cell.one_of(rng.sample(field.choices, listed))),
    outcome: "z{rng.below(outcome_count)}",
  })

  Table { fields, rows, is_ordered: true }
}
