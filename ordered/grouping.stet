// A few rules over a field of thousands tell only a few kinds of choice apart. The search works on
// one choice of each kind, which keeps its bit sets and its grid of points small.

import bitset { BitSet }
import ../cubes { Cube }
import ../encoding { Rule }
import ../tables { Field }

// For each field, the old position of each new choice. Several may have the same one.
pub data Numbering { positions: List<List<Size>> }

// `condense` keeps the first choice of each group, and `expand` gives it back its others.
pub data Grouping { condense: Numbering, expand: Numbering }

data Groups { firsts: List<Size>, group_of: List<Size> }

// Groups the choices that none of the cubes tells apart.
pub fn group_choices(fields: [Field], cubes: [Cube]) -> Grouping {
  proved require every cube in cubes { cube.field_count() == fields.size }
  claim result.condense.positions.size == fields.size == result.expand.positions.size
  claim every at, field in fields { result.expand.positions[at].size == field.choices.size }
  claim every cube in cubes { result.preserves(cube) }
  claim result.is_reversible()

  groups = List.filled_by(fields.size, at => groups_of(at, fields[at].choices.size, cubes))
  Grouping {
    condense: Numbering { positions: groups.map(each => each.firsts) },
    expand: Numbering { positions: groups.map(each => each.group_of) },
  }
}

fn groups_of(field: Size, choice_count: Size, cubes: [Cube]) -> Groups {
  proved require every cube in cubes { field < cube.field_count() }
  claim result.group_of.size == choice_count
  claim every choice, group in result.group_of {
    group < result.firsts.size and every cube in cubes {
      cube.allows(field, result.firsts[group]) == cube.allows(field, choice)
    }
  }

  claim every group, first in result.firsts {
    first < choice_count and result.group_of[first] == group
  }

  var firsts = List<Size>(), group_of = List<Size>(), known = Map<List<Size>, Size>()
  for choice in 0..choice_count {
    invariant group_of.size == choice
      and every group, first in firsts { first < choice and group_of[first] == group }
    invariant every holders, group in known {
      group < firsts.size
        and every at, cube in cubes { holders.has(at) == cube.allows(field, firsts[group]) }
    }

    holders = cubes_allowing(field, choice, cubes)
    if known.get(holders) is some(group) {
      group_of.push(group)
    } else {
      known[holders] = firsts.size
      group_of.push(firsts.size)
      firsts.push(choice)
    }
  }

  Groups { firsts, group_of }
}

fn cubes_allowing(field: Size, choice: Size, cubes: [Cube]) -> List<Size> {
  proved require every cube in cubes { field < cube.field_count() }
  claim every at, cube in cubes { result.has(at) == cube.allows(field, choice) }

  var holders = List<Size>()
  for at, cube in cubes {
    if cube.allows(field, choice) { holders.push(at) }
  }

  holders
}

// The number of each field's new choices.
pub fn Numbering.sizes(self) -> List<Size> { @positions.map(positions => positions.size) }

pub fn Numbering.cube(self, cube: Cube) -> Cube {
  require cube.field_count() == @positions.size
  claim @turns(cube, result)

  Cube(
    List.filled_by(cube.field_count(), field => renumber(cube.choices(field), @positions[field]))
  )
}

pub fn Numbering.rule(self, rule: Rule) -> Rule {
  proved require rule.cube.field_count() == @positions.size
  claim @turns(rule.cube, result.cube) and result.outcome == rule.outcome

  Rule { cube: @cube(rule.cube), outcome: rule.outcome }
}

pub fn Numbering.rules(self, rules: [Rule]) -> List<Rule> {
  proved require every rule in rules { rule.cube.field_count() == @positions.size }
  claim @turns_rules(rules, result)

  rules.map(rule => @rule(rule))
}

fn renumber(choices: BitSet, positions: [Size]) -> BitSet {
  claim every n: Size {
    result.has(n) == (n < positions.size and choices.has(positions[n]))
  }

  var renumbered = BitSet.new()
  for n, position in positions {
    if choices.has(position) { renumbered.add(n) }
  }

  renumbered
}

// The claims are written in these terms.

pub spec fn Numbering.turns(self, before: Cube, after: Cube) -> Bool {
  before.field_count() == @positions.size == after.field_count()
    and every field, positions in @positions {
      every n: Size {
        after.allows(field, n) == (n < positions.size and before.allows(field, positions[n]))
      }
    }
}

pub spec fn Numbering.turns_rules(self, before: [Rule], after: [Rule]) -> Bool {
  before.size == after.size and every at, rule in before {
    @turns(rule.cube, after[at].cube) and rule.outcome == after[at].outcome
  }
}

// Whether the cube treats each choice as it does the first of its group.
pub spec fn Grouping.preserves(self, cube: Cube) -> Bool {
  cube.field_count() == @condense.positions.size == @expand.positions.size
    and every field, firsts in @condense.positions {
      every choice, group in @expand.positions[field] {
        group < firsts.size and cube.allows(field, firsts[group]) == cube.allows(field, choice)
      }
    }
}

// Whether each choice has a group, and each group's first choice is in it.
pub spec fn Grouping.is_reversible(self) -> Bool {
  @condense.positions.size == @expand.positions.size
    and every field, firsts in @condense.positions {
      (every group in @expand.positions[field] { group < firsts.size })
        and every group, first in firsts { @expand.positions[field].get(first) == group }
    }
}
