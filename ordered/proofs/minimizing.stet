// The lemmas that carry facts between rules and their condensed forms.

part of minimizing

import ../../cubes { Point, covers }
import ../../encoding { is_in_range }
import ../grouping { Grouping }
import ../meaning { first_match, is_left, outcome_at }

// What holds between condensed rules still holds when they're expanded.
proof fn expanding_keeps_the_outcomes(
  fields: [Field],
  grouping: Grouping,
  rules: [Rule],
  impossible: [Cube],
  condensed: [Rule],
  condensed_impossible: [Cube],
  best: [Rule],
  expanded: [Rule],
) {
  require grouping.expand.positions.size == fields.size
  require every at, field in fields { grouping.expand.positions[at].size == field.choices.size }
  require every rule in rules { grouping.preserves(rule.cube) },
    every cube in impossible { grouping.preserves(cube) }
  require are_in_range(fields, rules)
  require grouping.condense.turns_rules(rules, condensed),
    grouping.expand.turns_rules(best, expanded)
  require condensed_impossible.size == impossible.size
  require every at, cube in impossible { grouping.condense.turns(cube, condensed_impossible[at]) }
  require agree_in_order(best, condensed, condensed_impossible)
  claim agree_in_order(expanded, rules, impossible)

  prove every point: Point {
    covers(impossible, point) or outcome_at(expanded, point) == outcome_at(rules, point)
  } by {
    if is_in_range(fields, point) {
      groups = range_list(0, fields.size).map(at => grouping.expand.positions[at][point[at]])
      prove groups.size == point.size
        and every at in 0..point.size { groups[at] == grouping.expand.positions[at][point[at]] }
      prove every at, rule in rules { rule.cube.has(point) == condensed[at].cube.has(groups) }
      prove every at, rule in best { rule.cube.has(groups) == expanded[at].cube.has(point) }
      prove every at, cube in impossible { cube.has(point) == condensed_impossible[at].has(groups) }
      prove outcome_at(rules, point) == outcome_at(condensed, groups)
      prove outcome_at(expanded, point) == outcome_at(best, groups)
      prove covers(impossible, point) == covers(condensed_impossible, groups)
    } else {
      prove every rule in expanded { not rule.cube.has(point) }
    }
  }
}

// Whether the groups are those of the point's choices.
spec fn are_groups_of(point: [Size], groups: [Size], grouping: Grouping) -> Bool {
  point.size == grouping.expand.positions.size == groups.size
    and every at, group_of in grouping.expand.positions { group_of.get(point[at]) == groups[at] }
}

spec fn are_groups(groups: [Size], grouping: Grouping) -> Bool {
  groups.size == grouping.condense.positions.size
    and every at, firsts in grouping.condense.positions { groups[at] < firsts.size }
}

spec fn is_grouping_of(fields: [Field], grouping: Grouping) -> Bool {
  grouping.is_reversible()
    and grouping.expand.positions.size == fields.size
    and every at, field in fields { grouping.expand.positions[at].size == field.choices.size }
}

spec fn condenses(grouping: Grouping, cubes: [Cube], condensed: [Cube]) -> Bool {
  cubes.size == condensed.size and every at, cube in cubes {
    grouping.preserves(cube) and grouping.condense.turns(cube, condensed[at])
  }
}

proof fn has_groups(fields: [Field], grouping: Grouping, point: Point) {
  require is_grouping_of(fields, grouping), is_in_range(fields, point)
  claim any groups: Point { are_groups_of(point, groups, grouping) }

  prove are_groups_of(
    point,
    range_list(0, fields.size).map(at => grouping.expand.positions[at][point[at]]),
    grouping,
  )
}

proof fn has_members(grouping: Grouping, groups: Point) {
  require grouping.is_reversible(), are_groups(groups, grouping)
  claim any point: Point { are_groups_of(point, groups, grouping) }

  prove are_groups_of(
    range_list(0, groups.size).map(at => grouping.condense.positions[at][groups[at]]),
    groups,
    grouping,
  )
}

proof fn cubes_correspond(grouping: Grouping, cubes: [Cube], condensed: [Cube]) {
  require condenses(grouping, cubes, condensed)
  claim every point: Point {
    every groups: Point {
      if are_groups_of(point, groups, grouping) {
        covers(cubes, point) == covers(condensed, groups)
      }
    }
  }
}

proof fn condensing_keeps_the_ending(
  fields: [Field],
  grouping: Grouping,
  otherwise: Rule,
  rules: [Rule],
  impossible: [Cube],
  last: Rule,
  condensed: [Rule],
  condensed_impossible: [Cube],
) {
  require is_grouping_of(fields, grouping), is_whole(otherwise.cube, fields)
  require can_end_in(otherwise, rules, impossible)
  require every rule in rules { grouping.preserves(rule.cube) }
  require grouping.condense.turns_rules(rules, condensed)
  require condenses(grouping, impossible, condensed_impossible)
  require grouping.condense.turns(otherwise.cube, last.cube), last.outcome == otherwise.outcome
  claim can_end_in(last, condensed, condensed_impossible)
  claim every groups: Point { last.cube.has(groups) == are_groups(groups, grouping) }
  claim are_in_range(fields, rules)
  claim if comes_last(otherwise.outcome, rules, impossible) {
    comes_last(last.outcome, condensed, condensed_impossible)
  }

  cubes_correspond(grouping, impossible, condensed_impossible)
  prove every groups: Point { last.cube.has(groups) == are_groups(groups, grouping) }
  prove every point: Point {
    every groups: Point {
      if are_groups_of(point, groups, grouping) {
        otherwise.cube.has(point)
          and outcome_at(rules, point) == outcome_at(condensed, groups)
          and first_match(rules, point) == first_match(condensed, groups)
      }
    }
  } by {
    prove every at, rule in rules { rule.cube.has(point) == condensed[at].cube.has(groups) }
  }

  prove every groups: Point {
    last.cube.has(groups)
      == (covers(condensed_impossible, groups) or outcome_at(condensed, groups) is not none)
  } by {
    if are_groups(groups, grouping) { has_members(grouping, groups) }
  }

  prove every point: Point {
    if otherwise.cube.has(point) {
      any groups: Point { are_groups_of(point, groups, grouping) }
    }
  } by {
    has_groups(fields, grouping, point)
  }
}

proof fn expanding_keeps_the_ending(
  grouping: Grouping,
  impossible: [Cube],
  condensed_impossible: [Cube],
  best: [Rule],
  expanded: [Rule],
) {
  require grouping.is_reversible(), condenses(grouping, impossible, condensed_impossible)
  require grouping.expand.turns_rules(best, expanded)
  require is_needed(best.size - 1, best, condensed_impossible)
  require every groups: Point {
    if best[best.size - 1].cube.has(groups) { are_groups(groups, grouping) }
  }

  claim is_needed(expanded.size - 1, expanded, impossible)

  cubes_correspond(grouping, impossible, condensed_impossible)
  prove every groups: Point {
    if is_left(groups, best, condensed_impossible) {
      any point: Point { is_left(point, expanded, impossible) }
    }
  } by {
    has_members(grouping, groups)
    prove every point: Point {
      if are_groups_of(point, groups, grouping) { is_left(point, expanded, impossible) }
    } by {
      prove every at, rule in best { rule.cube.has(groups) == expanded[at].cube.has(point) }
    }
  }
}

proof fn whole_cube_comes_back(
  fields: [Field],
  grouping: Grouping,
  whole: Cube,
  condensed: Cube,
  expanded: Cube,
) {
  require is_grouping_of(fields, grouping), is_whole(whole, fields)
  require grouping.condense.turns(whole, condensed), grouping.expand.turns(condensed, expanded)
  claim expanded.includes(whole)
}
