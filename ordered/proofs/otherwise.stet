// The lemmas for rules that end in "otherwise".

part of otherwise

import ../../encoding { is_in_range }
import ../grouping { Grouping }
import ../meaning { is_left }

proof fn first_ones(rules: [Rule], end: Int, impossible: [Cube]) {
  require 0 <= end <= rules.size
  claim every point: Point {
    first_match(rules[..end], point) == min(first_match(rules, point), end)
  }

  claim every point: Point {
    covers(impossible + rules[..end].map(rule => rule.cube), point)
      == (covers(impossible, point) or first_match(rules, point) < end)
  }
}

proof fn dropping_the_last_ones(otherwise: Rule, rules: [Rule], end: Int, impossible: [Cube]) {
  require can_end_in(otherwise, rules, impossible), 0 <= end <= rules.size
  require end == 0 or rules[end - 1].outcome != otherwise.outcome
  require every at in end..rules.size { rules[at].outcome == otherwise.outcome }
  claim agree_in_order(List<Rule>() + rules[..end] + [otherwise], rules, impossible)
  claim if is_within(otherwise.cube, impossible + rules[..end].map(rule => rule.cube)) {
    not comes_last(otherwise.outcome, rules, impossible)
  } else {
    can_join([], rules[..end], otherwise, impossible)
  }

  first_ones(rules, end, impossible)
}

proof fn splitting_at(at: Size, rules: [Rule], impossible: [Cube]) {
  require is_needed(at, rules, impossible)
  claim not is_within(rules[at].cube, impossible + rules[..at].map(rule => rule.cube))
}

proof fn cutting_changes_nothing(
  otherwise: Rule,
  rules: [Rule],
  at: Size,
  tail: [Rule],
  impossible: [Cube],
) {
  require can_end_in(otherwise, rules, impossible)
  require at < rules.size, rules[at].outcome == otherwise.outcome
  require has_hole(
    tail,
    rules[at],
    rules[at + 1..],
    impossible + rules[..at].map(rule => rule.cube),
  )
  claim can_join(rules[..at], tail, otherwise, impossible)
  claim agree_in_order(rules[..at] + tail + [otherwise], rules, impossible)

  first_ones(rules, at, impossible)
  three_parts(rules[..at], tail, otherwise)
  prove every point: Point {
    if first_match(rules, point) > at {
      outcome_at(rules[at + 1..], point) == outcome_at(rules, point)
    }
  }

  prove agree_in_order(rules[..at] + tail + [otherwise], rules, impossible)
}

proof fn three_parts(head: [Rule], tail: [Rule], otherwise: Rule) {
  claim every point: Point {
    first_match(head + tail + [otherwise], point)
      == if first_match(head, point) < head.size {
        first_match(head, point)
      } else if first_match(tail, point) < tail.size {
        head.size + first_match(tail, point)
      } else {
        head.size + tail.size + Int(not otherwise.cube.has(point))
      }
  }

  claim every point: Point {
    outcome_at(head + tail + [otherwise], point)
      == if first_match(head, point) < head.size {
        outcome_at(head, point)
      } else if first_match(tail, point) < tail.size {
        outcome_at(tail, point)
      } else if otherwise.cube.has(point) {
        otherwise.outcome
      } else {
        none
      }
  }
}

proof fn joining(
  head: [Rule],
  tail: [Rule],
  widened: [Rule],
  otherwise: Rule,
  impossible: [Cube],
  taken: [Cube],
) {
  require can_join(head, tail, otherwise, impossible)
  require every point: Point {
    covers(taken, point) == (covers(impossible, point) or first_match(head, point) < head.size)
  }

  require agree_in_order(widened, tail, taken)
  claim agree_in_order(head + widened + [otherwise], head + tail + [otherwise], impossible)
  claim is_needed(head.size + widened.size, head + widened + [otherwise], impossible)
}

// Whether the groups are those of the point's choices.
spec fn are_groups_of(point: [Size], groups: [Size], grouping: Grouping) -> Bool {
  point.size == grouping.expand.positions.size == groups.size
    and every at, group_of in grouping.expand.positions { group_of.get(point[at]) == groups[at] }
}

spec fn are_groups(groups: [Size], grouping: Grouping) -> Bool {
  groups.size == grouping.condense.positions.size
    and every at, firsts in grouping.condense.positions { groups[at] < firsts.size }
}

spec fn is_grouping_of(fields: [Field], grouping: Grouping) -> Bool {
  grouping.is_reversible()
    and grouping.expand.positions.size == fields.size
    and every at, field in fields { grouping.expand.positions[at].size == field.choices.size }
}

spec fn condenses(grouping: Grouping, cubes: [Cube], condensed: [Cube]) -> Bool {
  cubes.size == condensed.size and every at, cube in cubes {
    grouping.preserves(cube) and grouping.condense.turns(cube, condensed[at])
  }
}

proof fn has_groups(fields: [Field], grouping: Grouping, point: Point) {
  require is_grouping_of(fields, grouping), is_in_range(fields, point)
  claim any groups: Point { are_groups_of(point, groups, grouping) }

  prove are_groups_of(
    point,
    range_list(0, fields.size).map(at => grouping.expand.positions[at][point[at]]),
    grouping,
  )
}

proof fn has_members(grouping: Grouping, groups: Point) {
  require grouping.is_reversible(), are_groups(groups, grouping)
  claim any point: Point { are_groups_of(point, groups, grouping) }

  prove are_groups_of(
    range_list(0, groups.size).map(at => grouping.condense.positions[at][groups[at]]),
    groups,
    grouping,
  )
}

proof fn cubes_correspond(grouping: Grouping, cubes: [Cube], condensed: [Cube]) {
  require condenses(grouping, cubes, condensed)
  claim every point: Point {
    every groups: Point {
      if are_groups_of(point, groups, grouping) {
        covers(cubes, point) == covers(condensed, groups)
      }
    }
  }
}

proof fn condensing_keeps_the_ending(
  fields: [Field],
  grouping: Grouping,
  otherwise: Rule,
  rules: [Rule],
  impossible: [Cube],
  last: Rule,
  condensed: [Rule],
  condensed_impossible: [Cube],
) {
  require is_grouping_of(fields, grouping), is_whole(otherwise.cube, fields)
  require can_end_in(otherwise, rules, impossible)
  require every rule in rules { grouping.preserves(rule.cube) }
  require grouping.condense.turns_rules(rules, condensed)
  require condenses(grouping, impossible, condensed_impossible)
  require grouping.condense.turns(otherwise.cube, last.cube), last.outcome == otherwise.outcome
  claim can_end_in(last, condensed, condensed_impossible)
  claim every groups: Point { last.cube.has(groups) == are_groups(groups, grouping) }
  claim are_in_range(fields, rules)
  claim if comes_last(otherwise.outcome, rules, impossible) {
    comes_last(last.outcome, condensed, condensed_impossible)
  }

  cubes_correspond(grouping, impossible, condensed_impossible)
  prove every groups: Point { last.cube.has(groups) == are_groups(groups, grouping) }
  prove every point: Point {
    every groups: Point {
      if are_groups_of(point, groups, grouping) {
        otherwise.cube.has(point)
          and outcome_at(rules, point) == outcome_at(condensed, groups)
          and first_match(rules, point) == first_match(condensed, groups)
      }
    }
  } by {
    prove every at, rule in rules { rule.cube.has(point) == condensed[at].cube.has(groups) }
  }

  prove every groups: Point {
    last.cube.has(groups)
      == (covers(condensed_impossible, groups) or outcome_at(condensed, groups) is not none)
  } by {
    if are_groups(groups, grouping) { has_members(grouping, groups) }
  }

  prove every point: Point {
    if otherwise.cube.has(point) {
      any groups: Point { are_groups_of(point, groups, grouping) }
    }
  } by {
    has_groups(fields, grouping, point)
  }
}

proof fn expanding_keeps_the_ending(
  grouping: Grouping,
  impossible: [Cube],
  condensed_impossible: [Cube],
  best: [Rule],
  expanded: [Rule],
) {
  require grouping.is_reversible(), condenses(grouping, impossible, condensed_impossible)
  require grouping.expand.turns_rules(best, expanded)
  require is_needed(best.size - 1, best, condensed_impossible)
  require every groups: Point {
    if best[best.size - 1].cube.has(groups) { are_groups(groups, grouping) }
  }

  claim is_needed(expanded.size - 1, expanded, impossible)

  cubes_correspond(grouping, impossible, condensed_impossible)
  prove every groups: Point {
    if is_left(groups, best, condensed_impossible) {
      any point: Point { is_left(point, expanded, impossible) }
    }
  } by {
    has_members(grouping, groups)
    prove every point: Point {
      if are_groups_of(point, groups, grouping) { is_left(point, expanded, impossible) }
    } by {
      prove every at, rule in best { rule.cube.has(groups) == expanded[at].cube.has(point) }
    }
  }
}
