// The lemmas for rules that end in "otherwise".

part of otherwise

import ../../cubes { have_width }
import ../../encoding { is_in_range }
import ../grouping { Grouping, Numbering }
import ../meaning { is_mismatch, is_needed, is_widest_at, is_witness }

proof fn cutting_changes_nothing(
  otherwise: Rule,
  rules: [Rule],
  last: Size,
  tail: [Rule],
  impossible: [Cube],
) {
  require can_end_in(otherwise, rules, impossible), are_finished(rules, impossible)
  require last < rules.size, rules[last].outcome == otherwise.outcome
  require every at in last + 1..rules.size { rules[at].outcome != otherwise.outcome }
  require rules_keep_width(tail, rules[last + 1..]), keep_outcomes(tail, rules[last + 1..])
  require every point: Point {
    outcome_at(tail, point)
      == if rules[last].cube.has(point) { none } else { outcome_at(rules[last + 1..], point) }
  }

  claim can_join(rules[..last], tail, otherwise, impossible)
  claim agree_in_order(rules[..last] + tail + [otherwise], rules, impossible)

  three_parts(rules[..last], tail, otherwise)
  prove agree_in_order(rules[..last] + tail + [otherwise], rules, impossible)
  prove is_needed(last, rules, impossible)
}

proof fn three_parts(head: [Rule], tail: [Rule], otherwise: Rule) {
  claim every point: Point {
    first_match(head + tail + [otherwise], point)
      == if first_match(head, point) < head.size {
        first_match(head, point)
      } else if first_match(tail, point) < tail.size {
        head.size + first_match(tail, point)
      } else {
        head.size + tail.size + Int(not otherwise.cube.has(point))
      }
  }

  claim every point: Point {
    outcome_at(head + tail + [otherwise], point)
      == if first_match(head, point) < head.size {
        outcome_at(head, point)
      } else if first_match(tail, point) < tail.size {
        outcome_at(tail, point)
      } else if otherwise.cube.has(point) {
        otherwise.outcome
      } else {
        none
      }
  }
}

proof fn joining(
  head: [Rule],
  tail: [Rule],
  widened: [Rule],
  otherwise: Rule,
  impossible: [Cube],
  taken: [Cube],
) {
  require can_join(head, tail, otherwise, impossible)
  require every point: Point {
    covers(taken, point) == (covers(impossible, point) or first_match(head, point) < head.size)
  }

  require agree_in_order(widened, tail, taken), are_widest_in_order(widened, tail, taken)
  require keep_outcomes(widened, tail)
  claim agree_in_order(head + widened + [otherwise], head + tail + [otherwise], impossible)
  claim are_widest_in_order(head + widened + [otherwise], head + widened + [otherwise], impossible)
  claim is_needed(head.size + widened.size, head + widened + [otherwise], impossible)

  before = head + tail + [otherwise]
  after = head + widened + [otherwise]
  three_parts(head, tail, otherwise)
  three_parts(head, widened, otherwise)
  prove agree_in_order(after, before, impossible)
  prove every at in 0..head.size { is_widest_at(at, after, before, impossible) }

  prove every at in head.size..head.size + widened.size {
    is_widest_at(at, after, before, impossible)
  } by {
    prove is_widest_at(at - head.size, widened, tail, taken)
    prove after[at].outcome != otherwise.outcome
  }

  has_neighbors(otherwise.cube)
  prove is_widest_at(head.size + widened.size, after, before, impossible)
  prove are_widest_in_order(after, before, impossible)
}

proof fn has_neighbors(cube: Cube) {
  require any point: Point { cube.has(point) }
  claim every field in 0..cube.width() {
    every choice: Size {
      any point: Point { cube.has_apart_from(field, point) and point[field] == choice }
    }
  }

  prove every known: Point {
    every field in 0..cube.width() {
      every choice: Size {
        if cube.has(known) {
          any point: Point { cube.has_apart_from(field, point) and point[field] == choice }
        }
      }
    }
  } by {
    next = range_list(0, known.size).map(at => if at == field { choice } else { known[at] })
    prove cube.has_apart_from(field, next) and next[field] == choice
  }
}

// Whether the groups are those of the point's choices.
spec fn are_groups_of(point: [Size], groups: [Size], grouping: Grouping) -> Bool {
  point.size == grouping.expand.positions.size == groups.size
    and every at, group_of in grouping.expand.positions { group_of.get(point[at]) == groups[at] }
}

spec fn are_groups(groups: [Size], grouping: Grouping) -> Bool {
  groups.size == grouping.condense.positions.size
    and every at, firsts in grouping.condense.positions { groups[at] < firsts.size }
}

spec fn is_grouping_of(fields: [Field], grouping: Grouping) -> Bool {
  grouping.is_reversible()
    and grouping.expand.positions.size == fields.size
    and every at, field in fields { grouping.expand.positions[at].size == field.choices.size }
}

spec fn condenses(grouping: Grouping, cubes: [Cube], condensed: [Cube]) -> Bool {
  cubes.size == condensed.size and every at, cube in cubes {
    grouping.preserves(cube) and grouping.condense.turns(cube, condensed[at])
  }
}

proof fn has_groups(fields: [Field], grouping: Grouping, point: Point) {
  require is_grouping_of(fields, grouping), is_in_range(fields, point)
  claim any groups: Point { are_groups_of(point, groups, grouping) }

  prove are_groups_of(
    point,
    range_list(0, fields.size).map(at => grouping.expand.positions[at][point[at]]),
    grouping,
  )
}

proof fn has_members(grouping: Grouping, groups: Point) {
  require grouping.is_reversible(), are_groups(groups, grouping)
  claim any point: Point { are_groups_of(point, groups, grouping) }

  prove are_groups_of(
    range_list(0, groups.size).map(at => grouping.condense.positions[at][groups[at]]),
    groups,
    grouping,
  )
}

proof fn has_member_with(grouping: Grouping, groups: Point, field: Size, choice: Size) {
  require grouping.is_reversible(), are_groups(groups, grouping), field < groups.size
  require grouping.expand.positions[field].get(choice) == groups[field]
  claim any point: Point {
    are_groups_of(point, groups, grouping) and point[field] == choice
  }

  member = range_list(0, groups.size)
    .map(at => if at == field { choice } else { grouping.condense.positions[at][groups[at]] })
  prove are_groups_of(member, groups, grouping) and member[field] == choice
}

proof fn cubes_correspond(grouping: Grouping, cubes: [Cube], condensed: [Cube]) {
  require condenses(grouping, cubes, condensed)
  claim every point: Point {
    every groups: Point {
      if are_groups_of(point, groups, grouping) {
        covers(cubes, point) == covers(condensed, groups)
      }
    }
  }
}

proof fn condensing_keeps_the_ending(
  fields: [Field],
  grouping: Grouping,
  otherwise: Rule,
  rules: [Rule],
  impossible: [Cube],
  last: Rule,
  condensed: [Rule],
  condensed_impossible: [Cube],
) {
  require is_grouping_of(fields, grouping), is_whole(otherwise.cube, fields)
  require can_end_in(otherwise, rules, impossible)
  require every rule in rules { grouping.preserves(rule.cube) }
  require grouping.condense.turns_rules(rules, condensed)
  require condenses(grouping, impossible, condensed_impossible)
  require grouping.condense.turns(otherwise.cube, last.cube), last.outcome == otherwise.outcome
  claim can_end_in(last, condensed, condensed_impossible)
  claim every groups: Point { last.cube.has(groups) == are_groups(groups, grouping) }
  claim are_in_range(fields, rules)

  cubes_correspond(grouping, impossible, condensed_impossible)
  prove every groups: Point { last.cube.has(groups) == are_groups(groups, grouping) }
  prove every point: Point {
    every groups: Point {
      if are_groups_of(point, groups, grouping) {
        otherwise.cube.has(point) and outcome_at(rules, point) == outcome_at(condensed, groups)
      }
    }
  } by {
    prove every at, rule in rules { rule.cube.has(point) == condensed[at].cube.has(groups) }
  }

  prove every groups: Point {
    last.cube.has(groups)
      == (covers(condensed_impossible, groups) or outcome_at(condensed, groups) is not none)
  } by {
    if are_groups(groups, grouping) { has_members(grouping, groups) }
  }

  prove every point: Point {
    if otherwise.cube.has(point) {
      any groups: Point { are_groups_of(point, groups, grouping) }
    }
  } by {
    has_groups(fields, grouping, point)
  }
}

proof fn expanding_keeps_them_finished(
  fields: [Field],
  grouping: Grouping,
  impossible: [Cube],
  condensed_impossible: [Cube],
  best: [Rule],
  expanded: [Rule],
) {
  require is_grouping_of(fields, grouping), condenses(grouping, impossible, condensed_impossible)
  require every point: Point {
    if covers(impossible, point) { is_in_range(fields, point) }
  }

  require grouping.expand.turns_rules(best, expanded), are_finished(best, condensed_impossible)
  require every rule in best {
    every groups: Point {
      if rule.cube.has(groups) { are_groups(groups, grouping) }
    }
  }

  claim are_finished(expanded, impossible)

  cubes_correspond(grouping, impossible, condensed_impossible)
  prove every at in 0..best.size { is_needed(at, expanded, impossible) } by {
    prove every groups: Point {
      if is_witness(groups, at, best, condensed_impossible) { is_needed(at, expanded, impossible) }
    } by {
      has_members(grouping, groups)
      prove every point: Point {
        if are_groups_of(point, groups, grouping) { is_witness(point, at, expanded, impossible) }
      } by {
        rules_correspond(grouping, best, expanded, point, groups)
        rules_correspond(grouping, best[at + 1..], expanded[at + 1..], point, groups)
      }
    }
  }

  prove every at in 0..best.size { is_widest_at(at, expanded, expanded, impossible) } by {
    expanding_keeps_it_widest(
      fields, grouping, impossible, condensed_impossible, best, expanded, at,
    )
  }
}

proof fn rules_correspond(
  grouping: Grouping,
  best: [Rule],
  expanded: [Rule],
  point: Point,
  groups: Point,
) {
  require grouping.expand.turns_rules(best, expanded), are_groups_of(point, groups, grouping)
  claim first_match(expanded, point) == first_match(best, groups)
  claim outcome_at(expanded, point) == outcome_at(best, groups)
}

proof fn expanding_keeps_it_widest(
  fields: [Field],
  grouping: Grouping,
  impossible: [Cube],
  condensed_impossible: [Cube],
  best: [Rule],
  expanded: [Rule],
  at: Size,
) {
  require is_grouping_of(fields, grouping), condenses(grouping, impossible, condensed_impossible)
  require every point: Point {
    if covers(impossible, point) { is_in_range(fields, point) }
  }

  require grouping.expand.turns_rules(best, expanded),
    is_widest_at(at, best, best, condensed_impossible)
  require any groups: Point { best[at].cube.has(groups) }
  require any point: Point { expanded[at].cube.has(point) }
  require every groups: Point {
    if best[at].cube.has(groups) { are_groups(groups, grouping) }
  }

  claim is_widest_at(at, expanded, expanded, impossible)

  cube = expanded[at].cube
  cubes_correspond(grouping, impossible, condensed_impossible)
  has_neighbors(best[at].cube)
  has_neighbors(cube)
  prove every field, firsts in grouping.condense.positions {
    every group: Size {
      if best[at].cube.allows(field, group) { group < firsts.size }
    }
  }

  // A choice that the field doesn't have would add a point that has no outcome.
  prove every point: Point {
    if not is_in_range(fields, point) { first_match(expanded, point) == expanded.size }
  }

  prove every field, group_of in grouping.expand.positions {
    every choice, group in group_of {
      every groups: Point {
        if best[at].cube.has_apart_from(field, groups) and groups[field] == group {
          any point: Point {
            cube.has_apart_from(field, point)
              and point[field] == choice
              and first_match(expanded, point) == first_match(best, groups)
              and outcome_at(expanded, point) == outcome_at(best, groups)
              and covers(impossible, point) == covers(condensed_impossible, groups)
          }
        }
      }
    }
  } by {
    has_member_with(grouping, groups, field, choice)
    prove every point: Point {
      if are_groups_of(point, groups, grouping) {
        cube.has_apart_from(field, point)
          and first_match(expanded, point) == first_match(best, groups)
          and outcome_at(expanded, point) == outcome_at(best, groups)
      }
    } by {
      rules_correspond(grouping, best, expanded, point, groups)
    }
  }
}
