// The lemmas for rules that end in "otherwise".

part of otherwise

proof fn first_ones(rules: [Rule], end: Int, impossible: [Cube]) {
  require 0 <= end <= rules.size
  claim every point: Point {
    first_match(rules[..end], point) == min(first_match(rules, point), end)
  }

  claim every point: Point {
    covers(impossible + rules[..end].map(rule => rule.cube), point)
      == (covers(impossible, point) or first_match(rules, point) < end)
  }
}

proof fn dropping_the_last_ones(otherwise: Rule, rules: [Rule], end: Int, impossible: [Cube]) {
  require can_end_in(otherwise, rules, impossible), 0 <= end <= rules.size
  require end == 0 or rules[end - 1].outcome != otherwise.outcome
  require every at in end..rules.size { rules[at].outcome == otherwise.outcome }
  claim agree_in_order(List<Rule>() + rules[..end] + [otherwise], rules, impossible)
  claim if is_within(otherwise.cube, impossible + rules[..end].map(rule => rule.cube)) {
    not comes_last(otherwise.outcome, rules, impossible)
  } else {
    can_join([], rules[..end], otherwise, impossible)
  }

  first_ones(rules, end, impossible)
}

proof fn splitting_at(at: Size, rules: [Rule], impossible: [Cube]) {
  require is_needed(at, rules, impossible)
  claim not is_within(rules[at].cube, impossible + rules[..at].map(rule => rule.cube))
}

proof fn cutting_changes_nothing(
  otherwise: Rule,
  rules: [Rule],
  at: Size,
  tail: [Rule],
  impossible: [Cube],
) {
  require can_end_in(otherwise, rules, impossible)
  require at < rules.size, rules[at].outcome == otherwise.outcome
  require has_hole(
    tail,
    rules[at],
    rules[at + 1..],
    impossible + rules[..at].map(rule => rule.cube),
  )
  claim can_join(rules[..at], tail, otherwise, impossible)
  claim agree_in_order(rules[..at] + tail + [otherwise], rules, impossible)

  first_ones(rules, at, impossible)
  three_parts(rules[..at], tail, otherwise)
  prove every point: Point {
    if first_match(rules, point) > at {
      outcome_at(rules[at + 1..], point) == outcome_at(rules, point)
    }
  }

  prove agree_in_order(rules[..at] + tail + [otherwise], rules, impossible)
}

proof fn three_parts(head: [Rule], tail: [Rule], otherwise: Rule) {
  claim every point: Point {
    first_match(head + tail + [otherwise], point)
      == if first_match(head, point) < head.size {
        first_match(head, point)
      } else if first_match(tail, point) < tail.size {
        head.size + first_match(tail, point)
      } else {
        head.size + tail.size + Int(not otherwise.cube.has(point))
      }
  }

  claim every point: Point {
    outcome_at(head + tail + [otherwise], point)
      == if first_match(head, point) < head.size {
        outcome_at(head, point)
      } else if first_match(tail, point) < tail.size {
        outcome_at(tail, point)
      } else if otherwise.cube.has(point) {
        otherwise.outcome
      } else {
        none
      }
  }
}

proof fn joining(
  head: [Rule],
  tail: [Rule],
  widened: [Rule],
  otherwise: Rule,
  impossible: [Cube],
  taken: [Cube],
) {
  require can_join(head, tail, otherwise, impossible)
  require every point: Point {
    covers(taken, point) == (covers(impossible, point) or first_match(head, point) < head.size)
  }

  require agree_in_order(widened, tail, taken)
  claim agree_in_order(head + widened + [otherwise], head + tail + [otherwise], impossible)
  claim is_needed(head.size + widened.size, head + widened + [otherwise], impossible)
}
