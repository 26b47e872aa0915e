// The lemmas for widening rules while sparing a point for the last.

part of finishing

proof fn skipping(at: Size, taken: [Cube], rules: [Rule], impossible: [Cube]) {
  require at <= rules.size, is_taken_before(at, taken, rules, impossible)
  claim every point: Point {
    covers(taken, point) or first_match(rules[at..], point) == first_match(rules, point) - at
  }

  claim agree_in_order(rules[at..], rules, taken)
}

proof fn widening_one(
  at: Size,
  before: [Rule],
  after: [Rule],
  spared: Point,
  taken: [Cube],
  impossible: [Cube],
) {
  require at + 1 < before.size == after.size, after[at].outcome == before[at].outcome
  require every other, rule in after { other == at or identical(rule, before[other]) }
  require is_taken_before(at, taken, before, impossible)
  require is_widened(after[at].cube, spared, before[at..], taken)
  require every done in 0..at {
    is_widest_at(done, before, before, impossible, spares_last: true)
  }

  claim agree_in_order(after, before, impossible) and is_left(spared, after, impossible)
  claim is_taken_before(at + 1, taken + [after[at].cube], after, impossible)
  claim every done in 0..at + 1 {
    is_widest_at(done, after, after, impossible, spares_last: true)
  }

  skipping(at, taken, before, impossible)
  prove every point: Point {
    first_match(after, point)
      == if after[at].cube.has(point) {
        min(at, first_match(before, point))
      } else {
        first_match(before, point)
      }
  }

  prove is_widest_at(at, after, after, impossible, spares_last: true)
}

proof fn holding_back(
  wide: Cube,
  field: Size,
  held_back: Rule,
  again: Cube,
  spared: Point,
  rules: [Rule],
  taken: [Cube],
) {
  require rules.size > 1, held_back.outcome == rules[0].outcome
  require wide.includes(rules[0].cube), fits(wide, held_back.outcome, rules, taken)
  require is_left(spared, rules, taken)
  require every point: Point {
    if is_left(point, rules, taken) { wide.has(point) }
  }

  require field < spared.size, spared.size == wide.field_count() == held_back.cube.field_count()
  require not rules[0].cube.allows(field, spared[field])
  require every at in 0..wide.field_count() {
    every n: Size {
      held_back.cube.allows(at, n) == (wide.allows(at, n) and (at != field or n != spared[field]))
    }
  }

  require again.includes(held_back.cube)
  require fits(again, held_back.outcome, [held_back] + rules[..rules.size - 1], taken)
  require every at in 0..again.field_count() {
    every n: Size {
      if could_take(again, at, n, held_back.outcome, [held_back] + rules[..rules.size - 1], taken) {
        again.allows(at, n)
      }
    }
  }

  claim is_widened(again, spared, rules, taken)

  earlier = rules[..rules.size - 1]
  outcome = held_back.outcome

  prove every point: Point {
    is_mismatch(point, outcome, [held_back] + earlier, taken)
      == (is_mismatch(point, outcome, rules, taken)
        or is_left(point, rules, taken) and not held_back.cube.has(point))
  }

  // All that's left has the choice that was given back, so no other choice is held up by it.
  prove not again.has(spared)
  prove not again.allows(field, spared[field])
  prove every point: Point {
    if is_left(point, rules, taken) and not held_back.cube.has(point) {
      again.has_apart_from(field, point) and point[field] == spared[field]
    }
  }

  prove every at in 0..again.field_count() {
    every n: Size {
      if could_take(again, at, n, outcome, rules, taken) {
        again.allows(at, n) or at == field and n == spared[field]
      }
    }
  }
}
