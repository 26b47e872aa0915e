// Makes a rule as large as it can be, merging in later ones where that's possible.

import bitset { BitSet }
import ../cubes { Cube, Point, covers, has_a_point, have_a_common_point }
import ../encoding { Rule }
import ../gaps { near }
import ../widening { reach_of }
import ../outcomes { rules_line_up }
import ./meaning { fits, is_mismatch }
import ./mismatches { find_mismatch, fitting_beside, rules_near }

// Grows the first rule's cube, first toward the others that have its outcome, and then wherever
// there's still room. It only gains points that are taken, or that get its outcome anyway.
pub fn widen_first(rules: [Rule], taken: [Cube]) -> Cube {
  require rules.size > 0
  proved require rules_line_up(rules, taken) and rules[0].cube.is_inhabited()
  claim result.includes(rules[0].cube) and fits(result, rules[0].outcome, rules, taken)
  claim every field in 0..result.field_count() {
    every choice: Size {
      if could_take(result, field, choice, rules[0].outcome, rules, taken) {
        result.allows(field, choice)
      }
    }
  }

  Rule { cube, outcome } = rules[0]
  alike = rules.filter_map(rule => if rule.outcome == outcome { rule.cube } else { none })
  reach = reach_of(cube, taken + alike)
  prove every point: Point {
    if not is_mismatch(point, outcome, rules, taken) { covers(taken + alike, point) }
  }

  var room = Room { outcome, rules: rules_near(reach, rules), taken: near(reach, taken) }
  prove every point: Point {
    if reach.has(point) {
      room.lacks(point) == is_mismatch(point, outcome, rules, taken)
    }
  }

  // In a lookup by one field, this saves merging thousands of rules one by one.
  if room.mismatch_in(reach) is none { return reach }

  var wide = cube, known = List<Cube>(), targets = alike.filter(other => reach.contains(other))
  targets.sort_by(other => other.count_fields_outside(cube))
  for target in targets {
    invariant wide.includes(cube) and reach.includes(wide)
    invariant room.holds(wide) and room.lacks_all(known)
    invariant every point: Point {
      if reach.has(point) {
        room.lacks(point) == is_mismatch(point, outcome, rules, taken)
      }
    }

    if wide.contains(target) { continue }
    wider = wide.hull(target)
    if not room.has_space_for(wider, edit known) { continue }
    room.settle(wider)
    wide = wider
  }

  filled = fill(wide, reach, room)
  prove every field in 0..filled.field_count() {
    every choice: Size {
      if could_take(filled, field, choice, outcome, rules, taken) { filled.allows(field, choice) }
    }
  } by {
    prove cube.could_take(field, choice, taken + alike)
    prove reach.allows(field, choice)
    prove room.could_add(filled, field, choice)
  }

  filled
}

// Adds each choice of the reach for which there's room.
fn fill(cube: Cube, reach: Cube, room: Room) -> Cube {
  proved require reach.includes(cube) and room.holds(cube)
  claim result.includes(cube) and reach.includes(result) and room.holds(result)
  claim every field in 0..reach.field_count() {
    every choice: Size {
      if reach.allows(field, choice) and room.could_add(result, field, choice) {
        result.allows(field, choice)
      }
    }
  }

  var wide = cube
  for field in 0..reach.field_count() {
    invariant wide.includes(cube) and reach.includes(wide) and room.holds(wide)

    // One pass is enough, since a choice that had no room has none once the cube is wider.
    invariant every done in 0..field {
      every n: Size {
        if reach.allows(done, n) and room.could_add(wide, done, n) { wide.allows(done, n) }
      }
    }

    if wide.choices(field).has_all(reach.choices(field)) { continue }
    wider = wide.with_choices(field, room.choices_for(wide, field, reach.choices(field)))
    proof narrower_could_add_more(wider, wide, room)
    wide = wider
  }

  wide
}

// The points that a rule with this outcome may have.
data Room { outcome: Text, rules: List<Rule>, taken: List<Cube> }

fn Room.mismatch_in(self, cube: Cube) -> Cube? {
  claim (result is none) == @holds(cube)
  claim if result is some(part) {
    part.is_inhabited() and cube.includes(part) and @lacks_all([part])
  }

  part = (try find_mismatch(cube, @outcome, @rules, @taken)).part
  proof has_a_point(part)
  part
}

// Returns the cube's choices for the field, and each offered one that it could add. It tries them
// all at once, and each mismatch rules some out.
fn Room.choices_for(self, cube: Cube, field: Size, offered: BitSet) -> BitSet {
  require field < cube.field_count()
  claim every choice: Size {
    result.has(choice)
      == (cube.allows(field, choice) or offered.has(choice) and @could_add(cube, field, choice))
  }

  var extras = cube.lacking(field, offered)
  while not extras.is_empty() {
    decreases extras.size
    invariant every choice in extras { offered.has(choice) }
    invariant every choice: Size {
      if offered.has(choice) and @could_add(cube, field, choice) {
        cube.allows(field, choice) or extras.has(choice)
      }
    }

    part = @mismatch_in(cube.with_choices(field, BitSet.of(extras))) else break
    point = part.first_point()
    fitting = fitting_beside(point, field, @outcome, @rules, @taken)
    prove extras.has(point[field]) and not fitting.has(point[field])
    extras.retain(choice => fitting.has(choice))
  }

  var choices = BitSet.of(extras)
  choices.add_all(cube.choices(field))
  choices
}

// Most tries fail, and at the same few mismatches, so `known` keeps those to save searching again.
fn Room.has_space_for(self, cube: Cube, edit known: List<Cube>) -> Bool {
  proved require @lacks_all(known)
  claim result == @holds(cube)
  claim @lacks_all(known)

  if known.first_where(part => part.meets(cube)) is some(part) {
    proof have_a_common_point(part, cube)
    return false
  }

  found = @mismatch_in(cube) else return true
  known.push(found)
  false
}

// Counts a cube that it holds as taken, in place of all that the cube contains, so that later
// searches needn't go through those again.
fn Room.settle(edit self, cube: Cube) {
  proved require @holds(cube)
  claim every point: Point { @lacks(point) == (old self).lacks(point) }

  @rules.retain(rule => not cube.contains(rule.cube))
  @taken.retain(part => not cube.contains(part))
  @taken.push(cube)
}

// The claims are written in these terms.

// Whether the cube would gain no mismatch if it took this choice for this field.
pub spec fn could_take(
  cube: Cube,
  field: Size,
  choice: Size,
  outcome: Str,
  rules: [Rule],
  taken: [Cube],
) -> Bool {
  field < cube.field_count() and every point: Point {
    if cube.has_apart_from(field, point) and point[field] == choice {
      not is_mismatch(point, outcome, rules, taken)
    }
  }
}

spec fn Room.could_add(self, cube: Cube, field: Size, choice: Size) -> Bool {
  could_take(cube, field, choice, @outcome, @rules, @taken)
}

spec fn Room.lacks(self, point: [Size]) -> Bool { is_mismatch(point, @outcome, @rules, @taken) }

spec fn Room.holds(self, cube: Cube) -> Bool { fits(cube, @outcome, @rules, @taken) }

spec fn Room.lacks_all(self, parts: [Cube]) -> Bool {
  every point: Point {
    if covers(parts, point) { @lacks(point) }
  }
}

proof fn narrower_could_add_more(wide: Cube, narrow: Cube, room: Room) {
  require wide.includes(narrow)
  claim every field in 0..wide.field_count() {
    every choice: Size {
      if room.could_add(wide, field, choice) { room.could_add(narrow, field, choice) }
    }
  }
}
