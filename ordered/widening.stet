// Makes a rule as large as it can be, merging in later ones where that's possible.

import ../cubes { Cube, Point, covers, has_a_point, have_a_common_point }
import ../encoding { Rule }
import ../gaps { near }
import ../widening { reach_of }
import ../outcomes { rules_line_up }
import ./meaning { fits, is_mismatch }
import ./mismatches { find_mismatch, rules_near }

// Grows the first rule's cube, first toward the others that have its outcome, and then wherever
// there's still room. It only gains points that are taken, or that get its outcome anyway.
pub fn widen_first(rules: [Rule], taken: [Cube]) -> Cube {
  require rules.size > 0
  proved require rules_line_up(rules, taken) and rules[0].cube.is_inhabited()
  claim result.includes(rules[0].cube) and fits(result, rules[0].outcome, rules, taken)
  claim every field in 0..result.width() {
    every choice: Size {
      if could_take(result, field, choice, rules[0].outcome, rules, taken) {
        result.allows(field, choice)
      }
    }
  }

  Rule { cube, outcome } = rules[0]
  alike = rules.filter_map(rule => if rule.outcome == outcome { rule.cube } else { none })
  reach = reach_of(cube, taken + alike)
  prove every point: Point {
    if not is_mismatch(point, outcome, rules, taken) { covers(taken + alike, point) }
  }

  room = Room { outcome, rules: rules_near(reach, rules), taken: near(reach, taken) }
  prove every point: Point {
    if reach.has(point) {
      room.lacks(point) == is_mismatch(point, outcome, rules, taken)
    }
  }

  var wide = cube, known = List<Cube>(), targets = alike.filter(other => reach.contains(other))
  targets.sort_by(other => other.count_fields_outside(cube))
  for target in targets {
    invariant wide.includes(cube) and reach.includes(wide)
    invariant room.holds(wide) and room.lacks_all(known)

    if wide.contains(target) { continue }
    wider = wide.hull(target)
    if room.has_space_for(wider, edit known) { wide = wider }
  }

  filled = fill(wide, reach, room)
  prove every field in 0..filled.width() {
    every choice: Size {
      if could_take(filled, field, choice, outcome, rules, taken) { filled.allows(field, choice) }
    }
  } by {
    prove cube.could_take(field, choice, taken + alike)
    prove reach.allows(field, choice)
    prove room.could_add(filled, field, choice)
  }

  filled
}

// Adds each choice of the reach for which there's room. It keeps no mismatches, since one that
// stops a choice says nothing about the field's others, of which there may be thousands.
fn fill(cube: Cube, reach: Cube, room: Room) -> Cube {
  proved require reach.includes(cube) and room.holds(cube)
  claim result.includes(cube) and reach.includes(result) and room.holds(result)
  claim every field in 0..reach.width() {
    every choice: Size {
      if reach.allows(field, choice) and room.could_add(result, field, choice) {
        result.allows(field, choice)
      }
    }
  }

  var wide = cube
  for field in 0..reach.width() {
    invariant wide.includes(cube) and reach.includes(wide) and room.holds(wide)

    // One pass is enough, since a choice that had no room has none once the cube is wider.
    invariant every done in 0..field {
      every n: Size {
        if reach.allows(done, n) and room.could_add(wide, done, n) { wide.allows(done, n) }
      }
    }

    choices = reach.choices(field).list()
    for at, choice in choices {
      invariant wide.includes(cube) and reach.includes(wide) and room.holds(wide)
      invariant every done in 0..field {
        every n: Size {
          if reach.allows(done, n) and room.could_add(wide, done, n) { wide.allows(done, n) }
        }
      }

      invariant every n in choices[..at] {
        if room.could_add(wide, field, n) { wide.allows(field, n) }
      }

      if wide.allows(field, choice) { continue }
      extra = wide.slice(field, choice)
      if room.mismatch_in(extra) is none {
        wider = wide.consensus(extra, field)
        proof narrower_could_add_more(wider, wide, room)
        wide = wider
      }
    }
  }

  wide
}

// The points that a rule with this outcome may have.
data Room { outcome: Text, rules: List<Rule>, taken: List<Cube> }

fn Room.mismatch_in(self, cube: Cube) -> Cube? {
  claim (result is none) == @holds(cube)
  claim if result is some(part) { @lacks_all([part]) }

  part = (try find_mismatch(cube, @outcome, @rules, @taken)).part
  proof has_a_point(part)
  part
}

// Most tries fail, and at the same few mismatches, so `known` keeps those to save searching again.
fn Room.has_space_for(self, cube: Cube, edit known: List<Cube>) -> Bool {
  proved require @lacks_all(known)
  claim result == @holds(cube)
  claim @lacks_all(known)

  if known.first_where(part => part.meets(cube)) is some(part) {
    proof have_a_common_point(part, cube)
    return false
  }

  found = @mismatch_in(cube) else return true
  known.push(found)
  false
}

// The claims are written in these terms.

// Whether the cube would gain no mismatch if it took this choice for this field.
pub spec fn could_take(
  cube: Cube,
  field: Size,
  choice: Size,
  outcome: Str,
  rules: [Rule],
  taken: [Cube],
) -> Bool {
  field < cube.width() and every point: Point {
    if cube.has_apart_from(field, point) and point[field] == choice {
      not is_mismatch(point, outcome, rules, taken)
    }
  }
}

spec fn Room.could_add(self, cube: Cube, field: Size, choice: Size) -> Bool {
  could_take(cube, field, choice, @outcome, @rules, @taken)
}

spec fn Room.lacks(self, point: [Size]) -> Bool { is_mismatch(point, @outcome, @rules, @taken) }

spec fn Room.holds(self, cube: Cube) -> Bool { fits(cube, @outcome, @rules, @taken) }

spec fn Room.lacks_all(self, parts: [Cube]) -> Bool {
  every point: Point {
    if covers(parts, point) { @lacks(point) }
  }
}

proof fn narrower_could_add_more(wide: Cube, narrow: Cube, room: Room) {
  require wide.includes(narrow)
  claim every field in 0..wide.width() {
    every choice: Size {
      if room.could_add(wide, field, choice) { room.could_add(narrow, field, choice) }
    }
  }
}
