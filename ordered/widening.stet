// Makes a rule as large as it can be, merging in later ones where that's possible.

import ../cubes { Cube }
import ../encoding { Rule }
import ../gaps { near }
import ../widening { reach_of }
import ./mismatches { find_mismatch }

// Grows the first rule's cube, first toward the others that have its outcome, and then wherever
// there's still room. It only gains points that are taken, or that get its outcome anyway.
pub fn widen_first(rules: [Rule], taken: [Cube]) -> Cube {
  require rules.size > 0

  Rule { cube, outcome } = rules[0]
  alike = rules.filter_map(rule => if rule.outcome == outcome { rule.cube } else { none })
  reach = reach_of(cube, taken + alike)
  var room = Room {
    outcome,
    rules: rules.filter(rule => rule.cube.meets(reach)),
    taken: near(reach, taken),
  }

  var wide = cube, targets = alike.filter(other => reach.contains(other))
  targets.sort_by(other => other.count_fields_outside(cube))
  for target in targets {
    if wide.contains(target) { continue }
    wider = wide.hull(target)
    if room.fits(wider) { wide = wider }
  }

  fill(wide, reach, edit room)
}

// Adds each choice of the reach for which there's room.
fn fill(cube: Cube, reach: Cube, edit room: Room) -> Cube {
  var wide = cube
  for field in 0..reach.width() {
    for choice in reach.choices(field).list() {
      if wide.allows(field, choice) { continue }
      extra = wide.slice(field, choice)
      if room.fits(extra) { wide = wide.consensus(extra, field) }
    }
  }

  wide
}

// The points that a rule with this outcome may have. Most tries fail, and at the same few
// mismatches, so those are kept to save searching for them again.
data Room { outcome: Text, rules: List<Rule>, taken: List<Cube>, mismatches: List<Cube> = [] }

fn Room.fits(edit self, cube: Cube) -> Bool {
  if @mismatches.any(known => known.meets(cube)) { return false }
  found = find_mismatch(cube, @outcome, @rules, @taken) else return true
  @mismatches.push(found.part)
  false
}
