// Cuts a hole out of some rules, so that its points fall through to whatever comes after them.

import ../cubes { Cube, Point, covers, has_a_point }
import ../encoding { Rule }
import ../gaps { is_within }
import ./meaning { first_match, outcome_at, putting_in_front, rules_keep_field_count }
import ./mismatches { find_mismatch }
import ./narrowing { narrow_all }

// Returns rules to stand for the named one and the later ones. The hole is all of the named rule's
// cube, unless just a part of it makes fewer pieces.
pub fn with_hole(named: Rule, later: [Rule], taken: [Cube]) -> List<Rule> {
  proved require not is_within(named.cube, taken)
  proved require every rule in later { rule.outcome != named.outcome }
  claim has_hole(result, named, later, taken)

  // Widened rules would nearly all meet the hole.
  narrowed = narrow_all(later, taken + [named.cube])
  part = find_mismatch(named.cube, named.outcome, narrowed, taken)?.part else never
  proof has_a_point(part)
  proof putting_in_front(named, narrowed)
  without_all = cut_out(named.cube, narrowed)
  without_part = cut_out(part, [named] + narrowed)
  if without_part.size < without_all.size { without_part } else { without_all }
}

fn cut_out(hole: Cube, rules: [Rule]) -> List<Rule> {
  claim rules_keep_field_count(result, rules)
  claim every point: Point {
    outcome_at(result, point) == if hole.has(point) { none } else { outcome_at(rules, point) }
  }

  var pieces = List<Rule>()
  for done, rule in rules {
    invariant every point: Point {
      outcome_at(pieces, point)
        == if hole.has(point) or first_match(rules, point) >= done {
          none
        } else {
          outcome_at(rules, point)
        }
    }

    more = rule.cube.minus(hole).map(cube => Rule { cube, outcome: rule.outcome })
    pieces.append(more)
  }

  pieces
}

// Whether the pieces decide as the rules do, but for some points of the named one's, which they
// leave.
pub spec fn has_hole(pieces: [Rule], named: Rule, later: [Rule], taken: [Cube]) -> Bool {
  rules_keep_field_count(pieces, [named] + later)
    and (every point: Point {
      covers(taken, point)
        or if named.cube.has(point) {
          outcome_at(pieces, point) is none or outcome_at(pieces, point) == named.outcome
        } else {
          outcome_at(pieces, point) == outcome_at(later, point)
        }
    })
    and any point: Point {
      named.cube.has(point) and not covers(taken, point) and outcome_at(pieces, point) is none
    }
}
