// Answers the question that ordered tables are built on: where in a region do some rules, read in
// order, not give an outcome? It never works out all that a rule decides, which could take a vast
// number of cubes.
//
// Throughout this folder, `taken` holds the points that don't matter, since they're impossible or
// an earlier rule has decided them.

import ../cubes { Cube }
import ../encoding { Rule }
import ../gaps { find_gap, near }

// `decider` is the position of the rule that decides all of the part, or none if no rule does.
pub data Mismatch { part: Cube, decider: Size? }

// Returns a part of the region that isn't taken, and that gets another outcome or none.
pub fn find_mismatch(region: Cube, outcome: Str, rules: [Rule], taken: [Cube]) -> Mismatch? {
  var settled = near(region, taken)
  for at, rule in rules {
    if not rule.cube.meets(region) { continue }
    if rule.outcome == outcome {
      if rule.cube.contains(region) { return none }
      settled.push(rule.cube)
    } else if find_gap(region.intersection(rule.cube), settled) is some(part) {
      return Mismatch { part, decider: at }
    }
  }

  Mismatch { part: try find_gap(region, settled), decider: none }
}

// Returns what's impossible or decided before the rule at this position, as far as it meets that.
pub fn taken_before(at: Size, rules: [Rule], impossible: [Cube]) -> List<Cube> {
  require at < rules.size

  var taken = near(rules[at].cube, impossible)
  for earlier in rules[..at] {
    if earlier.cube.meets(rules[at].cube) { taken.push(earlier.cube) }
  }

  taken
}
