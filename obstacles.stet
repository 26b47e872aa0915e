// Says why a result can't end in the outcome that's named for "otherwise".

import ./cubes { Cube, Point, covers }
import ./encoding { Rule, input_of, is_in_range, is_whole, spells }
import ./gaps { find_gap, is_covered }
import ./ordered/meaning { is_given, outcome_at }
import ./ordered/mismatches { taken_before }
import ./tables { Field, Table }

// No row of the table gives the outcome, so it's most likely a typo.
pub data UnknownOutcome { outcome: Text }

// The rule that a last row for anything would have broken.
pub type Obstacle =
  // It would give an outcome to this possible input, which has none.
  | undecided(input: List<Text>)
  // It would decide nothing, since no possible input gets its outcome.
  | never_given
  // No way was found to end in it without more rows than the original.
  | too_long

UnknownOutcome is Shown {
  fn text(self) -> Text {
    "no row gives \"{@outcome}\", which is named for \"otherwise\""
  }
}

Obstacle is Shown {
  fn text(self) -> Text {
    match self {
      :undecided(input) =>
        "({input.join(", ")}) has no outcome, and \"otherwise\" would give it one"
      :never_given => "no possible input gets the outcome that's named for \"otherwise\""
      :too_long => "no way was found to end in that \"otherwise\" without adding rows"
    }
  }
}

// Finds the obstacles that no rewriting of the rules could get around.
pub fn find_obstacle(
  fields: [Field],
  otherwise: Rule,
  rules: [Rule],
  impossible: [Cube],
) -> Obstacle? {
  proved require is_whole(otherwise.cube, fields)
  claim result is not some(:too_long)
  claim (result is some(:undecided(_)))
    == any point: Point { is_undecided(point, fields, rules, impossible) }
  claim if result is some(:undecided(input)) {
    any point: Point {
      spells(fields, point, input) and is_undecided(point, fields, rules, impossible)
    }
  } else {
    (result is none) == is_given(otherwise.outcome, rules, impossible)
  }

  if find_gap(otherwise.cube, impossible + rules.map(rule => rule.cube)) is some(gap) {
    return :undecided(input_of(fields, gap.first_point()))
  }

  if is_ever_given(otherwise.outcome, rules, impossible) { none } else { :never_given }
}

fn is_ever_given(outcome: Str, rules: [Rule], impossible: [Cube]) -> Bool {
  claim result == is_given(outcome, rules, impossible)

  for at, rule in rules {
    if rule.outcome != outcome { continue }
    if not is_covered(rule.cube, taken_before(at, rules, impossible)) { return true }
  }

  false
}

pub spec fn is_undecided(
  point: [Size],
  fields: [Field],
  rules: [Rule],
  impossible: [Cube],
) -> Bool {
  is_in_range(fields, point) and not covers(impossible, point) and outcome_at(rules, point) is none
}

// Whether this is what stands in the way of ending the table in the outcome. An input that has no
// outcome is reported first, and only an ordered table can be too short.
pub spec fn Obstacle.is_real(self, table: Table, outcome: Str) -> Bool {
  match self {
    :undecided(input) => table.is_possible(input) and table.outcome_of(input) is none
    :never_given => table.decides_everything() and not table.ever_gives(outcome)
    :too_long => table.decides_everything() and table.ever_gives(outcome) and table.is_ordered
  }
}
