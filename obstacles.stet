// Says why a result can't end in the outcome that's named for "otherwise".

import ./cubes { Cube }
import ./encoding { Rule, input_of }
import ./gaps { find_gap, is_covered }
import ./ordered/mismatches { taken_before }
import ./tables { Field }

// No row of the table gives the outcome, so it's most likely a typo.
pub data UnknownOutcome { outcome: Text }

// The rule that a last row for anything would have broken.
pub type Obstacle =
  // It would give an outcome to this possible input, which has none.
  | undecided(input: List<Text>)
  // It would decide nothing, since no possible input gets its outcome.
  | never_given
  // No way was found to end in it without more rows than the original.
  | too_long

UnknownOutcome is Shown {
  fn text(self) -> Text {
    "no row gives \"{@outcome}\", which is named for \"otherwise\""
  }
}

Obstacle is Shown {
  fn text(self) -> Text {
    match self {
      :undecided(input) =>
        "({input.join(", ")}) has no outcome, and \"otherwise\" would give it one"
      :never_given => "no possible input gets the outcome that's named for \"otherwise\""
      :too_long => "no way was found to end in that \"otherwise\" without adding rows"
    }
  }
}

// Finds the obstacles that no rewriting of the rules could get around.
pub fn find_obstacle(
  fields: [Field],
  otherwise: Rule,
  rules: [Rule],
  impossible: [Cube],
) -> Obstacle? {
  if find_gap(otherwise.cube, impossible + rules.map(rule => rule.cube)) is some(gap) {
    return :undecided(input_of(fields, gap.first_point()))
  }

  if is_ever_given(otherwise.outcome, rules, impossible) { none } else { :never_given }
}

fn is_ever_given(outcome: Str, rules: [Rule], impossible: [Cube]) -> Bool {
  for at, rule in rules {
    if rule.outcome != outcome { continue }
    if not is_covered(rule.cube, taken_before(at, rules, impossible)) { return true }
  }

  false
}
