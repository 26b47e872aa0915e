// A program that names no outcome gets the results that it got before there were names.

import codec
import sha256
import shrinker { Shrunk, shrink, shrink_ordered }
import ./samples { as_ordered, noisy_table, random_policy, random_table, spell, spelled_out_from }

fn describe(shrunk: Shrunk) -> Text {
  "{spell(shrunk.table.rows)} {shrunk.sources} {shrunk.examples} {shrunk.never_applying}\n"
}

test "results with no name are as they were" {
  var all = ""
  for seed in 0..20 {
    policy = random_policy(seed, [4, 3, 4, 3], 10, 3)
    all.add(describe(shrink(policy)))
    all.add(describe(shrink_ordered(spelled_out_from(policy))))
    all.add(describe(shrink(as_ordered(random_table(seed, 16, :small)))))
    all.add(describe(shrink(noisy_table(seed, [2, 3, 4, 2]))))
  }

  // This was recorded from the version before `shrink_with_otherwise`.
  expect codec.hex(sha256.sha256(all)[..8]) == "25ee475b67a55a16"
}
