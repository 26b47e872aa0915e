import ./sketches { cube, spell }

fn pruned(cubes: [Text], impossible: [Text] = []) -> List<Text> {
  prune(cubes.map(text => cube(text)), impossible.map(text => cube(text)))
    .map(needed => "{spell(needed.cube)} for {needed.witness}")
}

test "a cube goes if several others cover it between them" {
  expect pruned(["0 01", "01 1", "1 12"]) == ["0 01 for [0, 0]", "1 12 for [1, 1]"]
}

test "one of two equal cubes stays" { expect pruned(["0 1", "0 1"]) == ["0 1 for [0, 1]"] }

test "a cube isn't kept for its impossible points" {
  expect pruned(["0 01", "01 1"], ["0 0"]) == ["01 1 for [0, 1]"]
  expect pruned(["0 0"], ["01 0"]) == []
}
