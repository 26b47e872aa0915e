import ./sketches { cube, spell }

fn widened(cubes: [Text], impossible: [Text] = []) -> List<Text> {
  widen_all(cubes.map(text => cube(text)), impossible.map(text => cube(text)))
    .map(wide => spell(wide))
}

test "neighbors merge" { expect widened(["0 0", "0 2", "1 0", "1 2"]) == ["01 02"] }

test "a cube grows over another that it can't swallow" {
  expect widened(["0 01", "1 1"]) == ["0 01", "01 1"]
}

test "a cube grows over impossible points, and no others" {
  expect widened(["0 0", "1 1"]) == ["0 0", "1 1"]
  expect widened(["0 0", "1 1"], ["0 1", "1 0"]) == ["01 01"]
}

test "merging comes before growing for its own sake" {
  expect widened(["0 0", "0 1"], ["1 0"]) == ["0 01"]
}
