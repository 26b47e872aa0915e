import ./sketches { cube, spell }

fn narrowed(cubes: [Text], impossible: [Text] = []) -> List<Text> {
  narrow_all(cubes.map(text => cube(text)), impossible.map(text => cube(text)))
    .map(narrow => spell(narrow))
}

test "of two cubes that overlap, only the first gives way" {
  expect narrowed(["0 01", "01 1"]) == ["0 0", "01 1"]
}

test "a cube gives up slices that are impossible, and no others" {
  expect narrowed(["012 01"], ["1 01", "2 0"]) == ["02 01"]
}
