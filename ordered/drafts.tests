import random
import ../sketches { cube, spell }

test "a grid's points turn back into their cube, but for choices that are impossible" {
  grid = Grid([3, 4, 2], 24, [cube("012 3 01")])
  expect grid.possible.count() == 18
  expect spell(grid.cube_around(grid.points_of(cube("02 13 1")))) == "02 1 1"
}

test "a rule is found whole under the exception that cuts it" {
  grid = Grid([6, 6], 36, [])
  exception = grid.points_of(cube("012 012"))
  general = grid.points_of(cube("1234 1234"))
  goals = [
    Goal { outcome: "exception", points: exception },
    Goal { outcome: "general", points: without(general, exception) },
  ]
  rest = without(without(grid.possible, general), exception)
  var rng = random.new(each(0..10))
  draft = find_draft(grid, goals, [rest], 10, edit rng) else panic("no draft")
  expect draft.guesses.map(guess => spell(grid.cube_around(guess.points)))
    == ["012 012", "1234 1234"]
  expect find_draft(grid, goals, [rest], 1, edit rng) is none
}
