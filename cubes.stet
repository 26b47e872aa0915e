// A cube is a row without its names: for each field, a set of the positions of its choices. It
// stands for every input that can be made by picking one from each set.

import bitset { BitSet }

// The position of one choice for each field.
pub type Point = List<Size>

// A cube never changes, so its copies share one list.
pub type Cube { sets: Frozen<List<BitSet>> }

pub fn Cube.new(take sets: List<BitSet>) -> Cube { Cube { sets: Frozen.of(sets) } }

pub fn Cube.field_count(self) -> Size { @sets.size }

pub fn Cube.choices(self, field: Size) -> read BitSet {
  require field < @field_count()

  @sets[field]
}

pub fn Cube.allows(self, field: Size, choice: Size) -> Bool {
  require field < @field_count()

  @sets[field].has(choice)
}

// An i128 has room for the sum of any list of sizes.
pub fn Cube.count_choices(self) -> i128 { @sets.value.sum(set => i128(set.count())) }

pub fn Cube.choice_lists(self) -> List<List<Size>> { @sets.value.map(set => set.list()) }

// The same for cubes that have the same choices, and much smaller than their lists.
pub fn Cube.key(self) -> List<List<u64>> { @sets.value.map(set => copy set.key()) }

pub fn Cube.is_empty(self) -> Bool {
  claim result == not @is_inhabited()
  claim if result {
    every point: Point { not @has(point) }
  }

  @sets.value.any(set => set.first_from(0) is none)
}

// Returns the point with the first choice in each field.
pub fn Cube.first_point(self) -> Point {
  proved require @is_inhabited()
  claim @has(result)

  @sets.value.map(set => set.first_from(0) else never)
}

// Whether the two cubes have a point in common.
pub fn Cube.meets(self, other: Cube) -> Bool {
  claim if result { @overlaps(other) }
  claim every point: Point {
    if @has(point) and other.has(point) { result }
  }

  @field_count() == other.field_count()
    and every field in 0..@field_count() { @sets[field].has_any(other.sets[field]) }
}

// Whether the two cubes meet, or are kept apart by just one field.
pub fn Cube.touches(self, other: Cube) -> Bool {
  require @field_count() == other.field_count()
  claim every free: Size {
    every point: Point {
      if @has_apart_from(free, point) and other.has(point) { result }
    }
  }

  var is_apart = false
  for field in 0..@field_count() {
    invariant every free: Size {
      every point: Point {
        if is_apart and @has_apart_from(free, point) and other.has(point) { free < field }
      }
    }

    if @sets[field].has_any(other.sets[field]) { continue }
    if is_apart { return false }
    is_apart = true
  }

  true
}

// Whether this cube has all of the other's choices.
pub fn Cube.contains(self, other: Cube) -> Bool {
  claim if result { @includes(other) }

  @field_count() == other.field_count() and other.first_field_outside(self) is none
}

// Whether this cube has all of the other's choices, leaving one field aside.
pub fn Cube.spans(self, other: Cube, free: Size) -> Bool {
  claim if result {
    @field_count() == other.field_count() and every point: Point {
      if other.has_apart_from(free, point) { @has_apart_from(free, point) }
    }
  }

  @field_count() == other.field_count() and every field in 0..@field_count() {
    field == free or @sets[field].has_all(other.sets[field])
  }
}

// Whether the cube has the point's choices, leaving one field aside.
pub fn Cube.is_beside(self, point: [Size], free: Size) -> Bool {
  claim result == @has_apart_from(free, point)

  point.size == @field_count()
    and every field in 0..@field_count() { field == free or @allows(field, point[field]) }
}

// Returns those of the choices that the cube lacks for this field.
pub fn Cube.lacking(self, field: Size, choices: BitSet) -> List<Size> {
  require field < @field_count()
  claim every n: Size { result.has(n) == (choices.has(n) and not @allows(field, n)) }

  var lacked = copy choices
  lacked.remove_all(@sets[field])
  lacked.list()
}

// Returns the first field in which this cube has a choice that the other lacks.
pub fn Cube.first_field_outside(self, other: Cube) -> Size? {
  require @field_count() == other.field_count()
  claim if result is some(field) {
    field < @field_count()
      and any choice: Size { @allows(field, choice) and not other.allows(field, choice) }
  } else {
    other.includes(self)
  }

  for field in 0..@field_count() {
    if not other.sets[field].has_all(@sets[field]) { return field }
  }

  none
}

// Returns the first field in which the cube lacks the point's choice.
pub fn Cube.first_field_without(self, point: [Size]) -> Size? {
  proved require point.size == @field_count()
  claim if result is some(field) {
    field < @field_count() and not @allows(field, point[field])
  } else {
    @has(point)
  }

  for field, choice in point {
    if not @allows(field, choice) { return field }
  }

  none
}

// Counts the fields in which this cube has a choice that the other lacks.
pub fn Cube.count_fields_outside(self, other: Cube) -> Size {
  require @field_count() == other.field_count()
  claim if result == 0 { other.includes(self) }

  var count = 0
  for field in 0..@field_count() { count += Int(not other.sets[field].has_all(@sets[field])) }
  count
}

// Returns the same cube with other choices for one field.
pub fn Cube.with_choices(self, field: Size, take choices: BitSet) -> Cube {
  require field < @field_count()
  claim result.field_count() == @field_count()
  claim every at in 0..@field_count() {
    every n: Size {
      result.allows(at, n) == if at == field { (old choices).has(n) } else { @allows(at, n) }
    }
  }

  var sets = copy @sets.value
  sets[field] = choices
  Cube(sets)
}

// Returns the part of the cube that has this choice for this field.
pub fn Cube.slice(self, field: Size, choice: Size) -> Cube {
  require field < @field_count()
  claim result.field_count() == @field_count()
  claim every at in 0..@field_count() {
    every n: Size {
      result.allows(at, n) == if at == field { n == choice } else { @allows(at, n) }
    }
  }

  @with_choices(field, BitSet.of([choice]))
}

// Returns the points that are in both cubes.
pub fn Cube.intersection(self, other: Cube) -> Cube {
  require @field_count() == other.field_count()
  claim result.field_count() == @field_count()
  claim every at in 0..@field_count() {
    every n: Size {
      result.allows(at, n) == (@allows(at, n) and other.allows(at, n))
    }
  }

  claim every point: Point { result.has(point) == (@has(point) and other.has(point)) }

  var sets = copy @sets.value
  for field in 0..@field_count() { sets[field].retain_all(other.sets[field]) }
  Cube(sets)
}

// Returns the smallest cube that contains both.
pub fn Cube.hull(self, other: Cube) -> Cube {
  require @field_count() == other.field_count()
  claim result.field_count() == @field_count()
  claim every at in 0..@field_count() {
    every n: Size {
      result.allows(at, n) == (@allows(at, n) or other.allows(at, n))
    }
  }

  var sets = copy @sets.value
  for field in 0..@field_count() { sets[field].add_all(other.sets[field]) }
  Cube(sets)
}

// Returns the choices of either cube in one field, and those of both in the others.
pub fn Cube.consensus(self, other: Cube, field: Size) -> Cube {
  require @field_count() == other.field_count(), field < @field_count()
  claim result.field_count() == @field_count()
  claim every at in 0..@field_count() {
    every n: Size {
      result.allows(at, n)
        == if at == field {
          @allows(at, n) or other.allows(at, n)
        } else {
          @allows(at, n) and other.allows(at, n)
        }
    }
  }

  claim every point: Point {
    if result.has(point) { @has(point) or other.has(point) }
  }

  var either = copy @sets[field]
  either.add_all(other.sets[field])
  @intersection(other).with_choices(field, either)
}

// Returns cubes, which may overlap, for the points that are in this one and not in the other.
pub fn Cube.minus(self, other: Cube) -> List<Cube> {
  claim have_field_count(result, @field_count())
  claim every point: Point {
    covers(result, point) == (@has(point) and not other.has(point))
  }

  if not @meets(other) { return [self] }
  var pieces = List<Cube>()
  for field in 0..@field_count() {
    invariant have_field_count(pieces, @field_count())
    invariant every point: Point {
      covers(pieces, point)
        == (@has(point) and any done in 0..field { not other.allows(done, point[done]) })
    }

    var outside = copy @sets[field]
    outside.remove_all(other.sets[field])
    if not outside.is_empty() { pieces.push(@with_choices(field, outside)) }
  }

  pieces
}

// The claims are written in these terms.

pub spec fn Cube.has(self, point: [Size]) -> Bool {
  point.size == @field_count() and every field in 0..@field_count() { @allows(field, point[field]) }
}

pub spec fn Cube.has_apart_from(self, free: Size, point: [Size]) -> Bool {
  point.size == @field_count()
    and every field in 0..@field_count() { field == free or @allows(field, point[field]) }
}

// Whether the cube would gain only allowed points if it took this choice for this field.
pub spec fn Cube.could_take(self, field: Size, choice: Size, allowed: [Cube]) -> Bool {
  field < @field_count() and every point: Point {
    if @has_apart_from(field, point) and point[field] == choice { covers(allowed, point) }
  }
}

// Whether the cube already has every choice that it could take.
pub spec fn Cube.is_widest(self, allowed: [Cube]) -> Bool {
  every field in 0..@field_count() {
    every choice: Size {
      if @could_take(field, choice, allowed) { @allows(field, choice) }
    }
  }
}

pub spec fn Cube.is_inhabited(self) -> Bool {
  every field in 0..@field_count() {
    any choice: Size { @allows(field, choice) }
  }
}

pub spec fn Cube.overlaps(self, other: Cube) -> Bool {
  @field_count() == other.field_count() and every field in 0..@field_count() {
    any choice: Size { @allows(field, choice) and other.allows(field, choice) }
  }
}

pub spec fn Cube.includes(self, other: Cube) -> Bool {
  @field_count() == other.field_count() and every field in 0..@field_count() {
    every choice: Size {
      if other.allows(field, choice) { @allows(field, choice) }
    }
  }
}

// The same point with another choice for one field.
pub spec fn moved(point: Point, field: Size, choice: Size) -> Point {
  opaque

  claim result.size == point.size
  claim every at in 0..point.size {
    result[at] == if at == field { choice } else { point[at] }
  }

  range_list(0, point.size).map(at => if at == field { choice } else { point[at] })
}

pub spec fn covers(cubes: [Cube], point: [Size]) -> Bool {
  any cube in cubes { cube.has(point) }
}

pub spec fn have_field_count(cubes: [Cube], field_count: Size) -> Bool {
  every cube in cubes { cube.field_count() == field_count }
}

// Whether the cubes have as many fields as each other, and as the impossible ones.
pub spec fn line_up(cubes: [Cube], impossible: [Cube]) -> Bool {
  every cube in cubes {
    have_field_count(cubes, cube.field_count()) and have_field_count(impossible, cube.field_count())
  }
}

// Whether each new cube has as many fields as one of those that it was made from.
pub spec fn keep_field_count(made: [Cube], sources: [Cube]) -> Bool {
  every cube in made {
    any source in sources { source.field_count() == cube.field_count() }
  }
}

// Whether the two lists have the same points, leaving aside those that are impossible.
pub spec fn agree(a: [Cube], b: [Cube], impossible: [Cube]) -> Bool {
  every point: Point {
    covers(impossible, point) or covers(a, point) == covers(b, point)
  }
}

// Whether no new cube could take another choice, and still have only these points.
pub spec fn are_widest(made: [Cube], cubes: [Cube], impossible: [Cube]) -> Bool {
  every cube in made { cube.is_widest(cubes + impossible) }
}

pub proof fn are_widest_either_way(made: [Cube], a: [Cube], b: [Cube], impossible: [Cube]) {
  require agree(a, b, impossible), are_widest(made, a, impossible)
  claim are_widest(made, b, impossible)
}

pub proof fn has_a_point(cube: Cube) {
  require cube.is_inhabited()
  claim any point: Point { cube.has(point) }

  prove cube.has(cube.first_point())
}

pub proof fn have_a_common_point(a: Cube, b: Cube) {
  require a.overlaps(b)
  claim any point: Point { a.has(point) and b.has(point) }

  has_a_point(a.intersection(b))
}
