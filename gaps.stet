// Answers the one question that everything else is built on: do some cubes cover a region, and if
// not, what do they miss? It never lists the points, of which there may be far too many.

part proofs/gaps

import bitset { BitSet }
import ./cubes { Cube, Point, covers, has_a_point, moved }

// `covered` holds a cube that contains the region, and is all covered too.
type Finding = gap(Cube) | covered(Cube)

// `distance` counts the fields in which the region has a choice that the cube lacks. It only steers
// the search, so it can't make an answer wrong.
data Candidate { cube: Cube, distance: Int }

// Returns a part of the region that none of the cubes meets, if there is one. It isn't empty.
pub fn find_gap(region: Cube, cubes: [Cube]) -> Cube? {
  claim if result is some(gap) {
    gap.is_inhabited() and region.includes(gap) and every point: Point {
      if gap.has(point) { not covers(cubes, point) }
    }
  } else {
    is_within(region, cubes)
  }

  // This doesn't call `near`, since `stet add` couldn't then prove that the field counts agree.
  var candidates = List<Candidate>()

  // Later cubes tend to be wider, and one of them often has the whole region.
  for at, cube in reverse cubes {
    invariant every point: Point {
      if region.has(point) { any_has(candidates, point) == covers(cubes[at..], point) }
    }

    if not cube.meets(region) { continue }
    distance = region.count_fields_outside(cube)
    if distance == 0 { return none }
    candidates.push(Candidate { cube, distance })
  }

  match search(region, candidates) {
    :gap(gap) => gap
    :covered(_) => none
  }
}

pub fn is_covered(region: Cube, cubes: [Cube]) -> Bool {
  claim result == is_within(region, cubes)
  claim result or region.is_inhabited()

  gap = find_gap(region, cubes) else return true
  proof has_a_point(gap)
  false
}

// Returns a point that's in both cubes and isn't impossible, if there is one.
pub fn shared_point(a: Cube, b: Cube, impossible: [Cube]) -> Point? {
  claim if result is some(point) {
    a.has(point) and b.has(point) and not covers(impossible, point)
  }

  claim if result is none {
    every point: Point {
      if a.has(point) and b.has(point) { covers(impossible, point) }
    }
  }

  if a.meets(b) { find_gap(a.intersection(b), impossible)?.first_point() } else { none }
}

// Returns the cubes that have a point in the region.
pub fn near(region: Cube, cubes: [Cube]) -> List<Cube> {
  claim every cube in result { cube.overlaps(region) }
  claim every point: Point {
    if covers(result, point) { covers(cubes, point) }
  }

  claim every point: Point {
    if region.has(point) { covers(result, point) == covers(cubes, point) }
  }

  cubes.filter(cube => cube.meets(region))
}

// Leaves out the region's slices that single cubes cover. What's left of a widened rule is often
// tiny, and meets few of the rules that the whole one does.
pub fn trim(take region: Cube, cubes: [Cube]) -> Cube {
  claim (old region).includes(result)
  claim every point: Point {
    if (old region).has(point) { result.has(point) or covers(cubes, point) }
  }

  for cube in reverse cubes {
    if not cube.meets(region) { continue }
    field = region.first_field_outside(cube) else break
    if not cube.spans(region, field) { continue }
    var rest = copy region.choices(field)
    rest.remove_all(cube.choices(field))
    region = region.with_choices(field, rest)
  }

  region
}

// Returns the choices that the point could have for this field, and be covered. So one gap can rule
// out thousands of choices, with no search for each.
pub fn covered_beside(point: Point, field: Size, cubes: [Cube]) -> BitSet {
  proved require field < point.size
  claim every choice: Size {
    result.has(choice) == covers(cubes, moved(point, field, choice))
  }

  var choices = BitSet.new()
  for at, cube in cubes {
    invariant every choice: Size {
      choices.has(choice) == covers(cubes[..at], moved(point, field, choice))
    }

    if cube.is_beside(point, field) { choices.add_all(cube.choices(field)) }
  }

  choices
}

// Each level of the recursion fixes one field's choice.
fn search(region: Cube, candidates: [Candidate]) -> Finding {
  proved require every candidate in candidates { candidate.cube.overlaps(region) }

  // A distance drops by at most one for each field that's fixed, so it can't overflow.
  proved require every candidate in candidates {
    candidate.distance >= count_open_fields(region, region.field_count()) - region.field_count()
  }

  decreases count_open_fields(region, region.field_count())
  claim terminates
  claim match result {
    :gap(gap) => gap.is_inhabited() and region.includes(gap) and every point: Point {
      if gap.has(point) { not any_has(candidates, point) }
    }
    :covered(cube) => cube.includes(region) and every point: Point {
      if cube.has(point) { any_has(candidates, point) }
    }
  }

  closest = candidates.min_by(candidate => candidate.distance)?.cube else {
    return if region.is_empty() { :covered(region) } else { :gap(region) }
  }

  field = region.first_field_outside(closest) else return :covered(closest)

  // A gap is likelier where the closest cube is absent.
  choices = region.choices(field).list().sorted_by(choice => closest.allows(field, choice))

  // Each covered slice yields a larger covered cube, which often takes in other slices too. Without
  // that, every field that has nothing to do with the answer could double the work.
  var covered: Cube? = none
  for at, choice in choices {
    invariant if covered is some(known) {
      includes_apart_from(field, known, region)
        and (every done in choices[..at] { known.allows(field, done) })
        and every point: Point {
          if known.has(point) { any_has(candidates, point) }
        }
    } else {
      at == 0
    }

    if covered is some(known) and known.allows(field, choice) { continue }
    slice = region.slice(field, choice)
    proof slicing_closes_a_field(region, slice, field, region.field_count())

    // allow(deep-input): the depth is at most the number of fields.
    match search(slice, candidates_in_slice(region, field, choice, candidates)) {
      :gap(gap) => return :gap(gap)
      :covered(part) => {
        if part.choices(field).has_all(region.choices(field)) { return :covered(part) }
        covered = if covered is some(known) { known.consensus(part, field) } else { part }
      }
    }
  }

  :covered(covered else never)
}

fn candidates_in_slice(
  region: Cube,
  field: Size,
  choice: Size,
  candidates: [Candidate],
) -> List<Candidate> {
  require field < region.field_count()
  proved require every candidate in candidates {
    candidate.cube.field_count() == region.field_count()
      and candidate.distance >= -region.field_count()
  }

  claim every kept in result {
    kept.cube.allows(field, choice) and any candidate in candidates {
      identical(candidate.cube, kept.cube) and kept.distance >= candidate.distance - 1
    }
  }

  claim every point: Point {
    if any_has(result, point) { any_has(candidates, point) }
  }

  claim every point: Point {
    if field < point.size and point[field] == choice and any_has(candidates, point) {
      any_has(result, point)
    }
  }

  var left = List<Candidate>()
  for candidate in candidates {
    if not candidate.cube.allows(field, choice) { continue }
    was_outside = not candidate.cube.choices(field).has_all(region.choices(field))
    left.push(Candidate { cube: candidate.cube, distance: candidate.distance - Int(was_outside) })
  }

  left
}

pub spec fn is_within(region: Cube, cubes: [Cube]) -> Bool {
  every point: Point {
    if region.has(point) { covers(cubes, point) }
  }
}

spec fn any_has(candidates: [Candidate], point: [Size]) -> Bool {
  any candidate in candidates { candidate.cube.has(point) }
}

spec fn includes_apart_from(field: Size, outer: Cube, inner: Cube) -> Bool {
  outer.field_count() == inner.field_count() and every other in 0..inner.field_count() {
    every choice: Size {
      if other != field and inner.allows(other, choice) { outer.allows(other, choice) }
    }
  }
}
