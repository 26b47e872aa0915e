// Answers the one question that everything else is built on: do some cubes cover a region, and if
// not, which point do they miss? It never lists the points, of which there may be far too many.

import ./cubes { Cube, Point }

// `covered` holds a cube that contains the region, and is all covered too.
type Finding = gap(Point) | covered(Cube)

// Returns a point of the region that's in none of the cubes, if there is one.
pub fn find_gap(region: Cube, cubes: [Cube]) -> Point? {
  match search(region, near(region, cubes)) {
    :gap(point) => point
    :covered(_) => none
  }
}

pub fn is_covered(region: Cube, cubes: [Cube]) -> Bool { find_gap(region, cubes) is none }

// Returns a point that's in both cubes and isn't impossible, if there is one.
pub fn shared_point(a: Cube, b: Cube, impossible: [Cube]) -> Point? {
  if a.meets(b) { find_gap(a.intersection(b), impossible) } else { none }
}

// Returns the cubes that have a point in the region.
pub fn near(region: Cube, cubes: [Cube]) -> List<Cube> { cubes.filter(cube => cube.meets(region)) }

// Every cube has to meet the region. Each level of the recursion fixes the choice for one field.
fn search(region: Cube, cubes: [Cube]) -> Finding {
  closest = cubes.min_by(cube => region.count_fields_outside(cube)) else {
    return if region.first_point() is some(point) { :gap(point) } else { :covered(region) }
  }

  field = region.first_field_outside(closest) else return :covered(closest)

  // Each covered slice yields a larger covered cube, which often takes in other slices too. Without
  // that, every field that has nothing to do with the answer could double the work.
  var covered: Cube? = none
  for choice in region.choices(field).list() {
    if covered is some(known) and known.allows(field, choice) { continue }
    match search(region.slice(field, choice), cubes.filter(cube => cube.allows(field, choice))) {
      :gap(point) => return :gap(point)
      :covered(part) => {
        if part.choices(field).has_all(region.choices(field)) { return :covered(part) }
        covered = if covered is some(known) { known.consensus(part, field) } else { part }
      }
    }
  }

  :covered(covered else region)
}
