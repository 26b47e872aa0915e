// The step that plain and ordered narrowing share. Each grows a hull around the gaps that a room
// leaves in a region, one field at a time.

import bitset { BitSet }
import ./cubes { Cube, Point }
import ./rooms { Room }

// Gives the hull all of the region's choices for the field, but for the spare ones that turn out to
// have no gap. The gaps that it finds stretch the other fields too.
internal fn stretch(
  take hull: Cube,
  field: Size,
  take spare: List<Size>,
  region: Cube,
  room: any Room,
) -> Cube {
  require field < region.field_count()
  proved require region.includes(hull) and every choice in spare { region.allows(field, choice) }
  claim region.includes(result) and result.includes(old hull)
  claim every point: Point {
    if region.has(point) and not room.has(point) { result.allows(field, point[field]) }
  }

  while not spare.is_empty() {
    decreases spare.size
    invariant region.includes(hull) and hull.includes(old hull)
    invariant every choice in spare { region.allows(field, choice) }

    gap = room.gap_in(region.with_choices(field, BitSet.of(spare))) else break
    found = gap.first_point()
    fitting = room.choices_beside(found, field)
    prove spare.has(found[field]) and not fitting.has(found[field])
    spare.retain(choice => fitting.has(choice))
    hull = hull.hull(gap)
  }

  var needed = copy region.choices(field)
  needed.remove_all(BitSet.of(spare))
  hull.hull(hull.with_choices(field, needed))
}
