// Why the search ends: each level has fewer fields with more than one choice left.

part of gaps

spec fn is_open(region: Cube, field: Int) -> Bool {
  0 <= field < region.field_count() and any a: Size {
    any b: Size {
      a != b and region.allows(Size(field), a) and region.allows(Size(field), b)
    }
  }
}

spec fn count_open_fields(region: Cube, end: Int) -> Int {
  claim 0 <= result <= max(end, 0)

  if end <= 0 {
    0
  } else {
    count_open_fields(region, end - 1) + Int(is_open(region, end - 1))
  }
}

proof fn slicing_closes_a_field(region: Cube, slice: Cube, field: Size, end: Size) {
  require region.includes(slice), is_open(region, field), not is_open(slice, field)
  claim count_open_fields(slice, end) + Int(field < end) <= count_open_fields(region, end)

  if end > 0 {
    slicing_closes_a_field(region, slice, field, end - 1)
    prove if is_open(slice, end - 1) { is_open(region, end - 1) }
  }
}
