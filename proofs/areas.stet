// Why the sides of a hole can stand in for an area.

part of areas

// Each of an area's points is on just one side of its hole.
pub proof fn sides_make_the_area(area: Area, layout: Layout, hole: Hole) {
  require area.hole == hole, hole.is_valid(layout), area.is_valid(layout)

  spec below = hole.sides_of(layout, area.region).0
  spec above = hole.sides_of(layout, area.region).1
  claim area.region.is_valid(layout) and (below is not none or above is not none)
  claim if below is some(side) { side.is_valid(layout) }
  claim if above is some(side) { side.is_valid(layout) }
  claim every code: u64 {
    is_below = below is some(side) and side.has(layout, code)
    is_above = above is some(side) and side.has(layout, code)
    area.has(layout, code) == (is_below or is_above) and not (is_below and is_above)
  }

  regions.up_to_keeps_one_side(area.region, layout, hole.axis, hole.lower_end)
  regions.down_to_keeps_one_side(area.region, layout, hole.axis, hole.upper_start)
}
