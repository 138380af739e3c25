// What a query box has of the grid. A box that wraps has both ends of an axis and not its middle,
// so it's held as the region round it, less a hole.

part proofs/areas

import ./morton { Layout }
import ./regions { Region }

// The points that lie between a box's two sides on one axis. The lower side ends at the code
// `lower_end`, and the upper side starts at `upper_start`, so the hole has neither.
pub data Hole { axis: Size, lower_end: u64, upper_start: u64 }

// A `proved require` reaches this and the other `has` and `is_valid` here, so none of them calls
// `axis_mask` (see evidence.stet).
pub spec fn Hole.is_valid(self, layout: Layout) -> Bool {
  @axis < layout.dimensions
    and @lower_end & layout.spec_axis_mask(@axis) < @upper_start & layout.spec_axis_mask(@axis)
}

pub spec fn Hole.has(self, layout: Layout, code: u64) -> Bool {
  require @axis < layout.dimensions

  mask = layout.spec_axis_mask(@axis)
  @lower_end & mask < code & mask < @upper_start & mask
}

// What a region has below the hole, and above it.
pub fn Hole.sides_of(self, layout: Layout, region: Region) -> (Region?, Region?) {
  require @axis < layout.dimensions

  (region.up_to(layout, @axis, @lower_end), region.down_to(layout, @axis, @upper_start))
}

// The region's points, apart from any that are in the hole.
pub data Area { region: Region, hole: Hole? = none }

pub spec fn Area.has(self, layout: Layout, code: u64) -> Bool {
  @region.has(layout, code)
    and if @hole is some(hole) { hole.is_valid(layout) and not hole.has(layout, code) }
}

// The area has at least one point, since a hole that has both corners leaves none.
pub spec fn Area.is_valid(self, layout: Layout) -> Bool {
  @has(layout, @region.low) or @has(layout, @region.high)
}

// What the area has of a part of its region.
pub inline fn Area.part(self, region: Region) -> Area { Area { region, hole: @hole } }

// The most regions that it takes to have just the area's points.
pub spec fn Area.most_sides(self) -> Int {
  if @hole is none { 1 } else { 2 }
}

pub spec fn Area.volume(self, layout: Layout) -> Int {
  require @is_valid(layout)

  hole = @hole else return @region.volume(layout, layout.dimensions)
  (below, above) = hole.sides_of(layout, @region)
  volume_of(layout, below) + volume_of(layout, above)
}

pub spec fn volume_of(layout: Layout, side: Region?) -> Int {
  if side is some(region) { region.volume(layout, layout.dimensions) } else { 0 }
}

pub inline fn Area.point_count(self, layout: Layout) -> i128 {
  proved require @is_valid(layout)
  claim result == @volume(layout) and 1 <= result <= 1 << 65
  claim never panics

  hole = @hole else return @region.point_count(layout)
  proof sides_make_the_area(self, layout, hole)
  match hole.sides_of(layout, @region) {
    (some(below), some(above)) => below.point_count(layout) + above.point_count(layout)
    (some(side), none) | (none, some(side)) => side.point_count(layout)
    (none, none) => never
  }
}
