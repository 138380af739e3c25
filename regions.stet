// Boxes on the grid, held as the Morton codes of two corners.
//
// Masking a code down to one axis leaves a number that's ordered as that coordinate is. So a region
// can be compared and cut without being decoded.

part proofs/regions

import ./morton { Layout, low_bits }

// The points from the corner `low` to the corner `high`, including both.
pub data Region { low: u64, high: u64 }

pub spec fn Region.has(self, layout: Layout, code: u64) -> Bool {
  max(max(@low, @high), code) <= low_bits(layout.key_bits) and every axis in 0..layout.dimensions {
    mask = layout.axis_mask(axis)
    @low & mask <= code & mask <= @high & mask
  }
}

// The corners are on the grid and in order, so the region has at least one point.
pub spec fn Region.is_valid(self, layout: Layout) -> Bool { @has(layout, @low) }

pub fn Region.point_count(self, layout: Layout) -> i128 {
  var count = i128(1)
  for axis in 0..layout.dimensions {
    count *= i128(layout.gather(axis, @high)) - layout.gather(axis, @low) + 1
  }

  count
}

// The region has points on both sides of a cut.
pub spec fn Region.is_crossed_by(self, layout: Layout, axis: Size, at: u64) -> Bool {
  require axis < layout.dimensions

  mask = layout.axis_mask(axis)
  @is_valid(layout) and at <= low_bits(layout.key_bits) and @low & mask < at & mask <= @high & mask
}

// Cuts the region across an axis, into the points below the code `at` and the rest.
pub fn Region.cut(self, layout: Layout, axis: Size, at: u64) -> (Region, Region) {
  require axis < layout.dimensions, at & layout.axis_mask(axis) != 0
  proved require @is_crossed_by(layout, axis, at)
  claim every code: u64 {
    is_below = code & layout.axis_mask(axis) < at & layout.axis_mask(axis)
    result.0.has(layout, code) == (@has(layout, code) and is_below)
      and result.1.has(layout, code) == (@has(layout, code) and not is_below)
  } by {
    cut_parts_the_points(self, layout, axis, at, code)
  }

  mask = layout.axis_mask(axis)
  (
    Region { low: @low, high: with_bits(@high, mask, from: (at & mask) - 1) },
    Region { low: with_bits(@low, mask, from: at), high: @high },
  )
}

fn with_bits(code: u64, mask: u64, from: u64) -> u64 { (code & ~mask) | (from & mask) }
