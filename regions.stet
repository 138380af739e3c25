// Boxes on the grid, held as the Morton codes of two corners.
//
// Masking a code down to one axis leaves a number that's ordered as that coordinate is. So a region
// can be compared and cut without being decoded.

part proofs/regions

import ./morton { Layout, low_bits }

// The points from the corner `low` to the corner `high`, including both.
pub data Region { low: u64, high: u64 }

// A `proved require` reaches this, so it doesn't call `low_bits` or `axis_mask` (see
// evidence.stet).
pub spec fn Region.has(self, layout: Layout, code: u64) -> Bool {
  max(max(@low, @high), code) < 1 << layout.key_bits and every axis in 0..layout.dimensions {
    mask = layout.spec_axis_mask(axis)
    @low & mask <= code & mask <= @high & mask
  }
}

// The corners are on the grid and in order, so the region has at least one point.
pub spec fn Region.is_valid(self, layout: Layout) -> Bool { @has(layout, @low) }

// How many coordinates the region has on an axis.
pub spec fn Region.width(self, layout: Layout, axis: Size) -> Int {
  require axis < layout.dimensions

  layout.gather(axis, @high) - layout.gather(axis, @low) + 1
}

// The product of the region's widths on its first few axes.
pub spec fn Region.volume(self, layout: Layout, axes: Size) -> Int {
  require axes <= layout.dimensions

  if axes == 0 { 1 } else { @volume(layout, axes - 1) * @width(layout, axes - 1) }
}

pub fn Region.point_count(self, layout: Layout) -> i128 {
  proved require @is_valid(layout)
  claim result == @volume(layout, layout.dimensions) and 1 <= result <= 1 << 64
  claim never panics

  var count = i128(1)
  for axis in 0..layout.dimensions {
    invariant count == @volume(layout, axis) and 1 <= count <= 1 << 64

    proof volume_fits(self, layout, axis + 1)
    count *= i128(layout.gather(axis, @high)) - layout.gather(axis, @low) + 1
  }

  count
}

// The region has points on both sides of a cut. A `proved require` reaches this, so it doesn't call
// `low_bits` or `axis_mask` (see evidence.stet).
pub spec fn Region.is_crossed_by(self, layout: Layout, axis: Size, at: u64) -> Bool {
  require axis < layout.dimensions

  mask = layout.spec_axis_mask(axis)
  @is_valid(layout) and at < 1 << layout.key_bits and @low & mask < at & mask <= @high & mask
}

// Cuts the region across an axis, into the points below the code `at` and the rest.
pub fn Region.cut(self, layout: Layout, axis: Size, at: u64) -> (Region, Region) {
  require axis < layout.dimensions, at & layout.axis_mask(axis) != 0
  proved require @is_crossed_by(layout, axis, at)
  claim every code: u64 {
    is_below = code & layout.axis_mask(axis) < at & layout.axis_mask(axis)
    result.0.has(layout, code) == (@has(layout, code) and is_below)
      and result.1.has(layout, code) == (@has(layout, code) and not is_below)
  } by {
    cut_parts_the_points(self, layout, axis, at, code)
  }

  claim result.0.volume(layout, layout.dimensions) + result.1.volume(layout, layout.dimensions)
      == @volume(layout, layout.dimensions) by {
    cut_parts_the_volume(self, layout, axis, at, layout.dimensions)
  }

  mask = layout.axis_mask(axis)
  (
    Region { low: @low, high: with_bits(@high, mask, from: (at & mask) - 1) },
    Region { low: with_bits(@low, mask, from: at), high: @high },
  )
}

// The region is crossed by the plane between two codes. A `proved require` reaches this, so it
// spells out what `parting_bit` and `plane_between` give, and doesn't call them (see
// evidence.stet).
pub spec fn Region.is_crossed_between(self, layout: Layout, a: u64, b: u64) -> Bool {
  a != b and any bit in 0..layout.key_bits {
    is_parting_bit = (a ^ b) >> bit == 1
    plane = max(a, b) >> bit <<% bit
    is_parting_bit and @is_crossed_by(layout, layout.axis_at(bit), plane)
  }
}

// Cuts the region between two points, at the highest bit in which their codes differ. Returns the
// half on the side of `early_code`, and then the other.
pub fn Region.cut_between(
  self,
  layout: Layout,
  early_code: u64,
  late_code: u64,
) -> (Region, Region) {
  proved require @is_crossed_between(layout, early_code, late_code)

  axis = layout.axis_of(parting_bit(early_code, late_code))
  (below, above) = @cut(layout, axis, at: plane_between(early_code, late_code))
  if early_code < late_code { (below, above) } else { (above, below) }
}

// The region's points that are no higher than the code `at` on an axis, if it has any.
pub fn Region.up_to(self, layout: Layout, axis: Size, at: u64) -> Region? {
  require axis < layout.dimensions

  mask = layout.axis_mask(axis)
  if at & mask < @low & mask { return none }
  Region { low: @low, high: with_bits(@high, mask, from: min(at & mask, @high & mask)) }
}

// Those that are no lower.
pub fn Region.down_to(self, layout: Layout, axis: Size, at: u64) -> Region? {
  require axis < layout.dimensions

  mask = layout.axis_mask(axis)
  if at & mask > @high & mask { return none }
  Region { low: with_bits(@low, mask, from: max(at & mask, @low & mask)), high: @high }
}

pub fn parting_bit(a: u64, b: u64) -> Size {
  require a != b
  claim result < 64
  claim every bit in 0..64 { (bit == result) == ((a ^ b) >> bit == 1) }

  (a ^ b).bit_width() - 1
}

// The lowest code that agrees with the greater of two, down to the bit in which they part.
pub fn plane_between(a: u64, b: u64) -> u64 {
  require a != b

  max(a, b) >> parting_bit(a, b) <<% parting_bit(a, b)
}

fn with_bits(code: u64, mask: u64, from: u64) -> u64 { (code & ~mask) | (from & mask) }
