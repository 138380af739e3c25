// What comparing codes an axis at a time says about whole codes.

part of regions

import ./bits { below, top_bit }

// A region's corners have its first and last Morton codes.
pub proof fn corners_are_bounds(region: Region, layout: Layout, code: u64) {
  require region.has(layout, code)
  claim region.low <= code <= region.high

  if code < region.low { some_axis_is_less(layout, code, region.low) }
  if region.high < code { some_axis_is_less(layout, region.high, code) }
}

proof fn some_axis_is_less(layout: Layout, a: u64, b: u64) {
  require a < b <= low_bits(layout.key_bits)
  claim any axis in 0..layout.dimensions { a & layout.axis_mask(axis) < b & layout.axis_mask(axis) }

  axis = layout.axis_at(top_bit(a ^ b))
  morton.mask_has_bit(layout, axis, top_bit(a ^ b))
  masking_keeps_order(a, b, layout.axis_mask(axis))
}

proof fn masking_keeps_order(a: u64, b: u64, mask: u64) {
  require a < b, has_bit(mask, top_bit(a ^ b))
  claim a & mask < b & mask by bits
}

proof fn with_bits_takes_each(code: u64, mask: u64, from: u64, other: u64, count: Size) {
  require count <= 64

  spec moved = with_bits(code, mask, from)
  claim moved & mask == from & mask by bits
  claim if mask & other == 0 { moved & other == code & other } by bits
  claim if code <= below(count) and from <= below(count) { moved <= below(count) } by bits
}

proof fn with_bits_moves_one_axis(layout: Layout, code: u64, axis: Size, from: u64) {
  require axis < layout.dimensions, max(code, from) <= low_bits(layout.key_bits)

  spec mask = layout.axis_mask(axis)
  spec moved = with_bits(code, mask, from)
  claim moved <= low_bits(layout.key_bits) and moved & mask == from & mask
  claim every other in 0..layout.dimensions {
    other == axis or moved & layout.axis_mask(other) == code & layout.axis_mask(other)
  } by {
    morton.masks_are_disjoint(layout, axis, other)
  }

  with_bits_takes_each(code, mask, from, 0, layout.key_bits)
}

proof fn below_or_not(code: u64, at: u64, mask: u64) {
  require at & mask != 0
  claim (code & mask <= ((at & mask) - 1) & mask) == (code & mask < at & mask) by bits
}

proof fn cut_parts_the_points(region: Region, layout: Layout, axis: Size, at: u64, code: u64) {
  require axis < layout.dimensions, region.is_crossed_by(layout, axis, at)

  spec mask = layout.axis_mask(axis)
  spec lower = Region { low: region.low, high: with_bits(region.high, mask, (at & mask) - 1) }
  spec upper = Region { low: with_bits(region.low, mask, at), high: region.high }
  claim lower.has(layout, code) == (region.has(layout, code) and code & mask < at & mask)
  claim upper.has(layout, code) == (region.has(layout, code) and code & mask >= at & mask)

  below_or_not(code, at, mask)
  with_bits_moves_one_axis(layout, region.low, axis, at)
  with_bits_moves_one_axis(layout, region.high, axis, (at & mask) - 1)
}

pub proof fn up_to_keeps_one_side(region: Region, layout: Layout, axis: Size, at: u64) {
  require axis < layout.dimensions, region.is_valid(layout)

  spec mask = layout.axis_mask(axis)
  spec kept = region.up_to(layout, axis, at)
  claim if kept is some(side) { side.is_valid(layout) }
  claim every code: u64 {
    (kept is some(side) and side.has(layout, code))
      == (region.has(layout, code) and code & mask <= at & mask)
  }

  from = min(at & mask, region.high & mask)
  prove from & mask == from by bits
  if from <= region.high & mask { with_bits_moves_one_axis(layout, region.high, axis, from) }
}

pub proof fn down_to_keeps_one_side(region: Region, layout: Layout, axis: Size, at: u64) {
  require axis < layout.dimensions, region.is_valid(layout)

  spec mask = layout.axis_mask(axis)
  spec kept = region.down_to(layout, axis, at)
  claim if kept is some(side) { side.is_valid(layout) }
  claim every code: u64 {
    (kept is some(side) and side.has(layout, code))
      == (region.has(layout, code) and code & mask >= at & mask)
  }

  from = max(at & mask, region.low & mask)
  prove from & mask == from by bits
  if from <= region.high & mask { with_bits_moves_one_axis(layout, region.low, axis, from) }
}

proof fn volume_fits(region: Region, layout: Layout, axes: Size) {
  require region.is_valid(layout), axes <= layout.dimensions
  decreases axes
  claim layout.axis_bits[..axes].sum() <= 64
  claim 1 <= region.volume(layout, axes) <= 1 << layout.axis_bits[..axes].sum()
  claim region.volume(layout, axes) <= 1 << 64

  if axes > 0 {
    axis = axes - 1
    volume_fits(region, layout, axis)
    morton.masking_is_gathering(layout, axis, region.low, region.high)
    morton.spread_undoes_gather(layout, axis, region.high)
    product_fits(
      region.volume(layout, axis),
      layout.axis_bits[..axis].sum(),
      region.width(layout, axis),
      layout.axis_bits[axis],
    )
  }
}

proof fn product_fits(a: Int, a_bits: Size, b: Int, b_bits: Size) {
  require a_bits + b_bits <= 64, 1 <= a <= 1 << a_bits, 1 <= b <= 1 << b_bits
  claim 1 <= a * b <= 1 << (a_bits + b_bits)
}

// Codes that have the same bits on an axis have the same coordinate.
proof fn same_bits_same_coordinate(layout: Layout, axis: Size, a: u64, b: u64) {
  require axis < layout.dimensions, max(a, b) <= low_bits(layout.key_bits)
  require a & layout.axis_mask(axis) == b & layout.axis_mask(axis)
  claim layout.gather(axis, a) == layout.gather(axis, b)

  morton.masking_is_gathering(layout, axis, a, b)
  morton.masking_is_gathering(layout, axis, b, a)
}

// Taking 1 from a masked code takes 1 from its coordinate.
proof fn one_less_on_axis(layout: Layout, axis: Size, at: u64, before: u64) {
  require axis < layout.dimensions, max(at, before) <= low_bits(layout.key_bits)

  spec mask = layout.axis_mask(axis)

  require at & mask != 0, before & mask == ((at & mask) - 1) & mask

  claim layout.gather(axis, before) == layout.gather(axis, at) - 1

  morton.masking_is_gathering(layout, axis, at, before)
  morton.spread_undoes_gather(layout, axis, at)
  coordinate = layout.gather(axis, at) - 1
  code = layout.spread(axis, coordinate)
  morton.adding_an_axis(layout, 0, axis, coordinate)
  morton.gather_undoes_spread(layout, axis, coordinate, code)
  morton.masking_is_gathering(layout, axis, at, code)
  below_or_not(code, at, mask)
  morton.masking_is_gathering(layout, axis, code, before)
}

proof fn cut_parts_the_volume(region: Region, layout: Layout, axis: Size, at: u64, axes: Size) {
  require axis < layout.dimensions, region.is_crossed_by(layout, axis, at)
  require axes <= layout.dimensions
  decreases axes

  spec mask = layout.axis_mask(axis)
  spec lower = Region { low: region.low, high: with_bits(region.high, mask, (at & mask) - 1) }
  spec upper = Region { low: with_bits(region.low, mask, at), high: region.high }
  spec whole = region.volume(layout, axes)
  claim if axes <= axis {
    lower.volume(layout, axes) == whole and upper.volume(layout, axes) == whole
  } else {
    lower.volume(layout, axes) + upper.volume(layout, axes) == whole
  }

  if axes > 0 {
    last = axes - 1
    cut_parts_the_volume(region, layout, axis, at, last)
    with_bits_moves_one_axis(layout, region.low, axis, at)
    with_bits_moves_one_axis(layout, region.high, axis, (at & mask) - 1)
    if last == axis {
      same_bits_same_coordinate(layout, axis, upper.low, at)
      one_less_on_axis(layout, axis, at, lower.high)
    } else {
      same_bits_same_coordinate(layout, last, upper.low, region.low)
      same_bits_same_coordinate(layout, last, lower.high, region.high)
    }
  }
}

pub proof fn one_point_has_volume_one(region: Region, layout: Layout, axes: Size) {
  require region.low == region.high, axes <= layout.dimensions
  claim region.volume(layout, axes) == 1
}

// A region has its own corners.
pub proof fn corners_are_inside(region: Region, layout: Layout, code: u64) {
  require region.has(layout, code)
  claim region.is_valid(layout) and region.has(layout, region.high)
}
