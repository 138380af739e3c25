// What comparing codes an axis at a time says about whole codes.

part of regions

import ./bits { below, top_bit }

// A region's corners have its first and last Morton codes.
pub proof fn corners_are_bounds(region: Region, layout: Layout, code: u64) {
  require region.has(layout, code)
  claim region.low <= code <= region.high

  if code < region.low { some_axis_is_less(layout, code, region.low) }
  if region.high < code { some_axis_is_less(layout, region.high, code) }
}

proof fn some_axis_is_less(layout: Layout, a: u64, b: u64) {
  require a < b

  spec mask = layout.axis_mask(top_bit(a ^ b) % layout.dimensions)
  claim a & mask < b & mask

  morton.mask_has_bit(layout, top_bit(a ^ b) % layout.dimensions, top_bit(a ^ b))
  masking_keeps_order(a, b, mask)
}

proof fn masking_keeps_order(a: u64, b: u64, mask: u64) {
  require a < b, has_bit(mask, top_bit(a ^ b))
  claim a & mask < b & mask by bits
}

proof fn with_bits_takes_each(code: u64, mask: u64, from: u64, other: u64, count: Size) {
  require count <= 64

  spec moved = with_bits(code, mask, from)
  claim moved & mask == from & mask by bits
  claim if mask & other == 0 { moved & other == code & other } by bits
  claim if code <= below(count) and from <= below(count) { moved <= below(count) } by bits
}

proof fn with_bits_moves_one_axis(layout: Layout, code: u64, axis: Size, from: u64) {
  require axis < layout.dimensions, max(code, from) <= low_bits(layout.key_bits)

  spec mask = layout.axis_mask(axis)
  spec moved = with_bits(code, mask, from)
  claim moved <= low_bits(layout.key_bits) and moved & mask == from & mask
  claim every other in 0..layout.dimensions {
    other == axis or moved & layout.axis_mask(other) == code & layout.axis_mask(other)
  } by {
    morton.masks_are_disjoint(layout, axis, other)
  }

  with_bits_takes_each(code, mask, from, 0, layout.key_bits)
}

proof fn below_or_not(code: u64, at: u64, mask: u64) {
  require at & mask != 0
  claim (code & mask <= ((at & mask) - 1) & mask) == (code & mask < at & mask) by bits
}

proof fn cut_parts_the_points(region: Region, layout: Layout, axis: Size, at: u64, code: u64) {
  require axis < layout.dimensions, region.is_crossed_by(layout, axis, at)

  spec mask = layout.axis_mask(axis)
  spec lower = Region { low: region.low, high: with_bits(region.high, mask, (at & mask) - 1) }
  spec upper = Region { low: with_bits(region.low, mask, at), high: region.high }
  claim lower.has(layout, code) == (region.has(layout, code) and code & mask < at & mask)
  claim upper.has(layout, code) == (region.has(layout, code) and code & mask >= at & mask)

  below_or_not(code, at, mask)
  with_bits_moves_one_axis(layout, region.low, axis, at)
  with_bits_moves_one_axis(layout, region.high, axis, (at & mask) - 1)
}
