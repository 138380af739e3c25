// What comparing codes an axis at a time says about whole codes.

part of regions

import ./bits { below, bit_of_both, top_bit, top_bit_decides }

// A region's corners have its first and last Morton codes.
pub proof fn corners_are_bounds(region: Region, layout: Layout, code: u64) {
  require region.has(layout, code)
  claim region.low <= code <= region.high

  if code < region.low { some_axis_is_less(layout, code, region.low) }
  if region.high < code { some_axis_is_less(layout, region.high, code) }
}

proof fn some_axis_is_less(layout: Layout, a: u64, b: u64) {
  require a < b

  spec mask = layout.axis_mask(top_bit(a ^ b) % layout.dimensions)
  claim a & mask < b & mask

  morton.mask_has_bit(layout, top_bit(a ^ b) % layout.dimensions, top_bit(a ^ b))
  masking_keeps_order(a, b, mask)
}

proof fn masking_keeps_order(a: u64, b: u64, mask: u64) {
  require a < b, has_bit(mask, top_bit(a ^ b))
  claim a & mask < b & mask by bits
}
