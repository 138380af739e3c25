// Why each bit of a code belongs to just one level of one axis.

part of morton

// How many bits of the first `axes` axes come before this level of this axis.
spec fn bits_before(axis_bits: [Width], axis: Int, level: Size, axes: Size) -> Int {
  opaque

  require axes <= axis_bits.size
  decreases axes
  claim 0 <= result <= axis_bits[..axes].sum()

  if axes == 0 { return 0 }
  other = axes - 1
  bits_before(axis_bits, axis, level, other)
    + min(axis_bits[other], if other < axis { level + 1 } else { level })
}

// Where a coordinate's bit goes in a code, or would if its axis had that level.
pub spec fn Layout.place(self, axis: Int, level: Size) -> Size {
  opaque

  claim result <= @key_bits

  bits_before(@axis_bits, axis, level, @dimensions)
}

// Where a level's digit starts.
pub spec fn Layout.shift_of(self, level: Size) -> Size { @place(0, level) }

proof fn more_bits_before(
  axis_bits: [Width],
  a: Int,
  a_level: Size,
  b: Int,
  b_level: Size,
  axes: Size,
) {
  require axes <= axis_bits.size
  decreases axes

  spec before_a = bits_before(axis_bits, a, a_level, axes)
  spec before_b = bits_before(axis_bits, b, b_level, axes)
  spec is_used = 0 <= a < axes and a_level < axis_bits[a]
  claim if a_level < b_level or (a_level == b_level and a < b) {
    before_a + Int(is_used) <= before_b
  }

  claim if a_level == b_level and a + 1 == b { before_a + Int(is_used) == before_b }
  claim if a_level + 1 == b_level and a >= axes and b == 0 { before_a == before_b }

  if axes > 0 {
    more_bits_before(axis_bits, a, a_level, b, b_level, axes - 1)
  }
}

// Places are in order of level, and then of axis.
pub proof fn places_in_order(layout: Layout, a: Size, a_level: Size, b: Size, b_level: Size) {
  spec is_used = a < layout.dimensions and a_level < layout.axis_bits[a]
  claim if a_level < b_level or (a_level == b_level and a < b) {
    layout.place(a, a_level) + Int(is_used) <= layout.place(b, b_level)
  }

  more_bits_before(layout.axis_bits, a, a_level, b, b_level, layout.dimensions)
}

proof fn no_place_is_skipped(layout: Layout, axis: Size, level: Size) {
  require axis < layout.dimensions, level <= 64
  claim layout.place(axis + 1, level)
    == layout.place(axis, level) + Int(level < layout.axis_bits[axis])
  claim layout.place(layout.dimensions, level) == layout.shift_of(level + 1)

  more_bits_before(layout.axis_bits, axis, level, axis + 1, level, layout.dimensions)
}

proof fn used_place_fits(axis_bits: [Width], axis: Size, level: Size) {
  require axis < axis_bits.size, level < axis_bits[axis]
  claim bits_before(axis_bits, 0, level, axis_bits.size)
    <= bits_before(axis_bits, axis, level, axis_bits.size)
    < axis_bits.sum()
}

proof fn bits_before_the_ends(layout: Layout, axis: Size, level: Size, axes: Size) {
  require axes <= layout.dimensions
  decreases axes

  spec before = bits_before(layout.axis_bits, axis, level, axes)
  claim if level + Int(axis > 0) <= layout.full_levels { before == level * axes + min(axis, axes) }
  claim if level >= layout.bits { before == layout.axis_bits[..axes].sum() }

  if axes > 0 { bits_before_the_ends(layout, axis, level, axes - 1) }
}

// The full digits are at the bottom of a code, and the widest axis reaches its top.
pub proof fn ends_of_a_code(layout: Layout, axis: Size, level: Size) {
  require axis < layout.dimensions
  claim if level < layout.full_levels {
    layout.place(axis, level) == level * layout.dimensions + axis
  }

  claim if level <= layout.full_levels { layout.shift_of(level) == level * layout.dimensions }
  claim layout.shift_of(0) == 0 and layout.shift_of(layout.bits) == layout.key_bits

  bits_before_the_ends(layout, axis, level, layout.dimensions)
  bits_before_the_ends(layout, 0, level, layout.dimensions)
  bits_before_the_ends(layout, 0, 0, layout.dimensions)
}

spec fn Layout.level_below(self, bit: Size, end: Size) -> Size {
  opaque

  require end <= 64, bit < @shift_of(end)
  decreases end
  claim result < end and @shift_of(result) <= bit < @shift_of(result + 1)

  proof ends_of_a_code(self, 0, 0)

  if bit < @shift_of(end - 1) { @level_below(bit, end - 1) } else { end - 1 }
}

// The level that a bit of a code belongs to.
pub spec fn Layout.level_at(self, bit: Size) -> Size {
  opaque

  require bit < @key_bits
  claim result < @bits and @shift_of(result) <= bit < @shift_of(result + 1)

  proof ends_of_a_code(self, 0, 0)

  @level_below(bit, @bits)
}

pub proof fn digit_has_one_level(layout: Layout, level: Size, bit: Size) {
  require level < layout.bits, layout.shift_of(level) <= bit < layout.shift_of(level + 1)
  claim layout.level_at(bit) == level

  places_in_order(layout, 0, level + 1, 0, layout.level_at(bit))
  places_in_order(layout, 0, layout.level_at(bit) + 1, 0, level)
}

spec fn Layout.axis_below(self, bit: Size, level: Size, end: Size) -> Size {
  opaque

  require end <= @dimensions, level < 64, @shift_of(level) <= bit < @place(end, level)
  decreases end
  claim result < end and level < @axis_bits[result] and @place(result, level) == bit

  proof no_place_is_skipped(self, end - 1, level)

  if bit < @place(end - 1, level) { @axis_below(bit, level, end - 1) } else { end - 1 }
}

// The axis that it belongs to.
pub spec fn Layout.axis_at(self, bit: Size) -> Size {
  opaque

  require bit < @key_bits
  claim result < @dimensions
    and @level_at(bit) < @axis_bits[result]
    and @place(result, @level_at(bit)) == bit

  proof no_place_is_skipped(self, 0, @level_at(bit))

  @axis_below(bit, @level_at(bit), @dimensions)
}

pub proof fn places_are_distinct(layout: Layout, axis: Size, level: Size) {
  require axis < layout.dimensions, level < layout.axis_bits[axis]

  spec bit = layout.place(axis, level)
  claim bit < layout.key_bits and layout.axis_at(bit) == axis and layout.level_at(bit) == level

  no_place_is_skipped(layout, axis, level)
  places_in_order(layout, axis, level, layout.axis_at(bit), layout.level_at(bit))
  places_in_order(layout, layout.axis_at(bit), layout.level_at(bit), axis, level)
}

proof fn places_in_a_cube(layout: Layout, bit: Size) {
  require layout.is_cube()
  claim (bit < layout.key_bits) == (bit / layout.dimensions < layout.bits)
  claim if bit < layout.key_bits {
    layout.axis_at(bit) == bit % layout.dimensions
      and layout.level_at(bit) == bit / layout.dimensions
  }

  if bit < layout.key_bits {
    ends_of_a_code(layout, layout.axis_at(bit), layout.level_at(bit))
  }
}

// The places of an axis's lowest few levels.
spec fn places_of(axis_bits: [Width], axis: Size, levels: Size) -> u64 {
  opaque

  require axis_bits.size <= 64

  if levels == 0 { return 0 }
  places_of(axis_bits, axis, levels - 1)
    | only(bits_before(axis_bits, axis, levels - 1, axis_bits.size))
}

proof fn bit_of_places(layout: Layout, axis: Size, levels: Size, bit: Size) {
  require axis < layout.dimensions, levels <= layout.axis_bits[axis], bit < 64
  decreases levels
  claim has_bit(places_of(layout.axis_bits, axis, levels), bit)
    == (bit < layout.key_bits and layout.axis_at(bit) == axis and layout.level_at(bit) < levels)

  if levels > 0 {
    level = levels - 1
    bit_of_places(layout, axis, level, bit)
    places_are_distinct(layout, axis, level)
    bit_of_both(places_of(layout.axis_bits, axis, level), only(layout.place(axis, level)), bit)
    bit_of_only(layout.place(axis, level), bit)
  }
}

// Packing an axis's mask puts each of its bits at its level.
proof fn ones_of_mask(layout: Layout, axis: Size, level: Size) {
  require not layout.is_cube(), axis < layout.dimensions, level <= layout.axis_bits[axis]
  decreases level

  spec end = if level < layout.axis_bits[axis] { layout.place(axis, level) } else { 64 }
  claim ones(layout.axis_mask(axis), end) == level

  start = if level > 0 { layout.place(axis, level - 1) + 1 } else { 0 }
  if level > 0 {
    ones_of_mask(layout, axis, level - 1)
    places_are_distinct(layout, axis, level - 1)
    mask_has_bit(layout, axis, start - 1)
  }

  prove every bit in start..end { not has_bit(layout.axis_mask(axis), bit) } by {
    mask_has_bit(layout, axis, bit)
    if bit < layout.key_bits {
      places_in_order(layout, axis, level, axis, layout.level_at(bit))
      if level > 0 {
        places_in_order(layout, axis, layout.level_at(bit), axis, level - 1)
      }
    }
  }

  packing.no_bits_no_ones(layout.axis_mask(axis), start, end)
}

// Which of the first `axes` axes have this level.
spec fn axes_with(axis_bits: [Width], level: Size, axes: Size) -> u64 {
  opaque

  require axes <= axis_bits.size

  if axes == 0 { return 0 }
  axes_with(axis_bits, level, axes - 1)
    | if level < axis_bits[axes - 1] { only(axes - 1) } else { 0 }
}

// Each axis adds at least one bit, and those of a cube all add the same.
pub proof fn sum_of_widths(axis_bits: [Width], bits: Int) {
  decreases axis_bits.size
  claim axis_bits.size <= axis_bits.sum()
  claim if every count in axis_bits { count == bits } { axis_bits.sum() == axis_bits.size * bits }

  if axis_bits.size > 0 { sum_of_widths(axis_bits[..axis_bits.size - 1], bits) }
}

pub proof fn same_bits_same_layout(a: Layout, b: Layout) {
  require a.axis_bits == b.axis_bits
  claim identical(a, b)
}
