// What the digit at each level holds, whether it's short or full.

part of morton

pub spec fn Layout.digit(self, level: Size) -> Digit {
  opaque

  require level < @bits
  claim result.shift == @shift_of(level)

  proof no_digit_is_empty(self, level)

  Digit { axes: axes_with(@axis_bits, level, @dimensions), shift: @shift_of(level) }
}

pub proof fn no_digit_is_empty(layout: Layout, level: Size) {
  require level < layout.bits
  claim layout.shift_of(level) < layout.shift_of(level + 1)

  if layout.axis_bits.find_where(bits => bits == layout.bits) is some(widest) {
    places_in_order(layout, 0, level, widest, level)
    places_in_order(layout, widest, level, 0, level + 1)
  }
}

proof fn bit_of_axes(axis_bits: [Width], level: Size, axes: Size, axis: Size) {
  require axes <= axis_bits.size, axis < 64
  decreases axes
  claim has_bit(axes_with(axis_bits, level, axes), axis)
    == (axis < axes and level < axis_bits[axis])

  if axes > 0 {
    bit_of_axes(axis_bits, level, axes - 1, axis)
    bit_of_both(axes_with(axis_bits, level, axes - 1), only(axes - 1), axis)
    bit_of_only(axes - 1, axis)
  }
}

pub proof fn digit_has_axis(layout: Layout, level: Size, axis: Size) {
  require level < layout.bits, axis < 64
  claim has_bit(layout.digit(level).axes, axis)
    == (axis < layout.dimensions and level < layout.axis_bits[axis])

  bit_of_axes(layout.axis_bits, level, layout.dimensions, axis)
}

proof fn ones_of_digit(layout: Layout, level: Size, axis: Size) {
  require level < layout.bits, axis <= 64
  decreases axis
  claim layout.shift_of(level) + ones(layout.digit(level).axes, axis)
    == layout.place(min(axis, layout.dimensions), level)

  if axis > 0 {
    ones_of_digit(layout, level, axis - 1)
    digit_has_axis(layout, level, axis - 1)
    if axis <= layout.dimensions { no_place_is_skipped(layout, axis - 1, level) }
  }
}

// A digit has a bit for each of its axes, and ends where the next one starts.
pub proof fn digit_fits(layout: Layout, level: Size) {
  require level < layout.bits

  spec axes = layout.digit(level).axes
  claim axes <= low_bits(layout.dimensions) and ones(axes, 64) > 0
  claim layout.shift_of(level) + ones(axes, 64) == layout.shift_of(level + 1)

  no_digit_is_empty(layout, level)
  ones_of_digit(layout, level, 64)
  no_place_is_skipped(layout, 0, level)
  if axes != 0 { digit_has_axis(layout, level, top_bit(axes)) }
}

pub proof fn digit_is_short_or_full(layout: Layout, level: Size) {
  require level < layout.bits

  spec digit = layout.digit(level)
  claim if level >= layout.full_levels { digit == layout.short_digit(level) }
  claim if level < layout.full_levels {
    digit.axes == low_bits(layout.dimensions) and digit.shift == level * layout.dimensions
  }

  ends_of_a_code(layout, 0, level)
  if level < layout.full_levels and digit.axes != low_bits(layout.dimensions) {
    axis = differing_bit(digit.axes, low_bits(layout.dimensions))
    digit_has_axis(layout, level, axis)
    bit_of_below(layout.dimensions, axis)
  }
}

// A point's child at a level has that level's bit of each coordinate.
pub proof fn child_has_bit(layout: Layout, code: u64, level: Size, axis: Size) {
  require level < layout.bits, axis < 64, code <= low_bits(layout.key_bits)
  claim has_bit(layout.digit(level).child_of(code), axis)
    == (axis < layout.dimensions and has_bit(layout.gather(axis, code), level))

  digit = layout.digit(level)
  packing.bit_of_deposit(code >> digit.shift, digit.axes, axis)
  digit_has_axis(layout, level, axis)
  ones_of_digit(layout, level, axis)
  bit_of_shift(code, digit.shift, ones(digit.axes, axis))
  if axis < layout.dimensions { gather_has_bit(layout, axis, code, level) }
}

// A level's bits of a code or a key.
pub spec fn digit_at(layout: Layout, word: u64, level: Size) -> u64 {
  require level < layout.bits

  digit = layout.digit(level)
  (word >> digit.shift) & below(ones(digit.axes, 64))
}

// A code or a key without its lowest few digits.
pub spec fn above(layout: Layout, word: u64, levels: Size) -> u64 {
  word & ~below(layout.shift_of(levels))
}

proof fn top_and_next_digit(a: u64, b: u64, shift: Size, width: Width) {
  require shift + width <= 64

  spec top = ~below(shift + width)
  claim (a & ~below(shift) == b & ~below(shift))
    == (a & top == b & top and (a >> shift) & below(width) == (b >> shift) & below(width)) by bits
}

pub proof fn agree_one_level_more(layout: Layout, a: u64, b: u64, level: Size) {
  require level < layout.bits
  claim (above(layout, a, level) == above(layout, b, level))
    == (above(layout, a, level + 1) == above(layout, b, level + 1)
      and digit_at(layout, a, level) == digit_at(layout, b, level))

  digit_fits(layout, level)
  top_and_next_digit(a, b, layout.shift_of(level), ones(layout.digit(level).axes, 64))
}

pub proof fn above_the_ends(layout: Layout, word: u64) {
  claim above(layout, word, 0) == word
  claim (above(layout, word, layout.bits) == 0) == (word <= low_bits(layout.key_bits))

  ends_of_a_code(layout, 0, 0)
}

pub proof fn same_digit_same_child(layout: Layout, a: u64, b: u64, level: Size) {
  require level < layout.bits

  spec digit = layout.digit(level)
  claim (digit_at(layout, a, level) == digit_at(layout, b, level))
    == (digit.child_of(a) == digit.child_of(b))

  packing.deposit_fits(a >> digit.shift, digit.axes)
  packing.both_ways(digit.child_of(a), digit.axes, a >> digit.shift)
  packing.both_ways(digit.child_of(a), digit.axes, b >> digit.shift)
}

proof fn digits_order_words(a: u64, b: u64, shift: Size, width: Width) {
  require shift + width <= 64, a & ~below(shift + width) == b & ~below(shift + width)
  require (a >> shift) & below(width) < (b >> shift) & below(width)
  claim a < b by bits
}

pub proof fn first_digit_orders_words(layout: Layout, a: u64, b: u64, level: Size) {
  require level < layout.bits, above(layout, a, level + 1) == above(layout, b, level + 1)
  require digit_at(layout, a, level) < digit_at(layout, b, level)
  claim a < b

  digit_fits(layout, level)
  digits_order_words(a, b, layout.shift_of(level), ones(layout.digit(level).axes, 64))
}

// This is `gather`, with its masks and shifts kept out of the prover's way.
pub spec fn coordinate_of(layout: Layout, axis: Size, code: u64) -> u64 {
  opaque

  require axis < layout.dimensions

  layout.gather(axis, code)
}

pub proof fn bit_of_coordinate(layout: Layout, code: u64, level: Size, axis: Size) {
  require level < layout.bits, axis < layout.dimensions, code <= low_bits(layout.key_bits)

  spec is_set = has_bit(coordinate_of(layout, axis, code), level)
  claim has_bit(layout.digit(level).child_of(code), axis) == is_set
  claim if is_set { has_bit(layout.digit(level).axes, axis) }

  child_has_bit(layout, code, level, axis)
}
