// Where interleaving puts each bit, and what follows from that.

part of morton

import ./bits {
  below, bit_of_below, bit_of_shift, bit_of_both, bit_of_only, only, differing_bit, no_bit_above,
  or_fits, top_bit, top_bit_decides,
}

// These are `spread` and `gather` with their masks worked out, so that a proof by bits can try each
// number of dimensions in turn.
spec fn spread_in(dimensions: Width, coordinate: u64) -> u64 {
  var word = coordinate
  for round in reverse 0..rounds {
    word = (word | (word <<% run_shift(dimensions, 1 << round))) & run_mask(dimensions, 1 << round)
  }

  word
}

spec fn gather_in(dimensions: Width, code: u64) -> u64 {
  var word = code & run_mask(dimensions, 1)
  for round in 0..rounds {
    word = (word | (word >> run_shift(dimensions, 1 << round))) & run_mask(dimensions, 2 << round)
  }

  word
}

// A cube's masks carry on above its codes, which does no harm.
pub proof fn mask_has_bit(layout: Layout, axis: Size, bit: Size) {
  require axis < layout.dimensions, bit < 64
  claim has_bit(layout.axis_mask(axis), bit)
    == if bit < layout.key_bits {
      layout.axis_at(bit) == axis
    } else {
      layout.is_cube() and bit % layout.dimensions == axis
    }

  if layout.is_cube() {
    places_in_a_cube(layout, bit)
    run_mask_has_bit(layout.dimensions, axis, bit)
  } else {
    bit_of_places(layout, axis, layout.axis_bits[axis], bit)
  }
}

proof fn run_mask_has_bit(dimensions: Width, axis: Size, bit: Size) {
  require axis < dimensions, bit < 64
  claim has_bit(run_mask(dimensions, 1) <<% axis, bit) == (bit % dimensions == axis) by bits
}

pub proof fn masks_are_disjoint(layout: Layout, a: Size, b: Size) {
  require a < layout.dimensions, b < layout.dimensions, a != b
  claim layout.axis_mask(a) & layout.axis_mask(b) == 0

  common = layout.axis_mask(a) & layout.axis_mask(b)
  if common != 0 {
    bit_of_both(layout.axis_mask(a), layout.axis_mask(b), top_bit(common))
    mask_has_bit(layout, a, top_bit(common))
  }
}

proof fn spread_in_has_bit(dimensions: Width, coordinate: u64, bit: Size) {
  require coordinate <= low_bits(64 / dimensions), bit < 64
  claim has_bit(spread_in(dimensions, coordinate), bit)
    == (bit % dimensions == 0 and has_bit(coordinate, bit / dimensions)) by bits
}

proof fn cube_spread_has_bit(layout: Layout, axis: Size, coordinate: u64, bit: Size) {
  require layout.is_cube(), axis < layout.dimensions, coordinate <= low_bits(layout.bits), bit < 64
  claim has_bit(layout.spread(axis, coordinate), bit)
    == (bit % layout.dimensions == axis and has_bit(coordinate, bit / layout.dimensions))

  prove layout.spread(axis, coordinate) == spread_in(layout.dimensions, coordinate) <<% axis
  prove layout.bits <= 64 / layout.dimensions

  if bit >= axis { spread_in_has_bit(layout.dimensions, coordinate, bit - axis) }
}

pub proof fn spread_has_bit(layout: Layout, axis: Size, coordinate: u64, bit: Size) {
  require axis < layout.dimensions, coordinate <= layout.last_offset(axis), bit < 64
  claim has_bit(layout.spread(axis, coordinate), bit)
    == (bit < layout.key_bits
      and layout.axis_at(bit) == axis
      and has_bit(coordinate, layout.level_at(bit)))

  if layout.is_cube() {
    places_in_a_cube(layout, bit)
    cube_spread_has_bit(layout, axis, coordinate, bit)
    if bit >= layout.key_bits {
      no_bit_above(coordinate, layout.bits, bit / layout.dimensions)
    }
  } else {
    packing.bit_of_deposit(coordinate, layout.axis_mask(axis), bit)
    mask_has_bit(layout, axis, bit)
    if has_bit(layout.axis_mask(axis), bit) { ones_of_mask(layout, axis, layout.level_at(bit)) }
  }
}

pub proof fn spread_fits(layout: Layout, axis: Size, coordinate: u64) {
  require axis < layout.dimensions, coordinate <= layout.last_offset(axis)
  claim layout.spread(axis, coordinate) & ~layout.axis_mask(axis) == 0
  claim layout.spread(axis, coordinate) <= low_bits(layout.key_bits)

  word = layout.spread(axis, coordinate)
  stray = word & ~layout.axis_mask(axis)
  if stray != 0 {
    bit_of_both(word, layout.axis_mask(axis), top_bit(stray))
    mask_has_bit(layout, axis, top_bit(stray))
    spread_has_bit(layout, axis, coordinate, top_bit(stray))
  }

  if word != 0 { spread_has_bit(layout, axis, coordinate, top_bit(word)) }
}

proof fn gather_in_has_bit(dimensions: Width, code: u64, level: Size) {
  require level < 64
  claim has_bit(gather_in(dimensions, code), level)
    == (level * dimensions < 64 and has_bit(code, level * dimensions)) by bits
}

pub proof fn cube_gather_has_bit(layout: Layout, axis: Size, code: u64, level: Size) {
  require layout.is_cube(), axis < layout.dimensions, level < 64
  claim has_bit(layout.gather(axis, code), level) == has_bit(code, level * layout.dimensions + axis)

  prove layout.gather(axis, code) == gather_in(layout.dimensions, code >> axis)

  gather_in_has_bit(layout.dimensions, code >> axis, level)
}

pub proof fn gather_has_bit(layout: Layout, axis: Size, code: u64, level: Size) {
  require axis < layout.dimensions, code <= low_bits(layout.key_bits), level < 64
  claim has_bit(layout.gather(axis, code), level)
    == (level < layout.axis_bits[axis] and has_bit(code, layout.place(axis, level)))

  mask = layout.axis_mask(axis)
  if layout.is_cube() {
    cube_gather_has_bit(layout, axis, code, level)
    ends_of_a_code(layout, axis, level)
    bit = level * layout.dimensions + axis
    if level >= layout.bits and bit < 64 { no_bit_above(code, layout.key_bits, bit) }
  } else if level < layout.axis_bits[axis] {
    places_are_distinct(layout, axis, level)
    mask_has_bit(layout, axis, layout.place(axis, level))
    ones_of_mask(layout, axis, level)
    packing.bit_of_extract(code, mask, layout.place(axis, level))
  } else {
    ones_of_mask(layout, axis, layout.axis_bits[axis])
    packing.place_of_extract(code, mask, level)
  }
}

proof fn gather_fits(layout: Layout, axis: Size, code: u64) {
  require axis < layout.dimensions, code <= low_bits(layout.key_bits)
  claim layout.gather(axis, code) <= layout.last_offset(axis)

  coordinate = layout.gather(axis, code)
  if coordinate != 0 { gather_has_bit(layout, axis, code, top_bit(coordinate)) }
}

pub proof fn gather_undoes_spread(layout: Layout, axis: Size, coordinate: u64, code: u64) {
  require axis < layout.dimensions, coordinate <= layout.last_offset(axis)
  require code <= low_bits(layout.key_bits),
    code & layout.axis_mask(axis) == layout.spread(axis, coordinate)
  claim layout.gather(axis, code) == coordinate

  if layout.gather(axis, code) != coordinate {
    level = differing_bit(layout.gather(axis, code), coordinate)
    gather_has_bit(layout, axis, code, level)
    if level < layout.axis_bits[axis] {
      bit = layout.place(axis, level)
      places_are_distinct(layout, axis, level)
      bit_of_both(code, layout.axis_mask(axis), bit)
      spread_has_bit(layout, axis, coordinate, bit)
      mask_has_bit(layout, axis, bit)
    } else {
      no_bit_above(coordinate, layout.axis_bits[axis], level)
    }
  }
}

pub proof fn spread_undoes_gather(layout: Layout, axis: Size, code: u64) {
  spec coordinate = layout.gather(axis, code)

  require axis < layout.dimensions, code <= low_bits(layout.key_bits)

  claim coordinate <= layout.last_offset(axis)
  claim layout.spread(axis, coordinate) == code & layout.axis_mask(axis)

  gather_fits(layout, axis, code)
  if layout.spread(axis, coordinate) != code & layout.axis_mask(axis) {
    bit = differing_bit(layout.spread(axis, coordinate), code & layout.axis_mask(axis))
    spread_has_bit(layout, axis, coordinate, bit)
    bit_of_both(code, layout.axis_mask(axis), bit)
    mask_has_bit(layout, axis, bit)
    if bit < layout.key_bits {
      gather_has_bit(layout, axis, code, layout.level_at(bit))
    } else {
      no_bit_above(code, layout.key_bits, bit)
    }
  }
}

// Every bit belongs to some axis.
pub proof fn axes_make_the_code(layout: Layout, a: u64, b: u64) {
  require max(a, b) <= low_bits(layout.key_bits)
  require every axis in 0..layout.dimensions {
    a & layout.axis_mask(axis) == b & layout.axis_mask(axis)
  }

  claim a == b

  if a != b {
    bit = differing_bit(a, b)
    axis = layout.axis_at(bit)
    mask_has_bit(layout, axis, bit)
    bit_of_both(a, layout.axis_mask(axis), bit)
    bit_of_both(b, layout.axis_mask(axis), bit)
  }
}

pub proof fn spread_keeps_order(layout: Layout, axis: Size, a: u64, b: u64) {
  require axis < layout.dimensions, a <= b <= layout.last_offset(axis)
  claim layout.spread(axis, a) <= layout.spread(axis, b)

  (spread_a, spread_b) = (layout.spread(axis, a), layout.spread(axis, b))
  if a < b and spread_b < spread_a {
    (top, level) = (differing_bit(spread_b, spread_a), differing_bit(a, b))
    bits.differing_bit_fits(a, b, layout.axis_bits[axis])
    bit = layout.place(axis, level)
    places_are_distinct(layout, axis, level)
    top_bit_decides(spread_b, spread_a, bit)
    spread_has_bit(layout, axis, a, top)
    spread_has_bit(layout, axis, b, top)
    spread_has_bit(layout, axis, a, bit)
    spread_has_bit(layout, axis, b, bit)
    top_bit_decides(a, b, layout.level_at(top))
    places_in_order(layout, axis, layout.level_at(top), axis, level)
  }
}

// Two codes, masked down to one axis, are ordered as their coordinates are.
pub proof fn masking_is_gathering(layout: Layout, axis: Size, a: u64, b: u64) {
  require axis < layout.dimensions, max(a, b) <= low_bits(layout.key_bits)
  claim (a & layout.axis_mask(axis) <= b & layout.axis_mask(axis))
    == (layout.gather(axis, a) <= layout.gather(axis, b))

  (x, y) = (layout.gather(axis, a), layout.gather(axis, b))
  spread_undoes_gather(layout, axis, a)
  spread_undoes_gather(layout, axis, b)
  if x <= y {
    spread_keeps_order(layout, axis, x, y)
  } else {
    spread_keeps_order(layout, axis, y, x)
    if a & layout.axis_mask(axis) == b & layout.axis_mask(axis) {
      gather_undoes_spread(layout, axis, x, b)
    }
  }
}

// Setting an axis's bits, where there were none, leaves the other axes alone.
pub proof fn adding_an_axis(layout: Layout, code: u64, axis: Size, coordinate: u64) {
  require axis < layout.dimensions, coordinate <= layout.last_offset(axis)
  require code <= low_bits(layout.key_bits), code & layout.axis_mask(axis) == 0

  spec added = code | layout.spread(axis, coordinate)
  claim added <= low_bits(layout.key_bits)
  claim added & layout.axis_mask(axis) == layout.spread(axis, coordinate)
  claim every other in 0..layout.dimensions {
    other == axis or added & layout.axis_mask(other) == code & layout.axis_mask(other)
  } by {
    masks_are_disjoint(layout, axis, other)
  }

  spread_fits(layout, axis, coordinate)
}
