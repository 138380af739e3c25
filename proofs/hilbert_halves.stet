// Why the two halves of an aligned block of keys lie on the two sides of a plane.

part of hilbert

// Which bit of a rank's Gray code a pose puts on this axis.
spec fn Pose.source_of(self, dimensions: Width, axis: Size) -> Int {
  if axis >= @turn { axis - @turn } else { axis + dimensions - @turn }
}

// The bit of a rank that's this bit of its short rank.
spec fn Pose.free_bit(self, dimensions: Width, axes: u64, place: Size) -> Size {
  opaque

  require @turn < dimensions, axes <= low_bits(dimensions), place < ones(axes, 64)

  spec free = rotate_right(dimensions, axes, @turn)
  claim result < dimensions and has_bit(free, result) and ones(free, result) == place

  proof rotating_keeps_the_ones(dimensions, axes, @turn)
  bit = packing.nth_one(rotate_right(dimensions, axes, @turn), place, 64)
  proof bit_of_rotate_right(dimensions, axes, @turn, bit)
  bit
}

// The axis on which the children part, where their short ranks part in this bit.
spec fn Pose.side_axis(self, dimensions: Width, axes: u64, place: Size) -> Size {
  opaque

  require @turn < dimensions, axes <= low_bits(dimensions), place < ones(axes, 64)
  claim result < dimensions and has_bit(axes, result)
  claim @source_of(dimensions, result) == @free_bit(dimensions, axes, place)

  bit = @free_bit(dimensions, axes, place)
  proof bit_of_rotate_right(dimensions, axes, @turn, bit)
  if bit + @turn < dimensions { bit + @turn } else { bit + @turn - dimensions }
}

proof fn bit_of_gray_code(rank: u64, bit: Size) {
  require bit < 64
  claim has_bit(gray_code(rank), bit) == (has_bit(rank, bit) != has_bit(rank, bit + 1))
}

proof fn short_rank_decides_side(
  pose: Pose,
  dimensions: Width,
  axes: u64,
  a: u64,
  b: u64,
  place: Size,
) {
  require pose.is_on_grid(dimensions, axes, a), pose.is_on_grid(dimensions, axes, b)

  spec short_a = pose.short_rank(dimensions, axes, a)
  spec short_b = pose.short_rank(dimensions, axes, b)

  require place < ones(axes, 64), agree_above(short_a, short_b, place)

  spec axis = pose.side_axis(dimensions, axes, place)
  claim (has_bit(pose.child_at(dimensions, a), axis) == has_bit(pose.child_at(dimensions, b), axis))
    == (has_bit(short_a, place) == has_bit(short_b, place))

  (free, bit) = (rotate_right(dimensions, axes, pose.turn), pose.free_bit(dimensions, axes, place))
  if has_bit(a, bit + 1) != has_bit(b, bit + 1) {
    top = differing_bit(a, b)
    top_is_highest(a, b, bit + 1)
    ranks_part_in_a_free_bit(pose, dimensions, axes, a, b)
    packing.bit_of_extract(a, free, top)
    packing.bit_of_extract(b, free, top)
    packing.ones_grow(free, bit, top)
    agreeing_bit(short_a, short_b, place, ones(free, top))
  } else {
    packing.bit_of_extract(a, free, bit)
    packing.bit_of_extract(b, free, bit)
    bit_of_gray_code(a, bit)
    bit_of_gray_code(b, bit)
    bit_of_child(pose, dimensions, a, axis)
    bit_of_child(pose, dimensions, b, axis)
  }
}

proof fn flipping_the_tail(a: u64, b: u64, gray: u64, free: u64, bit: Size) {
  require has_bit(free, bit), b == a ^ below(bit + 1), (gray_code(a) ^ gray) & ~free == 0
  claim gray_code(a) ^ gray_code(b) == only(bit) by bits
  claim (gray_code(b) ^ gray) & ~free == 0 by bits
}

// Short ranks in a row have Gray codes that differ in just one bit, as ranks in a row do.
proof fn short_ranks_in_a_row(
  pose: Pose,
  dimensions: Width,
  axes: u64,
  a: u64,
  b: u64,
  place: Size,
) {
  require pose.is_on_grid(dimensions, axes, a), pose.is_on_grid(dimensions, axes, b)

  spec short_a = pose.short_rank(dimensions, axes, a)
  spec short_b = pose.short_rank(dimensions, axes, b)

  require place < ones(axes, 64), short_a ^ short_b == below(place + 1)

  spec bit = pose.free_bit(dimensions, axes, place)
  claim gray_code(a) ^ gray_code(b) == only(bit)

  gray = rotate_right(dimensions, pose.entry, pose.turn)
  (free, flipped) = (rotate_right(dimensions, axes, pose.turn), a ^ below(bit + 1))
  on_grid_is_a_match(pose, dimensions, axes, a)
  flipping_the_tail(a, flipped, gray, free, bit)
  if flipped != b {
    top = differing_bit(flipped, b)
    matches_part_in_a_free_bit(flipped, b, gray, free)
    packing.bit_of_extract(a, free, top)
    packing.bit_of_extract(b, free, top)
    bit_of_both(a, below(bit + 1), top)
    bit_of_below(bit + 1, top)
    bit_of_both(short_a, short_b, ones(free, top))
    bit_of_below(place + 1, ones(free, top))
    packing.ones_grow(free, bit, top)
    packing.ones_grow(free, top, bit)
  }
}

proof fn only_the_side_flips(
  pose: Pose,
  dimensions: Width,
  axes: u64,
  a: u64,
  b: u64,
  place: Size,
  other: Size,
) {
  require pose.is_on_grid(dimensions, axes, a), pose.is_on_grid(dimensions, axes, b)
  require max(place, other) < ones(axes, 64)
  require pose.digit_for(dimensions, axes, :to_key, a)
      ^ pose.digit_for(dimensions, axes, :to_key, b)
    == below(place + 1)
  require has_bit(pose.digit_for(dimensions, axes, :to_code, a), other)
    != has_bit(pose.digit_for(dimensions, axes, :to_code, b), other)
  claim other == ones(axes, pose.side_axis(dimensions, axes, place))

  axis = packing.nth_one(axes, other, 64)
  if axis >= dimensions { no_bit_above(axes, dimensions, axis) }
  short_ranks_in_a_row(pose, dimensions, axes, a, b, place)
  packing.bit_of_extract(pose.child_at(dimensions, a), axes, axis)
  packing.bit_of_extract(pose.child_at(dimensions, b), axes, axis)
  bit_of_child(pose, dimensions, a, axis)
  bit_of_child(pose, dimensions, b, axis)
  bit_of_both(gray_code(a), gray_code(b), pose.source_of(dimensions, axis))
  bits.bit_of_only(pose.free_bit(dimensions, axes, place), pose.source_of(dimensions, axis))
}

// Inputs that start with the same digits are in the same cell.
proof fn same_digits_same_cell(layout: Layout, direction: Direction, a: u64, b: u64, levels: Size) {
  require levels <= layout.bits, above(layout, a, levels) == above(layout, b, levels)
  decreases layout.bits - levels
  claim cell(layout, direction, a, levels) == cell(layout, direction, b, levels)

  if levels < layout.bits {
    morton.agree_one_level_more(layout, a, b, levels)
    same_digits_same_cell(layout, direction, a, b, levels + 1)
    next_cell(layout, direction, a, levels)
    next_cell(layout, direction, b, levels)
    (outer, axes) = (cell(layout, direction, a, levels + 1), layout.digit(levels).axes)
    rank_a = outer.rank_for(layout, direction, a, levels)
    rank_b = outer.rank_for(layout, direction, b, levels)
    if rank_a != rank_b {
      written_digits_differ(
        outer.pose,
        layout.dimensions,
        axes,
        direction.opposite(),
        rank_a,
        rank_b,
      )
    }
  }
}

// The rank that a key's digit stands for, at this level.
spec fn rank_in(layout: Layout, key: u64, level: Size) -> u64 {
  opaque

  require level < layout.bits

  cell(layout, :to_code, key, level + 1).rank_for(layout, :to_code, key, level)
}

proof fn rank_gives_both_digits(layout: Layout, key: u64, level: Size) {
  require level < layout.bits

  spec outer = cell(layout, :to_code, key, level + 1)
  spec axes = layout.digit(level).axes
  spec rank = rank_in(layout, key, level)
  spec code = plain_code(layout, key)
  claim outer.pose.is_on_grid(layout.dimensions, axes, rank)
  claim digit_at(layout, key, level) == outer.pose.digit_for(layout.dimensions, axes, :to_key, rank)
  claim digit_at(layout, code, level)
    == outer.pose.digit_for(layout.dimensions, axes, :to_code, rank)
  claim above(layout, code, level + 1) == outer.output

  next_cell(layout, :to_code, key, level)
  output_is_in_its_cell(layout, :to_code, key, level)
  starts_as_child(outer, layout, :to_code, level, rank, code)
}

proof fn bit_of_digit_at(layout: Layout, word: u64, level: Size, place: Size) {
  require level < layout.bits, place < 64

  spec bit = layout.shift_of(level) + place
  claim has_bit(digit_at(layout, word, level), place)
    == (bit < layout.shift_of(level + 1) and has_bit(word, bit))

  morton.digit_fits(layout, level)
  bit_of_digit(word, layout.shift_of(level + 1), ones(layout.digit(level).axes, 64), place)
}

proof fn digits_agree_above(layout: Layout, a: u64, b: u64, bit: Size) {
  require bit < layout.key_bits, agree_above(a, b, bit)

  spec level = layout.level_at(bit)
  spec place = bit - layout.shift_of(level)
  claim above(layout, a, level + 1) == above(layout, b, level + 1)
  claim agree_above(digit_at(layout, a, level), digit_at(layout, b, level), place)

  still_agree_above(a, b, bit, layout.shift_of(level + 1) - 1)
  (digit_a, digit_b) = (digit_at(layout, a, level), digit_at(layout, b, level))
  if digit_a != digit_b {
    top = differing_bit(digit_a, digit_b)
    bit_of_digit_at(layout, a, level, top)
    bit_of_digit_at(layout, b, level, top)
    agreeing_bit(a, b, bit, layout.shift_of(level) + top)
    bits.agree_above_the_difference(digit_a, digit_b, place + 1)
  }
}

proof fn digits_around_the_middle(layout: Layout, middle: u64, bit: Size) {
  require bit < layout.key_bits, is_middle(middle, bit)

  spec level = layout.level_at(bit)
  spec tail = below(bit - layout.shift_of(level) + 1)
  spec before = digit_at(layout, middle -% 1, level)
  spec after = digit_at(layout, middle, level)
  claim before ^ after == tail

  if before ^ after != tail {
    place = differing_bit(before ^ after, tail)
    bit_of_both(before, after, place)
    bit_of_below(bit - layout.shift_of(level) + 1, place)
    bit_of_digit_at(layout, middle -% 1, level, place)
    bit_of_digit_at(layout, middle, level, place)
    around_the_middle(middle, bit, min(layout.shift_of(level) + place, 64))
  }
}

// The bit of a code that tells the halves of a block apart, where `bit` does so in a key.
pub spec fn side_of(layout: Layout, middle: u64, bit: Size) -> Size {
  opaque

  require bit < layout.key_bits

  level = layout.level_at(bit)
  (digit, pose) = (layout.digit(level), cell(layout, :to_code, middle, level + 1).pose)
  proof morton.digit_fits(layout, level)
  digit.shift + ones(digit.axes, pose.side_axis(layout.dimensions, digit.axes, bit - digit.shift))
}

pub proof fn half_decides_side(layout: Layout, key: u64, middle: u64, bit: Size) {
  require bit < layout.key_bits, agree_above(key, middle, bit)

  spec level = layout.level_at(bit)
  spec side = side_of(layout, middle, bit)
  spec code = plain_code(layout, key)
  spec after = plain_code(layout, middle)
  claim layout.shift_of(level) <= side < layout.shift_of(level + 1)
  claim (has_bit(code, side) == has_bit(after, side)) == (has_bit(key, bit) == has_bit(middle, bit))
  claim agree_above(code, after, layout.shift_of(level + 1) - 1)

  (dimensions, axes) = (layout.dimensions, layout.digit(level).axes)
  (pose, place) = (cell(layout, :to_code, middle, level + 1).pose, bit - layout.shift_of(level))
  (rank, middle_rank) = (rank_in(layout, key, level), rank_in(layout, middle, level))
  morton.digit_fits(layout, level)
  digits_agree_above(layout, key, middle, bit)
  same_digits_same_cell(layout, :to_code, key, middle, level + 1)
  rank_gives_both_digits(layout, key, level)
  rank_gives_both_digits(layout, middle, level)
  short_rank_decides_side(pose, dimensions, axes, rank, middle_rank, place)

  axis = pose.side_axis(dimensions, axes, place)
  prove side == layout.shift_of(level) + ones(axes, axis)
  packing.bit_of_extract(pose.child_at(dimensions, rank), axes, axis)
  packing.bit_of_extract(pose.child_at(dimensions, middle_rank), axes, axis)
  bit_of_digit_at(layout, key, level, place)
  bit_of_digit_at(layout, middle, level, place)
  bit_of_digit_at(layout, code, level, ones(axes, axis))
  bit_of_digit_at(layout, after, level, ones(axes, axis))
}

pub proof fn crossing_flips_the_side(layout: Layout, middle: u64, bit: Size) {
  require bit < layout.key_bits, is_middle(middle, bit)

  spec before = plain_code(layout, middle -% 1)
  spec after = plain_code(layout, middle)
  claim before != after and top_bit(before ^ after) == side_of(layout, middle, bit)

  (level, side) = (layout.level_at(bit), side_of(layout, middle, bit))
  around_the_middle(middle, bit, bit)
  half_decides_side(layout, middle -% 1, middle, bit)
  top = differing_bit(before, after)
  top_is_highest(before, after, side)
  agreeing_bit(before, after, layout.shift_of(level + 1) - 1, top)

  (shift, axes) = (layout.shift_of(level), layout.digit(level).axes)
  morton.digit_fits(layout, level)
  digits_agree_above(layout, middle -% 1, middle, bit)
  digits_around_the_middle(layout, middle, bit)
  same_digits_same_cell(layout, :to_code, middle -% 1, middle, level + 1)
  rank_gives_both_digits(layout, middle -% 1, level)
  rank_gives_both_digits(layout, middle, level)
  bit_of_digit_at(layout, before, level, top - shift)
  bit_of_digit_at(layout, after, level, top - shift)

  pose = cell(layout, :to_code, middle, level + 1).pose
  (left, entered) = (rank_in(layout, middle -% 1, level), rank_in(layout, middle, level))
  only_the_side_flips(pose, layout.dimensions, axes, left, entered, bit - shift, top - shift)
}
