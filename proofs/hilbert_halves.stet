// Why the two halves of an aligned block of keys lie on the two sides of a plane.

part of hilbert

proof fn bit_of_gray_code(word: u64, shift: Size, dimensions: Width, bit: Size) {
  require bit < dimensions <= shift <= 64

  spec at = shift - dimensions + bit
  claim has_bit(gray_code(digit_below(word, shift, dimensions)), bit)
    == (has_bit(word, at) != (at + 1 < shift and has_bit(word, at + 1)))

  rank = digit_below(word, shift, dimensions)
  bit_of_both(rank, rank >> 1, bit)
  bit_of_shift(rank, 1, bit)
  bit_of_digit(word, shift, dimensions, bit)
}

// Which bit of a rank's Gray code a pose puts on this axis.
spec fn Pose.source_of(self, dimensions: Width, axis: Size) -> Int {
  if axis >= @turn { axis - @turn } else { axis + dimensions - @turn }
}

// Each bit of a code comes from two neighboring bits of its key, and from the pose of its cell.
proof fn bit_of_code(layout: Layout, key: u64, shift: Size, axis: Size) {
  spec dimensions = layout.dimensions

  require axis < dimensions <= shift <= layout.key_bits, shift % dimensions == 0

  spec pose = cell_of(layout, key, shift).pose
  spec at = shift - dimensions + pose.source_of(dimensions, axis)
  claim (has_bit(plain_code(layout, key), shift - dimensions + axis) != has_bit(pose.entry, axis))
    == (has_bit(key, at) != (at + 1 < shift and has_bit(key, at + 1)))

  rank = digit_below(key, shift, dimensions)
  code_is_in_its_cell(layout, key, shift)
  first_digit_stays(cell_of(layout, key, shift), dimensions, :to_code, key)
  bit_of_digit(plain_code(layout, key), shift, dimensions, axis)
  bit_of_both(rotate_left(dimensions, gray_code(rank), pose.turn), pose.entry, axis)
  gray_codes_undo(dimensions, rank)
  bit_of_rotate_left(dimensions, gray_code(rank), pose.turn, axis)
  bit_of_gray_code(key, shift, dimensions, pose.source_of(dimensions, axis))
}

// The top of the digit that has this bit.
spec fn digit_top(layout: Layout, bit: Size) -> Size {
  opaque

  require bit < layout.key_bits
  claim bit < result <= min(bit + layout.dimensions, layout.key_bits)
  claim layout.dimensions <= result and result % layout.dimensions == 0

  (bit / layout.dimensions + 1) * layout.dimensions
}

// The bit of a code that tells the halves of a block apart, where `bit` does so in a key.
pub spec fn side_bit(layout: Layout, middle: u64, bit: Size) -> Size {
  require bit < layout.key_bits

  shift = digit_top(layout, bit)
  turned = bit + cell_of(layout, middle, shift).pose.turn
  if turned < shift { turned } else { turned - layout.dimensions }
}

// A block's keys differ only in `bit` and below. Its codes differ only below the top of that digit.
proof fn block_is_in_one_cell(layout: Layout, key: u64, middle: u64, bit: Size) {
  require bit < layout.key_bits, agree_above(key, middle, bit)

  spec shift = digit_top(layout, bit)
  claim cell_of(layout, key, shift) == cell_of(layout, middle, shift)
  claim agree_above(plain_code(layout, key), plain_code(layout, middle), shift - 1)

  agree_higher_up(key, middle & ~below(bit + 1), bit + 1, shift)
  agree_higher_up(middle, middle & ~below(bit + 1), bit + 1, shift)
  same_top_same_cell(layout, key, middle, shift)
}

pub proof fn half_decides_side(layout: Layout, key: u64, middle: u64, bit: Size) {
  require bit < layout.key_bits, agree_above(key, middle, bit)

  spec side = side_bit(layout, middle, bit)
  spec code = plain_code(layout, key)
  spec after = plain_code(layout, middle)
  claim side < layout.key_bits
  claim (has_bit(code, side) == has_bit(after, side)) == (has_bit(key, bit) == has_bit(middle, bit))
  claim agree_above(code, after, side + layout.dimensions - 1)

  shift = digit_top(layout, bit)
  block_is_in_one_cell(layout, key, middle, bit)
  bit_of_code(layout, key, shift, side - (shift - layout.dimensions))
  bit_of_code(layout, middle, shift, side - (shift - layout.dimensions))
  agreeing_bit(key, middle, bit, bit + 1)
  still_agree_above(code, after, shift - 1, side + layout.dimensions - 1)
}

// Neighboring ranks have Gray codes that differ in just one bit.
pub proof fn crossing_flips_the_side(layout: Layout, middle: u64, bit: Size) {
  require bit < layout.key_bits, is_middle(middle, bit)

  spec before = plain_code(layout, middle - 1)
  spec after = plain_code(layout, middle)
  claim before != after and top_bit(before ^ after) == side_bit(layout, middle, bit)

  (dimensions, shift) = (layout.dimensions, digit_top(layout, bit))
  side = side_bit(layout, middle, bit)
  around_the_middle(middle, bit, bit)
  half_decides_side(layout, middle - 1, middle, bit)
  block_is_in_one_cell(layout, middle - 1, middle, bit)
  top = differing_bit(before, after)
  top_is_highest(before, after, side)
  agreeing_bit(before, after, shift - 1, top)
  axis = top - (shift - dimensions)
  at = shift - dimensions + cell_of(layout, middle, shift).pose.source_of(dimensions, axis)
  bit_of_code(layout, middle - 1, shift, axis)
  bit_of_code(layout, middle, shift, axis)
  around_the_middle(middle, bit, at)
  around_the_middle(middle, bit, at + 1)
}
