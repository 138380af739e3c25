// What a pose does to one digit.

part of hilbert

import ./bits {
  agree_above, agreeing_bit, around_the_middle, is_middle, still_agree_above, top_is_highest, below,
  bit_of_below, bit_of_both, bit_of_shift, differing_bit, fitting_is_masking, no_bit_above, only,
  top_bit,
}

// A `proved require` reaches this, so it shifts, and doesn't call `low_bits` (see evidence.stet).
spec fn Pose.is_valid(self, dimensions: Width) -> Bool {
  @turn < dimensions and @entry < 1 << dimensions
}

proof fn bit_of_rotate_left(width: Width, digit: u64, count: u8, bit: Size) {
  require count < width, digit <= low_bits(width), bit < 64
  claim has_bit(rotate_left(width, digit, count), bit)
    == (bit < width
      and has_bit(digit, if bit >= count { bit - count } else { bit + width - count }))

  (moved, wrapped) = (digit <<% count, digit >> 1 >> (width - 1 - count))
  bit_of_both(moved | wrapped, low_bits(width), bit)
  bit_of_below(width, bit)
  bit_of_both(moved, wrapped, bit)
  bit_of_shift(digit, count, bit)
  bit_of_shift(digit >> 1, width - 1 - count, bit)
  source = bit + width - count
  if source <= 64 { bit_of_shift(digit, 1, source - 1) }
  if width <= source < 64 { no_bit_above(digit, width, source) }
}

proof fn bit_of_rotate_right(width: Width, digit: u64, count: u8, bit: Size) {
  require count < width, digit <= low_bits(width), bit < 64
  claim has_bit(rotate_right(width, digit, count), bit)
    == (bit < width
      and has_bit(digit, if bit + count < width { bit + count } else { bit + count - width }))

  (moved, wrapped) = (digit >> count, digit <<% 1 <<% (width - 1 - count))
  bit_of_both(moved | wrapped, low_bits(width), bit)
  bit_of_below(width, bit)
  bit_of_both(moved, wrapped, bit)
  bit_of_shift(digit, count, bit)
  bit_of_shift(digit <<% 1, width - 1 - count, bit)
  source = bit + count - width
  if source >= -1 { bit_of_shift(digit, 1, source + 1) }
  if width <= bit + count < 64 { no_bit_above(digit, width, bit + count) }
}

proof fn left_undoes_right(width: Width, digit: u64, count: u8) {
  require count < width, digit <= low_bits(width)
  claim rotate_left(width, rotate_right(width, digit, count), count) == digit

  turned = rotate_right(width, digit, count)
  back = rotate_left(width, turned, count)
  if back != digit {
    bit = differing_bit(back, digit)
    bit_of_rotate_left(width, turned, count, bit)
    if bit >= width {
      no_bit_above(digit, width, bit)
    } else {
      bit_of_rotate_right(
        width,
        digit,
        count,
        if bit >= count { bit - count } else { bit + width - count },
      )
    }
  }
}

proof fn right_undoes_left(width: Width, digit: u64, count: u8) {
  require count < width, digit <= low_bits(width)
  claim rotate_right(width, rotate_left(width, digit, count), count) == digit

  turned = rotate_left(width, digit, count)
  back = rotate_right(width, turned, count)
  if back != digit {
    bit = differing_bit(back, digit)
    bit_of_rotate_right(width, turned, count, bit)
    if bit >= width {
      no_bit_above(digit, width, bit)
    } else {
      bit_of_rotate_left(
        width,
        digit,
        count,
        if bit + count < width { bit + count } else { bit + count - width },
      )
    }
  }
}

proof fn gray_codes_undo(width: Width, digit: u64) {
  require digit <= low_bits(width)
  claim from_gray_code(width, digit) <= low_bits(width) and gray_code(digit) <= low_bits(width)
  claim gray_code(from_gray_code(width, digit)) == digit
  claim from_gray_code(width, gray_code(digit)) == digit
}

// A round of `from_gray_code` doubles the distance between the bits that a Gray code compares.
proof fn round_doubles(rank: u64, gray: u64, shift: Size) {
  require 1 <= shift <= 32, gray_code(rank) == gray ^ (gray >> shift)
  claim gray_code(rank ^ (rank >> shift)) == gray ^ (gray >> shift >> shift)

  prove gray_code(rank ^ (rank >> shift)) == gray_code(rank) ^ (gray_code(rank) >> shift)

  shift_of_xor(gray, gray >> shift, shift)
  middle_cancels(gray, gray >> shift, gray >> shift >> shift)
}

proof fn middle_cancels(a: u64, b: u64, c: u64) { claim (a ^ b) ^ (b ^ c) == a ^ c }

proof fn shift_of_xor(a: u64, b: u64, shift: Size) {
  require shift < 64
  claim (a ^ b) >> shift == (a >> shift) ^ (b >> shift) by bits
}

proof fn digits_are_closed(width: Width, a: u64, b: u64) {
  require b <= low_bits(width)
  claim a & low_bits(width) <= low_bits(width)
  claim if a <= low_bits(width) { a ^ b <= low_bits(width) }
  claim (a ^ b) ^ b == a
}

proof fn child_at_undoes_rank_of(pose: Pose, dimensions: Width, child: u64) {
  require pose.is_valid(dimensions), child <= low_bits(dimensions)
  claim pose.rank_of(dimensions, child) <= low_bits(dimensions)
  claim pose.child_at(dimensions, pose.rank_of(dimensions, child)) == child

  digits_are_closed(dimensions, child, pose.entry)
  gray_codes_undo(dimensions, rotate_right(dimensions, child ^ pose.entry, pose.turn))
  left_undoes_right(dimensions, child ^ pose.entry, pose.turn)
}

proof fn child_fits(pose: Pose, dimensions: Width, rank: u64) {
  require pose.is_valid(dimensions)
  claim pose.child_at(dimensions, rank) <= low_bits(dimensions)

  digits_are_closed(dimensions, rotate_left(dimensions, gray_code(rank), pose.turn), pose.entry)
}

proof fn rank_of_undoes_child_at(pose: Pose, dimensions: Width, rank: u64) {
  require pose.is_valid(dimensions), rank <= low_bits(dimensions)
  claim pose.rank_of(dimensions, pose.child_at(dimensions, rank)) == rank

  gray_codes_undo(dimensions, rank)
  digits_are_closed(dimensions, rotate_left(dimensions, gray_code(rank), pose.turn), pose.entry)
  right_undoes_left(dimensions, gray_code(rank), pose.turn)
}

proof fn inside_is_valid(pose: Pose, dimensions: Width, rank: u64) {
  require pose.is_valid(dimensions)
  claim pose.inside(dimensions, rank).is_valid(dimensions)

  child_fits(pose, dimensions, if rank == 0 { 0 } else { (rank - 1) & ~1 })
}
