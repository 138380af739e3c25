// Why short ranks number just the grid's children of a cell, in the curve's order.

part of hilbert

// The child that has this rank has no bits but on these axes, so it's one of the grid's.
spec fn Pose.is_on_grid(self, dimensions: Width, axes: u64, rank: u64) -> Bool {
  @is_valid(dimensions)
    and max(axes, rank) <= low_bits(dimensions)
    and @child_at(dimensions, rank) & ~axes == 0
}

proof fn rotating_keeps_the_ones(width: Width, axes: u64, count: u8) {
  require count < width, axes <= low_bits(width)

  spec turned = rotate_right(width, axes, count)
  claim ones(turned, 64) == ones(axes, 64)

  rest = width - count

  packing.same_bits_same_ones(turned, 0, axes, count, rest)
  prove every bit in 0..Int(count) { has_bit(turned, rest + bit) == has_bit(axes, 0 + bit) } by {
    bit_of_rotate_right(width, axes, count, rest + bit)
  }

  packing.same_bits_same_ones(turned, rest, axes, 0, count)
  packing.no_ones_above(turned, width)
}

// The grid's ranks are those whose Gray codes match the entry's, in all but the free bits.
proof fn on_grid_is_a_match(pose: Pose, dimensions: Width, axes: u64, rank: u64) {
  require pose.is_valid(dimensions), max(axes, rank) <= low_bits(dimensions)

  spec gray = rotate_right(dimensions, pose.entry, pose.turn)
  spec free = rotate_right(dimensions, axes, pose.turn)
  claim pose.is_on_grid(dimensions, axes, rank) == ((gray_code(rank) ^ gray) & ~free == 0)

  turned = rotate_left(dimensions, gray_code(rank), pose.turn)
  gray_codes_undo(dimensions, rank)
  right_undoes_left(dimensions, gray_code(rank), pose.turn)
  if pose.is_on_grid(dimensions, axes, rank) {
    rotating_keeps_a_match(dimensions, turned, pose.entry, axes, pose.turn)
  } else if (gray_code(rank) ^ gray) & ~free == 0 {
    unrotating_keeps_a_match(dimensions, turned, pose.entry, axes, pose.turn)
  }
}

proof fn matches_part_in_a_free_bit(a: u64, b: u64, gray: u64, free: u64) {
  require a != b, (gray_code(a) ^ gray) & ~free == 0, (gray_code(b) ^ gray) & ~free == 0
  claim has_bit(free, differing_bit(a, b)) by bits
}

// So the free bits are enough to tell two of the grid's ranks apart, and to say which is first.
proof fn ranks_part_in_a_free_bit(pose: Pose, dimensions: Width, axes: u64, a: u64, b: u64) {
  require pose.is_on_grid(dimensions, axes, a), pose.is_on_grid(dimensions, axes, b), a != b

  spec free = rotate_right(dimensions, axes, pose.turn)
  claim has_bit(free, differing_bit(a, b))

  on_grid_is_a_match(pose, dimensions, axes, a)
  matches_part_in_a_free_bit(a, b, rotate_right(dimensions, pose.entry, pose.turn), free)
}

proof fn short_ranks_keep_order(pose: Pose, dimensions: Width, axes: u64, a: u64, b: u64) {
  require pose.is_on_grid(dimensions, axes, a), pose.is_on_grid(dimensions, axes, b), a < b
  claim pose.short_rank(dimensions, axes, a) < pose.short_rank(dimensions, axes, b)

  ranks_part_in_a_free_bit(pose, dimensions, axes, a, b)
  packing.extract_keeps_order(a, b, rotate_right(dimensions, axes, pose.turn))
}

proof fn short_undoes_full(pose: Pose, dimensions: Width, axes: u64, short: u64) {
  require pose.is_valid(dimensions), axes <= low_bits(dimensions)

  spec rank = pose.full_rank(dimensions, axes, short)
  claim pose.is_on_grid(dimensions, axes, rank)
  claim pose.short_rank(dimensions, axes, rank) == short & below(ones(axes, 64))

  on_grid_is_a_match(pose, dimensions, axes, rank)
  rotating_keeps_the_ones(dimensions, axes, pose.turn)
  packing.deposit_fits(short, rotate_right(dimensions, axes, pose.turn))
  packing.both_ways(rank, rotate_right(dimensions, axes, pose.turn), short)
}

spec fn Direction.opposite(self) -> Direction {
  if self is :to_key { :to_code } else { :to_key }
}

// The rank that a walk takes when its input's digit is at the bottom of this word.
spec fn Pose.rank_from(self, dimensions: Width, axes: u64, direction: Direction, word: u64) -> u64 {
  opaque

  require @turn < dimensions

  if direction is :to_key {
    @rank_of(dimensions, deposit(word, axes))
  } else {
    @full_rank(dimensions, axes, word)
  }
}

// The digit that a walk adds to its output when it takes this rank.
spec fn Pose.digit_for(self, dimensions: Width, axes: u64, direction: Direction, rank: u64) -> u64 {
  opaque

  require @turn < dimensions

  if direction is :to_key {
    @short_rank(dimensions, axes, rank)
  } else {
    extract(@child_at(dimensions, rank), axes)
  }
}

// Any digit stands for one of the grid's children, and a walk the other way gives it back.
proof fn reading_a_digit(
  pose: Pose,
  dimensions: Width,
  axes: u64,
  direction: Direction,
  word: u64,
) {
  require pose.is_valid(dimensions), axes <= low_bits(dimensions)

  spec rank = pose.rank_from(dimensions, axes, direction, word)
  claim pose.is_on_grid(dimensions, axes, rank)
  claim pose.digit_for(dimensions, axes, direction.opposite(), rank) == word & below(ones(axes, 64))

  if direction is :to_key {
    child = deposit(word, axes)
    packing.deposit_fits(word, axes)
    bits.subset_is_no_greater(child, axes)
    child_at_undoes_rank_of(pose, dimensions, child)
    packing.both_ways(child, axes, word)
  } else {
    short_undoes_full(pose, dimensions, axes, word)
  }
}

// Each of the grid's children has a digit that fits.
proof fn written_digit_fits(
  pose: Pose,
  dimensions: Width,
  axes: u64,
  direction: Direction,
  rank: u64,
) {
  require pose.is_valid(dimensions), axes <= low_bits(dimensions)
  claim pose.digit_for(dimensions, axes, direction, rank) <= below(ones(axes, 64))

  rotating_keeps_the_ones(dimensions, axes, pose.turn)
  packing.extract_fits(rank, rotate_right(dimensions, axes, pose.turn))
}

// No two of them have the same one.
proof fn written_digits_differ(
  pose: Pose,
  dimensions: Width,
  axes: u64,
  direction: Direction,
  a: u64,
  b: u64,
) {
  require pose.is_on_grid(dimensions, axes, a), pose.is_on_grid(dimensions, axes, b), a != b
  claim pose.digit_for(dimensions, axes, direction, a)
    != pose.digit_for(dimensions, axes, direction, b)

  if direction is :to_code {
    rank_of_undoes_child_at(pose, dimensions, a)
    packing.deposit_undoes_extract(pose.child_at(dimensions, a), axes)
    bits.subset_is_no_greater(pose.child_at(dimensions, a), axes)
    bits.subset_is_no_greater(pose.child_at(dimensions, b), axes)
  } else if a < b {
    short_ranks_keep_order(pose, dimensions, axes, a, b)
  }
}
