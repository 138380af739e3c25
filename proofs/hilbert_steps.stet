// Why the curve never jumps on a cube.
//
// Two keys in a row share a cell, and are in neighboring children of it. One is at the corner where
// the curve leaves its child, and the other at the corner where it enters the next. Those corners
// face each other.

part of hilbert

spec fn End.rank(self, dimensions: Width) -> u64 {
  if self is :first { 0 } else { low_bits(dimensions) }
}

// The corner of a cell at which the curve enters it, or leaves it.
spec fn Pose.corner(self, dimensions: Width, end: End) -> u64 {
  require @turn < dimensions

  @child_at(dimensions, end.rank(dimensions))
}

// The walk from a whole cube down to the cell that has a key, and `shift` bits still to do.
spec fn cell_of(layout: Layout, key: u64, shift: Size) -> Walk {
  require layout.is_cube()

  Walk.start(layout).down_to(layout.dimensions, :to_code, key, shift)
}

proof fn code_is_in_its_cell(layout: Layout, key: u64, shift: Size) {
  require layout.is_cube(), shift <= layout.key_bits, shift % layout.dimensions == 0

  spec cell = cell_of(layout, key, shift)
  claim cell.is_valid(layout.dimensions) and cell.shift == shift
  claim plain_code(layout, key) == cell.down_to(layout.dimensions, :to_code, key, 0).output
  claim plain_code(layout, key) & ~below(shift) == cell.output

  outermost_cell(layout, :to_code, key)
  full_steps_are_plain(layout, :to_code, key, layout.bits, 0)
  walk_in_two_goes(Walk.start(layout), layout.dimensions, :to_code, key, shift, 0)
  output_keeps_above(cell, layout.dimensions, :to_code, key)
}

// Keys that start with the same digits are in the same cell.
proof fn same_top_same_cell(layout: Layout, a: u64, b: u64, shift: Size) {
  require layout.is_cube(), shift <= layout.key_bits, shift % layout.dimensions == 0
  require a & ~below(shift) == b & ~below(shift)
  claim cell_of(layout, a, shift) == cell_of(layout, b, shift)
  claim plain_code(layout, a) & ~below(shift) == plain_code(layout, b) & ~below(shift)

  same_top_same_walk(Walk.start(layout), layout.dimensions, :to_code, a, b, shift)
  code_is_in_its_cell(layout, a, shift)
  code_is_in_its_cell(layout, b, shift)
}

// The top of the digit that has this bit.
spec fn digit_top(layout: Layout, bit: Size) -> Size {
  opaque

  require layout.is_cube(), bit < layout.key_bits
  claim bit < result <= min(bit + layout.dimensions, layout.key_bits)
  claim layout.dimensions <= result and result % layout.dimensions == 0

  (bit / layout.dimensions + 1) * layout.dimensions
}

// The bit of a code that tells the halves of a block apart, where `bit` does so in a key.
spec fn side_bit(layout: Layout, middle: u64, bit: Size) -> Size {
  require layout.is_cube(), bit < layout.key_bits
  claim result < layout.key_bits

  shift = digit_top(layout, bit)
  turned = bit + cell_of(layout, middle, shift).pose.turn
  if turned < shift { turned } else { turned - layout.dimensions }
}

// A block's keys differ only in `bit` and below. Its codes differ only below the top of that digit.
proof fn block_is_in_one_cell(layout: Layout, key: u64, middle: u64, bit: Size) {
  require layout.is_cube(), bit < layout.key_bits, agree_above(key, middle, bit)

  spec shift = digit_top(layout, bit)
  claim cell_of(layout, key, shift) == cell_of(layout, middle, shift)
  claim agree_above(plain_code(layout, key), plain_code(layout, middle), shift - 1)

  agree_higher_up(key, middle & ~below(bit + 1), bit + 1, shift)
  agree_higher_up(middle, middle & ~below(bit + 1), bit + 1, shift)
  same_top_same_cell(layout, key, middle, shift)
}

// Before a pose turns it, this is the corner of a child at which the curve enters it.
spec fn entry_of(rank: u64) -> u64 {
  gray_code(if rank == 0 { 0 } else { (rank - 1) & ~1 })
}

// It leaves at the next corner along this axis.
spec fn way_out(dimensions: Width, rank: u64) -> Int {
  pair_end = (rank +% 1) & ~1 & low_bits(dimensions)
  if pair_end == 0 { 0 } else { pair_end.trailing_zeros() }
}

proof fn end_ranks_are_corners(dimensions: Width, bit: Size) {
  spec last = low_bits(dimensions)

  require bit < dimensions

  claim has_bit(gray_code(last), bit) == (bit == dimensions - 1) by bits
  claim way_out(dimensions, last) == 0 and way_out(dimensions, 0) == 0
  claim has_bit(entry_of(last), bit) == ((bit == dimensions - 1) != (bit == 0)) by bits
}

// Ranks in a row have Gray codes that differ in one bit.
proof fn gray_code_steps(rank: u64, moved: Size, bit: Size) {
  require max(moved, bit) < 64, is_middle(rank, moved)
  claim rank > 0 and rank.trailing_zeros() == moved by bits
  claim (has_bit(gray_code(rank -% 1), bit) != has_bit(gray_code(rank), bit))
    == (bit == moved) by bits
}

proof fn next_rank_faces_back(dimensions: Width, rank: u64, moved: Size, bit: Size) {
  require 0 < rank <= low_bits(dimensions), is_middle(rank, moved), max(moved, bit) < dimensions
  claim (has_bit(gray_code(rank - 1), bit) != has_bit(gray_code(rank), bit)) == (bit == moved)
  claim has_bit(entry_of(rank), moved) != has_bit(gray_code(rank), moved) by bits
  claim (has_bit(entry_of(rank - 1), bit) != has_bit(entry_of(rank), bit))
    == ((bit == way_out(dimensions, rank - 1)) != (bit == moved))

  gray_code_steps(rank, moved, bit)
  pair_end = rank & ~1
  fitting_is_masking(pair_end, dimensions)
  prove way_out(dimensions, rank - 1) == if pair_end == 0 { 0 } else { pair_end.trailing_zeros() }
  if rank == pair_end {
    prove entry_of(rank - 1) == entry_of(rank)
  } else if pair_end > 0 {
    prove moved == 0 and pair_end == rank - 1
    gray_code_steps(pair_end, pair_end.trailing_zeros(), bit)
    gray_code_steps(pair_end - 1, 0, bit)
  }
}

proof fn bit_of_child(pose: Pose, dimensions: Width, rank: u64, axis: Size) {
  require pose.is_valid(dimensions), rank <= low_bits(dimensions), axis < dimensions
  claim has_bit(pose.child_at(dimensions, rank), axis)
    == (has_bit(pose.entry, axis) != has_bit(gray_code(rank), pose.source_of(dimensions, axis)))

  bit_of_both(rotate_left(dimensions, gray_code(rank), pose.turn), pose.entry, axis)
  bit_of_rotate_left(dimensions, gray_code(rank), pose.turn, axis)
}

proof fn bit_of_corner(pose: Pose, dimensions: Width, rank: u64, end: End, axis: Size) {
  require pose.is_valid(dimensions), rank <= low_bits(dimensions), axis < dimensions

  spec source = pose.source_of(dimensions, axis)
  spec inner = pose.inside(dimensions, rank)
  claim (has_bit(inner.corner(dimensions, end), axis) != has_bit(pose.entry, axis))
    == (has_bit(entry_of(rank), source) != (end is :last and source == way_out(dimensions, rank)))

  inside_is_valid(pose, dimensions, rank)
  bit_of_child(pose, dimensions, if rank == 0 { 0 } else { (rank - 1) & ~1 }, axis)
  bit_of_child(inner, dimensions, end.rank(dimensions), axis)
  end_ranks_are_corners(dimensions, inner.source_of(dimensions, axis))
  prove 0 <= way_out(dimensions, rank) < dimensions
  prove (inner.source_of(dimensions, axis) == dimensions - 1)
    == (source == way_out(dimensions, rank))
}

// The key is the first in its cell of this size, or the last.
spec fn End.is_tail_of(self, key: u64, shift: Size) -> Bool {
  key & below(shift) == if self is :first { 0 } else { below(shift) }
}

proof fn tail_is_all_alike(end: End, key: u64, shift: Size, dimensions: Width) {
  require dimensions <= shift <= 64, end.is_tail_of(key, shift)
  claim end.is_tail_of(key, shift - dimensions) by bits
  claim digit_below(key, shift, dimensions) == end.rank(dimensions) by bits
}

// A step's child shows in the code, and the rest of the walk goes on inside that child.
proof fn bit_of_step(walk: Walk, dimensions: Width, key: u64, axis: Size) {
  require walk.is_valid(dimensions), axis < dimensions <= walk.shift

  spec rank = digit_below(key, walk.shift, dimensions)
  spec next = walk.step(dimensions, :to_code, key)
  spec code = walk.down_to(dimensions, :to_code, key, 0).output
  claim has_bit(code, walk.shift - dimensions + axis)
    == has_bit(walk.pose.child_at(dimensions, rank), axis)
  claim next.is_valid(dimensions) and next.shift == walk.shift - dimensions
  claim next.pose == walk.pose.inside(dimensions, rank)
  claim next.down_to(dimensions, :to_code, key, 0).output == code

  step_is_valid(walk, dimensions, :to_code, key)
  first_digit_stays(walk, dimensions, :to_code, key)
  bit_of_digit(code, walk.shift, dimensions, axis)
}

proof fn axis_of_bit(dimensions: Width, shift: Size, at: Size) {
  require dimensions <= shift <= 64, shift % dimensions == 0, shift - dimensions <= at < shift
  claim at == shift - dimensions + at % dimensions
}

// A cell's first key stays in the same corner at every level below, and so does its last.
proof fn end_stays_in_its_corner(walk: Walk, dimensions: Width, key: u64, end: End, at: Size) {
  require walk.is_valid(dimensions), end.is_tail_of(key, walk.shift), at < walk.shift
  decreases walk.shift
  claim has_bit(walk.down_to(dimensions, :to_code, key, 0).output, at)
    == has_bit(walk.pose.corner(dimensions, end), at % dimensions)

  axis = at % dimensions
  tail_is_all_alike(end, key, walk.shift, dimensions)
  bit_of_step(walk, dimensions, key, axis)
  if at < walk.shift - dimensions {
    end_stays_in_its_corner(walk.step(dimensions, :to_code, key), dimensions, key, end, at)
    bit_of_corner(walk.pose, dimensions, end.rank(dimensions), end, axis)
    bit_of_child(walk.pose, dimensions, end.rank(dimensions), axis)
    end_ranks_are_corners(dimensions, walk.pose.source_of(dimensions, axis))
  }
}

// Adding 1 to a key adds 1 to one digit, and takes those below from their last rank to their first.
proof fn carry_ends_in_a_digit(middle: u64, bit: Size, shift: Size, dimensions: Width) {
  require dimensions <= shift <= 64, shift - dimensions <= bit < shift, is_middle(middle, bit)

  spec rest = shift - dimensions
  spec rank = digit_below(middle, shift, dimensions)
  claim is_middle(rank, bit - rest) by bits
  claim rank > 0 and digit_below(middle -% 1, shift, dimensions) == rank -% 1 by bits
  claim End.first.is_tail_of(middle, rest) and End.last.is_tail_of(middle -% 1, rest) by bits
}

// From one key to the next, a code changes in `side` and in each lower bit on that axis. Those
// lower bits all go the other way, as they do when 1 is added to a number or taken from it.
proof fn bit_of_next_code(layout: Layout, middle: u64, bit: Size, at: Size) {
  require layout.is_cube(), bit < layout.key_bits, is_middle(middle, bit), at < 64

  spec dimensions = layout.dimensions
  spec side = side_bit(layout, middle, bit)
  spec before = plain_code(layout, middle -% 1)
  spec after = plain_code(layout, middle)
  spec changes = at <= side and at % dimensions == side % dimensions
  claim (has_bit(before, at) != has_bit(after, at)) == changes
  claim if changes and at < side { has_bit(after, at) != has_bit(after, side) }

  shift = digit_top(layout, bit)
  (rest, axis) = (shift - dimensions, at % dimensions)
  block_is_in_one_cell(layout, middle -% 1, middle, bit)
  code_is_in_its_cell(layout, middle, shift)
  code_is_in_its_cell(layout, middle -% 1, shift)
  cell = cell_of(layout, middle, shift)
  axis_of_bit(dimensions, shift, side)
  if at >= shift {
    agreeing_bit(before, after, shift - 1, at)
  } else {
    rank = digit_below(middle, shift, dimensions)
    source = cell.pose.source_of(dimensions, axis)
    prove (source == bit - rest) == (axis == side % dimensions)
    carry_ends_in_a_digit(middle, bit, shift, dimensions)
    next_rank_faces_back(dimensions, rank, bit - rest, source)
    bit_of_step(cell, dimensions, middle, axis)
    bit_of_step(cell, dimensions, middle -% 1, axis)
    bit_of_child(cell.pose, dimensions, rank, axis)
    if at >= rest {
      axis_of_bit(dimensions, shift, at)
      bit_of_child(cell.pose, dimensions, rank - 1, axis)
    } else {
      entered = cell.step(dimensions, :to_code, middle)
      left = cell.step(dimensions, :to_code, middle -% 1)
      end_stays_in_its_corner(entered, dimensions, middle, :first, at)
      end_stays_in_its_corner(left, dimensions, middle -% 1, :last, at)
      bit_of_corner(cell.pose, dimensions, rank, :first, axis)
      bit_of_corner(cell.pose, dimensions, rank - 1, :last, axis)
    }
  }
}

// The same, for a coordinate.
proof fn bit_of_next_coordinate(layout: Layout, middle: u64, bit: Size, axis: Size, level: Size) {
  require layout.is_cube(),
    bit < layout.key_bits,
    is_middle(middle, bit),
    axis < layout.dimensions,
    level < 64

  spec side = side_bit(layout, middle, bit)
  spec top = side / layout.dimensions
  spec before = layout.gather(axis, plain_code(layout, middle -% 1))
  spec after = layout.gather(axis, plain_code(layout, middle))
  spec changes = level <= top and axis == side % layout.dimensions
  claim (has_bit(before, level) != has_bit(after, level)) == changes
  claim if changes and level < top { has_bit(after, level) != has_bit(after, top) }

  at = level * layout.dimensions + axis
  morton.cube_gather_has_bit(layout, axis, plain_code(layout, middle -% 1), level)
  if at < 64 { bit_of_next_code(layout, middle, bit, at) }
}

proof fn carry_makes_one_apart(a: u64, b: u64, top: Size) {
  require top < 64
  require every level in 0..64 {
    (has_bit(a, level) != has_bit(b, level)) == (level <= top)
      and (level >= top or has_bit(b, level) != has_bit(b, top))
  }

  claim a + 1 == b or b + 1 == a by bits
}

proof fn lowest_bit_is_a_middle(key: u64, key_bits: Width) {
  require 0 < key <= low_bits(key_bits)
  claim key.trailing_zeros() < key_bits and is_middle(key, key.trailing_zeros()) by bits
}

// The axis along which the curve moves to reach a key.
pub spec fn axis_into(layout: Layout, key: u64) -> Size {
  require layout.is_cube(), 0 < key <= low_bits(layout.key_bits)
  claim result < layout.dimensions

  proof lowest_bit_is_a_middle(key, layout.key_bits)

  side_bit(layout, key, key.trailing_zeros()) % layout.dimensions
}

pub proof fn never_jumps(layout: Layout, key: u64, axis: Size) {
  require layout.is_cube(), 0 < key <= low_bits(layout.key_bits), axis < layout.dimensions

  spec before = layout.gather(axis, plain_code(layout, key - 1))
  spec after = layout.gather(axis, plain_code(layout, key))
  claim if axis == axis_into(layout, key) {
    before + 1 == after or after + 1 == before
  } else {
    before == after
  }

  bit = key.trailing_zeros()
  if axis == axis_into(layout, key) {
    top = side_bit(layout, key, bit) / layout.dimensions
    prove every level in 0..64 {
      (has_bit(before, level) != has_bit(after, level)) == (level <= top)
        and (level >= top or has_bit(after, level) != has_bit(after, top))
    } by {
      bit_of_next_coordinate(layout, key, bit, axis, level)
    }

    carry_makes_one_apart(before, after, top)
  } else if before != after {
    bit_of_next_coordinate(layout, key, bit, axis, differing_bit(before, after))
  }
}
