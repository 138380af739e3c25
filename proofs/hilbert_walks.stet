// The walk through full digits, a level at a time.

part of hilbert

// A `proved require` reaches this, so it uses `below`, and not `low_bits` (see evidence.stet).
spec fn Walk.is_valid(self, dimensions: Width) -> Bool {
  @pose.is_valid(dimensions) and @shift % dimensions == 0 and @output & below(@shift) == 0
}

// The digit that a walk at this shift takes next.
spec fn digit_below(word: u64, shift: Size, dimensions: Width) -> u64 {
  require dimensions <= shift <= 64
  claim result <= low_bits(dimensions)

  (word >> (shift - dimensions)) & low_bits(dimensions)
}

proof fn bit_of_digit(word: u64, shift: Size, dimensions: Width, bit: Size) {
  require dimensions <= shift <= 64, bit < 64
  claim has_bit(digit_below(word, shift, dimensions), bit)
    == (bit < dimensions and has_bit(word, shift - dimensions + bit))

  bit_of_both(word >> (shift - dimensions), low_bits(dimensions), bit)
  bit_of_below(dimensions, bit)
  bit_of_shift(word, shift - dimensions, bit)
}

// A digit depends only on the bits that it's taken from.
proof fn same_digit(a: u64, b: u64, shift: Size, dimensions: Width) {
  require dimensions <= shift <= 64,
    a & ~below(shift - dimensions) == b & ~below(shift - dimensions)
  claim digit_below(a, shift, dimensions) == digit_below(b, shift, dimensions)

  prove a >> (shift - dimensions) == b >> (shift - dimensions) by bits
}

proof fn adding_a_digit(word: u64, shift: Size, dimensions: Width, digit: u64) {
  require dimensions <= shift <= 64, word & below(shift) == 0, digit <= low_bits(dimensions)

  spec added = word | (digit <<% (shift - dimensions))
  claim added & below(shift - dimensions) == 0 by bits
  claim added & ~below(shift) == word by bits
  claim digit_below(added, shift, dimensions) == digit

  found = digit_below(added, shift, dimensions)
  if found != digit {
    bit = differing_bit(found, digit)
    bit_of_digit(added, shift, dimensions, bit)
    if bit >= dimensions {
      no_bit_above(digit, dimensions, bit)
    } else {
      at = shift - dimensions + bit
      bit_of_both(word, digit <<% (shift - dimensions), at)
      bit_of_shift(digit, shift - dimensions, at)
      prove not has_bit(word, at) by bits
    }
  }
}

proof fn child_is_valid(walk: Walk, dimensions: Width, rank: u64, digit: u64) {
  require walk.is_valid(dimensions), dimensions <= walk.shift, digit <= low_bits(dimensions)

  spec next = walk.into_child(dimensions, rank, digit)
  claim next.is_valid(dimensions) and next.shift == walk.shift - dimensions
  claim next.output & ~below(walk.shift) == walk.output
  claim digit_below(next.output, walk.shift, dimensions) == digit

  inside_is_valid(walk.pose, dimensions, rank)
  adding_a_digit(walk.output, walk.shift, dimensions, digit)
}

proof fn step_is_valid(walk: Walk, dimensions: Width, direction: Direction, input: u64) {
  require walk.is_valid(dimensions), dimensions <= walk.shift

  spec next = walk.step(dimensions, direction, input)
  claim next.is_valid(dimensions) and next.shift == walk.shift - dimensions
  claim next.output & ~below(walk.shift) == walk.output

  digit = digit_below(input, walk.shift, dimensions)
  if direction is :to_key {
    rank = walk.pose.rank_of(dimensions, digit)
    child_is_valid(walk, dimensions, rank, rank)
  } else {
    child_fits(walk.pose, dimensions, digit)
    child_is_valid(walk, dimensions, digit, walk.pose.child_at(dimensions, digit))
  }
}

spec fn Walk.down_to(
  self,
  dimensions: Width,
  direction: Direction,
  input: u64,
  stop: Size,
) -> Walk {
  require @is_valid(dimensions)
  decreases @shift
  claim result.is_valid(dimensions)
  claim min(stop, @shift) <= result.shift <= @shift and result.shift - dimensions < stop

  if @shift - dimensions < stop { return self }
  proof step_is_valid(self, dimensions, direction, input)
  @step(dimensions, direction, input).down_to(dimensions, direction, input, stop)
}

// A walk only adds to its output below where it started.
proof fn output_keeps_above(walk: Walk, dimensions: Width, direction: Direction, input: u64) {
  require walk.is_valid(dimensions)
  decreases walk.shift
  claim walk.down_to(dimensions, direction, input, 0).output & ~below(walk.shift) == walk.output

  if walk.shift >= dimensions {
    step_is_valid(walk, dimensions, direction, input)
    next = walk.step(dimensions, direction, input)
    output_keeps_above(next, dimensions, direction, input)
    agree_higher_up(
      walk.down_to(dimensions, direction, input, 0).output,
      next.output,
      next.shift,
      walk.shift,
    )
  }
}

proof fn agree_higher_up(whole: u64, top: u64, shift: Size, higher: Size) {
  require shift <= higher <= 64, whole & ~below(shift) == top
  claim whole & ~below(higher) == top & ~below(higher) by bits
  claim whole & ~below(shift) == top & ~below(shift) by bits
}

// Stopping on the way changes nothing.
proof fn walk_in_two_goes(
  walk: Walk,
  dimensions: Width,
  direction: Direction,
  input: u64,
  pause: Size,
  stop: Size,
) {
  require walk.is_valid(dimensions), stop <= pause
  decreases walk.shift
  claim walk
      .down_to(dimensions, direction, input, pause)
      .down_to(dimensions, direction, input, stop)
    == walk.down_to(dimensions, direction, input, stop)

  if walk.shift - dimensions >= pause {
    step_is_valid(walk, dimensions, direction, input)
    walk_in_two_goes(
      walk.step(dimensions, direction, input),
      dimensions,
      direction,
      input,
      pause,
      stop,
    )
  }
}

// The digit that a step adds is still there at the end.
proof fn first_digit_stays(walk: Walk, dimensions: Width, direction: Direction, input: u64) {
  require walk.is_valid(dimensions), dimensions <= walk.shift

  spec digit = digit_below(input, walk.shift, dimensions)
  claim digit_below(walk.down_to(dimensions, direction, input, 0).output, walk.shift, dimensions)
    == if direction is :to_key {
      walk.pose.rank_of(dimensions, digit)
    } else {
      walk.pose.child_at(dimensions, digit)
    }

  step_is_valid(walk, dimensions, direction, input)
  next = walk.step(dimensions, direction, input)
  whole = walk.down_to(dimensions, direction, input, 0).output
  output_keeps_above(next, dimensions, direction, input)
  agree_higher_up(whole, next.output, next.shift, next.shift)
  same_digit(whole, next.output, walk.shift, dimensions)
  if direction is :to_key {
    rank = walk.pose.rank_of(dimensions, digit)
    child_is_valid(walk, dimensions, rank, rank)
  } else {
    child_fits(walk.pose, dimensions, digit)
    child_is_valid(walk, dimensions, digit, walk.pose.child_at(dimensions, digit))
  }
}

// A walk doesn't read the bits that it leaves alone.
proof fn same_top_same_walk(
  walk: Walk,
  dimensions: Width,
  direction: Direction,
  a: u64,
  b: u64,
  stop: Size,
) {
  require walk.is_valid(dimensions), stop <= 64, a & ~below(stop) == b & ~below(stop)
  decreases walk.shift
  claim walk.down_to(dimensions, direction, a, stop) == walk.down_to(dimensions, direction, b, stop)

  if walk.shift - dimensions >= stop {
    agree_higher_up(a, b & ~below(stop), stop, walk.shift - dimensions)
    agree_higher_up(b, b & ~below(stop), stop, walk.shift - dimensions)
    same_digit(a, b, walk.shift, dimensions)
    step_is_valid(walk, dimensions, direction, a)
    same_top_same_walk(walk.step(dimensions, direction, a), dimensions, direction, a, b, stop)
  }
}
