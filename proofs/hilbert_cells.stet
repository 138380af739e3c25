// The plain walk on any grid, which treats every digit as a short one, and why walking back undoes
// it.

part of hilbert

// The walk from the whole grid down to the cell that has `levels` levels still to do.
spec fn cell(layout: Layout, direction: Direction, input: u64, levels: Size) -> Walk {
  opaque

  require levels <= layout.bits
  decreases layout.bits - levels
  claim result.pose.is_valid(layout.dimensions) and result.shift == layout.shift_of(levels)
  claim result.output & below(result.shift) == 0

  proof morton.ends_of_a_code(layout, 0, 0)

  if levels == layout.bits { return Walk.start(layout) }
  outer = cell(layout, direction, input, levels + 1)
  outer.child(layout, direction, levels, outer.rank_for(layout, direction, input, levels))
}

// The walk is about to do this level.
spec fn Walk.is_above(self, layout: Layout, level: Size) -> Bool {
  level < layout.bits
    and @pose.is_valid(layout.dimensions)
    and @shift == layout.shift_of(level + 1)
    and @output & below(@shift) == 0
}

spec fn Walk.rank_for(self, layout: Layout, direction: Direction, input: u64, level: Size) -> u64 {
  require @is_above(layout, level)

  digit = layout.digit(level)
  @pose.rank_from(layout.dimensions, digit.axes, direction, input >> digit.shift)
}

spec fn Walk.child(self, layout: Layout, direction: Direction, level: Size, rank: u64) -> Walk {
  opaque

  require @is_above(layout, level)

  claim result.pose == @pose.inside(layout.dimensions, rank)
  claim result.pose.is_valid(layout.dimensions) and result.shift == layout.shift_of(level)
  claim result.output & below(result.shift) == 0 and result.output & ~below(@shift) == @output
  claim digit_at(layout, result.output, level)
    == @pose.digit_for(layout.dimensions, layout.digit(level).axes, direction, rank)

  axes = layout.digit(level).axes
  added = @pose.digit_for(layout.dimensions, axes, direction, rank)
  proof morton.digit_fits(layout, level)
  proof inside_is_valid(@pose, layout.dimensions, rank)
  proof written_digit_fits(@pose, layout.dimensions, axes, direction, rank)
  proof adding_a_digit(@output, @shift, ones(axes, 64), added)
  shift = layout.shift_of(level)
  Walk { output: @output | (added <<% shift), pose: @pose.inside(layout.dimensions, rank), shift }
}

// A word starts as a child does just when it starts as its parent does, and then has its digit.
proof fn starts_as_child(
  walk: Walk,
  layout: Layout,
  direction: Direction,
  level: Size,
  rank: u64,
  word: u64,
) {
  require walk.is_above(layout, level)

  spec child = walk.child(layout, direction, level, rank)
  spec added = walk.pose.digit_for(layout.dimensions, layout.digit(level).axes, direction, rank)
  claim (above(layout, word, level) == child.output)
    == (above(layout, word, level + 1) == walk.output and digit_at(layout, word, level) == added)

  prove above(layout, child.output, level) == child.output
  morton.agree_one_level_more(layout, word, child.output, level)
}

proof fn outermost_cell(layout: Layout, direction: Direction, input: u64) {
  claim cell(layout, direction, input, layout.bits) == Walk.start(layout)
}

proof fn next_cell(layout: Layout, direction: Direction, input: u64, level: Size) {
  require level < layout.bits

  spec outer = cell(layout, direction, input, level + 1)
  spec rank = outer.rank_for(layout, direction, input, level)
  spec axes = layout.digit(level).axes
  claim cell(layout, direction, input, level) == outer.child(layout, direction, level, rank)
  claim outer.pose.is_on_grid(layout.dimensions, axes, rank)
  claim outer.pose.digit_for(layout.dimensions, axes, direction.opposite(), rank)
    == digit_at(layout, input, level)

  morton.digit_fits(layout, level)
  reading_a_digit(
    outer.pose,
    layout.dimensions,
    axes,
    direction,
    input >> layout.digit(level).shift,
  )
}

// A walk only adds to its output below where it is.
proof fn output_is_in_its_cell(layout: Layout, direction: Direction, input: u64, levels: Size) {
  require levels <= layout.bits
  decreases levels

  spec output = cell(layout, direction, input, 0).output
  spec outer = cell(layout, direction, input, levels)
  claim above(layout, output, levels) == outer.output

  if levels > 0 {
    level = levels - 1
    output_is_in_its_cell(layout, direction, input, level)
    starts_as_child(
      outer,
      layout,
      direction,
      level,
      outer.rank_for(layout, direction, input, level),
      output,
    )
  }
}

// A walk the other way, on what this one gives, goes through the same cells.
proof fn walking_back(layout: Layout, direction: Direction, input: u64, levels: Size) {
  require levels <= layout.bits, input <= low_bits(layout.key_bits)
  decreases layout.bits - levels

  spec output = cell(layout, direction, input, 0).output
  spec opposite = direction.opposite()
  claim cell(layout, opposite, output, levels).pose == cell(layout, direction, input, levels).pose
  claim cell(layout, opposite, output, levels).output == above(layout, input, levels)

  if levels == layout.bits {
    morton.above_the_ends(layout, input)
    outermost_cell(layout, opposite, output)  // The walk back starts from the whole grid too.
  } else {
    walking_back(layout, direction, input, levels + 1)
    (walk, back) =
      (cell(layout, direction, input, levels + 1), cell(layout, opposite, output, levels + 1))
    rank = walk.rank_for(layout, direction, input, levels)
    back_rank = back.rank_for(layout, opposite, output, levels)
    next_cell(layout, direction, input, levels)
    next_cell(layout, opposite, output, levels)
    output_is_in_its_cell(layout, direction, input, levels)
    starts_as_child(walk, layout, direction, levels, rank, output)
    if rank != back_rank {
      written_digits_differ(
        walk.pose,
        layout.dimensions,
        layout.digit(levels).axes,
        direction,
        rank,
        back_rank,
      )
    }

    starts_as_child(back, layout, opposite, levels, back_rank, input)
  }
}

pub spec fn plain_key(layout: Layout, code: u64) -> u64 {
  opaque

  cell(layout, :to_key, code, 0).output
}

pub spec fn plain_code(layout: Layout, key: u64) -> u64 {
  opaque

  cell(layout, :to_code, key, 0).output
}

pub proof fn round_trip(layout: Layout, word: u64) {
  spec last = low_bits(layout.key_bits)

  require word <= last

  claim plain_key(layout, word) <= last and plain_code(layout, plain_key(layout, word)) == word
  claim plain_code(layout, word) <= last and plain_key(layout, plain_code(layout, word)) == word

  there_and_back(layout, :to_key, word)
  there_and_back(layout, :to_code, word)
}

proof fn there_and_back(layout: Layout, direction: Direction, input: u64) {
  require input <= low_bits(layout.key_bits)

  spec output = cell(layout, direction, input, 0).output
  claim output <= low_bits(layout.key_bits)
  claim cell(layout, direction.opposite(), output, 0).output == input

  output_is_in_its_cell(layout, direction, input, layout.bits)
  morton.above_the_ends(layout, output)
  walking_back(layout, direction, input, 0)
  morton.above_the_ends(layout, input)
}

// The rank of the child that a point is in, at this level.
spec fn rank_at(layout: Layout, code: u64, level: Size) -> u64 {
  opaque

  require level < layout.bits

  cell(layout, :to_key, code, level + 1).rank_for(layout, :to_key, code, level)
}

proof fn rank_is_of_the_child(layout: Layout, code: u64, level: Size) {
  require level < layout.bits

  spec outer = cell(layout, :to_key, code, level + 1)
  spec digit = layout.digit(level)
  spec rank = rank_at(layout, code, level)
  claim cell(layout, :to_key, code, level) == outer.child(layout, :to_key, level, rank)
  claim outer.pose.is_on_grid(layout.dimensions, digit.axes, rank)
  claim rank == outer.pose.rank_of(layout.dimensions, digit.child_of(code))
  claim outer.pose.child_at(layout.dimensions, rank) == digit.child_of(code)

  next_cell(layout, :to_key, code, level)
  packing.deposit_fits(code >> digit.shift, digit.axes)
  bits.subset_is_no_greater(digit.child_of(code), digit.axes)
  child_at_undoes_rank_of(outer.pose, layout.dimensions, digit.child_of(code))
}

// Every key in an earlier child is less than every key in a later one.
proof fn ranks_order_keys(
  walk: Walk,
  layout: Layout,
  level: Size,
  rank_a: u64,
  rank_b: u64,
  a: u64,
  b: u64,
) {
  require walk.is_above(layout, level), rank_a < rank_b

  spec axes = layout.digit(level).axes

  require walk.pose.is_on_grid(layout.dimensions, axes, rank_a)
  require walk.pose.is_on_grid(layout.dimensions, axes, rank_b)
  require above(layout, a, level) == walk.child(layout, :to_key, level, rank_a).output
  require above(layout, b, level) == walk.child(layout, :to_key, level, rank_b).output

  claim a < b

  starts_as_child(walk, layout, :to_key, level, rank_a, a)
  starts_as_child(walk, layout, :to_key, level, rank_b, b)
  short_ranks_keep_order(walk.pose, layout.dimensions, axes, rank_a, rank_b)
  morton.first_digit_orders_words(layout, a, b, level)
}

// The rest of this file shows that the real walks are the plain one.

proof fn short_step_is_plain(layout: Layout, direction: Direction, input: u64, level: Size) {
  require level < layout.bits

  spec outer = cell(layout, direction, input, level + 1)
  claim outer.short_step(layout.dimensions, layout.digit(level), direction, input)
    == cell(layout, direction, input, level)

  next_cell(layout, direction, input, level)
}

// With every axis, there's nothing to pack.
proof fn full_digit_is_not_packed(pose: Pose, dimensions: Width, word: u64) {
  require pose.is_valid(dimensions)

  spec axes = low_bits(dimensions)
  claim pose.short_rank(dimensions, axes, word) == word & axes
  claim pose.full_rank(dimensions, axes, word) == word & axes
  claim deposit(word, axes) == word & axes and extract(word, axes) == word & axes
  claim if word <= axes { word & axes == word }

  prove rotate_right(dimensions, axes, pose.turn) == axes

  packing.low_mask_moves_nothing(word, dimensions)
  fitting_is_masking(word, dimensions)
  short_undoes_full(pose, dimensions, axes, word)
  packing.ones_of_below(dimensions, 64)
  packing.low_mask_moves_nothing(pose.full_rank(dimensions, axes, word), dimensions)
  fitting_is_masking(pose.full_rank(dimensions, axes, word), dimensions)
}

proof fn step_is_a_short_step(
  walk: Walk,
  dimensions: Width,
  digit: Digit,
  direction: Direction,
  input: u64,
) {
  require walk.pose.is_valid(dimensions),
    digit.axes == low_bits(dimensions),
    digit.shift == walk.shift - dimensions
  claim walk.step(dimensions, direction, input)
    == walk.short_step(dimensions, digit, direction, input)

  taken = digit_below(input, walk.shift, dimensions)
  full_digit_is_not_packed(walk.pose, dimensions, input >> digit.shift)
  if direction is :to_key {
    full_digit_is_not_packed(walk.pose, dimensions, walk.pose.rank_of(dimensions, taken))
  } else {
    child_fits(walk.pose, dimensions, taken)
    full_digit_is_not_packed(walk.pose, dimensions, walk.pose.child_at(dimensions, taken))
  }
}

proof fn full_digits_are_even(layout: Layout, levels: Size) {
  require levels <= layout.full_levels

  spec shift = layout.shift_of(levels)
  claim shift == levels * layout.dimensions
  claim shift % layout.dimensions == 0 and shift / layout.dimensions == levels

  morton.ends_of_a_code(layout, 0, levels)
}

proof fn full_steps_are_plain(
  layout: Layout,
  direction: Direction,
  input: u64,
  levels: Size,
  stop: Size,
) {
  require levels <= layout.full_levels
  decreases levels

  spec dimensions = layout.dimensions
  spec start = cell(layout, direction, input, levels)
  claim start.is_valid(dimensions)

  spec end = start.down_to(dimensions, direction, input, stop)
  claim end.shift / dimensions <= levels
  claim end == cell(layout, direction, input, end.shift / dimensions)

  full_digits_are_even(layout, levels)
  if start.shift - dimensions >= stop {
    level = levels - 1
    morton.digit_is_short_or_full(layout, level)
    step_is_a_short_step(start, dimensions, layout.digit(level), direction, input)
    short_step_is_plain(layout, direction, input, level)
    full_steps_are_plain(layout, direction, input, level, stop)
  }
}
