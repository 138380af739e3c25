// Why a descent finds a bound on all of a region's keys.

part of hilbert

// The rank's Gray code matches in all but the free bits, where the rank has the chosen ones.
spec fn is_match(rank: u64, gray: u64, free: u64, chosen: u64) -> Bool {
  (gray_code(rank) ^ gray) & ~free == 0 and rank & free == chosen & free
}

spec fn is_end_match(rank: u64, gray: u64, free: u64, end: End) -> Bool {
  is_match(rank, gray, free, if end is :first { 0 } else { u64.max_value() })
}

spec fn doubled(start: u64, free: u64, rounds: Size) -> u64 {
  var rank = start, follows = ~free
  for round in 0..6 {
    if round < rounds {
      rank ^= (rank >> (1 << round)) & follows
      follows &= follows >> (1 << round)
    }
  }

  rank
}

proof fn doubled_matches(start: u64, free: u64, rounds: Size) {
  require rounds <= 6, start <= below(1 << rounds)

  spec rank = doubled(start, free, rounds)
  claim rank == start ^ ((rank >> 1) & ~free) by { cases rounds }
}

proof fn doubling_matches(width: Width, gray: u64, free: u64, chosen: u64) {
  spec start = (gray & ~free) | (chosen & free)
  spec rank = doubled(start, free, u64(width - 1).bit_width())
  claim if gray <= low_bits(width) and free <= low_bits(width) {
    rank <= low_bits(width) and is_match(rank, gray, free, chosen)
  }

  if gray <= low_bits(width) and free <= low_bits(width) {
    doubled_matches(start, free, u64(width - 1).bit_width())
    solution_matches(width, rank, gray, free, chosen)
  }
}

proof fn solution_matches(width: Width, rank: u64, gray: u64, free: u64, chosen: u64) {
  require gray <= low_bits(width), free <= low_bits(width)
  require rank == ((gray & ~free) | (chosen & free)) ^ ((rank >> 1) & ~free)
  claim rank <= low_bits(width) and is_match(rank, gray, free, chosen) by bits
}

proof fn end_match_is_a_bound(rank: u64, other: u64, gray: u64, free: u64, end: End) {
  require is_end_match(rank, gray, free, end), (gray_code(other) ^ gray) & ~free == 0
  claim end.is_no_further(rank, other) by bits
}

proof fn rotating_keeps_a_match(width: Width, a: u64, b: u64, free: u64, count: u8) {
  require count < width, max(max(a, b), free) <= low_bits(width), (a ^ b) & ~free == 0

  spec turned_a = rotate_right(width, a, count)
  spec turned_b = rotate_right(width, b, count)
  spec turned_free = rotate_right(width, free, count)
  claim (turned_a ^ turned_b) & ~turned_free == 0

  if (turned_a ^ turned_b) & ~turned_free != 0 {
    bit = top_bit((turned_a ^ turned_b) & ~turned_free)
    bit_of_both(turned_a ^ turned_b, turned_free, bit)
    bit_of_both(turned_a, turned_b, bit)
    bit_of_rotate_right(width, a, count, bit)
    bit_of_rotate_right(width, b, count, bit)
    bit_of_rotate_right(width, free, count, bit)
    source = if bit + count < width { bit + count } else { bit + count - width }
    bit_of_both(a ^ b, free, source)
    bit_of_both(a, b, source)
  }
}

proof fn end_rank_is_a_bound(
  pose: Pose,
  dimensions: Width,
  least: u64,
  free: u64,
  end: End,
  child: u64,
) {
  require pose.is_valid(dimensions), max(max(least, free), child) <= low_bits(dimensions)
  require (child ^ least) & ~free == 0
  claim end.is_no_further(
    pose.end_rank(dimensions, least, free, end),
    pose.rank_of(dimensions, child),
  )

  digits_are_closed(dimensions, child, pose.entry)
  digits_are_closed(dimensions, least, pose.entry)
  rotating_keeps_a_match(dimensions, child ^ pose.entry, least ^ pose.entry, free, pose.turn)
  end_match_is_a_bound(
    pose.end_rank(dimensions, least, free, end),
    pose.rank_of(dimensions, child),
    rotate_right(dimensions, least ^ pose.entry, pose.turn),
    rotate_right(dimensions, free, pose.turn),
    end,
  )
}

// The children that have some of the region are those from `least` to `most`, on every axis.
spec fn Descent.least(self, dimensions: Width, region: Region) -> u64 {
  require dimensions <= @walk.shift
  claim result <= low_bits(dimensions)

  digit_below(region.low, @walk.shift, dimensions) & @on_low
}

spec fn Descent.most(self, dimensions: Width, region: Region) -> u64 {
  require dimensions <= @walk.shift
  claim result <= low_bits(dimensions)

  ((region.high >> (@walk.shift - dimensions)) | ~@on_high) & low_bits(dimensions)
}

spec fn Descent.rank(self, dimensions: Width, region: Region, end: End) -> u64 {
  require @walk.is_valid(dimensions), dimensions <= @walk.shift
  claim result <= low_bits(dimensions)

  least = @least(dimensions, region)
  @walk.pose.end_rank(dimensions, least, least ^ @most(dimensions, region), end)
}

proof fn descent_is_valid(descent: Descent, dimensions: Width, region: Region, end: End) {
  require descent.walk.is_valid(dimensions), dimensions <= descent.walk.shift

  spec rank = descent.rank(dimensions, region, end)
  spec next = descent.step(dimensions, region, end).walk
  claim next == descent.walk.into_child(dimensions, rank, rank)
  claim next.is_valid(dimensions) and next.shift == descent.walk.shift - dimensions
  claim next.output & ~below(descent.walk.shift) == descent.walk.output

  child_is_valid(descent.walk, dimensions, rank, rank)
}

spec fn Descent.key_at_end(self, dimensions: Width, region: Region, end: End) -> u64 {
  require @walk.is_valid(dimensions)
  decreases @walk.shift

  if @walk.shift < dimensions { return @walk.output }
  proof descent_is_valid(self, dimensions, region, end)
  @step(dimensions, region, end).key_at_end(dimensions, region, end)
}

proof fn descent_stays_in_cell(descent: Descent, dimensions: Width, region: Region, end: End) {
  require descent.walk.is_valid(dimensions)
  decreases descent.walk.shift

  spec key = descent.key_at_end(dimensions, region, end)
  claim key & ~below(descent.walk.shift) == descent.walk.output

  if descent.walk.shift >= dimensions {
    descent_is_valid(descent, dimensions, region, end)
    next = descent.step(dimensions, region, end)
    descent_stays_in_cell(next, dimensions, region, end)
    agree_higher_up(key, next.walk.output, next.walk.shift, descent.walk.shift)
  }
}

// Within the current cell, the code is on the inner side of each side that passes through it.
spec fn Descent.admits_on(self, layout: Layout, region: Region, code: u64, axis: Size) -> Bool {
  require axis < layout.dimensions

  mask = layout.axis_mask(axis) & below(@walk.shift)
  (not has_bit(@on_low, axis) or region.low & mask <= code & mask)
    and (not has_bit(@on_high, axis) or code & mask <= region.high & mask)
}

spec fn Descent.admits(self, layout: Layout, region: Region, code: u64) -> Bool {
  every axis in 0..layout.dimensions { @admits_on(layout, region, code, axis) }
}

// An axis has just one bit in each digit.
proof fn one_bit_per_digit(layout: Layout, axis: Size, shift: Size) {
  require axis < layout.dimensions <= shift <= 64, shift % layout.dimensions == 0

  spec rest = shift - layout.dimensions
  spec upper = layout.axis_mask(axis) & below(shift)
  spec lower = layout.axis_mask(axis) & below(rest)
  claim upper == lower | (u64(1) <<% (rest + axis))

  if upper != lower | (u64(1) <<% (rest + axis)) {
    bit = differing_bit(upper, lower | (u64(1) <<% (rest + axis)))
    bit_of_both(layout.axis_mask(axis), below(shift), bit)
    bit_of_both(layout.axis_mask(axis), below(rest), bit)
    bit_of_both(lower, u64(1) <<% (rest + axis), bit)
    prove has_bit(u64(1) <<% (rest + axis), bit) == (bit == rest + axis) by bits
    bit_of_below(shift, bit)
    bit_of_below(rest, bit)
    morton.mask_has_bit(layout, axis, bit)
    if rest <= bit < shift { prove bit % layout.dimensions == bit - rest }
  }
}

proof fn top_bit_comes_first(a: u64, b: u64, mask: u64, rest: Size, bit: Size) {
  require rest <= bit < 64

  spec lower = mask & below(rest)
  spec upper = lower | (u64(1) <<% bit)
  claim if a & upper <= b & upper {
    (has_bit(b, bit) or not has_bit(a, bit))
      and (has_bit(a, bit) != has_bit(b, bit) or a & lower <= b & lower)
  } by bits
}

// What one axis says about the child that an admitted code is in.
proof fn admitted_on_axis(descent: Descent, layout: Layout, region: Region, code: u64, axis: Size) {
  spec dimensions = layout.dimensions
  spec shift = descent.walk.shift

  require axis < dimensions <= shift,
    shift % dimensions == 0,
    descent.admits_on(layout, region, code, axis)

  spec child = has_bit(digit_below(code, shift, dimensions), axis)
  spec least = has_bit(descent.least(dimensions, region), axis)
  spec most = has_bit(descent.most(dimensions, region), axis)
  spec mask = layout.axis_mask(axis) & below(shift - dimensions)
  claim (child or not least) and (most or not child)
  claim if has_bit(descent.on_low, axis) and child == least { region.low & mask <= code & mask }
  claim if has_bit(descent.on_high, axis) and child == most { code & mask <= region.high & mask }

  rest = shift - dimensions
  one_bit_per_digit(layout, axis, shift)
  top_bit_comes_first(region.low, code, layout.axis_mask(axis), rest, rest + axis)
  top_bit_comes_first(code, region.high, layout.axis_mask(axis), rest, rest + axis)
  bit_of_digit(code, shift, dimensions, axis)
  bit_of_digit(region.low, shift, dimensions, axis)
  bit_of_both(digit_below(region.low, shift, dimensions), descent.on_low, axis)
  bit_of_shift(region.high, rest, axis)
  bit_of_below(dimensions, axis)
  bit_of_both(region.high >> rest, ~descent.on_high, axis)
  bit_of_both((region.high >> rest) | ~descent.on_high, low_bits(dimensions), axis)
}

proof fn admitted_child_is_a_choice(descent: Descent, layout: Layout, region: Region, code: u64) {
  spec dimensions = layout.dimensions

  require dimensions <= descent.walk.shift,
    descent.walk.shift % dimensions == 0,
    descent.admits(layout, region, code)

  spec child = digit_below(code, descent.walk.shift, dimensions)
  spec least = descent.least(dimensions, region)
  spec most = descent.most(dimensions, region)
  claim (child ^ least) & ~(least ^ most) == 0

  if (child ^ least) & ~(least ^ most) != 0 {
    axis = top_bit((child ^ least) & ~(least ^ most))
    if axis < dimensions { admitted_on_axis(descent, layout, region, code, axis) }
  }
}

proof fn still_admitted(
  descent: Descent,
  next: Descent,
  layout: Layout,
  region: Region,
  code: u64,
) {
  spec dimensions = layout.dimensions

  require dimensions <= descent.walk.shift,
    descent.walk.shift % dimensions == 0,
    descent.admits(layout, region, code)

  spec child = digit_below(code, descent.walk.shift, dimensions)
  spec least = descent.least(dimensions, region)
  spec most = descent.most(dimensions, region)

  require next.walk.shift == descent.walk.shift - dimensions
  require next.on_low == descent.on_low & ~(child ^ least),
    next.on_high == descent.on_high & ~(child ^ most)

  claim next.admits(layout, region, code)

  prove every axis in 0..dimensions { next.admits_on(layout, region, code, axis) } by {
    admitted_on_axis(descent, layout, region, code, axis)
  }
}

// Every key in an earlier child is less than every key in a later one.
proof fn ranks_order_keys(
  a: u64,
  b: u64,
  output: u64,
  shift: Size,
  dimensions: Width,
  rank_a: u64,
  rank_b: u64,
) {
  require dimensions <= shift <= 64,
    output & below(shift) == 0,
    rank_a < rank_b <= low_bits(dimensions)

  spec rest = shift - dimensions

  require a & ~below(rest) == output | (rank_a <<% rest),
    b & ~below(rest) == output | (rank_b <<% rest)

  claim a < b

  adding_a_digit(output, shift, dimensions, rank_a)
  adding_a_digit(output, shift, dimensions, rank_b)
  digits_order_words(a & ~below(rest), b & ~below(rest), shift, dimensions)
  prove if a & ~below(rest) < b & ~below(rest) { a < b } by bits
}

proof fn digits_order_words(a: u64, b: u64, shift: Size, dimensions: Width) {
  require dimensions <= shift <= 64, a & ~below(shift) == b & ~below(shift)
  require digit_below(a, shift, dimensions) < digit_below(b, shift, dimensions)
  claim a < b by bits
}

proof fn descent_finds_a_bound(
  descent: Descent,
  layout: Layout,
  region: Region,
  end: End,
  code: u64,
) {
  spec dimensions = layout.dimensions
  spec walk = descent.walk

  require walk.is_valid(dimensions), descent.admits(layout, region, code)
  decreases descent.walk.shift

  spec found = descent.key_at_end(dimensions, region, end)
  spec key = walk.down_to(dimensions, :to_key, code, 0).output
  claim end.is_no_further(found, key)

  if walk.shift >= dimensions {
    (least, most) = (descent.least(dimensions, region), descent.most(dimensions, region))
    child = digit_below(code, walk.shift, dimensions)
    (chosen, rank) = (descent.rank(dimensions, region, end), walk.pose.rank_of(dimensions, child))
    admitted_child_is_a_choice(descent, layout, region, code)
    digits_are_closed(dimensions, least, most)
    end_rank_is_a_bound(walk.pose, dimensions, least, least ^ most, end, child)
    child_at_undoes_rank_of(walk.pose, dimensions, child)
    descent_is_valid(descent, dimensions, region, end)
    step_is_valid(walk, dimensions, :to_key, code)
    (next, beside) = (descent.step(dimensions, region, end), walk.step(dimensions, :to_key, code))
    if chosen == rank {
      still_admitted(descent, next, layout, region, code)
      descent_finds_a_bound(next, layout, region, end, code)
    } else {
      descent_stays_in_cell(next, dimensions, region, end)
      output_keeps_above(beside, dimensions, :to_key, code)
      if end is :first {
        ranks_order_keys(found, key, walk.output, walk.shift, dimensions, chosen, rank)
      } else {
        ranks_order_keys(key, found, walk.output, walk.shift, dimensions, rank, chosen)
      }
    }
  }
}

// A walk doesn't read the bits that it leaves alone.
proof fn same_top_same_walk(
  walk: Walk,
  dimensions: Width,
  direction: Direction,
  a: u64,
  b: u64,
  stop: Size,
) {
  require walk.is_valid(dimensions), stop <= 64, a & ~below(stop) == b & ~below(stop)
  decreases walk.shift
  claim walk.down_to(dimensions, direction, a, stop) == walk.down_to(dimensions, direction, b, stop)

  if walk.shift - dimensions >= stop {
    agree_higher_up(a, b & ~below(stop), stop, walk.shift - dimensions)
    agree_higher_up(b, b & ~below(stop), stop, walk.shift - dimensions)
    same_digit(a, b, walk.shift, dimensions)
    step_is_valid(walk, dimensions, direction, a)
    same_top_same_walk(walk.step(dimensions, direction, a), dimensions, direction, a, b, stop)
  }
}

// Where a descent starts: in the smallest cell that has both of the region's corners.
spec fn first_descent(layout: Layout, region: Region) -> Descent {
  stop = (region.low ^ region.high).bit_width()
  walk = Walk.start(layout).down_to(layout.dimensions, :to_key, region.low, stop)
  Descent { walk, on_low: low_bits(layout.dimensions), on_high: low_bits(layout.dimensions) }
}

proof fn end_key_fits(layout: Layout, region: Region, end: End) {
  spec key = first_descent(layout, region).key_at_end(layout.dimensions, region, end)
  claim key <= low_bits(layout.key_bits)

  (start, descent) = (Walk.start(layout), first_descent(layout, region))
  (dimensions, shift) = (layout.dimensions, descent.walk.shift)
  low_key = start.down_to(dimensions, :to_key, region.low, 0).output
  walk_in_two_goes(
    start,
    dimensions,
    :to_key,
    region.low,
    (region.low ^ region.high).bit_width(),
    0,
  )
  output_keeps_above(start, dimensions, :to_key, region.low)
  output_keeps_above(descent.walk, dimensions, :to_key, region.low)
  descent_stays_in_cell(descent, dimensions, region, end)
  agree_higher_up(low_key, descent.walk.output, shift, layout.key_bits)
  agree_higher_up(key, descent.walk.output, shift, layout.key_bits)
  fitting_is_masking(key, layout.key_bits)
}

proof fn between_shares_the_top(low: u64, code: u64, high: u64, shift: Size, mask: u64) {
  require low <= code <= high, (low ^ high).bit_width() <= shift <= 64
  claim code & ~below(shift) == low & ~below(shift) by bits

  spec lower = mask & below(shift)
  claim if low & mask <= code & mask <= high & mask {
    low & lower <= code & lower <= high & lower
  } by bits
}

proof fn end_key_is_a_bound(layout: Layout, region: Region, end: End, code: u64) {
  require region.has(layout, code)

  spec descent = first_descent(layout, region)
  claim end.is_no_further(
    descent.key_at_end(layout.dimensions, region, end),
    plain_key(layout, code),
  )

  stop = (region.low ^ region.high).bit_width()
  prove stop <= layout.key_bits by { digits_are_closed(layout.key_bits, region.low, region.high) }
  regions.corners_are_bounds(region, layout, code)
  between_shares_the_top(region.low, code, region.high, stop, 0)
  same_top_same_walk(Walk.start(layout), layout.dimensions, :to_key, code, region.low, stop)
  walk_in_two_goes(Walk.start(layout), layout.dimensions, :to_key, code, stop, 0)
  prove every axis in 0..layout.dimensions { descent.admits_on(layout, region, code, axis) } by {
    between_shares_the_top(
      region.low,
      code,
      region.high,
      descent.walk.shift,
      layout.axis_mask(axis),
    )
  }

  descent_finds_a_bound(descent, layout, region, end, code)
}
