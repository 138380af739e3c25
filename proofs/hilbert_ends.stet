// Why a descent finds a bound on all of a region's keys.

part of hilbert

// The rank's Gray code matches in all but the free bits, where the rank has the chosen ones.
spec fn is_match(rank: u64, gray: u64, free: u64, chosen: u64) -> Bool {
  (gray_code(rank) ^ gray) & ~free == 0 and rank & free == chosen & free
}

spec fn is_end_match(rank: u64, gray: u64, free: u64, end: End) -> Bool {
  is_match(rank, gray, free, if end is :first { 0 } else { u64.max_value() })
}

spec fn doubled(start: u64, free: u64, rounds: Size) -> u64 {
  var rank = start, follows = ~free
  for round in 0..6 {
    if round < rounds {
      rank ^= (rank >> (1 << round)) & follows
      follows &= follows >> (1 << round)
    }
  }

  rank
}

proof fn doubled_matches(start: u64, free: u64, rounds: Size) {
  require rounds <= 6, start <= below(1 << rounds)

  spec rank = doubled(start, free, rounds)
  claim rank == start ^ ((rank >> 1) & ~free) by { cases rounds }
}

proof fn doubling_matches(width: Width, gray: u64, free: u64, chosen: u64) {
  spec start = (gray & ~free) | (chosen & free)
  spec rank = doubled(start, free, u64(width - 1).bit_width())
  claim if gray <= low_bits(width) and free <= low_bits(width) {
    rank <= low_bits(width) and is_match(rank, gray, free, chosen)
  }

  if gray <= low_bits(width) and free <= low_bits(width) {
    doubled_matches(start, free, u64(width - 1).bit_width())
    solution_matches(width, rank, gray, free, chosen)
  }
}

proof fn solution_matches(width: Width, rank: u64, gray: u64, free: u64, chosen: u64) {
  require gray <= low_bits(width), free <= low_bits(width)
  require rank == ((gray & ~free) | (chosen & free)) ^ ((rank >> 1) & ~free)
  claim rank <= low_bits(width) and is_match(rank, gray, free, chosen) by bits
}

proof fn end_match_is_a_bound(rank: u64, other: u64, gray: u64, free: u64, end: End) {
  require is_end_match(rank, gray, free, end), (gray_code(other) ^ gray) & ~free == 0
  claim end.is_no_further(rank, other) by bits
}

proof fn rotating_keeps_a_match(width: Width, a: u64, b: u64, free: u64, count: u8) {
  require count < width, max(max(a, b), free) <= low_bits(width), (a ^ b) & ~free == 0

  spec turned_a = rotate_right(width, a, count)
  spec turned_b = rotate_right(width, b, count)
  spec turned_free = rotate_right(width, free, count)
  claim (turned_a ^ turned_b) & ~turned_free == 0

  if (turned_a ^ turned_b) & ~turned_free != 0 {
    bit = top_bit((turned_a ^ turned_b) & ~turned_free)
    bit_of_both(turned_a ^ turned_b, turned_free, bit)
    bit_of_both(turned_a, turned_b, bit)
    bit_of_rotate_right(width, a, count, bit)
    bit_of_rotate_right(width, b, count, bit)
    bit_of_rotate_right(width, free, count, bit)
    source = if bit + count < width { bit + count } else { bit + count - width }
    bit_of_both(a ^ b, free, source)
    bit_of_both(a, b, source)
  }
}

proof fn end_rank_is_a_bound(
  pose: Pose,
  dimensions: Width,
  least: u64,
  free: u64,
  end: End,
  child: u64,
) {
  require pose.is_valid(dimensions), max(max(least, free), child) <= low_bits(dimensions)
  require (child ^ least) & ~free == 0
  claim end.is_no_further(
    pose.end_rank(dimensions, least, free, end),
    pose.rank_of(dimensions, child),
  )

  digits_are_closed(dimensions, child, pose.entry)
  digits_are_closed(dimensions, least, pose.entry)
  rotating_keeps_a_match(dimensions, child ^ pose.entry, least ^ pose.entry, free, pose.turn)
  end_match_is_a_bound(
    pose.end_rank(dimensions, least, free, end),
    pose.rank_of(dimensions, child),
    rotate_right(dimensions, least ^ pose.entry, pose.turn),
    rotate_right(dimensions, free, pose.turn),
    end,
  )
}

// The children that have some of the region are those from `least` to `most`, on every axis.
spec fn Descent.least(self, digit: Digit, region: Region) -> u64 {
  digit.child_of(region.low) & @on_low
}

spec fn Descent.most(self, digit: Digit, region: Region) -> u64 {
  (digit.child_of(region.high) | ~@on_high) & digit.axes
}

spec fn Descent.may_take(self, digit: Digit, region: Region, child: u64) -> Bool {
  least = @least(digit, region)
  (child ^ least) & ~(least ^ @most(digit, region)) == 0
}

spec fn Descent.rank(self, layout: Layout, level: Size, region: Region, end: End) -> u64 {
  opaque

  require @walk.is_above(layout, level)

  least = @least(layout.digit(level), region)
  @walk.pose.end_rank(layout.dimensions, least, least ^ @most(layout.digit(level), region), end)
}

// `next` is on those of this descent's sides that pass through the child.
spec fn Descent.leads_to(self, next: Descent, digit: Digit, region: Region, child: u64) -> Bool {
  next.on_low == @on_low & ~(child ^ @least(digit, region))
    and next.on_high == @on_high & ~(child ^ @most(digit, region))
}

proof fn short_descent_is_plain(
  descent: Descent,
  layout: Layout,
  level: Size,
  region: Region,
  end: End,
) {
  require descent.walk.is_above(layout, level)

  spec digit = layout.digit(level)
  spec rank = descent.rank(layout, level, region, end)
  spec next = descent.short_step(layout.dimensions, digit, region, end)
  claim next.walk == descent.walk.child(layout, :to_key, level, rank)
  claim descent.leads_to(next, digit, region, descent.walk.pose.child_at(layout.dimensions, rank))
}

// The plain descent from the whole grid, when it has `levels` levels still to do.
spec fn descent_to(layout: Layout, region: Region, end: End, levels: Size) -> Descent {
  opaque

  require levels <= layout.bits
  decreases layout.bits - levels
  claim result.walk.pose.is_valid(layout.dimensions)
    and result.walk.shift == layout.shift_of(levels)
  claim result.walk.output & below(result.walk.shift) == 0

  proof morton.ends_of_a_code(layout, 0, 0)

  if levels == layout.bits { return Descent.new(layout.dimensions, Walk.start(layout)) }
  outer = descent_to(layout, region, end, levels + 1)
  proof short_descent_is_plain(outer, layout, levels, region, end)
  outer.short_step(layout.dimensions, layout.digit(levels), region, end)
}

spec fn plain_end_key(layout: Layout, region: Region, end: End) -> u64 {
  descent_to(layout, region, end, 0).walk.output
}

proof fn outermost_descent(layout: Layout, region: Region, end: End) {
  claim descent_to(layout, region, end, layout.bits)
    == Descent.new(layout.dimensions, Walk.start(layout))
}

proof fn descent_goes_on(layout: Layout, region: Region, end: End, level: Size) {
  require level < layout.bits
  claim descent_to(layout, region, end, level)
    == descent_to(layout, region, end, level + 1)
      .short_step(layout.dimensions, layout.digit(level), region, end)
}

proof fn sides_are_on_the_grid(descent: Descent, digit: Digit, region: Region, child: u64) {
  spec least = descent.least(digit, region)
  claim max(least, least ^ descent.most(digit, region)) <= digit.axes
  claim if descent.may_take(digit, region, child) { child & ~digit.axes == 0 }

  packing.deposit_fits(region.low >> digit.shift, digit.axes)
  bits.subset_is_no_greater(least, digit.axes)
  bits.subset_is_no_greater(least ^ descent.most(digit, region), digit.axes)
}

proof fn next_descent(layout: Layout, region: Region, end: End, level: Size) {
  require level < layout.bits

  spec outer = descent_to(layout, region, end, level + 1)
  spec inner = descent_to(layout, region, end, level)
  spec rank = outer.rank(layout, level, region, end)
  claim inner.walk == outer.walk.child(layout, :to_key, level, rank)
  claim outer.leads_to(
    inner,
    layout.digit(level),
    region,
    outer.walk.pose.child_at(layout.dimensions, rank),
  )

  descent_goes_on(layout, region, end, level)
}

proof fn descent_stays_in_cell(layout: Layout, region: Region, end: End, levels: Size) {
  require levels <= layout.bits
  decreases levels

  spec key = plain_end_key(layout, region, end)
  spec outer = descent_to(layout, region, end, levels)
  claim above(layout, key, levels) == outer.walk.output

  if levels == 0 {
    morton.above_the_ends(layout, key)  // With no levels left, the output is the whole key.
  } else {
    level = levels - 1
    descent_stays_in_cell(layout, region, end, level)
    starts_as_child(outer.walk, layout, :to_key, level, outer.rank(layout, level, region, end), key)
  }
}

// Leaving out its lowest few bits, a coordinate is from `low` to `high`. The flags say whether it's
// equal to each.
spec fn is_between(
  low: u64,
  at: u64,
  high: u64,
  levels: Size,
  on_low: Bool,
  on_high: Bool,
) -> Bool {
  opaque

  top = ~below(levels)
  low & top <= at & top <= high & top
    and on_low == (low & top == at & top)
    and on_high == (at & top == high & top)
}

proof fn next_bit_settles_order(a: u64, b: u64, level: Size) {
  require level < 64

  spec outer = ~below(level + 1)
  spec inner = ~below(level)
  claim (a & inner == b & inner)
    == (a & outer == b & outer and has_bit(a, level) == has_bit(b, level)) by bits
  claim (a & inner <= b & inner)
    == (a & outer < b & outer
      or (a & outer == b & outer and (has_bit(b, level) or not has_bit(a, level)))) by bits
  claim if a <= b { a & inner <= b & inner } by bits
}

proof fn between_one_level_more(
  low: u64,
  at: u64,
  high: u64,
  level: Size,
  on_low: Bool,
  on_high: Bool,
) {
  require level < 64, low <= high, is_between(low, at, high, level + 1, on_low, on_high)

  spec is_least = has_bit(at, level) == (has_bit(low, level) and on_low)
  spec is_most = has_bit(at, level) == (has_bit(high, level) or not on_high)
  claim if low <= at <= high { is_least or is_most }
  claim if is_least or is_most {
    is_between(low, at, high, level, on_low and is_least, on_high and is_most)
  }

  next_bit_settles_order(low, at, level)
  next_bit_settles_order(at, high, level)
  next_bit_settles_order(low, high, level)
}

// On this axis, the code's cell has some of the region, and the descent knows which of the region's
// sides pass through it.
spec fn Descent.admits_on(
  self,
  layout: Layout,
  region: Region,
  code: u64,
  levels: Size,
  axis: Size,
) -> Bool {
  require axis < layout.dimensions

  (low, high) = (coordinate_of(layout, axis, region.low), coordinate_of(layout, axis, region.high))
  is_between(
    low,
    coordinate_of(layout, axis, code),
    high,
    levels,
    has_bit(@on_low, axis),
    has_bit(@on_high, axis),
  )
}

proof fn coordinates_are_in_order(layout: Layout, region: Region, code: u64, axis: Size) {
  require axis < layout.dimensions,
    max(max(region.low, region.high), code) <= low_bits(layout.key_bits)

  spec mask = layout.axis_mask(axis)
  claim (region.low & mask <= code & mask <= region.high & mask)
    == (coordinate_of(layout, axis, region.low)
      <= coordinate_of(layout, axis, code)
      <= coordinate_of(layout, axis, region.high))

  morton.masking_is_gathering(layout, axis, region.low, code)
  morton.masking_is_gathering(layout, axis, code, region.high)
}

proof fn sides_on_axis(
  descent: Descent,
  next: Descent,
  digit: Digit,
  region: Region,
  child: u64,
  axis: Size,
) {
  require axis < 64

  spec on_low = has_bit(descent.on_low, axis)
  spec on_high = has_bit(descent.on_high, axis)
  spec least = has_bit(descent.least(digit, region), axis)
  spec most = has_bit(descent.most(digit, region), axis)
  claim least == (has_bit(digit.child_of(region.low), axis) and on_low)
  claim most
    == ((has_bit(digit.child_of(region.high), axis) or not on_high) and has_bit(digit.axes, axis))
  claim if descent.may_take(digit, region, child) {
    has_bit(child, axis) == least or has_bit(child, axis) == most
  }

  claim if descent.leads_to(next, digit, region, child) {
    has_bit(next.on_low, axis) == (on_low and has_bit(child, axis) == least)
      and has_bit(next.on_high, axis) == (on_high and has_bit(child, axis) == most)
  }

  (first, last) = (descent.least(digit, region), descent.most(digit, region))
  bit_of_both(digit.child_of(region.low), descent.on_low, axis)
  bit_of_both(digit.child_of(region.high), ~descent.on_high, axis)
  bit_of_both(digit.child_of(region.high) | ~descent.on_high, digit.axes, axis)
  bit_of_both(child, first, axis)
  bit_of_both(child, last, axis)
  bit_of_both(first, last, axis)
  bit_of_both(child ^ first, first ^ last, axis)
  bit_of_both(descent.on_low, child ^ first, axis)
  bit_of_both(descent.on_high, child ^ last, axis)
}

// What one axis says about the child that an admitted code is in.
proof fn admitted_on_axis(
  descent: Descent,
  next: Descent,
  layout: Layout,
  region: Region,
  code: u64,
  level: Size,
  axis: Size,
) {
  require level < layout.bits, axis < layout.dimensions, region.is_valid(layout)
  require code <= low_bits(layout.key_bits),
    descent.admits_on(layout, region, code, level + 1, axis)

  spec digit = layout.digit(level)
  spec child = digit.child_of(code)
  claim if region.has(layout, code) {
    has_bit(child, axis) == has_bit(descent.least(digit, region), axis)
      or has_bit(child, axis) == has_bit(descent.most(digit, region), axis)
  }

  claim if descent.may_take(digit, region, child) and descent.leads_to(next, digit, region, child) {
    next.admits_on(layout, region, code, level, axis)
  }

  sides_on_axis(descent, next, digit, region, child, axis)
  morton.bit_of_coordinate(layout, region.low, level, axis)
  morton.bit_of_coordinate(layout, code, level, axis)
  morton.bit_of_coordinate(layout, region.high, level, axis)
  coordinates_are_in_order(layout, region, region.low, axis)
  coordinates_are_in_order(layout, region, code, axis)
  (low, high) = (coordinate_of(layout, axis, region.low), coordinate_of(layout, axis, region.high))
  (on_low, on_high) = (has_bit(descent.on_low, axis), has_bit(descent.on_high, axis))
  between_one_level_more(low, coordinate_of(layout, axis, code), high, level, on_low, on_high)
}

// Down to here, the descent has gone into the cells that have this code.
spec fn descent_follows(layout: Layout, region: Region, end: End, code: u64, levels: Size) -> Bool {
  require levels <= layout.bits

  descent = descent_to(layout, region, end, levels)
  descent.walk == cell(layout, :to_key, code, levels)
    and every axis in 0..layout.dimensions { descent.admits_on(layout, region, code, levels, axis) }
}

proof fn no_coordinate_is_above(layout: Layout, axis: Size, code: u64) {
  require axis < layout.dimensions, code <= low_bits(layout.key_bits)
  claim coordinate_of(layout, axis, code) & ~below(layout.bits) == 0

  morton.spread_undoes_gather(layout, axis, code)
  fitting_is_masking(coordinate_of(layout, axis, code), layout.bits)
}

proof fn follows_at_first(layout: Layout, region: Region, end: End, code: u64) {
  require region.is_valid(layout), code <= low_bits(layout.key_bits)
  claim descent_follows(layout, region, end, code, layout.bits)

  descent = descent_to(layout, region, end, layout.bits)
  prove every axis in 0..layout.dimensions {
    descent.admits_on(layout, region, code, layout.bits, axis)
  } by {
    no_coordinate_is_above(layout, axis, region.low)
    bit_of_below(layout.dimensions, axis)
  }
}

proof fn still_follows(layout: Layout, region: Region, end: End, code: u64, level: Size) {
  require level < layout.bits, region.is_valid(layout), code <= low_bits(layout.key_bits)
  require descent_follows(layout, region, end, code, level + 1)

  spec outer = descent_to(layout, region, end, level + 1)

  require outer.rank(layout, level, region, end) == rank_at(layout, code, level)

  claim descent_follows(layout, region, end, code, level)

  inner = descent_to(layout, region, end, level)
  next_descent(layout, region, end, level)
  rank_is_of_the_child(layout, code, level)
  chosen_child_is_a_choice(outer, layout, level, region, end)
  prove every axis in 0..layout.dimensions {
    inner.admits_on(layout, region, code, level, axis)
  } by {
    admitted_on_axis(outer, inner, layout, region, code, level, axis)
  }
}

proof fn admitted_child_is_a_choice(
  descent: Descent,
  layout: Layout,
  region: Region,
  code: u64,
  level: Size,
) {
  require level < layout.bits, region.has(layout, code)
  require every axis in 0..layout.dimensions {
    descent.admits_on(layout, region, code, level + 1, axis)
  }

  spec digit = layout.digit(level)
  spec child = digit.child_of(code)
  claim descent.may_take(digit, region, child)

  if not descent.may_take(digit, region, child) {
    (least, most) = (descent.least(digit, region), descent.most(digit, region))
    axis = top_bit((child ^ least) & ~(least ^ most))
    if axis < layout.dimensions {
      admitted_on_axis(descent, descent, layout, region, code, level, axis)
    } else {
      sides_on_axis(descent, descent, digit, region, child, axis)
      morton.child_has_bit(layout, code, level, axis)
    }
  }
}

proof fn chosen_rank_is_a_bound(
  descent: Descent,
  layout: Layout,
  level: Size,
  region: Region,
  end: End,
  child: u64,
) {
  require descent.walk.is_above(layout, level), descent.may_take(layout.digit(level), region, child)
  claim end.is_no_further(
    descent.rank(layout, level, region, end),
    descent.walk.pose.rank_of(layout.dimensions, child),
  )

  digit = layout.digit(level)
  (least, most) = (descent.least(digit, region), descent.most(digit, region))
  morton.digit_fits(layout, level)
  sides_are_on_the_grid(descent, digit, region, child)
  bits.subset_is_no_greater(child, digit.axes)
  end_rank_is_a_bound(descent.walk.pose, layout.dimensions, least, least ^ most, end, child)
}

proof fn descent_finds_a_bound(layout: Layout, region: Region, end: End, code: u64, levels: Size) {
  require levels <= layout.bits,
    region.has(layout, code),
    descent_follows(layout, region, end, code, levels)
  decreases levels

  spec found = plain_end_key(layout, region, end)
  spec key = cell(layout, :to_key, code, 0).output
  claim end.is_no_further(found, key)

  if levels > 0 {
    (level, descent) = (levels - 1, descent_to(layout, region, end, levels))
    (chosen, rank) = (descent.rank(layout, level, region, end), rank_at(layout, code, level))
    if chosen == rank {
      still_follows(layout, region, end, code, level)
      descent_finds_a_bound(layout, region, end, code, level)
    } else {
      rank_is_of_the_child(layout, code, level)
      admitted_child_is_a_choice(descent, layout, region, code, level)
      chosen_rank_is_a_bound(
        descent,
        layout,
        level,
        region,
        end,
        layout.digit(level).child_of(code),
      )
      chosen_child_is_a_choice(descent, layout, level, region, end)
      next_descent(layout, region, end, level)
      descent_stays_in_cell(layout, region, end, level)
      output_is_in_its_cell(layout, :to_key, code, level)
      if end is :first {
        ranks_order_keys(descent.walk, layout, level, chosen, rank, found, key)
      } else {
        ranks_order_keys(descent.walk, layout, level, rank, chosen, key, found)
      }
    }
  }
}

proof fn end_key_is_a_bound(layout: Layout, region: Region, end: End, code: u64) {
  require region.has(layout, code)
  claim end.is_no_further(plain_end_key(layout, region, end), plain_key(layout, code))

  follows_at_first(layout, region, end, code)
  descent_finds_a_bound(layout, region, end, code, layout.bits)
}

proof fn end_key_fits(layout: Layout, region: Region, end: End) {
  claim plain_end_key(layout, region, end) <= low_bits(layout.key_bits)

  descent_stays_in_cell(layout, region, end, layout.bits)
  outermost_descent(layout, region, end)
  morton.above_the_ends(layout, plain_end_key(layout, region, end))
}
