// Why a descent ends at one of the region's own points. hilbert_ends has the converse of most of
// these lemmas.

part of hilbert

proof fn unrotating_keeps_a_match(width: Width, a: u64, b: u64, free: u64, count: u8) {
  spec turned_a = rotate_right(width, a, count)
  spec turned_b = rotate_right(width, b, count)
  spec turned_free = rotate_right(width, free, count)

  require count < width, max(max(a, b), free) <= low_bits(width)
  require (turned_a ^ turned_b) & ~turned_free == 0

  claim (a ^ b) & ~free == 0

  if (a ^ b) & ~free != 0 {
    source = top_bit((a ^ b) & ~free)
    bit_of_both(a ^ b, free, source)
    bit_of_both(a, b, source)
    if source >= width {
      no_bit_above(a, width, source)
      no_bit_above(b, width, source)
    } else {
      bit = if source >= count { source - count } else { source + width - count }
      bit_of_rotate_right(width, a, count, bit)
      bit_of_rotate_right(width, b, count, bit)
      bit_of_rotate_right(width, free, count, bit)
    }
  }
}

proof fn end_rank_is_a_choice(
  pose: Pose,
  dimensions: Width,
  least: u64,
  free: u64,
  end: End,
  child: u64,
) {
  require pose.is_valid(dimensions), max(max(least, free), child) <= low_bits(dimensions)
  require pose.rank_of(dimensions, child) == pose.end_rank(dimensions, least, free, end)
  claim (child ^ least) & ~free == 0

  digits_are_closed(dimensions, child, pose.entry)
  digits_are_closed(dimensions, least, pose.entry)
  gray_codes_undo(dimensions, rotate_right(dimensions, child ^ pose.entry, pose.turn))
  unrotating_keeps_a_match(dimensions, child ^ pose.entry, least ^ pose.entry, free, pose.turn)
}

// If both of the region's sides pass through the current cell, they're in order there.
spec fn Descent.has_room_on(self, layout: Layout, region: Region, axis: Size) -> Bool {
  require axis < layout.dimensions

  mask = layout.axis_mask(axis) & below(@walk.shift)
  not has_bit(@on_low, axis)
    or not has_bit(@on_high, axis)
    or region.low & mask <= region.high & mask
}

proof fn top_bit_settles_order(a: u64, b: u64, mask: u64, rest: Size, bit: Size) {
  require rest <= bit < 64

  spec lower = mask & below(rest)
  spec upper = lower | (u64(1) <<% bit)
  claim if has_bit(b, bit) and not has_bit(a, bit) { a & upper <= b & upper } by bits
  claim if has_bit(a, bit) == has_bit(b, bit) and a & lower <= b & lower {
    a & upper <= b & upper
  } by bits
}

// What one axis says about a code that's in the child which the descent chose.
proof fn chosen_on_axis(
  descent: Descent,
  next: Descent,
  layout: Layout,
  region: Region,
  code: u64,
  axis: Size,
) {
  spec dimensions = layout.dimensions
  spec shift = descent.walk.shift

  require axis < dimensions <= shift, shift % dimensions == 0
  require descent.has_room_on(layout, region, axis)

  spec child = digit_below(code, shift, dimensions)
  spec least = descent.least(dimensions, region)
  spec most = descent.most(dimensions, region)

  require (child ^ least) & ~(least ^ most) == 0, next.walk.shift == shift - dimensions
  require next.on_low == descent.on_low & ~(child ^ least),
    next.on_high == descent.on_high & ~(child ^ most)

  claim next.has_room_on(layout, region, axis)
  claim if next.admits_on(layout, region, code, axis) {
    descent.admits_on(layout, region, code, axis)
  }

  (rest, mask) = (shift - dimensions, layout.axis_mask(axis))
  one_bit_per_digit(layout, axis, shift)
  top_bit_comes_first(region.low, region.high, mask, rest, rest + axis)
  top_bit_settles_order(region.low, code, mask, rest, rest + axis)
  top_bit_settles_order(code, region.high, mask, rest, rest + axis)
  sides_on_axis(descent, dimensions, region, axis)
  bit_of_both(descent.on_low, child ^ least, axis)
  bit_of_both(descent.on_high, child ^ most, axis)  // The high side mirrors the low one.
}

proof fn sides_on_axis(descent: Descent, dimensions: Width, region: Region, axis: Size) {
  require axis < dimensions <= descent.walk.shift

  spec rest = descent.walk.shift - dimensions
  claim has_bit(descent.least(dimensions, region), axis)
    == (has_bit(descent.on_low, axis) and has_bit(region.low, rest + axis))
  claim has_bit(descent.most(dimensions, region), axis)
    == (not has_bit(descent.on_high, axis) or has_bit(region.high, rest + axis))
}

// The code whose key the descent finds is in the region, as far as the current cell can tell.
proof fn descent_finds_a_point(
  descent: Descent,
  layout: Layout,
  region: Region,
  end: End,
  code: u64,
) {
  spec dimensions = layout.dimensions
  spec walk = descent.walk

  require walk.is_valid(dimensions)
  require every axis in 0..dimensions { descent.has_room_on(layout, region, axis) }
  require walk.down_to(dimensions, :to_key, code, 0).output
    == descent.key_at_end(dimensions, region, end)
  decreases descent.walk.shift

  claim descent.admits(layout, region, code)

  if walk.shift >= dimensions {
    (least, most) = (descent.least(dimensions, region), descent.most(dimensions, region))
    child = digit_below(code, walk.shift, dimensions)
    next = descent.step(dimensions, region, end)
    first_digit_stays(walk, dimensions, :to_key, code)
    chosen_digit_stays(descent, dimensions, region, end)
    digits_are_closed(dimensions, least, most)
    end_rank_is_a_choice(walk.pose, dimensions, least, least ^ most, end, child)
    child_at_undoes_rank_of(walk.pose, dimensions, child)
    descent_is_valid(descent, dimensions, region, end)
    prove every axis in 0..dimensions { next.has_room_on(layout, region, axis) } by {
      chosen_on_axis(descent, next, layout, region, code, axis)
    }

    descent_finds_a_point(next, layout, region, end, code)
    prove every axis in 0..dimensions { descent.admits_on(layout, region, code, axis) } by {
      chosen_on_axis(descent, next, layout, region, code, axis)
    }
  } else {
    prove walk.shift == 0
  }
}

proof fn chosen_digit_stays(descent: Descent, dimensions: Width, region: Region, end: End) {
  require descent.walk.is_valid(dimensions), dimensions <= descent.walk.shift

  spec key = descent.key_at_end(dimensions, region, end)
  spec rank = descent.rank(dimensions, region, end)
  claim digit_below(key, descent.walk.shift, dimensions) == rank

  descent_is_valid(descent, dimensions, region, end)
  next = descent.step(dimensions, region, end)
  descent_stays_in_cell(next, dimensions, region, end)
  agree_higher_up(key, next.walk.output, next.walk.shift, next.walk.shift)
  same_digit(key, next.walk.output, descent.walk.shift, dimensions)
  child_is_valid(descent.walk, dimensions, rank, rank)
}

// The walk from the whole grid down to the cell that has a key, and `shift` bits still to do.
spec fn cell_of(layout: Layout, key: u64, shift: Size) -> Walk {
  Walk.start(layout).down_to(layout.dimensions, :to_code, key, shift)
}

proof fn code_is_in_its_cell(layout: Layout, key: u64, shift: Size) {
  require shift <= layout.key_bits, shift % layout.dimensions == 0

  spec cell = cell_of(layout, key, shift)
  claim cell.is_valid(layout.dimensions) and cell.shift == shift
  claim plain_code(layout, key) == cell.down_to(layout.dimensions, :to_code, key, 0).output
  claim plain_code(layout, key) & ~below(shift) == cell.output

  walk_in_two_goes(Walk.start(layout), layout.dimensions, :to_code, key, shift, 0)
  output_keeps_above(cell, layout.dimensions, :to_code, key)
}

// Keys that start with the same digits are in the same cell.
proof fn same_top_same_cell(layout: Layout, a: u64, b: u64, shift: Size) {
  require shift <= layout.key_bits, shift % layout.dimensions == 0
  require a & ~below(shift) == b & ~below(shift)
  claim cell_of(layout, a, shift) == cell_of(layout, b, shift)
  claim plain_code(layout, a) & ~below(shift) == plain_code(layout, b) & ~below(shift)

  same_top_same_walk(Walk.start(layout), layout.dimensions, :to_code, a, b, shift)
  code_is_in_its_cell(layout, a, shift)
  code_is_in_its_cell(layout, b, shift)
}

proof fn the_rest_settles_order(a: u64, b: u64, shift: Size, mask: u64) {
  require shift <= 64, a & ~below(shift) == b & ~below(shift)

  spec lower = mask & below(shift)
  claim (a & mask <= b & mask) == (a & lower <= b & lower) by bits
}

// The descent never leaves the cell that it starts in, which has both of the region's corners.
proof fn end_is_in_first_cell(layout: Layout, region: Region, end: End) {
  require region.is_valid(layout)

  spec descent = first_descent(layout, region)
  spec shift = descent.walk.shift
  spec key = descent.key_at_end(layout.dimensions, region, end)
  claim (region.low ^ region.high).bit_width() <= shift
  claim plain_code(layout, key) & ~below(shift) == region.low & ~below(shift)

  stop = (region.low ^ region.high).bit_width()
  prove stop <= layout.key_bits by { digits_are_closed(layout.key_bits, region.low, region.high) }
  walk_in_two_goes(Walk.start(layout), layout.dimensions, :to_key, region.low, stop, 0)
  output_keeps_above(descent.walk, layout.dimensions, :to_key, region.low)
  descent_stays_in_cell(descent, layout.dimensions, region, end)
  same_top_same_cell(layout, key, plain_key(layout, region.low), shift)
  round_trip(layout, region.low)
}

proof fn end_key_is_inside(layout: Layout, region: Region, end: End) {
  require region.is_valid(layout)

  spec descent = first_descent(layout, region)
  spec key = descent.key_at_end(layout.dimensions, region, end)
  spec code = plain_code(layout, key)
  claim region.has(layout, code)

  (stop, shift) = ((region.low ^ region.high).bit_width(), descent.walk.shift)
  end_key_fits(layout, region, end)
  round_trip(layout, key)
  end_is_in_first_cell(layout, region, end)
  regions.corners_are_bounds(region, layout, region.low)
  between_shares_the_top(region.low, region.high, region.high, shift, 0)
  same_top_same_walk(Walk.start(layout), layout.dimensions, :to_key, code, region.low, shift)
  walk_in_two_goes(Walk.start(layout), layout.dimensions, :to_key, code, shift, 0)
  stopping_where_it_would(Walk.start(layout), layout.dimensions, region.low, stop)
  prove every axis in 0..layout.dimensions { descent.has_room_on(layout, region, axis) } by {
    the_rest_settles_order(region.low, region.high, shift, layout.axis_mask(axis))
  }

  descent_finds_a_point(descent, layout, region, end, code)
  prove every axis in 0..layout.dimensions {
    mask = layout.axis_mask(axis)
    region.low & mask <= code & mask <= region.high & mask
  } by {
    the_rest_settles_order(region.low, code, shift, layout.axis_mask(axis))
    the_rest_settles_order(code, region.high, shift, layout.axis_mask(axis))
  }
}

// A walk that's told to stop where it would have stopped anyway does the same.
proof fn stopping_where_it_would(walk: Walk, dimensions: Width, code: u64, stop: Size) {
  require walk.is_valid(dimensions)
  decreases walk.shift

  spec stopped = walk.down_to(dimensions, :to_key, code, stop)
  claim walk.down_to(dimensions, :to_key, code, stopped.shift) == stopped

  if walk.shift - dimensions >= stop {
    step_is_valid(walk, dimensions, :to_key, code)
    stopping_where_it_would(walk.step(dimensions, :to_key, code), dimensions, code, stop)
  }
}
