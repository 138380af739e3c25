// Why a descent ends at one of the region's own points. hilbert_ends has the converse of most of
// these lemmas.

part of hilbert

proof fn unrotating_keeps_a_match(width: Width, a: u64, b: u64, free: u64, count: u8) {
  spec turned_a = rotate_right(width, a, count)
  spec turned_b = rotate_right(width, b, count)
  spec turned_free = rotate_right(width, free, count)

  require count < width, max(max(a, b), free) <= low_bits(width)
  require (turned_a ^ turned_b) & ~turned_free == 0

  claim (a ^ b) & ~free == 0

  if (a ^ b) & ~free != 0 {
    source = top_bit((a ^ b) & ~free)
    bit_of_both(a ^ b, free, source)
    bit_of_both(a, b, source)
    if source >= width {
      no_bit_above(a, width, source)
      no_bit_above(b, width, source)
    } else {
      bit = if source >= count { source - count } else { source + width - count }
      bit_of_rotate_right(width, a, count, bit)
      bit_of_rotate_right(width, b, count, bit)
      bit_of_rotate_right(width, free, count, bit)
    }
  }
}

proof fn end_rank_is_a_choice(
  pose: Pose,
  dimensions: Width,
  least: u64,
  free: u64,
  end: End,
  child: u64,
) {
  require pose.is_valid(dimensions), max(max(least, free), child) <= low_bits(dimensions)
  require pose.rank_of(dimensions, child) == pose.end_rank(dimensions, least, free, end)
  claim (child ^ least) & ~free == 0

  digits_are_closed(dimensions, child, pose.entry)
  digits_are_closed(dimensions, least, pose.entry)
  gray_codes_undo(dimensions, rotate_right(dimensions, child ^ pose.entry, pose.turn))
  unrotating_keeps_a_match(dimensions, child ^ pose.entry, least ^ pose.entry, free, pose.turn)
}

proof fn chosen_child_is_a_choice(
  descent: Descent,
  layout: Layout,
  level: Size,
  region: Region,
  end: End,
) {
  require descent.walk.is_above(layout, level)

  spec digit = layout.digit(level)
  spec pose = descent.walk.pose
  spec rank = descent.rank(layout, level, region, end)
  spec child = pose.child_at(layout.dimensions, rank)
  claim descent.may_take(digit, region, child)
  claim pose.is_on_grid(layout.dimensions, digit.axes, rank)

  (least, most) = (descent.least(digit, region), descent.most(digit, region))
  morton.digit_fits(layout, level)
  sides_are_on_the_grid(descent, digit, region, child)
  prove rank == pose.end_rank(layout.dimensions, least, least ^ most, end)
  child_fits(pose, layout.dimensions, rank)
  rank_of_undoes_child_at(pose, layout.dimensions, rank)
  end_rank_is_a_choice(pose, layout.dimensions, least, least ^ most, end, child)
}

// The descent follows the point whose key it ends at.
proof fn descent_finds_a_point(layout: Layout, region: Region, end: End, code: u64, levels: Size) {
  spec key = plain_end_key(layout, region, end)

  require levels <= layout.bits, region.is_valid(layout), code <= low_bits(layout.key_bits)
  require cell(layout, :to_key, code, 0).output == key
  decreases layout.bits - levels

  claim descent_follows(layout, region, end, code, levels)

  if levels == layout.bits {
    follows_at_first(layout, region, end, code)
  } else {
    descent_finds_a_point(layout, region, end, code, levels + 1)
    outer = descent_to(layout, region, end, levels + 1)
    (chosen, rank) = (outer.rank(layout, levels, region, end), rank_at(layout, code, levels))
    next_descent(layout, region, end, levels)
    descent_stays_in_cell(layout, region, end, levels)
    rank_is_of_the_child(layout, code, levels)
    output_is_in_its_cell(layout, :to_key, code, levels)
    chosen_child_is_a_choice(outer, layout, levels, region, end)
    if chosen != rank {
      axes = layout.digit(levels).axes
      written_digits_differ(outer.walk.pose, layout.dimensions, axes, :to_key, chosen, rank)
    } else {
      still_follows(layout, region, end, code, levels)
    }
  }
}

proof fn admitted_point_is_inside(
  descent: Descent,
  layout: Layout,
  region: Region,
  code: u64,
  axis: Size,
) {
  require axis < layout.dimensions, descent.admits_on(layout, region, code, 0, axis)
  require max(max(region.low, region.high), code) <= low_bits(layout.key_bits)

  spec mask = layout.axis_mask(axis)
  claim region.low & mask <= code & mask <= region.high & mask

  coordinates_are_in_order(layout, region, code, axis)
}

proof fn end_key_is_inside(layout: Layout, region: Region, end: End) {
  require region.is_valid(layout)

  spec key = plain_end_key(layout, region, end)
  spec code = plain_code(layout, key)
  claim region.has(layout, code)

  end_key_fits(layout, region, end)
  round_trip(layout, key)
  descent_finds_a_point(layout, region, end, code, 0)
  prove every axis in 0..layout.dimensions {
    mask = layout.axis_mask(axis)
    region.low & mask <= code & mask <= region.high & mask
  } by {
    admitted_point_is_inside(descent_to(layout, region, end, 0), layout, region, code, axis)
  }
}
