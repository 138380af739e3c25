// Why the real descent ends where the plain one does, though it starts lower and packs no full
// digits.

part of hilbert

proof fn descent_step_is_a_short_step(
  descent: Descent,
  dimensions: Width,
  digit: Digit,
  region: Region,
  end: End,
) {
  require descent.walk.pose.is_valid(dimensions), digit.axes == low_bits(dimensions)
  require digit.shift == descent.walk.shift - dimensions
  claim descent.step(dimensions, region, end) == descent.short_step(dimensions, digit, region, end)

  pose = descent.walk.pose
  (least, most) = (descent.least(digit, region), descent.most(digit, region))
  full_digit_is_not_packed(pose, dimensions, region.low >> digit.shift)
  full_digit_is_not_packed(pose, dimensions, region.high >> digit.shift)
  prove most == ((region.high >> digit.shift) | ~descent.on_high) & low_bits(dimensions)
  full_digit_is_not_packed(pose, dimensions, pose.end_rank(dimensions, least, least ^ most, end))
}

spec fn Descent.key_at_end(self, dimensions: Width, region: Region, end: End) -> u64 {
  opaque

  require @walk.pose.is_valid(dimensions)
  decreases @walk.shift

  if @walk.shift < dimensions { return @walk.output }
  proof descent_is_valid(self, dimensions, region, end)
  @step(dimensions, region, end).key_at_end(dimensions, region, end)
}

proof fn descent_is_valid(descent: Descent, dimensions: Width, region: Region, end: End) {
  require descent.walk.pose.is_valid(dimensions), dimensions <= descent.walk.shift

  spec next = descent.step(dimensions, region, end).walk
  claim next.pose.is_valid(dimensions) and next.shift == descent.walk.shift - dimensions

  (pose, shift) = (descent.walk.pose, descent.walk.shift - dimensions)
  least = (region.low >> shift) & low_bits(dimensions) & descent.on_low
  most = ((region.high >> shift) | ~descent.on_high) & low_bits(dimensions)
  inside_is_valid(pose, dimensions, pose.end_rank(dimensions, least, least ^ most, end))
}

proof fn finishing_is_plain(layout: Layout, region: Region, end: End, levels: Size) {
  require levels <= layout.full_levels
  decreases levels

  spec descent = descent_to(layout, region, end, levels)
  claim descent.key_at_end(layout.dimensions, region, end) == plain_end_key(layout, region, end)

  full_digits_are_even(layout, levels)
  if levels > 0 {
    level = levels - 1
    morton.digit_is_short_or_full(layout, level)
    descent_step_is_a_short_step(descent, layout.dimensions, layout.digit(level), region, end)
    finishing_is_plain(layout, region, end, level)
  }
}

// While both corners are in one cell, a descent just follows them.
proof fn descent_follows_the_corners(layout: Layout, region: Region, end: End, levels: Size) {
  require levels <= layout.bits,
    above(layout, region.low, levels) == above(layout, region.high, levels)
  decreases layout.bits - levels
  claim descent_to(layout, region, end, levels)
    == Descent.new(layout.dimensions, cell(layout, :to_key, region.low, levels))

  if levels < layout.bits {
    morton.agree_one_level_more(layout, region.low, region.high, levels)
    descent_follows_the_corners(layout, region, end, levels + 1)
    (outer, digit) = (descent_to(layout, region, end, levels + 1), layout.digit(levels))
    (child, rank) = (digit.child_of(region.low), outer.rank(layout, levels, region, end))
    morton.same_digit_same_child(layout, region.low, region.high, levels)
    morton.digit_fits(layout, levels)
    packing.deposit_fits(region.low >> digit.shift, digit.axes)
    both_sides_leave_one_child(child, digit.axes, layout.dimensions)
    chosen_child_is_a_choice(outer, layout, levels, region, end)
    one_choice_keeps_the_sides(
      outer,
      descent_to(layout, region, end, levels),
      digit,
      region,
      outer.walk.pose.child_at(layout.dimensions, rank),
    )
    rank_of_undoes_child_at(outer.walk.pose, layout.dimensions, rank)
    rank_is_of_the_child(layout, region.low, levels)
    next_descent(layout, region, end, levels)
  }
}

proof fn both_sides_leave_one_child(child: u64, axes: u64, dimensions: Width) {
  require child & axes == child, axes <= low_bits(dimensions)
  claim child & low_bits(dimensions) == child
    and (child | ~low_bits(dimensions)) & axes == child by bits
}

proof fn one_choice_keeps_the_sides(
  descent: Descent,
  next: Descent,
  digit: Digit,
  region: Region,
  child: u64,
) {
  require descent.least(digit, region) == descent.most(digit, region),
    descent.may_take(digit, region, child)
  claim child == descent.least(digit, region)
  claim if descent.leads_to(next, digit, region, child) {
    next.on_low == descent.on_low and next.on_high == descent.on_high
  }

  no_free_bit_no_choice(child, descent.least(digit, region), descent.most(digit, region))
}

proof fn no_free_bit_no_choice(child: u64, least: u64, most: u64) {
  require least == most, (child ^ least) & ~(least ^ most) == 0
  claim child == least by bits
}

// So it can start in any cell that has them both.
proof fn starting_lower_is_plain(layout: Layout, region: Region, end: End, levels: Size) {
  require levels <= layout.bits, (region.low ^ region.high).bit_width() <= layout.shift_of(levels)
  claim descent_to(layout, region, end, levels)
    == Descent.new(layout.dimensions, cell(layout, :to_key, region.low, levels))

  bits.agree_above_the_difference(region.low, region.high, layout.shift_of(levels))
  descent_follows_the_corners(layout, region, end, levels)
}
