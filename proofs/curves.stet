// Why cutting a region across one axis parts its early keys from its late ones.

part of curves

import ./bits {
  agree_above, agreeing_bit, around_the_middle, below, bit_of_below, bit_of_both, differing_bit,
  is_middle, top_bit, top_is_highest,
}

// The keys of a span are in one aligned block, and the middle of that is in the span.
proof fn span_is_in_a_block(span: KeyRange, key: u64) {
  require span.first < span.last

  spec bit = top_bit(span.first ^ span.last)
  spec middle = middle_of(span)
  claim is_middle(middle, bit) and span.first < middle <= span.last
  claim if span.first <= key <= span.last {
    agree_above(key, middle, bit) and has_bit(key, bit) == (key >= middle)
  }

  between_is_in_the_block(span.first, span.last, key, bit)
}

internal proof fn between_is_in_the_block(first: u64, last: u64, key: u64, bit: Size) {
  require first < last, bit == top_bit(first ^ last)

  spec middle = last >> bit <<% bit
  claim is_middle(middle, bit) by bits
  claim first < middle <= last by bits
  claim if first <= key <= last { agree_above(key, middle, bit) } by bits
  claim if first <= key <= last { has_bit(key, bit) == (key >= middle) } by bits
}

// On either curve, one bit of a code says which half of a block its key is in. The higher bits of
// that axis are the same all over the block.
proof fn half_decides_side(curve: Curve, layout: Layout, key: u64, middle: u64, bit: Size) {
  require bit < layout.key_bits, is_middle(middle, bit), agree_above(key, middle, bit)

  spec code = curve.plain_code(layout, key)
  spec early_code = curve.plain_code(layout, middle - 1)
  spec late_code = curve.plain_code(layout, middle)
  claim early_code != late_code

  spec side = (early_code ^ late_code).bit_width() - 1
  claim (has_bit(code, side) == has_bit(late_code, side)) == has_bit(key, bit)
  spec level = layout.level_at(bit)
  claim layout.shift_of(level) <= side < layout.shift_of(level + 1)
  claim agree_above(code, late_code, layout.shift_of(level + 1) - 1)

  if curve is :hilbert {
    hilbert.crossing_flips_the_side(layout, middle, bit)
    hilbert.half_decides_side(layout, key, middle, bit)
  } else {
    prove top_bit((middle - 1) ^ middle) == bit by bits
    bits.still_agree_above(key, middle, bit, layout.shift_of(level + 1) - 1)
  }
}

// An axis's next bit is in the next digit.
proof fn axis_agrees_above(layout: Layout, a: u64, b: u64, side: Size, level: Size) {
  require level < layout.bits, layout.shift_of(level) <= side < layout.shift_of(level + 1)
  require agree_above(a, b, layout.shift_of(level + 1) - 1)

  spec mask = layout.axis_mask(layout.axis_at(side))
  claim has_bit(mask, side) and agree_above(a & mask, b & mask, side)

  morton.mask_has_bit(layout, layout.axis_at(side), side)
  (top_a, top_b) = (a & mask & ~below(side + 1), b & mask & ~below(side + 1))
  if top_a != top_b {
    bit = differing_bit(top_a, top_b)
    bit_of_both(a & mask, below(side + 1), bit)
    bit_of_both(b & mask, below(side + 1), bit)
    bit_of_both(a, mask, bit)
    bit_of_both(b, mask, bit)
    bit_of_below(side + 1, bit)
    agreeing_bit(a, b, layout.shift_of(level + 1) - 1, bit)
    morton.digit_has_one_level(layout, level, side)
    morton.digit_has_one_level(layout, level, bit)
  }
}

proof fn side_is_an_order(code: u64, early_code: u64, late_code: u64, mask: u64, side: Size) {
  require early_code != late_code, side == top_bit(early_code ^ late_code), has_bit(mask, side)
  require agree_above(code & mask, late_code & mask, side)

  spec at = max(early_code, late_code) >> side <<% side
  claim has_bit(late_code, side) == (early_code < late_code) by bits
  claim (at & mask <= code & mask) == has_bit(code, side) by bits
  claim at & mask != 0 and at <= max(early_code, late_code) by bits
}

// The plane that `halve` cuts along has the span's early keys on one side, and the rest on the
// other.
proof fn plane_parts_the_span(curve: Curve, layout: Layout, span: KeyRange, key: u64) {
  require span.first < span.last <= low_bits(layout.key_bits), span.first <= key <= span.last

  spec middle = middle_of(span)
  claim span.first < middle <= span.last

  spec early_code = curve.plain_code(layout, middle -% 1)
  spec late_code = curve.plain_code(layout, middle)
  claim early_code != late_code

  spec side = parting_bit(early_code, late_code)
  claim side < layout.key_bits

  spec mask = layout.axis_mask(layout.axis_at(side))
  spec at = plane_between(early_code, late_code)
  claim at & mask != 0 and at <= low_bits(layout.key_bits)
  claim (at & mask <= curve.plain_code(layout, key) & mask)
    == ((key >= middle) == (early_code < late_code))

  (bit, code) = (top_bit(span.first ^ span.last), curve.plain_code(layout, key))
  span_is_in_a_block(span, key)
  if bit >= layout.key_bits { bits.no_bit_above(middle, layout.key_bits, bit) }
  half_decides_side(curve, layout, key, middle, bit)
  axis_agrees_above(layout, code, late_code, side, layout.level_at(bit))
  side_is_an_order(code, early_code, late_code, mask, side)
  round_trip(curve, layout, middle - 1)
  round_trip(curve, layout, middle)
}

proof fn cut_parts_the_keys(curve: Curve, layout: Layout, area: Area, span: KeyRange) {
  require span.first < span.last, curve.is_span_of(layout, area, span)

  spec middle = middle_of(span)
  spec early_code = curve.plain_code(layout, middle - 1)
  spec late_code = curve.plain_code(layout, middle)
  claim early_code != late_code
    and parting_bit(early_code, late_code) < layout.key_bits
    and area.region.is_crossed_by(
      layout,
      layout.axis_at(parting_bit(early_code, late_code)),
      plane_between(early_code, late_code),
    )
  claim curve.are_halves(
    layout,
    area,
    middle,
    area.part(area.region.cut_between(layout, early_code, late_code).0),
    area.part(area.region.cut_between(layout, early_code, late_code).1),
  )

  plane_parts_the_span(curve, layout, span, span.first)
  plane_parts_the_span(curve, layout, span, span.last)
  halves = area.region.cut_between(layout, early_code, late_code)
  (early, late) = (area.part(halves.0), area.part(halves.1))
  prove every key: u64 {
    curve.is_inside(layout, early, key) == (curve.is_inside(layout, area, key) and key < middle)
      and curve.is_inside(layout, late, key)
        == (curve.is_inside(layout, area, key) and key >= middle)
  } by {
    if curve.is_inside(layout, area, key) { plane_parts_the_span(curve, layout, span, key) }
  }

  regions.corners_are_inside(early.region, layout, curve.plain_code(layout, span.first))
}

// How many of a span's keys are the area's.
internal spec fn Curve.count_inside(self, layout: Layout, area: Area, span: KeyRange) -> Int {
  range_list(span.first, span.last + 1).count(key => @is_inside(layout, area, key))
}

// A region has as many keys as the product of its widths. The proof trims the span to the region's
// end keys and halves it, down to single points.
internal proof fn volume_counts_keys(curve: Curve, layout: Layout, region: Region, span: KeyRange) {
  require region.is_valid(layout)
  require every key: u64 {
    if curve.is_inside(layout, Area { region }, key) { span.first <= key <= span.last }
  }

  decreases span.last - span.first
  claim region.volume(layout, layout.dimensions)
    == curve.count_inside(layout, Area { region }, span)

  (first, last) = (span.first, span.last)
  corner_keys_are_inside(curve, layout, region)
  if first == last {
    regions.one_point_has_volume_one(region, layout, layout.dimensions)
  } else if not curve.is_inside(layout, Area { region }, first) {
    volume_counts_keys(curve, layout, region, KeyRange { first: first + 1, last })
  } else if not curve.is_inside(layout, Area { region }, last) {
    volume_counts_keys(curve, layout, region, KeyRange { first, last: last - 1 })
  } else {
    middle = middle_of(span)
    cut_parts_the_keys(curve, layout, Area { region }, span)
    (early, late) = region.cut_between(
      layout,
      curve.plain_code(layout, middle - 1),
      curve.plain_code(layout, middle),
    )
    (early_span, late_span) =
      (KeyRange { first, last: middle - 1 }, KeyRange { first: middle, last })
    volume_counts_keys(curve, layout, early, early_span)
    volume_counts_keys(curve, layout, late, late_span)
    same_keys_same_count(curve, layout, Area { region: early }, Area { region }, early_span)
    same_keys_same_count(curve, layout, Area { region: late }, Area { region }, late_span)
  }
}

// An area has as many keys as its sides have points.
internal proof fn area_volume_counts_keys(
  curve: Curve,
  layout: Layout,
  area: Area,
  span: KeyRange,
) {
  require area.is_valid(layout)
  require every key: u64 {
    if curve.is_inside(layout, area, key) { span.first <= key <= span.last }
  }

  claim area.volume(layout) == curve.count_inside(layout, area, span)

  if area.hole is some(hole) {
    areas.sides_make_the_area(area, layout, hole)
    match hole.sides_of(layout, area.region) {
      (some(below), some(above)) => {
        (a, b) = (Area { region: below }, Area { region: above })
        counts_add_up(curve, layout, a, b, area, span)
        volume_counts_keys(curve, layout, below, span)
        volume_counts_keys(curve, layout, above, span)
      }
      (some(side), none) | (none, some(side)) => {
        prove every key: u64 {
          curve.is_inside(layout, Area { region: side }, key) == curve.is_inside(layout, area, key)
        }

        volume_counts_keys(curve, layout, side, span)
      }
      (none, none) => {}
    }
  } else {
    volume_counts_keys(curve, layout, area.region, span)
  }
}

proof fn counts_add_up(curve: Curve, layout: Layout, a: Area, b: Area, both: Area, span: KeyRange) {
  require every key: u64 {
    (in_a, in_b) = (curve.is_inside(layout, a, key), curve.is_inside(layout, b, key))
    curve.is_inside(layout, both, key) == (in_a or in_b) and not (in_a and in_b)
  }

  decreases span.last - span.first
  claim curve.count_inside(layout, both, span)
    == curve.count_inside(layout, a, span) + curve.count_inside(layout, b, span)

  if span.first < span.last {
    counts_add_up(curve, layout, a, b, both, KeyRange { first: span.first, last: span.last - 1 })
  }
}

proof fn corner_keys_are_inside(curve: Curve, layout: Layout, region: Region) {
  require region.is_valid(layout)

  spec low = curve.plain_key(layout, region.low)
  spec high = curve.plain_key(layout, region.high)
  claim curve.is_inside(layout, Area { region }, low)
    and curve.is_inside(layout, Area { region }, high)
  claim (low == high) == (region.low == region.high)

  round_trip(curve, layout, region.low)
  round_trip(curve, layout, region.high)
}

proof fn same_keys_same_count(curve: Curve, layout: Layout, a: Area, b: Area, span: KeyRange) {
  require every key in span.first..=span.last {
    curve.is_inside(layout, a, key) == curve.is_inside(layout, b, key)
  }

  claim curve.count_inside(layout, a, span) == curve.count_inside(layout, b, span)
}
