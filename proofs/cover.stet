// Why the search finds every gap if the limit allows, and makes few cuts for each.
//
// A cut is only made in a piece that has a gap, and it leaves each of that piece's gaps either
// found or in a half whose keys differ in fewer bits. So each gap accounts for at most `key_bits`
// cuts.

part of cover

import ./bits { agree_above, below, top_bit }

// How many runs of the area's keys end at a key from `from` up to, but not including, `to`.
spec fn run_ends(curve: Curve, layout: Layout, area: Area, from: Int, to: Int) -> Int {
  range_list(from, to)
    .count(key => curve.is_inside(layout, area, key) and not curve.is_inside(layout, area, key + 1))
}

// The gaps in a piece's span, which are still to be found.
spec fn Piece.gaps(self, curve: Curve, layout: Layout, whole: Area) -> Int {
  opaque

  claim result >= 0

  run_ends(curve, layout, whole, @span.first, @span.last)
}

// The most cuts that it could take to reach one of them.
spec fn Piece.depth(self) -> Int { (@span.first ^ @span.last).bit_width() }

// The most cuts that it could take to find them all.
spec fn Piece.cuts_to_go(self, curve: Curve, layout: Layout, whole: Area) -> Int {
  opaque

  claim result >= 0

  @gaps(curve, layout, whole) * @depth()
}

spec fn gaps_in(pieces: [Piece], curve: Curve, layout: Layout, whole: Area) -> Int {
  opaque

  claim result >= 0

  pieces.sum(piece => piece.gaps(curve, layout, whole))
}

spec fn cuts_to_finish(pieces: [Piece], curve: Curve, layout: Layout, whole: Area) -> Int {
  opaque

  claim result >= 0

  pieces.sum(piece => piece.cuts_to_go(curve, layout, whole))
}

// Keys that start inside the area stay inside it until a run ends.
proof fn no_end_no_gap(curve: Curve, layout: Layout, area: Area, first: Int, last: Int) {
  require first <= last, curve.is_inside(layout, area, first)
  decreases last - first
  claim (run_ends(curve, layout, area, first, last) == 0)
    == every key in first..=last { curve.is_inside(layout, area, key) }

  if first < last { no_end_no_gap(curve, layout, area, first, last - 1) }
}

proof fn waste_means_a_gap(piece: Piece, curve: Curve, layout: Layout, whole: Area) {
  require piece.is_part_of(curve, layout, whole)
  claim (piece.waste > 0) == (piece.gaps(curve, layout, whole) > 0)
  claim (piece.waste > 0) == (piece.cuts_to_go(curve, layout, whole) > 0)
  claim if piece.waste == 0 {
    every key in piece.span.first..=piece.span.last { curve.is_inside(layout, whole, key) }
  }

  no_end_no_gap(curve, layout, whole, piece.span.first, piece.span.last)
  full_count_means_all(curve, layout, whole.part(piece.region), piece.span)
  prove if piece.waste > 0 { piece.depth() > 0 }
}

proof fn full_count_means_all(curve: Curve, layout: Layout, area: Area, span: KeyRange) {
  decreases span.last - span.first
  claim (curve.count_inside(layout, area, span) == span.last - span.first + 1)
    == every key in span.first..=span.last { curve.is_inside(layout, area, key) }

  if span.first < span.last {
    full_count_means_all(curve, layout, area, KeyRange { first: span.first, last: span.last - 1 })
  }
}

// The first piece has all of the area's gaps.
proof fn first_piece_has_every_gap(piece: Piece, curve: Curve, layout: Layout, area: Area) {
  require curve.is_span_of(layout, area, piece.span)

  spec gaps = runs_in_area(curve, layout, area) - 1
  claim gaps_in([piece], curve, layout, area) == gaps
  claim cuts_to_finish([piece], curve, layout, area) <= gaps * layout.key_bits

  (first, last) = (piece.span.first, piece.span.last)
  no_keys_no_ends(curve, layout, area, last + 1, 1 << 64)
  prove not curve.is_inside(layout, area, last + 1)
  ends_add_up(curve, layout, area, 0, first, last, last + 1, 1 << 64)
  depth_fits(first, last, layout.key_bits)
  prove piece.gaps(curve, layout, area) == gaps
}

proof fn depth_fits(first: u64, last: u64, key_bits: morton.Width) {
  require first <= last <= low_bits(key_bits)
  claim (first ^ last).bit_width() <= key_bits by bits
}

proof fn no_keys_no_ends(curve: Curve, layout: Layout, area: Area, from: Int, to: Int) {
  require every key in from..to { not curve.is_inside(layout, area, key) }
  claim run_ends(curve, layout, area, from, to) == 0
}

proof fn ends_add_up(
  curve: Curve,
  layout: Layout,
  area: Area,
  a: Int,
  b: Int,
  c: Int,
  d: Int,
  e: Int,
) {
  require a <= b <= c <= d <= e
  claim run_ends(curve, layout, area, a, e)
    == run_ends(curve, layout, area, a, b)
      + run_ends(curve, layout, area, b, c)
      + run_ends(curve, layout, area, c, d)
      + run_ends(curve, layout, area, d, e)
}

proof fn halves_are_shallower(first: u64, early_last: u64, late_first: u64, last: u64, bit: Size) {
  require first < last, bit == top_bit(first ^ last)
  require first <= early_last < (last >> bit <<% bit) <= late_first <= last
  claim (first ^ early_last).bit_width() <= bit and (late_first ^ last).bit_width() <= bit

  middle = last >> bit <<% bit
  curves.between_is_in_the_block(first, last, first, bit)
  curves.between_is_in_the_block(first, last, early_last, bit)
  curves.between_is_in_the_block(first, last, late_first, bit)
  curves.between_is_in_the_block(first, last, last, bit)
  same_half_same_top(first, early_last, middle, bit)
}

proof fn same_half_same_top(a: u64, b: u64, middle: u64, bit: Size) {
  require bit < 64,
    agree_above(a, middle, bit),
    agree_above(b, middle, bit),
    has_bit(a, bit) == has_bit(b, bit)
  claim (a ^ b).bit_width() <= bit

  prove a ^ b <= below(bit) by bits
}

proof fn a_cut_makes_progress(
  piece: Piece,
  early: Piece,
  late: Piece,
  curve: Curve,
  layout: Layout,
  whole: Area,
) {
  require piece.is_part_of(curve, layout, whole), piece.waste > 0
  require piece.is_cut_into(early, late, curve, layout, whole)

  spec found = if late.span.first - early.span.last > 1 { 1 } else { 0 }
  claim early.gaps(curve, layout, whole) + found + late.gaps(curve, layout, whole)
    == piece.gaps(curve, layout, whole)
  claim early.cuts_to_go(curve, layout, whole) + late.cuts_to_go(curve, layout, whole)
    < piece.cuts_to_go(curve, layout, whole)

  (first, early_last, late_first, last) =
    (piece.span.first, early.span.last, late.span.first, piece.span.last)
  waste_means_a_gap(piece, curve, layout, whole)
  no_keys_no_ends(curve, layout, whole, early_last + 1, late_first)
  prove curve.is_inside(layout, whole, early_last) and curve.is_inside(layout, whole, late_first)
  prove run_ends(curve, layout, whole, early_last, early_last + 1) == found
  ends_add_up(curve, layout, whole, first, early_last, early_last + 1, late_first, last)
  halves_are_shallower(first, early_last, late_first, last, top_bit(first ^ last))
  shallower_is_less(
    early.gaps(curve, layout, whole),
    early.depth(),
    late.gaps(curve, layout, whole),
    late.depth(),
    piece.gaps(curve, layout, whole),
    piece.depth(),
  )
}

proof fn shallower_is_less(a: Int, a_depth: Int, b: Int, b_depth: Int, gaps: Int, depth: Int) {
  require a >= 0, b >= 0, a + b <= gaps, gaps > 0, 0 <= a_depth < depth, 0 <= b_depth < depth
  claim a * a_depth + b * b_depth < gaps * depth
}

proof fn worst_can_be_cut(pieces: [Piece], curve: Curve, layout: Layout, whole: Area) {
  require make_up(pieces, curve, layout, whole), pieces.size > 0, pieces[0].waste > 0

  spec worst = pieces[0]
  claim worst.is_part_of(curve, layout, whole)
    and curve.is_span_of(layout, whole.part(worst.region), worst.span)
  claim worst.span.first < worst.span.last and cuts_to_finish(pieces, curve, layout, whole) > 0

  waste_means_a_gap(worst, curve, layout, whole)
}

// In `heap_between` one half has replaced the worst piece, and `heap_after` has the other too.
proof fn halves_replace_the_worst(
  heap_before: [Piece],
  heap_between: [Piece],
  heap_after: [Piece],
  early: Piece,
  late: Piece,
  curve: Curve,
  layout: Layout,
  whole: Area,
) {
  require make_up(heap_before, curve, layout, whole), heap_before.size > 0, heap_before[0].waste > 0
  require heap_before[0].is_cut_into(early, late, curve, layout, whole)
  require is_permutation(heap_between, heap_before.with_item_at(0, early)),
    is_permutation(heap_after, heap_between + [late])

  spec found = if late.span.first - early.span.last > 1 { 1 } else { 0 }
  claim make_up(heap_after, curve, layout, whole) and early.span.last < late.span.first
  claim gaps_in(heap_after, curve, layout, whole) + found
    == gaps_in(heap_before, curve, layout, whole)
  claim cuts_to_finish(heap_after, curve, layout, whole)
    < cuts_to_finish(heap_before, curve, layout, whole)

  a_cut_makes_progress(heap_before[0], early, late, curve, layout, whole)
}

// Pieces with no waste have just the area's keys.
proof fn spans_are_exact(pieces: [Piece], curve: Curve, layout: Layout, whole: Area) {
  require make_up(pieces, curve, layout, whole), every piece in pieces { piece.waste == 0 }

  spec spans = pieces.map(piece => piece.span)
  claim every key: u64 {
    ranges.covers(spans, key) == curve.is_inside(layout, whole, key)
  }

  claim ranges.runs_in_ranges(spans) == runs_in_area(curve, layout, whole)

  prove every piece in pieces {
    every key in piece.span.first..=piece.span.last { curve.is_inside(layout, whole, key) }
  } by {
    waste_means_a_gap(piece, curve, layout, whole)
  }

  prove every key in 0..=1 << 64 {
    ranges.covers(spans, key) == curve.is_inside(layout, whole, key)
  }
}

// The search can stop when the worst piece has no waste, or when no cuts are left to make.
proof fn no_waste_is_left(pieces: [Piece], curve: Curve, layout: Layout, whole: Area) {
  require is_heap(pieces, wastes_more), make_up(pieces, curve, layout, whole), pieces.size > 0
  require pieces[0].waste == 0 or cuts_to_finish(pieces, curve, layout, whole) == 0
  claim every piece in pieces { piece.waste == 0 } by {
    waste_means_a_gap(piece, curve, layout, whole)
  }

  // No piece wastes more than the first.
  heap_root_is_minimum(pieces, wastes_more)
}
