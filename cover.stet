// Covers an area with a limited number of key ranges.
//
// The area starts as one piece, which spans the keys from its first to its last. The piece whose
// span has the most outside keys is cut in two, where the curve leaves one half for the other, and
// that may show a gap between the halves' spans. In the end, only the widest gaps are kept.
//
// A cut makes two pieces, and not one for each of a cell's 2^dimensions children, so many
// dimensions cost no more than a few.
//
// A piece keeps both sides of a hole until a cut parts them. Their keys can interleave and touch,
// so a search of each side by itself would spend its cuts on gaps that the other fills.

part proofs/cover

import ./areas { Area }
import ./curves { Curve }
import ./evidence { PieceEvidence, RoomEvidence, SpanEvidence }
import ./morton { Layout, low_bits }
import ./ranges { KeyRange }
import ./regions { Region }

// The widest gaps aren't always the first to be found, so the search looks for more than it keeps.
// Seeking more than this took longer, and shortened scans by only a percent or so.
fn gaps_to_seek(limit: Int) -> i128 { 2 * i128(limit) + 4 }

// What the whole area has of a region. `waste` counts the span's other keys.
internal type Piece { region: Region, span: KeyRange, waste: u64 }

inline fn Piece.new(
  layout: Layout,
  area: Area,
  span: KeyRange,
  evidence: ProofOnly<RoomEvidence?>,
) -> Piece {
  spec waste = span.last - span.first + 1 - area.volume(layout)

  proved require evidence is some(e) and (e.layout, e.area, e.span) == (layout, area, span)
  claim result.region == area.region and result.span == span
  claim result.waste == waste and waste <= span.last - span.first
  claim never panics

  Piece {
    region: area.region,
    span,
    waste: u64(i128(span.last) - span.first + 1 - area.point_count(layout)),
  }
}

// The piece has just those keys of the whole area that are in its span, which is no longer than
// it needs to be.
internal spec fn Piece.is_part_of(self, curve: Curve, layout: Layout, whole: Area) -> Bool {
  opaque

  curve.is_span_of(layout, whole.part(@region), @span)
    and @waste <= @span.last - @span.first
    and @waste
      == @span.last - @span.first + 1 - curve.count_inside(layout, whole.part(@region), @span)
    and every key: u64 {
      if @span.first <= key <= @span.last {
        curve.is_inside(layout, whole.part(@region), key) == curve.is_inside(layout, whole, key)
      }
    }
}

// The halves are on each side of the piece's middle, and what's left between them is a gap.
spec fn Piece.is_cut_into(
  self,
  early: Piece,
  late: Piece,
  curve: Curve,
  layout: Layout,
  whole: Area,
) -> Bool {
  opaque

  early.is_part_of(curve, layout, whole)
    and late.is_part_of(curve, layout, whole)
    and early.span.first == @span.first
    and late.span.last == @span.last
    and @span.first < @span.last
    and early.span.last < curves.middle_of(@span) <= late.span.first
    and every key: u64 {
      if early.span.last < key < late.span.first { not curve.is_inside(layout, whole, key) }
    }
}

// The pieces are parts of the whole area, and together have all of its keys.
spec fn make_up(pieces: [Piece], curve: Curve, layout: Layout, whole: Area) -> Bool {
  opaque

  (every piece in pieces { piece.is_part_of(curve, layout, whole) }) and every key: u64 {
    if curve.is_inside(layout, whole, key) {
      any piece in pieces { piece.span.first <= key <= piece.span.last }
    }
  }
}

fn wastes_more(a: Piece, b: Piece) -> Bool { a.waste > b.waste }

// Cuts a piece at the highest bit in which its keys differ. Returns the halves in the curve's
// order.
fn Piece.halves(
  self,
  curve: Curve,
  layout: Layout,
  whole: Area,
  evidence: ProofOnly<PieceEvidence?>,
) -> (Piece, Piece) {
  require @span.first < @span.last
  proved require evidence is some(e)
    and (e.piece, e.curve, e.layout, e.whole) == (self, curve, layout, whole)
  claim @is_cut_into(result.0, result.1, curve, layout, whole)
  claim never panics
  claim terminates
  claim Curve.end_key.calls.size <= 2 * whole.most_sides() and Curve.code_of.calls.size <= 2

  area = whole.part(@region)
  (early, late) =
    curve.halve(layout, area, @span, proof_only(SpanEvidence(curve, layout, area, @span)))
  early_span = KeyRange { first: @span.first, last: curve.area_end_key(layout, early, :last) }
  late_span = KeyRange { first: curve.area_end_key(layout, late, :first), last: @span.last }
  proof curves.area_volume_counts_keys(curve, layout, early, early_span)
  proof curves.area_volume_counts_keys(curve, layout, late, late_span)
  (
    Piece.new(layout, early, early_span, proof_only(RoomEvidence(layout, early, early_span))),
    Piece.new(layout, late, late_span, proof_only(RoomEvidence(layout, late, late_span))),
  )
}

// How many unbroken runs an area's keys make, which is how many exact ranges it has.
internal spec fn runs_in_area(curve: Curve, layout: Layout, area: Area) -> Int {
  opaque

  run_ends(curve, layout, area, 0, 1 << 64)
}

internal fn cover(curve: Curve, layout: Layout, area: Area, limit: Int) -> List<KeyRange> {
  require limit >= 1
  proved require area.is_valid(layout)
  claim ranges.are_apart(result) and result.size <= limit
  claim every key: u64 {
    if curve.is_inside(layout, area, key) { ranges.covers(result, key) }
  }

  claim every range in result {
    curve.is_inside(layout, area, range.first) and curve.is_inside(layout, area, range.last)
  }

  claim if runs_in_area(curve, layout, area) <= limit {
    every key: u64 {
      ranges.covers(result, key) == curve.is_inside(layout, area, key)
    }
  }

  claim never panics

  // The work depends on the limit and the key's size, and not on the area's. A limit that's more
  // than the area needs costs nothing.
  spec most_cuts = (min(limit, runs_in_area(curve, layout, area)) - 1) * layout.key_bits
  claim terminates
  claim Piece.halves.calls.size <= most_cuts
  claim if succeeds {
    Curve.end_key.calls.size <= (2 * most_cuts + 2) * area.most_sides()
      and Curve.code_of.calls.size <= 2 * most_cuts
  }

  claim ranges.merge.calls.size <= 1
  claim before ranges.merge(spans, _) { spans.size <= most_cuts + 1 }

  pieces = split(curve, layout, area, limit)
  proof if runs_in_area(curve, layout, area) <= limit {
    spans_are_exact(pieces, curve, layout, area)
  }

  ranges.merge(pieces.map(piece => piece.span), limit)
}

// Cuts the whole area into pieces, until they have no waste or the limit leaves no use for more.
fn split(curve: Curve, layout: Layout, whole: Area, limit: Int) -> List<Piece> {
  spec gaps = runs_in_area(curve, layout, whole) - 1
  spec most_cuts = min(limit - 1, gaps) * layout.key_bits

  require limit >= 1
  proved require whole.is_valid(layout)
  claim make_up(result, curve, layout, whole)
  claim if gaps < limit {
    every piece in result { piece.waste == 0 }
  }

  claim never panics
  claim terminates
  claim Piece.halves.calls.size <= most_cuts and result.size <= most_cuts + 1
  claim if succeeds {
    Curve.end_key.calls.size <= (2 * most_cuts + 2) * whole.most_sides()
      and Curve.code_of.calls.size <= 2 * most_cuts
  }

  first = curve.area_end_key(layout, whole, :first)
  last = curve.area_end_key(layout, whole, :last)
  span = KeyRange { first, last }
  proof curves.area_volume_counts_keys(curve, layout, whole, span)
  first_piece = Piece.new(layout, whole, span, proof_only(RoomEvidence(layout, whole, span)))
  proof first_piece_has_every_gap(first_piece, curve, layout, whole)
  prove first_piece.is_part_of(curve, layout, whole)
  var pieces = Heap<Piece>()
  pieces.push(first_piece, wastes_more)
  prove pieces.items() == [first_piece]

  // A piece with waste has a gap in it, and no gap is more than `key_bits` cuts deep. So if the
  // limit allows the exact ranges, there are enough cuts to find them all.
  var cuts_left = i128(limit - 1) * layout.key_bits
  var gaps_left = gaps_to_seek(limit)
  while cuts_left > 0 and gaps_left > 0 and pieces.peek() is some(worst) and worst.waste > 0 {
    spec cuts = pieces.size - 1
    spec gaps_found = gaps_to_seek(limit) - gaps_left

    invariant make_up(pieces.items(), curve, layout, whole) and is_heap(pieces.items(), wastes_more)
    invariant gaps_found + gaps_in(pieces.items(), curve, layout, whole) == gaps
    invariant cuts + cuts_to_finish(pieces.items(), curve, layout, whole) <= gaps * layout.key_bits
    invariant cuts >= 0
      and cuts == Piece.halves.calls.size
      and cuts + cuts_left == (limit - 1) * layout.key_bits
    invariant Curve.end_key.calls.size <= (2 * cuts + 2) * whole.most_sides()
      and Curve.code_of.calls.size <= 2 * cuts

    spec heap_before = pieces.items()
    proof worst_can_be_cut(heap_before, curve, layout, whole)
    (early, late) =
      worst.halves(curve, layout, whole, proof_only(PieceEvidence(worst, curve, layout, whole)))
    pieces.replace_first(early, wastes_more)
    spec heap_between = pieces.items()
    pieces.push(late, wastes_more)
    proof halves_replace_the_worst(
      heap_before,
      heap_between,
      pieces.items(),
      early,
      late,
      curve,
      layout,
      whole,
    )
    cuts_left -= 1
    if late.span.first - early.span.last > 1 { gaps_left -= 1 }
  }

  proof if gaps < limit { no_waste_is_left(pieces.items(), curve, layout, whole) }
  pieces.into_list()
}
