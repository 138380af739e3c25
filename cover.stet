// Covers a region with a limited number of key ranges.
//
// The region starts as one piece, which spans the keys from its first to its last. The piece whose
// span has the most outside keys is cut in two, where the curve leaves one half for the other, and
// that may show a gap between the halves' spans. In the end, only the widest gaps are kept.
//
// A cut makes two pieces, and not one for each of a cell's 2^dimensions children, so many
// dimensions cost no more than a few.

part proofs/cover

import ./curves { Curve }
import ./morton { Layout, low_bits }
import ./ranges { KeyRange }
import ./regions { Region }

// The widest gaps aren't always the first to be found, so the search looks for more than it keeps.
// Seeking more than this took longer, and shortened scans by only a percent or so.
fn gaps_to_seek(limit: Int) -> i128 { 2 * i128(limit) + 4 }

// `waste` counts the keys of the span that aren't the region's.
type Piece { region: Region, span: KeyRange, waste: u64 }

fn Piece.new(layout: Layout, region: Region, span: KeyRange) -> Piece {
  spec waste = span.last - span.first + 1 - region.volume(layout, layout.dimensions)

  proved require region.is_valid(layout) and waste >= 0
  claim result.region == region and result.span == span
  claim result.waste == waste and waste <= span.last - span.first
  claim never panics

  Piece { region, span, waste: u64(i128(span.last) - span.first + 1 - region.point_count(layout)) }
}

// The piece has just those keys of the whole region that are in its span, which is no longer than
// it needs to be.
spec fn Piece.is_part_of(self, curve: Curve, layout: Layout, whole: Region) -> Bool {
  opaque

  curve.is_span_of(layout, @region, @span)
    and @waste <= @span.last - @span.first
    and @waste == @span.last - @span.first + 1 - curve.count_inside(layout, @region, @span)
    and every key: u64 {
      if @span.first <= key <= @span.last {
        curve.is_inside(layout, @region, key) == curve.is_inside(layout, whole, key)
      }
    }
}

// The halves are on each side of the piece's middle, and what's left between them is a gap.
spec fn Piece.is_cut_into(
  self,
  early: Piece,
  late: Piece,
  curve: Curve,
  layout: Layout,
  whole: Region,
) -> Bool {
  opaque

  early.is_part_of(curve, layout, whole)
    and late.is_part_of(curve, layout, whole)
    and early.span.first == @span.first
    and late.span.last == @span.last
    and @span.first < @span.last
    and early.span.last < curves.middle_of(@span) <= late.span.first
    and every key: u64 {
      if early.span.last < key < late.span.first { not curve.is_inside(layout, whole, key) }
    }
}

// The pieces are parts of the whole region, and together have all of its keys.
spec fn make_up(pieces: [Piece], curve: Curve, layout: Layout, whole: Region) -> Bool {
  opaque

  (every piece in pieces { piece.is_part_of(curve, layout, whole) }) and every key: u64 {
    if curve.is_inside(layout, whole, key) {
      any piece in pieces { piece.span.first <= key <= piece.span.last }
    }
  }
}

fn wastes_more(a: Piece, b: Piece) -> Bool { a.waste > b.waste }

// Cuts a piece at the highest bit in which its keys differ. Returns the halves in the curve's
// order.
fn Piece.halves(self, curve: Curve, layout: Layout) -> (Piece, Piece) {
  require @span.first < @span.last
  proved require curve.is_span_of(layout, @region, @span)
  claim every whole: Region {
    if @is_part_of(curve, layout, whole) { @is_cut_into(result.0, result.1, curve, layout, whole) }
  }

  claim never panics
  claim terminates
  claim Curve.end_key.calls.size <= 2 and Curve.code_of.calls.size <= 2

  (early, late) = curve.halve(layout, @region, @span)
  before = KeyRange { first: @span.first, last: curve.end_key(layout, early, :last) }
  after = KeyRange { first: curve.end_key(layout, late, :first), last: @span.last }
  proof curves.volume_counts_keys(curve, layout, early, before)
  proof curves.volume_counts_keys(curve, layout, late, after)
  (Piece.new(layout, early, before), Piece.new(layout, late, after))
}

// How many unbroken runs a region's keys make, which is how many exact ranges it has.
internal spec fn run_count(curve: Curve, layout: Layout, region: Region) -> Int {
  opaque

  run_ends(curve, layout, region, 0, 1 << 64)
}

internal fn cover(curve: Curve, layout: Layout, region: Region, limit: Int) -> List<KeyRange> {
  require limit >= 1
  proved require region.is_valid(layout)
  claim ranges.are_apart(result) and result.size <= limit
  claim every key: u64 {
    if curve.is_inside(layout, region, key) { ranges.covers(result, key) }
  }

  claim every range in result {
    curve.is_inside(layout, region, range.first) and curve.is_inside(layout, region, range.last)
  }

  claim if run_count(curve, layout, region) <= limit {
    every key: u64 {
      ranges.covers(result, key) == curve.is_inside(layout, region, key)
    }
  }

  claim never panics

  // The work depends on the limit and the key's size, and not on the region's. A limit that's more
  // than the region needs costs nothing.
  spec most_cuts = (min(limit, run_count(curve, layout, region)) - 1) * layout.key_bits
  claim terminates
  claim Piece.halves.calls.size <= most_cuts
  claim if succeeds {
    Curve.end_key.calls.size <= 2 * most_cuts + 2 and Curve.code_of.calls.size <= 2 * most_cuts
  }

  claim ranges.merge.calls.size <= 1
  claim before ranges.merge(spans, _) { spans.size <= most_cuts + 1 }

  pieces = split(curve, layout, region, limit)
  proof if run_count(curve, layout, region) <= limit {
    spans_are_exact(pieces, curve, layout, region)
  }

  ranges.merge(pieces.map(piece => piece.span), limit)
}

// Cuts a region into pieces, until they have no waste or the limit leaves no use for more.
fn split(curve: Curve, layout: Layout, region: Region, limit: Int) -> List<Piece> {
  spec gaps = run_count(curve, layout, region) - 1
  spec most_cuts = min(limit - 1, gaps) * layout.key_bits

  require limit >= 1
  proved require region.is_valid(layout)
  claim make_up(result, curve, layout, region)
  claim if gaps < limit {
    every piece in result { piece.waste == 0 }
  }

  claim never panics
  claim terminates
  claim Piece.halves.calls.size <= most_cuts and result.size <= most_cuts + 1
  claim if succeeds {
    Curve.end_key.calls.size <= 2 * most_cuts + 2 and Curve.code_of.calls.size <= 2 * most_cuts
  }

  (first, last) = (curve.end_key(layout, region, :first), curve.end_key(layout, region, :last))
  span = KeyRange { first, last }
  proof curves.volume_counts_keys(curve, layout, region, span)
  whole = Piece.new(layout, region, span)
  proof first_piece_has_every_gap(whole, curve, layout)
  prove whole.is_part_of(curve, layout, region)
  var pieces = Heap<Piece>()
  pieces.push(whole, wastes_more)
  prove pieces.items() == [whole]

  // A piece with waste has a gap in it, and no gap is more than `key_bits` cuts deep. So if the
  // limit allows the exact ranges, there are enough cuts to find them all.
  var cuts_left = i128(limit - 1) * layout.key_bits
  var gaps_left = gaps_to_seek(limit)
  while cuts_left > 0 and gaps_left > 0 and pieces.peek() is some(worst) and worst.waste > 0 {
    spec cuts = pieces.size - 1
    spec gaps_found = gaps_to_seek(limit) - gaps_left

    invariant make_up(pieces.items(), curve, layout, region)
      and is_heap(pieces.items(), wastes_more)
    invariant gaps_found + gaps_in(pieces.items(), curve, layout, region) == gaps
    invariant cuts + cuts_to_finish(pieces.items(), curve, layout, region) <= gaps * layout.key_bits
    invariant cuts >= 0
      and cuts == Piece.halves.calls.size
      and cuts + cuts_left == (limit - 1) * layout.key_bits
    invariant Curve.end_key.calls.size <= 2 * cuts + 2 and Curve.code_of.calls.size <= 2 * cuts

    spec before = pieces.items()
    proof worst_can_be_cut(before, curve, layout, region)
    (early, late) = worst.halves(curve, layout)
    pieces.replace_first(early, wastes_more)
    spec between = pieces.items()
    pieces.push(late, wastes_more)
    proof halves_replace_the_worst(
      before,
      between,
      pieces.items(),
      early,
      late,
      curve,
      layout,
      region,
    )
    cuts_left -= 1
    if late.span.first - early.span.last > 1 { gaps_left -= 1 }
  }

  proof if gaps < limit { no_waste_is_left(pieces.items(), curve, layout, region) }
  pieces.into_list()
}
