// Covers a region with a limited number of key ranges.
//
// The region starts as one piece, which spans the keys from its first to its last. The piece whose
// span has the most outside keys is cut in two, where the curve leaves one half for the other, and
// that may show a gap between the halves' spans. In the end, only the widest gaps are kept.
//
// A cut makes two pieces, and not one for each of a cell's 2^dimensions children, so many
// dimensions cost no more than a few.

part proofs/cover

import ./curves { Curve }
import ./morton { Layout, low_bits }
import ./ranges { KeyRange }
import ./regions { Region }

// The widest gaps aren't always the first to be found, so the search looks for more than it keeps.
// Seeking more than this took longer, and shortened scans by only a percent or so.
fn gaps_to_seek(limit: Int) -> i128 { 2 * i128(limit) + 4 }

// `waste` counts the keys of the span that aren't the region's.
type Piece { region: Region, span: KeyRange, waste: u64 }

fn Piece.new(layout: Layout, region: Region, span: KeyRange) -> Piece {
  spec waste = span.last - span.first + 1 - region.volume(layout, layout.dimensions)

  proved require region.is_valid(layout) and waste >= 0
  claim result.region == region and result.span == span
  claim result.waste == waste and waste <= span.last - span.first
  claim never panics

  Piece { region, span, waste: u64(i128(span.last) - span.first + 1 - region.point_count(layout)) }
}

// The piece has just those keys of the whole region that are in its span, which is no longer than
// it needs to be.
spec fn Piece.is_part_of(self, curve: Curve, layout: Layout, whole: Region) -> Bool {
  curve.is_span_of(layout, @region, @span)
    and @waste <= @span.last - @span.first
    and @waste == @span.last - @span.first + 1 - curve.count_inside(layout, @region, @span)
    and every key: u64 {
      if @span.first <= key <= @span.last {
        curve.is_inside(layout, @region, key) == curve.is_inside(layout, whole, key)
      }
    }
}

fn wastes_more(a: Piece, b: Piece) -> Bool { a.waste > b.waste }

// Cuts a piece at the highest bit in which its keys differ. Returns the halves in the curve's
// order.
fn Piece.halves(self, curve: Curve, layout: Layout) -> (Piece, Piece) {
  require @span.first < @span.last
  proved require curve.is_span_of(layout, @region, @span)
  claim result.0.span.first == @span.first and result.1.span.last == @span.last
  claim result.0.span.last < curves.middle_of(@span) <= result.1.span.first
  claim every key: u64 {
    if result.0.span.last < key < result.1.span.first { not curve.is_inside(layout, @region, key) }
  }

  claim every whole: Region {
    if @is_part_of(curve, layout, whole) {
      result.0.is_part_of(curve, layout, whole) and result.1.is_part_of(curve, layout, whole)
    }
  }

  claim never panics

  (early, late) = curve.halve(layout, @region, @span)
  prove curve.is_inside(layout, early, @span.first) and curve.is_inside(layout, late, @span.last)
  before = KeyRange { first: @span.first, last: curve.end_key(layout, early, :last) }
  after = KeyRange { first: curve.end_key(layout, late, :first), last: @span.last }
  proof curves.volume_counts_keys(curve, layout, early, before)
  proof curves.volume_counts_keys(curve, layout, late, after)
  (Piece.new(layout, early, before), Piece.new(layout, late, after))
}

// How many unbroken runs a region's keys make, which is how many exact ranges it has.
internal spec fn run_count(curve: Curve, layout: Layout, region: Region) -> Int {
  run_ends(curve, layout, region, 0, 1 << 64)
}

internal fn cover(curve: Curve, layout: Layout, region: Region, limit: Int) -> List<KeyRange> {
  require limit >= 1
  proved require region.is_valid(layout)
  claim ranges.are_apart(result) and result.size <= limit
  claim every key: u64 {
    if curve.is_inside(layout, region, key) { ranges.covers(result, key) }
  }

  claim every range in result {
    curve.is_inside(layout, region, range.first) and curve.is_inside(layout, region, range.last)
  }

  claim if run_count(curve, layout, region) <= limit {
    every key: u64 {
      ranges.covers(result, key) == curve.is_inside(layout, region, key)
    }
  }

  claim never panics

  // The work depends on the limit and the key's size, and not on the region.
  claim terminates
  claim Piece.halves.calls.size <= (limit - 1) * layout.key_bits
  claim Piece.halves.calls.size <= (run_count(curve, layout, region) - 1) * layout.key_bits

  (first, last) = (curve.end_key(layout, region, :first), curve.end_key(layout, region, :last))
  span = KeyRange { first, last }
  proof curves.volume_counts_keys(curve, layout, region, span)
  var pieces = Heap<Piece>()
  pieces.push(Piece.new(layout, region, span), wastes_more)
  proof first_piece_has_every_gap(pieces.items()[0], curve, layout)

  // A piece with waste has a gap in it, and no gap is more than `key_bits` cuts deep. So if the
  // limit allows the exact ranges, there are enough cuts to find them all.
  var cuts_left = i128(limit - 1) * layout.key_bits
  var gaps_left = gaps_to_seek(limit)
  while cuts_left > 0 and gaps_left > 0 and pieces.peek() is some(worst) and worst.waste > 0 {
    spec gaps = run_count(curve, layout, region) - 1
    spec cuts = (limit - 1) * layout.key_bits - cuts_left

    invariant is_heap(pieces.items(), wastes_more) and cuts == Piece.halves.calls.size
    invariant gaps_to_seek(limit)
        - gaps_left
        + pieces.items().sum(piece => piece.gaps(curve, layout, region))
      == gaps
    invariant cuts + pieces.items().sum(piece => piece.cuts_to_go(curve, layout, region))
      <= gaps * layout.key_bits
    invariant every piece in pieces.items() { piece.is_part_of(curve, layout, region) }
    invariant every key: u64 {
      if curve.is_inside(layout, region, key) {
        any piece in pieces.items() { piece.span.first <= key <= piece.span.last }
      }
    }

    proof waste_means_a_gap(worst, curve, layout, region)
    prove cuts < gaps * layout.key_bits
    (early, late) = worst.halves(curve, layout)
    proof a_cut_makes_progress(worst, early, late, curve, layout, region)
    pieces.replace_first(early, wastes_more)
    pieces.push(late, wastes_more)
    cuts_left -= 1
    if late.span.first - early.span.last > 1 { gaps_left -= 1 }
  }

  proof if run_count(curve, layout, region) <= limit {
    no_waste_is_left(pieces.items(), curve, layout, region)
    spans_are_exact(pieces.items(), curve, layout, region)
  }

  ranges.merge(pieces.unordered().map(piece => piece.span), limit)
}
