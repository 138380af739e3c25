// Covers a region with a limited number of key ranges.
//
// The region starts as one piece, which spans the keys from its first to its last. The piece whose
// span has the most outside keys is cut in two, where the curve leaves one half for the other, and
// that may show a gap between the halves' spans. In the end, only the widest gaps are kept.
//
// A cut makes two pieces, and not one for each of a cell's 2^dimensions children, so many
// dimensions cost no more than a few.

import ./curves { Curve }
import ./morton { Layout, low_bits }
import ./ranges { KeyRange }
import ./regions { Region }

// The widest gaps aren't always the first to be found, so the search looks for more than it keeps.
// Seeking more than this took longer, and shortened scans by only a percent or so.
fn gaps_to_seek(limit: Int) -> i128 { 2 * i128(limit) + 4 }

// `waste` counts the keys of the span that aren't the region's.
type Piece { region: Region, span: KeyRange, waste: u64 }

fn Piece.new(layout: Layout, region: Region, first: u64, last: u64) -> Piece {
  claim result.region == region and result.span.first == first and result.span.last == last

  waste = u64(i128(last) - first + 1 - region.point_count(layout))
  Piece { region, span: KeyRange { first, last }, waste }
}

// The piece has this point, and its span has the point's key.
spec fn Piece.holds(self, curve: Curve, layout: Layout, code: u64) -> Bool {
  @region.has(layout, code)
    and @span.first <= curve.plain_key(layout, code) <= @span.last <= low_bits(layout.key_bits)
}

fn wastes_more(a: Piece, b: Piece) -> Bool { a.waste > b.waste }

// Cuts a piece at the highest bit in which its keys differ. Returns the halves in the curve's
// order.
fn Piece.halves(self, curve: Curve, layout: Layout) -> (Piece, Piece) {
  require @span.first < @span.last
  claim every code: u64 {
    if @holds(curve, layout, code) {
      result.0.holds(curve, layout, code) or result.1.holds(curve, layout, code)
    }
  }

  bit = (@span.first ^ @span.last).bit_width() - 1
  middle = @span.last >> bit <<% bit

  // The keys on each side of the middle are on each side of the cut, so their points show where
  // it is.
  (before, after) = (curve.code_of(layout, middle - 1), curve.code_of(layout, middle))
  proof if @span.last <= low_bits(layout.key_bits) {
    curves.round_trip(curve, layout, middle - 1)
    curves.round_trip(curve, layout, middle)
  }

  axis = ((before ^ after).bit_width() - 1) % layout.dimensions
  (below, above) = @region.cut(layout, axis, at: max(before, after))
  (early, late) = if before < after { (below, above) } else { (above, below) }
  (
    Piece.new(layout, early, @span.first, curve.end_key(layout, early, :last)),
    Piece.new(layout, late, curve.end_key(layout, late, :first), @span.last),
  )
}

internal fn cover(curve: Curve, layout: Layout, region: Region, limit: Int) -> List<KeyRange> {
  require limit >= 1
  claim ranges.are_apart(result) and result.size <= limit
  claim every code: u64 {
    if region.has(layout, code) { ranges.covers(result, curve.plain_key(layout, code)) }
  }

  // The work depends on the limit and the key's size, and not on the region.
  claim terminates
  claim Piece.halves.calls.size <= (limit - 1) * layout.key_bits

  (first, last) = (curve.end_key(layout, region, :first), curve.end_key(layout, region, :last))
  var pieces = Heap<Piece>()
  pieces.push(Piece.new(layout, region, first, last), wastes_more)

  // A piece with waste has a gap in it, and no gap is more than `key_bits` cuts deep. So if the
  // limit allows the exact ranges, there are enough cuts to find them all.
  var cuts_left = i128(limit - 1) * layout.key_bits
  var gaps_left = gaps_to_seek(limit)
  while cuts_left > 0 and gaps_left > 0 and pieces.peek() is some(worst) and worst.waste > 0 {
    invariant every code: u64 {
      if region.has(layout, code) {
        any piece in pieces.items() { piece.holds(curve, layout, code) }
      }
    }

    (early, late) = worst.halves(curve, layout)
    pieces.replace_first(early, wastes_more)
    pieces.push(late, wastes_more)
    cuts_left -= 1
    if late.span.first - early.span.last > 1 { gaps_left -= 1 }
  }

  ranges.merge(pieces.unordered().map(piece => piece.span), limit)
}
