// What differs between the two curves. A point here is its Morton code.

part proofs/curves

import ./hilbert { End }
import ./morton { Layout, low_bits }
import ./ranges { KeyRange }
import ./regions { Region, parting_bit, plane_between }

pub type Curve = hilbert | morton

internal inline fn Curve.key_of(self, layout: Layout, code: u64) -> u64 {
  claim result == @plain_key(layout, code)

  match self {
    :hilbert => hilbert.key_of(layout, code)
    :morton => code
  }
}

internal fn Curve.code_of(self, layout: Layout, key: u64) -> u64 {
  claim result == @plain_code(layout, key)

  match self {
    :hilbert => hilbert.code_of(layout, key)
    :morton => key
  }
}

// The first key of any point in a region, or the last.
internal fn Curve.end_key(self, layout: Layout, region: Region, end: End) -> u64 {
  proved require region.is_valid(layout)
  claim @is_inside(layout, region, result)
  claim every key: u64 {
    if @is_inside(layout, region, key) { end.is_no_further(result, key) }
  }

  claim never panics
  claim terminates

  prove every key: u64 {
    if @is_inside(layout, region, key) { @plain_key(layout, @plain_code(layout, key)) == key }
  } by {
    round_trip(self, layout, key)
  }

  prove every code: u64 {
    if region.has(layout, code) { region.low <= code <= region.high }
  } by {
    regions.corners_are_bounds(region, layout, code)
  }

  match (self, end) {
    (:hilbert, _) => hilbert.end_key(layout, region, end)
    (:morton, :first) => region.low
    (:morton, :last) => region.high
  }
}

// Cuts a region in two, where the curve leaves one half for the other. Returns the halves in the
// curve's order.
internal fn Curve.halve(self, layout: Layout, region: Region, span: KeyRange) -> (Region, Region) {
  require span.first < span.last
  proved require @is_span_of(layout, region, span)
  claim @are_halves(layout, region, middle_of(span), result.0, result.1)
  claim never panics
  claim terminates

  // The keys on each side of the middle are on each side of the cut, so their points show where
  // it is.
  middle = middle_of(span)
  proof cut_parts_the_keys(self, layout, region, span)
  region.cut_between(layout, @code_of(layout, middle - 1), @code_of(layout, middle))
}

// Where the highest bit that changes within a span goes from 0 to 1.
internal fn middle_of(span: KeyRange) -> u64 {
  require span.first < span.last
  claim span.first < result <= span.last

  proof between_is_in_the_block(
    span.first,
    span.last,
    span.first,
    parting_bit(span.first, span.last),
  )
  plane_between(span.first, span.last)
}

// Whether a key is that of a point in the region.
internal spec fn Curve.is_inside(self, layout: Layout, region: Region, key: Int) -> Bool {
  opaque

  0 <= key <= low_bits(layout.key_bits) and region.has(layout, @plain_code(layout, u64(key)))
}

// Whether a span runs from the region's first key to its last.
internal spec fn Curve.is_span_of(self, layout: Layout, region: Region, span: KeyRange) -> Bool {
  @is_inside(layout, region, span.first)
    and @is_inside(layout, region, span.last)
    and every key: u64 {
      if @is_inside(layout, region, key) { span.first <= key <= span.last }
    }
}

// Whether `early` has just the region's keys below `middle`, and `late` has the rest.
internal spec fn Curve.are_halves(
  self,
  layout: Layout,
  region: Region,
  middle: u64,
  early: Region,
  late: Region,
) -> Bool {
  early.is_valid(layout)
    and late.is_valid(layout)
    and early.volume(layout, layout.dimensions) + late.volume(layout, layout.dimensions)
      == region.volume(layout, layout.dimensions)
    and every key: u64 {
      @is_inside(layout, early, key) == (@is_inside(layout, region, key) and key < middle)
        and @is_inside(layout, late, key) == (@is_inside(layout, region, key) and key >= middle)
    }
}

// The curves as the proofs see them, with no tables.

internal spec fn Curve.plain_key(self, layout: Layout, code: u64) -> u64 {
  if self is :hilbert { hilbert.plain_key(layout, code) } else { code }
}

internal spec fn Curve.plain_code(self, layout: Layout, key: u64) -> u64 {
  if self is :hilbert { hilbert.plain_code(layout, key) } else { key }
}

internal proof fn round_trip(curve: Curve, layout: Layout, word: u64) {
  spec key = curve.plain_key(layout, word)
  spec code = curve.plain_code(layout, word)

  require word <= low_bits(layout.key_bits)

  claim key <= low_bits(layout.key_bits) and curve.plain_code(layout, key) == word
  claim code <= low_bits(layout.key_bits) and curve.plain_key(layout, code) == word

  hilbert.round_trip(layout, word)
}
