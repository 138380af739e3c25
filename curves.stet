// What differs between the two curves. A point here is its Morton code.

part proofs/curves

import ./areas { Area }
import ./evidence { SpanEvidence }
import ./hilbert { End }
import ./morton { Layout, low_bits }
import ./ranges { KeyRange }
import ./regions { Region, parting_bit, plane_between }

pub type Curve = hilbert | morton

internal inline fn Curve.key_of(self, layout: Layout, code: u64) -> u64 {
  claim result == @plain_key(layout, code)

  match self {
    :hilbert => hilbert.key_of(layout, code)
    :morton => code
  }
}

internal fn Curve.code_of(self, layout: Layout, key: u64) -> u64 {
  claim result == @plain_code(layout, key)

  match self {
    :hilbert => hilbert.code_of(layout, key)
    :morton => key
  }
}

// The first key of any point in a region, or the last.
internal fn Curve.end_key(self, layout: Layout, region: Region, end: End) -> u64 {
  proved require region.is_valid(layout)
  claim @is_inside(layout, Area { region }, result)
  claim every key: u64 {
    if @is_inside(layout, Area { region }, key) { end.is_no_further(result, key) }
  }

  claim never panics
  claim terminates

  prove every key: u64 {
    if @is_inside(layout, Area { region }, key) {
      @plain_key(layout, @plain_code(layout, key)) == key
    }
  } by {
    round_trip(self, layout, key)
  }

  prove every code: u64 {
    if region.has(layout, code) { region.low <= code <= region.high }
  } by {
    regions.corners_are_bounds(region, layout, code)
  }

  match (self, end) {
    (:hilbert, _) => hilbert.end_key(layout, region, end)
    (:morton, :first) => region.low
    (:morton, :last) => region.high
  }
}

// The same for an area, which takes a walk on each side of its hole.
internal inline fn Curve.area_end_key(self, layout: Layout, area: Area, end: End) -> u64 {
  proved require area.is_valid(layout)
  claim @is_inside(layout, area, result)
  claim every key: u64 {
    if @is_inside(layout, area, key) { end.is_no_further(result, key) }
  }

  claim never panics
  claim terminates
  claim Curve.end_key.calls.size <= area.most_sides() and Curve.code_of.calls.size == 0

  hole = area.hole else return @end_key(layout, area.region, end)
  proof areas.sides_make_the_area(area, layout, hole)
  match hole.sides_of(layout, area.region) {
    (some(below), some(above)) => {
      (a, b) = (@end_key(layout, below, end), @end_key(layout, above, end))
      if end is :first { min(a, b) } else { max(a, b) }
    }
    (some(side), none) | (none, some(side)) => @end_key(layout, side, end)
    (none, none) => never
  }
}

// Cuts an area in two, where the curve leaves one half for the other. Returns the halves in the
// curve's order.
internal inline fn Curve.halve(
  self,
  layout: Layout,
  area: Area,
  span: KeyRange,
  evidence: ProofOnly<SpanEvidence?>,
) -> (Area, Area) {
  require span.first < span.last
  proved require evidence is some(e)
    and (e.curve, e.layout, e.area, e.span) == (self, layout, area, span)
  claim @are_halves(layout, area, middle_of(span), result.0, result.1)
  claim never panics
  claim terminates

  // The keys on each side of the middle are on each side of the cut, so their points show where
  // it is.
  middle = middle_of(span)
  proof cut_parts_the_keys(self, layout, area, span)
  (early_code, late_code) = (@code_of(layout, middle - 1), @code_of(layout, middle))
  (early, late) = area.region.cut_between(layout, early_code, late_code)
  (area.part(early), area.part(late))
}

// Where the highest bit that changes within a span goes from 0 to 1.
internal fn middle_of(span: KeyRange) -> u64 {
  require span.first < span.last
  claim span.first < result <= span.last

  proof between_is_in_the_block(
    span.first,
    span.last,
    span.first,
    parting_bit(span.first, span.last),
  )
  plane_between(span.first, span.last)
}

// Whether a key is that of a point in the area.
internal spec fn Curve.is_inside(self, layout: Layout, area: Area, key: Int) -> Bool {
  opaque

  0 <= key <= low_bits(layout.key_bits) and area.has(layout, @plain_code(layout, u64(key)))
}

// Whether a span runs from the area's first key to its last.
internal spec fn Curve.is_span_of(self, layout: Layout, area: Area, span: KeyRange) -> Bool {
  @is_inside(layout, area, span.first) and @is_inside(layout, area, span.last) and every key: u64 {
    if @is_inside(layout, area, key) { span.first <= key <= span.last }
  }
}

// Whether `early` has just the area's keys below `middle`, and `late` has the rest.
internal spec fn Curve.are_halves(
  self,
  layout: Layout,
  area: Area,
  middle: u64,
  early: Area,
  late: Area,
) -> Bool {
  early.is_valid(layout)
    and late.is_valid(layout)
    and early.hole == area.hole
    and late.hole == area.hole
    and early.region.volume(layout, layout.dimensions)
        + late.region.volume(layout, layout.dimensions)
      == area.region.volume(layout, layout.dimensions)
    and every key: u64 {
      @is_inside(layout, early, key) == (@is_inside(layout, area, key) and key < middle)
        and @is_inside(layout, late, key) == (@is_inside(layout, area, key) and key >= middle)
    }
}

// The curves as the proofs see them, with no tables.

internal spec fn Curve.plain_key(self, layout: Layout, code: u64) -> u64 {
  if self is :hilbert { hilbert.plain_key(layout, code) } else { code }
}

internal spec fn Curve.plain_code(self, layout: Layout, key: u64) -> u64 {
  if self is :hilbert { hilbert.plain_code(layout, key) } else { key }
}

internal proof fn round_trip(curve: Curve, layout: Layout, word: u64) {
  spec key = curve.plain_key(layout, word)
  spec code = curve.plain_code(layout, word)

  require word <= low_bits(layout.key_bits)

  claim key <= low_bits(layout.key_bits) and curve.plain_code(layout, key) == word
  claim code <= low_bits(layout.key_bits) and curve.plain_key(layout, code) == word

  hilbert.round_trip(layout, word)
}
