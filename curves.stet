// What differs between the two curves. A point here is its Morton code.

import ./hilbert { End }
import ./morton { Layout, low_bits }
import ./regions { Region }

pub type Curve = hilbert | morton

internal fn Curve.key_of(self, layout: Layout, code: u64) -> u64 {
  claim result == @plain_key(layout, code)

  match self {
    :hilbert => hilbert.key_of(layout, code)
    :morton => code
  }
}

internal fn Curve.code_of(self, layout: Layout, key: u64) -> u64 {
  claim result == @plain_code(layout, key)

  match self {
    :hilbert => hilbert.code_of(layout, key)
    :morton => key
  }
}

// The first key of any point in a region, or the last.
internal fn Curve.end_key(self, layout: Layout, region: Region, end: End) -> u64 {
  claim every code: u64 {
    if region.has(layout, code) {
      end.is_no_further(result, @plain_key(layout, code)) and result <= low_bits(layout.key_bits)
    }
  }

  claim if region.is_valid(layout) {
    result <= low_bits(layout.key_bits) and region.has(layout, @plain_code(layout, result))
  }

  prove every code: u64 {
    if region.has(layout, code) { region.low <= code <= region.high }
  } by {
    regions.corners_are_bounds(region, layout, code)
  }

  match (self, end) {
    (:hilbert, _) => hilbert.end_key(layout, region, end)
    (:morton, :first) => region.low
    (:morton, :last) => region.high
  }
}

// The curves as the proofs see them, with no tables.

internal spec fn Curve.plain_key(self, layout: Layout, code: u64) -> u64 {
  if self is :hilbert { hilbert.plain_key(layout, code) } else { code }
}

internal spec fn Curve.plain_code(self, layout: Layout, key: u64) -> u64 {
  if self is :hilbert { hilbert.plain_code(layout, key) } else { key }
}

internal proof fn round_trip(curve: Curve, layout: Layout, word: u64) {
  spec key = curve.plain_key(layout, word)
  spec code = curve.plain_code(layout, word)

  require word <= low_bits(layout.key_bits)

  claim key <= low_bits(layout.key_bits) and curve.plain_code(layout, key) == word
  claim code <= low_bits(layout.key_bits) and curve.plain_key(layout, code) == word

  hilbert.round_trip(layout, word)
}
