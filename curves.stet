// What differs between the two curves. A point here is its Morton code.

import ./hilbert { End }
import ./morton { Layout }
import ./regions { Region }

pub type Curve = hilbert | morton

internal fn Curve.key_of(self, layout: Layout, code: u64) -> u64 {
  match self {
    :hilbert => hilbert.key_of(layout, code)
    :morton => code
  }
}

internal fn Curve.code_of(self, layout: Layout, key: u64) -> u64 {
  match self {
    :hilbert => hilbert.code_of(layout, key)
    :morton => key
  }
}

// The first key of any point in a region, or the last.
internal fn Curve.end_key(self, layout: Layout, region: Region, end: End) -> u64 {
  match (self, end) {
    (:hilbert, _) => hilbert.end_key(layout, region, end)
    (:morton, :first) => region.low
    (:morton, :last) => region.high
  }
}
