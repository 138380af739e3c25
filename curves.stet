// What differs between the two curves. A point here is its Morton code.

import ./hilbert
import ./morton { Layout }

pub type Curve = hilbert | morton

internal fn Curve.key_of(self, layout: Layout, code: u64) -> u64 {
  match self {
    :hilbert => hilbert.key_of(layout, code)
    :morton => code
  }
}

internal fn Curve.code_of(self, layout: Layout, key: u64) -> u64 {
  match self {
    :hilbert => hilbert.code_of(layout, key)
    :morton => key
  }
}
