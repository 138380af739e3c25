// What lets a program that imports this package begin with `must not panic`.
//
// Stet then proves the package's guards again, and takes less for granted: it can't rely on a
// `proved require` that calls ordinary code, even `u64.max_value()` by way of a spec function. So
// each `proved require` is written in one of two ways.
//
// - With operators and spec functions alone. A spec function that does without a usual helper for
//   this reason has a comment that points here.
// - If the condition needs code, as the claim of one of the evidence types below, which an importer
//   does prove. The function takes a proof-only value of that type, and requires only that it's
//   about the function's own arguments. The parameter is an optional only because Stet has to find
//   some value of its type. A build drops it.
//
// The gate passes even if this is broken. So run slow/importer.sh after you change a
// `proved require`, or a spec function that one reaches.

import ./areas { Area }
import ./cover { Piece }
import ./curves { Curve }
import ./morton { Layout }
import ./ranges { KeyRange }

// For `Piece.new`: the span has room for a key for each of the area's points.
internal spec type RoomEvidence {
  pub readonly layout: Layout,
  pub readonly area: Area,
  pub readonly span: KeyRange,
}
  claim @area.is_valid(@layout) and @area.volume(@layout) <= @span.last - @span.first + 1

internal spec fn RoomEvidence.new(layout: Layout, area: Area, span: KeyRange) -> RoomEvidence {
  require area.is_valid(layout) and area.volume(layout) <= span.last - span.first + 1

  RoomEvidence { layout, area, span }
}

// For `Piece.halves`: the piece is one of the whole area's.
internal spec type PieceEvidence {
  pub readonly piece: Piece,
  pub readonly curve: Curve,
  pub readonly layout: Layout,
  pub readonly whole: Area,
}
  claim @piece.is_part_of(@curve, @layout, @whole)

internal spec fn PieceEvidence.new(
  piece: Piece,
  curve: Curve,
  layout: Layout,
  whole: Area,
) -> PieceEvidence {
  require piece.is_part_of(curve, layout, whole)

  PieceEvidence { piece, curve, layout, whole }
}

// For `Curve.halve`: the span runs from the area's first key to its last.
internal spec type SpanEvidence {
  pub readonly curve: Curve,
  pub readonly layout: Layout,
  pub readonly area: Area,
  pub readonly span: KeyRange,
}
  claim @curve.is_span_of(@layout, @area, @span)

internal spec fn SpanEvidence.new(
  curve: Curve,
  layout: Layout,
  area: Area,
  span: KeyRange,
) -> SpanEvidence {
  require curve.is_span_of(layout, area, span)

  SpanEvidence { curve, layout, area, span }
}
