import random

// A small region at any place on the grid, and the codes of all its points.
fn any_region(edit rng: random.Rng, layout: Layout) -> (Region, List<u64>) {
  var low = u64(0), high = u64(0), codes: List<u64> = [0]
  last = morton.low_bits(layout.bits)
  for axis in 0..layout.dimensions {
    // It ends at or just past a multiple of a power of two, so that it straddles large cells too.
    end = ((rng.next() <<% rng.below(layout.bits)) | u64(rng.below(2))) & last
    start = end - min(end, if codes.size < 20 { u64(rng.below(4)) } else { 0 })
    low |= layout.spread(axis, start)
    high |= layout.spread(axis, end)
    codes = codes.flat_map(code => {
      List.filled_by(Int(end - start) + 1, step => code | layout.spread(axis, start + u64(step)))
    })
  }

  (Region { low, high }, codes)
}

test "a region's end keys are the least and the greatest of its points' keys" (seed: u64) {
  var rng = random.new(seed)
  curve = each(Curve.all)
  for dimensions in 1..=64 {
    layout = Layout.new(List<morton.Width>.filled(dimensions, rng.between(1, 64 / dimensions)))
    (region, codes) = any_region(edit rng, layout)
    keys = codes.map(code => curve.key_of(layout, code))
    expect curve.end_key(layout, region, :first) == keys.min()
    expect curve.end_key(layout, region, :last) == keys.max()
    expect region.point_count(layout) == codes.size
  }
}
