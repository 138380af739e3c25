import random

// A small region at any place on the grid, and the codes of all its points.
fn any_region(edit rng: random.Rng, layout: Layout) -> (Region, List<u64>) {
  var low = u64(0), high = u64(0), codes: List<u64> = [0]
  for axis, bits in layout.axis_bits {
    // It ends at or just past a multiple of a power of two, so that it straddles large cells too.
    end = ((rng.next() <<% rng.below(bits)) | u64(rng.below(2))) & morton.low_bits(bits)
    start = end - min(end, if codes.size < 20 { u64(rng.below(4)) } else { 0 })
    low |= layout.spread(axis, start)
    high |= layout.spread(axis, end)
    codes = codes.flat_map(code => {
      List.filled_by(Int(end - start) + 1, step => code | layout.spread(axis, start + u64(step)))
    })
  }

  (Region { low, high }, codes)
}

fn check_any_region(edit rng: random.Rng, curve: Curve, layout: Layout) {
  (region, codes) = any_region(edit rng, layout)
  keys = codes.map(code => curve.key_of(layout, code))
  expect curve.end_key(layout, region, :first) == keys.min()
  expect curve.end_key(layout, region, :last) == keys.max()
  expect region.point_count(layout) == codes.size
}

test "a region's end keys are the least and the greatest of its points' keys" (seed: u64) {
  var rng = random.new(seed)
  curve = each(Curve.all)
  for dimensions in 1..=64 {
    axis_bits = List<morton.Width>.filled(dimensions, rng.between(1, 64 / dimensions))
    check_any_region(edit rng, curve, Layout.new(axis_bits))
  }
}

test "a region's end keys are right when its axes' bits differ" (seed: u64) {
  var rng = random.new(seed)
  curve = each(Curve.all)
  for dimensions in 2..64 {
    var axis_bits = List<morton.Width>.filled(dimensions, 1)
    for _ in 0..dimensions {
      axis_bits[rng.below(dimensions)] += rng.between(0, 64 - axis_bits.sum())
    }

    check_any_region(edit rng, curve, Layout.new(axis_bits))
  }
}
