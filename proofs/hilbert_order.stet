// The order in which a cube's Hilbert curve visits its points, and why a grid's keys keep it.
//
// That order is defined on coordinates, with no codes or keys, so the cube can be of any size.

part of hilbert

// Whether the Hilbert curve visits `a` before `b`. It takes a cell's children by their ranks.
pub spec fn is_earlier(dimensions: Width, levels: Size, a: [u64], b: [u64]) -> Bool {
  require a.size == dimensions, b.size == dimensions

  Pose { entry: 0, turn: if dimensions == 1 { 0 } else { 1 } }.is_earlier(dimensions, levels, a, b)
}

spec fn Pose.is_earlier(self, dimensions: Width, levels: Size, a: [u64], b: [u64]) -> Bool {
  opaque

  require @is_valid(dimensions), a.size == dimensions, b.size == dimensions
  decreases levels

  if levels == 0 { return false }
  level = levels - 1
  rank_a = @rank_of(dimensions, morton.child_in_cube(a, level, dimensions))
  rank_b = @rank_of(dimensions, morton.child_in_cube(b, level, dimensions))
  if rank_a != rank_b { return rank_a < rank_b }
  proof inside_is_valid(self, dimensions, rank_a)
  @inside(dimensions, rank_a).is_earlier(dimensions, level, a, b)
}

proof fn keys_sort_in_a_cell(
  layout: Layout,
  code_a: u64,
  code_b: u64,
  a: [u64],
  b: [u64],
  levels: Size,
) {
  require morton.is_code_of(layout, code_a, a),
    morton.is_code_of(layout, code_b, b),
    levels <= layout.bits

  spec outer = cell(layout, :to_key, code_a, levels)

  require outer == cell(layout, :to_key, code_b, levels)
  decreases levels

  spec key_a = cell(layout, :to_key, code_a, 0).output
  spec key_b = cell(layout, :to_key, code_b, 0).output
  claim (key_a < key_b) == outer.pose.is_earlier(layout.dimensions, levels, a, b)

  if levels > 0 {
    level = levels - 1
    morton.child_is_the_cubes(layout, code_a, a, level)
    morton.child_is_the_cubes(layout, code_b, b, level)
    rank_is_of_the_child(layout, code_a, level)
    rank_is_of_the_child(layout, code_b, level)
    output_is_in_its_cell(layout, :to_key, code_b, level)
    (rank_a, rank_b) = (rank_at(layout, code_a, level), rank_at(layout, code_b, level))
    if rank_a < rank_b {
      ranks_order_keys(outer, layout, level, rank_a, rank_b, key_a, key_b)
    } else if rank_b < rank_a {
      ranks_order_keys(outer, layout, level, rank_b, rank_a, key_b, key_a)
    } else {
      keys_sort_in_a_cell(layout, code_a, code_b, a, b, level)
    }
  }
}

pub proof fn keys_sort_as_the_cube(layout: Layout, code_a: u64, code_b: u64, a: [u64], b: [u64]) {
  require morton.is_code_of(layout, code_a, a), morton.is_code_of(layout, code_b, b)
  claim (plain_key(layout, code_a) < plain_key(layout, code_b))
    == is_earlier(layout.dimensions, layout.bits, a, b)

  keys_sort_in_a_cell(layout, code_a, code_b, a, b, layout.bits)
}
