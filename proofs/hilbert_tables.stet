// Why a lookup in a table does what the plain walk would.

part of hilbert

spec fn is_table_item(dimensions: Few, direction: Direction, index: u64, item: u64) -> Bool {
  if index >= table_size(dimensions) or item >= table_size(dimensions) { return false }
  start = Walk { output: 0, pose: Pose.unpacked(dimensions, index), shift: chunk_bits(dimensions) }
  if not start.is_valid(dimensions) { return false }
  end = start.down_to(dimensions, direction, index, 0)
  Pose.unpacked(dimensions, item) == end.pose and item & low_bits(start.shift) == end.output
}

proof fn packing_is_undone(dimensions: Few, pose: Pose, chunk: u64) {
  require pose.is_valid(dimensions), chunk & ~below(chunk_bits(dimensions)) == 0

  spec word = pose.packed(dimensions) | chunk
  claim word < table_size(dimensions) and word & low_bits(chunk_bits(dimensions)) == chunk
  claim Pose.unpacked(dimensions, word) == pose
}

proof fn index_has_both(dimensions: Few, item: u64, input: u64) {
  require item < table_size(dimensions)

  spec mask = low_bits(chunk_bits(dimensions))
  spec index = (item & ~mask) | (input & mask)
  claim index < table_size(dimensions) and index & mask == input & mask
  claim Pose.unpacked(dimensions, index) == Pose.unpacked(dimensions, item)
}

// `small` works on a chunk of the input, at the bottom of a word. `walk` works on it where it is,
// `offset` bits higher, and had the output `before` when `small` had none.
proof fn chunk_walks_alike(
  walk: Walk,
  small: Walk,
  dimensions: Few,
  direction: Direction,
  input: u64,
  chunk: u64,
  offset: Size,
  before: u64,
) {
  require walk.is_valid(dimensions), small.is_valid(dimensions), offset < 64
  require walk.pose == small.pose,
    walk.shift == small.shift + offset,
    small.shift <= chunk_bits(dimensions)
  require walk.output == before | (small.output <<% offset)
  require chunk & low_bits(chunk_bits(dimensions))
    == (input >> offset) & low_bits(chunk_bits(dimensions))
  decreases small.shift

  spec end = small.down_to(dimensions, direction, chunk, 0)
  claim walk.down_to(dimensions, direction, input, offset)
    == Walk { output: before | (end.output <<% offset), pose: end.pose, shift: offset }

  if small.shift >= dimensions {
    step_is_valid(walk, dimensions, direction, input)
    step_is_valid(small, dimensions, direction, chunk)
    digit = digit_below(chunk, small.shift, dimensions)
    chunk_has_digit(dimensions, input, chunk, offset, small.shift)
    added = if direction is :to_key {
      small.pose.rank_of(dimensions, digit)
    } else {
      small.pose.child_at(dimensions, digit)
    }

    shifting_in_two_goes(before, small.output, added, small.shift - dimensions, offset)
    (next, next_small) =
      (walk.step(dimensions, direction, input), small.step(dimensions, direction, chunk))
    chunk_walks_alike(next, next_small, dimensions, direction, input, chunk, offset, before)
  }
}

proof fn chunk_has_digit(dimensions: Few, input: u64, chunk: u64, offset: Size, shift: Size) {
  require dimensions <= shift <= chunk_bits(dimensions), shift + offset <= 64
  require chunk & low_bits(chunk_bits(dimensions))
    == (input >> offset) & low_bits(chunk_bits(dimensions))
  claim digit_below(input, shift + offset, dimensions) == digit_below(chunk, shift, dimensions)

  prove input >> (shift + offset - dimensions) == input >> offset >> (shift - dimensions) by bits
  prove digit_below(input >> offset, shift, dimensions) == digit_below(chunk, shift, dimensions)
}

proof fn shifting_in_two_goes(before: u64, output: u64, digit: u64, shift: Size, offset: Size) {
  require shift + offset < 64
  claim (before | (output <<% offset)) | (digit <<% (shift + offset))
    == before | ((output | (digit <<% shift)) <<% offset)
}

proof fn lookup_walks_a_chunk(
  walk: Walk,
  dimensions: Few,
  direction: Direction,
  input: u64,
  stop: Size,
  index: u64,
  item: u64,
) {
  spec width = chunk_bits(dimensions)
  spec shift = walk.shift - width

  require walk.is_valid(dimensions),
    stop <= shift,
    is_table_item(dimensions, direction, index, item)
  require Pose.unpacked(dimensions, index) == walk.pose,
    index & low_bits(width) == (input >> shift) & low_bits(width)

  spec output = walk.output | ((item & low_bits(width)) <<% shift)
  spec next = Walk { output, pose: Pose.unpacked(dimensions, item), shift }
  claim item < table_size(dimensions) and next.is_valid(dimensions)
  claim next.down_to(dimensions, direction, input, stop)
    == walk.down_to(dimensions, direction, input, stop)

  small = Walk { output: 0, pose: walk.pose, shift: width }
  chunk_walks_alike(walk, small, dimensions, direction, input, index, shift, walk.output)
  walk_in_two_goes(walk, dimensions, direction, input, shift, stop)
}
