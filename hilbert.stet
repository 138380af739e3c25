// The Hilbert curve, as a renumbering of Morton codes.
//
// A code's top digit says which of a cell's 2^dimensions children a point is in, the next digit
// says which of that child's children, and so on. The curve visits the children in Gray code order,
// turned and reflected so that each one ends beside the start of the next. A key's digits are the
// children's ranks in that order. This is Butz's curve, as Hamilton describes it in "Compact
// Hilbert Indices" (2006).
//
// If the axes' bits differ, the curve is still that of the cube round the grid. At a level with a
// short digit, only some of a cell's children are on the grid, and the key's digit counts just
// those. That's Hamilton's compact index.

part proofs/hilbert_poses, proofs/hilbert_walks, proofs/hilbert_tables, proofs/hilbert_ranks
part proofs/hilbert_cells, proofs/hilbert_ends, proofs/hilbert_reach, proofs/hilbert_shortcuts
part proofs/hilbert_halves, proofs/hilbert_steps, proofs/hilbert_order

import ./morton { Digit, Layout, Width, low_bits, max_key_bits, above, coordinate_of, digit_at }
import ./packing { deposit, extract, ones }
import ./regions { Region }

pub type End = first | last

// Whether `bound` is at least as near to this end as `key` is.
pub spec fn End.is_no_further(self, bound: u64, key: u64) -> Bool {
  if self is :first { bound <= key } else { bound >= key }
}

// How the curve lies in a cell. It starts at the corner `entry`, and its first move is along the
// axis `turn`.
type Pose { entry: u64, turn: u8 }

// When the curve visits this child.
inline fn Pose.rank_of(self, dimensions: Width, child: u64) -> u64 {
  require @turn < dimensions

  from_gray_code(dimensions, rotate_right(dimensions, child ^ @entry, @turn))
}

// The first rank, or the last, among the children that match `child` on all but the `free` axes.
inline fn Pose.end_rank(self, dimensions: Width, child: u64, free: u64, end: End) -> u64 {
  require @turn < dimensions

  gray = rotate_right(dimensions, child ^ @entry, @turn)
  chosen = if end is :first { 0 } else { u64.max_value() }
  from_partial_gray_code(dimensions, gray, rotate_right(dimensions, free, @turn), chosen)
}

// The grid's children are those that have no bits but on these axes. Given the rank of one, this is
// how many of the others come before it.
inline fn Pose.short_rank(self, dimensions: Width, axes: u64, rank: u64) -> u64 {
  require @turn < dimensions

  extract(rank, rotate_right(dimensions, axes, @turn))
}

// Undoes `short_rank`.
inline fn Pose.full_rank(self, dimensions: Width, axes: u64, short: u64) -> u64 {
  require @turn < dimensions

  (gray, free) = (rotate_right(dimensions, @entry, @turn), rotate_right(dimensions, axes, @turn))
  from_partial_gray_code(dimensions, gray, free, chosen: deposit(short, free))
}

// Which child the curve visits at this rank.
inline fn Pose.child_at(self, dimensions: Width, rank: u64) -> u64 {
  require @turn < dimensions

  rotate_left(dimensions, gray_code(rank), @turn) ^ @entry
}

// How the curve lies in the child that has this rank.
inline fn Pose.inside(self, dimensions: Width, rank: u64) -> Pose {
  require @turn < dimensions

  // Between its first and last, the curve takes the children in pairs: 1 and 2, 3 and 4, and so on.
  // The two of a pair lie alike.
  pair_end = (rank +% 1) & ~1 & low_bits(dimensions)
  turn = Int(@turn) + 1 + if pair_end == 0 { 0 } else { pair_end.trailing_zeros() }
  Pose {
    entry: @child_at(dimensions, if rank == 0 { 0 } else { (rank - 1) & ~1 }),
    turn: u8(if turn < dimensions { turn } else { turn - dimensions }),
  }
}

inline fn gray_code(rank: u64) -> u64 { rank ^ (rank >> 1) }

inline fn from_gray_code(width: Width, gray: u64) -> u64 {
  claim if gray <= low_bits(width) { result <= low_bits(width) and gray_code(result) == gray }

  var rank = gray
  for round in 0..6 {
    invariant gray_code(rank) == gray ^ (gray >> 1 >> ((1 << round) - 1))
    invariant if gray <= low_bits(width) { rank <= low_bits(width) }

    shift = 1 << round
    if shift >= width { break }
    proof round_doubles(rank, gray, shift)
    rank ^= rank >> shift
  }

  rank
}

// A rank whose Gray code matches `gray` in all but the `free` bits. In a free bit, the rank can
// have whatever we like, so it has that of `chosen`. In any other it has the Gray code's bit,
// flipped if its own next higher bit is set.
inline fn from_partial_gray_code(width: Width, gray: u64, free: u64, chosen: u64) -> u64 {
  claim if gray <= low_bits(width) and free <= low_bits(width) {
    result <= low_bits(width) and is_match(result, gray, free, chosen)
  }

  proof doubling_matches(width, gray, free, chosen)
  var rank = (gray & ~free) | (chosen & free)
  var follows = ~free
  for round in 0..6 {
    shift = 1 << round
    if shift >= width { break }
    rank ^= (rank >> shift) & follows
    follows &= follows >> shift
  }

  rank
}

// These rotate a digit. Each shifts in two goes, since one shift can't be by all 64 bits.
inline fn rotate_left(width: Width, digit: u64, count: u8) -> u64 {
  require count < width

  ((digit <<% count) | (digit >> 1 >> (width - 1 - count))) & low_bits(width)
}

inline fn rotate_right(width: Width, digit: u64, count: u8) -> u64 {
  require count < width

  ((digit >> count) | (digit <<% 1 <<% (width - 1 - count))) & low_bits(width)
}

type Direction = to_key | to_code

// A walk down through nested cells, which turns a code into a key or a key into a code. `output`
// has the digits so far, and the lowest `shift` bits are still to do.
type Walk { output: u64, pose: Pose, shift: Size } where shift <= max_key_bits

inline fn Walk.start(layout: Layout) -> Walk {
  claim if layout.is_cube() { result.is_valid(layout.dimensions) }

  pose = Pose { entry: 0, turn: if layout.dimensions == 1 { 0 } else { 1 } }
  Walk { output: 0, pose, shift: layout.key_bits }
}

inline fn Walk.step(self, dimensions: Width, direction: Direction, input: u64) -> Walk {
  require @pose.turn < dimensions <= @shift

  shift = @shift - dimensions
  digit = (input >> shift) & low_bits(dimensions)
  match direction {
    :to_key => {
      rank = @pose.rank_of(dimensions, digit)
      @into_child(dimensions, rank, digit: rank)
    }
    :to_code => @into_child(dimensions, rank: digit, digit: @pose.child_at(dimensions, digit))
  }
}

// Moves into the child that has this rank, and adds a digit to the output.
inline fn Walk.into_child(self, dimensions: Width, rank: u64, digit: u64) -> Walk {
  require @pose.turn < dimensions <= @shift

  shift = @shift - dimensions
  Walk { output: @output | (digit <<% shift), pose: @pose.inside(dimensions, rank), shift }
}

// Like `step`, for a digit that needn't have every axis.
inline fn Walk.short_step(
  self,
  dimensions: Width,
  digit: Digit,
  direction: Direction,
  input: u64,
) -> Walk {
  require @pose.turn < dimensions

  rank = match direction {
    :to_key => @pose.rank_of(dimensions, digit.child_of(input))
    :to_code => @pose.full_rank(dimensions, digit.axes, input >> digit.shift)
  }

  @into_short_child(dimensions, digit, direction, rank)
}

// Moves into the child that has this rank, and adds its short digit to the output.
inline fn Walk.into_short_child(
  self,
  dimensions: Width,
  digit: Digit,
  direction: Direction,
  rank: u64,
) -> Walk {
  require @pose.turn < dimensions

  added = match direction {
    :to_key => @pose.short_rank(dimensions, digit.axes, rank)
    :to_code => extract(@pose.child_at(dimensions, rank), digit.axes)
  }

  shift = digit.shift
  Walk { output: @output | (added <<% shift), pose: @pose.inside(dimensions, rank), shift }
}

// Walks from the whole grid down through all of its short digits.
fn walk_short_digits(layout: Layout, direction: Direction, input: u64) -> Walk {
  claim result == cell(layout, direction, input, layout.full_levels)
  claim never panics

  var walk = Walk.start(layout)
  for level in reverse layout.full_levels..layout.bits {
    invariant walk == cell(layout, direction, input, level)

    proof morton.digit_is_short_or_full(layout, level)
    proof short_step_is_plain(layout, direction, input, level)
    walk = walk.short_step(layout.dimensions, layout.short_digit(level), direction, input)
  }

  walk
}

// Goes on a level at a time, for as long as that leaves the lowest `stop` bits alone.
inline fn Walk.by_levels(
  self,
  dimensions: Width,
  direction: Direction,
  input: u64,
  stop: Size,
) -> Walk {
  proved require @is_valid(dimensions)
  claim result == @down_to(dimensions, direction, input, stop)

  var walk = self
  while walk.shift - dimensions >= stop {
    // A valid walk meets what `step` requires.
    invariant walk.is_valid(dimensions)
    invariant walk.down_to(dimensions, direction, input, stop)
      == @down_to(dimensions, direction, input, stop)

    proof step_is_valid(walk, dimensions, direction, input)
    walk = walk.step(dimensions, direction, input)
  }

  walk
}

// Few dimensions mean many levels, but also few poses, so a table can do several levels at once. An
// index is a packed pose above a chunk of input, and its item is the next pose above the output.
type Table { dimensions: Few, direction: Direction, items: List<u16> }
  claim @items.size == table_size(@dimensions)
  claim every index, item in @items { is_table_item(@dimensions, @direction, u64(index), item) }

type Few = Int where 2 <= it <= 4

const keys_2d = Table.new(2, :to_key)
const keys_3d = Table.new(3, :to_key)
const keys_4d = Table.new(4, :to_key)
const codes_2d = Table.new(2, :to_code)
const codes_3d = Table.new(3, :to_code)
const codes_4d = Table.new(4, :to_code)

// A whole number of digits.
inline fn chunk_bits(dimensions: Few) -> Width {
  if dimensions == 3 { 9 } else { 8 }
}

fn table_size(dimensions: Few) -> Size { dimensions << (dimensions + chunk_bits(dimensions)) }

inline fn Pose.packed(self, dimensions: Few) -> u64 {
  ((u64(@turn) << dimensions) | @entry) <<% chunk_bits(dimensions)
}

inline fn Pose.unpacked(dimensions: Few, word: u64) -> Pose {
  require word < table_size(dimensions)
  claim never panics

  packed = word >> chunk_bits(dimensions)
  Pose { entry: packed & low_bits(dimensions), turn: u8(packed >> dimensions) }
}

fn Table.new(dimensions: Few, direction: Direction) -> Table {
  items =
    List.filled_by(table_size(dimensions), index => table_item(dimensions, direction, u64(index)))
  Table { dimensions, direction, items }
}

fn table_item(dimensions: Few, direction: Direction, index: u64) -> u16 {
  require index < table_size(dimensions)
  claim is_table_item(dimensions, direction, index, result)

  start = Walk { output: 0, pose: Pose.unpacked(dimensions, index), shift: chunk_bits(dimensions) }
  end = start.by_levels(dimensions, direction, index, stop: 0)
  proof output_keeps_above(start, dimensions, direction, index)
  u16(end.pose.packed(dimensions) | end.output)
}

// Goes on a chunk at a time, for as long as that leaves the lowest `stop` bits alone.
inline fn Walk.by_chunks(self, dimensions: Few, table: Table, input: u64, stop: Size) -> Walk {
  proved require @is_valid(dimensions) and table.dimensions == dimensions
  claim result.is_valid(dimensions)
  claim result.down_to(dimensions, table.direction, input, stop)
    == @down_to(dimensions, table.direction, input, stop)

  width = chunk_bits(dimensions)
  var output = @output, item = @pose.packed(dimensions), shift = @shift
  proof packing_is_undone(dimensions, @pose, 0)
  while shift - width >= stop {
    spec walk = Walk { output, pose: Pose.unpacked(dimensions, item), shift }

    // The packed state is always that of a valid walk.
    invariant shift <= max_key_bits and item < table_size(dimensions) and walk.is_valid(dimensions)

    // Going on a level at a time from here would end where it would have from the start.
    invariant walk.down_to(dimensions, table.direction, input, stop)
      == @down_to(dimensions, table.direction, input, stop)

    index = (item & ~low_bits(width)) | ((input >> (shift - width)) & low_bits(width))
    proof index_has_both(dimensions, item, input >> (shift - width))
    item = table.items[index]
    proof lookup_walks_a_chunk(walk, dimensions, table.direction, input, stop, index, item)
    shift -= width
    output |= (item & low_bits(width)) <<% shift
  }

  Walk { output, pose: Pose.unpacked(dimensions, item), shift }
}

// Walks from the whole grid through any short digits, and then on to the smallest cell that leaves
// the lowest `stop` bits alone.
inline fn walk_grid(layout: Layout, direction: Direction, input: u64, stop: Size) -> Walk {
  claim result.shift / layout.dimensions <= layout.full_levels
  claim result == cell(layout, direction, input, result.shift / layout.dimensions)
  claim min(stop, layout.full_levels * layout.dimensions) <= result.shift < stop + layout.dimensions

  proof outermost_cell(layout, direction, input)
  proof full_digits_are_even(layout, layout.full_levels)
  proof full_steps_are_plain(layout, direction, input, layout.full_levels, stop)
  start = if layout.is_cube() {
    Walk.start(layout)
  } else {
    walk_short_digits(layout, direction, input)
  }

  is_to_key = direction is :to_key
  most = match layout.dimensions {
    2 => start.by_chunks(2, if is_to_key { keys_2d } else { codes_2d }, input, stop)
    3 => start.by_chunks(3, if is_to_key { keys_3d } else { codes_3d }, input, stop)
    4 => start.by_chunks(4, if is_to_key { keys_4d } else { codes_4d }, input, stop)
    else => start
  }

  most.by_levels(layout.dimensions, direction, input, stop)
}

pub inline fn key_of(layout: Layout, code: u64) -> u64 {
  claim result == plain_key(layout, code)

  walk_grid(layout, :to_key, code, stop: 0).output
}

pub fn code_of(layout: Layout, key: u64) -> u64 {
  claim result == plain_code(layout, key)

  walk_grid(layout, :to_code, key, stop: 0).output
}

// The first key of any point in a region, or the last.
pub fn end_key(layout: Layout, region: Region, end: End) -> u64 {
  claim result <= low_bits(layout.key_bits)
  claim every code: u64 {
    if region.has(layout, code) { end.is_no_further(result, plain_key(layout, code)) }
  }

  claim if region.is_valid(layout) { region.has(layout, plain_code(layout, result)) }

  dimensions = layout.dimensions
  stop = (region.low ^ region.high).bit_width()
  start = if stop <= layout.full_levels * dimensions {
    Descent.new(dimensions, walk_grid(layout, :to_key, region.low, stop))
  } else {
    descend_short_digits(layout, region, end)
  }

  spec levels = start.walk.shift / dimensions
  proof full_digits_are_even(layout, layout.full_levels)
  proof if stop <= layout.full_levels * dimensions {
    starting_lower_is_plain(layout, region, end, levels)
  }

  prove start == descent_to(layout, region, end, levels)
  proof finishing_is_plain(layout, region, end, levels)
  proof end_key_fits(layout, region, end)
  proof if region.is_valid(layout) { end_key_is_inside(layout, region, end) }
  prove every code: u64 {
    if region.has(layout, code) {
      end.is_no_further(plain_end_key(layout, region, end), plain_key(layout, code))
    }
  } by {
    end_key_is_a_bound(layout, region, end, code)
  }

  // The commonest numbers of dimensions get their own copies of the loop, with constant shifts.
  match dimensions {
    2 => start.finish(2, region, end)
    3 => start.finish(3, region, end)
    else => start.finish(dimensions, region, end)
  }
}

// A walk that always goes into the first child that has any of a region, or always into the last.
// `on_low` has the axes on which the region's low side passes through the current cell, and
// `on_high` those on which its high side does.
type Descent { walk: Walk, on_low: u64, on_high: u64 }

// Starts in a cell that has all of the region.
inline fn Descent.new(dimensions: Width, walk: Walk) -> Descent {
  Descent { walk, on_low: low_bits(dimensions), on_high: low_bits(dimensions) }
}

inline fn Descent.step(self, dimensions: Width, region: Region, end: End) -> Descent {
  require @walk.pose.turn < dimensions <= @walk.shift

  shift = @walk.shift - dimensions
  least = (region.low >> shift) & low_bits(dimensions) & @on_low
  most = ((region.high >> shift) | ~@on_high) & low_bits(dimensions)
  rank = @walk.pose.end_rank(dimensions, least, free: least ^ most, end)
  child = @walk.pose.child_at(dimensions, rank)
  Descent {
    walk: @walk.into_child(dimensions, rank, digit: rank),
    on_low: @on_low & ~(child ^ least),
    on_high: @on_high & ~(child ^ most),
  }
}

// Like `step`, for a digit that needn't have every axis.
inline fn Descent.short_step(
  self,
  dimensions: Width,
  digit: Digit,
  region: Region,
  end: End,
) -> Descent {
  require @walk.pose.turn < dimensions

  least = digit.child_of(region.low) & @on_low
  most = (digit.child_of(region.high) | ~@on_high) & digit.axes
  rank = @walk.pose.end_rank(dimensions, least, free: least ^ most, end)
  child = @walk.pose.child_at(dimensions, rank)
  Descent {
    walk: @walk.into_short_child(dimensions, digit, :to_key, rank),
    on_low: @on_low & ~(child ^ least),
    on_high: @on_high & ~(child ^ most),
  }
}

// Descends from the whole grid through all of its short digits.
fn descend_short_digits(layout: Layout, region: Region, end: End) -> Descent {
  claim result == descent_to(layout, region, end, layout.full_levels)
  claim never panics

  var descent = Descent.new(layout.dimensions, Walk.start(layout))
  for level in reverse layout.full_levels..layout.bits {
    invariant descent == descent_to(layout, region, end, level)

    proof morton.digit_is_short_or_full(layout, level)
    proof descent_goes_on(layout, region, end, level)
    descent = descent.short_step(layout.dimensions, layout.short_digit(level), region, end)
  }

  descent
}

inline fn Descent.finish(self, dimensions: Width, region: Region, end: End) -> u64 {
  proved require @walk.pose.is_valid(dimensions)
  claim result == @key_at_end(dimensions, region, end)

  var descent = self
  while descent.walk.shift >= dimensions {
    invariant descent.key_at_end(dimensions, region, end) == @key_at_end(dimensions, region, end)

    proof descent_is_valid(descent, dimensions, region, end)
    descent = descent.step(dimensions, region, end)
  }

  descent.walk.output
}
