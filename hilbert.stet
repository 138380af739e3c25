// The Hilbert curve, as a renumbering of Morton codes.
//
// A code's top digit says which of a cell's 2^dimensions children a point is in, the next digit
// says which of that child's children, and so on. The curve visits the children in Gray code order,
// turned and reflected so that each one ends beside the start of the next. A key's digits are the
// children's ranks in that order. This is Butz's curve, as Hamilton describes it in "Compact
// Hilbert Indices" (2006).

import ./morton { Layout, Width, low_bits }
import ./regions { Region }

pub type End = first | last

// How the curve lies in a cell. It starts at the corner `entry`, and its first move is along the
// axis `turn`.
type Pose { entry: u64, turn: u8 }

fn first_pose(dimensions: Width) -> Pose {
  Pose { entry: 0, turn: if dimensions == 1 { 0 } else { 1 } }
}

// When the curve visits this child.
inline fn Pose.rank_of(self, dimensions: Width, child: u64) -> u64 {
  require @turn < dimensions

  var rank = rotate_right(dimensions, child ^ @entry, @turn), shift = 1
  while shift < dimensions {
    rank ^= rank >> shift
    shift *= 2
  }

  rank
}

// The first rank, or the last, among the children that match `child` on all but the `free` axes.
inline fn Pose.end_rank(self, dimensions: Width, child: u64, free: u64, end: End) -> u64 {
  require @turn < dimensions

  // A bit of the rank that a free axis decides can be whatever we like. Any other is its bit of the
  // Gray code, flipped if the rank's next higher bit is set.
  chosen = rotate_right(dimensions, free, @turn)
  gray = rotate_right(dimensions, child ^ @entry, @turn)
  var rank = if end is :first { gray & ~chosen } else { gray | chosen }
  var follows = ~chosen, shift = 1
  while shift < dimensions {
    rank ^= (rank >> shift) & follows
    follows &= follows >> shift
    shift *= 2
  }

  rank
}

// Which child the curve visits at this rank.
inline fn Pose.child_at(self, dimensions: Width, rank: u64) -> u64 {
  require @turn < dimensions

  rotate_left(dimensions, gray_code(rank), @turn) ^ @entry
}

// How the curve lies in the child that has this rank.
inline fn Pose.inside(self, dimensions: Width, rank: u64) -> Pose {
  require @turn < dimensions

  // Between its first and last, the curve takes the children in pairs: 1 and 2, 3 and 4, and so on.
  // The two of a pair lie alike.
  pair_end = (rank +% 1) & ~1 & low_bits(dimensions)
  turn = Int(@turn) + 1 + if pair_end == 0 { 0 } else { pair_end.trailing_zeros() }
  Pose {
    entry: @child_at(dimensions, if rank == 0 { 0 } else { (rank - 1) & ~1 }),
    turn: u8(if turn < dimensions { turn } else { turn - dimensions }),
  }
}

inline fn gray_code(rank: u64) -> u64 { rank ^ (rank >> 1) }

// These rotate a digit. Each shifts in two goes, since one shift can't be by all 64 bits.
inline fn rotate_left(width: Width, digit: u64, count: u8) -> u64 {
  require count < width

  ((digit <<% count) | (digit >> 1 >> (width - 1 - count))) & low_bits(width)
}

inline fn rotate_right(width: Width, digit: u64, count: u8) -> u64 {
  require count < width

  ((digit >> count) | (digit <<% 1 <<% (width - 1 - count))) & low_bits(width)
}

type Direction = to_key | to_code

// A walk down through nested cells, which turns a code into a key or a key into a code. `output`
// has the digits so far, and the lowest `shift` bits are still to do.
type Walk { output: u64, pose: Pose, shift: Size }

// Goes on a level at a time, for as long as that leaves the lowest `stop` bits alone.
inline fn Walk.by_levels(
  self,
  dimensions: Width,
  direction: Direction,
  input: u64,
  stop: Size,
) -> Walk {
  var output = @output, pose = @pose, shift = @shift
  while shift - dimensions >= stop {
    shift -= dimensions
    digit = (input >> shift) & low_bits(dimensions)
    rank = if direction is :to_key { pose.rank_of(dimensions, digit) } else { digit }
    output |= (if direction is :to_key { rank } else { pose.child_at(dimensions, rank) }) <<% shift
    pose = pose.inside(dimensions, rank)
  }

  Walk { output, pose, shift }
}

// Few dimensions mean many levels, but also few poses, so tables can do several levels at once. An
// index is a packed pose above a chunk of input, and its item is the next pose above the output.
const keys_2d = table_for(2, :to_key)
const keys_3d = table_for(3, :to_key)
const keys_4d = table_for(4, :to_key)
const codes_2d = table_for(2, :to_code)
const codes_3d = table_for(3, :to_code)
const codes_4d = table_for(4, :to_code)

type Few = Int where 2 <= it <= 4

// A whole number of digits.
inline fn chunk_bits(dimensions: Few) -> Width {
  if dimensions == 3 { 9 } else { 8 }
}

inline fn Pose.packed(self, dimensions: Few) -> u64 { (u64(@turn) << dimensions) | @entry }

inline fn Pose.unpacked(dimensions: Few, packed: u64) -> Pose {
  Pose { entry: packed & low_bits(dimensions), turn: u8(packed >> dimensions) }
}

fn table_for(dimensions: Few, direction: Direction) -> List<u16> {
  width = chunk_bits(dimensions)
  List.filled_by(dimensions << (dimensions + width), index => {
    start = Walk { output: 0, pose: Pose.unpacked(dimensions, u64(index) >> width), shift: width }
    end = start.by_levels(dimensions, direction, u64(index), stop: 0)
    u16((end.pose.packed(dimensions) << width) | end.output)
  })
}

// Goes on a chunk at a time, for as long as that leaves the lowest `stop` bits alone.
inline fn Walk.by_chunks(self, dimensions: Few, table: [u16], input: u64, stop: Size) -> Walk {
  width = chunk_bits(dimensions)
  var output = @output, item = @pose.packed(dimensions) << width, shift = @shift
  while shift - width >= stop {
    shift -= width
    item = table[(item & ~low_bits(width)) | ((input >> shift) & low_bits(width))]
    output |= (item & low_bits(width)) <<% shift
  }

  Walk { output, pose: Pose.unpacked(dimensions, item >> width), shift }
}

// Walks from the whole grid down to the smallest cell that leaves the lowest `stop` bits alone.
inline fn walk(layout: Layout, direction: Direction, input: u64, stop: Size) -> Walk {
  start = Walk { output: 0, pose: first_pose(layout.dimensions), shift: layout.key_bits }
  is_to_key = direction is :to_key
  most = match layout.dimensions {
    2 => start.by_chunks(2, if is_to_key { keys_2d } else { codes_2d }, input, stop)
    3 => start.by_chunks(3, if is_to_key { keys_3d } else { codes_3d }, input, stop)
    4 => start.by_chunks(4, if is_to_key { keys_4d } else { codes_4d }, input, stop)
    else => start
  }

  most.by_levels(layout.dimensions, direction, input, stop)
}

pub fn key_of(layout: Layout, code: u64) -> u64 { walk(layout, :to_key, code, stop: 0).output }

pub fn code_of(layout: Layout, key: u64) -> u64 { walk(layout, :to_code, key, stop: 0).output }

// The first key of any point in a region, or the last.
pub fn end_key(layout: Layout, region: Region, end: End) -> u64 {
  around = walk(layout, :to_key, region.low, stop: (region.low ^ region.high).bit_width())

  // The commonest numbers of dimensions get their own copies of the loop, with constant shifts.
  match layout.dimensions {
    2 => around.to_end(2, region, end)
    3 => around.to_end(3, region, end)
    else => around.to_end(layout.dimensions, region, end)
  }
}

// Goes on from a cell that has the whole region, always into the first child that has any of it, or
// always into the last.
inline fn Walk.to_end(self, dimensions: Width, region: Region, end: End) -> u64 {
  var key = @output, pose = @pose, shift = @shift

  // The axes on which the region's low side, or its high side, passes through the current cell.
  var on_low = low_bits(dimensions), on_high = low_bits(dimensions)
  while shift >= dimensions {
    shift -= dimensions
    least = (region.low >> shift) & on_low
    most = ((region.high >> shift) | ~on_high) & low_bits(dimensions)
    rank = pose.end_rank(dimensions, least, least ^ most, end)
    child = pose.child_at(dimensions, rank)
    on_low &= ~(child ^ least)
    on_high &= ~(child ^ most)
    key |= rank <<% shift
    pose = pose.inside(dimensions, rank)
  }

  key
}
