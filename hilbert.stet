// The Hilbert curve, as a renumbering of Morton codes.
//
// A code's top digit says which of a cell's 2^dimensions children a point is in, the next digit
// says which of that child's children, and so on. The curve visits the children in Gray code order,
// turned and reflected so that each one ends beside the start of the next. A key's digits are the
// children's ranks in that order. This is Butz's curve, as Hamilton describes it in "Compact
// Hilbert Indices" (2006).

import ./morton { Layout, Width, low_bits }
import ./regions { Region }

pub type End = first | last

// How the curve lies in a cell. It starts at the corner `entry`, and its first move is along the
// axis `turn`.
type Pose { entry: u64, turn: u8 }

fn first_pose(dimensions: Width) -> Pose {
  Pose { entry: 0, turn: if dimensions == 1 { 0 } else { 1 } }
}

// When the curve visits this child.
inline fn Pose.rank_of(self, dimensions: Width, child: u64) -> u64 {
  require @turn < dimensions

  var rank = rotate_right(dimensions, child ^ @entry, @turn), shift = 1
  while shift < dimensions {
    rank ^= rank >> shift
    shift *= 2
  }

  rank
}

// The first rank, or the last, among the children that match `child` on all but the `free` axes.
inline fn Pose.end_rank(self, dimensions: Width, child: u64, free: u64, end: End) -> u64 {
  require @turn < dimensions

  // A bit of the rank that a free axis decides can be whatever we like. Any other is its bit of the
  // Gray code, flipped if the rank's next higher bit is set.
  chosen = rotate_right(dimensions, free, @turn)
  gray = rotate_right(dimensions, child ^ @entry, @turn)
  var rank = if end is :first { gray & ~chosen } else { gray | chosen }
  var follows = ~chosen, shift = 1
  while shift < dimensions {
    rank ^= (rank >> shift) & follows
    follows &= follows >> shift
    shift *= 2
  }

  rank
}

// Which child the curve visits at this rank.
inline fn Pose.child_at(self, dimensions: Width, rank: u64) -> u64 {
  require @turn < dimensions

  rotate_left(dimensions, gray_code(rank), @turn) ^ @entry
}

// How the curve lies in the child that has this rank.
inline fn Pose.inside(self, dimensions: Width, rank: u64) -> Pose {
  require @turn < dimensions

  // Between its first and last, the curve takes the children in pairs: 1 and 2, 3 and 4, and so on.
  // The two of a pair lie alike.
  pair_end = (rank +% 1) & ~1 & low_bits(dimensions)
  turn = Int(@turn) + 1 + if pair_end == 0 { 0 } else { pair_end.trailing_zeros() }
  Pose {
    entry: @child_at(dimensions, if rank == 0 { 0 } else { (rank - 1) & ~1 }),
    turn: u8(if turn < dimensions { turn } else { turn - dimensions }),
  }
}

inline fn gray_code(rank: u64) -> u64 { rank ^ (rank >> 1) }

// These rotate a digit. Each shifts in two goes, since one shift can't be by all 64 bits.
inline fn rotate_left(width: Width, digit: u64, count: u8) -> u64 {
  require count < width

  ((digit <<% count) | (digit >> 1 >> (width - 1 - count))) & low_bits(width)
}

inline fn rotate_right(width: Width, digit: u64, count: u8) -> u64 {
  require count < width

  ((digit >> count) | (digit <<% 1 <<% (width - 1 - count))) & low_bits(width)
}

// A cell of the grid. Its keys are `key` with anything in the lowest `shift` bits.
type Cell { key: u64, pose: Pose, shift: Size }

// The smallest cell that has this code, and those that differ from it in the lowest `width` bits.
inline fn cell_around(layout: Layout, code: u64, width: Size) -> Cell {
  dimensions = layout.dimensions
  var key = u64(0), pose = first_pose(dimensions), shift = Size(layout.key_bits)
  while shift - dimensions >= width {
    shift -= dimensions
    rank = pose.rank_of(dimensions, (code >> shift) & low_bits(dimensions))
    key |= rank <<% shift
    pose = pose.inside(dimensions, rank)
  }

  Cell { key, pose, shift }
}

pub fn key_of(layout: Layout, code: u64) -> u64 { cell_around(layout, code, 0).key }

pub fn code_of(layout: Layout, key: u64) -> u64 {
  dimensions = layout.dimensions
  var code = u64(0), pose = first_pose(dimensions), shift = layout.key_bits
  while shift >= dimensions {
    shift -= dimensions
    rank = (key >> shift) & low_bits(dimensions)
    code |= pose.child_at(dimensions, rank) <<% shift
    pose = pose.inside(dimensions, rank)
  }

  code
}

// The first key of any point in a region, or the last.
pub fn end_key(layout: Layout, region: Region, end: End) -> u64 {
  dimensions = layout.dimensions
  cell = cell_around(layout, region.low, (region.low ^ region.high).bit_width())
  var key = cell.key, pose = cell.pose, shift = cell.shift

  // The axes on which the region's low side, or its high side, passes through the current cell.
  var on_low = low_bits(dimensions), on_high = low_bits(dimensions)
  while shift >= dimensions {
    shift -= dimensions
    least = (region.low >> shift) & on_low
    most = ((region.high >> shift) | ~on_high) & low_bits(dimensions)
    rank = pose.end_rank(dimensions, least, least ^ most, end)
    child = pose.child_at(dimensions, rank)
    on_low &= ~(child ^ least)
    on_high &= ~(child ^ most)
    key |= rank <<% shift
    pose = pose.inside(dimensions, rank)
  }

  key
}
