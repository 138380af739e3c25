#!/bin/sh
# Counts all of the work and memory that `ranges` takes, which the claims on cuts leave out. These
# are counts and not times, so a slow or busy machine gives the same ones.
set -eu

# Splits a box on a grid, which has two axes of 32 bits unless other bits are given. Leaves the
# counts in $work and $bytes. The box wraps if it's also given an axis, a first and a last.
measure() {
  curve=$1 low=$2 high=$3 limit=$4 bits=${5:-32,32}
  bounds="Bounds${6:+.wrapping}([$low], [$high]${6:+, $6})"
  call="Grid.with_axis_bits(:$curve, [$bits].map(_ => 0), [$bits]).ranges($bounds, $limit).size"
  report=$(stet eval curvekeys.stet --cost "$call")
  work=$(echo "$report" | sed -n 's/.* \([0-9][0-9]*\) units of work.*/\1/p')
  bytes=$(echo "$report" | sed -n 's/.* \([0-9][0-9]*\) bytes of heap.*/\1/p')
  echo "$curve $bits, $low to $high, limit $limit: $work units of work, $bytes bytes"
}

expect() {
  rule=$1
  shift
  [ "$@" ] || { echo "failed: $rule ($*)" >&2; exit 1; }
}

for curve in hilbert morton; do
  # Each box has fewer than 100 exact ranges. The second has 2^62 points.
  for box in \
    "2147483645,2147483645 2147483650,2147483650" \
    "1073741824,1073741824 3221225471,3221225471"
  do
    measure $curve $box 100
    enough_work=$work enough_bytes=$bytes
    measure $curve $box 9223372036854775807
    expect "a huge limit takes no more work than one that's enough" "$work" -le "$enough_work"
    expect "a huge limit takes no more memory than one that's enough" "$bytes" -le "$enough_bytes"
  done

  # This box is the whole grid but for a rim, so its gaps are tiny, and lie deep.
  measure $curve 1,1 4294967294,4294967294 100
  small_work=$work small_bytes=$bytes
  expect "a huge box takes little work for each range" "$work" -le $((100 * 100000))
  measure $curve 1,1 4294967294,4294967294 10000
  expect "100 times the limit takes under 200 times the work" "$work" -le $((200 * small_work))
  expect "100 times the limit takes under 200 times the memory" "$bytes" -le $((200 * small_bytes))
done

# This is the worst case. The box lacks only the grid's top row, which the Hilbert curve doesn't
# touch at any cut but the deepest. So no gap turns up, and every cut that the limit allows is made.
measure hilbert 0,0 4294967295,4294967294 100
small_work=$work small_bytes=$bytes
expect "the worst box takes bounded work for each range" "$work" -le $((100 * 500000))
expect "the worst box takes bounded memory for each range" "$bytes" -le $((100 * 6000))
measure hilbert 0,0 4294967295,4294967294 10000
expect "100 times the limit takes under 200 times the work" "$work" -le $((200 * small_work))
expect "100 times the limit takes under 200 times the memory" "$bytes" -le $((200 * small_bytes))

for curve in hilbert morton; do
  # This box is one run of the grid's keys, though its cube has them in many.
  measure $curve 65536,0 4398046445567,65535 1 42,16
  enough_work=$work
  measure $curve 65536,0 4398046445567,65535 9223372036854775807 42,16
  expect "one run takes no search, whatever the limit" "$work" -le "$enough_work"
done

# However long and thin the grid, a box that lacks only its last row or column takes bounded work.
for shape in "42 16" "16 42" "62 2" "2 62" "1 63"; do
  set -- $shape
  last_x=$((((1 << ($1 - 1)) - 1) * 2 + 1)) last_y=$((((1 << ($2 - 1)) - 1) * 2 + 1))
  for corner in $((last_x - 1)),$last_y $last_x,$((last_y - 1)); do
    measure hilbert 0,0 $corner 100 $1,$2
    expect "a thin grid takes bounded work for each range" "$work" -le $((100 * 1500000))
    expect "a thin grid takes bounded memory for each range" "$bytes" -le $((100 * 6000))
  done
done

# This box goes all the way round, so it's one run, though each of its sides has billions.
for curve in hilbert morton; do
  measure $curve 1001,0 1000,4294967295 1 32,32 0,0,4294967295
  enough_work=$work
  measure $curve 1001,0 1000,4294967295 9223372036854775807 32,32 0,0,4294967295
  expect "two sides that make one run take no search" "$work" -le "$enough_work"
done

# One of these lacks only a column, so the pieces that are cut have both sides. The other goes all
# the way round, and lacks the top row. A cut can take 6 walks, where a plain box's takes 4.
for box in "1002,0 1000,4294967295" "1001,0 1000,4294967294"; do
  measure hilbert $box 100 32,32 0,0,4294967295
  expect "a wrapping box takes bounded work for each range" "$work" -le $((100 * 750000))
  expect "a wrapping box takes bounded memory for each range" "$bytes" -le $((100 * 6000))
done

# Users choose their limit by how many times as long README.md says that the worst boxes take.
# Counted work keeps roughly in step with time.
most_times=$(sed -n 's/.*The worst boxes take [a-z ]*\([0-9][0-9]*\) times as long.*/\1/p' README.md)

# A box can't do worse than to make every cut, as these slow ones do. Each line has the
# bits, a usual box, a slow box, and that one's wrapping axis.
x42=4398046511103 x58=288230376151711743 x32=4294967295 x8=255,255,255,255
while read -r shape usual_low usual_high slow_low slow_high wrap; do
  for curve in hilbert morton; do
    measure $curve $usual_low $usual_high 1000 $shape
    usual_work=$work
    measure $curve $slow_low $slow_high 1000 $shape $wrap
    expect "a slow box is within README.md's figure" "$work" -le $((most_times * usual_work))
  done
done <<EOF
42,16 1000000000000,1002 3000000000000,40000 0,1002 $x42,1000 1,0,65535
42,16 1000000000000,1002 3000000000000,40000 0,65535 9223372036854775807,0 1,0,65535
32,32 1000000007,123456789 3000000019,2345678901 1002,0 1000,$x32 0,0,$x32
2,2,2,58 0,1,1,10000000000000001 2,2,3,200000000000000003 0,0,3,0 3,3,1,$x58 2,0,3
8,8,8,8,8,8,8,8 9,31,51,71,91,7,131,21 99,200,150,170,190,210,230,60 200,0,0,0,0,0,0,0 198,255,255,255,$x8 0,0,255
EOF
