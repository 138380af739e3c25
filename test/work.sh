#!/bin/sh
# Counts all of the work and memory that `ranges` takes, which the claims on cuts leave out. These
# are counts and not times, so a slow or busy machine gives the same ones.
#
# Each box here is a Stet expression that calls the functions of bench/slow_boxes.stet.
set -eu

# Prints what it costs to split a box, for `work_in` and `bytes_in` to read.
cost_of() (
  curve=$1 box=$2 limit=$3
  call="case = $box; case.grid(:$curve).ranges(case.bounds, $limit).size"
  cost=$(stet eval bench/slow_boxes.stet --cost "$call" | grep 'cost:')
  echo "$curve, $box, limit $limit:$cost" >&2
  echo "$cost"
)

work_in() { echo "$1" | sed -n 's/.* \([0-9][0-9]*\) units of work.*/\1/p'; }
bytes_in() { echo "$1" | sed -n 's/.* \([0-9][0-9]*\) bytes of heap.*/\1/p'; }

expect_at_most() (
  what=$1 count=$2 most=$3
  [ "$count" -le "$most" ] || { echo "failed: $what is $count, but the most is $most" >&2; exit 1; }
)

# A huge limit costs no more than one that's enough for the box's exact ranges.
expect_huge_limit_is_free() (
  curve=$1 box=$2 exact_limit=$3
  enough=$(cost_of "$curve" "$box" "$exact_limit")
  huge=$(cost_of "$curve" "$box" "Int.max_value()")
  expect_at_most "a huge limit's work" "$(work_in "$huge")" "$(work_in "$enough")"
  expect_at_most "a huge limit's memory" "$(bytes_in "$huge")" "$(bytes_in "$enough")"
)

# Each range that's allowed takes at most this much work, and 6,000 bytes.
expect_work_per_range() (
  curve=$1 box=$2 most_work=$3
  cost=$(cost_of "$curve" "$box" 100)
  expect_at_most "the work for 100 ranges" "$(work_in "$cost")" $((100 * most_work))
  expect_at_most "the memory for 100 ranges" "$(bytes_in "$cost")" $((100 * 6000))
)

# 100 times the limit takes at most 200 times the work and the memory.
expect_growth_in_step() (
  curve=$1 box=$2
  small=$(cost_of "$curve" "$box" 100)
  large=$(cost_of "$curve" "$box" 10000)
  expect_at_most "a large limit's work" "$(work_in "$large")" $((200 * $(work_in "$small")))
  expect_at_most "a large limit's memory" "$(bytes_in "$large")" $((200 * $(bytes_in "$small")))
)

# Users choose their limit by how many times as long README.md says that the worst boxes take.
# Counted work keeps roughly in step with time.
expect_within_readme_figure() (
  curve=$1 slow_box=$2 usual_box=$3
  times=$(sed -n 's/.*The worst boxes take [a-z ]*\([0-9][0-9]*\) times as long.*/\1/p' README.md)
  slow=$(cost_of "$curve" "$slow_box" 1000)
  usual=$(cost_of "$curve" "$usual_box" 1000)
  expect_at_most "a slow box's work" "$(work_in "$slow")" $((times * $(work_in "$usual")))
)

# Each of these has fewer than 100 exact ranges. The second has 2^62 points.
tiny="box([32, 32], low: [2147483645, 2147483645], high: [2147483650, 2147483650])"
middle="box([32, 32], low: [1073741824, 1073741824], high: [3221225471, 3221225471])"

# This is one run of the grid's keys, though its cube has them in many.
whole_minutes="band([42, 16], axis: 0, from: 65536, to: (1 << 42) - 65537)"

# This is one run too, though each of its sides has billions.
all_round="band([32, 32], axis: 0, from: 1001, to: 1000)"

for curve in hilbert morton; do
  expect_huge_limit_is_free $curve "$tiny" 100
  expect_huge_limit_is_free $curve "$middle" 100
  expect_huge_limit_is_free $curve "$whole_minutes" 1
  expect_huge_limit_is_free $curve "$all_round" 1
done

# This is the whole grid but for a rim, so its gaps are tiny, and lie deep.
no_rim="box([32, 32], low: [1, 1], high: [4294967294, 4294967294])"
for curve in hilbert morton; do
  expect_work_per_range $curve "$no_rim" 100000
  expect_growth_in_step $curve "$no_rim"
done

# This is the worst case. The Hilbert curve doesn't touch the grid's top row at any cut but the
# deepest. So no gap turns up, and every cut that the limit allows is made.
expect_work_per_range hilbert "no_top_row_on_2x32()" 500000
expect_growth_in_step hilbert "no_top_row_on_2x32()"

# However long and thin the grid, a box that lacks only its last column or row takes bounded work.
for bits in "[42, 16]" "[16, 42]" "[62, 2]" "[2, 62]" "[1, 63]"; do
  expect_work_per_range hilbert "all_but_last($bits, axis: 0)" 1500000
  expect_work_per_range hilbert "all_but_last($bits, axis: 1)" 1500000
done

# One of these lacks only a column, so the pieces that are cut have both sides. The other goes all
# the way round, and lacks the top row. A cut can take 6 walks, where a plain box's takes 4.
round_no_top_row="Case { bits: [32, 32], bounds: Bounds.wrapping(low: [1001, 0], \
high: [1000, 4294967294], axis: 0, first: 0, last: 4294967295) }"
expect_work_per_range hilbert "one_column_short_on_2x32()" 750000
expect_work_per_range hilbert "$round_no_top_row" 750000

# A box can't do worse than to make every cut, as the benchmark's slow ones do. Each is compared
# with a usual box on its own grid.
usual_on_2x32="box([32, 32], low: [1000000007, 123456789], high: [3000000019, 2345678901])"
usual_on_2_2_2_58="box([2, 2, 2, 58], \
low: [0, 1, 1, 10000000000000001], high: [2, 2, 3, 200000000000000003])"
usual_on_8x8="box(List.filled(8, 8), \
low: [9, 31, 51, 71, 91, 7, 131, 21], high: [99, 200, 150, 170, 190, 210, 230, 60])"
for curve in hilbert morton; do
  expect_within_readme_figure $curve "one_row_short_on_42_16()" "usual_on_42_16()"
  expect_within_readme_figure $curve "two_rows_on_42_16()" "usual_on_42_16()"
  expect_within_readme_figure $curve "one_column_short_on_2x32()" "$usual_on_2x32"
  expect_within_readme_figure $curve "one_short_on_2_2_2_58()" "$usual_on_2_2_2_58"
  expect_within_readme_figure $curve "one_short_on_8x8(axis: 0)" "$usual_on_8x8"
  expect_within_readme_figure $curve "one_short_on_8x8(axis: 5)" "$usual_on_8x8"
done
