#!/bin/sh
# Checks README.md's promises from a separate program that imports the package. Only that shows
# whether a user's `must not panic` is accepted, since Stet takes less for granted in an importer's
# proofs than in the package's own. Run it from the project's top. It takes a few minutes.
set -eu

package=$(pwd)
folder=$(mktemp -d)
trap 'rm -rf "$folder"' EXIT
cd "$folder"
stet new . tool empty
stet add "$package" geo/curvekeys

# Releases the program on standard input.
release() {
  cat > src/main.stet
  stet release
}

expect_output() {
  output=$(out/main)
  [ "$output" = "$1" ] || { echo "failed: expected $1, but got $output" >&2; exit 1; }
}

# Prints one of the package's files, with its import written as a user would write it.
as_a_user() {
  sed 's#^import curvekeys#import geo/curvekeys#' "$package/$1"
}

# These two files have README.md's examples, as tests/readme_copies.tests makes sure.
as_a_user demo/readings.stet | release
expect_output "[1800000060000, -300]"
as_a_user tests/readme.tests > src/examples.stet
stet test src/examples.stet
rm src/examples.stet

release <<'EOF'
must not panic

import geo/curvekeys { Bounds, Grid }

fn main() {
  grid = Grid.unsigned(:hilbert, dimensions: 2, bits: 8)
  Console.print("{grid.encode([1, 2])} {grid.decode(7)}")
  ranges = grid.ranges(Bounds([1, 1], [5, 2]), limit: 16)
  Console.print("{ranges.map(range => (range.first, range.last))}")
}
EOF
expect_output "7 [1, 2]
[(2, 2), (7, 8), (11, 13), (17, 18), (29, 30)]"

# This makes every public call, on values that the prover knows nothing about.
release <<'EOF'
must not panic

import geo/curvekeys { Bounds, Curve, Grid }

fn any_int() -> Int { Random.below(Int.max_value()) ^ -Random.below(2) }

fn any_ints() -> List<Int> { List.filled_by(Random.below(Int.max_value()) & 127, _ => any_int()) }

fn any_grid() -> Grid {
  curve: Curve = if any_int() < 0 { :hilbert } else { :morton }
  match any_int() {
    0 => Grid.unsigned(curve, any_int(), any_int())
    1 => Grid.signed(curve, any_int(), any_int())
    2 => Grid.starting_at(curve, any_ints(), any_int())
    else => Grid.with_axis_bits(curve, any_ints(), any_ints())
  }
}

fn any_bounds() -> Bounds {
  if any_int() < 0 { return Bounds.new(any_ints(), any_ints()) }
  Bounds.wrapping(any_ints(), any_ints(), any_int(), any_int(), any_int())
}

fn make_every_call() {
  (grid, bounds, key) = (any_grid(), any_bounds(), u64.wrap(any_int()))
  Console.print("{grid.dimensions()} {grid.bits()} {grid.axis_bits()} {grid.last_key()}")
  Console.print("{grid.encode(any_ints())} {grid.decode(key)} {bounds.has(any_ints())}")
  Console.print("{bounds == any_bounds()}")
  for range in grid.ranges(bounds, any_int()) { Console.print("{range.has(key)}") }
}

fn main() {
  make_every_call() catch refusal { Console.print("{refusal}") }
}
EOF
calls=$(cd "$package" && stet doc curvekeys.stet --quiet | sed -n 's/^pub fn \([A-Za-z_.]*\).*/\1/p')
[ -n "$calls" ]
for call in $calls; do
  grep -q "\.${call#*.}(" src/main.stet || { echo "failed: $call isn't called" >&2; exit 1; }
done

echo "importer: passed."
