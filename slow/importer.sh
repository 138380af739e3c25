#!/bin/sh
# Checks README.md's promises from a separate program that imports the package. Only that shows
# whether a user's `must not panic` is accepted, since Stet takes less for granted in an importer's
# proofs than in the package's own. Run it from the project's top. It takes a few minutes.
set -eu

package=$(pwd)
folder=$(mktemp -d)
trap 'rm -rf "$folder"' EXIT
cd "$folder"
stet new . tool empty
stet add "$package" geo/curvekeys

# Releases the program on standard input.
release() {
  cat > src/main.stet
  stet release
}

expect_output() {
  output=$(out/main)
  [ "$output" = "$1" ] || { echo "failed: expected $1, but got $output" >&2; exit 1; }
}

release <<'EOF'
must not panic

import geo/curvekeys { Bounds, Grid }

fn main() {
  grid = Grid.unsigned(:hilbert, dimensions: 2, bits: 8)
  Console.print("{grid.encode([1, 2])} {grid.decode(7)}")
  ranges = grid.ranges(Bounds([1, 1], [5, 2]), limit: 16)
  Console.print("{ranges.map(range => (range.first, range.last))}")
}
EOF
expect_output "7 [1, 2]
[(2, 2), (7, 8), (11, 13), (17, 18), (29, 30)]"

echo "importer: passed."
