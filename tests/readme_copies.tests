// The examples that are tested have to be just those that README.md shows.

const readme: Str = embed "../README.md"
const program: Str = embed "../demo/readings.stet"
const snippets: Str = embed "readme.tests"

// Leaves out indentation and blank lines.
fn lines_of(text: Str) -> List<Text> {
  text.lines().filter(line => not line.is_blank()).map(line => Text(line.trim()))
}

// The lines between each `start` line and the next `end` line.
fn blocks_in(text: Str, start: Str, end: Str) -> List<List<Text>> {
  lines = lines_of(text)
  var blocks = List<List<Text>>()
  for at, line in lines {
    if line != start { continue }
    rest = lines[at + 1..]
    blocks.push(copy rest[..rest.find_where(later => later == end) else panic("no {end}")])
  }

  blocks
}

test "README.md's examples are the ones that are tested" {
  first = lines_of(program.replace("import curvekeys", "import geo/curvekeys"))
  others =
    blocks_in(snippets, "// README.md's example starts here.", "// README.md's example ends here.")
  expect blocks_in(readme, "```stet", "```") == [first] + others
}
