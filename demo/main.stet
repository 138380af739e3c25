// Finds the cities in a map's viewport, using a list that's sorted by Hilbert key.
import curvekeys { Bounds, Grid }

data Place { name: Text, key: u64 }

// Each longitude and latitude is in ten-millionths of a degree, which fits in 32 signed bits.
const cities: List<(Text, [Int; 2])> = [
  ("Amsterdam", [4_9041000, 52_3676000]),
  ("Berlin", [13_4050000, 52_5200000]),
  ("Brussels", [4_3517000, 50_8503000]),
  ("Dublin", [-6_2603000, 53_3498000]),
  ("Lima", [-77_0428000, -12_0464000]),
  ("London", [-1276000, 51_5072000]),
  ("Madrid", [-3_7038000, 40_4168000]),
  ("Nairobi", [36_8219000, -1_2921000]),
  ("Paris", [2_3522000, 48_8566000]),
  ("Tokyo", [139_6503000, 35_6762000]),
]

// `places` is sorted by key. A B-tree or a database's index would be scanned in the same way.
fn print_places_in(grid: Grid, places: [Place], viewport: Bounds, limit: Int) {
  var scanned = 0, found = List<Text>()
  for range in grid.ranges(viewport, limit) {
    start = places.partition_point(place => place.key < range.first)
    for place in places[start..] {
      if place.key > range.last { break }
      scanned += 1

      // A range may have points that are outside the viewport, so always filter.
      if viewport.has(grid.decode(place.key)) { found.push(place.name) }
    }
  }

  Console.print("limit {limit}: scanned {scanned}, found {found.sorted().join(", ")}")
}

fn main() {
  grid = Grid.signed(:hilbert, dimensions: 2, bits: 32)
  var places = cities.map(((name, point)) => Place { name, key: grid.encode(point) })
  places.sort_by(place => place.key)

  viewport = Bounds(low: [-2_0000000, 48_0000000], high: [6_0000000, 53_0000000])
  for limit in [1, 8] { print_places_in(grid, places, viewport, limit) }
}
