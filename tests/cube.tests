// A cube, whose corners are linked where their numbers differ in one binary digit.

import census { Shape, Summary, Triad }
import ./graphs { pairs_where }

fn cube() -> List<(Int, Int)> { pairs_where(8, (a, b) => (a ^ b) is 1 | 2 | 4) }

test "a cube's shapes and summary" {
  found = census.count_shapes(cube())
  seen = Shape.all.filter(shape => found.count(shape) != 0)
  expect seen == [:wedge, :path, :star, :square]
  expect seen.map(shape => found.count(shape)) == [24, 24, 8, 6]
  expect found.summary() == Summary {
    nodes: 8,
    links: 12,
    isolated_nodes: 0,
    density: 3.0 / 7.0,
    mean_clustering: 0.0,
    transitivity: 0.0,
  }
}

test "a cube's patterns, with each arrow going to the higher corner" {
  found = census.count_triads(cube())
  seen = Triad.all.filter(triad => found.count(triad) != 0)
  expect seen.map(triad => "{triad.code}={found.count(triad)}").join(" ")
    == "003=8 012=24 021D=6 021U=6 021C=12"
}
