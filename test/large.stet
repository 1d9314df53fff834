// Counts large graphs whose answers are known. Unlike a test, a script can use several threads.

import census { Shape }
import ../tests/checks { check_equal }

fn choose(n: Int, k: Int) -> i128 {
  var ways = i128(1)
  for i in 0..k { ways = ways * (n - i) / (i + 1) }
  ways
}

// Any shape that isn't listed has to be absent.
fn check_shapes(found: census.ShapeCensus<Int>, expected: List<(Shape, i128)>) {
  counts = Map.of_pairs(expected)
  for shape in Shape.all {
    check_equal(shape.name, found.count(shape), counts.get(shape) else 0)
  }
}

// Its stars and its empty triads are both too many for an Int.
fn check_huge_star() {
  leaves = 4_000_000
  edges = List.filled_by(leaves, leaf => (-1, leaf))
  found = census.count_shapes(edges)
  check_shapes(found, [(:wedge, choose(leaves, 2)), (:star, choose(leaves, 3))])
  check_equal("the hub", found.profiles[-1].tally(:star_hub), 10_666_658_666_668_000_000)
  check_equal("a leaf", found.profiles[0].tally(:star_leaf), choose(leaves - 1, 2))
  check_equal("nodes", found.summary().nodes, leaves + 1)
  check_equal("links", found.summary().links, leaves)

  directed = census.count_triads(edges)
  check_equal("fans", directed.count(:fan_out), choose(leaves, 2))
  check_equal("empty triads", directed.count(:empty), choose(leaves, 3))
}

// Two linked hubs share every other node. Listing these diamonds would take hours.
fn check_twin_hubs() {
  spokes = 500_000
  edges = List.filled_by(2 * spokes, i => (-1 - i % 2, i / 2))
  wedges = 2 * choose(spokes, 2)
  stars = 2 * choose(spokes, 3)
  check_shapes(census.count_shapes(edges), [
    (:wedge, wedges + spokes),
    (:star, stars),
    (:square, choose(spokes, 2)),
  ])

  check_shapes(census.count_shapes(edges + [(-1, -2)]), [
    (:wedge, wedges),
    (:triangle, i128(spokes)),
    (:star, stars),
    (:diamond, choose(spokes, 2)),
  ])
}

fn check_complete_graph() {
  size = 500
  edges = List.filled_by(size * size, i => (i / size, i % size))
  check_shapes(census.count_shapes(edges), [
    (:triangle, choose(size, 3)),
    (:clique, choose(size, 4)),
  ])
  check_equal("complete triads", census.count_triads(edges).count(:complete), choose(size, 3))
}

fn main() {
  check_huge_star()
  check_twin_hubs()
  check_complete_graph()
}
