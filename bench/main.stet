// Times both censuses, a summary and both comparisons, on large random graphs.

import census
import random

// The larger `skew` is, the more of the edges meet at a few hubs. At 1 there are no hubs.
fn random_edges(node_count: Int, edge_count: Size, skew: F64) -> List<(Int, Int)> {
  var rng = random.new(1)
  List.filled_by(edge_count, _ => {
    (random_node(edit rng, node_count, skew), random_node(edit rng, node_count, skew))
  })
}

fn random_node(edit rng: random.Rng, node_count: Int, skew: F64) -> Int {
  (rng.float().pow(skew) * F64(node_count)).floor().to_int() else panic("the skew is negative")
}

fn time(title: Str, edges: [(Int, Int)]) {
  start = Clock.monotonic()
  triangles = census.count_shapes(edges).count(:triangle)
  halfway = Clock.monotonic()
  cycles = census.count_triads(edges).count(:cycle)
  Console.print("{title}: {triangles} triangles, {cycles} directed cycles")
  Console.print("  shapes in {halfway - start}, triads in {Clock.monotonic() - halfway}")
}

fn time_summary(title: Str, edges: [(Int, Int)]) {
  found = census.count_shapes(edges)
  start = Clock.monotonic()
  summary = found.summary()
  Console.print("{title}: {summary}")
  Console.print("  summary in {Clock.monotonic() - start}")
}

fn time_comparisons(title: Str, edges: [(Int, Int)], shuffles: Int) {
  start = Clock.monotonic()
  triangles = census.compare_shapes(edges, 1, shuffles).figures(:triangle).mean
  halfway = Clock.monotonic()
  cycles = census.compare_triads(edges, 1, shuffles).figures(:cycle).mean
  Console.print("{title}: a mean of {triangles} triangles, and of {cycles} directed cycles")
  Console.print("  shapes in {halfway - start}, triads in {Clock.monotonic() - halfway}")
}

fn main() {
  time("1,000,000 nodes, 10,000,000 edges", random_edges(1_000_000, 10_000_000, 1.0))
  time("the same, with hubs", random_edges(1_000_000, 10_000_000, 3.0))
  time("2,000 nodes, half of all pairs linked", random_edges(2_000, 1_400_000, 1.0))
  time_summary("1,000,000 nodes, with hubs", random_edges(1_000_000, 10_000_000, 3.0))

  time_comparisons("1,000 shuffles, 10,000 edges", random_edges(4_000, 10_000, 1.0), 1_000)
  time_comparisons("the same, with hubs", random_edges(4_000, 10_000, 3.0), 1_000)
  time_comparisons("the same, half of all pairs linked", random_edges(200, 14_000, 1.0), 1_000)
  time_comparisons("4 shuffles, 1,000,000 edges", random_edges(100_000, 1_000_000, 1.0), 4)
}
