// The counts that a caller gets without a comparison, by fetching a shuffle and taking its census.

import ../census {
  ShapeCensus, TriadCensus, count_shapes, count_triads, shuffle_arrows, shuffle_edges,
}
import ../patterns { Triad }
import ../shapes { Shape }

pub spec fn lists_shapes(counts: [i128], found: ShapeCensus<Int>) -> Bool {
  counts.size == Shape.all.size and every shape: Shape { counts[Int(shape)] == found.count(shape) }
}

pub spec fn lists_triads(counts: [i128], found: TriadCensus) -> Bool {
  counts.size == Triad.all.size and every triad: Triad { counts[Int(triad)] == found.count(triad) }
}

pub fn fetch_shapes(edges: [(Int, Int)], nodes: [Int], seed: Int, number: Int) -> List<i128>? {
  shuffle = shuffle_edges(edges, seed, number, nodes) catch _ { return none }
  found = count_shapes(shuffle, nodes) catch _ { return none }
  Shape.all.map(shape => found.count(shape))
}

pub fn fetch_triads(arrows: [(Int, Int)], nodes: [Int], seed: Int, number: Int) -> List<i128>? {
  shuffle = shuffle_arrows(arrows, seed, number, nodes) catch _ { return none }
  found = count_triads(shuffle, nodes) catch _ { return none }
  Triad.all.map(triad => found.count(triad))
}
