// Plain graphs for the tests and scripts, and ways to make one graph from another.

import random

// A graph's arrows or its edges, between nodes that are named by numbers.
pub type Arrows = List<(Int, Int)>

// With so few nodes, generated edges often meet, repeat and loop.
pub const small_size = 9

pub type SmallNode = Int where 0 <= it < small_size
pub type Percent = Int where 0 <= it <= 100

pub const two_rings: Arrows = [(1, 2), (2, 3), (3, 1), (4, 5), (5, 6), (6, 4)]

pub fn numbers(count: Size) -> List<Int> { List.filled_by(count, node => node) }

// Returns the linked pairs (a, b), for each b in rising order and each a below it in rising order.
pub fn pairs_where(node_count: Int, is_linked: fn(Int, Int) -> Bool) -> Arrows {
  var pairs = Arrows()
  for b in 0..node_count {
    for a in 0..b {
      if is_linked(a, b) { pairs.push((a, b)) }
    }
  }

  pairs
}

pub fn complete_graph(node_count: Int, first: Int = 0) -> Arrows {
  pairs_where(node_count, (_, _) => true).map(((a, b)) => (first + a, first + b))
}

pub fn all_arrows(node_count: Int) -> Arrows { both_ways(complete_graph(node_count)) }

// Each node is linked to the two nearest on either side.
pub fn circle(node_count: Int) -> Arrows {
  List.filled_by(2 * node_count, i => (i / 2, (i / 2 + 1 + i % 2) % node_count))
}

// Reads edges as mutual pairs of arrows.
pub fn both_ways(edges: [(Int, Int)]) -> Arrows { edges.flat_map(((a, b)) => [(a, b), (b, a)]) }

// Returns the arrows that aren't in a mutual pair, sorted.
pub fn one_way_arrows(arrows: [(Int, Int)]) -> Arrows {
  all = Set.of(arrows)
  arrows.filter(((a, b)) => not all.has((b, a))).sorted()
}

// Keeps the edges whose bits are set.
pub fn subset(edges: [(Int, Int)], bits: Int) -> Arrows {
  numbers(edges.size).filter(i => ((bits >> i) & 1) == 1).map(i => edges[i])
}

// Keeps each edge with the given chance.
pub fn random_subset(edges: [(Int, Int)], percent: Percent, seed: u64) -> Arrows {
  var rng = random.new(seed)
  edges.filter(_ => rng.below(100) < percent)
}

pub fn plain_edges(edges: [(SmallNode, SmallNode)]) -> Arrows {
  edges.map(((a, b)) => (Int(a), Int(b)))
}

// Returns the edges as the package's inner modules take them.
pub fn numbered_edges(edges: [(Int, Int)]) -> List<(u32, u32)> {
  edges.map(((a, b)) => (u32(a), u32(b)))
}
