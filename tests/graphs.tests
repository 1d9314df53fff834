// Graphs for the other tests to count. Their nodes are small numbers.

import random

// With so few nodes, generated edges often meet, repeat and loop.
pub const small_size = 9

pub type SmallNode = Int where 0 <= it < small_size

pub fn plain_edges(edges: [(SmallNode, SmallNode)]) -> List<(Int, Int)> {
  edges.map(((a, b)) => (Int(a), Int(b)))
}

pub const two_rings: List<(Int, Int)> = [(1, 2), (2, 3), (3, 1), (4, 5), (5, 6), (6, 4)]

pub fn numbers(count: Size) -> List<Int> { List.filled_by(count, node => node) }

pub fn complete_graph(node_count: Size) -> List<(Int, Int)> {
  numbers(node_count).flat_map(b => numbers(Size(b)).map(a => (a, b)))
}

pub fn all_arrows(node_count: Size) -> List<(Int, Int)> {
  complete_graph(node_count).flat_map(((a, b)) => [(a, b), (b, a)])
}

// Keeps the edges whose bits are set.
pub fn subset(edges: [(Int, Int)], bits: Int) -> List<(Int, Int)> {
  numbers(edges.size).filter(i => ((bits >> i) & 1) == 1).map(i => edges[i])
}

// Keeps each edge with the given chance.
pub fn sample(edges: [(Int, Int)], percent: Int, seed: u64) -> List<(Int, Int)> {
  var rng = random.new(seed)
  edges.filter(_ => rng.below(100) < percent)
}
