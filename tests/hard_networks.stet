// Networks that are hard to shuffle fairly.

import random
import ./graphs { Arrows, complete_graph, pairs_where }

pub fn couples(count: Size, first: Int) -> Arrows {
  List.filled_by(count, i => (first + 2 * i, first + 2 * i + 1))
}

// The first nodes are hubs, and each of the rest is linked to one of them.
pub fn spokes(hub_count: Int, node_count: Int) -> Arrows {
  List.filled_by(node_count - hub_count, i => (i % hub_count, hub_count + i))
}

// Several hubs share the nodes, among which are a clique and 100 couples.
pub fn teams(hub_count: Int, node_count: Int, clique_size: Int = 10) -> Arrows {
  spokes(hub_count, node_count) + complete_graph(clique_size, 100) + couples(100, 200)
}

// One hub is linked to every node, among which are a clique and 100 couples.
pub fn contacts(neighbor_count: Int, clique_size: Int = 10) -> Arrows {
  spokes(1, neighbor_count + 1) + complete_graph(clique_size, 1) + couples(100, clique_size + 1)
}

// Makes each edge an arrow one way, the other way or both.
pub fn with_random_ties(edges: Arrows, edit rng: random.Rng) -> Arrows {
  var arrows = Arrows()
  for (a, b) in edges {
    kind = rng.below(3)
    if kind != 0 { arrows.push((a, b)) }
    if kind != 1 { arrows.push((b, a)) }
  }

  arrows
}

// Each node has an arrow to every later one. In a draw, one of the last returns the arrow of one of
// the first.
pub fn pecking_order(node_count: Int, draw_count: Size, spacing: Int = 3) -> Arrows {
  complete_graph(node_count)
    + List.filled_by(draw_count, i => (node_count - 1 - spacing * i, spacing * i))
}

// Each node's neighbors include those of every later one, apart from the missing edge 0-1.
pub fn nested(node_count: Int) -> Arrows {
  pairs_where(node_count, (a, b) => a + b < node_count and (a, b) != (0, 1))
}
