// Counts the sets of four nodes that are all linked. No formula gives these from smaller counts,
// so each is found among the higher neighbors of its lowest node, where bit sets count up to 64 of
// them at a time.

import ./ranked { RankedGraph }

// The links among one node's higher neighbors, which are numbered here by their positions.
type Neighborhood {
  // Each pair of neighbors that's linked, once.
  pairs: List<(u32, u32)> = [],
  // A row of `width` words for each neighbor, with a bit for each other that it's linked to. There
  // are at most sqrt(2m) neighbors for m links, so this is far smaller than the graph.
  bits: List<u64> = [],
  width: Size = 0,
  // Scratch space: each node's position, from 1, while it's among the neighbors, and otherwise 0.
  positions: List<u32>,
}

fn Neighborhood.load(edit self, graph: RankedGraph, members: [u32]) {
  graph.prefetch_higher_neighbors(members)
  for i, node in members { @positions[node] = u32(i + 1) }
  @pairs.clear()
  for i, node in members {
    for other in graph.higher_neighbors(node) {
      position = @positions[other]
      if position != 0 { @pairs.push((u32(i), position - 1)) }
    }
  }

  for node in members { @positions[node] = 0 }

  @width = members.size.ceil_div(64)
  @bits.clear()
  @bits.grow_to(members.size * @width, 0)
  for (a, b) in @pairs {
    @bits[Int(a) * @width + b / 64] |= u64(1) << (b % 64)
    @bits[Int(b) * @width + a / 64] |= u64(1) << (a % 64)
  }
}

// Adds to both nodes of each linked pair the number of triangles on that pair. So each triangle in
// the neighborhood adds 2 to each of its corners.
simd fn Neighborhood.add_triangles(self, edit doubled: [Int]) {
  for (a, b) in @pairs {
    row_a = @bits[Int(a) * @width..][..@width]
    row_b = @bits[Int(b) * @width..][..@width]
    var count = 0
    for k in 0..@width { count += (row_a[k] & row_b[k]).count_ones() }
    doubled[a] += count
    doubled[b] += count
  }
}

// Returns the number of four-node cliques that each node is in.
pub fn cliques_by_node(graph: RankedGraph) -> List<Int> {
  var cliques = List.filled(graph.node_count(), 0), doubled = List<Int>()
  var around = Neighborhood { positions: List.filled(graph.node_count(), u32(0)) }
  for low in 0..graph.node_count() {
    members = graph.higher_neighbors(low)
    if members.size < 3 { continue }

    // A triangle among the members makes a clique with `low`.
    around.load(graph, members)
    doubled.clear()
    doubled.grow_to(members.size, 0)
    around.add_triangles(edit doubled)
    for i, node in members { cliques[node] += doubled[i] / 2 }
    cliques[low] += doubled.sum() / 6
  }

  cliques
}
