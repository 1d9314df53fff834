// Finds triangles, and counts each link's shared neighbors.

import ./ranked { RankedGraph }

// Three nodes in order of rank, and the numbers of the links between them.
pub data Triangle {
  low: Int,
  middle: Int,
  high: Int,
  low_middle: Int,
  low_high: Int,
  middle_high: Int,
}

// Visits each triangle once, in O(m sqrt(m)) time for m links.
pub inline fn each_triangle(graph: RankedGraph, visit: fn(Triangle)) {
  // Each node's position among the current node's higher neighbors, from 1, or 0 if it isn't one.
  var positions = List.filled(graph.node_count(), u32(0))
  for low in 0..graph.node_count() {
    above = graph.higher_neighbors(low)
    if above.size < 2 { continue }

    graph.prefetch_higher_neighbors(above)
    first = graph.first_link(low)
    for i, node in above { positions[node] = u32(i + 1) }

    for i, middle in above {
      middle_first = graph.first_link(middle)
      for j, high in graph.higher_neighbors(middle) {
        position = positions[high]
        if position == 0 { continue }
        visit(Triangle {
          low,
          middle,
          high,
          low_middle: first + i,
          low_high: first + position - 1,
          middle_high: middle_first + j,
        })
      }
    }

    for node in above { positions[node] = 0 }
  }
}

// Returns the number of neighbors that each link's ends share, by the link's number.
pub fn shared_neighbors(graph: RankedGraph) -> List<u32> {
  var counts = List.filled(graph.link_count(), u32(0))
  each_triangle(graph, triangle => {
    counts[triangle.low_middle] += 1
    counts[triangle.low_high] += 1
    counts[triangle.middle_high] += 1
  })

  counts
}

// Returns the number of triangles that each node is in, given each link's shared neighbors.
pub fn triangles_by_node(graph: RankedGraph, common: [u32]) -> List<Int> {
  var sides = List.filled(graph.node_count(), 0)
  graph.each_link((link, low, high) => {
    sides[low] += common[link]
    sides[high] += common[link]
  })

  // Two sides of a triangle meet at each corner.
  sides.map(count => count / 2)
}
