// Counts cycles of four links without listing them: any two neighbors that a pair of nodes share
// make one.

import ./ranked { RankedGraph }

// Returns the number of four-link cycles through each node, including those with links across
// them. Each is counted from its highest node, `top`, and the node that's opposite that one.
pub fn cycles_by_node(graph: RankedGraph) -> List<i128> {
  var cycles = List.filled(graph.node_count(), i128(0))

  // For each opposite node, the neighbors below `top` that the two share.
  var common = List.filled(graph.node_count(), u32(0)), opposites = List<u32>()
  for top in 0..graph.node_count() {
    sides = graph.lower_neighbors(top)
    if sides.size < 2 { continue }

    graph.prefetch_neighbors(sides)
    for side in sides {
      for opposite in graph.neighbors(side) {
        if opposite == top { break }
        if common[opposite] == 0 { opposites.push(opposite) }
        common[opposite] += 1
      }
    }

    // A side makes a cycle with each other side that reaches the same opposite node.
    for side in sides {
      var partners = 0
      for opposite in graph.neighbors(side) {
        if opposite == top { break }
        partners += Int(common[opposite]) - 1
      }

      cycles[side] += partners
    }

    for opposite in opposites {
      count = u64(replace(edit common[opposite], 0))
      if count < 2 { continue }
      pairs = count * (count - 1) / 2
      cycles[top] += pairs
      cycles[opposite] += pairs
    }

    opposites.clear()
  }

  cycles
}
