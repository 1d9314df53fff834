// Works out each node's loose tallies, which overlaps.stet describes, without listing the shapes.

import ../shapes { Role, Tallies }
import ./ranked { RankedGraph }
import ./triangles { shared_neighbors, triangles_by_node }

// Returns each node's loose tallies, by its rank.
pub fn loose_tallies(graph: RankedGraph) -> List<Tallies> {
  triangles = triangles_by_node(graph, shared_neighbors(graph))
  List.filled_by(graph.node_count(), node => {
    wedge_end = graph.neighbors(node).sum(neighbor => graph.degree(neighbor) - 1)
    [i128(wedge_end), choose_two(graph.degree(node)), i128(triangles[node])]
  })
}

fn choose_two(n: Int) -> i128 { i128(n) * (n - 1) / 2 }
